// Finds the entries of several words inside a phrase, and what they make of it.
part of vocabulary

// What it takes to look for those entries, and to choose between them.
type PhraseIndex {
  // The numbers of words that they have, in rising order.
  sizes: List<Size> = [],
  // Both forms of each, in the order that they were added.
  history: List<Text> = [],
}
  claim @sizes.is_sorted() and every size in @sizes { size > 1 }

// An entry of one word isn't listed.
fn PhraseIndex.add(edit self, singular: Str, plural: Str, size: Size) {
  claim size <= 1 or @sizes.has(size)
  claim every other in old @sizes { @sizes.has(other) }

  if size <= 1 { return }
  @history.append([singular, plural])
  if not @sizes.has(size) {
    @sizes.push(size)
    @sizes.sort()
  }
}

// Returns true if the phrase `key` was entered more recently than `other`.
fn PhraseIndex.is_later(self, key: Str, other: Str) -> Bool {
  @history.last_where(form => form == key or form == other) is some(last) and last == key
}

// What an entry puts in place of the word at `index`.
internal data NewWord { index: Size, spelling: Text }

// `key` is an entry of several words, which are the ones from `start` on and include the head.
spec fn Vocabulary.matches(self, key: Str, all_words: [Word], start: Int, head: Int) -> Bool {
  end = start + key.parts(' ').size
  @entries.knows(key)
    and end - start > 1
    and 0 <= start <= head < end <= all_words.size
    and keys_of(all_words[start..end]) == key.parts(' ')
}

// No entry of more than `size` words includes the head.
spec fn Vocabulary.has_none_longer(self, size: Int, all_words: [Word], head: Int) -> Bool {
  every key: Text, start: Size {
    if @matches(key, all_words, start, head) { key.parts(' ').size <= size }
  }
}

// An entry of several words includes the head.
internal spec fn Vocabulary.has_phrase(self, all_words: [Word], head: Int) -> Bool {
  not @has_none_longer(1, all_words, head)
}

// There's an entry for all of these words together.
internal spec fn Vocabulary.has_whole(self, all_words: [Word]) -> Bool {
  opaque
  all_words.size > 0
    and if all_words.size == 1 {
      @knows(all_words[0].key)
    } else {
      any key: Text {
        @matches(key, all_words, 0, 0) and key.parts(' ').size == all_words.size
      }
    }
}

// Putting `form` at `index` makes the words of the longest entry that includes the head into one of
// that entry's forms, in the changed word's style of capitals. If `is_first`, that's its latest
// form.
internal spec fn Vocabulary.gives_new_word(
  self,
  phrase: Str,
  all_words: [Word],
  head: Size,
  wanted: Number,
  index: Int,
  form: [u8],
  is_first: Bool,
) -> Bool {
  opaque
  (start, end) = @find_phrase(all_words, head) else return false
  key = phrase_key(all_words[start..end])
  @matches(key, all_words, start, head)
    and @has_none_longer(end - start, all_words, head)
    and start <= index < end
    and all_words[index].is_in(phrase)
    and any pair in @entries.find(key, wanted) {
      keys = pair.form(wanted).parts(' ')
      (not is_first or pair.form(wanted) == @entries.best(key, wanted))
        and keys.size == end - start
        and (every at in start..end { at == index or all_words[at].key == keys[at - start] })
        and form == @spell(
          all_words[index].spelling(phrase),
          key,
          word_at(pair.form(wanted), index - start),
          wanted,
        )
    }
}

// Returns the new words that the longest entry of several words offers, latest first, if one
// includes the word at `head`. An entry that doesn't include that word only describes the head, as
// "attorney general" does in "attorney general election".
internal fn Vocabulary.phrase_forms(
  self,
  phrase: Str,
  all_words: [Word],
  head: Size,
  wanted: Number,
) -> List<NewWord> {
  proved require have_no_spaces(all_words) and every word in all_words { word.is_in(phrase) }
  claim result.is_empty() == not @has_phrase(all_words, head)
  claim every new_word in result { new_word.index < all_words.size }
  claim every new_word in result {
    keeps_capitals(
      all_words[new_word.index].spelling(phrase),
      new_word.spelling,
      @may_add_small_ending(wanted),
    )
  }

  claim every new_word in result {
    @gives_new_word(
      phrase,
      all_words,
      head,
      wanted,
      new_word.index,
      new_word.spelling,
      is_first: false,
    )
  }

  claim if result.first() is some(new_word) {
    @gives_new_word(
      phrase,
      all_words,
      head,
      wanted,
      new_word.index,
      new_word.spelling,
      is_first: true,
    )
  }

  (start, end) = @find_phrase(all_words, head) else return []
  span = all_words[start..end]
  key = phrase_key(span)
  @entries.find(key, wanted).map(pair => {
    at = changed_word(pair) else (head - start)
    form = word_at(pair.form(wanted), at)
    spelling = @spell(all_words[start + at].spelling(phrase), key, form, wanted)

    // These steps make the proof much quicker.
    prove every other in start..end {
      other == start + at or all_words[other].key == pair.form(wanted).parts(' ')[other - start]
    }

    prove @gives_new_word(phrase, all_words, head, wanted, start + at, spelling, is_first: false)
    NewWord { index: start + at, spelling }
  })
}

// Finds the start and the end of the longest entry of several words that includes the one at
// `index`. If several are that long, it's the latest.
fn Vocabulary.find_phrase(self, all_words: [Word], index: Size) -> (Size, Size)? {
  claim if result is some((start, end)) { start <= index < end <= all_words.size }
  claim if have_no_spaces(all_words) {
    match result {
      some((start, end)) => @matches(phrase_key(all_words[start..end]), all_words, start, index)
        and @has_none_longer(end - start, all_words, index)
      none => @has_none_longer(1, all_words, index)
    }
  }

  for rank, size in reverse @phrases.sizes {
    invariant if have_no_spaces(all_words) {
      every key: Text, start: Size {
        if @matches(key, all_words, start, index) {
          any untried in @phrases.sizes[..rank] { untried == key.parts(' ').size }
        }
      }
    }

    var latest: Size? = none
    for start in max(0, index - size + 1)..min(index, all_words.size - size) + 1 {
      invariant if latest is some(at) {
        at <= index < at + size <= all_words.size and @knows(phrase_key(all_words[at..at + size]))
      }

      invariant if have_no_spaces(all_words) and latest is none {
        every key: Text, at: Size {
          if @matches(key, all_words, at, index) and key.parts(' ').size == size { at >= start }
        }
      }

      tried = phrase_key(all_words[start..start + size])
      proof parts_decide_key(tried)
      if not @knows(tried) { continue }
      if latest is some(at) and @phrases.is_later(phrase_key(all_words[at..at + size]), tried) {
        continue
      }

      latest = start
    }

    if latest is some(start) { return (start, start + size) }
  }

  none
}

fn word_at(key: Str, at: Int) -> Str {
  proved require 0 <= at < key.parts(' ').size
  claim result == key.parts(' ')[at]
  claim if has_no_capital(key) { has_no_capital(result) }

  key.split(' ').list()[at]
}

// Returns none for an uncountable entry.
fn changed_word(pair: Pair) -> Int? {
  proved require is_entry(pair.singular, pair.plural)
  claim if result is some(at) { 0 <= at < pair.singular.parts(' ').size }
  claim every at, key in pair.singular.parts(' ') {
    (key != pair.plural.parts(' ')[at]) == (result == at)
  }

  (one, many) = (pair.singular.split(' ').list(), pair.plural.split(' ').list())
  for at, key in one {
    if key != many[at] { return at }
  }

  none
}

proof fn parts_decide_key(key: [u8]) {
  claim every other: Text {
    if other.parts(' ') == key.parts(' ') { other == key }
  }
}
