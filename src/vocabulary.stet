// The user's own entries, which beat everything that's built in.
import ./capitals {
  has_no_capital, is_all_capitals, is_spelled_like, keeps_capitals, restyle, with_first_case_of,
}
import ./closings { Closing, Closings }
import ./lexicon { Lexicon, Number, Pair }
import ./verbs { Verbs }
import ./words { Word, has_word, have_no_spaces, key_of, marks_after }

// Extra nouns and verbs, and overrides of the built-in ones. An entry matches whatever the
// capitals, and whatever separates its words.
pub type Vocabulary {
  // A phrase is listed by its words' keys, with a space between each two.
  entries: Lexicon = Lexicon.new(),
  // The singulars that were entered like "NASA" and "NASAs".
  acronyms: Set<Text> = Set(),
  // How the word that changes was entered, for each form's key and the key of that word's other
  // form.
  spellings: Map<(Text, Text), Spelling> = Map(),
  closings: Closings = Closings.new(),
  // The numbers of words that the entries for phrases have, in rising order.
  phrase_sizes: List<Size> = [],
  // Both forms of each entry for a phrase, in the order that they were added.
  phrase_history: List<Text> = [],
  // Only messages use these two. They tell "mail" from "elk", whose forms are also the same.
  uncountables: Set<Text> = Set(),
  verbs: Verbs = Verbs.new(),
}
  claim every singular: Text, plural: Text {
    if @entries.has_pair(singular, plural) { is_entry(singular, plural) }
  }
  claim every key: Text {
    if @entries.knows(key) and key.parts(' ').size > 1 {
      any size in @phrase_sizes { size == key.parts(' ').size }
    }
  }
  claim every keys, spelling in @spellings { key_of(spelling.other) == keys.1 }
  claim @entries.has_no_capitals()
  claim @phrase_sizes.is_sorted() and every size in @phrase_sizes { size > 1 }

data Spelling { word: Text, other: Text }

spec fn is_entry(singular: Str, plural: Str) -> Bool {
  differ_in_one_word(singular.parts(' '), plural.parts(' '))
}

// The two forms have the same number of words, and no more than one of them differs.
spec fn differ_in_one_word(one: [[u8]], many: [[u8]]) -> Bool {
  one.size == many.size and every i in 0..one.size {
    every j in 0..i { one[i] == many[i] or one[j] == many[j] }
  }
}

spec fn keys_of(span: [Word]) -> [[u8]] { span.map(word => word.key.bytes) }

// Why an entry was refused.
pub type EntryError = no_word | not_one_head

EntryError is Shown {
  fn text(self) -> Text {
    match self {
      :no_word => "an entry's singular and plural each need a word"
      :not_one_head => "an entry's singular and plural may only differ in one word"
    }
  }
}

// A verb was refused, because this form of it isn't one word.
pub data NotOneWord { form: Text }

NotOneWord is Shown {
  fn text(self) -> Text { "each form of a verb has to be one word" }
}

pub fn Vocabulary.new() -> Vocabulary { Vocabulary {} }

// Adds a noun or a phrase, which then works in both directions. It beats any earlier entry that
// shares one of its forms. The word in which a phrase's forms differ is its head. To add an
// acronym, write its ending in lower case, as in `add("NASA", "NASAs")`. Where the forms differ in
// a word's closing apostrophe or dot, that mark is part of the word.
pub fn Vocabulary.add(edit self, singular: Str, plural: Str) fails EntryError {
  spec has_words = has_word(singular) and has_word(plural)
  spec one_words = entry_words(singular, plural)
  spec many_words = entry_words(plural, singular)

  claim (fails :no_word) == not has_words
  claim succeeds == (has_words and differ_in_one_word(keys_of(one_words), keys_of(many_words)))
  claim if fails { identical(self, old self) }
  claim if succeeds { @has_whole(@split(singular)) and @has_whole(@split(plural)) }

  claim if succeeds {
    @entries.outranks(old @entries, phrase_key(one_words), phrase_key(many_words))
  }

  (one, many) = (entry_words(singular, plural), entry_words(plural, singular))
  if one.is_empty() or many.is_empty() { fail :no_word }
  if one.size != many.size { fail :not_one_head }

  var changed = 0, head = 0
  for at, word in one {
    invariant (changed <= 1) == differ_in_one_word(keys_of(one)[..at], keys_of(many)[..at])
    invariant (changed == 0) == every i in 0..at { one[i].key == many[i].key }

    if word.key == many[at].key { continue }
    changed += 1
    head = at
  }

  if changed > 1 { fail :not_one_head }

  key = phrase_key(one)
  @entries.add(key, phrase_key(many))
  for form in [key[..], phrase_key(many)[..]] { _ = @uncountables.swap_remove(form) }

  (word, other) = (one[head].spelling(singular), many[head].spelling(plural))
  is_acronym = changed == 1 and has_small_ending(word, other)
  if is_acronym { @acronyms.add(key) } else { _ = @acronyms.swap_remove(key) }
  if changed == 1 {
    @spellings[(key, key_of(other))] = Spelling { word, other }
    @spellings[(phrase_key(many), key_of(word))] = Spelling { word: other, other: word }
  }

  if one.size > 1 { @phrase_history.append([key, phrase_key(many)]) }
  if one.size > 1 and not @phrase_sizes.has(one.size) {
    @phrase_sizes.push(one.size)
    @phrase_sizes.sort()
  }

  @list_closings(singular, plural, head)
}

// Returns the words of an entry's form, each with its closing marks if the other form's differ.
fn entry_words(form: Str, other: Str) -> List<Word> {
  (plain, others) = (words.split(form), words.split(other))
  if plain.size != others.size { return plain }

  marks = List.filled_by(plain.size, at => {
    own = marks_after(form, plain, at)
    if own == marks_after(other, others, at) { "" } else { "{own}" }
  })

  words.with_marks(form, plain, marks)
}

// Makes `split` read both forms of a new entry as `entry_words` does.
fn Vocabulary.list_closings(edit self, singular: Str, plural: Str, head: Size) {
  (one, many) = (words.split(singular), words.split(plural))
  @closings.forget(phrase_key(one), singular, one)
  @closings.forget(phrase_key(many), plural, many)

  (one_marks, many_marks) = (marks_after(singular, one, head), marks_after(plural, many, head))
  if one_marks == many_marks { return }
  if not one_marks.is_empty() {
    @closings.add(phrase_key(one), Closing { at: head, marks: one_marks })
  }

  if not many_marks.is_empty() {
    @closings.add(phrase_key(many), Closing { at: head, marks: many_marks })
  }
}

// Splits a phrase into words, each with any closing marks that an entry makes part of it.
internal fn Vocabulary.split(self, phrase: Str) -> List<Word> {
  claim result.is_empty() == not has_word(phrase)
  claim words.are_in(phrase, result)

  plain = words.split(phrase)
  if @closings.is_empty() { return plain }
  words.with_marks(phrase, plain, List.filled_by(plain.size, at => @marks_at(phrase, plain, at)))
}

// The longest entries that include a word decide which marks are part of it. If none does, an entry
// for the last part of a name in camel case may.
fn Vocabulary.marks_at(self, phrase: Str, plain: [Word], index: Size) -> Text {
  proved require index < plain.size and words.are_in(phrase, plain)
  claim marks_after(phrase, plain, index).starts_with(result)

  if marks_after(phrase, plain, index).is_empty() { return "" }
  for size in reverse [1] + @phrase_sizes {
    var is_entered = false
    for start in max(0, index - size + 1)..min(index, plain.size - size) + 1 {
      key = phrase_key(plain[start..start + size])
      found = @closings.find(key, phrase, plain, start)
      if found is some(closing) and start + closing.at == index { return closing.marks }
      if found is not none or @knows(key) { is_entered = true }
    }

    if is_entered { return "" }
  }

  part = plain[index].last_part else return ""
  @closings.find(part, phrase, plain, index)?.marks else ""
}

// Adds a noun that comes back unchanged in both directions, and that nothing in a message agrees
// with. For one that can be counted, write `add("elk", "elk")`.
pub fn Vocabulary.add_uncountable(edit self, noun: Str) fails EntryError {
  claim succeeds == has_word(noun)
  claim if succeeds { @leaves_unchanged(phrase_key(words.split(noun))) }

  @add(noun, noun)
  @uncountables.add(phrase_key(words.split(noun)))
}

// Adds a verb for messages, as in `add_verb("needs", "need")`. It beats any earlier or built-in
// pair that shares one of its forms. A verb that never changes has the same form twice.
pub fn Vocabulary.add_verb(edit self, singular: Str, plural: Str) fails NotOneWord {
  claim succeeds == (words.split(singular).size == 1 and words.split(plural).size == 1)
  claim if fails { identical(self, old self) }
  claim identical(self, Vocabulary { ..old self, verbs: @verbs })

  pair = Pair { singular: key_of_one_word(singular), plural: key_of_one_word(plural) }
  @verbs.add(pair)
}

fn key_of_one_word(form: Str) -> Text fails NotOneWord {
  [word] = words.split(form) else fail NotOneWord { form }
  word.key
}

internal fn Vocabulary.find_verb(self, key: Str) -> Pair? { @verbs.find(key) }

fn has_small_ending(singular: Str, plural: Str) -> Bool {
  is_all_capitals(singular) and plural.starts_with(singular) and not is_all_capitals(plural)
}

fn phrase_key(span: [Word]) -> Text {
  claim if every word in span { has_no_capital(word.key) } { has_no_capital(result) }
  claim if span.size > 0 and have_no_spaces(span) { result.parts(' ') == keys_of(span) }

  span.map(word => word.key).join(" ")
}

proof fn parts_decide_key(key: [u8]) {
  claim every other: Text {
    if other.parts(' ') == key.parts(' ') { other == key }
  }
}

internal fn Vocabulary.knows(self, key: Str) -> Bool { @entries.knows(key) }

// The latest entries for `key`, in both directions, make it uncountable.
internal spec fn Vocabulary.leaves_unchanged(self, key: Str) -> Bool {
  @entries.leaves_unchanged(key)
}

// One of the entries for `word` gives it this form, in its own style of capitals.
internal spec fn Vocabulary.gives(self, word: Str, wanted: Number, form: [u8]) -> Bool {
  opaque
  key = key_of(word)
  any pair in @entries.find(key, wanted) { form == @spell(word, key, pair.form(wanted), wanted) }
}

// The same, for the latest of them.
internal spec fn Vocabulary.gives_first(self, word: Str, wanted: Number, form: [u8]) -> Bool {
  opaque
  key = key_of(word)
  form == @spell(word, key, @entries.best(key, wanted), wanted)
}

// Returns the forms that the entries give a word, latest first, in its own style of capitals.
internal fn Vocabulary.forms(self, word: Str, wanted: Number) -> List<Text> {
  claim result.is_empty() == not @knows(key_of(word))
  claim every form: Text { result.has(form) == @gives(word, wanted, form) }
  claim every form in result { keeps_capitals(word, form, @may_add_small_ending(wanted)) }
  claim if not result.is_empty() { @gives_first(word, wanted, result[0]) }

  key = key_of(word)
  @entries.find(key, wanted).map(pair => @spell(word, key, pair.form(wanted), wanted))
}

// Writes `form` in place of `word`, which is in the entry `key`. It takes the word's style of
// capitals, unless that's a name in camel case that's written as it was entered.
fn Vocabulary.spell(self, word: Str, key: Str, form: Str, wanted: Number) -> Text {
  claim if has_no_capital(form) { keeps_capitals(word, result, @may_add_small_ending(wanted)) }
  claim if form == key_of(word) { result == word }

  if form != key_of(word) and @spellings.get((key, form)) is some(entered) {
    if is_spelled_like(word, entered.word) { return with_first_case_of(word, entered.other) }
  }

  restyle(word, form, @adds_small_ending(key, wanted))
}

// Only an acronym's plural has a small ending. Its singular keeps the capitals that it's given.
fn Vocabulary.adds_small_ending(self, key: Str, wanted: Number) -> Bool {
  wanted is :plural and @acronyms.has(key)
}

internal spec fn Vocabulary.may_add_small_ending(self, wanted: Number) -> Bool {
  wanted is :plural and not @acronyms.is_empty()
}

// A new spelling for the word at `index`.
internal data Change { index: Size, word: Text }

// `key` is an entry of several words, which are the ones from `start` on and include the head.
spec fn Vocabulary.matches(self, key: Str, all_words: [Word], start: Int, head: Int) -> Bool {
  end = start + key.parts(' ').size
  @entries.knows(key)
    and end - start > 1
    and 0 <= start <= head < end <= all_words.size
    and keys_of(all_words[start..end]) == key.parts(' ')
}

// No entry of more than `size` words includes the head.
spec fn Vocabulary.has_none_longer(self, size: Int, all_words: [Word], head: Int) -> Bool {
  every key: Text, start: Size {
    if @matches(key, all_words, start, head) { key.parts(' ').size <= size }
  }
}

// An entry of several words includes the head.
internal spec fn Vocabulary.has_phrase(self, all_words: [Word], head: Int) -> Bool {
  not @has_none_longer(1, all_words, head)
}

// There's an entry for all of these words together.
internal spec fn Vocabulary.has_whole(self, all_words: [Word]) -> Bool {
  all_words.size > 0
    and if all_words.size == 1 {
      @knows(all_words[0].key)
    } else {
      @matches(phrase_key(all_words), all_words, 0, 0)
        and phrase_key(all_words).parts(' ').size == all_words.size
    }
}

// The change makes the words of the longest entry that includes the head into one of that entry's
// forms, in the changed word's style of capitals. If `is_first`, that's its latest form.
internal spec fn Vocabulary.gives_change(
  self,
  phrase: Str,
  all_words: [Word],
  head: Size,
  wanted: Number,
  index: Int,
  form: [u8],
  is_first: Bool,
) -> Bool {
  opaque
  (start, end) = @find_phrase(all_words, head) else return false
  key = phrase_key(all_words[start..end])
  @matches(key, all_words, start, head)
    and @has_none_longer(end - start, all_words, head)
    and start <= index < end
    and all_words[index].is_in(phrase)
    and any pair in @entries.find(key, wanted) {
      keys = pair.form(wanted).parts(' ')
      (not is_first or pair.form(wanted) == @entries.best(key, wanted))
        and keys.size == end - start
        and (every at in start..end { at == index or all_words[at].key == keys[at - start] })
        and form == @spell(
          all_words[index].spelling(phrase),
          key,
          word_at(pair.form(wanted), index - start),
          wanted,
        )
    }
}

// Returns the changes that the longest entry of several words offers, latest first, if one includes
// the word at `head`. An entry that doesn't include that word only describes the head, as "attorney
// general" does in "attorney general election".
internal fn Vocabulary.phrase_changes(
  self,
  phrase: Str,
  all_words: [Word],
  head: Size,
  wanted: Number,
) -> List<Change> {
  proved require have_no_spaces(all_words) and every word in all_words { word.is_in(phrase) }
  claim result.is_empty() == not @has_phrase(all_words, head)
  claim every change in result { change.index < all_words.size }
  claim every change in result {
    keeps_capitals(
      all_words[change.index].spelling(phrase),
      change.word,
      @may_add_small_ending(wanted),
    )
  }

  claim every change in result {
    @gives_change(phrase, all_words, head, wanted, change.index, change.word, is_first: false)
  }

  claim if result.first() is some(change) {
    @gives_change(phrase, all_words, head, wanted, change.index, change.word, is_first: true)
  }

  (start, end) = @find_phrase(all_words, head) else return []
  span = all_words[start..end]
  key = phrase_key(span)
  @entries.find(key, wanted).map(pair => {
    at = changed_word(pair) else (head - start)
    form = word_at(pair.form(wanted), at)
    Change { index: start + at, word: @spell(span[at].spelling(phrase), key, form, wanted) }
  })
}

// Returns true if an entry, of one word or of several, includes the word at `index`.
internal fn Vocabulary.has_entry_at(self, all_words: [Word], index: Size) -> Bool {
  require index < all_words.size

  @knows(all_words[index].key) or @find_phrase(all_words, index) is not none
}

// Returns true if the entry that inflects a phrase is uncountable. That's one of several words that
// includes the word at `index`, or else the one for `head`, which may be just part of that word.
internal fn Vocabulary.is_uncountable(self, all_words: [Word], index: Size, head: Str) -> Bool {
  (start, end) = @find_phrase(all_words, index) else return @uncountables.has(key_of(head))
  @uncountables.has(phrase_key(all_words[start..end]))
}

// Finds the start and the end of the longest entry of several words that includes the one at
// `index`. If several are that long, it's the latest.
fn Vocabulary.find_phrase(self, all_words: [Word], index: Size) -> (Size, Size)? {
  claim if result is some((start, end)) { start <= index < end <= all_words.size }
  claim if have_no_spaces(all_words) {
    match result {
      some((start, end)) => @matches(phrase_key(all_words[start..end]), all_words, start, index)
        and @has_none_longer(end - start, all_words, index)
      none => @has_none_longer(1, all_words, index)
    }
  }

  for rank, size in reverse @phrase_sizes {
    invariant if have_no_spaces(all_words) {
      every key: Text, start: Size {
        if @matches(key, all_words, start, index) {
          any untried in @phrase_sizes[..rank] { untried == key.parts(' ').size }
        }
      }
    }

    var latest: Size? = none
    for start in max(0, index - size + 1)..min(index, all_words.size - size) + 1 {
      invariant if latest is some(at) {
        at <= index < at + size <= all_words.size and @knows(phrase_key(all_words[at..at + size]))
      }

      invariant if have_no_spaces(all_words) and latest is none {
        every key: Text, at: Size {
          if @matches(key, all_words, at, index) and key.parts(' ').size == size { at >= start }
        }
      }

      tried = phrase_key(all_words[start..start + size])
      proof parts_decide_key(tried)
      if not @knows(tried) { continue }
      if latest is some(at) and @is_later(phrase_key(all_words[at..at + size]), tried) { continue }
      latest = start
    }

    if latest is some(start) { return (start, start + size) }
  }

  none
}

// Returns true if the phrase `key` was entered more recently than `other`.
fn Vocabulary.is_later(self, key: Str, other: Str) -> Bool {
  @phrase_history.last_where(form => form == key or form == other) is some(last) and last == key
}

fn word_at(key: Str, at: Int) -> Str {
  proved require 0 <= at < key.parts(' ').size
  claim result == key.parts(' ')[at]
  claim if has_no_capital(key) { has_no_capital(result) }

  key.split(' ').list()[at]
}

// Returns none for an uncountable entry.
fn changed_word(pair: Pair) -> Int? {
  proved require is_entry(pair.singular, pair.plural)
  claim if result is some(at) { 0 <= at < pair.singular.parts(' ').size }
  claim every at, key in pair.singular.parts(' ') {
    (key != pair.plural.parts(' ')[at]) == (result == at)
  }

  (one, many) = (pair.singular.split(' ').list(), pair.plural.split(' ').list())
  for at, key in one {
    if key != many[at] { return at }
  }

  none
}
