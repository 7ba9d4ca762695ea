// The closing apostrophes and dots that entries make part of their words, as in "Jr.".
import ./words { Word, are_in, marks_after, phrase_key }

// A form only matches if these marks close its word at `at`.
pub data Closing { at: Size, marks: Text }

// Each form is listed by its key without the marks.
pub type Closings { by_key: Map<Text, List<Closing>> = Map() }

pub fn Closings.new() -> Closings { Closings {} }

pub spec fn Closings.has(self, key: Str, closing: Closing) -> Bool {
  @by_key.get(key) is some(listed) and listed.has(closing)
}

pub fn Closings.is_empty(self) -> Bool {
  claim if result {
    every key: Text, closing: Closing { not @has(key, closing) }
  }

  @by_key.is_empty()
}

// The whole form is found to have this closing, or to have none if that has no marks.
pub spec fn Closings.gives(self, form: Str, closing: Closing) -> Bool {
  plain = words.split(form)
  found = @find(phrase_key(plain), form, plain, 0)
  if closing.marks == "" { found is none } else { found == closing }
}

// Lists the closings of an entry's forms, in place of any earlier ones that those forms have.
pub fn Closings.add(edit self, singular: Str, one: Closing, plural: Str, many: Closing) {
  proved require one.at == many.at
    and one.at < min(words.split(singular).size, words.split(plural).size)
  proved require one == closing_of(singular, plural, one.at)
  proved require many == closing_of(plural, singular, many.at)
  claim @gives(singular, one) and @gives(plural, many)

  (one_words, many_words) = (words.split(singular), words.split(plural))
  (one_key, many_key) = (phrase_key(one_words), phrase_key(many_words))
  @forget(one_key, singular, one_words)
  @forget(many_key, plural, many_words)
  @list(one_key, one)
  @list(many_key, many)
}

fn Closings.list(edit self, key: Str, closing: Closing) {
  claim every form: Text, other: Closing {
    @has(form, other)
      == ((old self).has(form, other) or form == key and other == closing and closing.marks != "")
  }

  if closing.marks != "" { @by_key.get_or_insert(key, []).push(closing) }
}

fn Closings.forget(edit self, key: Str, form: Str, plain: [Word]) {
  proved require are_in(form, plain)
  claim every other: Text, closing: Closing {
    if @has(other, closing) {
      (old self).has(other, closing) and not (other == key and closing.is_in(form, plain, 0))
    }
  }

  edit listed = @by_key.get(key) else return
  listed.retain(closing => not closing.is_in(form, plain, 0))
}

// Returns the longest closing that the words from `start` on have, given their key.
pub fn Closings.find(self, key: Str, phrase: Str, plain: [Word], start: Size) -> Closing? {
  proved require are_in(phrase, plain)
  claim if result is some(found) { @has(key, found) and found.is_in(phrase, plain, start) }
  claim every closing: Closing {
    if @has(key, closing) and closing.is_in(phrase, plain, start) {
      result is some(found) and found.marks.size >= closing.marks.size
    }
  }

  listed = try @by_key.get(key)
  var longest: Closing? = none
  for at, closing in listed {
    invariant every earlier in listed[..at] {
      if earlier.is_in(phrase, plain, start) {
        longest is some(found) and found.marks.size >= earlier.marks.size
      }
    }

    if longest is some(found) and found.marks.size >= closing.marks.size { continue }
    if closing.is_in(phrase, plain, start) { longest = closing }
  }

  longest
}

pub fn Closing.is_in(self, phrase: Str, plain: [Word], start: Size) -> Bool {
  proved require are_in(phrase, plain)

  start + @at < plain.size and marks_after(phrase, plain, start + @at).starts_with(@marks)
}

// Returns the marks that a form's closing gives its word at `at`.
pub fn marks_of(closing: Closing?, at: Int) -> Text {
  if closing is some(found) and found.at == at { found.marks } else { "" }
}

// Returns the marks that close a form's word at `at`, or no marks if the other form has the same.
pub fn closing_of(form: Str, other: Str, at: Size) -> Closing {
  proved require at < words.split(form).size and at < words.split(other).size

  marks = marks_after(form, words.split(form), at)
  Closing {
    at,
    marks: if marks == marks_after(other, words.split(other), at) { "" } else { marks },
  }
}

// Splits a form into words, one of which takes in these marks.
pub fn Closing.words_of(self, form: Str) -> List<Word> {
  spec given = words.split(form)

  proved require @is_in(form, words.split(form), 0)
  claim result.size == given.size and are_in(form, result)
  claim every at, word in result { word.extends(given[at], marks_of(self, at)) }
  claim every at, word in result { at == @at or word.key == given[at].key }

  plain = words.split(form)
  words.with_marks(form, plain, List.filled_by(plain.size, at => marks_of(self, at)))
}
