// The closing apostrophes and dots that entries make part of their words, as in "Jr." and
// "bakers'".
import ./words { Word, marks_after }

// A form only matches if these marks close its word at `at`.
pub data Closing { at: Size, marks: Text }

// Each form is listed by its key without the marks.
pub type Closings { by_key: Map<Text, List<Closing>> = Map() }

pub fn Closings.new() -> Closings { Closings {} }

pub fn Closings.is_empty(self) -> Bool { @by_key.is_empty() }

pub fn Closings.add(edit self, key: Str, take closing: Closing) {
  @by_key.get_or_insert(key, []).push(closing)
}

// Forgets the closings that a form has, so that no earlier entry decides where its words end.
pub fn Closings.forget(edit self, key: Str, form: Str, all_words: [Word]) {
  proved require words.are_in(form, all_words)

  edit listed = @by_key.get(key) else return
  listed.retain(closing => not closing.is_in(form, all_words, 0))
}

// Returns the longest closing that the words from `start` on have, given their key.
pub fn Closings.find(self, key: Str, phrase: Str, all_words: [Word], start: Size) -> Closing? {
  proved require words.are_in(phrase, all_words)
  claim if result is some(closing) { closing.is_in(phrase, all_words, start) }

  (try @by_key.get(key))
    .filter(closing => closing.is_in(phrase, all_words, start))
    .max_by(closing => closing.marks.size)
}

pub fn Closing.is_in(self, phrase: Str, all_words: [Word], start: Size) -> Bool {
  proved require words.are_in(phrase, all_words)

  start + @at < all_words.size and marks_after(phrase, all_words, start + @at).starts_with(@marks)
}
