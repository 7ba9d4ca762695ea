// Reads a noun entry from its two forms, and keeps what it says of each.
part of vocabulary

// Why an entry was refused.
pub type EntryError = no_word | not_one_head

EntryError is Shown {
  fn text(self) -> Text {
    match self {
      :no_word => "an entry's singular and plural each need a word"
      :not_one_head => "an entry's singular and plural may only differ in one word"
    }
  }
}

// An entry that has been accepted.
data NounEntry { singular: Form, plural: Form, is_uncountable: Bool }

// A form of an entry. `marked` is its words, one of which has taken in the closing's marks, and
// `key` is for those.
type Form { given: Given, closing: Closing, marked: List<Word>, key: Text }
  claim @closing.is_in(@given.text, @given.plain, 0)
  claim @marked.size == @given.plain.size and words.are_in(@given.text, @marked)
  claim every at, word in @marked { word.extends(@given.plain[at], marks_of(@closing, at)) }
  claim phrase_key(@marked) returns _ and @key == phrase_key(@marked)

// A form as the user gave it, with its words and their key, without any closing marks.
type Given { text: Str, plain: List<Word>, plain_key: Text }
  claim words.split(@text) returns _ and identical(@plain, words.split(@text))
  claim words.are_in(@text, @plain) and @plain.is_empty() == not has_word(@text)
  claim phrase_key(@plain) returns _ and @plain_key == phrase_key(@plain)

fn Given.new(text: Str) -> Given {
  plain = words.split(text)
  plain_key = phrase_key(plain)
  Given { text, plain, plain_key }
}

fn Given.marks_after(self, at: Size) -> Str {
  proved require at < @plain.size

  words.marks_after(@text, @plain, at)
}

fn NounEntry.read(singular: Str, plural: Str, is_uncountable: Bool) -> NounEntry fails EntryError {
  spec has_words = has_word(singular) and has_word(plural)

  claim (fails :no_word) == not has_words
  claim succeeds == (has_words and have_one_head(singular, plural))
  claim if succeeds {
    result.is_valid()
      and result.singular.given.text == singular
      and result.plural.given.text == plural
  }

  (one, many) = (Given.new(singular), Given.new(plural))
  at = find_head(one, many)
  (one_closing, many_closing) = (closing_of(one, many, at), closing_of(many, one, at))
  (one_form, many_form) = (Form.new(one, one_closing), Form.new(many, many_closing))

  // This step makes the proof much quicker.
  prove every other, word in one_form.marked {
    other == at or word.key == many_form.marked[other].key
  }

  NounEntry { singular: one_form, plural: many_form, is_uncountable }
}

fn Form.new(take given: Given, take closing: Closing) -> Form {
  proved require closing.is_in(given.text, given.plain, 0)
  claim identical(result.given, old given) and result.closing == old closing
  claim every at, word in result.marked {
    at == result.closing.at or word.key == result.given.plain[at].key
  }

  marked = closing.words_of(given)
  key = phrase_key(marked)
  Form { given, closing, marked, key }
}

// Returns the word that may differ from the other form's, as it was written.
fn Form.head(self) -> Str { @marked[@closing.at].spelling(@given.text) }

// The two forms belong together, with the closings that `read` gives them.
spec fn NounEntry.is_valid(self) -> Bool {
  (one, many, at) = (@singular, @plural, @singular.closing.at)
  one.marked.size == many.marked.size
    and one.closing == closing_of(one.given, many.given, at)
    and many.closing == closing_of(many.given, one.given, at)
    and is_entry(one.key, many.key)
}

// Returns true if it was entered like "NASA" and "NASAs".
fn NounEntry.is_acronym(self) -> Bool {
  (one, many) = (@singular.head(), @plural.head())
  @singular.key != @plural.key
    and is_all_capitals(one)
    and many.starts_with(one)
    and not is_all_capitals(many)
}

spec fn is_entry(singular: Str, plural: Str) -> Bool {
  differ_in_one_word(singular.parts(' '), plural.parts(' '))
}

// The two forms have the same number of words, and no more than one of them differs.
spec fn differ_in_one_word(one: [[u8]], many: [[u8]]) -> Bool {
  one.size == many.size and every i in 0..one.size {
    every j in 0..i { one[i] == many[i] or one[j] == many[j] }
  }
}

// The forms have the same number of words, and no more than one differs, with its closing marks.
spec fn have_one_head(singular: Str, plural: Str) -> Bool {
  size = words.split(singular).size
  size == words.split(plural).size and every i in 0..size {
    every j in 0..i {
      are_alike(singular, plural, i) or are_alike(singular, plural, j)
    }
  }
}

spec fn are_alike(singular: Str, plural: Str, at: Int) -> Bool {
  (one, many) = (words.split(singular), words.split(plural))
  0 <= at < min(one.size, many.size)
    and one[at].key == many[at].key
    and marks_after(singular, one, at) == marks_after(plural, many, at)
}

// Returns the index of the word in which an entry's forms differ, or 0 if they're alike.
fn find_head(one: Given, many: Given) -> Size fails EntryError {
  spec singular = one.text
  spec plural = many.text
  spec has_words = has_word(singular) and has_word(plural)

  claim (fails :no_word) == not has_words
  claim succeeds == (has_words and have_one_head(singular, plural))
  claim if succeeds {
    result < words.split(singular).size and every at in 0..words.split(singular).size {
      at == result or are_alike(singular, plural, at)
    }
  }

  if one.plain.is_empty() or many.plain.is_empty() { fail :no_word }
  if one.plain.size != many.plain.size { fail :not_one_head }

  var head: Size? = none
  for at, word in one.plain {
    invariant if head is some(found) { found < at and not are_alike(singular, plural, found) }
    invariant every before in 0..at { head == before or are_alike(singular, plural, before) }

    if word.key == many.plain[at].key and one.marks_after(at) == many.marks_after(at) { continue }
    prove not are_alike(singular, plural, at)
    if head is not none { fail :not_one_head }
    head = at
  }

  head else 0
}

// What the entries say of one form, apart from which forms it leads to.
type Details {
  // Whether the latest entry that has it is uncountable. Only messages use this, to tell "mail"
  // from "elk", whose forms are also the same.
  is_uncountable: Bool = false,
  // Whether the latest entry that has it as its singular is an acronym.
  is_acronym: Bool = false,
  // How its head was entered, by the key of each word that the head can become.
  spellings: Map<Text, Spelling> = Map(),
}
  claim every key, spelling in @spellings { key_of(spelling.other) == key }

data Spelling { word: Text, other: Text }

// Takes in a new entry, in which this form has the given number.
fn Details.update(edit self, entry: NounEntry, number: Number) {
  @is_uncountable = entry.is_uncountable
  if number is :singular { @is_acronym = entry.is_acronym() }
  if entry.singular.key == entry.plural.key { return }

  (one, many) = (entry.singular.head(), entry.plural.head())
  (word, other) = if number is :singular { (one, many) } else { (many, one) }
  @spellings[key_of(other)] = Spelling { word, other }
}
