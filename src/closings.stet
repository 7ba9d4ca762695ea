// The closing apostrophes and dots that entries make part of their words, as in "Jr.". They're
// listed as each entry is added, and looked for whenever a phrase is split into words.
part of vocabulary

// A form only matches if these marks close its word at `at`.
data Closing { at: Size, marks: Text }

// Each form is listed by its key without the marks.
type Closings { by_key: Map<Text, List<Closing>> = Map() }

spec fn Closings.has(self, key: Str, closing: Closing) -> Bool {
  @by_key.get(key) is some(listed) and listed.has(closing)
}

fn Closings.is_empty(self) -> Bool {
  claim if result {
    every key: Text, closing: Closing { not @has(key, closing) }
  }

  @by_key.is_empty()
}

// The whole form is found to have this closing, or to have none if that has no marks.
spec fn Closings.gives(self, form: Str, closing: Closing) -> Bool {
  plain = words.split(form)
  found = @find(phrase_key(plain), form, plain, 0)
  if closing.marks == "" { found is none } else { found == closing }
}

// Lists the closings of an entry's forms, in place of any earlier ones that those forms have.
fn Closings.add(edit self, singular: Given, one: Closing, plural: Given, many: Closing) {
  proved require one.at == many.at and one.at < min(singular.plain.size, plural.plain.size)
  proved require one == closing_of(singular, plural, one.at)
  proved require many == closing_of(plural, singular, many.at)
  claim @gives(singular.text, one) and @gives(plural.text, many)

  @forget(singular.plain_key, singular.text, singular.plain)
  @forget(plural.plain_key, plural.text, plural.plain)
  @list(singular.plain_key, one)
  @list(plural.plain_key, many)
}

fn Closings.list(edit self, key: Str, closing: Closing) {
  claim every form: Text, other: Closing {
    @has(form, other)
      == ((old self).has(form, other) or form == key and other == closing and closing.marks != "")
  }

  if closing.marks != "" { @by_key.get_or_insert(key, []).push(closing) }
}

fn Closings.forget(edit self, key: Str, form: Str, plain: [Word]) {
  proved require words.are_in(form, plain)
  claim every other: Text, closing: Closing {
    if @has(other, closing) {
      (old self).has(other, closing) and not (other == key and closing.is_in(form, plain, 0))
    }
  }

  edit listed = @by_key.get(key) else return
  listed.retain(closing => not closing.is_in(form, plain, 0))
}

// Returns the longest closing that the words from `start` on have, given their key.
fn Closings.find(self, key: Str, phrase: Str, plain: [Word], start: Size) -> Closing? {
  proved require words.are_in(phrase, plain)
  claim if result is some(found) { @has(key, found) and found.is_in(phrase, plain, start) }
  claim every closing: Closing {
    if @has(key, closing) and closing.is_in(phrase, plain, start) {
      result is some(found) and found.marks.size >= closing.marks.size
    }
  }

  listed = try @by_key.get(key)
  var longest: Closing? = none
  for at, closing in listed {
    invariant every earlier in listed[..at] {
      if earlier.is_in(phrase, plain, start) {
        longest is some(found) and found.marks.size >= earlier.marks.size
      }
    }

    if longest is some(found) and found.marks.size >= closing.marks.size { continue }
    if closing.is_in(phrase, plain, start) { longest = closing }
  }

  longest
}

fn Closing.is_in(self, phrase: Str, plain: [Word], start: Size) -> Bool {
  proved require words.are_in(phrase, plain)

  start + @at < plain.size and marks_after(phrase, plain, start + @at).starts_with(@marks)
}

// Returns the marks that a form's closing gives its word at `at`.
fn marks_of(closing: Closing?, at: Int) -> Text {
  if closing is some(found) and found.at == at { found.marks } else { "" }
}

// Returns the marks that close a form's word at `at`, or no marks if the other form has the same.
fn closing_of(form: Given, other: Given, at: Size) -> Closing {
  proved require at < form.plain.size and at < other.plain.size

  marks = form.marks_after(at)
  Closing { at, marks: if marks == other.marks_after(at) { "" } else { marks } }
}

// Returns a form's words, one of which takes in these marks.
fn Closing.words_of(self, form: Given) -> List<Word> {
  proved require @is_in(form.text, form.plain, 0)
  claim result.size == form.plain.size and words.are_in(form.text, result)
  claim every at, word in result { word.extends(form.plain[at], marks_of(self, at)) }
  claim every at, word in result { at == @at or word.key == form.plain[at].key }

  marks = List.filled_by(form.plain.size, at => marks_of(self, at))
  words.with_marks(form.text, form.plain, marks)
}

// An entry has to be found when one of its forms is given alone, with no other word around it.
// These two are the terms in which the claims below say so. `plain` is the phrase's words without
// marks.
//
// The whole phrase is a form of an entry, with closing marks or without them.
spec fn Vocabulary.is_one_form(self, phrase: Str, plain: [Word]) -> Bool {
  require words.are_in(phrase, plain)

  @closings.find(phrase_key(plain), phrase, plain, 0) is not none or @knows(phrase_key(plain))
}

// The marks that this form gives its word at `at`.
spec fn Vocabulary.marks_alone(self, phrase: Str, plain: [Word], at: Int) -> Text {
  require words.are_in(phrase, plain)

  marks_of(@closings.find(phrase_key(plain), phrase, plain, 0), at)
}

// Splits a phrase into words, each with any closing marks that an entry makes part of it.
internal fn Vocabulary.split(self, phrase: Str) -> List<Word> {
  spec given = words.split(phrase)

  claim result.is_empty() == not has_word(phrase)
  claim result.size == given.size and words.are_in(phrase, result)
  claim every at, word in result {
    word.start == given[at].start
      and given[at].end <= word.end <= given[at].end + marks_after(phrase, given, at).size
  }

  // A form that's given alone decides all of its words.
  claim if @has_size(given.size) and @is_one_form(phrase, given) {
    every at, word in result { word.extends(given[at], @marks_alone(phrase, given, at)) }
  }

  plain = words.split(phrase)
  if @closings.is_empty() { return plain }

  var marks = List<Text>()
  for at in 0..plain.size {
    invariant marks.size == at
    invariant if @has_size(plain.size) and @is_one_form(phrase, plain) {
      every before, taken in marks { taken == @marks_alone(phrase, plain, before) }
    }

    marks.push(@marks_at(phrase, plain, at))
  }

  words.with_marks(phrase, plain, marks)
}

// The longest entries that include a word decide which marks are part of it. If none does, an entry
// for the last part of a name in camel case may.
fn Vocabulary.marks_at(self, phrase: Str, plain: [Word], index: Size) -> Text {
  proved require index < plain.size and words.are_in(phrase, plain)
  claim marks_after(phrase, plain, index).starts_with(result)
  claim if @closings.is_empty() { result == "" }
  claim if @has_size(plain.size) and @is_one_form(phrase, plain) {
    result == @marks_alone(phrase, plain, index)
  }

  if marks_after(phrase, plain, index).is_empty() { return "" }
  for size in reverse @phrases.sizes {
    if @marks_by_size(phrase, plain, index, size) is some(marks) { return marks }
  }

  if @marks_by_size(phrase, plain, index, 1) is some(marks) { return marks }
  part = plain[index].last_part else return ""
  marks_of(@closings.find(part, phrase, plain, index), 0)
}

// Returns none if no entry of `size` words includes the one at `index`.
fn Vocabulary.marks_by_size(self, phrase: Str, plain: [Word], index: Size, size: Size) -> Text? {
  proved require index < plain.size and words.are_in(phrase, plain)
  claim if result is some(marks) {
    size <= plain.size
      and marks_after(phrase, plain, index).starts_with(marks)
      and if @closings.is_empty() { marks == "" }
  }

  claim if size == plain.size and @is_one_form(phrase, plain) {
    result is some(marks) and marks == @marks_alone(phrase, plain, index)
  }

  var is_entered = false
  for start in max(0, index - size + 1)..min(index, plain.size - size) + 1 {
    invariant if is_entered { size <= plain.size }
    invariant if size == plain.size and @is_one_form(phrase, plain) and start > 0 {
      is_entered and @marks_alone(phrase, plain, index) == ""
    }

    span = plain[start..start + size]
    key = phrase_key(span)
    found = @closings.find(key, phrase, plain, start)
    marks = marks_of(found, index - start)
    if marks != "" { return marks }
    if found is not none or @knows(key) { is_entered = true }
  }

  if is_entered { "" } else { none }
}

// A form that was just entered is split into the words that it was entered with.
proof fn is_read_as(vocabulary: Vocabulary, form: Str, closing: Closing, entered: [Word]) {
  require words.split(form) returns _, closing.is_in(form, words.split(form), 0)
  require entered.size == words.split(form).size, words.are_in(form, entered)
  require every at, word in entered { word.extends(words.split(form)[at], marks_of(closing, at)) }
  require phrase_key(entered) returns _
  require vocabulary.closings.gives(form, closing), vocabulary.knows(phrase_key(entered))
  require vocabulary.has_size(entered.size)
  claim if vocabulary.split(form) returns found { phrase_key(found) == phrase_key(entered) }
  claim if vocabulary.split(form) returns found { vocabulary.has_whole(found) }
  claim if closing.marks == "" { phrase_key(entered) == phrase_key(words.split(form)) }

  plain = words.split(form)
  if closing.marks == "" { same_words(form, entered, plain) }
  prove vocabulary.is_one_form(form, plain)
  prove every at in 0..plain.size {
    vocabulary.marks_alone(form, plain, at) == marks_of(closing, at)
  }

  prove every at, word in entered { word.extends(plain[at], marks_of(closing, at)) }
  if vocabulary.split(form) returns found {
    prove every at, word in found {
      word.extends(plain[at], vocabulary.marks_alone(form, plain, at))
    }

    same_words(form, found, entered)
  }
}

proof fn same_words(phrase: Str, one: [Word], other: [Word]) {
  require words.are_in(phrase, one), words.are_in(phrase, other), one.size == other.size
  require every at, word in one { word.start == other[at].start and word.end == other[at].end }
  claim every at, word in one { word.key == other[at].key }
  claim phrase_key(one) == phrase_key(other)

  prove one.map(word => word.key) == other.map(word => word.key)
}
