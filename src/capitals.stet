// Reads a word's style of capitals, and carries it over to another form of the word.
import unicode
import ./apostrophes
import ./words { chars_cut, is_end_of, split_run }

// Writes `form`, which is in lower case, in the style of `original`. The letters that they start
// with in common are kept as they were, so "iPhone" and "McCoy" need no style of their own. An
// acronym's ending stays in lower case.
pub fn restyle(original: Str, form: Str, is_acronym: Bool = false) -> Text {
  spec is_plain = is_ascii_text(original) and has_no_capital(form)

  claim if is_lower_case_of(form, original) { result == original }
  claim if is_plain and is_ascii_text(form) { has_letters_of(result, form) }
  claim if has_no_capital(form) { keeps_capitals(original, result, is_acronym) }

  var changed = original, ending = form
  loop {
    invariant is_end_of(changed, original)
    invariant if is_lower_case_of(form, original) { is_lower_case_of(ending, changed) }
    invariant is_end_of(ending, form)
    invariant if is_ascii_text(original) {
      has_letters_of(
        original.bytes[..original.size - changed.size],
        form.bytes[..form.size - ending.size],
      )
    }

    var next_changed = changed, next_ending = ending
    c = next_changed.next_char() else break
    proof first_letters_match(ending, changed)
    if next_ending.next_char() != unicode.lower_char(c) { break }
    changed = next_changed
    ending = next_ending
  }

  kept = original[..original.size - changed.size]
  prove if has_no_capital(form) { has_no_capital(ending) }
  proof ascii_characters(original)
  prove if is_plain and original.size > 0 {
    starts_with_capital(original) == ('A' <= original[0] <= 'Z')
  }

  if is_acronym { return kept + ending }
  if is_all_capitals(original) and original.char_count() > 1 { return kept + unicode.upper(ending) }
  if kept.is_empty() and starts_with_capital(original) { return capitalized(ending) }

  // If letters are only added or dropped, the ones after them are kept too, as in "PassersBy".
  tail = changed.last_bytes(ending.size)
  if ending.strip_suffix(unicode.lower_simple(tail)) is some(added) { return kept + added + tail }
  kept + ending
}

// Returns true if `word` is a name in camel case that has the capitals of `name`, apart from its
// first letter.
pub fn is_spelled_like(word: Str, name: Str) -> Bool {
  claim if result and is_ascii_text(word) {
    word.size > 0 and not has_no_small(word) and not has_no_capital(word.bytes[1..])
  }

  var after_first = word, name_after_first = name
  _ = after_first.next_char()
  _ = name_after_first.next_char()
  after_first == name_after_first and has_small_letter(word) and last_part_start(word) > 0
}

// Writes `name` with its first letter in the case of `word`'s.
pub fn with_first_case_of(word: Str, name: Str) -> Text {
  claim if word.size > 0 and result.size > 0 and 'A' <= word[0] <= 'Z' {
    has_no_small(result.bytes[..1])
  }

  var given = word, rest = name
  (model, first) = (given.next_char() else return name, rest.next_char() else return name)
  if unicode.is_upper(model) { return capitalized(name) }
  if unicode.is_lower(model) { "{unicode.lower_char(first)}{rest}" } else { name }
}

// An ASCII word and its new form are both small, both capitalized or both in capitals. An acronym's
// ending may be small.
pub spec fn keeps_capitals(word: [u8], form: [u8], is_acronym: Bool) -> Bool {
  opaque
  if word.size == 0 or form.size == 0 or not is_ascii_text(word) { return true }
  if has_no_capital(word) { return has_no_capital(form) }
  if word.size > 1 and has_no_small(word) { return is_acronym or has_no_small(form) }

  (if has_no_capital(word[1..]) { has_no_capital(form[1..]) })
    and if 'A' <= word[0] <= 'Z' { is_acronym or has_no_small(form[..1]) }
}

pub spec fn has_no_capital(text: [u8]) -> Bool {
  every byte in text { not ('A' <= byte <= 'Z') }
}

pub spec fn has_no_small(text: [u8]) -> Bool {
  every byte in text { not ('a' <= byte <= 'z') }
}

pub spec fn is_ascii_text(text: [u8]) -> Bool {
  every byte in text { byte < 128 }
}

// The text is `small`, apart from its capitals.
spec fn has_letters_of(text: [u8], small: [u8]) -> Bool {
  text.size == small.size and every at, byte in text { byte.lower_ascii() == small[at] }
}

pub spec fn is_lower_case_of(form: [u8], word: [u8]) -> Bool {
  form == unicode.lower_simple_spec(utf8_chars(word))
}

proof fn first_letters_match(form: Str, word: Str) {
  require word.size > 0
  claim if is_lower_case_of(form, word) {
    form.size > 0
      and utf8_point(form, 0) == Int(unicode.lower_char(word.chars.remaining()[0]))
      and is_lower_case_of(form.bytes[utf8_width(form[0])..], word.bytes[utf8_width(word[0])..])
  }
}

// Returns true if the word has a capital and no small letter.
pub fn is_all_capitals(word: Str) -> Bool {
  claim if is_ascii_text(word) { result == (has_no_small(word) and not has_no_capital(word)) }

  not has_small_letter(word) and word.char_list().any(unicode.is_upper)
}

pub fn has_small_letter(text: Str) -> Bool {
  claim if is_ascii_text(text) { result == not has_no_small(text) }

  for c in text.chars {
    invariant is_end_of(_rest, text)
    invariant if is_ascii_text(text) { has_no_small(text.bytes[..text.size - _rest.size]) }

    if unicode.is_lower(c) { return true }
  }

  false
}

// Returns where the last part of a name like "userID" or "XMLIndex" starts, or 0 if it has one
// part.
pub fn last_part_start(word: Str) -> Size {
  claim word.is_boundary(result) and (result < word.size or word.is_empty())
  claim result == 0 or starts_with_capital(word[result..])

  if is_possessive_in_capitals(word) { return 0 }
  last_capital = find_last(word, unicode.is_upper) else return 0
  var tail = word[last_capital..]
  _ = tail.next_char()
  is_ending = tail is "s" | "es" or apostrophes.strip_prefix(tail) == "s"
  if has_small_letter(tail) and not is_ending { return last_capital }

  // The name ends in an acronym, which starts at the first capital after its other small letters.
  last_small = find_last(word[..last_capital], unicode.is_lower) else return 0
  proof chars_cut(word[last_small..], last_capital - last_small)
  acronym = split_run(word[last_small..], c => not unicode.is_upper(c)).1
  word.size - acronym.size
}

// The "S" of "MP3'S" or "Baker'S" is an ending, and isn't a letter of an acronym.
pub fn is_possessive_in_capitals(word: Str) -> Bool {
  apostrophes.strip_ending(word, "S") is not none
}

// Returns the byte at which the last character that `accepts` is true of starts.
inline fn find_last(text: Str, accepts: fn(Char) -> Bool) -> Size? {
  claim if result is some(at) {
    text.is_boundary(at) and text[at..].chars.remaining().first() is some(c) and accepts(c)
  }

  var rest = text
  loop {
    invariant text.is_boundary(rest.size) and rest == text[..rest.size]

    c = try rest.next_back()
    if accepts(c) { return rest.size }
  }
}

pub fn starts_with_capital(word: Str) -> Bool {
  claim result == (word.chars.remaining().first() is some(first) and unicode.is_upper(first))

  var rest = word
  rest.next_char() is some(first) and unicode.is_upper(first)
}

fn capitalized(word: Str) -> Text {
  claim if word.size > 0 { result.size > 0 and has_no_small(result.bytes[..1]) }
  claim if has_no_capital(word) and word.size > 0 { has_no_capital(result.bytes[1..]) }

  claim if has_no_capital(word) and is_ascii_text(word) { has_letters_of(result, word) }
  claim result.is_empty() == word.is_empty()

  var rest = word
  first = rest.next_char() else return ""

  // `upper_ascii` changes nothing here. It saves the proof from reading all of Unicode's table.
  capital = unicode.title_char(first).upper_ascii()
  "{capital}{rest}"
}

proof fn ascii_characters(text: Str) {
  claim if is_ascii_text(text) {
    text.chars.remaining().size == text.size
      and every at, c in text.chars.remaining() { Int(c) == text[at] }
  }
}
