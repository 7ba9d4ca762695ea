// Splits a phrase into words, and remembers where each one was.
import unicode
import ./apostrophes { is_apostrophe }
import ./capitals { has_no_capital, last_part_start }

pub data Word {
  // These count bytes of the phrase.
  start: Size,
  end: Size,
  key: Text,
  // The key of its last part, if it's a name in camel case.
  last_part: Text?,
  // How many brackets are open around it, and how many of those are curly braces.
  depth: Size,
  braces: Size,
  // Whether a hyphen, and nothing else, joins it to the word before.
  is_hyphenated: Bool,
  // Whether an apostrophe ends the word before, as it does at the "union" of "students' union".
  follows_apostrophe: Bool,
}

// Returns true if the word is one or more whole characters of the phrase.
pub fn Word.is_in(self, phrase: Str) -> Bool {
  @start < @end and phrase.is_boundary(@start) and phrase.is_boundary(@end)
}

pub fn Word.spelling(self, phrase: Str) -> Str {
  require @is_in(phrase)

  phrase[@start..@end]
}

pub spec fn has_word(text: Str) -> Bool {
  any c in text.chars { unicode.is_letter(c) or unicode.is_digit(c) }
}

// The text has nothing that separates words, such as a space, a dash, a slash or a bracket.
pub spec fn is_unbroken(text: Str) -> Bool {
  every c in text.chars {
    unicode.is_letter(c)
      or unicode.is_digit(c)
      or c is '\'' | '’' | '&' | '.' | '+' | '#' | '%' | '\u{300}'..='\u{36f}'
  }
}

pub spec fn have_no_spaces(words: [Word]) -> Bool {
  every word in words { not word.key.bytes.has(' ') }
}

// The word is an unbroken piece of the phrase, and its key is for that piece.
pub spec fn Word.is_word_of(self, phrase: Str) -> Bool {
  opaque
  @is_in(phrase) and is_unbroken(phrase[@start..@end]) and @key == key_of(phrase[@start..@end])
}

// Returns the spelling by which a word is looked up. It has one character for each of the word's.
pub fn key_of(word: Str) -> Text { unicode.lower_simple(word) }

pub spec fn keys_of(span: [Word]) -> [[u8]] { span.map(word => word.key.bytes) }

// Returns the spelling by which a phrase is looked up.
pub fn phrase_key(span: [Word]) -> Text {
  claim if every word in span { has_no_capital(word.key) } { has_no_capital(result) }
  claim if span.size > 0 and have_no_spaces(span) { result.parts(' ') == keys_of(span) }

  span.map(word => word.key).join(" ")
}

pub fn split(phrase: Str) -> List<Word> {
  claim result.is_empty() == not has_word(phrase)
  claim every word in result { word.is_word_of(phrase) }
  claim every word in result { word.is_in(phrase) }
  claim have_no_spaces(result)
  claim every at in 1..result.size { result[at - 1].end <= result[at].start }
  claim every word in result { has_no_capital(word.key) }

  var words = List<Word>(), rest = phrase, depth = 0, braces = 0
  while not rest.is_empty() {
    decreases rest.size
    invariant is_end_of(rest, phrase)

    // Each open bracket is a byte that has been read, so the count can't overflow.
    invariant 0 <= depth <= phrase.size - rest.size and 0 <= braces <= phrase.size - rest.size
    invariant if words.is_empty() { rest == phrase } else { has_word(phrase) }
    invariant (every word in words { word.is_in(phrase) }) and have_no_spaces(words)
    invariant every word in words { has_no_capital(word.key) }
    invariant if words.last() is some(last) { last.end <= phrase.size - rest.size }

    (gap, from_word) = split_run(rest, c => not is_letter_or_digit(c))
    var after_first = from_word
    if after_first.next_char() is none { break }
    start = phrase.size - from_word.size
    rest = after_word(after_first)
    end = phrase.size - rest.size
    prove phrase[start..end] == from_word[..from_word.size - rest.size]
    proof has_no_space(phrase[start..end])
    depth = depth_after(gap, depth)
    braces = depth_after(gap, braces, opening: "\{", closing: "}")
    is_hyphenated = is_hyphen(gap)
    follows_apostrophe = apostrophes.strip_prefix(gap) is not none
    key = key_of(phrase[start..end])
    last_part = key_of_last_part(phrase[start..end], key)
    words.push(Word {
      start,
      end,
      key,
      last_part,
      depth,
      braces,
      is_hyphenated,
      follows_apostrophe,
    })
  }

  words
}

// The words are unbroken pieces of the phrase, are in order, and don't overlap.
pub spec fn are_in(phrase: Str, words: [Word]) -> Bool {
  (every word in words {
    word.is_in(phrase) and word.is_word_of(phrase) and has_no_capital(word.key)
  })
    and have_no_spaces(words)
    and every at in 1..words.size { words[at - 1].end <= words[at].start }
}

// Returns the apostrophes and dots that come straight after the word at `at`.
pub fn marks_after(phrase: Str, words: [Word], at: Size) -> Str {
  spec end = words[at].end + result.size

  proved require at < words.size and are_in(phrase, words)
  claim phrase.is_boundary(end) and phrase[words[at].end..end] == result
  claim if at + 1 < words.size { end <= words[at + 1].start }
  claim every c in result.chars { c is '\'' | '’' | '.' }

  next = if words.get(at + 1) is some(after) { after.start } else { phrase.size }
  split_run(phrase[words[at].end..next], c => is_apostrophe(c) or c == '.').0
}

// Makes each word take in its `marks`, which are the first of those after it.
pub fn with_marks(phrase: Str, words: [Word], marks: [Text]) -> List<Word> {
  proved require are_in(phrase, words) and marks.size == words.size
  proved require every at, taken in marks { marks_after(phrase, words, at).starts_with(taken) }
  claim result.size == words.size and are_in(phrase, result)
  claim every at, word in result { word.extends(words[at], marks[at]) }

  var marked = List<Word>(), done = 0
  for at, word in words {
    invariant marked.size == at and are_in(phrase, marked)
    invariant done == (if at == 0 { 0 } else { marked[at - 1].end }) and phrase.is_boundary(done)

    end = word.end + marks[at].size
    proof chars_cut(marks_after(phrase, words, at), marks[at].size)
    longer = word.up_to(phrase, end, is_hyphenated: is_hyphen(phrase[done..word.start]))
    marked.push(longer)
    done = end
  }

  marked
}

pub spec fn Word.extends(self, plain: Word, marks: Str) -> Bool {
  @start == plain.start and @end == plain.end + marks.size
}

fn Word.up_to(self, phrase: Str, end: Size, is_hyphenated: Bool) -> Word {
  proved require @is_in(phrase) and @is_word_of(phrase) and @end <= end and phrase.is_boundary(end)
  proved require is_unbroken(phrase[@end..end])
  claim result.start == @start and result.end == end and result.is_word_of(phrase)
  claim has_no_capital(result.key) and not result.key.bytes.has(' ')

  spelling = phrase[@start..end]
  proof chars_cut(spelling, @end - @start)
  proof has_no_space(spelling)
  Word { ..self, end, key: key_of(spelling), is_hyphenated }
}

pub fn is_hyphen(gap: Str) -> Bool { gap is "-" | "\u{2010}" | "\u{2011}" }

fn key_of_last_part(word: Str, key: Str) -> Text? {
  require not word.is_empty()

  // Most words have no capital after their first letter, and this is a quick way to see that.
  if key.bytes.ends_with(word.bytes[1..]) { return none }
  start = last_part_start(word)
  if start == 0 { none } else { key_of(word[start..]) }
}

pub fn depth_after(
  gap: Str,
  depth_before: Size,
  opening: Str = "([\{",
  closing: Str = ")]}",
) -> Size {
  require depth_before <= Size.largest() - gap.size
  claim result <= depth_before + gap.size

  var depth = depth_before
  for byte in gap.bytes {
    if opening.has(byte) { depth += 1 }
    if closing.has(byte) and depth > 0 { depth -= 1 }
  }

  depth
}

// Returns what follows a word, given the text after its first character. A word carries on over the
// punctuation inside "o'clock", "R&D", "Ph.D." and "Jr.'s".
fn after_word(text: Str) -> Str {
  claim result.size <= text.size
  claim is_end_of(result, text) and is_unbroken(text[..text.size - result.size])

  var rest = split_run(text, continues_word).1
  var ends_in_initial = false
  loop {
    decreases rest.size
    invariant is_end_of(rest, text) and is_unbroken(text[..text.size - rest.size])

    var ahead = rest
    mark = ahead.next_char() else return rest
    (part, after) = split_run(ahead, continues_word)
    proof takes_characters(text, rest, ahead)
    proof takes_characters(text, ahead, after)
    if mark == '.' and starts_with_possessive(ahead) {
      rest = ahead
      continue
    }

    if part.is_empty() or not (is_apostrophe(mark) or mark is '&' | '.') {
      return if mark == '.' and ends_in_initial { ahead } else { rest }
    }

    ends_in_initial = mark == '.' and part.size == 1 and part[0].is_letter()
    rest = after
  }
}

fn starts_with_possessive(text: Str) -> Bool {
  ending = apostrophes.strip_prefix(text) else return false
  split_run(ending, continues_word).0 is "s" | "S"
}

// Splits a text after the characters at its start that `accepts` is true of. It does what
// `unicode.split_prefix_where` does, which has no claims.
pub inline fn split_run(text: Str, accepts: fn(Char) -> Bool) -> (Str, Str) {
  claim is_end_of(result.1, text) and result.0 == text[..text.size - result.1.size]
  claim result.0.chars.remaining() + result.1.chars.remaining() == text.chars.remaining()
  claim every c in result.0.chars { accepts(c) }
  claim if result.1.chars.remaining().first() is some(c) { not accepts(c) }

  var rest = text
  spec var run = List<Char>()
  loop {
    invariant is_end_of(rest, text)
    invariant run + rest.chars.remaining() == text.chars.remaining()
    invariant every c in run { accepts(c) }

    var ahead = rest
    c = ahead.next_char() else break
    if not accepts(c) { break }
    spec run = run + [c]
    rest = ahead
  }

  proof utf8_chars_cut(text, text.size - rest.size)
  (text[..text.size - rest.size], rest)
}

pub spec fn is_end_of(rest: Str, text: Str) -> Bool {
  text.is_boundary(text.size - rest.size) and rest == text[text.size - rest.size..]
}

// The characters that a scan has passed are those before its last step, and those of that step.
proof fn takes_characters(text: Str, before: Str, after: Str) {
  require is_end_of(before, text), is_end_of(after, before)
  claim is_end_of(after, text)
  claim text[..text.size - after.size].chars.remaining()
    == text[..text.size - before.size].chars.remaining()
      + before[..before.size - after.size].chars.remaining()

  passed = text[..text.size - after.size]
  at = text.size - before.size
  chars_cut(passed, at)
}

pub proof fn chars_cut(text: Str, at: Int) {
  require text.is_boundary(at)
  claim text.chars.remaining() == text[..at].chars.remaining() + text[at..].chars.remaining()

  decreases at

  if at > 0 {
    width = utf8_width(text[0])
    chars_cut(text[width..], at - width)
  }
}

proof fn has_no_space(text: Str) {
  require is_unbroken(text)
  claim not text.bytes.has(' ')
}

pub fn is_letter_or_digit(c: Char) -> Bool { unicode.is_letter(c) or unicode.is_digit(c) }

// The symbols are those of "C++", "C#" and "10%", and the range is that of combining accents.
fn continues_word(c: Char) -> Bool {
  is_letter_or_digit(c) or c is '+' | '#' | '%' | '\u{300}'..='\u{36f}'
}

// Reads a built-in list of words.
pub fn word_set(listing: Str) -> Set<Text> {
  var set = Set<Text>()
  for word in listing.words() { set.add(word) }
  set
}
