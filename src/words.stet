// Splits a phrase into words, and remembers where each one was.
import unicode

pub data Word {
  // These count bytes of the phrase.
  start: Size,
  end: Size,
  key: Text,
  // How many brackets are open around it.
  depth: Size,
  // Whether a hyphen, and nothing else, joins it to the word before.
  is_hyphenated: Bool,
}

pub fn Word.spelling(self, phrase: Str) -> Str { phrase[@start..@end] }

// Returns the spelling by which a word is looked up. It has one character for each of the word's.
pub fn key_of(word: Str) -> Text { unicode.lower_simple(word) }

pub fn split(phrase: Str) -> List<Word> {
  var words = List<Word>(), rest = phrase, depth = 0
  while not rest.is_empty() {
    (gap, from_word) = unicode.split_prefix_where(rest, c => not starts_word(c))
    if from_word.is_empty() { break }
    start = phrase.size - from_word.size
    rest = after_word(from_word)
    end = phrase.size - rest.size
    depth = depth_after(gap, depth)
    is_hyphenated = gap is "-" | "\u{2010}" | "\u{2011}"
    words.push(Word { start, end, key: key_of(phrase[start..end]), depth, is_hyphenated })
  }

  words
}

fn depth_after(gap: Str, depth_before: Size) -> Size {
  var depth = depth_before
  for byte in gap.bytes {
    if byte is '(' | '[' | '{' { depth += 1 }
    if byte is ')' | ']' | '}' and depth > 0 { depth -= 1 }
  }

  depth
}

// Returns what follows the word that `text` starts with. A word carries on over the punctuation
// inside "o'clock", "R&D" and "Ph.D.".
fn after_word(text: Str) -> Str {
  var rest = unicode.split_prefix_where(text, continues_word).1
  var ends_in_initial = false
  loop {
    var ahead = rest
    mark = ahead.next_char() else return rest
    (part, after) = unicode.split_prefix_where(ahead, continues_word)
    if part.is_empty() or mark is not ('\'' | '’' | '&' | '.') {
      return if mark == '.' and ends_in_initial { ahead } else { rest }
    }

    ends_in_initial = mark == '.' and part.size == 1 and part[0].is_letter()
    rest = after
  }
}

fn starts_word(c: Char) -> Bool { unicode.is_letter(c) or unicode.is_digit(c) }

// The symbols are those of "C++", "C#" and "10%", and the range is that of combining accents.
fn continues_word(c: Char) -> Bool {
  starts_word(c) or c is '+' | '#' | '%' | '\u{300}'..='\u{36f}'
}

// Reads a built-in list of words.
pub fn word_set(listing: Str) -> Set<Text> {
  var set = Set<Text>()
  for word in listing.words() { set.add(word) }
  set
}
