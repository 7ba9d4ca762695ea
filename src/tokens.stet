// Splits a message into its words and its "{count}"s, and marks the verbs.
import ./lexicon { Pair }
import ./vocabulary { Vocabulary }
import ./words { Word }

pub const placeholder = "\{count}"

const brackets = ascii_set("()[]\{}")

pub data Token {
  // These count bytes of the message.
  start: Size,
  end: Size,
  key: Text,
  // What's between it and the token before.
  gap: Text,
  // How many brackets are open around it.
  depth: Size,
  // Whether a hyphen joins it to a token on either side.
  is_hyphenated: Bool,
  verb: Pair? = none,
}

pub fn split(message: Str, vocabulary: Vocabulary) -> List<Token> {
  all_words = words.split(message)
  var tokens = List<Token>(), done = 0
  for word in all_words {
    token = token_of(message, done, word)
    done = token.end
    tokens.push(token)
  }

  for at in 1..tokens.size {
    if not words.is_hyphen(tokens[at].gap) { continue }
    tokens[at - 1].is_hyphenated = true
    tokens[at].is_hyphenated = true
  }

  for at in 0..tokens.size {
    pair = vocabulary.find_verb(tokens[at].key) else continue
    if may_be_verb(tokens, at) and not vocabulary.has_entry_at(all_words, at) {
      tokens[at].verb = pair
    }
  }

  tokens
}

// A "{count}" is one token, with its braces. The token before ends at `done`.
fn token_of(message: Str, done: Size, word: Word) -> Token {
  is_count = word.start > 0 and message.bytes[word.start - 1..].starts_with(placeholder)
  (start, end) = if is_count { (word.start - 1, word.end + 1) } else { (word.start, word.end) }
  Token {
    start,
    end,
    key: if is_count { placeholder } else { word.key },
    gap: message[done..start],
    depth: if is_count { word.depth - 1 } else { word.depth },
    is_hyphenated: false,
  }
}

// The verbs before `at` have to be marked already.
fn may_be_verb(tokens: [Token], at: Size) -> Bool {
  require at < tokens.size

  if tokens[at].is_hyphenated { return false }
  before = straight_before(tokens, at) else return true
  before.verb is none and before.whole_word() is not ("to" | "not")
}

// Returns the token before the one at `at`, unless a stop or a bracket comes between them.
pub fn straight_before(tokens: [Token], at: Size) -> read Token? {
  require at < tokens.size

  gap = tokens[at].gap
  if at == 0 or has_stop(gap) or gap.bytes.find_in(brackets) is not none { return none }
  tokens[at - 1]
}

pub fn Token.is_count(self) -> Bool { @key == placeholder }

// Returns its key, or nothing if it's only part of a name, as the "to" of "how-to" is.
pub fn Token.whole_word(self) -> Str {
  if @is_hyphenated { "" } else { @key }
}

pub fn Token.spelling(self, message: Str) -> Str { message[@start..@end] }

// Returns true if a gap has a line break, or one of . , ! ? : ; before a space. The dot of "U.S."
// is in its word, and so it isn't in a gap.
pub fn has_stop(gap: Str) -> Bool {
  var follows_mark = false
  for c in gap.chars {
    if is_stop(follows_mark, c) { return true }
    follows_mark = is_mark(c)
  }

  false
}

// The same, where brackets hide a stop. `depth` brackets are open before the gap, and the outer
// `level` of them hide nothing. It's a stop when one of those closes.
pub fn has_stop_at_level(gap: Str, depth: Size, level: Size) -> Bool {
  var open = depth, follows_mark = false
  for c in gap.chars {
    if c is '(' | '[' | '{' { open += 1 }
    if c is ')' | ']' | '}' and open > 0 { open -= 1 }
    if open < level or open == level and is_stop(follows_mark, c) { return true }
    follows_mark = is_mark(c)
  }

  false
}

fn is_stop(follows_mark: Bool, c: Char) -> Bool {
  follows_mark and c.is_space() or c is '\n'..='\r' | '\u{85}' | '\u{2028}' | '\u{2029}'
}

fn is_mark(c: Char) -> Bool { c is '.' | ',' | '!' | '?' | ':' | ';' }
