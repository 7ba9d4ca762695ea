// Splits a message into its words and its "{count}"s.
import ./words { Word }

pub const placeholder = "\{count}"

pub data Token {
  // These count bytes of the message.
  start: Size,
  end: Size,
  key: Text,
}

pub fn split(message: Str) -> List<Token> {
  words.split(message).map(word => token_of(message, word))
}

// A "{count}" is one token, with its braces.
fn token_of(message: Str, word: Word) -> Token {
  if word.start > 0 and message.bytes[word.start - 1..].starts_with(placeholder) {
    return Token { start: word.start - 1, end: word.end + 1, key: placeholder }
  }

  Token { start: word.start, end: word.end, key: word.key }
}

pub fn Token.is_count(self) -> Bool { @key == placeholder }

pub fn Token.spelling(self, message: Str) -> Str { message[@start..@end] }
