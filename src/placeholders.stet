// Finds a message's placeholders, which its caller fills in later.
import ./changes { Change }
import ./promises { is_placeholder, spares_placeholders }
import ./tokens { Token }

// Says for each byte of the message whether it's in a placeholder, such as "{item}".
pub fn mark(message: [u8]) -> List<Bool> {
  claim covers(message, result, message.size)

  // The last opening brace, unless a space or another brace has come since.
  var opening: Size? = none
  var marks = List.filled(message.size, false)
  for at, byte in message {
    invariant every open: Int, close: Int {
      if is_placeholder(message, open, close) and open < at <= close { opening == open }
    }

    if byte == '}' and opening is some(open) { marks[open..at + 1].fill(true) }
    if byte == '{' {
      opening = at
    } else if byte == '}' or message.decode_char(at) is some((c, _)) and c.is_space() {
      opening = none
    }
  }

  marks
}

// Each placeholder that closes before `end` has all its bytes marked.
pub spec fn covers(message: [u8], marks: [Bool], end: Int) -> Bool {
  marks.size == message.size and every open: Int, close: Int {
    if is_placeholder(message, open, close) and close < end {
      every at in open..close + 1 { marks[at] }
    }
  }
}

// It's safe to change a token that has no marked byte, or a "{count}", since no other placeholder
// can overlap one.
pub proof fn are_spared(message: Str, marks: [Bool], token: Token, change: Change) {
  require covers(message, marks, message.size), token.is_in(message)
  require token.start <= change.at, change.end() <= token.end
  require token.spelling(message) == "\{count}" or not marks[token.start..token.end].has(true)
  claim spares_placeholders(message, change)
}
