// Finds a message's addresses, such as "minh@example.com" and "/var/log".
import ./promises { is_address, shows_address }
import ./words { is_letter_or_digit }

// No byte in `from..to` is in an address.
pub spec fn is_outside(message: [u8], from: Int, to: Int) -> Bool {
  every start: Int, end: Int {
    if is_address(message, start, end) { to <= start or end <= from }
  }
}

// Each address that starts before `done` has all its bytes marked.
pub spec fn covers(message: [u8], marks: [Bool], done: Int) -> Bool {
  marks.size == message.size and every start: Int, end: Int {
    if is_address(message, start, end) and start < done {
      every at in start..end { marks[at] }
    }
  }
}

// Says for each byte of the message whether it's in an address.
pub fn mark(message: [u8]) -> List<Bool> {
  claim covers(message, result, message.size)

  var marks = List.filled(message.size, false), start = 0
  while start < message.size {
    decreases message.size - start

    end = end_of_run(message, start)
    if has_address(message, start, end) { marks[start..end].fill(true) }
    start = end + 1
  }

  marks
}

// Returns where the next white space starts, or else the message's size.
fn end_of_run(message: [u8], start: Size) -> Size {
  require start <= message.size
  claim start <= result <= message.size
  claim result == message.size or message.decode_char(result) is some((c, _)) and c.is_space()

  for at in start..message.size {
    if message.decode_char(at) is some((c, _)) and c.is_space() { return at }
  }

  message.size
}

// Returns true if a run has two slashes, or an "@" between letters or digits.
fn has_address(message: [u8], start: Size, end: Size) -> Bool {
  require start <= end <= message.size
  claim result or every at in start..end { not shows_address(message, start, at) }

  var has_slash = false
  for at in start..end {
    if message[at] == '/' {
      if has_slash { return true }
      has_slash = true
    }

    (c, size) = message.decode_char(at) else continue
    if message.get(at + size) != '@' or not is_letter_or_digit(c) { continue }
    if message.decode_char(at + size + 1) is some((next, _)) and is_letter_or_digit(next) {
      return true
    }
  }

  false
}
