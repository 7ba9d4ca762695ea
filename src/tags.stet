// Finds a message's tags, and the text that they're read as.
import ./promises { is_tag }
import ./views { Run }
import ./words { is_letter_or_digit, split_run }

const angle_brackets = ascii_set("<>")

const line_breaks: List<Text> = ["br", "p", "div", "li", "td", "h1", "h2", "h3", "h4", "h5", "h6"]

// No byte in `start..end` is in a tag.
pub spec fn is_outside(message: Str, start: Int, end: Int) -> Bool {
  every open: Int, close: Int {
    if is_tag(message, open, close) { end <= open or close < start }
  }
}

// The run has a tag's angle bracket or an end of the message on each side.
pub spec fn is_between_tags(message: [u8], run: Run) -> Bool {
  (run.start == 0 or message.get(run.start - 1) == '>')
    and (run.end == message.size or message.get(run.end) == '<')
}

// Returns the places of the "<" and the ">" of the first tag that starts at `from` or later.
pub fn find(message: [u8], from: Size) -> (Size, Size)? {
  claim if result is some((open, close)) { from <= open and is_tag(message, open, close) }
  claim every open: Int, close: Int {
    if from <= open and is_tag(message, open, close) {
      result is some((first, _)) and first <= open
    }
  }

  for open in from..message.size {
    if message[open] != '<' { continue }
    name = if message.get(open + 1) == '/' { open + 2 } else { open + 1 }
    if not (message.get(name) is some(first) and first.is_letter()) { continue }
    close = name + (try message[name..].find_in(angle_brackets))
    if message[close] == '>' { return (open, close) }
  }

  none
}

// A tag is read as a line break or as nothing. One that opens the message is a line break too,
// which nearly always makes no difference, since no stop before the first word counts. But it keeps
// the "-" of "<li>-On call" from being a hyphen, which README.md gives as a limit.
pub fn reading(tag: Str) -> Str {
  from_name = tag.trim_prefix("<").trim_prefix("/")
  name = split_run(from_name, is_letter_or_digit).0
  if line_breaks.any(listed => listed.equals_no_case_ascii(name)) { "\n" } else { "" }
}
