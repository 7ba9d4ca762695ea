// Finds a message's tags, and the text that its reader sees between them.
import unicode
import ./words { split_run, word_set }

const angle_brackets = ascii_set("<>")

const line_breaks = word_set("br p div li td h1 h2 h3 h4 h5 h6")

// A message without its tags, apart from a line break in place of each that counts as one.
pub data View { text: Text, runs: List<Run> }

// The bytes `start..end` of a message, which reach from one tag to the next, and may be none at
// all. They start at `seen_at` in its view.
pub data Run { start: Size, end: Size, seen_at: Size }

pub fn Run.seen_end(self) -> Int { @seen_at + @end - @start }

pub fn has_any(message: Str) -> Bool { next_tag(message, 0) is not none }

pub fn view(message: Str) -> View {
  var text = "", runs = List<Run>(), done = 0
  while next_tag(message, done) is some((open, close)) {
    decreases message.size - done

    runs.push(Run { start: done, end: open, seen_at: text.size })
    text += message[done..open]

    // A tag that opens the message needs no exception, since no stop before the first word counts.
    if is_line_break(message[open + 1..close]) { text += "\n" }
    done = close + 1
  }

  runs.push(Run { start: done, end: message.size, seen_at: text.size })
  View { text: text + message[done..], runs }
}

// Returns the places of the "<" and the ">" of the first tag that starts at `from` or later.
fn next_tag(message: [u8], from: Size) -> (Size, Size)? {
  for open in from..message.size {
    if message[open] != '<' { continue }
    name = if message.get(open + 1) == '/' { open + 2 } else { open + 1 }
    if not (message.get(name) is some(first) and first.is_letter()) { continue }
    close = name + (try message[name..].find_in(angle_brackets))
    if message[close] == '>' { return (open, close) }
  }

  none
}

// Takes what's between a tag's "<" and ">".
fn is_line_break(inside: Str) -> Bool {
  name = split_run(inside.trim_prefix("/"), c => unicode.is_letter(c) or unicode.is_digit(c)).0
  line_breaks.has(name.lower_ascii())
}
