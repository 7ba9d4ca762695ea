// Finds a message's tags, and the text that its reader sees between them.
import unicode
import ./promises { has_no_tag, is_tag }
import ./views { Run, View, are_runs }
import ./words { split_run, word_set }

const angle_brackets = ascii_set("<>")

const line_breaks = word_set("br p div li td h1 h2 h3 h4 h5 h6")

// No byte in `start..end` is in a tag.
pub spec fn is_outside(message: Str, start: Int, end: Int) -> Bool {
  every open: Int, close: Int {
    if is_tag(message, open, close) { end <= open or close < start }
  }
}

// The run has a tag's angle bracket or an end of the message on each side.
pub spec fn is_between_tags(message: [u8], run: Run) -> Bool {
  (run.start == 0 or message.get(run.start - 1) == '>')
    and (run.end == message.size or message.get(run.end) == '<')
}

pub fn has_any(message: Str) -> Bool {
  claim result == not has_no_tag(message)

  next_tag(message, 0) is not none
}

// Returns the message without its tags, apart from a line break for each that counts as one.
pub fn view(message: Str) -> View {
  claim result.markup is :tags and are_runs(message, result.text, result.runs)
  claim every run in result.runs { is_outside(message, run.start, run.end) }
  claim every run in result.runs { is_between_tags(message, run) }
  claim if has_no_tag(message) { result.text == message }

  var text = "", runs = List<Run>(), done = 0
  while next_tag(message, done) is some((open, close)) {
    decreases message.size - done
    invariant are_runs(message, text, runs)
    invariant every run in runs { run.end <= done and is_outside(message, run.start, run.end) }
    invariant done == 0 or message[done - 1] == '>'

    runs.push(Run { start: done, end: open, seen_at: text.size })
    text += message[done..open]

    // A tag that opens the message needs no exception, since no stop before the first word counts.
    if is_line_break(message[open + 1..close]) { text += "\n" }
    done = close + 1
  }

  runs.push(Run { start: done, end: message.size, seen_at: text.size })
  View { text: text + message[done..], runs, markup: :tags }
}

// Returns the places of the "<" and the ">" of the first tag that starts at `from` or later.
fn next_tag(message: [u8], from: Size) -> (Size, Size)? {
  claim if result is some((open, close)) { from <= open and is_tag(message, open, close) }
  claim every open: Int, close: Int {
    if from <= open and is_tag(message, open, close) {
      result is some((first, _)) and first <= open
    }
  }

  for open in from..message.size {
    if message[open] != '<' { continue }
    name = if message.get(open + 1) == '/' { open + 2 } else { open + 1 }
    if not (message.get(name) is some(first) and first.is_letter()) { continue }
    close = name + (try message[name..].find_in(angle_brackets))
    if message[close] == '>' { return (open, close) }
  }

  none
}

// Takes what's between a tag's "<" and ">".
fn is_line_break(inside: Str) -> Bool {
  name = split_run(inside.trim_prefix("/"), c => unicode.is_letter(c) or unicode.is_digit(c)).0
  line_breaks.has(name.lower_ascii())
}
