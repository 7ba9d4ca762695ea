// Finds a message's entities, such as "&nbsp;", and the text that they're read as.
import ./promises { has_no_entity, is_entity }
import ./views { Run, View, are_runs }

const letters_and_digits = ascii_set_where(c => c is 'a'..='z' | 'A'..='Z' | '0'..='9')

// The arrow is no word and no stop.
table reading(entity: Str) -> Str {
  "&nbsp;" or "&#160;"            => "\u{a0}"
  "&#39;" or "&#x27;" or "&apos;" => "'"
  "&rsquo;"                       => "’"
  else                            => "→"
}

// No byte in `start..end` is in an entity.
pub spec fn is_outside(message: Str, start: Int, end: Int) -> Bool {
  every open: Int, close: Int {
    if is_entity(message, open, close) { end <= open or close < start }
  }
}

// Returns the message with one character in place of each entity.
pub fn view(message: Str) -> View {
  claim result.markup is :entities and are_runs(message, result.text, result.runs)
  claim every run in result.runs { is_outside(message, run.start, run.end) }
  claim (result.runs.size == 1) == has_no_entity(message)
  claim if has_no_entity(message) { result.text == message }

  var text = "", runs = List<Run>(), done = 0
  while next_entity(message, done) is some((open, close)) {
    decreases message.size - done
    invariant message.is_boundary(done) and is_outside(message, done, done) and text.size <= done
    invariant are_runs(message, text, runs)
    invariant if runs.is_empty() { done == 0 and text == "" } else { not has_no_entity(message) }
    invariant every run in runs { run.end <= done and is_outside(message, run.start, run.end) }

    runs.push(Run { start: done, end: open, seen_at: text.size })
    text += message[done..open]
    text += reading(message[open..close + 1])
    done = close + 1
  }

  runs.push(Run { start: done, end: message.size, seen_at: text.size })
  View { text: text + message[done..], runs, markup: :entities }
}

// Returns the places of the "&" and the ";" of the first entity that starts at `from` or later.
fn next_entity(message: [u8], from: Size) -> (Size, Size)? {
  claim if result is some((open, close)) { from <= open and is_entity(message, open, close) }
  claim every open: Int, close: Int {
    if from <= open and is_entity(message, open, close) {
      result is some((first, _)) and first <= open
    }
  }

  for open in from..message.size {
    if message[open] != '&' { continue }
    name = if message.get(open + 1) == '#' { open + 2 } else { open + 1 }
    close = message.skip(name, letters_and_digits)
    if close > name and message.get(close) == ';' { return (open, close) }
  }

  none
}
