// Finds a message's entities, such as "&nbsp;", and the text that they're read as.
import ./changes { Change }
import ./promises {
  comes_from_view, fills_count, has_no_entity, is_entity, is_piece_of, spares_entities,
}
import ./tags
import ./views { Run, View, are_runs }

const letters_and_digits = ascii_set_where(c => c is 'a'..='z' | 'A'..='Z' | '0'..='9')

// The arrow is no word and no stop.
table reading(entity: Str) -> Str {
  "&nbsp;" or "&#160;"            => "\u{a0}"
  "&#39;" or "&#x27;" or "&apos;" => "'"
  "&rsquo;"                       => "’"
  else                            => "→"
}

// No byte in `start..end` is in an entity.
pub spec fn is_outside(message: Str, start: Int, end: Int) -> Bool {
  every open: Int, close: Int {
    if is_entity(message, open, close) { end <= open or close < start }
  }
}

// Returns the message with one character in place of each entity.
pub fn view(message: Str) -> View {
  claim result.markup is :entities and are_runs(message, result.text, result.runs)
  claim every run in result.runs { is_outside(message, run.start, run.end) }
  claim (result.runs.size == 1) == has_no_entity(message)
  claim if has_no_entity(message) { result.text == message }

  var text = "", runs = List<Run>(), done = 0
  while next_entity(message, done) is some((open, close)) {
    decreases message.size - done
    invariant message.is_boundary(done) and is_outside(message, done, done) and text.size <= done
    invariant are_runs(message, text, runs)
    invariant if runs.is_empty() { done == 0 and text == "" } else { not has_no_entity(message) }
    invariant every run in runs { run.end <= done and is_outside(message, run.start, run.end) }

    runs.push(Run { start: done, end: open, seen_at: text.size })
    text += message[done..open]
    text += reading(message[open..close + 1])
    done = close + 1
  }

  runs.push(Run { start: done, end: message.size, seen_at: text.size })
  View { text: text + message[done..], runs, markup: :entities }
}

// Returns the places of the "&" and the ";" of the first entity that starts at `from` or later.
fn next_entity(message: [u8], from: Size) -> (Size, Size)? {
  claim if result is some((open, close)) { from <= open and is_entity(message, open, close) }
  claim every open: Int, close: Int {
    if from <= open and is_entity(message, open, close) {
      result is some((first, _)) and first <= open
    }
  }

  for open in from..message.size {
    if message[open] != '&' { continue }
    name = if message.get(open + 1) == '#' { open + 2 } else { open + 1 }
    close = message.skip(name, letters_and_digits)
    if close > name and message.get(close) == ';' { return (open, close) }
  }

  none
}

// An entity has no angle bracket, so one that a change touches is all in that change's run. It's
// then an entity in the message without its tags too, where no change touches one.
pub proof fn are_spared(message: Str, count: Int, view: View, to_view: [Change], change: Change) {
  require view.markup is :tags, are_runs(message, view.text, view.runs), change.is_in(message)
  require every run in view.runs { tags.is_between_tags(message, run) }
  require every whole in to_view { spares_entities(view.text, whole) }
  require fills_count(count, change) or comes_from_view(view, to_view, change)
  claim spares_entities(message, change)
}
