// Finds a message's entities, such as "&nbsp;", and the text that they're read as.
import ./changes { Change }
import ./promises { comes_from_view, fills_count, is_entity, is_piece_of, spares_entities }
import ./tags
import ./views { View, are_runs }

const letters_and_digits = ascii_set_where(c => c is 'a'..='z' | 'A'..='Z' | '0'..='9')

// The arrow is no word and no stop.
pub table reading(entity: Str) -> Str {
  "&nbsp;" or "&#160;"            => "\u{a0}"
  "&#39;" or "&#x27;" or "&apos;" => "'"
  "&rsquo;"                       => "’"
  else                            => "→"
}

// No byte in `start..end` is in an entity.
pub spec fn is_outside(message: Str, start: Int, end: Int) -> Bool {
  every open: Int, close: Int {
    if is_entity(message, open, close) { end <= open or close < start }
  }
}

// Returns the places of the "&" and the ";" of the first entity that starts at `from` or later.
pub fn find(message: [u8], from: Size) -> (Size, Size)? {
  claim if result is some((open, close)) { from <= open and is_entity(message, open, close) }
  claim every open: Int, close: Int {
    if from <= open and is_entity(message, open, close) {
      result is some((first, _)) and first <= open
    }
  }

  for open in from..message.size {
    if message[open] != '&' { continue }
    name = if message.get(open + 1) == '#' { open + 2 } else { open + 1 }
    close = message.skip(name, letters_and_digits)
    if close > name and message.get(close) == ';' { return (open, close) }
  }

  none
}

// An entity has no angle bracket, so one that a change touches is all in that change's run. It's
// then an entity in the message without its tags too, where no change touches one.
pub proof fn are_spared(message: Str, count: Int, view: View, to_view: [Change], change: Change) {
  require view.markup is :tags, are_runs(message, view.text, view.runs), change.is_in(message)
  require every run in view.runs { tags.is_between_tags(message, run) }
  require every whole in to_view { spares_entities(view.text, whole) }
  require fills_count(count, change) or comes_from_view(view, to_view, change)
  claim spares_entities(message, change)
}
