// Makes a whole message agree with its count.
import ./changes { Change }
import ./tokens

// A finished message, and the changes that made it, in order.
pub data Message { text: Text, changes: List<Change> }

pub Message is Shown {
  fn text(self) -> Text { @text }
}

pub fn agree(message: Str, count: Int) -> Message {
  var made = List<Change>()
  for token in tokens.split(message) {
    if not token.is_count() { continue }
    old_text = token.spelling(message)
    made.push(Change { at: token.start, old_text, new_text: count.with_commas(), reason: :count })
  }

  Message { text: changes.apply(message, made), changes: made }
}
