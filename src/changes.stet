// The changes that finish a message.
import ./nouns { Rule }

// Why a piece of a message changed.
pub type Reason =
  | count       // It's a "{count}", or an opening "a" or "an".
  | determiner  // It's "this", "these", "that" or "those".
  | verb
  | noun(Rule)

pub Reason is Shown {
  fn text(self) -> Text {
    match self {
      :count => "count"
      :determiner => "determiner"
      :verb => "verb"
      :noun(rule) => "noun by {rule}"
    }
  }
}

// `at` is the byte at which `old_text` starts, in the message as it was given.
pub data Change { at: Size, old_text: Text, new_text: Text, reason: Reason }

// Makes changes that are in order and don't overlap.
pub fn apply(message: Str, changes: [Change]) -> Text {
  var text = "", done = 0
  for change in changes {
    text += message[done..change.at]
    text += change.new_text
    done = change.at + change.old_text.size
  }

  text + message[done..]
}
