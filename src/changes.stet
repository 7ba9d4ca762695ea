// The changes that finish a message.
import ./nouns { Rule }

// Why a piece of a message changed.
pub type Reason =
  | count       // It's a "{count}", or an opening "a" or "an".
  | determiner  // It's "this", "these", "that" or "those".
  | verb
  | noun(Rule)

pub Reason is Shown {
  fn text(self) -> Text {
    match self {
      :count => "count"
      :determiner => "determiner"
      :verb => "verb"
      :noun(rule) => "noun by {rule}"
    }
  }
}

// `at` is the byte at which `old_text` starts, in the message as it was given.
pub data Change { at: Size, old_text: Text, new_text: Text, reason: Reason }

pub spec fn Change.end(self) -> Int { @at + @old_text.size }

// The message has the change's old text where it says.
pub spec fn Change.is_in(self, message: Str) -> Bool {
  message.is_boundary(@at) and message.is_boundary(@end()) and message[@at..@end()] == @old_text
}

// The changes are to this message, are in order, and don't overlap.
pub spec fn fit(message: Str, changes: [Change]) -> Bool {
  (every change in changes { change.is_in(message) })
    and every at in 1..changes.size { changes[at - 1].end() <= changes[at].at }
}

// The text that results from making the last change, and then the others to what's before it.
pub spec fn with_changes(message: [u8], changes: [Change]) -> [u8] {
  last = changes.last() else return message
  if last.end() > message.size { return [] }
  with_changes(message[..last.at], changes[..changes.size - 1])
    + last.new_text.bytes
    + message[last.end()..]
}

pub fn apply(message: Str, changes: [Change]) -> Text {
  proved require fit(message, changes)
  claim result == with_changes(message, changes)

  var text = "", done = 0
  for change in changes {
    text += message[done..change.at]
    text += change.new_text
    done = change.at + change.old_text.size
  }

  text + message[done..]
}
