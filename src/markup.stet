// Finishes a message that may have tags, by making the changes that its view gets.
import ./changes { Change }
import ./messages { Message }
import ./pieces
import ./placeholders
import ./tags
import ./tokens { placeholder }
import ./vocabulary { Vocabulary }

pub fn agree(message: Str, count: Int, vocabulary: Vocabulary) -> Message {
  if not tags.has_any(message) { return messages.agree(message, count, vocabulary) }

  view = tags.view(message)
  in_placeholder = placeholders.mark(message)
  var to_words = List<Change>()
  for whole in messages.agree(view.text, count, vocabulary).changes {
    // The counts are looked for in the message itself, since a tag may hide one or split one.
    if whole.old_text == placeholder { continue }
    placed = pieces.place(whole, view.runs)

    // A placeholder such as "{a<br>b}" isn't one in the view.
    if placed.any(piece => is_marked(piece, in_placeholder)) { continue }
    to_words += placed
  }

  made = with_counts(message, to_words, count)
  Message { text: changes.apply(message, made), changes: made }
}

fn is_marked(change: Change, marks: [Bool]) -> Bool {
  require change.at + change.old_text.size <= marks.size

  marks[change.at..change.at + change.old_text.size].has(true)
}

// Adds a change for each "{count}", and keeps them all in order.
fn with_counts(message: Str, to_words: [Change], count: Int) -> List<Change> {
  var made = List<Change>(), done = 0
  for change in to_words {
    made += counts_between(message, done, change.at, count)
    made.push(change)
    done = change.at + change.old_text.size
  }

  made + counts_between(message, done, message.size, count)
}

fn counts_between(message: Str, start: Size, end: Size, count: Int) -> List<Change> {
  var made = List<Change>(), done: Int = start
  while message.bytes[done..end].find_bytes(placeholder) is some(offset) {
    decreases end - done

    at = done + offset
    made.push(Change { at, old_text: placeholder, new_text: count.with_commas(), reason: :count })
    done = at + placeholder.size
  }

  made
}
