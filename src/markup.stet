// Finishes a message that may have tags, by making the changes that its view gets.
import ./changes { Change }
import ./messages { Message }
import ./placeholders
import ./tags { Run }
import ./tokens { placeholder }
import ./vocabulary { Vocabulary }

pub fn agree(message: Str, count: Int, vocabulary: Vocabulary) -> Message {
  if not tags.has_any(message) { return messages.agree(message, count, vocabulary) }

  view = tags.view(message)
  in_placeholder = placeholders.mark(message)
  var to_words = List<Change>()
  for whole in messages.agree(view.text, count, vocabulary).changes {
    // The counts are looked for in the message itself, since a tag may hide one or split one.
    if whole.old_text == placeholder { continue }
    change = place(whole, view.runs) else continue

    // A placeholder such as "{a<br>b}" isn't one in the view.
    if in_placeholder[change.at..change.at + change.old_text.size].has(true) { continue }
    to_words.push(change)
  }

  made = with_counts(message, to_words, count)
  Message { text: changes.apply(message, made), changes: made }
}

// Moves a change from the view to the message, unless a tag splits its word.
fn place(whole: Change, runs: [Run]) -> Change? {
  run = try runs.get(runs.partition_point(before => before.seen_end() <= whole.at))
  if whole.at + whole.old_text.size > run.seen_end() { return none }
  Change { ..whole, at: run.start + whole.at - run.seen_at }
}

// Adds a change for each "{count}", and keeps them all in order.
fn with_counts(message: Str, to_words: [Change], count: Int) -> List<Change> {
  var made = List<Change>(), done = 0
  for change in to_words {
    made += counts_between(message, done, change.at, count)
    made.push(change)
    done = change.at + change.old_text.size
  }

  made + counts_between(message, done, message.size, count)
}

fn counts_between(message: Str, start: Size, end: Size, count: Int) -> List<Change> {
  var made = List<Change>(), done: Int = start
  while message.bytes[done..end].find_bytes(placeholder) is some(offset) {
    decreases end - done

    at = done + offset
    made.push(Change { at, old_text: placeholder, new_text: count.with_commas(), reason: :count })
    done = at + placeholder.size
  }

  made
}
