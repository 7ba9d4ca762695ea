// Carries the changes that a view gets back to the message, around its tags or its entities.
import ./changes { Change }
import ./entities
import ./messages { Message }
import ./pieces
import ./placeholders
import ./promises {
  comes_from_view, fills_count, gives_text, spares_entities, spares_placeholders, spares_tags,
}
import ./tokens { count_placeholder }
import ./views { View, are_runs }

// Turns the answer for a message's view into the answer for the message itself.
pub fn carry_back(message: Str, count: Int, view: View, take answer: Message) -> Message {
  proved require view.is_of(message) and gives_text(view.text, answer)
  proved require every change in answer.changes { spares_placeholders(view.text, change) }
  proved require if view.markup is :tags {
    every change in answer.changes { spares_entities(view.text, change) }
  }

  claim gives_text(message, result)
  claim every change in result.changes { spares_placeholders(message, change) }
  claim every change in result.changes { spares_entities(message, change) }
  claim if view.markup is :tags {
    every change in result.changes { spares_tags(message, count, change) }
  }

  claim if view.markup.is_absent(message) {
    result == old answer
  } else {
    every change in result.changes {
      fills_count(count, change) or comes_from_view(view, (old answer).changes, change)
    }
  }

  // A view with one run is the message itself.
  if view.runs.size == 1 { return answer }

  made = with_counts(message, changes_to_words(message, view, answer.changes), count)
  prove every change in made {
    if view.markup is :tags { spares_entities(message, change) }
  } by {
    entities.are_spared(message, count, view, answer.changes, change)
  }

  Message { text: changes.apply(message, made), changes: made }
}

// Moves a view's changes to the message itself, apart from those that fill in a "{count}".
fn changes_to_words(message: Str, view: View, to_view: [Change]) -> List<Change> {
  proved require are_runs(message, view.text, view.runs) and changes.fit(view.text, to_view)
  claim changes.fit(message, result)
  claim every change in result { spares_placeholders(message, change) }
  claim every change in result { comes_from_view(view, to_view, change) }

  in_placeholder = placeholders.mark(message)
  var to_words = List<Change>()
  for at, whole in to_view {
    invariant every change in to_words { comes_from_view(view, to_view[..at], change) }

    // The counts are looked for in the message itself, since a tag may hide one or split one.
    if whole.old_text == count_placeholder { continue }
    placed = pieces.of(whole, message, view)

    // A placeholder such as "{a<br>b}" or "{a&nbsp;b}" isn't one in the view.
    if placed.any(piece => is_marked(piece, in_placeholder)) { continue }
    to_words += placed
  }

  to_words
}

// A change that only adds text goes with the byte before it.
fn is_marked(change: Change, marks: [Bool]) -> Bool {
  require change.at + change.old_text.size <= marks.size

  start = if change.old_text.is_empty() { max(change.at - 1, 0) } else { change.at }
  marks[start..change.at + change.old_text.size].has(true)
}

// Adds a change for each "{count}", and keeps them all in order.
fn with_counts(message: Str, to_words: [Change], count: Int) -> List<Change> {
  proved require changes.fit(message, to_words)
  claim changes.fit(message, result)
  claim every change in result { fills_count(count, change) or to_words.has(change) }

  var made = List<Change>(), done = 0
  for change in to_words {
    made += counts_between(message, done, change.at, count)
    made.push(change)
    done = change.at + change.old_text.size
  }

  made + counts_between(message, done, message.size, count)
}

fn counts_between(message: Str, start: Size, end: Size, count: Int) -> List<Change> {
  require start <= end <= message.size
  claim changes.fit(message, result)
  claim every change in result {
    fills_count(count, change) and start <= change.at and change.end() <= end
  }

  var made = List<Change>(), done: Int = start
  while message.bytes[done..end].find_bytes(count_placeholder) is some(offset) {
    decreases end - done

    at = done + offset
    made.push(Change {
      at,
      old_text: count_placeholder,
      new_text: count.with_commas(),
      reason: :count,
    })

    done = at + count_placeholder.size
  }

  made
}
