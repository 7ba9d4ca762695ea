// Finishes a message that may have tags and entities, by making the changes that its view gets.
import ./changes { Change }
import ./entities
import ./messages { Message }
import ./pieces
import ./placeholders
import ./promises {
  comes_from_view, fills_count, gives_text, has_no_entity, has_no_tag, spares_entities,
  spares_placeholders, spares_tags,
}
import ./tokens { placeholder }
import ./views { View, are_runs }
import ./vocabulary { Vocabulary }

// The tags go first, so that one inside an entity makes no difference either.
pub fn agree(message: Str, count: Int, vocabulary: Vocabulary) -> Message {
  spec seen = views.of(message, :tags)

  claim gives_text(message, result)
  claim every change in result.changes { spares_placeholders(message, change) }
  claim every change in result.changes { spares_tags(message, count, change) }
  claim every change in result.changes { spares_entities(message, change) }
  claim if has_no_tag(message) {
    result == agree_without_tags(message, count, vocabulary)
  } else {
    every change in result.changes {
      fills_count(count, change)
        or comes_from_view(seen, agree_without_tags(seen.text, count, vocabulary).changes, change)
    }
  }

  view = views.of(message, :tags)
  if view.runs.size == 1 { return agree_without_tags(message, count, vocabulary) }
  to_view = agree_without_tags(view.text, count, vocabulary).changes
  answer = as_in_view(message, count, view, to_view)
  prove every change in answer.changes { spares_entities(message, change) } by {
    entities.are_spared(message, count, view, to_view, change)
  }

  answer
}

pub fn agree_without_tags(message: Str, count: Int, vocabulary: Vocabulary) -> Message {
  spec seen = views.of(message, :entities)

  claim gives_text(message, result)
  claim every change in result.changes { spares_placeholders(message, change) }
  claim every change in result.changes { spares_entities(message, change) }
  claim if has_no_entity(message) {
    seen.text == message and result == messages.agree(seen.text, count, vocabulary)
  } else {
    every change in result.changes {
      fills_count(count, change)
        or comes_from_view(seen, messages.agree(seen.text, count, vocabulary).changes, change)
    }
  }

  view = views.of(message, :entities)
  answer = messages.agree(view.text, count, vocabulary)
  if view.runs.size == 1 { answer } else { as_in_view(message, count, view, answer.changes) }
}

// Makes a view's changes to the message itself.
fn as_in_view(message: Str, count: Int, view: View, to_view: [Change]) -> Message {
  proved require are_runs(message, view.text, view.runs) and changes.fit(view.text, to_view)
  claim gives_text(message, result)
  claim every change in result.changes { spares_placeholders(message, change) }
  claim every change in result.changes {
    fills_count(count, change) or comes_from_view(view, to_view, change)
  }

  in_placeholder = placeholders.mark(message)
  var to_words = List<Change>()
  for at, whole in to_view {
    invariant every change in to_words { spares_placeholders(message, change) }
    invariant every change in to_words { comes_from_view(view, to_view[..at], change) }

    // The counts are looked for in the message itself, since a tag may hide one or split one.
    if whole.old_text == placeholder { continue }
    placed = match view.markup {
      :tags => pieces.around_tags(whole, message, view)
      :entities => pieces.around_entities(whole, message, view)
    }

    // A placeholder such as "{a<br>b}" or "{a&nbsp;b}" isn't one in the view.
    if placed.any(piece => is_marked(piece, in_placeholder)) { continue }
    to_words += placed
  }

  made = with_counts(message, to_words, count)
  Message { text: changes.apply(message, made), changes: made }
}

// A change that only adds text goes with the byte before it.
fn is_marked(change: Change, marks: [Bool]) -> Bool {
  require change.at + change.old_text.size <= marks.size

  start = if change.old_text.is_empty() { max(change.at - 1, 0) } else { change.at }
  marks[start..change.at + change.old_text.size].has(true)
}

// Adds a change for each "{count}", and keeps them all in order.
fn with_counts(message: Str, to_words: [Change], count: Int) -> List<Change> {
  proved require changes.fit(message, to_words)
  claim changes.fit(message, result)
  claim every change in result { fills_count(count, change) or to_words.has(change) }

  var made = List<Change>(), done = 0
  for change in to_words {
    made += counts_between(message, done, change.at, count)
    made.push(change)
    done = change.at + change.old_text.size
  }

  made + counts_between(message, done, message.size, count)
}

fn counts_between(message: Str, start: Size, end: Size, count: Int) -> List<Change> {
  require start <= end <= message.size
  claim changes.fit(message, result)
  claim every change in result {
    fills_count(count, change) and start <= change.at and change.end() <= end
  }

  var made = List<Change>(), done: Int = start
  while message.bytes[done..end].find_bytes(placeholder) is some(offset) {
    decreases end - done

    at = done + offset
    made.push(Change { at, old_text: placeholder, new_text: count.with_commas(), reason: :count })
    done = at + placeholder.size
  }

  made
}
