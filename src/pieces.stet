// Moves a change from a message's view to the message itself, where tags may split its word.
import ./changes { Change }
import ./tags { Run }

// Returns a change for each run that has some of the word, unless that part stays the same.
pub fn place(whole: Change, runs: [Run]) -> List<Change> {
  kept = kept_ending(whole)
  end = whole.at + whole.old_text.size
  var pieces = List<Change>()
  for at in runs.partition_point(run => run.seen_end() <= whole.at)..runs.size {
    run = runs[at]
    if run.seen_at >= end { break }

    // These count bytes of the word.
    (from, to) = (max(run.seen_at, whole.at) - whole.at, min(run.seen_end(), end) - whole.at)
    if from >= to { continue }
    piece = Change {
      at: run.start + whole.at + from - run.seen_at,
      old_text: whole.old_text[from..to],
      new_text: new_part(whole, kept, from, to),
      reason: whole.reason,
    }

    if piece.new_text != piece.old_text { pieces.push(piece) }
  }

  pieces
}

// Returns the size of what follows the letters that change, such as the "by" of "passerby".
fn kept_ending(whole: Change) -> Size {
  same = whole.old_text.common_prefix(whole.new_text).size
  whole.old_text[same..].common_suffix(whole.new_text[same..]).size
}

// Returns the part of the new text that replaces the bytes `from..to` of the old.
fn new_part(whole: Change, kept: Size, from: Size, to: Size) -> Str {
  so_far = whole.new_text.first_bytes(new_place(whole, kept, to))
  so_far[so_far.first_bytes(new_place(whole, kept, from)).size..]
}

// Returns where a tag goes in the new text, given its place in the old.
fn new_place(whole: Change, kept: Size, at: Size) -> Int {
  if at == 0 { return 0 }

  // A count is never split.
  if whole.reason is :count { return whole.new_text.size }
  after = whole.old_text.size - at
  if after <= kept { whole.new_text.size - after } else { min(at, whole.new_text.size - kept) }
}
