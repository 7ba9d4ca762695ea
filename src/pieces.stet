// Moves a change from a message's view to the message itself, where tags may split its word.
import ./changes { Change }
import ./promises { is_piece_of }
import ./tags { Run, View }

// Returns a change for each run that has some of the word, unless that part stays the same.
pub fn place(whole: Change, message: Str, view: View) -> List<Change> {
  proved require tags.are_runs(message, view.text, view.runs) and whole.is_in(view.text)
  claim changes.fit(message, result)
  claim every piece in result { piece.new_text != piece.old_text }
  claim every piece in result {
    any run in view.runs { is_piece_of(whole, run, piece) }
  }

  runs = view.runs
  kept = kept_ending(whole)
  var pieces = List<Change>()
  for at in runs.partition_point(run => run.seen_end() <= whole.at)..runs.size {
    invariant if pieces.last() is some(last) { at > 0 and last.end() <= runs[at - 1].end }

    if runs[at].seen_at >= whole.at + whole.old_text.size { break }
    piece = piece_in(runs[at], message, view.text, whole, kept) else continue
    if piece.new_text != piece.old_text { pieces.push(piece) }
  }

  pieces
}

// Returns none if the run has none of the word.
fn piece_in(run: Run, message: Str, seen: Str, whole: Change, kept: Size) -> Change? {
  proved require run.is_in(message, seen) and whole.is_in(seen)
  claim if result is some(piece) { piece.is_in(message) and is_piece_of(whole, run, piece) }

  // These count bytes of the word.
  from = max(run.seen_at - whole.at, 0)
  to = min(run.seen_end() - whole.at, whole.old_text.size)
  if from >= to { return none }
  Change {
    at: run.start + whole.at + from - run.seen_at,
    old_text: whole.old_text[from..to],
    new_text: new_part(whole, kept, from, to),
    reason: whole.reason,
  }
}

// Returns the size of what follows the letters that change, such as the "by" of "passerby".
fn kept_ending(whole: Change) -> Size {
  same = whole.old_text.common_prefix(whole.new_text).size
  whole.old_text[same..].common_suffix(whole.new_text[same..]).size
}

// Returns the part of the new text that replaces the bytes `from..to` of the old.
fn new_part(whole: Change, kept: Size, from: Size, to: Size) -> Str {
  so_far = whole.new_text.first_bytes(new_place(whole, kept, to))
  so_far[so_far.first_bytes(new_place(whole, kept, from)).size..]
}

// Returns where a tag goes in the new text, given its place in the old.
fn new_place(whole: Change, kept: Size, at: Size) -> Int {
  if at == 0 { return 0 }

  // A count is never split.
  if whole.reason is :count { return whole.new_text.size }
  after = whole.old_text.size - at
  if after <= kept { whole.new_text.size - after } else { min(at, whole.new_text.size - kept) }
}
