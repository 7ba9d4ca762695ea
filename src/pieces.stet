// Moves a change from a message's view to the message itself, where tags or entities may split its
// word.
import ./apostrophes { is_apostrophe }
import ./changes { Change }
import ./promises { is_piece_of }
import ./views { Markup, Run, View, are_runs }
import ./words { split_run }

// Returns a change for each run that has some of the word, unless that part stays the same. It
// returns no change at all if one would drop an entity.
pub fn of(whole: Change, message: Str, view: View) -> List<Change> {
  proved require are_runs(message, view.text, view.runs) and whole.is_in(view.text)
  claim changes.fit(message, result)
  claim every piece in result { piece.new_text != piece.old_text }
  claim every piece in result {
    any run in view.runs { is_piece_of(whole, run, view.markup, piece) }
  }

  runs = view.runs
  kept = kept_ending(whole)
  var pieces = List<Change>(), rest: Str = whole.new_text
  for at in runs.partition_point(run => run.seen_end() < whole.at)..runs.size {
    invariant if pieces.last() is some(last) { at > 0 and last.end() <= runs[at - 1].end }
    invariant rest == whole.new_text or at > 0 and whole.at < runs[at - 1].seen_end()

    run = runs[at]
    var piece = overlap(run, message, view.text, whole) else break
    if not has_piece(run, whole, piece.old_text, view.markup) { continue }
    match view.markup {
      :tags => piece.new_text = share_between_tags(whole, kept, run, piece.old_text)

      // An entity in a word stands for an apostrophe, so it takes the place of one in the new text.
      :entities if run.seen_end() < whole.at + whole.old_text.size => {
        (before, after) = cut_at_apostrophe(rest, piece.old_text) else return []
        piece.new_text = before
        rest = after
      }
      :entities => piece.new_text = rest
    }

    if piece.new_text != piece.old_text { pieces.push(piece) }
  }

  pieces
}

// Returns the part of a change's old text that's in a run, as a change that leaves it alone. It has
// no bytes if the two only touch.
fn overlap(run: Run, message: Str, seen: Str, whole: Change) -> Change? {
  spec first = max(whole.at, run.seen_at)
  spec size = min(whole.end(), run.seen_end()) - first

  proved require run.is_in(message, seen) and whole.is_in(seen)
  claim if result is some(part) {
    part.is_in(message)
      and part.at == run.start + first - run.seen_at
      and part.old_text.size == size
      and part.reason == whole.reason
      and if size == whole.old_text.size { part.old_text == whole.old_text }
  }

  // These count bytes of the word.
  from = max(run.seen_at - whole.at, 0)
  to = min(run.seen_end() - whole.at, whole.old_text.size)
  if from > to { return none }
  text = whole.old_text[from..to]
  at = run.start + whole.at + from - run.seen_at
  Change { at, old_text: text, new_text: text, reason: whole.reason }
}

// Returns true if the run takes a share of the new text, given its `part` of the old. One with no
// part only does so to add an ending after an entity, and that goes before any tags there.
fn has_piece(run: Run, whole: Change, part: Str, markup: Markup) -> Bool {
  match markup {
    :tags => not part.is_empty() or whole.old_text.is_empty() and run.seen_at < whole.at
    :entities => whole.at < run.seen_end()
  }
}

// Returns the size of what follows the letters that change, such as the "by" of "passerby".
fn kept_ending(whole: Change) -> Size {
  same = whole.old_text.common_prefix(whole.new_text).size
  whole.old_text[same..].common_suffix(whole.new_text[same..]).size
}

// Returns the part of the new text that replaces a run's `part` of the old.
fn share_between_tags(whole: Change, kept: Size, run: Run, part: Str) -> Str {
  require max(run.seen_at - whole.at, 0) + part.size <= whole.old_text.size

  if part.size == whole.old_text.size { return whole.new_text }

  from = max(run.seen_at - whole.at, 0)
  so_far = whole.new_text.first_bytes(new_place(whole, kept, from + part.size))
  so_far[so_far.first_bytes(new_place(whole, kept, from)).size..]
}

// Returns where a tag goes in the new text, given its place in the old.
fn new_place(whole: Change, kept: Size, at: Size) -> Int {
  if at == 0 { return 0 }

  // A count is never split.
  if whole.reason is :count { return whole.new_text.size }
  after = whole.old_text.size - at
  if after <= kept { whole.new_text.size - after } else { min(at, whole.new_text.size - kept) }
}

// The old text's apostrophes pair up in order with the new text's. So this returns what's on each
// side of the first apostrophe that comes after as many as `passed` has.
fn cut_at_apostrophe(text: Str, passed: Str) -> (Str, Str)? {
  from text

  var rest = text
  for c in passed.chars {
    if not is_apostrophe(c) { continue }
    rest = split_run(rest, other => not is_apostrophe(other)).1
    _ = try rest.next_char()
  }

  rest = split_run(rest, other => not is_apostrophe(other)).1
  before = text.first_bytes(text.size - rest.size)
  _ = try rest.next_char()
  (before, rest)
}
