// A slow model of a message's rules. It reads a list of pieces and not a text, and shares nothing
// with the package but `for_count`.
import plurals { agree, for_count }

pub table Piece | one: Str   | many: Str {
  count         | `{count}`  | `{count}`
  file          | "file"     | "file"
  boxes         | "boxes"    | "boxes"
  advice        | "advice"   | "advice"
  unit          | "kg"       | "kg"
  was           | "was"      | "were"
  has           | "has"      | "have"
  can           | "can"      | "can"
  that          | "that"     | "those"
  this          | "this"     | "these"
  who           | "who"      | "who"
  article       | "a"        | "a"
  only          | "only"     | "only"
  there         | "there"    | "there"
  but           | "but"      | "but"
  to            | "to"       | "to"
  check         | "check"    | "check"
  inside        | "in"       | "in"
  more          | "more"     | "more"
  new           | "new"      | "new"
  selected      | "selected" | "selected"
  now           | "now"      | "now"
  of            | "of"       | "of"
  you           | "you"      | "you"
  thank         | "thank"    | "thank"
  because       | "because"  | "because"
  later         | "later"    | "later"
  ahead         | "ahead"    | "ahead"
  address       | "/was/"    | "/was/"
  snake         | "is_box"   | "is_box"
  comma         | ","        | ","
  open          | "("        | "("
  close         | ")"        | ")"
}

fn Piece.is_word(self) -> Bool { self is not (:comma | :open | :close) }

pub fn spelled(pieces: [Piece]) -> Text { pieces.map(piece => "{piece.one} ").join("") }

// How many brackets are open after these pieces.
fn depth_after(pieces: [Piece]) -> Int {
  var depth = 0
  for piece in pieces {
    if piece is :open { depth += 1 }
    if piece is :close and depth > 0 { depth -= 1 }
  }

  depth
}

fn is_verb(pieces: [Piece], at: Int) -> Bool {
  pieces.get(at) is some(:was | :has | :can)
    and pieces.get(at - 1) is not some(:to)
    and not is_verb(pieces, at - 1)
}

fn follows_preposition(pieces: [Piece], at: Int) -> Bool {
  pieces.get(at) is some(piece)
    and piece.is_word()
    and pieces[..at] is [.., :to | :inside | :of]
    and pieces[..at] is not [.., :check, :inside]
}

fn is_relative(pieces: [Piece], at: Int) -> Bool {
  if follows_preposition(pieces, at) { return false }
  pieces.get(at) is some(:who) or pieces.get(at) is some(:that) and at > 0
}

// Returns true if the phrase that starts at `start` has a word before `at`, and no brackets of its
// own hide that place.
fn may_end_phrase(pieces: [Piece], start: Int, at: Int) -> Bool {
  start <= at
    and pieces[start..at].any(piece => piece.is_word())
    and depth_after(pieces[..at]) == depth_after(pieces[..start])
}

fn is_pronoun(pieces: [Piece], start: Int, at: Int) -> Bool {
  pieces.get(at) is some(:you)
    and may_end_phrase(pieces, start, at)
    and not follows_preposition(pieces, at)
    and pieces[at - 1] is not :thank
}

// The message has to start with a word.
fn model(pieces: [Piece], count: Int) -> Text {
  var out = pieces.map(piece => if piece is :count { count.with_commas() } else { "{piece.one}" })
  first_count = pieces.find(:count)
  start = (first_count else -1) + 1
  if first_count is not none and pieces.get(start) is some(:unit) { return with_spaces(out) }

  clause = clause_from(pieces, start)
  phrase = pieces[start..phrase_end(pieces, clause)]
  var agreeing = main_verbs(pieces, clause) + verbs_after_there(pieces)
  if has_head(phrase) {
    alone = for_count(spelled(phrase), count)
    if alone.rule is :uncountable { return with_spaces(out) }

    index = spelled(phrase)[..alone.head_at].count(" ")
    head = start + index
    if is_noun(phrase, index) { out[head] = alone.text.split(' ').list()[index] }
    if is_relative(pieces, head + 1) and is_verb(pieces, head + 2) { agreeing.push(head + 2) }
  }

  pointer = if first_count is some(at) { at - 1 } else { 0 }
  if pieces.get(pointer) is some(:this | :that) { agreeing.push(pointer) }
  if first_count is none and pieces[0] is :article and count != 1 { out[0] = count.with_commas() }

  for at in agreeing {
    out[at] = if count.abs() == 1 { pieces[at].one } else { pieces[at].many }
  }

  with_spaces(out)
}

fn with_spaces(words: [Text]) -> Text { words.map(word => word + " ").join("") }

// The pieces from the phrase's start to the next stop.
data Clause {
  start: Int,
  stop: Int,
  // The places in between, less those that brackets hide.
  seen: List<Int>,
  // The first of those that ends the phrase.
  ender: Int?,
}

fn clause_from(pieces: [Piece], start: Int) -> Clause {
  level = depth_after(pieces[..start])
  var seen = List<Int>(), stop = pieces.size
  for at in start..pieces.size {
    if depth_after(pieces[..at]) > level { continue }
    is_because = pieces[at] is :because and may_end_phrase(pieces, start, at)
    if pieces[at] is :comma or pieces[at] is :close and level > 0 or is_because {
      stop = at
      break
    }

    seen.push(at)
  }

  ender = seen.first_where(at => {
    is_verb(pieces, at)
      or is_relative(pieces, at)
      or is_pronoun(pieces, start, at)
      or pieces[at..] is [:ahead, :of, ..] and may_end_phrase(pieces, start, at)
  })

  Clause { start, stop, seen, ender }
}

fn phrase_end(pieces: [Piece], clause: Clause) -> Int {
  var end = clause.ender else clause.stop
  if follows_preposition(pieces, end) { end += 1 }
  while end > clause.start and not follows_preposition(pieces, end - 1) {
    last = pieces[end - 1]
    is_later = last is :later | :ahead and may_end_phrase(pieces, clause.start, end - 1)
    if last.is_word() and last is not (:only | :now | :but) and not is_later { break }
    end -= 1
  }

  end
}

fn has_head(phrase: [Piece]) -> Bool {
  phrase.first_where(piece => piece.is_word()) is some(opening)
    and opening is not (:to | :inside | :of)
}

// Returns true if the phrase's head, which is at `index`, is one that may change.
fn is_noun(phrase: [Piece], index: Int) -> Bool {
  head = phrase[index]
  is_adverb = head is :only
    and (phrase.get(index + 1) is some(:selected) or phrase.get(index - 1) is some(:selected))
  is_particle =
    head is :inside and phrase[..index].last_where(piece => piece.is_word()) is some(:selected)
  is_description = head is :selected or is_adverb or is_particle
  head is not (:count | :address | :more | :new | :this | :that) and not is_description
}

// The main verb and those that "but" joins to it, if the count is in their subject.
fn main_verbs(pieces: [Piece], clause: Clause) -> List<Int> {
  start = clause.start
  leading = pieces[(pieces[..start].find_last_where(piece => piece is :comma) else 0)..start]
  is_subject =
    leading.all(piece => piece is :count | :only | :article | :this | :that or not piece.is_word())
  if not is_subject { return [] }

  main = clause.seen.first_where(at => {
    is_pronouns = is_pronoun(pieces, start, at - 1)
      and (clause.ender == at - 1 or pieces[at - 2] is :that | :who)
    is_verb(pieces, at) and not is_relative(pieces, at - 1) and not is_pronouns
  })

  first = main else return []
  [first] + clause.seen.filter(at => at > first and is_verb(pieces, at) and pieces[at - 1] is :but)
}

fn verbs_after_there(pieces: [Piece]) -> List<Int> {
  var found = List<Int>()
  for at in 0..pieces.size {
    if pieces[at..] is [:there, _, :count, ..] | [:there, _, :only, :count, ..] {
      if is_verb(pieces, at + 1) { found.push(at + 1) }
    }
  }

  found
}

fn expect_as_model(pieces: [Piece]) {
  for count in [1, 2000] {
    message = spelled(pieces)
    expect (message, agree(message, count).text) == (message, model(pieces, count))
  }
}

test "any message agrees with the model" (before: List<Piece>, after: List<Piece>) {
  for opening in Piece.all.filter(piece => piece.is_word()) {
    expect_as_model([opening] + after)
    expect_as_model([opening] + before + [Piece.count] + after)
  }
}

test "any two pieces, put anywhere in a message that uses each rule, agree with the model" {
  frames: List<List<Piece>> = [
    [:this, :count, :file, :that, :was, :selected, :has, :but, :was],
    [:there, :was, :only, :count, :boxes, :who, :has],
    [:article, :file, :now, :was],
  ]

  frame = frames[each(0..3)]
  for at in 1..=frame.size {
    for first in Piece.all {
      for second in Piece.all { expect_as_model(frame[..at] + [first, second] + frame[at..]) }
    }
  }
}
