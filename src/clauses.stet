// Finds the part of a message that its count belongs to, and the words that agree with that count.
import ./heads
import ./lexicon { Pair }
import ./tokens { Token, has_stop, has_stop_at_level, is_straight, straight_before, word_before }

// These are indexes of tokens. The clause runs from the first "{count}", or else from the start, to
// the next stop.
pub data Clause {
  count: Size?,
  // The counted phrase is `first..phrase_end`.
  first: Size,
  phrase_end: Size,
  end: Size,
  // A token in more brackets than this is hidden.
  level: Size,
  // There's none if the count isn't in the subject, as in "the folder with {count} files is full".
  main_verb: Size?,
}

pub fn find(all_tokens: [Token]) -> Clause {
  claim result.first <= result.phrase_end <= all_tokens.size
  claim result.first == if result.count is some(at) { at + 1 } else { 0 }

  count = all_tokens.find_where(token => token.is_count)
  (first, level) = match count {
    some(at) => (at + 1, all_tokens[at].depth)
    none => (0, all_tokens.map(token => token.depth).min() else 0)
  }

  var end = first
  while end < all_tokens.size {
    decreases all_tokens.size - end

    if end > 0 and has_stop_at_level(all_tokens[end].gap, all_tokens[end - 1].depth, level) {
      break
    }

    token = all_tokens[end]
    if token.ender is some(:stop) and end > first and token.depth <= level { break }
    end += 1
  }

  var ended_by: Size? = none, main_verb: Size? = none
  for at in first..end {
    if all_tokens[at].depth > level { continue }
    is_verb = all_tokens[at].verb is not none
    is_ender = at > first and all_tokens[at].ender is not none
    if ended_by is none and (is_verb or is_ender or is_relative(all_tokens, at)) { ended_by = at }
    if not is_verb or follows_relative(all_tokens, at) { continue }
    if follows_own_subject(all_tokens, at, first, ended_by) { continue }
    if is_in_subject(all_tokens[..first]) { main_verb = at }
    break
  }

  // A preposition keeps the word after it, or it would be taken for the head.
  var phrase_end = ended_by else end
  if all_tokens.get(phrase_end) is some(next) and next.follows_preposition { phrase_end += 1 }
  Clause { count, first, phrase_end, end, level, main_verb }
}

// Returns true if just words like "all these" lead up to the count since the last stop.
fn is_in_subject(up_to_count: [Token]) -> Bool {
  for token in reverse up_to_count {
    may_lead = token.is_count
      or token.key is "only" | "all"
      or heads.is_determiner(token.key)
      or demonstrative(token.key) is not none
    if not may_lead { return false }
    if has_stop(token.gap) { break }
  }

  true
}

// A "that" that opens a message points at its noun, and starts no clause. Nor do the words of "in
// that folder" and "of which".
fn is_relative(all_tokens: [Token], at: Size) -> Bool {
  require at < all_tokens.size

  if all_tokens[at].follows_preposition { return false }
  word = all_tokens[at].whole_word()
  word is "which" | "who" or word == "that" and at > 0
}

fn follows_relative(all_tokens: [Token], at: Size) -> Bool {
  require at < all_tokens.size

  straight_before(all_tokens, at) is not none and is_relative(all_tokens, at - 1)
}

// Returns true at the "have" of "file you have" and "file that you have". In "user who mentioned
// you is online", the verb isn't the pronoun's.
fn follows_own_subject(all_tokens: [Token], at: Size, first: Size, ended_by: Size?) -> Bool {
  require at < all_tokens.size

  at - 1 > first
    and straight_before(all_tokens, at)?.ender is some(:pronoun)
    and (ended_by == at - 1 or word_before(all_tokens, at - 1) is "that" | "which" | "who")
}

pub fn demonstrative(word: Str) -> Pair? {
  match word {
    "this" | "these" => Pair { singular: "this", plural: "these" }
    "that" | "those" => Pair { singular: "that", plural: "those" }
    else => none
  }
}

// Returns true where "this" or "that" would point at the counted noun.
pub fn Clause.is_determiner_place(self, all_tokens: [Token], at: Size) -> Bool {
  require at < all_tokens.size

  count = @count else return at == 0 and all_tokens[at].depth == @level
  at + 1 == count and all_tokens.get(count) is some(token) and is_straight(token.gap)
}

// Returns true at an opening "a" or "an" that stands for the count, which that of "A/B" doesn't.
pub fn Clause.is_counting_article(self, all_tokens: [Token], at: Size) -> Bool {
  require at < all_tokens.size

  @count is none
    and @is_determiner_place(all_tokens, at)
    and all_tokens[at].whole_word() is "a" | "an"
    and not (all_tokens.get(at + 1) is some(next) and next.gap == "/")
}

// Returns true if the verb at `at` takes the count's number.
pub fn Clause.agrees(self, all_tokens: [Token], at: Size, head: Size?) -> Bool {
  require at < all_tokens.size

  describes_head(all_tokens, at, head) or @is_main(all_tokens, at) or follows_there(all_tokens, at)
}

// As in "{count} tasks that are late".
fn describes_head(all_tokens: [Token], at: Size, head: Size?) -> Bool {
  require at < all_tokens.size

  head == at - 2
    and follows_relative(all_tokens, at)
    and straight_before(all_tokens, at - 1) is not none
}

// As for both verbs in "{count} users are online and have voted".
fn Clause.is_main(self, all_tokens: [Token], at: Size) -> Bool {
  require at < all_tokens.size

  main = @main_verb else return false
  at == main
    or main < at < @end
      and all_tokens[at].depth == @level
      and word_before(all_tokens, at) is "and" | "but"
}

// As in "there are only {count} left".
fn follows_there(all_tokens: [Token], at: Size) -> Bool {
  require at < all_tokens.size

  if word_before(all_tokens, at) != "there" { return false }
  for next in at + 1..min(at + 3, all_tokens.size) {
    if straight_before(all_tokens, next) is none { return false }
    if all_tokens[next].whole_word() != "only" { return all_tokens[next].is_count }
  }

  false
}
