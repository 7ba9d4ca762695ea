// Finds the verbs and the determiners of a message that agree with its count.
import ./heads
import ./lexicon { Pair }
import ./phrase_ends { Bounds, is_pronoun, is_relative, relatives }
import ./tokens { Token, has_stop, is_straight, straight_before, word_before }
import ./vocabulary { Vocabulary }
import ./words { Word }

// The clause runs from the first "{count}", or else from the start, to the next stop.
pub data Clause {
  phrase: Bounds,
  // The index of its token. There's none if the count isn't in the subject, as in "the folder with
  // {count} files is full".
  main_verb: Size?,
}

pub fn find(
  all_tokens: [Token],
  all_words: [Word],
  phrase: Bounds,
  vocabulary: Vocabulary,
) -> Clause {
  require phrase.first <= phrase.stop <= all_tokens.size <= all_words.size
  claim result.phrase == phrase

  if not is_in_subject(all_tokens[..phrase.first]) { return Clause { phrase, main_verb: none } }
  for at in phrase.first..phrase.stop {
    if all_tokens[at].depth > phrase.level or all_tokens[at].verb is none { continue }
    if follows_relative(all_tokens, at) { continue }
    if follows_own_subject(all_tokens, all_words, at, phrase, vocabulary) { continue }
    return Clause { phrase, main_verb: at }
  }

  Clause { phrase, main_verb: none }
}

// Returns true if just words like "all these" lead up to the count since the last stop.
fn is_in_subject(up_to_count: [Token]) -> Bool {
  for token in reverse up_to_count {
    may_lead = token.is_count
      or token.key is "only" | "all"
      or heads.is_determiner(token.key)
      or demonstrative(token.key) is not none
    if not may_lead { return false }
    if has_stop(token.gap) { break }
  }

  true
}

fn follows_relative(all_tokens: [Token], at: Size) -> Bool {
  require at < all_tokens.size

  straight_before(all_tokens, at) is not none and is_relative(all_tokens, at - 1)
}

// Returns true at the "have" of "file you have" and "file that you have". In "user who mentioned
// you is online", the verb isn't the pronoun's.
fn follows_own_subject(
  all_tokens: [Token],
  all_words: [Word],
  at: Size,
  phrase: Bounds,
  vocabulary: Vocabulary,
) -> Bool {
  require at < all_tokens.size <= all_words.size

  at - 1 > phrase.first
    and (phrase.ender == at - 1 or relatives.has(word_before(all_tokens, at - 1)))
    and straight_before(all_tokens, at) is not none
    and is_pronoun(all_tokens, all_words, at - 1, vocabulary)
}

pub fn demonstrative(word: Str) -> Pair? {
  match word {
    "this" | "these" => Pair { singular: "this", plural: "these" }
    "that" | "those" => Pair { singular: "that", plural: "those" }
    else => none
  }
}

// Returns true where "this" or "that" would point at the counted noun.
pub fn Clause.is_determiner_place(self, all_tokens: [Token], at: Size) -> Bool {
  require at < all_tokens.size

  count = @phrase.count else return at == 0 and all_tokens[at].depth == @phrase.level
  at + 1 == count and all_tokens.get(count) is some(token) and is_straight(token.gap)
}

// Returns true at an opening "a" or "an" that stands for the count, which that of "A/B" doesn't.
pub fn Clause.is_counting_article(self, all_tokens: [Token], at: Size) -> Bool {
  require at < all_tokens.size

  @phrase.count is none
    and @is_determiner_place(all_tokens, at)
    and all_tokens[at].whole_word() is "a" | "an"
    and not (all_tokens.get(at + 1) is some(next) and next.gap == "/")
}

// Returns true if the verb at `at` takes the count's number.
pub fn Clause.agrees(self, all_tokens: [Token], at: Size, head: Size?) -> Bool {
  require at < all_tokens.size

  describes_head(all_tokens, at, head) or @is_main(all_tokens, at) or follows_there(all_tokens, at)
}

// As in "{count} tasks that are late".
fn describes_head(all_tokens: [Token], at: Size, head: Size?) -> Bool {
  require at < all_tokens.size

  head == at - 2
    and follows_relative(all_tokens, at)
    and straight_before(all_tokens, at - 1) is not none
}

// As for both verbs in "{count} users are online and have voted".
fn Clause.is_main(self, all_tokens: [Token], at: Size) -> Bool {
  require at < all_tokens.size

  main = @main_verb else return false
  at == main
    or main < at < @phrase.stop
      and all_tokens[at].depth == @phrase.level
      and word_before(all_tokens, at) is "and" | "but"
}

// As in "there are only {count} left".
fn follows_there(all_tokens: [Token], at: Size) -> Bool {
  require at < all_tokens.size

  if word_before(all_tokens, at) != "there" { return false }
  for next in at + 1..min(at + 3, all_tokens.size) {
    if straight_before(all_tokens, next) is none { return false }
    if all_tokens[next].whole_word() != "only" { return all_tokens[next].is_count }
  }

  false
}
