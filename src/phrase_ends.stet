// Decides where a message's counted phrase starts and ends.
//
// It starts after the first "{count}", or else at the start. Its end is found in four steps:
// 1. It reaches no further than the next stop.
// 2. It ends before the first verb, relative, pronoun or "ahead of".
// 3. The adverbs and the joining words that close it are left out.
// 4. A preposition keeps the word after it, whatever the other steps say of that word.
import ./apostrophes
import ./heads
import ./tokens { Token, has_stop_at_level, is_straight, word_before }
import ./vocabulary { Vocabulary }
import ./words { Word }

// The lists here are so short that searching one is quicker than hashing a word for a set.

// Each of these is a stop, as a comma is.
const conjunctions: List<Text> = ["because", "if", "unless", "when", "while"]

// These start a clause whose verb may agree with the count, which that of "whose" never does.
pub const relatives: List<Text> = ["that", "which", "who"]

// These may be the subject of a clause, as in "people you may know".
const pronouns: List<Text> = ["you", "he", "she", "we", "they"]

// These are left out at the phrase's end, along with the adverbs that any phrase has.
const closing_adverbs: List<Text> = ["still", "now", "long"]
const joining_words: List<Text> = ["and", "but", "or", "then", "also"]

// So are these, unless they open the phrase or brackets hide them.
const words_like_later: List<Text> = ["later", "earlier", "ahead", "behind"]

pub data Bounds {
  // The counted phrase is these bytes of the message.
  start: Size,
  end: Size,
  // A token in more brackets than this is hidden.
  level: Size,
  // The rest are indexes of tokens. These are the first "{count}" and the phrase's first token.
  count: Size?,
  first: Size,
  // Where steps 1 and 2 ended. `ender` is `stop` if nothing came before that.
  stop: Size,
  ender: Size,
}

pub fn find(
  message: Str,
  all_tokens: [Token],
  all_words: [Word],
  vocabulary: Vocabulary,
) -> Bounds {
  proved require tokens.are_in(message, all_tokens) and all_tokens.size <= all_words.size
  claim result.start <= result.end
    and message.is_boundary(result.start)
    and message.is_boundary(result.end)
  claim result.first <= result.ender <= result.stop <= all_tokens.size
  claim result.first == if result.count is some(at) { at + 1 } else { 0 }

  count = all_tokens.find_where(token => token.is_count)
  (first, start, level) = match count {
    some(at) => (at + 1, all_tokens[at].end, all_tokens[at].depth)
    none => (0, 0, all_tokens.map(token => token.depth).min() else 0)
  }

  stop = find_stop(all_tokens, all_words, first, level, vocabulary)
  ender = find_ender(all_tokens, all_words, first, stop, level, vocabulary)
  var end = if ender > first { all_tokens[ender - 1].end } else { start }

  // The brackets around a count open before its phrase does.
  level_in_phrase = if count is none { level } else { 0 }
  end = start + without_closing_words(message[start..end], level_in_phrase, vocabulary).size

  // A preposition that ended the phrase would be taken for its head. So it keeps the next word,
  // even if that's the ender.
  up_to_ender = all_tokens[first..min(ender + 1, all_tokens.size)]
  if up_to_ender.last_where(token => token.follows_preposition) is some(kept) {
    end = max(end, kept.end)
  }

  Bounds { start, end, level, count, first, stop, ender }
}

// Returns the first token that's past a stop or is a conjunction, or else the number of tokens.
fn find_stop(
  all_tokens: [Token],
  all_words: [Word],
  first: Size,
  level: Size,
  vocabulary: Vocabulary,
) -> Size {
  require first <= all_tokens.size <= all_words.size
  claim first <= result <= all_tokens.size

  for at in first..all_tokens.size {
    token = all_tokens[at]
    if at > 0 and has_stop_at_level(token.gap, all_tokens[at - 1].depth, level) { return at }
    if at == first or token.depth > level or not conjunctions.has(token.whole_word()) { continue }
    if not is_in_name(all_tokens, all_words, at, vocabulary) { return at }
  }

  all_tokens.size
}

// Returns the first verb, relative, pronoun or "ahead of", or else `stop`. The last two may open
// the phrase.
fn find_ender(
  all_tokens: [Token],
  all_words: [Word],
  first: Size,
  stop: Size,
  level: Size,
  vocabulary: Vocabulary,
) -> Size {
  require first <= stop <= all_tokens.size <= all_words.size
  claim first <= result <= stop

  for at in first..stop {
    if all_tokens[at].depth > level { continue }
    if all_tokens[at].verb is not none or is_relative(all_tokens, at) { return at }
    if at == first { continue }
    if is_pronoun(all_tokens, all_words, at, vocabulary) { return at }
    if is_ahead_of(all_tokens, all_words, at, vocabulary) { return at }
  }

  stop
}

// A "that" that opens a message points at its noun, and starts no clause. Nor do the words of "in
// that folder" and "of which".
pub fn is_relative(all_tokens: [Token], at: Size) -> Bool {
  require at < all_tokens.size

  word = all_tokens[at].whole_word()
  relatives.has(word) and not all_tokens[at].follows_preposition and (at > 0 or word != "that")
}

// Returns true at a pronoun that may be a subject, which those of "for you" and "thank you" can't.
// It may have an ending, as "you've" does.
pub fn is_pronoun(
  all_tokens: [Token],
  all_words: [Word],
  at: Size,
  vocabulary: Vocabulary,
) -> Bool {
  require at < all_tokens.size <= all_words.size

  pronouns.has(apostrophes.before_first(all_tokens[at].whole_word()))
    and not all_tokens[at].follows_preposition
    and word_before(all_tokens, at) != "thank"
    and not is_in_name(all_tokens, all_words, at, vocabulary)
}

fn is_ahead_of(all_tokens: [Token], all_words: [Word], at: Size, vocabulary: Vocabulary) -> Bool {
  require at < all_tokens.size <= all_words.size

  all_tokens[at].whole_word() == "ahead"
    and all_tokens.get(at + 1) is some(next)
    and next.whole_word() == "of"
    and is_straight(next.gap)
    and not is_in_name(all_tokens, all_words, at, vocabulary)
}

// Returns true if the token is in an address or in one of the user's entries.
fn is_in_name(all_tokens: [Token], all_words: [Word], at: Size, vocabulary: Vocabulary) -> Bool {
  require at < all_tokens.size <= all_words.size

  all_tokens[at].is_in_address or vocabulary.has_entry_at(all_words, at)
}

// Drops the adverbs and the joining words that end a phrase. It's split again, since only an entry
// that's all inside the phrase keeps one of them.
fn without_closing_words(phrase: Str, level: Size, vocabulary: Vocabulary) -> Str {
  claim phrase.is_boundary(result.size) and result == phrase[..result.size]

  all_words = vocabulary.split(phrase)
  for at, word in reverse all_words {
    if not is_left_out(all_words, at, level, vocabulary) { return phrase[..word.end] }
  }

  ""
}

// Returns true for a word that's left out if it ends the phrase.
fn is_left_out(all_words: [Word], at: Size, level: Size, vocabulary: Vocabulary) -> Bool {
  require at < all_words.size

  word = all_words[at]
  is_listed = heads.is_adverb(word.key)
    or closing_adverbs.has(word.key)
    or joining_words.has(word.key)
    or words_like_later.has(word.key) and at > 0 and word.depth <= level
    or word.key.ends_with("ly") and not heads.is_known_noun_in_ly(all_words, at, vocabulary)
  is_listed and not (at > 0 and word.is_hyphenated) and not vocabulary.has_entry_at(all_words, at)
}
