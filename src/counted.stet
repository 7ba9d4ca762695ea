// Decides what becomes of the phrase that a message counts.
import ./clauses { demonstrative }
import ./heads
import ./lexicon { Number }
import ./phrases { Inflection, inflect }
import ./vocabulary { Vocabulary }
import ./words { Word, key_of }

// What the phrase gets alone, and whether the message takes that.
pub data Counted { alone: Inflection, kind: Kind }

pub type Kind =
  | noun
  | uncountable  // Nothing agrees with it.
  | no_noun      // As in "{count} more", "{count} new" and "{count} selected".

// Drops the adverbs and the joining words that end a phrase. The outer `level` of its brackets hide
// nothing.
pub fn without_closing_words(phrase: Str, level: Size, vocabulary: Vocabulary) -> Str {
  claim phrase.is_boundary(result.size) and result == phrase[..result.size]

  all_words = vocabulary.split(phrase)
  for at, word in reverse all_words {
    if not heads.is_left_out(all_words, at, level, vocabulary) { return phrase[..word.end] }
  }

  ""
}

// Returns none if the phrase has no head, as in "{count} of your files".
pub fn read(phrase: Str, wanted: Number, vocabulary: Vocabulary, follows_count: Bool) -> Counted? {
  claim if result is some(found) { found.alone == inflect(phrase, wanted, vocabulary)[0] }

  all_words = vocabulary.split(phrase)
  if all_words.is_empty() or heads.opens_with_preposition(all_words, vocabulary) { return none }

  alone = inflect(phrase, wanted, vocabulary)[0]
  Counted { alone, kind: kind_of(all_words, alone, vocabulary, follows_count) }
}

fn kind_of(
  all_words: [Word],
  alone: Inflection,
  vocabulary: Vocabulary,
  follows_count: Bool,
) -> Kind {
  require not all_words.is_empty()

  index = heads.find(all_words, vocabulary).index
  if alone.rule is :uncountable or vocabulary.is_uncountable(all_words, index, alone.head) {
    return :uncountable
  }

  head = key_of(alone.head)
  if head is "more" | "new" or demonstrative(head) is not none { return :no_noun }
  if alone.rule is :user_entry { return :noun }
  if heads.has_description_as_head(all_words, vocabulary, follows_count) { :no_noun } else { :noun }
}
