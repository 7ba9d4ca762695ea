// Decides what becomes of the phrase that a message counts.
import ./clauses { demonstrative }
import ./heads { Head }
import ./lexicon { Number }
import ./phrases { Inflection, inflect }
import ./vocabulary { Vocabulary }
import ./words { Word, key_of }

// What the phrase gets alone, and whether the message takes that.
pub data Counted { alone: Inflection, kind: Kind }

pub type Kind =
  | noun
  | uncountable  // Nothing agrees with it.
  | no_noun      // As in "{count} more", "{count} new" and "{count} selected".

// Returns none if the phrase has no head, as in "{count} of your files".
pub fn read(phrase: Str, wanted: Number, vocabulary: Vocabulary, follows_count: Bool) -> Counted? {
  claim if result is some(found) { found.alone == inflect(phrase, wanted, vocabulary)[0] }

  all_words = vocabulary.split(phrase)
  if all_words.is_empty() or opens_with_preposition(all_words, vocabulary) { return none }

  alone = inflect(phrase, wanted, vocabulary)[0]
  Counted { alone, kind: kind_of(all_words, alone, vocabulary, follows_count) }
}

// Returns true for "of your files" and "out of 5 stars", and not for "to-do" or an entry's "in
// tray".
fn opens_with_preposition(all_words: [Word], vocabulary: Vocabulary) -> Bool {
  require not all_words.is_empty()

  is_out_of = all_words.size > 1 and all_words[0].key == "out" and all_words[1].key == "of"
  if not heads.is_preposition(all_words[0].key) and not is_out_of { return false }
  if all_words.first_items(2).any(word => word.is_hyphenated) { return false }
  not vocabulary.has_entry_at(all_words, 0)
    or is_out_of and not vocabulary.has_entry_at(all_words, 1)
}

fn kind_of(
  all_words: [Word],
  alone: Inflection,
  vocabulary: Vocabulary,
  follows_count: Bool,
) -> Kind {
  require not all_words.is_empty()

  head = heads.find(all_words, vocabulary)
  if alone.rule is :uncountable or vocabulary.is_uncountable(all_words, head.index, alone.head) {
    return :uncountable
  }

  key = key_of(alone.head)
  if key is "more" | "new" or demonstrative(key) is not none { return :no_noun }
  if alone.rule is :user_entry { return :noun }
  if is_description(all_words, head, vocabulary, follows_count) { :no_noun } else { :noun }
}

// Returns true for the heads of "selected" and "left in stock", which would describe a noun if one
// came first. A time only does so after a count, since "this week" may be what a message is about.
fn is_description(
  all_words: [Word],
  head: Head,
  vocabulary: Vocabulary,
  follows_count: Bool,
) -> Bool {
  require head.index < all_words.size

  if head.rule is :compound { return false }
  if not follows_count and heads.end_of_time(all_words, 0) == head.index { return false }

  // A phrase's first word is never a description, since there's nothing before it to describe. So a
  // blank word, which is in no list, stands in for the noun that the message leaves unsaid.
  var after_noun: List<Word> = [Word { ..all_words[0], key: "" }]
  after_noun.extend(all_words)
  heads.ends_description(after_noun, head.index + 1, vocabulary)
}
