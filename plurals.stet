// Puts English nouns and noun phrases in the plural or the singular, and names the rule behind each
// answer. It also makes a whole message agree with its count.

pub module

// Any text gets an answer.
must not panic
must terminate

import ./src/changes
import ./src/heads
import ./src/lexicon { Number }
import ./src/markup
import ./src/messages
import ./src/nouns
import ./src/phrases { inflect }
import ./src/promises {
  changes_only_head, comes_from_its_rule, comes_from_view, fills_count, follows_precedence,
  gives_text, has_no_entity, has_no_tag, has_one_word_as_head, is_as_alone, is_one_word_or_count,
  keeps_capitals, keeps_uncountable, offers_all, spares_addresses, spares_entities,
  spares_placeholders, spares_tags,
}
import ./src/views
import ./src/vocabulary as entries

pub type Inflection = phrases.Inflection
pub type Rule = nouns.Rule
pub type HeadRule = heads.HeadRule
pub type Vocabulary = entries.Vocabulary
pub type EntryError = entries.EntryError
pub type NotOneWord = entries.NotOneWord
pub type Message = messages.Message
pub type Change = changes.Change
pub type Reason = changes.Reason

// Returns the plural of a phrase. One that's already plural comes back unchanged.
pub fn plural(phrase: Str, vocabulary: Vocabulary = Vocabulary.new()) -> Inflection {
  claim changes_only_head(phrase, result) and has_one_word_as_head(phrase, vocabulary, result)
  claim comes_from_its_rule(phrase, :plural, vocabulary, result)
  claim follows_precedence(phrase, :plural, vocabulary, result)
  claim keeps_capitals(phrase, :plural, vocabulary, result)
  claim keeps_uncountable(phrase, vocabulary, result)

  inflect(phrase, :plural, vocabulary)[0]
}

// Returns the likeliest singular of a phrase. One that's already singular comes back unchanged.
pub fn singular(phrase: Str, vocabulary: Vocabulary = Vocabulary.new()) -> Inflection {
  claim changes_only_head(phrase, result) and has_one_word_as_head(phrase, vocabulary, result)
  claim comes_from_its_rule(phrase, :singular, vocabulary, result)
  claim follows_precedence(phrase, :singular, vocabulary, result)
  claim keeps_capitals(phrase, :singular, vocabulary, result)
  claim keeps_uncountable(phrase, vocabulary, result)

  inflect(phrase, :singular, vocabulary)[0]
}

// Returns every singular of a phrase, once each and likeliest first. There's always at least one.
pub fn singulars(phrase: Str, vocabulary: Vocabulary = Vocabulary.new()) -> List<Inflection> {
  claim result.size > 0 and follows_precedence(phrase, :singular, vocabulary, result[0])
  claim every answer in result {
    changes_only_head(phrase, answer) and has_one_word_as_head(phrase, vocabulary, answer)
  }

  claim every answer in result { comes_from_its_rule(phrase, :singular, vocabulary, answer) }
  claim every answer in result { keeps_capitals(phrase, :singular, vocabulary, answer) }
  claim offers_all(phrase, vocabulary, result) and result.all_distinct(answer => answer.text)
  claim result[0] == singular(phrase, vocabulary)

  phrases.without_repeats(inflect(phrase, :singular, vocabulary))
}

// Returns the form that goes with a count, which is the singular for 1 and -1, and otherwise the
// plural. The phrase may be given in either number, and the count isn't added to it.
pub fn for_count(phrase: Str, count: Int, vocabulary: Vocabulary = Vocabulary.new()) -> Inflection {
  spec number = if count == 1 or count == -1 { Number.singular } else { Number.plural }

  claim changes_only_head(phrase, result) and has_one_word_as_head(phrase, vocabulary, result)
  claim comes_from_its_rule(phrase, number, vocabulary, result)
  claim follows_precedence(phrase, number, vocabulary, result)
  claim result
    == if number is :singular { singular(phrase, vocabulary) } else { plural(phrase, vocabulary) }

  if count is 1 | -1 { singular(phrase, vocabulary) } else { plural(phrase, vocabulary) }
}

// Finishes a message, which may be given in either number. Each "{count}" becomes the count, and
// the noun that it counts takes its number, as do the verbs and the "this" or "that" of that noun.
// It's read as it would be without its HTML tags, and with its entities as the characters that they
// stand for. Both stay as they're written, and so do its addresses.
pub fn agree(message: Str, count: Int, vocabulary: Vocabulary = Vocabulary.new()) -> Message {
  spec number = if count == 1 or count == -1 { Number.singular } else { Number.plural }
  spec view = views.of(message, :tags)
  spec plain = views.of(view.text, :entities)
  spec for_plain = messages.finish_plain(plain.text, count, vocabulary)
  spec to_plain = for_plain.changes
  spec to_view = markup.carry_back(view.text, count, plain, for_plain).changes

  claim gives_text(message, result)
  claim every change in result.changes { spares_placeholders(message, change) }
  claim every change in result.changes { spares_tags(message, count, change) }
  claim every change in result.changes { spares_entities(message, change) }

  // The changes are those that the message gets without its tags.
  claim if has_no_tag(message) {
    view.text == message and result.changes == to_view
  } else {
    every change in result.changes {
      fills_count(count, change) or comes_from_view(view, to_view, change)
    }
  }

  // Those in turn are the changes that it gets once its entities are read.
  claim if has_no_entity(view.text) {
    plain.text == view.text and to_view == to_plain
  } else {
    every change in to_view {
      fills_count(count, change) or comes_from_view(plain, to_plain, change)
    }
  }

  claim every change in to_plain { is_one_word_or_count(plain.text, count, vocabulary, change) }
  claim every change in to_plain { is_as_alone(plain.text, number, vocabulary, change) }
  claim every change in to_plain { spares_addresses(plain.text, count, change) }

  // The tags go first, so that one inside an entity makes no difference either.
  without_tags = views.of(message, :tags)
  without_entities = views.of(without_tags.text, :entities)
  plain_answer = messages.finish_plain(without_entities.text, count, vocabulary)
  with_entities = markup.carry_back(without_tags.text, count, without_entities, plain_answer)
  markup.carry_back(message, count, without_tags, with_entities)
}
