// Puts English nouns and noun phrases in the plural or the singular, and names the rule behind each
// answer.

pub module

// Any text gets an answer.
must not panic
must terminate

import ./src/heads
import ./src/nouns
import ./src/phrases { inflect }
import ./src/promises { changes_only_head, follows_precedence, has_one_word_as_head }
import ./src/vocabulary as entries

pub type Inflection = phrases.Inflection
pub type Rule = nouns.Rule
pub type HeadRule = heads.HeadRule
pub type Vocabulary = entries.Vocabulary
pub type EntryError = entries.EntryError

// Returns the plural of a phrase. One that's already plural comes back unchanged.
pub fn plural(phrase: Str, vocabulary: Vocabulary = Vocabulary.new()) -> Inflection {
  claim changes_only_head(phrase, result) and has_one_word_as_head(phrase, result)
  claim follows_precedence(result, vocabulary)

  inflect(phrase, :plural, vocabulary)[0]
}

// Returns the likeliest singular of a phrase. One that's already singular comes back unchanged.
pub fn singular(phrase: Str, vocabulary: Vocabulary = Vocabulary.new()) -> Inflection {
  claim changes_only_head(phrase, result) and has_one_word_as_head(phrase, result)
  claim follows_precedence(result, vocabulary)

  inflect(phrase, :singular, vocabulary)[0]
}

// Returns every singular of a phrase, once each and likeliest first. There's always at least one.
pub fn singulars(phrase: Str, vocabulary: Vocabulary = Vocabulary.new()) -> List<Inflection> {
  claim result.size > 0 and follows_precedence(result[0], vocabulary)
  claim every answer in result {
    changes_only_head(phrase, answer) and has_one_word_as_head(phrase, answer)
  }

  claim result.all_distinct(answer => answer.text)
  claim result[0] == singular(phrase, vocabulary)

  phrases.without_repeats(inflect(phrase, :singular, vocabulary))
}

// Returns the form that goes with a count, which is the singular for 1 and -1, and otherwise the
// plural. The phrase may be given in either number, and the count isn't added to it.
pub fn for_count(phrase: Str, count: Int, vocabulary: Vocabulary = Vocabulary.new()) -> Inflection {
  claim changes_only_head(phrase, result) and has_one_word_as_head(phrase, result)
  claim follows_precedence(result, vocabulary)

  if count is 1 | -1 { singular(phrase, vocabulary) } else { plural(phrase, vocabulary) }
}
