// Puts English nouns and noun phrases in the plural or the singular, and names the rule behind each
// answer.

pub module

import ./src/heads
import ./src/lexicon { Number }
import ./src/nouns
import ./src/words

pub type Rule = nouns.Rule
pub type HeadRule = heads.HeadRule

pub data Inflection {
  // The whole phrase, in the number that was asked for.
  text: Text,
  rule: Rule,
  // The word that carries the number, as it was given, and the byte at which it starts.
  head: Text,
  head_at: Size,
  head_rule: HeadRule,
}

// Returns the plural of a phrase. One that's already plural comes back unchanged.
pub fn plural(phrase: Str) -> Inflection { inflect(phrase, :plural)[0] }

// Returns the likeliest singular of a phrase. One that's already singular comes back unchanged.
pub fn singular(phrase: Str) -> Inflection { inflect(phrase, :singular)[0] }

// Returns every singular of a phrase, likeliest first. There's always at least one.
pub fn singulars(phrase: Str) -> List<Inflection> { inflect(phrase, :singular) }

fn inflect(phrase: Str, wanted: Number) -> List<Inflection> {
  all_words = words.split(phrase)
  if all_words.is_empty() {
    return [
      Inflection { text: phrase, rule: :no_word, head: "", head_at: 0, head_rule: :last_word },
    ]
  }

  found = heads.find(all_words)
  word = all_words[found.index]
  head = phrase[word.start..word.end]
  nouns.forms(head, wanted).map(form => {
    text = phrase[..word.start] + form.word + phrase[word.end..]
    Inflection { text, rule: form.rule, head, head_at: word.start, head_rule: found.rule }
  })
}
