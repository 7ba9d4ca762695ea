// Puts English nouns in the plural or the singular, and names the rule behind each answer.

pub module

import ./src/lexicon { Number }
import ./src/suffixes

// What decided a word's form.
pub type Rule = suffix(singular: Text, plural: Text)

pub data Inflection { text: Text, rule: Rule }

// Returns the plural of a noun. One that's already plural comes back unchanged.
pub fn plural(noun: Str) -> Inflection { inflect(noun, :plural) }

// Returns the singular of a noun. One that's already singular comes back unchanged.
pub fn singular(noun: Str) -> Inflection { inflect(noun, :singular) }

fn inflect(noun: Str, wanted: Number) -> Inflection {
  applied = suffixes.apply(noun, wanted)
  Inflection { text: applied.word, rule: :suffix(applied.rule.singular, applied.rule.plural) }
}
