// Puts English nouns in the plural or the singular, and names the rule behind each answer.

pub module

import ./src/lexicon { Number }
import ./src/nouns

pub type Rule = nouns.Rule

pub data Inflection { text: Text, rule: Rule }

// Returns the plural of a noun. One that's already plural comes back unchanged.
pub fn plural(noun: Str) -> Inflection { inflect(noun, :plural)[0] }

// Returns the likeliest singular of a noun. One that's already singular comes back unchanged.
pub fn singular(noun: Str) -> Inflection { inflect(noun, :singular)[0] }

// Returns every singular of a noun, likeliest first. There's always at least one.
pub fn singulars(noun: Str) -> List<Inflection> { inflect(noun, :singular) }

fn inflect(noun: Str, wanted: Number) -> List<Inflection> {
  nouns.forms(noun, wanted).map(form => Inflection { text: form.word, rule: form.rule })
}
