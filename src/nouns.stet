// Decides which rule gives a word its form.
import ./acronyms
import ./capitals { restyle }
import ./exceptions
import ./lexicon { Number, Pair }
import ./suffixes
import ./words { key_of }

// What decided a word's form. A word that already has the wanted number gets the rule that
// recognized it, so "cats" is plural by `suffix("", "s")`.
pub type Rule =
  | exception  // It's a built-in exception, such as "child" or "sheep".
  | uncountable  // It's a built-in noun that has only one form, such as "advice" or "scissors".
  | acronym  // It's an acronym or a single letter, and only its ending changes.
  | suffix(singular: Text, plural: Text)  // These are the endings that the rule swaps.
  | no_word  // The phrase has no letter or digit, so it's unchanged.

pub data Form { word: Text, rule: Rule }

// Returns the forms that a word has in the wanted number, best first, in its own style of capitals.
pub fn forms(word: Str, wanted: Number) -> List<Form> {
  key = key_of(word)
  listed = exceptions.listed.find(key, wanted)
  if not listed.is_empty() {
    return listed.map(pair => Form {
      word: restyle(word, pair.form(wanted)),
      rule: listed_rule(pair),
    })
  }

  if acronyms.inflect(word, wanted) is some(form) { return [Form { word: form, rule: :acronym }] }

  applied = suffixes.apply(key, wanted)
  rule = Rule.suffix(applied.rule.singular, applied.rule.plural)
  [Form { word: restyle(word, applied.word), rule }]
}

fn listed_rule(pair: Pair) -> Rule {
  is_uncountable = pair.singular == pair.plural and exceptions.uncountables.has(pair.singular)
  if is_uncountable { :uncountable } else { :exception }
}
