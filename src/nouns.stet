// Decides which rule gives a word its form.
import ./exceptions
import ./lexicon { Number, Pair }
import ./suffixes

// What decided a word's form. A word that already has the wanted number gets the rule that
// recognized it, so "cats" is plural by `suffix("", "s")`.
pub type Rule =
  | exception  // It's a built-in exception, such as "child" or "sheep".
  | uncountable  // It's a built-in noun that has only one form, such as "advice" or "scissors".
  | suffix(singular: Text, plural: Text)  // These are the endings that the rule swaps.
  | no_word  // The phrase has no letter or digit, so it's unchanged.

pub data Form { word: Text, rule: Rule }

// Returns the forms that a word in lower case has in the wanted number, best first.
pub fn forms(word: Str, wanted: Number) -> List<Form> {
  listed = exceptions.listed.find(word, wanted)
  if not listed.is_empty() { return listed.map(pair => exception_form(pair, wanted)) }

  applied = suffixes.apply(word, wanted)
  [Form { word: applied.word, rule: :suffix(applied.rule.singular, applied.rule.plural) }]
}

fn exception_form(pair: Pair, wanted: Number) -> Form {
  is_uncountable = pair.singular == pair.plural and exceptions.uncountables.has(pair.singular)
  Form { word: pair.form(wanted), rule: if is_uncountable { :uncountable } else { :exception } }
}
