// Prints some labels, with the rule behind each one.
import plurals { Vocabulary }

fn main() {
  var vocabulary = Vocabulary.new()
  vocabulary.add("index", "indexes")
  vocabulary.add_uncountable("Pokémon")

  for (count, phrase) in [
    (3, "category"),
    (2, "Attorney General"),
    (1, "mothers-in-law"),
    (0, "broken URL"),
    (4, "CHILD"),
    (2, "search index"),
    (151, "Pokémon"),
  ] {
    label = plurals.for_count(phrase, count, vocabulary)
    Console.print("{count} {label} ({label.head}: {label.rule})")
  }

  choices = plurals.singulars("axes").map(choice => choice.text)
  Console.print("axes: {choices.join(", ")}")
}
