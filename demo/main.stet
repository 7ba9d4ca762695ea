// Prints some labels and a message, with the rule behind each change.
import plurals { Vocabulary }

fn main() {
  var vocabulary = Vocabulary.new()
  vocabulary.add("index", "indexes")
  vocabulary.add_uncountable("Pokémon")

  for (count, phrase) in [
    (3, "category"),
    (2, "Attorney General"),
    (1, "mothers-in-law"),
    (0, "broken URL"),
    (4, "CHILD"),
    (2, "search index"),
    (151, "Pokémon"),
  ] {
    label = plurals.for_count(phrase, count, vocabulary)
    Console.print("{count} {label} ({label.head}: {label.rule})")
  }

  choices = plurals.singulars("axes").map(choice => choice.text)
  Console.print("axes: {choices.join(", ")}")

  vocabulary.add_verb("needs", "need")
  message = plurals.agree(`This {count} city needs a mayor`, 1200, vocabulary)
  Console.print(message.text)
  for change in message.changes {
    Console.print("  {change.at}: {change.old_text} to {change.new_text} ({change.reason})")
  }
}
