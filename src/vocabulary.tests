import ../plurals { plural, singular, singulars }

fn vocabulary_of(entries: [(Str, Str)]) -> Vocabulary {
  var vocabulary = Vocabulary.new()
  for (one, many) in entries { vocabulary.add(one, many) }
  vocabulary
}

// Expects either form to lead to both, by an entry.
fn expect_entry(one: Str, many: Str, vocabulary: Vocabulary) {
  for given in [one, many] {
    expect plural(given, vocabulary).text == many
    expect singular(given, vocabulary).text == one
    expect plural(given, vocabulary).rule is :user_entry
    expect singular(given, vocabulary).rule is :user_entry
  }
}

fn singular_texts(phrase: Str, vocabulary: Vocabulary) -> List<Text> {
  singulars(phrase, vocabulary).map(answer => answer.text)
}

test "an entry beats each kind of built-in rule" {
  (one, many) = each(("person", "persons"), ("advice", "advices"), ("cpu", "cpuz"), ("cow", "kine"))
  expect_entry(one, many, vocabulary_of([(one, many)]))
}

test "an entry takes the phrase's capitals, and not its own" {
  vocabulary = vocabulary_of([("Cow", "KINE")])
  expect_entry("brown cow", "brown kine", vocabulary)
  expect_entry("Cow of Bashan", "Kine of Bashan", vocabulary)
  expect_entry("COW", "KINE", vocabulary)
}

test "an entry can be an acronym, or stop being one" {
  var vocabulary = vocabulary_of([("NASA", "NASAs"), ("url", "urls")])
  expect_entry("NASA", "NASAs", vocabulary)
  expect_entry("URL", "URLS", vocabulary)
  vocabulary.add("nasa", "nasas")
  expect_entry("NASA", "NASAS", vocabulary)
}

test "an uncountable entry comes back unchanged, with nothing else on offer" {
  var vocabulary = Vocabulary.new()
  noun = each("Pokémon", "axes", "child")
  vocabulary.add_uncountable(noun)
  expect_entry(noun, noun, vocabulary)
  expect singular_texts(noun, vocabulary) == [noun]
}

test "an entry's singular is offered before the built-in ones" {
  vocabulary = vocabulary_of([("ax", "axes"), ("octopus", "octopodes"), ("datum", "data")])
  expect singular_texts("Axes", vocabulary) == ["Ax", "Axis", "Axe"]
  expect singular_texts("octopodes", vocabulary) == ["octopus"]
  expect singular_texts("data", vocabulary) == ["datum"]
}

test "a later entry wins, and an earlier plural is still understood" {
  vocabulary = vocabulary_of([("cow", "kine"), ("cow", "kye"), ("ky", "kye")])
  expect plural("cow", vocabulary).text == "kye"
  expect singular("kine", vocabulary).text == "cow"
  expect singular_texts("kye", vocabulary) == ["ky", "cow"]
}

test "an entry works inside a built-in compound, and where it looks like a modifier" {
  vocabulary = vocabulary_of([("court", "courten"), ("coped", "copeds")])
  expect_entry("court martial", "courten martial", vocabulary)
  expect_entry("red coped", "red copeds", vocabulary)
}

test "a refused entry changes nothing" {
  var vocabulary = Vocabulary.new()
  expect vocabulary.add("cow", "") fails :no_word
  expect vocabulary.add_uncountable("?") fails :no_word
  expect vocabulary.add("cow", "many cows") fails :not_one_head
  expect vocabulary == Vocabulary.new()
}
