import ../plurals { agree, plural, singular, singulars }
import ../tests/helpers { singular_texts, vocabulary_of }

// Expects either form to lead to both, by an entry.
fn expect_entry(one: Str, many: Str, vocabulary: Vocabulary) {
  for given in [one, many] {
    expect plural(given, vocabulary).text == many
    expect singular(given, vocabulary).text == one
    expect plural(given, vocabulary).rule is :user_entry
    expect singular(given, vocabulary).rule is :user_entry
  }
}

test "an entry beats each kind of built-in rule" {
  (one, many) = each(("person", "persons"), ("advice", "advices"), ("cpu", "cpuz"), ("cow", "kine"))
  expect_entry(one, many, vocabulary_of([(one, many)]))
}

test "an entry takes the phrase's capitals, and not its own" {
  vocabulary = vocabulary_of([("Cow", "KINE")])
  expect_entry("brown cow", "brown kine", vocabulary)
  expect_entry("Cow of Bashan", "Kine of Bashan", vocabulary)
  expect_entry("COW", "KINE", vocabulary)
}

test "an entry can be an acronym, or stop being one" {
  var vocabulary = vocabulary_of([("NASA", "NASAs"), ("url", "urls")])
  expect_entry("NASA", "NASAs", vocabulary)
  expect_entry("URL", "URLS", vocabulary)
  vocabulary.add("nasa", "nasas")
  expect_entry("NASA", "NASAS", vocabulary)
}

test "an acronym's earlier plural keeps its capitals in the singular" {
  before = each("", "old ")
  vocabulary =
    vocabulary_of([("{before}unix", "{before}unices"), ("{before}UNIX", "{before}UNIXes")])
  expect_entry("{before}UNIX", "{before}UNIXes", vocabulary)
  expect singular("{before}UNICES", vocabulary).text == "{before}UNIX"
}

test "an entry beats the guess that a head in capitals is an acronym" {
  expect_entry("big CAT", "big CATS", vocabulary_of([("cat", "cats")]))
}

test "an uncountable entry comes back unchanged, with nothing else on offer" {
  var vocabulary = Vocabulary.new()
  noun = each("Pokémon", "axes", "child")
  vocabulary.add_uncountable(noun)
  expect_entry(noun, noun, vocabulary)
  expect singular_texts(noun, vocabulary) == [noun]
}

test "an entry's singular is offered before the built-in ones" {
  vocabulary = vocabulary_of([("ax", "axes"), ("octopus", "octopodes"), ("datum", "data")])
  expect singular_texts("Axes", vocabulary) == ["Ax", "Axis", "Axe"]
  expect singular_texts("octopodes", vocabulary) == ["octopus"]
  expect singular_texts("data", vocabulary) == ["datum"]
}

test "two singulars that are spelled alike in capitals are offered once" {
  before = each("", "big ")
  vocabulary = vocabulary_of([("{before}maß", "{before}maxen"), ("{before}mass", "{before}maxen")])
  expect singular_texts("{before}maxen", vocabulary) == ["{before}mass", "{before}maß"]
  expect singular_texts("{before}MAXEN", vocabulary) == ["{before}MASS"]
}

test "a later entry wins, and an earlier plural is still understood" {
  vocabulary = vocabulary_of([("cow", "kine"), ("cow", "kye"), ("ky", "kye")])
  expect plural("cow", vocabulary).text == "kye"
  expect singular("kine", vocabulary).text == "cow"
  expect singular_texts("kye", vocabulary) == ["ky", "cow"]
}

test "an entry works inside a built-in compound, and where it looks like a modifier" {
  vocabulary = vocabulary_of([("court", "courten"), ("coped", "copeds")])
  expect_entry("court martial", "courten martial", vocabulary)
  expect_entry("red coped", "red copeds", vocabulary)
}

test "an entry beats a state, whether it's for a word or a phrase" {
  expect_entry("email open", "email opens", vocabulary_of([("open", "opens")]))
  expect_entry("user signed in", "user signed ins", vocabulary_of([("in", "ins")]))

  vocabulary = vocabulary_of([
    ("checked out", "checked outs"),
    ("lost and found", "lost and founds"),
    ("user online", "userz online"),
  ])

  expect_entry("book checked out", "book checked outs", vocabulary)
  expect_entry("school lost and found", "school lost and founds", vocabulary)
  expect_entry("user online or away", "userz online or away", vocabulary)
}

test "an entry beats day off and passerby" {
  expect_entry("day off", "day offs", vocabulary_of([
    each(("day off", "day offs"), ("off", "offs")),
  ]))
  expect_entry("passerby", "passerbys", vocabulary_of([("passerby", "passerbys")]))
}

test "a refused entry changes nothing" {
  var vocabulary = Vocabulary.new()
  expect vocabulary.add("cow", "") fails :no_word
  expect vocabulary.add_uncountable("?") fails :no_word
  expect vocabulary.add("cow", "many cows") fails :not_one_head
  expect vocabulary.add("femme fatale", "femmes fatales") fails :not_one_head
  expect vocabulary == Vocabulary.new()
}

expect "{EntryError.no_word}" == "an entry's singular and plural each need a word"
expect "{EntryError.not_one_head}" == "an entry's singular and plural may only differ in one word"

test "an entry for a phrase chooses its head" {
  vocabulary = vocabulary_of([
    ("attorney general", "attorney generals"),
    ("terms of service agreement", "terms of service agreements"),
    ("filet mignon", "filets mignon"),
  ])

  expect_entry("Deputy Attorney-General", "Deputy Attorney-Generals", vocabulary)
  expect_entry("Terms of Service Agreement", "Terms of Service Agreements", vocabulary)
  expect_entry("FILET MIGNON with rice", "FILETS MIGNON with rice", vocabulary)
  answer = plural("a filet mignon", vocabulary)
  expect answer.head == "filet" and answer.head_rule is :user_entry
}

test "an entry for a phrase doesn't reach its words elsewhere" {
  vocabulary = vocabulary_of([("computer mouse", "computer mouses")])
  expect_entry("computer mouse", "computer mouses", vocabulary)
  expect plural("field mouse", vocabulary).text == "field mice"
  expect plural("computer mouse pad", vocabulary).text == "computer mouse pads"
  expect plural("box for a computer mouse", vocabulary).text == "boxes for a computer mouse"
}

test "the longest entry wins, whenever it was added" {
  vocabulary =
    vocabulary_of([("big red cow", "big red kye"), ("red cow", "red kine"), ("cow", "cowen")])
  expect_entry("big red cow", "big red kye", vocabulary)
  expect_entry("old red cow", "old red kine", vocabulary)
  expect_entry("big cow", "big cowen", vocabulary)
}

test "of two entries that are equally long and overlap, the later wins" {
  left = ("general court", "general courts")
  right = ("court martial", "court martials")
  phrase = "general court martial"
  expect plural(phrase, vocabulary_of([left, right])).text == "general court martials"
  expect plural(phrase, vocabulary_of([right, left])).text == "general courts martial"
}

test "an uncountable phrase has the head that it would have had anyway" {
  var vocabulary = Vocabulary.new()
  vocabulary.add_uncountable("gold leaf")
  expect plural("thin gold leaf", vocabulary).head == "leaf"
}

test "a phrase can be uncountable, or end in an acronym" {
  var vocabulary = vocabulary_of([("gold EULA", "gold EULAs")])
  vocabulary.add_uncountable("terms of use")
  expect_entry("new Terms of Use", "new Terms of Use", vocabulary)
  expect_entry("Gold EULA", "Gold EULAs", vocabulary)
}

// With so few words, entries often overlap each other and the built-in rules.
table Sample | spelling: Str {
  child      | "child"
  children   | "children"
  axes       | "axes"
  of         | "of"
  attorney   | "attorney"
  general    | "general"
  used       | "used"
  accented   | "é"
}

data Entry { before: List<Sample>, one: Sample, many: Sample, after: List<Sample> }

fn Entry.with_head(self, head: Sample) -> Text {
  (@before + [head] + @after).map(word => word.spelling).join(" ")
}

test "the latest entry works in both directions, whatever came before" (entries: List<Entry>) {
  var vocabulary = Vocabulary.new()
  for entry in entries {
    (one, many) = (entry.with_head(entry.one), entry.with_head(entry.many))
    vocabulary.add(one, many)
    expect plural(one, vocabulary).text == many
    expect singular(many, vocabulary).text == one
    offered = singular_texts(many, vocabulary)
    expect Set.of(offered).size == offered.size
  }
}

test "an entry matches a name in camel case, or else its last part" {
  vocabulary = vocabulary_of([("salesperson", "salespersons"), ("index", "indexes")])
  expect_entry("SalesPerson", "SalesPersons", vocabulary)
  expect_entry("SearchIndex", "SearchIndexes", vocabulary)
  expect_entry("bigCAT", "bigCATS", vocabulary_of([("cat", "cats")]))
}

test "a verb is found by either form, whatever capitals it was added in" {
  var vocabulary = Vocabulary.new()
  vocabulary.add_verb("Needs", " NEED ")
  expect vocabulary.find_verb(each("needs", "need")) == Pair { singular: "needs", plural: "need" }
}

test "a verb that isn't one word is refused, and leaves the vocabulary as it was" {
  var vocabulary = vocabulary_of([("cow", "kine")])
  before = vocabulary
  expect vocabulary.add_verb("logs in", "log in") fails NotOneWord { form: "logs in" }
  for form in ["", "?", "re-run", "log_in"] {
    expect vocabulary.add_verb("needs", form) fails NotOneWord { .. }
    expect vocabulary.add_verb(form, "need") fails NotOneWord { .. }
  }

  expect vocabulary == before
}

test "a verb makes no difference to a phrase" {
  var vocabulary = Vocabulary.new()
  for (one, many) in [("needs", "need"), ("left", "left"), ("briefly", "child")] {
    vocabulary.add_verb(one, many)
  }

  expect plural("customer need", vocabulary).text == "customer needs"
  expect plural("customer need", vocabulary).rule == :suffix("", "s")
  for phrase in ["customer needs", "item left", "user blocked briefly", "child", "a box"] {
    expect plural(phrase, vocabulary) == plural(phrase)
    expect singulars(phrase, vocabulary) == singulars(phrase)
  }

  expect plural("a box", vocabulary).text == "a boxes"
}

test "a name in camel case gives its other form as it was entered" {
  (one, many) = each(
    ("BodyOfWork", "BodiesOfWork"),
    ("PersonOfInterest", "PeopleOfInterest"),
    ("entryByKey", "entriesByKey"),
    ("BodyOfWork index", "BodiesOfWork index"),
  )

  vocabulary = vocabulary_of([(one, many)])
  expect_entry(one, many, vocabulary)
  expect_entry("new {one}", "new {many}", vocabulary)
  expect agree("\{count} {one} is new", 3, vocabulary).text == "3 {many} are new"
}

test "a name in camel case keeps the case of its first letter, and any other its style" {
  vocabulary = vocabulary_of([("BodyOfWork", "BodiesOfWork"), ("oneCow", "manyKine")])
  expect_entry("bodyOfWork", "bodiesOfWork", vocabulary)
  expect_entry("OneCow", "ManyKine", vocabulary)
  expect_entry("bodyofwork", "bodiesofwork", vocabulary)
  expect_entry("BODYOFWORK", "BODIESOFWORK", vocabulary)
  expect plural("BodyofWork", vocabulary).text == "Bodiesofwork"
}

test "a name in camel case has the capitals of the latest entry for its two forms" {
  var vocabulary = vocabulary_of([("BodyOfWork", "BodiesOfWork"), ("BodyOfWork", "BodyOfWorks")])
  expect singular("BodiesOfWork", vocabulary).text == "BodyOfWork"
  vocabulary.add("BodyofWork", "BodiesofWork")
  expect_entry("BodyofWork", "BodiesofWork", vocabulary)
  vocabulary.add("bodyofwork", "bodiesofwork")
  expect plural("BodyofWork", vocabulary).text == "Bodiesofwork"
}
