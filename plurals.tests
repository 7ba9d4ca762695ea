import ./tests/helpers { expect_phrases, singular_texts }

fn is_answer(answer: Inflection, text: Str, rule: Rule) -> Bool {
  answer.text == text and answer.rule == rule
}

expect is_answer(plural("category"), "categories", :suffix("y", "ies"))
expect is_answer(singular("categories"), "category", :suffix("y", "ies"))

test "a plural with several singulars offers them all in order" {
  expect singular_texts("axes") == ["axis", "axe", "ax"]
  expect singular_texts("bases") == ["base", "basis"]
  expect singular_texts("staves") == ["stave", "staff"]
  expect singular_texts("databases") == ["database"]
  expect singular("axes").text == "axis"
}

test "an exception beats a suffix rule" {
  expect is_answer(plural("ox"), "oxen", :exception)
  expect is_answer(plural("box"), "boxes", :suffix("x", "xes"))
  expect singular("pies").text == "pie" and singular("spies").text == "spy"
  expect plural("talisman").text == "talismans" and plural("salesman").text == "salesmen"
}

test "an uncountable noun is told from one that's the same in both numbers" {
  expect is_answer(plural("advice"), "advice", :uncountable)
  expect is_answer(plural("sheep"), "sheep", :exception)
}

test "data is uncountable first, and then the plural of datum" {
  expect singulars("data").map(answer => answer.rule) == [Rule.uncountable, Rule.exception]
  expect singular_texts("data") == ["data", "datum"]
  expect plural("datum").text == "data"
}

test "a second plural is understood, but isn't given" {
  expect plural("formula").text == "formulas" and singular("formulae").text == "formula"
  expect plural("index").text == "indices" and singular("indexes").text == "index"
}

test "the rest of a phrase is kept exactly" {
  expect_phrases("Product Category", "Product Categories")
  expect_phrases("  \"naïve\u{a0}child\":\n", "  \"naïve\u{a0}children\":\n")
  expect_phrases("user_status", "user_statuses")
  expect_phrases("children's book", "children's books")
  expect_phrases("field-mouse", "field-mice")
  expect singular_texts("Two AXES!") == ["Two AXIS!", "Two AXE!", "Two AX!"]
}

test "an answer says where its head is" {
  answer = plural("é Child.")
  expect answer.head == "Child" and answer.head_at == 3
}

test "a phrase with no word is unchanged" {
  phrase = each("", "  ", "?!")
  expect is_answer(plural(phrase), phrase, :no_word)
  expect singular_texts(phrase) == [phrase]
}

test "a name in camel case is inflected by its last part" {
  expect_phrases("SearchIndex", "SearchIndices")
  expect_phrases("userInformation", "userInformation")
  expect_phrases("userID", "userIDs")
  expect_phrases("macOS", "macOSes")
  expect_phrases("PhD", "PhDs")
  expect_phrases("Ph.D.", "Ph.D.s")
  expect_phrases("WoodLouse", "WoodLice")
}

test "only a count of one takes the singular" {
  given = each("Point of View", "Points of View")
  for count in [1, -1] { expect for_count(given, count).text == "Point of View" }
  for count in [0, 2, -2, 21, Int.min_value(), Int.max_value()] {
    expect for_count(given, count).text == "Points of View"
  }
}

test "a count goes with a vocabulary" {
  var vocabulary = Vocabulary.new()
  vocabulary.add("cow", "kine")
  expect for_count("cow", 2, vocabulary).text == "kine"
  expect for_count("kine", 1, vocabulary).text == "cow"
}

expect "3 {for_count("category", 3)}" == "3 categories"
expect "{plural("category").rule}" == "suffix -y/-ies"
expect "{plural("cat").rule}" == "suffix (none)/-s"
expect "{plural("advice").rule}" == "uncountable"
expect "{plural("?").rule}" == "no word"

test "nouns that a suffix rule would misread are listed" {
  expect_phrases("standby", "standbys")
  expect_phrases("walkie-talkie", "walkie-talkies")
  expect_phrases("thank-you", "thank-yous")
  expect_phrases("chrysalis", "chrysalises")
  expect_phrases("miniseries", "miniseries")
  expect_phrases("misery", "miseries")
}

test "passerby changes in the middle" {
  expect_phrases("passerby", "passersby")
  expect_phrases("Passerby", "Passersby")
  expect_phrases("PasserBy", "PassersBy")
}

test "everyday nouns that can't be counted come back unchanged" {
  phrase = each("API documentation", "Paperwork", "SUNGLASSES", "proceeds", "Forceps")
  expect is_answer(plural(phrase), phrase, :uncountable)
  expect is_answer(for_count(phrase, 1), phrase, :uncountable)
}

test "an uncountable noun gives way to a later head, or to an entry" {
  expect_phrases("storage unit", "storage units")

  var vocabulary = Vocabulary.new()
  vocabulary.add("storage", "storages")
  expect is_answer(plural("storage", vocabulary), "storages", :user_entry)
}

test "a rare word doesn't take an everyday noun's plural" {
  expect for_count("tries left", 1).text == "try left"
  expect_phrases("yoga pose", "yoga poses")
  expect singular_texts("annexes") == ["annex", "annexe"]
  expect singular_texts("means") == ["means", "mean"]
}

test "a closing apostrophe, a capital S and a combining accent are read as the limits say" {
  expect_phrases("baker'", "bakers'")
  expect_phrases("KPIS", "KPISes")
  expect_phrases("cha\u{302}teau", "cha\u{302}teaus")
  expect_phrases("error logged in production", "error logged in productions")
}

test "a suffix rule doesn't misspell a particle or a second plural" {
  expect_phrases("stand-by", "stand-bys")
  expect_phrases("drive-by", "drive-bys")
  expect singular("syllabuses").text == "syllabus"
}
