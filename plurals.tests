expect plural("category") == Inflection { text: "categories", rule: :suffix("y", "ies") }
expect singular("categories") == Inflection { text: "category", rule: :suffix("y", "ies") }

fn singular_texts(phrase: Str) -> List<Text> { singulars(phrase).map(answer => answer.text) }

test "a plural with several singulars offers them all in order" {
  expect singular_texts("axes") == ["axis", "axe", "ax"]
  expect singular_texts("bases") == ["base", "basis"]
  expect singular_texts("staves") == ["stave", "staff"]
  expect singular_texts("databases") == ["database"]
  expect singular("axes").text == "axis"
}

test "an exception beats a suffix rule" {
  expect plural("ox") == Inflection { text: "oxen", rule: :exception }
  expect plural("box") == Inflection { text: "boxes", rule: :suffix("x", "xes") }
  expect singular("pies").text == "pie" and singular("spies").text == "spy"
  expect plural("talisman").text == "talismans" and plural("salesman").text == "salesmen"
}

test "an uncountable noun is told from one that's the same in both numbers" {
  expect plural("advice") == Inflection { text: "advice", rule: :uncountable }
  expect plural("sheep") == Inflection { text: "sheep", rule: :exception }
}

test "data is uncountable first, and then the plural of datum" {
  expect singulars("data").map(answer => answer.rule) == [Rule.uncountable, Rule.exception]
  expect singular_texts("data") == ["data", "datum"]
  expect plural("datum").text == "data"
}

test "a second plural is understood, but isn't given" {
  expect plural("formula").text == "formulas" and singular("formulae").text == "formula"
  expect plural("index").text == "indices" and singular("indexes").text == "index"
}
