// Messages with their answers written out. They're in backticks, so that "{count}" is plain text.
import plurals { Change, Vocabulary, agree }

test "each count is filled in, with commas between thousands" {
  expect agree(`{count}`, 999).text == "999"
  expect agree(`{count} of {count}{count}`, 1000).text == "1,000 of 1,0001,000"
  expect agree(`{count}`, -1234567).text == "-1,234,567"
  expect agree(`{count}`, Int.min_value()).text == "-9,223,372,036,854,775,808"
  expect agree(`{count}`, Int.max_value()).text == "9,223,372,036,854,775,807"
}

test "only the exact placeholder is a count" {
  expect agree(`{{count}} of {Count}, {counts}, { count } or {count`, 2).text
    == `{2} of {Count}, {counts}, { count } or {count`
  expect agree("", 3).text == "" and agree("", 3).changes.is_empty()
}

test "a change starts at a byte of the message as it was given" {
  expect agree(`é: {count}/{count}`, 7).changes == [
    Change { at: 4, old_text: `{count}`, new_text: "7", reason: :count },
    Change { at: 12, old_text: `{count}`, new_text: "7", reason: :count },
  ]
}

// Expects either form to lead to both. A "#" stands for the count.
fn expect_pair(one: Str, many: Str, vocabulary: Vocabulary = Vocabulary.new()) {
  for given in [one, many] {
    message = given.replace("#", `{count}`)
    for count in [1, -1] {
      expect agree(message, count, vocabulary).text == one.replace("#", "{count}")
    }

    for count in [0, 2, -2, 21] {
      expect agree(message, count, vocabulary).text == many.replace("#", "{count}")
    }
  }
}

fn expect_only_count(message: Str, vocabulary: Vocabulary = Vocabulary.new()) {
  expect_pair(message, message, vocabulary)
}

test "the counted noun takes the count's number" {
  expect_pair(
    "You have # new message. Your inbox is full.",
    "You have # new messages. Your inbox is full.",
  )
  expect_pair("Must be at least # character long", "Must be at least # characters long")
  expect_pair("The folder with # file was moved", "The folder with # files was moved")
  expect_pair("Trash (# item) is full", "Trash (# items) is full")
  expect_pair(
    "# U.S. order (the limit is 5, sorry) will be held",
    "# U.S. orders (the limit is 5, sorry) will be held",
  )
  expect_pair("Attorney General", "Attorneys General")
  expect_pair("# SearchIndex of # shard", "# SearchIndices of # shard")
}

test "the counted phrase ends at a stop, a verb or a clause, unless brackets hide it" {
  for end in [
    ". ",
    ", ",
    "! ",
    "?\t",
    ":\u{a0}",
    "; ",
    "\n",
    "\r\n",
    "\u{2028}",
    " can ",
    " that ",
  ] {
    expect_pair("See # box{end}top", "See # boxes{end}top")
    for (open, close) in [("(", ")"), ("[", "]"), ("\{", "}"), ("((a)", ")")] {
      expect_pair("See # {open}big{end}red{close} box", "See # {open}big{end}red{close} boxes")
      expect_pair("See {open}# box{close} top", "See {open}# boxes{close} top")
    }
  }

  expect_pair("See # user who left town", "See # users who left town")
  expect_pair("See # box which fell", "See # boxes which fell")
  expect_pair("See # big,red 1.5 Ph.D. box", "See # big,red 1.5 Ph.D. boxes")
  expect_pair("See # big) box", "See # big) boxes")
}

test "a word that's hyphenated, or follows to or not, isn't a verb" {
  for name in ["to-do", "must-have", "can-do", "this-or-that", "big not do", "has\u{2011}been"] {
    expect_pair("See # {name} list", "See # {name} lists")
  }

  expect_pair("See # how-to can help", "See # how-tos can help")
  expect_pair("See # user (or not) may vote", "See # users (or not) may vote")
}

test "adverbs that end the phrase are left out" {
  for adverbs in ["now", "long", "still", "yet", "briefly", "not only NOW", "(briefly)"] {
    expect_pair("See # box {adverbs}", "See # boxes {adverbs}")
    expect_only_count("See # {adverbs}")
  }

  expect_pair("# new reply now", "# new replies now")
  expect_pair("# new userReply", "# new userReplies")
  expect_pair("# forget-me-not", "# forget-me-nots")
  expect_pair("# long box", "# long boxes")
}

test "a phrase that opens with a preposition is unchanged" {
  for phrase in ["of your files", "out of 5 stars", "IN THE BOX", "(of 5)", "in stock"] {
    expect_only_count("# {phrase}")
  }

  expect_pair("# to-do", "# to-dos")
  expect_pair("# out-of-office reply", "# out-of-office replies")
}

test "a phrase is unchanged if its head would be more, a demonstrative or a description" {
  listing = "more|More in stock|these|selected|left in stock!|signed in|not found|still open|"
    + "this week|tomorrow|permanently deleted|new or updated|due last month|#"
  for phrase in listing.split('|') { expect_only_count("Only # {phrase}") }

  expect_only_count("Not found")
  expect_pair("# more file", "# more files")
  expect_pair("# selected file", "# selected files")
  expect_pair("# hand-held", "# hand-helds")
  expect_pair("# five-year-old", "# five-year-olds")
  expect_pair("Last week", "Last weeks")
}

test "a word that an entry covers is never a verb, an adverb or a description" {
  for noun in ["will", "trash can", "filly", "film still", "accused", "open", "pending order"] {
    var vocabulary = Vocabulary.new()
    vocabulary.add(noun, "{noun}z")
    expect_pair("See # {noun}", "See # {noun}z", vocabulary)
  }

  var vocabulary = Vocabulary.new()
  vocabulary.add("trash can", "trash cans")
  expect_pair("# user can vote", "# users can vote", vocabulary)
}
