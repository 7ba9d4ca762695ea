// Entries whose forms differ in a word's closing apostrophe or dot.
import plurals { Vocabulary, agree, plural, singular }
import ./helpers { expect_phrases, vocabulary_of }

test "each form gives the other, alone, in a phrase and in a message" {
  (one, many) = each(
    ("maître d'", "maître d's"),
    ("baker's", "bakers'"),
    ("baker’s", "bakers’"),
    ("Jr.", "Jr.s"),
    ("no.", "nos."),
    ("lb.", "lbs"),
    ("Ph.D.", "Ph.Ds."),
  )

  vocabulary = vocabulary_of([(one, many)])
  for (before, after) in [("", ""), ("serial ", ""), ("'", "' of ours")] {
    expect_phrases(before + one + after, before + many + after, vocabulary)
  }

  expect agree(`{count} ` + one, 3, vocabulary).text == "3 {many}"
  expect agree(`{count} ` + many, 1, vocabulary).text == "1 {one}"
}

test "the mark is part of the head" {
  vocabulary = vocabulary_of([("maître d'", "maître d's"), ("Jr.", "Jr.s")])
  expect_phrases("Head Maître d'", "Head Maître d's", vocabulary)
  expect_phrases("maître d'-in-chief", "maître d's-in-chief", vocabulary)
  expect_phrases("teamJr.", "teamJr.s", vocabulary)
  expect plural("Head Maître d'", vocabulary).head == "d'"
  expect agree(`{count} Jr. was hired`, 3, vocabulary).text == "3 Jr.s were hired"
  expect agree(`{count} Jr. developer is in`, 3, vocabulary).text == "3 Jr. developers are in"
}

test "the mark must be there to match, unless both forms have it" {
  vocabulary = vocabulary_of([("baker's", "bakers'"), ("Jr.", "Jr.s"), ("no.", "noz.")])
  expect_phrases("baker", "bakers", vocabulary)
  expect_phrases("Jr", "Jrs", vocabulary)
  expect_phrases("no", "noz", vocabulary)
  expect_phrases("bakers' last year", "bakers' last years", vocabulary)
}

test "the same word without the mark may have an entry of its own" {
  marked = ("baker's", "bakers'")
  plain = ("baker", "bakers")
  for vocabulary in [vocabulary_of([marked, plain]), vocabulary_of([plain, marked])] {
    expect_phrases("baker's", "bakers'", vocabulary)
    expect_phrases("baker", "bakers", vocabulary)
  }
}

test "a later entry that's written with the mark wins, and so does a longer one" {
  expect_phrases("Jr.", "Jrs.", vocabulary_of([("Jr.", "Jr.s"), ("Jr.", "Jrs.")]))
  expect_phrases("big Jr.", "big Jrz.", vocabulary_of([("big Jr.", "big Jrz."), ("Jr.", "Jr.s")]))
}

test "a mark that differs makes its word differ" {
  var vocabulary = Vocabulary.new()
  expect vocabulary.add("dogs' home", "dogs homes") fails :not_one_head
  vocabulary.add("boss", "boss'")
  expect_phrases("boss", "boss'", vocabulary)
}

test "one capital with a closing mark is read as the limits say" {
  expect_phrases("Maître D'", "Maître D'S", vocabulary_of([("maître d'", "maître d's")]))
  expect_phrases("Maître D'", "Maître D's", vocabulary_of([("Maître D'", "Maître D's")]))
}

test "a closing apostrophe may be an entity" {
  vocabulary = vocabulary_of([("maître d'", "maître d's"), ("baker's", "bakers'")])
  for (one, many) in [
    ("maître d&#39;", "maître d&#39;s"),
    ("<b><i>maître d&#39;</i></b>", "<b><i>maître d&#39;s</i></b>"),
    ("baker&apos;s", "bakers&apos;"),
    (`{maître<br>d&#39;}`, `{maître<br>d&#39;}`),
  ] {
    expect agree(`{count} ` + one, 3, vocabulary).text == "3 {many}"
    expect agree(`{count} ` + many, 1, vocabulary).text == "1 {one}"
  }
}

// With so few words, entries often share a form, or all of one but its marks.
table Stem | text: Str {
  letter   | "d"
  plural   | "ds"
  owner    | "d's"
  initials | "a.b"
  of       | "of"
}

table Mark | text: Str {
  nothing  | ""
  dot      | "."
  straight | "'"
  curly    | "’"
}

data Word { stem: Stem, mark: Mark }

fn Word.text(self) -> Text { @stem.text + @mark.text }

// `closing` comes after the word that differs, in both forms.
data Entry { before: Word?, one: Word, many: Word, closing: Mark, after: Word? }

fn Entry.with_head(self, head: Word) -> Text {
  before = if @before is some(word) { "{word.text()} " } else { "" }
  after = if @after is some(word) { " {word.text()}" } else { "" }
  before + head.text() + @closing.text + after
}

test "each form of the latest entry gives the other, whatever its marks" (entries: List<Entry>) {
  var vocabulary = Vocabulary.new()
  for entry in entries {
    (one, many) = (entry.with_head(entry.one), entry.with_head(entry.many))
    vocabulary.add(one, many)
    expect (one, plural(one, vocabulary).text) == (one, many)
    expect (many, singular(many, vocabulary).text) == (many, one)
  }
}
