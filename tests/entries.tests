// Compares a vocabulary with a plain list of its entries. This covers what the proofs leave out:
// the order of the later singulars, capitals beyond ASCII, and which entries are acronyms.
import plurals { Vocabulary, plural, singular, singulars }
import unicode

// With so few words, entries often share a form. None is a built-in exception or a description.
table Sample | small: Str | title: Str | upper: Str {
  cow        | "cow"      | "Cow"      | "COW"
  kine       | "kine"     | "Kine"     | "KINE"
  accented   | "élan"     | "Élan"     | "ÉLAN"
  cyrillic   | "дом"      | "Дом"      | "ДОМ"
}

type Style = small | title | upper

table Gap    | spelling: Str {
  space      | " "
  hyphen     | "-"
  underscore | "_"
  slash      | " / "
}

data Writing { style: Style, gap: Gap }

fn Writing.of(self, words: [Sample]) -> Text {
  words
    .map(word => match @style {
      :small => word.small
      :title => word.title
      :upper => word.upper
    })
    .join(@gap.spelling)
}

data Entry { before: Sample?, one: Sample, many: Sample, after: Sample?, writing: Writing }

fn Entry.around(self, head: Sample) -> List<Sample> {
  var words = List<Sample>()
  if @before is some(word) { words.push(word) }
  words.push(head)
  if @after is some(word) { words.push(word) }
  words
}

data Forms { one: List<Sample>, many: List<Sample> }

// Returns where the longest entry that ends the phrase starts. The last word is always the head.
fn entry_start(model: [Forms], phrase: [Sample]) -> Int? {
  for start in 0..phrase.size {
    if model.any(forms => forms.one == phrase[start..] or forms.many == phrase[start..]) {
      return start
    }
  }

  none
}

fn expect_as_model(model: [Forms], vocabulary: Vocabulary, phrase: [Sample], writing: Writing) {
  given = writing.of(phrase)
  start = entry_start(model, phrase) else {
    expect plural(given, vocabulary) == plural(given)
    expect singulars(given, vocabulary) == singulars(given)
    return
  }

  var many = given, ones = List<Text>()
  for forms in model {
    if forms.one == phrase[start..] { many = writing.of(phrase[..start] + forms.many) }
  }

  for forms in reverse model {
    if forms.many == phrase[start..] { ones.push_unique(writing.of(phrase[..start] + forms.one)) }
  }

  if ones.is_empty() { ones.push(given) }
  expect plural(given, vocabulary).text == many
  expect singulars(given, vocabulary).map(answer => answer.text) == ones
  expect plural(given, vocabulary).rule is :user_entry
}

type Entries = List<Entry> where it.size <= 12

test "a vocabulary agrees with a plain list" (entries: Entries, writing: Writing, first: Sample) {
  var vocabulary = Vocabulary.new(), model = List<Forms>()
  for entry in entries {
    forms = Forms { one: entry.around(entry.one), many: entry.around(entry.many) }
    vocabulary.add(entry.writing.of(forms.one), entry.writing.of(forms.many))
    model.push(forms)
  }

  for forms in model {
    for phrase in [forms.one, forms.many, [first] + forms.one, forms.many + [first]] {
      expect_as_model(model, vocabulary, phrase, writing)
    }
  }
}

// An entry for part of `around_head`, which has this many words on each side of the head.
data Overlap { before: Reach, after: Reach, is_uncountable: Bool }

type Reach = Int where 0 <= it <= 2

const around_head: List<Text> = ["big", "red", "cow", "of", "wood"]

fn Overlap.with_head(self, head: Str) -> Text {
  var words = copy around_head
  words[2] = head
  words[2 - @before..3 + @after].join(" ")
}

test "of the entries around a head, the longest wins and then the latest" (entries: List<Overlap>) {
  var vocabulary = Vocabulary.new(), longest = 0, head = "cows"
  for at, entry in entries {
    many = if entry.is_uncountable { "cow" } else { "kine{at}" }
    vocabulary.add(entry.with_head("cow"), entry.with_head(many))
    if entry.before + entry.after >= longest {
      longest = entry.before + entry.after
      head = many
    }

    expect plural("big red cow of wood", vocabulary).text == "big red {head} of wood"
    expect singular("big red {head} of wood", vocabulary).text == "big red cow of wood"
  }
}

test "many singulars of one plural are offered latest first" {
  (before, after) = each(("", ""), ("big ", ""), ("", " box"))
  var vocabulary = Vocabulary.new()
  for one in ["aa", "bb", "cc", "dd", "bb"] {
    vocabulary.add("{before}{one}{after}", "{before}zz{after}")
  }

  expect singulars("{before}zz{after}", vocabulary).map(answer => answer.text)
    == ["bb", "dd", "cc", "aa"].map(one => "{before}{one}{after}")
}

test "only an entry in capitals that adds a small ending is an acronym" {
  (one, many, answer) = each(
    ("ÉTA", "ÉTAs", "ÉTAs"),
    ("ÉTA", "ÉTAS", "ÉTAS"),
    ("Éta", "Étas", "ÉTAS"),
    ("ÉTA", "étas", "ÉTAS"),
  )

  var vocabulary = Vocabulary.new()
  vocabulary.add(one, many)
  vocabulary.add("NASA", "NASAs")
  vocabulary.add("cow", "cows")
  expect plural("ÉTA", vocabulary).text == answer and singular(answer, vocabulary).text == "ÉTA"
  expect plural("COW", vocabulary).text == "COWS"
}

data Name { first: Sample, second: Sample, rest: List<(Sample, Bool)> }

// A later part may be an acronym.
fn Name.spelled(self, is_capitalized: Bool) -> Text {
  rest = @rest.map(((part, is_acronym)) => if is_acronym { part.upper } else { part.title })
  "{if is_capitalized { @first.title } else { @first.small }}{@second.title}{rest.join("")}"
}

test "any name in camel case gives the other as it was entered, but for its first letter" (
  one: Name,
  many: Name,
  entered: (Bool, Bool),
) {
  if unicode.lower(one.spelled(false)) == unicode.lower(many.spelled(false)) { return }
  for (before, after) in [("", ""), ("big ", ""), ("", " box")] {
    var vocabulary = Vocabulary.new()
    vocabulary.add(
      before + one.spelled(entered.0) + after,
      before + many.spelled(entered.1) + after,
    )
    for is_capitalized in [true, false] {
      (first, second) = (
        before + one.spelled(is_capitalized) + after,
        before + many.spelled(is_capitalized) + after,
      )
      for given in [first, second] {
        expect plural(given, vocabulary).text == second
        expect singular(given, vocabulary).text == first
      }
    }
  }
}
