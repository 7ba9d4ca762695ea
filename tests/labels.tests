// Labels that are built around a known noun, so that the right answer doesn't come from the code.
// For the same reason, the words are written out here and not read from the package's lists.
import plurals { Vocabulary, plural, singular, singulars }
import ./helpers { expect_phrases }

table Noun | one: Str           | many: Str {
  regular  | "item"             | "items"
  in_y     | "category"         | "categories"
  listed   | "person"           | "people"
  in_law   | "mother-in-law"    | "mothers-in-law"
  general  | "attorney general" | "attorneys general"
  age      | "five-year-old"    | "five-year-olds"
  passerby | "passerby"         | "passersby"
  day_off  | "day off"          | "days off"
  being    | "human being"      | "human beings"
}

table Opening | spelling: Str {
  nothing     | ""
  article     | "the "
  state       | "open "
  particle    | "signed in "
  joined      | "added or removed "
}

table Closing | spelling: Str {
  nothing     | ""
  preposition | " in a queue"
  brackets    | " (optional)"
  stop        | "."
}

type Style = lower | upper | snake | constant

data Frame { opening: Opening, closing: Closing, style: Style }

fn Frame.around(self, middle: Str) -> Text {
  label = "{@opening.spelling}{middle}{@closing.spelling}"
  match @style {
    :lower => label
    :upper => label.upper_ascii()
    :snake => label.replace(" ", "_")
    :constant => label.replace(" ", "_").upper_ascii()
  }
}

test "each noun changes in any label, and one in front of it doesn't" (frame: Frame, other: Noun) {
  for noun in Noun.all {
    for before in ["", "{other.one} "] {
      expect_phrases(frame.around(before + noun.one), frame.around(before + noun.many))
    }
  }
}

const states = """
  left open online offline active inactive unread running failing passing waiting going attending
  won late old away today yesterday
  """

const with_particles: List<Text> = ["signed", "checked", "paid"].flat_map(participle => {
  ["in", "out", "up", "down", "on", "off"].map(particle => "{participle} {particle}")
})

const descriptions = "{states} changed pending".words().map(word => "{word}") + with_particles

type Description = Int where 0 <= it < 39

expect descriptions.size == 39

table Link    | spelling: Str {
  space       | " "
  both        | " and "
  either      | " or "
  adverb      | " still "
  with_adverb | " and not "
}

test "the noun changes, whatever descriptions follow it" (
  frame: Frame,
  noun: Noun,
  first: Description,
  others: List<(Link, Description)>,
) {
  var ending = " {descriptions[first]}"
  for (link, other) in others { ending += link.spelling + descriptions[other] }
  expect_phrases(frame.around(noun.one + ending), frame.around(noun.many + ending))
}

test "the noun changes before any two descriptions" {
  for first in descriptions {
    for second in descriptions {
      for link in [" ", " and ", " or "] {
        expect_phrases("user {first}{link}{second}", "users {first}{link}{second}")
      }
    }
  }
}

test "a joining word isn't the head, whatever it joins" (
  noun: Noun,
  description: Description,
  others: List<(Link, Description)>,
  first: Preposition,
  second: Preposition,
  closing: Closing,
) {
  and_or = each("and", "or")

  // A description and a preposition both describe the noun before them.
  ending = " {descriptions[description]} {and_or} {first.name} a list{closing.spelling}"
  expect_phrases(noun.one + ending, noun.many + ending)

  // Two prepositions that open a phrase describe the noun after them.
  for article in ["", "the "] {
    opening = "{article}{first.name} {and_or} {second.name} "
    expect_phrases(opening + noun.one + closing.spelling, opening + noun.many + closing.spelling)
  }

  // With no noun to describe, the head is one of the words after the joining word.
  for next in ["found", "not found", descriptions[description][..]] {
    var phrase = "lost {and_or} {next}"
    for (link, other) in others { phrase += link.spelling + descriptions[other] }
    answer = plural(phrase + closing.spelling)
    expect answer.head_at > 5 and answer.head is not ("and" | "or")
  }
}

const closing_adverbs = """
  already automatically currently just manually never newly not previously recently successfully yet
  """

test "the noun changes, whatever adverb closes its description" (
  frame: Frame,
  noun: Noun,
  description: Description,
) {
  for adverb in closing_adverbs.words() {
    ending = " {descriptions[description]} {adverb}"
    expect_phrases(frame.around(noun.one + ending), frame.around(noun.many + ending))
  }
}

// None of these is in the package's list, and several end like a noun, as "briefly" and "totally"
// do.
const adverbs_in_ly = "permanently partially monthly temporarily briefly totally only early"

test "the noun changes, whatever adverb in -ly is beside its description" (
  frame: Frame,
  noun: Noun,
  first: Description,
  second: Description,
  link: Link,
) {
  (one, other) = (descriptions[first], descriptions[second])
  for adverb in adverbs_in_ly.words() {
    for ending in [
      " {adverb} {one}",
      " {one} {adverb}",
      " {one} {adverb} already",
      " {one} {adverb}{link.spelling}{other}",
      " {one}{link.spelling}{adverb} {other} {adverb}",
    ] {
      expect_phrases(frame.around(noun.one + ending), frame.around(noun.many + ending))
    }
  }
}

test "any unknown word in -ly is passed over beside a description" (letters: List<Capital>) {
  adverb = "X{letters.map(letter => "{Char(letter)}").join("")}LY"
  expect_phrases("FILE SAVED {adverb}", "FILES SAVED {adverb}")
  expect_phrases("FILE {adverb} SAVED", "FILES {adverb} SAVED")
}

// Expects a word in "ly" to be the head, and to take the usual ending.
fn expect_noun_in_ly(
  before: Str,
  noun: Str,
  after: Str,
  vocabulary: Vocabulary = Vocabulary.new(),
) {
  expect_phrases(before + noun + after, "{before}{noun.trim_suffix("y")}ies{after}", vocabulary)
}

const nouns_in_ly = """
  ally anomaly assembly autoreply belly bully butterfly disassembly doily dolly dragonfly duopoly
  family firefly fly folly gadfly grizzly gully hillbilly holly homily horsefly housefly jelly lily
  lolly mayfly monopoly oligopoly orderly oversupply panoply ply rally reassembly reply resupply
  stepfamily subassembly subfamily superfamily supply tally telly underbelly
  userReply hostFamily
  """

test "a known noun in -ly is the head beside any description" (description: Description) {
  for noun in nouns_in_ly.words() {
    expect_noun_in_ly("customer submitted ", noun, "")
    expect_noun_in_ly("new ", noun, " {descriptions[description]}")
    expect_noun_in_ly("new ", noun, " {descriptions[description]} briefly")
  }
}

test "a word in -ly is the head if it's joined by a hyphen or entered" (description: Description) {
  after = " {descriptions[description]}"
  expect_noun_in_ly("local-", "weekly", after)
  expect_noun_in_ly("user added-", "weekly", "")

  for entry in ["fill", "young fill"] {
    var vocabulary = Vocabulary.new()
    vocabulary.add("{entry}y", "{entry}ies")
    expect_noun_in_ly("a young ", "filly", after, vocabulary)
  }

  var vocabulary = Vocabulary.new()
  vocabulary.add("filly", "fillies")
  expect_noun_in_ly("young ", "prizeFilly", after, vocabulary)
}

test "a word in -ly is the head if no noun comes before it" (description: Description) {
  for before in ["", "the ", "newly published ", "the recently closed ", "new or used "] {
    expect_noun_in_ly(before, "weekly", "")
    expect_noun_in_ly(before, "weekly", " {descriptions[description]}")
  }

  expect_noun_in_ly("printed ", "weekly", "")
  expect_phrases("forget-me-not watered daily", "forget-me-nots watered daily")
}

test "a word in -ly is the head if no description is straight beside it" {
  for after in [" (closed)", " [a] closed", " not for sale", " recently closed", " for sale"] {
    expect_noun_in_ly("local ", "weekly", after)
  }

  for before in ["local (used) ", "student's first ", "user added local "] {
    expect_noun_in_ly(before, "weekly", "")
  }

  // A word that an entry includes is a noun, and so it isn't a description.
  entry = each("pending", "club pending")
  var vocabulary = Vocabulary.new()
  vocabulary.add(entry, "{entry}s")
  expect_noun_in_ly("club pending ", "weekly", "", vocabulary)
}

test "a note in brackets doesn't make a description of the noun before it" {
  note = each("", " (new)", " [a] (b c)")
  for noun in ["alien being", "winged being", "world first", "shoe last", "old abandoned still"] {
    expect_phrases("{noun}{note}", "{noun}s{note}")
  }
}

const adverbs_or_nouns = "being first last still"

test "a label has the same noun before and after its placeholder is filled in" (
  frame: Frame,
  noun: Noun,
  description: Description,
) {
  placeholder = each("\{status}", "\{\{0}}", "$\{user.state}", "(new) \{a b}", "\{items[0]}")
  for adverb in adverbs_or_nouns.words() {
    for filling in [placeholder, descriptions[description][..]] {
      ending = " {adverb} {filling}"
      expect_phrases(frame.around(noun.one + ending), frame.around(noun.many + ending))
      expect_phrases("({noun.one}{ending})", "({noun.many}{ending})")
    }
  }
}

test "a placeholder inside a note, or after an entry, doesn't make an adverb of a noun" {
  for noun in adverbs_or_nouns.words() {
    for note in ["(\{color})", "[in \{color}]", "\{} (color)"] {
      expect_phrases("old film {noun} {note}", "old film {noun}s {note}")
    }

    expect_phrases("\{old film {noun} (color)}", "\{old film {noun}s (color)}")
    for (one, many) in [
      ("{noun}", "{noun}s"),
      ("film {noun}", "film {noun}s"),
      ("{noun} \{color}", "{noun}s \{color}"),
    ] {
      var vocabulary = Vocabulary.new()
      vocabulary.add(one, many)
      expect_phrases("old film {noun} \{color}", "old film {noun}s \{color}", vocabulary)
    }
  }
}

test "a state is the head if it's alone, joined by a hyphen or entered" {
  for state in states.words() {
    expect_phrases(state, "{state}s")
    expect_phrases("user-{state}", "user-{state}s")

    for entry in ["{state}", "daily {state}"] {
      var vocabulary = Vocabulary.new()
      vocabulary.add(entry, "{entry}z")
      expect_phrases("user daily {state}", "user daily {state}z", vocabulary)
    }
  }
}

// These have each part that a word can play in choosing the head.
table Sample | spelling: Str {
  noun       | "end"
  plural     | "Tests"
  face       | "face"
  one        | "one"
  sign       | "sign"
  signed     | "signed"
  state      | "old"
  adverb     | "not"
  article    | "the"
  and_word   | "and"
  of         | "of"
}

type Preposition = to | on | by | of | after | vs

fn spelled(samples: [Sample]) -> Text { samples.map(sample => sample.spelling).join(" ") }

test "a repeated word has the head that it would have with hyphens" (
  before: List<Sample>,
  repeated: Sample,
  preposition: Preposition,
  after: List<Sample>,
  closing: Closing,
) {
  word = repeated.spelling
  three = [word, preposition.name, word.upper_ascii()[..]]
  spaced = plural("{spelled(before)} {three.join(" ")} {spelled(after)}{closing.spelling}")
  hyphenated = plural("{spelled(before)} {three.join("-")} {spelled(after)}{closing.spelling}")
  expect spaced.head_at == hyphenated.head_at and spaced.head_rule == hyphenated.head_rule
}

test "the noun changes after a repeated word" (frame: Frame, noun: Noun, preposition: Preposition) {
  repeat = "step {preposition.name} step"
  expect_phrases(frame.around("{repeat} {noun.one}"), frame.around("{repeat} {noun.many}"))
}

const times: List<Text> = ["tomorrow"] + ["this", "last", "next"].flat_map(which => {
  ["week", "weekend", "month", "quarter", "year"].map(period => "{which} {period}")
})

test "the noun changes before any time, alone or among other descriptions" (
  frame: Frame,
  noun: Noun,
  description: Description,
  link: Link,
) {
  other = descriptions[description]
  for time in times {
    for ending in [
      " {time}",
      " {other}{link.spelling}{time}",
      " {time}{link.spelling}{other}",
      " {time} or {time} already",
      " briefly {time}",
      " {time} only",
    ] {
      expect_phrases(frame.around(noun.one + ending), frame.around(noun.many + ending))
    }
  }
}

test "a time leaves the head where the word today would" (
  before: List<Sample>,
  after: List<Sample>,
  closing: Closing,
) {
  (start, end) = ("item {spelled(before)} ", " {spelled(after)}{closing.spelling}")
  with_today = plural("{start}today{end}")
  for time in times {
    answer = plural(start + time + end)

    // After a determiner it's a noun, so a plain noun of the same size stands in for its last word.
    if before.last() is some(:article) {
      with_noun = plural("{start}{time[..time.size - 1]}x{end}")
      expect answer.head_at == with_noun.head_at and answer.head_rule == with_noun.head_rule
      continue
    }

    expect answer.text.replace(time, "today") == with_today.text
    expect answer.head_rule == with_today.head_rule
  }
}

test "a time is the head if it opens the phrase, or follows a determiner, a possessive or very" {
  before = each("", "the ", "Every ", "student's ", "the new CEO’S ", "my very ", "user Very ")
  for time in times {
    for after in ["", " booked", " of term", " last year"] {
      expect_phrases(before + time + after, "{before}{time}s{after}")
    }
  }
}

test "a time after s' or any determiner is read as one after 's" {
  determiners = "a an the my your his her its our their each every".words()
  for before in determiners.list() + ["students'", "STUDENTS’", "James'"] {
    for time in times {
      for after in ["", " booked", " of term"] {
        expect_phrases("visit paid {before} {time}{after}", "visit paid {before} {time}s{after}")
      }
    }
  }
}

test "a time still describes a noun after any other quote" {
  for time in times {
    expect_phrases("'child' {time}", "'children' {time}")
    expect_phrases("visit '{time}'", "visits '{time}'")
  }
}

test "a time is the head if it has a hyphen, is split by brackets or is entered" {
  for time in times {
    hyphenated = time.replace(" ", "-")
    for phrase in ["visit-{time}", "visit-{hyphenated}"] { expect_phrases(phrase, "{phrase}s") }
    if time == "tomorrow" { continue }
    for phrase in ["visit {hyphenated}", "visit ({time.replace(" ", ") ")}"] {
      expect_phrases(phrase, "{phrase}s")
    }
  }

  for time in times {
    for entry in time.words().map(word => "{word}") + ["visit {time}"] {
      var vocabulary = Vocabulary.new()
      vocabulary.add(entry, "{entry}s")
      expect_phrases("paid visit {time}", "paid visit {time}s", vocabulary)
    }
  }
}

type Capital = u8 where 'A' <= it <= 'Z'

// Expects a word in capitals to differ from how it is alone only if that just adds "S".
fn expect_small_ending(word: Str, before: Str, after: Str) {
  alone = plural(word)
  answer = plural(before + word + after)

  // Some words, such as "OLD", describe the one before them.
  if answer.head != word { return }

  if alone.rule is :suffix(_, _) and alone.text == "{word}S" {
    expect answer.text == "{before}{word}s{after}" and answer.rule is :acronym

    // An uncountable noun is unchanged in any capitals, so "NEWs" is read as "news".
    back = singular(answer.text)
    expect back.text == before + word + after or back.rule is :uncountable
  } else {
    expect answer.text == before + alone.text + after and answer.rule == alone.rule
  }
}

test "capitals beside small letters never just gain an S from a suffix rule" (
  first: Capital,
  second: Capital,
  others: List<Capital>,
) {
  word = ([first, second] + others).map(letter => "{Char(letter)}").join("")
  for (before, after) in [("new ", ""), ("NEW ", " (é)"), ("2 Big-", "."), ("ONE ", " for sale")] {
    expect_small_ending(word, before, after)
  }

  expect plural("{word} (2 BIG)").text == "{plural(word)} (2 BIG)"
}

test "the last part of a name in camel case changes as it would after a space" (
  letters: List<Capital>,
) {
  drawn = "E" + letters.map(letter => "{Char(letter)}").join("") + "F"
  for word in [drawn[..], "CAT", "CATs", "CATS", "CITY", "BOX", "CHILD", "URL", "A", "Index"] {
    for start in ["my", "getUser", "XMLfile", "café", "ONE big"] {
      (name, spaced) = (start + word, "{start} {word}")
      for (joined, apart) in [(plural(name), plural(spaced)), (singular(name), singular(spaced))] {
        expect joined.text[start.size..] == apart.text[start.size + 1..]
        expect joined.rule == apart.rule
      }
    }
  }
}

const uncountables = """
  documentation paperwork coursework storage spam overtime freight lumber trash footwear fun pork
  acoustics sunglasses proceeds advice equipment scissors forceps
  """

test "a label whose noun can't be counted never changes" (frame: Frame, description: Description) {
  for noun in uncountables.words() {
    for middle in ["{noun}", "new {noun.upper_ascii()}", "{noun} {descriptions[description]}"] {
      label = frame.around(middle)
      for answer in singulars(label) + [plural(label)] {
        expect answer.text == label and answer.rule is :uncountable
      }
    }
  }
}
