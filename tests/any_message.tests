// Rules that have to hold of any message.
import plurals { Vocabulary, agree, for_count }
import ./message_model { Piece, spelled }
import ./tags { without_tags }

pub fn expect_sound(message: Str, count: Int, vocabulary: Vocabulary) {
  answer = agree(message, count, vocabulary)

  // The changes are made from the last to the first, so that no byte moves before its turn.
  var text = "{message}", next = message.size
  for change in reverse answer.changes {
    end = change.at + change.old_text.size
    expect end <= next and message[change.at..end] == change.old_text
    expect change.old_text != change.new_text
    expect change.old_text == `{count}` or is_in_one_word(change.old_text)

    text = text[..change.at] + change.new_text + text[end..]
    next = change.at
  }

  expect text == answer.text

  filled = answer.changes.filter(change => change.old_text == `{count}`)
  expect filled.size == message.count(`{count}`)
  expect filled.all(change => change.new_text == count.with_commas() and change.reason is :count)

  // Only one noun changes, and it takes several changes only if a tag splits it.
  nouns = answer.changes.filter(change => change.reason is :noun(_))
  for at in 1..nouns.size {
    (seen, tags) = without_tags(message[nouns[at - 1].at..nouns[at].at])
    expect not tags.is_empty() and is_in_one_word(seen)
  }
}

fn is_in_one_word(text: Str) -> Bool {
  not text.char_list().any(c => c.is_space() or c is '-' | '(' | '{' | ',' | '<' | '>')
}

test "any text and any count get a sound answer" (start: Text, end: Text, count: Int) {
  for middle in ["", `{count}`, `This {count} box is `] {
    expect_sound(start + middle + end, count, Vocabulary.new())
  }
}

pub const scraps: List<Text> = (
  `{count}|{count}|{|}|count|(|)| | | |-|.|,|/|'|’|s|A|an|This|that|is|`
    + "HASN’T|there |U.S.|userID|child|of|now|İ|ß|\u{301}|猫|\n"
).split('|').map(scrap => "{scrap}")

pub type Scrap = Int where 0 <= it < 34

expect scraps.size == 34

fn joined(parts: [Scrap]) -> Text { parts.map(part => scraps[part]).join("") }

test "any mix of awkward words and entries gets a sound answer" (
  parts: List<Scrap>,
  noun: (Scrap, Scrap),
  verb: (Scrap, Scrap),
) {
  var vocabulary = Vocabulary.new()
  vocabulary.add(scraps[noun.0], scraps[noun.1]) catch _ {}
  vocabulary.add_verb(scraps[verb.0], scraps[verb.1]) catch _ {}
  for count in [1, -1, 1000] { expect_sound(joined(parts), count, vocabulary) }
}

test "whatever words follow a preposition, it's the noun before it that changes" {
  followers =
    "that which who now long still not July early and then is can May the box".words().list()
  preposition = each("in", "of", "for", "from", "to", "WITH", "until", "out of")
  for first in followers {
    for second in followers {
      for rest in [first, "{first} {second}", "{first}, {second}"] {
        message = `{count} file ` + "{preposition} {rest}"
        nouns = agree(message, 3).changes.filter(change => change.reason is :noun(_))
        expect (message, nouns.map(change => change.new_text)) == (message, ["files"])
      }
    }
  }
}

const closers: List<Text> = ["and", "but", "or", "then", "ALSO", "not", "still", "now", "briefly"]

type Closer = Int where 0 <= it < 9

expect closers.size == 9

test "no mix of joining words and adverbs changes the phrase before it" (mix: List<Closer>) {
  ending = mix.map(closer => " {closers[closer]}").join("")
  for phrase in ["job", "job failed", "Attorney General", "user signed in", "file in that folder"] {
    expect agree(`{count} ` + "{phrase}{ending}", 3).text == "3 {for_count(phrase, 3)}{ending}"
    expect agree(`{count} ` + "{phrase}{ending} or was lost", 3).text
      == "3 {for_count(phrase, 3)}{ending} or were lost"
  }
}

test "an entry is counted, whichever preposition, joining word, adverb, verb or unit it has" {
  parts: List<Text> = ["in", "to", "out of", "and", "then", "now", "July", "can", "kg", "box"]
  for first in parts {
    for last in parts {
      noun = "{first} {last}"
      var vocabulary = Vocabulary.new()
      vocabulary.add(noun, "{noun}z")

      // A word straight after "to" is never a verb.
      gap = if last == "to" { " also " } else { " " }
      expect agree(`{count} ` + "{noun}{gap}is", 3, vocabulary).text == "3 {noun}z{gap}are"
      expect agree(`{count} ` + "{noun}z are", 1, vocabulary).text == "1 {noun} is"
    }
  }
}

// Each way of writing a measure, where a "#" stands for the count.
fn all_measures() -> List<Text> {
  var found: List<Text> = ["$#", "£#", "US€#", "#-day", "#\u{2010}files", "#\u{2011}5"]
  for unit in "% ms s h d mm cm m km mi ft mg g kg oz ml px kB KB MB GB TB".words() {
    for space in ["", " ", "\u{a0}", "\u{202f}"] { found.push("#{space}{unit}") }
  }

  found
}

const measures = all_measures()

test "whatever is around a measure, only the counts change" (
  before: List<Piece>,
  after: List<Piece>,
) {
  start = spelled(before.filter(piece => piece is not :count))
  for measure in measures {
    message = "{start}{measure} {spelled(after)}".replace("#", `{count}`)
    for count in [1, 2000] {
      expect agree(message, count).text == message.replace(`{count}`, count.with_commas())
    }
  }
}

test "long messages have no limit" {
  filler = "big (is) ".repeat(10_000)
  ending = " and is".repeat(10_000) + ` {count}`.repeat(10_000)
  expect agree(`{count} ` + "{filler}box is{ending}", 2).text
    == "2 {filler}boxes are{ending.replace("is", "are").replace(`{count}`, "2")}"
}
