// Rules that have to hold of any message, and a slow model of the rest. The model reads a list of
// pieces and not a text, and shares nothing with the package but `for_count`.
import plurals { Vocabulary, agree, for_count }
import unicode

fn expect_sound(message: Str, count: Int, vocabulary: Vocabulary) {
  answer = agree(message, count, vocabulary)

  // The changes are made from the last to the first, so that no byte moves before its turn.
  var text = "{message}", next = message.size
  for change in reverse answer.changes {
    end = change.at + change.old_text.size
    expect end <= next and message[change.at..end] == change.old_text
    expect change.old_text != change.new_text
    expect change.old_text == `{count}` or is_in_one_word(change.old_text)

    text = text[..change.at] + change.new_text + text[end..]
    next = change.at
  }

  expect text == answer.text

  filled = answer.changes.filter(change => change.old_text == `{count}`)
  expect filled.size == message.count(`{count}`)
  expect filled.all(change => change.new_text == count.with_commas() and change.reason is :count)

  // Only one noun changes, and it takes several changes only if a tag splits it.
  nouns = answer.changes.filter(change => change.reason is :noun(_))
  for at in 1..nouns.size {
    (seen, tags) = without_tags(message[nouns[at - 1].at..nouns[at].at])
    expect not tags.is_empty() and is_in_one_word(seen)
  }
}

fn is_in_one_word(text: Str) -> Bool {
  not text.char_list().any(c => c.is_space() or c is '-' | '(' | '{' | ',' | '<' | '>')
}

test "any text and any count get a sound answer" (start: Text, end: Text, count: Int) {
  for middle in ["", `{count}`, `This {count} box is `] {
    expect_sound(start + middle + end, count, Vocabulary.new())
  }
}

const scraps: List<Text> = (
  `{count}|{count}|{|}|count|(|)| | | |-|.|,|/|'|’|s|A|an|This|that|is|`
    + "HASN’T|there |U.S.|userID|child|of|now|İ|ß|\u{301}|猫|\n"
).split('|').map(scrap => "{scrap}")

type Scrap = Int where 0 <= it < 34

expect scraps.size == 34

fn joined(parts: [Scrap]) -> Text { parts.map(part => scraps[part]).join("") }

test "any mix of awkward words and entries gets a sound answer" (
  parts: List<Scrap>,
  noun: (Scrap, Scrap),
  verb: (Scrap, Scrap),
) {
  var vocabulary = Vocabulary.new()
  vocabulary.add(scraps[noun.0], scraps[noun.1]) catch _ {}
  vocabulary.add_verb(scraps[verb.0], scraps[verb.1]) catch _ {}
  for count in [1, -1, 1000] { expect_sound(joined(parts), count, vocabulary) }
}

test "whatever words follow a preposition, it's the noun before it that changes" {
  followers =
    "that which who now long still not July early and then is can May the box".words().list()
  preposition = each("in", "of", "for", "from", "to", "WITH", "until", "out of")
  for first in followers {
    for second in followers {
      for rest in [first, "{first} {second}", "{first}, {second}"] {
        message = `{count} file ` + "{preposition} {rest}"
        nouns = agree(message, 3).changes.filter(change => change.reason is :noun(_))
        expect (message, nouns.map(change => change.new_text)) == (message, ["files"])
      }
    }
  }
}

const closers: List<Text> = ["and", "but", "or", "then", "ALSO", "not", "still", "now", "briefly"]

type Closer = Int where 0 <= it < 9

expect closers.size == 9

test "no mix of joining words and adverbs changes the phrase before it" (mix: List<Closer>) {
  ending = mix.map(closer => " {closers[closer]}").join("")
  for phrase in ["job", "job failed", "Attorney General", "user signed in", "file in that folder"] {
    expect agree(`{count} ` + "{phrase}{ending}", 3).text == "3 {for_count(phrase, 3)}{ending}"
    expect agree(`{count} ` + "{phrase}{ending} or was lost", 3).text
      == "3 {for_count(phrase, 3)}{ending} or were lost"
  }
}

test "an entry is counted, whichever preposition, joining word, adverb, verb or unit it has" {
  parts: List<Text> = ["in", "to", "out of", "and", "then", "now", "July", "can", "kg", "box"]
  for first in parts {
    for last in parts {
      noun = "{first} {last}"
      var vocabulary = Vocabulary.new()
      vocabulary.add(noun, "{noun}z")

      // A word straight after "to" is never a verb.
      gap = if last == "to" { " also " } else { " " }
      expect agree(`{count} ` + "{noun}{gap}is", 3, vocabulary).text == "3 {noun}z{gap}are"
      expect agree(`{count} ` + "{noun}z are", 1, vocabulary).text == "1 {noun} is"
    }
  }
}

table Piece | one: Str   | many: Str {
  count     | `{count}`  | `{count}`
  file      | "file"     | "file"
  boxes     | "boxes"    | "boxes"
  advice    | "advice"   | "advice"
  unit      | "kg"       | "kg"
  was       | "was"      | "were"
  has       | "has"      | "have"
  can       | "can"      | "can"
  that      | "that"     | "those"
  this      | "this"     | "these"
  who       | "who"      | "who"
  article   | "a"        | "a"
  only      | "only"     | "only"
  there     | "there"    | "there"
  but       | "but"      | "but"
  to        | "to"       | "to"
  check     | "check"    | "check"
  inside    | "in"       | "in"
  more      | "more"     | "more"
  new       | "new"      | "new"
  selected  | "selected" | "selected"
  now       | "now"      | "now"
  of        | "of"       | "of"
  you       | "you"      | "you"
  thank     | "thank"    | "thank"
  because   | "because"  | "because"
  later     | "later"    | "later"
  ahead     | "ahead"    | "ahead"
  address   | "/was/"    | "/was/"
  snake     | "is_box"   | "is_box"
  comma     | ","        | ","
  open      | "("        | "("
  close     | ")"        | ")"
}

fn Piece.is_word(self) -> Bool { self is not (:comma | :open | :close) }

fn spelled(pieces: [Piece]) -> Text { pieces.map(piece => "{piece.one} ").join("") }

// How many brackets are open after these pieces.
fn depth_after(pieces: [Piece]) -> Int {
  var depth = 0
  for piece in pieces {
    if piece is :open { depth += 1 }
    if piece is :close and depth > 0 { depth -= 1 }
  }

  depth
}

fn is_verb(pieces: [Piece], at: Int) -> Bool {
  pieces.get(at) is some(:was | :has | :can)
    and pieces.get(at - 1) is not some(:to)
    and not is_verb(pieces, at - 1)
}

fn follows_preposition(pieces: [Piece], at: Int) -> Bool {
  pieces.get(at) is some(piece)
    and piece.is_word()
    and pieces[..at] is [.., :to | :inside | :of]
    and pieces[..at] is not [.., :check, :inside]
}

fn is_relative(pieces: [Piece], at: Int) -> Bool {
  if follows_preposition(pieces, at) { return false }
  pieces.get(at) is some(:who) or pieces.get(at) is some(:that) and at > 0
}

// Returns true if the phrase that starts at `start` has a word before `at`, and no brackets of its
// own hide that place.
fn may_end_phrase(pieces: [Piece], start: Int, at: Int) -> Bool {
  start <= at
    and pieces[start..at].any(piece => piece.is_word())
    and depth_after(pieces[..at]) == depth_after(pieces[..start])
}

fn is_pronoun(pieces: [Piece], start: Int, at: Int) -> Bool {
  pieces.get(at) is some(:you)
    and may_end_phrase(pieces, start, at)
    and not follows_preposition(pieces, at)
    and pieces[at - 1] is not :thank
}

// The message has to start with a word.
fn model(pieces: [Piece], count: Int) -> Text {
  first_count = pieces.find(:count)
  start = (first_count else -1) + 1
  level = depth_after(pieces[..start])

  // The places from the phrase's start to the stop, less those that brackets hide.
  var seen = List<Int>(), stop = pieces.size
  for at in start..pieces.size {
    if depth_after(pieces[..at]) > level { continue }
    is_because = pieces[at] is :because and may_end_phrase(pieces, start, at)
    if pieces[at] is :comma or pieces[at] is :close and level > 0 or is_because {
      stop = at
      break
    }

    seen.push(at)
  }

  ender = seen.first_where(at => {
    is_verb(pieces, at)
      or is_relative(pieces, at)
      or is_pronoun(pieces, start, at)
      or pieces[at..] is [:ahead, :of, ..] and may_end_phrase(pieces, start, at)
  })

  var end = ender else stop
  if follows_preposition(pieces, end) { end += 1 }
  while end > start and not follows_preposition(pieces, end - 1) {
    last = pieces[end - 1]
    is_later = last is :later | :ahead and may_end_phrase(pieces, start, end - 1)
    if last.is_word() and last is not (:only | :now | :but) and not is_later { break }
    end -= 1
  }

  var out = pieces.map(piece => if piece is :count { count.with_commas() } else { "{piece.one}" })
  if first_count is not none and pieces.get(start) is some(:unit) {
    return out.map(word => word + " ").join("")
  }

  var agreeing = List<Int>()
  phrase = pieces[start..end]
  if phrase.first_where(piece => piece.is_word()) is some(opening)
      and opening is not (:to | :inside | :of) {
    alone = for_count(spelled(phrase), count)
    if alone.rule is :uncountable { return out.map(word => word + " ").join("") }

    index = spelled(phrase)[..alone.head_at].count(" ")
    head = start + index
    is_adverb = pieces[head] is :only and phrase.get(index + 1) is some(:selected)
      or pieces[head] is :only and phrase.get(index - 1) is some(:selected)
    is_particle = pieces[head] is :inside
      and phrase[..index].last_where(piece => piece.is_word()) is some(:selected)
    is_description = pieces[head] is :selected or is_adverb or is_particle
    if pieces[head] is not (:count | :address | :more | :new | :this | :that)
        and not is_description {
      out[head] = alone.text.split(' ').list()[index]
    }

    if is_relative(pieces, head + 1) and is_verb(pieces, head + 2) { agreeing.push(head + 2) }
  }

  pointer = if first_count is some(at) { at - 1 } else { 0 }
  if pieces.get(pointer) is some(:this | :that) { agreeing.push(pointer) }
  if first_count is none and pieces[0] is :article and count != 1 { out[0] = count.with_commas() }

  leading = pieces[(pieces[..start].find_last_where(piece => piece is :comma) else 0)..start]
  is_subject =
    leading.all(piece => piece is :count | :only | :article | :this | :that or not piece.is_word())
  main = seen.first_where(at => {
    is_pronouns =
      is_pronoun(pieces, start, at - 1) and (ender == at - 1 or pieces[at - 2] is :that | :who)
    is_verb(pieces, at) and not is_relative(pieces, at - 1) and not is_pronouns
  })

  if is_subject and main is some(first) {
    agreeing.push(first)
    agreeing += seen.filter(at => at > first and is_verb(pieces, at) and pieces[at - 1] is :but)
  }

  for at in 0..pieces.size {
    if pieces[at..] is [:there, _, :count, ..] | [:there, _, :only, :count, ..] {
      if is_verb(pieces, at + 1) { agreeing.push(at + 1) }
    }
  }

  for at in agreeing {
    out[at] = if count.abs() == 1 { pieces[at].one } else { pieces[at].many }
  }

  out.map(word => word + " ").join("")
}

fn expect_as_model(pieces: [Piece]) {
  for count in [1, 2000] {
    message = spelled(pieces)
    expect (message, agree(message, count).text) == (message, model(pieces, count))
  }
}

test "any message agrees with the model" (before: List<Piece>, after: List<Piece>) {
  for opening in Piece.all.filter(piece => piece.is_word()) {
    expect_as_model([opening] + after)
    expect_as_model([opening] + before + [Piece.count] + after)
  }
}

test "any two pieces, put anywhere in a message that uses each rule, agree with the model" {
  frames: List<List<Piece>> = [
    [:this, :count, :file, :that, :was, :selected, :has, :but, :was],
    [:there, :was, :only, :count, :boxes, :who, :has],
    [:article, :file, :now, :was],
  ]

  frame = frames[each(0..3)]
  for at in 1..=frame.size {
    for first in Piece.all {
      for second in Piece.all { expect_as_model(frame[..at] + [first, second] + frame[at..]) }
    }
  }
}

// Each way of writing a measure, where a "#" stands for the count.
fn all_measures() -> List<Text> {
  var found: List<Text> = ["$#", "£#", "US€#", "#-day", "#\u{2010}files", "#\u{2011}5"]
  for unit in "% ms s h d mm cm m km mi ft mg g kg oz ml px kB KB MB GB TB".words() {
    for space in ["", " ", "\u{a0}", "\u{202f}"] { found.push("#{space}{unit}") }
  }

  found
}

const measures = all_measures()

test "whatever is around a measure, only the counts change" (
  before: List<Piece>,
  after: List<Piece>,
) {
  start = spelled(before.filter(piece => piece is not :count))
  for measure in measures {
    message = "{start}{measure} {spelled(after)}".replace("#", `{count}`)
    for count in [1, 2000] {
      expect agree(message, count).text == message.replace(`{count}`, count.with_commas())
    }
  }
}

test "long messages have no limit" {
  filler = "big (is) ".repeat(10_000)
  ending = " and is".repeat(10_000) + ` {count}`.repeat(10_000)
  expect agree(`{count} ` + "{filler}box is{ending}", 2).text
    == "2 {filler}boxes are{ending.replace("is", "are").replace(`{count}`, "2")}"
}

// A slow model of tags. It returns the text that a reader sees, and the tags that were taken out.
fn without_tags(message: Str) -> (Text, List<Text>) {
  var seen = "", tags = List<Text>()
  for at, part in message.split('<').list() {
    (inside, after) = part.cut('>')
    name = inside.trim_prefix("/").lower_ascii()
    if at > 0 and name.get(0) is some('a'..='z') and after is some(rest) {
      tags.push("<{inside}>")
      is_break = "br p div li td h1 h2 h3 h4 h5 h6".words().any(listed => has_name(name, listed))
      if is_break and not seen.is_blank() { seen += "\n" }
      seen += rest
    } else {
      seen += if at > 0 { "<{part}" } else { "{part}" }
    }
  }

  (seen, tags)
}

fn has_name(inside: Str, name: Str) -> Bool {
  rest = inside.strip_prefix(name) else return false
  not (rest.char_list().first() is some(c) and (unicode.is_letter(c) or unicode.is_digit(c)))
}

fn expect_tags_kept(message: Str, count: Int) {
  filled = without_tags(message).1.map(tag => tag.replace(`{count}`, count.with_commas()))
  expect (message, without_tags(agree(message, count).text).1) == (message, filled)
  expect_sound(message, count, Vocabulary.new())
}

// Another sign stands for each "<" that's left, or "<<b>i>" would gain a tag by losing one.
fn as_plain_text(message: Str) -> Text { without_tags(message).0.replace("<", "≤") }

fn expect_as_without_tags(message: Str) {
  for count in [1, 2000] {
    expect_tags_kept(message, count)
    expect (message, as_plain_text(agree(message, count).text))
      == (message, agree(as_plain_text(message), count).text)
  }
}

table Markup | text: Str {
  bold       | "<b>"
  end_bold   | "</b>"
  link       | `<a title='This {count} box, (is' href={url}>`
  line_break | "<BR/>"
  paragraph  | "</p>"
  less       | "<"
  greater    | ">"
}

// Puts each piece of markup before one of the parts, or after the last.
fn with_markup(take parts: List<Text>, markup: [(u8, Markup)]) -> Text {
  for (at, item) in markup { parts.insert(Int(at) % (parts.size + 1), item.text) }
  parts.join("")
}

test "any message with tags changes as it does without them" (
  pieces: List<Piece>,
  markup: List<(u8, Markup)>,
) {
  // A tag may go anywhere but inside a "{count}".
  letters = spelled(pieces).replace(`{count}`, "#").char_list()
  parts = letters.map(c => "{c}".replace("#", `{count}`))
  for opening in ["", `{count} `] { expect_as_without_tags(opening + with_markup(parts, markup)) }
}

test "any two tags, put anywhere in a message, leave it to change as it does without them" {
  frame = each(
    "This # mouse is",
    "An axis hasn’t",
    "There are # PassersBy",
    " $# was",
    "# kg is",
    "#&nbsp;ox isn&apos;t",
  )

  parts = frame.char_list().map(c => "{c}".replace("#", `{count}`))
  for first in 0..=parts.size {
    for second in 0..=parts.size + 1 {
      for item in Markup.all {
        expect_as_without_tags(with_markup(parts, [(u8(first), :bold), (u8(second), item)]))
      }
    }
  }
}

test "any mix of awkward words keeps its tags" (parts: List<Scrap>, markup: List<(u8, Markup)>) {
  message = with_markup(parts.map(part => scraps[part]), markup)
  for count in [1, -1, 1000] { expect_tags_kept(message, count) }
}

// A slow model of entities. It returns the text that's read, and the entities in order.
fn without_entities(message: Str) -> (Text, List<Text>) {
  var seen = "", found = List<Text>()
  for at, part in message.split('&').list() {
    (inside, after) = part.cut(';')
    name = inside.trim_prefix("#")
    is_name = not name.is_empty() and name.bytes.all(byte => byte.is_letter() or byte.is_digit())
    if at > 0 and is_name and after is some(rest) {
      found.push("&{inside};")
      seen += match inside {
        "nbsp" | "#160" => "\u{a0}"
        "#39" | "#x27" | "apos" => "'"
        "rsquo" => "’"
        else => "→"
      }

      seen += rest
    } else {
      seen += if at > 0 { "&{part}" } else { "{part}" }
    }
  }

  (seen, found)
}

const entities: List<Text> =
  "&nbsp; &#160; &#39; &#x27; &apos; &rsquo; &amp; &is; &#10003; &NBSP; &#039; &7;".words()
    .map(entity => "{entity}")

type Entity = Int where 0 <= it < 12

expect entities.size == 12

// Puts each entity before one of the parts, or after the last.
fn with_entities(take parts: List<Text>, added: [(u8, Entity)]) -> List<Text> {
  for (at, entity) in added { parts.insert(Int(at) % (parts.size + 1), entities[entity]) }
  parts
}

fn apostrophes(text: Str) -> Int { text.count("'") + text.count("’") }

fn expect_as_without_entities(message: Str) {
  (seen, written) = without_entities(message)
  for count in [1, 2000] {
    expect_sound(message, count, Vocabulary.new())
    (answer, kept) = without_entities(agree(message, count).text)
    expect (message, kept) == (message, written)

    // These messages have no apostrophe but their entities', so a change that drops one isn't made.
    var wanted = seen
    for change in reverse agree(seen, count).changes {
      if apostrophes(change.new_text) < apostrophes(change.old_text) { continue }
      wanted = wanted[..change.at] + change.new_text + wanted[change.at + change.old_text.size..]
    }

    expect (message, answer) == (message, wanted)
  }
}

test "any message with entities keeps them, and changes as it does with what they stand for" (
  pieces: List<Piece>,
  added: List<(u8, Entity)>,
) {
  parts =
    spelled(pieces).replace(`{count}`, "#").char_list().map(c => "{c}".replace("#", `{count}`))
  for opening in ["", `{count} `] {
    expect_as_without_entities(opening + with_entities(parts, added).join(""))
  }
}

test "any entity, put anywhere in a message, is read as what it stands for" {
  frame = each("This # mouse is", "An axis hasnt", "There are # CDs", "# kg is", "# box weve has")
  parts = frame.char_list().map(c => "{c}".replace("#", `{count}`))
  for at in 0..=parts.size {
    for entity in 0..entities.size {
      expect_as_without_entities(with_entities(parts, [(u8(at), entity)]).join(""))
    }
  }
}

test "any mix of awkward words and tags keeps its entities" (
  parts: List<Scrap>,
  added: List<(u8, Entity)>,
  markup: List<(u8, Markup)>,
) {
  message = with_markup(with_entities(parts.map(part => scraps[part]), added), markup)
  for count in [1, 1000] {
    expect_tags_kept(message, count)
    expect without_entities(agree(message, count).text).1 == without_entities(message).1
  }
}

test "there's no limit on entities" {
  (word, ending) = ("a&#39;".repeat(10_000), "&nbsp;and isn&apos;t".repeat(10_000))
  unclosed = " &a".repeat(10_000)
  expect agree(`{count} ` + "{word}x is{ending}{unclosed}", 2).text
    == "2 {word}xes are{ending.replace("is", "are")}{unclosed}"
}

test "there's no limit on tags" {
  (word, ending) = ("<b>a</b>".repeat(10_000), ` and <a id={count}>is`.repeat(10_000))
  unclosed = " <a".repeat(10_000)
  expect agree(`{count} ` + "{word}x is{ending}{unclosed}", 2).text
    == "2 {word}xes are{ending.replace("is", "are").replace(`{count}`, "2")}{unclosed}"
}
