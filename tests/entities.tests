// Messages that have HTML entities. The first tests have their answers written out, and the rest
// compare a message with a slow model.
import plurals { Change, Vocabulary, agree }
import ./any_message { Scrap, expect_sound, scraps }
import ./message_model { Piece, spelled }
import ./tags { Markup, expect_tags_kept, with_markup }

test "an entity for a no-break space is read as one" {
  expect agree(`{count} file&nbsp;was deleted`, 3).text == "3 files&nbsp;were deleted"
  expect agree(`<b>{count}</b>&nbsp;GB`, 3).text == "<b>3</b>&nbsp;GB"
  expect agree(`{count} file,&#160;it is said`, 3).text == "3 files,&#160;it is said"
  expect agree(`{count} file&nbsp;/var/log`, 1).changes.size == 1
}

test "an entity for an apostrophe is read as one" {
  expect agree(`{count} file hasn&#39;t synced`, 3).text == "3 files haven&#39;t synced"
  expect agree(`{count} files aren&rsquo;t here`, 1).text == "1 file isn&rsquo;t here"
  expect agree(`{count} o&apos;clock`, 3).text == "3 o&apos;clocks"
}

test "a word stays as it is if its change would drop an entity" {
  expect agree(`{count} CD&#39;s`, 1).text == "1 CD&#39;s"
  expect agree(`{count} CD&#x27;s were sold`, 1).text == "1 CD&#x27;s was sold"
}

test "any other entity is no word and no stop" {
  expect agree(`{count} file&hellip;`, 3).text == "3 files&hellip;"
  expect agree(`{count} new message &rarr;`, 3).text == "3 new messages &rarr;"
  expect agree(`{count} files &amp; folders`, 3).text == "3 files &amp; folders"
  expect agree(`{count} file &#10003; was checked`, 3).text == "3 files &#10003; were checked"
}

test "an ampersand that starts no entity is ordinary text" {
  expect agree(`{count} R&D lab`, 3).text == "3 R&D labs"
  for text in ["&;", "&#;", "&##1;", "& a;", "&é;", "&a b;"] {
    expect agree(`{count} file in box ` + "{text} it was", 3).text == "3 files in box {text} it was"
  }
}

test "a change starts at a byte of the message with its entities, and has none in it" {
  expect agree(`&laquo;{count}&nbsp;<b>city</b> isn&#39;t`, 2).changes == [
    Change { at: 7, old_text: `{count}`, new_text: "2", reason: :count },
    Change { at: 23, old_text: "city", new_text: "cities", reason: :noun(:suffix("y", "ies")) },
    Change { at: 32, old_text: "isn", new_text: "aren", reason: :verb },
  ]
}

test "a word changes on both sides of an entity" {
  var vocabulary = Vocabulary.new()
  vocabulary.add("l'a'b'c", "les'aa'b'cs")
  expect agree(`{count} l&#39;a'b&apos;c`, 3, vocabulary).text == "3 les&#39;aa'b&apos;cs"
  expect agree(`{count} les'aa&#39;b'cs`, 1, vocabulary).text == "1 l'a&#39;b'c"
}

test "a placeholder with an entity in it is kept" {
  expect agree(`{count} {big&nbsp;item} was sold`, 3).text == `3 {big&nbsp;item} were sold`
}

test "an entity that a tag splits is read as it is without the tag" {
  expect agree(`{count} file&hel<b>lip;`, 3).text == "3 files&hel<b>lip;"
}

test "a phrase has no entities" {
  expect plurals.plural("file&hellip;").text == "file&hellips;"
}

// A slow model of entities. It returns the text that's read, and the entities in order.
fn without_entities(message: Str) -> (Text, List<Text>) {
  var seen = "", found = List<Text>()
  for at, part in message.split('&').list() {
    (inside, after) = part.cut(';')
    name = inside.trim_prefix("#")
    is_name = not name.is_empty() and name.bytes.all(byte => byte.is_letter() or byte.is_digit())
    if at > 0 and is_name and after is some(rest) {
      found.push("&{inside};")
      seen += match inside {
        "nbsp" | "#160" => "\u{a0}"
        "#39" | "#x27" | "apos" => "'"
        "rsquo" => "’"
        else => "→"
      }

      seen += rest
    } else {
      seen += if at > 0 { "&{part}" } else { "{part}" }
    }
  }

  (seen, found)
}

const entities: List<Text> =
  "&nbsp; &#160; &#39; &#x27; &apos; &rsquo; &amp; &is; &#10003; &NBSP; &#039; &7;".words()
    .map(entity => "{entity}")

type Entity = Int where 0 <= it < 12

expect entities.size == 12

// Puts each entity before one of the parts, or after the last.
fn with_entities(take parts: List<Text>, added: [(u8, Entity)]) -> List<Text> {
  for (at, entity) in added { parts.insert(Int(at) % (parts.size + 1), entities[entity]) }
  parts
}

fn apostrophes(text: Str) -> Int { text.count("'") + text.count("’") }

fn expect_as_without_entities(message: Str) {
  (seen, written) = without_entities(message)
  for count in [1, 2000] {
    expect_sound(message, count, Vocabulary.new())
    (answer, kept) = without_entities(agree(message, count).text)
    expect (message, kept) == (message, written)

    // These messages have no apostrophe but their entities', so a change that drops one isn't made.
    var wanted = seen
    for change in reverse agree(seen, count).changes {
      if apostrophes(change.new_text) < apostrophes(change.old_text) { continue }
      wanted = wanted[..change.at] + change.new_text + wanted[change.at + change.old_text.size..]
    }

    expect (message, answer) == (message, wanted)
  }
}

test "any message with entities keeps them, and changes as it does with what they stand for" (
  pieces: List<Piece>,
  added: List<(u8, Entity)>,
) {
  parts =
    spelled(pieces).replace(`{count}`, "#").char_list().map(c => "{c}".replace("#", `{count}`))
  for opening in ["", `{count} `] {
    expect_as_without_entities(opening + with_entities(parts, added).join(""))
  }
}

test "any entity, put anywhere in a message, is read as what it stands for" {
  frame = each("This # mouse is", "An axis hasnt", "There are # CDs", "# kg is", "# box weve has")
  parts = frame.char_list().map(c => "{c}".replace("#", `{count}`))
  for at in 0..=parts.size {
    for entity in 0..entities.size {
      expect_as_without_entities(with_entities(parts, [(u8(at), entity)]).join(""))
    }
  }
}

test "any mix of awkward words and tags keeps its entities" (
  parts: List<Scrap>,
  added: List<(u8, Entity)>,
  markup: List<(u8, Markup)>,
) {
  message = with_markup(with_entities(parts.map(part => scraps[part]), added), markup)
  for count in [1, 1000] {
    expect_tags_kept(message, count)
    expect without_entities(agree(message, count).text).1 == without_entities(message).1
  }
}

test "there's no limit on entities" {
  (word, ending) = ("a&#39;".repeat(10_000), "&nbsp;and isn&apos;t".repeat(10_000))
  unclosed = " &a".repeat(10_000)
  expect agree(`{count} ` + "{word}x is{ending}{unclosed}", 2).text
    == "2 {word}xes are{ending.replace("is", "are")}{unclosed}"
}
