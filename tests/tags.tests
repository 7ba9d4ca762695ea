// Messages that have HTML tags. The first tests have their answers written out, and the rest
// compare a message with a slow model.
import plurals { Change, Vocabulary, agree }
import unicode
import ./any_message { Scrap, expect_sound, scraps }
import ./message_model { Piece, spelled }

test "tags stay around the count or the noun" {
  expect agree(`<strong>{count} file</strong>`, 3).text == "<strong>3 files</strong>"
  expect agree(`<b>{count}</b> file was deleted`, 1200).text == "<b>1,200</b> files were deleted"
  expect agree(`{count} <em>children</em> have replied`, 1).text == "1 <em>child</em> has replied"
  expect agree(`<a href='/this/file?is=new'>{count} file</a> was deleted`, 3).text
    == "<a href='/this/file?is=new'>3 files</a> were deleted"
}

test "the other words agree across tags" {
  expect agree(`There is <b>only {count}</b> seat left`, 4).text
    == "There are <b>only 4</b> seats left"
  expect agree(`Delete this <link>{count} task</link> that <i>is</i> late?`, 2).text
    == "Delete these <link>2 tasks</link> that <i>are</i> late?"
}

test "a measure and an uncountable noun are seen through tags" {
  expect agree(`Took <b>{count}</b> ms`, 1).text == "Took <b>1</b> ms"
  expect agree(`<b>{count}</b>% complete`, 50).text == "<b>50</b>% complete"
  expect agree(`$<b>{count}</b> was charged`, 50).text == "$<b>50</b> was charged"
  expect agree(`{count} <i>advice</i> was given`, 2).text == "2 <i>advice</i> was given"
}

test "a stop is seen through a tag, and a line break's tag is one" {
  expect agree(`{count} file<BR/>Your trash is full`, 3).text == "3 files<BR/>Your trash is full"
  expect agree(`<h2>Trash</h2><p>{count} file was deleted</p>`, 3).text
    == "<h2>Trash</h2><p>3 files were deleted</p>"
  expect agree(`<b>Note:</b> {count} file was moved`, 3).text == "<b>Note:</b> 3 files were moved"
}

test "a message with no count starts after its opening tags" {
  expect agree("<p>An error has occurred</p>", 3).text == "<p>3 errors have occurred</p>"
  expect agree("<div>\n <b><p>That is ready", 3).text == "<div>\n <b><p>Those are ready"
  expect agree("<hr>", 3).text == "<hr>"
}

test "a count inside a tag is filled in, and has no other effect" {
  expect agree(`<span title='{count} item'>{count} reply</span> is new`, 2).text
    == "<span title='2 item'>2 replies</span> are new"
  expect agree(`<p style='width:{count}%'>An error</p x={count}{count}>`, 1000).text
    == "<p style='width:1,000%'>1,000 errors</p x=1,0001,000>"
}

test "an angle bracket that's in no tag is ordinary text" {
  expect agree(`{count} file is < 5 MB and is > 1 MB`, 2).text
    == "2 files are < 5 MB and are > 1 MB"
  expect agree(`<{count} minute left>`, 5).text == "<5 minutes left>"
  expect agree(`{count} <<b>file>`, 5).text == "5 <<b>files>"
}

test "a change starts at a byte of the message with its tags" {
  expect agree(`<b>This</b> {count} <a id={count}>city</a> is`, 2).changes == [
    Change { at: 3, old_text: "This", new_text: "These", reason: :determiner },
    Change { at: 12, old_text: `{count}`, new_text: "2", reason: :count },
    Change { at: 26, old_text: `{count}`, new_text: "2", reason: :count },
    Change { at: 34, old_text: "city", new_text: "cities", reason: :noun(:suffix("y", "ies")) },
    Change { at: 43, old_text: "is", new_text: "are", reason: :verb },
  ]
}

test "a placeholder is kept, whether it's one with its tags or without them" {
  for kept in [`<b>{item}</b>`, `{<a id=x>item</a>}`, `{big<br>item}`, `<a id={>item}`] {
    expect agree(`{count} ` + "{kept} was sold", 3).text == "3 {kept} were sold"
  }

  expect agree(`{<b>count</b>} file was sold`, 3).text == `{<b>count</b>} files were sold`
}

test "a word changes around the tags inside it" {
  for (one, many) in [
    ("<b>f</b>ile", "<b>f</b>iles"),
    ("<b>bu</b>s", "<b>bu</b>ses"),
    ("cit<b>y</b>", "cit<b>ies</b>"),
    ("m<b>a</b><i>n</i>", "m<b>e</b><i>n</i>"),
    ("<b>passer</b>by", "<b>passers</b>by"),
    ("Search<wbr>In<wbr>dex", "Search<wbr>In<wbr>dices"),
    ("box <b>i</b>s", "boxes <b>a</b>re"),
    ("box is<b>n’t</b>", "boxes are<b>n’t</b>"),
  ] {
    expect agree(`{count} ` + one, 3).text == "3 {many}"
    expect agree(`{count} ` + many, 1).text == "1 {one}"
  }
}

test "tags stay when the letters between them go" {
  expect agree(`{count} file<b>s</b>`, 1).text == "1 file<b></b>"
  expect agree(`{count} <b>childr</b>e<i>n</i>`, 1).text == "1 <b>child</b><i></i>"
}

test "each part of a split word that differs has its own change" {
  expect agree("<b>A</b>n <b>m</b>an <b>i</b>s", 1200).changes == [
    Change { at: 3, old_text: "A", new_text: "1,200", reason: :count },
    Change { at: 8, old_text: "n", new_text: "", reason: :count },
    Change { at: 18, old_text: "an", new_text: "en", reason: :noun(plurals.plural("man").rule) },
    Change { at: 24, old_text: "i", new_text: "a", reason: :verb },
    Change { at: 29, old_text: "s", new_text: "re", reason: :verb },
  ]
}

test "a tag never lands inside a character" {
  var vocabulary = Vocabulary.new()
  vocabulary.add("neko", "猫たち")
  expect agree(`{count} n<b>ek</b>o`, 3, vocabulary).text == "3 <b>猫</b>たち"
}

test "a placeholder keeps all of a split word or none of it" {
  expect agree(`{count} box i<a id={url}>s`, 3).text == `3 boxes a<a id={url}>re`
  expect agree(`{count} box i<a id={>s}`, 3).text == `3 boxes i<a id={>s}`
}

test "an unlisted tag is read as the limits say" {
  expect agree(`<th>{count} file</th><th>Size</th>`, 3).text == "<th>3 file</th><th>Sizes</th>"
}

// This is bad English. README.md gives it as a limit.
test "a hyphen straight after an opening tag is read as the limits say" {
  expect agree("-On call engineer was paged", 3).text == "-On call engineers were paged"
  expect agree("<li>-On call engineer was paged", 3).text == "<li>-On call engineer were paged"
  expect agree("<li>On-call engineer was paged", 3).text == "<li>On-call engineers were paged"
}

test "a phrase has no tags" {
  expect plurals.plural("<em>file</em>").text == "<em>file</ems>"
}

// A slow model of tags. It returns the text that a reader sees, and the tags that were taken out.
pub fn without_tags(message: Str) -> (Text, List<Text>) {
  var seen = "", tags = List<Text>()
  for at, part in message.split('<').list() {
    (inside, after) = part.cut('>')
    name = inside.trim_prefix("/").lower_ascii()
    if at > 0 and name.get(0) is some('a'..='z') and after is some(rest) {
      tags.push("<{inside}>")
      is_break = "br p div li td h1 h2 h3 h4 h5 h6".words().any(listed => has_name(name, listed))
      if is_break and not seen.is_blank() { seen += "\n" }
      seen += rest
    } else {
      seen += if at > 0 { "<{part}" } else { "{part}" }
    }
  }

  (seen, tags)
}

fn has_name(inside: Str, name: Str) -> Bool {
  rest = inside.strip_prefix(name) else return false
  not (rest.char_list().first() is some(c) and (unicode.is_letter(c) or unicode.is_digit(c)))
}

pub fn expect_tags_kept(message: Str, count: Int) {
  filled = without_tags(message).1.map(tag => tag.replace(`{count}`, count.with_commas()))
  expect (message, without_tags(agree(message, count).text).1) == (message, filled)
  expect_sound(message, count, Vocabulary.new())
}

// Another sign stands for each "<" that's left, or "<<b>i>" would gain a tag by losing one.
fn as_plain_text(message: Str) -> Text { without_tags(message).0.replace("<", "≤") }

fn expect_as_without_tags(message: Str) {
  for count in [1, 2000] {
    expect_tags_kept(message, count)
    expect (message, as_plain_text(agree(message, count).text))
      == (message, agree(as_plain_text(message), count).text)
  }
}

pub table Markup | text: Str {
  bold           | "<b>"
  end_bold       | "</b>"
  link           | `<a title='This {count} box, (is' href={url}>`
  line_break     | "<BR/>"
  paragraph      | "</p>"
  less           | "<"
  greater        | ">"
}

// Puts each piece of markup before one of the parts, or after the last.
pub fn with_markup(take parts: List<Text>, markup: [(u8, Markup)]) -> Text {
  for (at, item) in markup { parts.insert(Int(at) % (parts.size + 1), item.text) }
  parts.join("")
}

test "any message with tags changes as it does without them" (
  pieces: List<Piece>,
  markup: List<(u8, Markup)>,
) {
  // A tag may go anywhere but inside a "{count}".
  letters = spelled(pieces).replace(`{count}`, "#").char_list()
  parts = letters.map(c => "{c}".replace("#", `{count}`))
  for opening in ["", `{count} `] { expect_as_without_tags(opening + with_markup(parts, markup)) }
}

test "any two tags, put anywhere in a message, leave it to change as it does without them" {
  frame = each(
    "This # mouse is",
    "An axis hasn’t",
    "There are # PassersBy",
    " $# was",
    "# kg is",
    "#&nbsp;ox isn&apos;t",
  )

  parts = frame.char_list().map(c => "{c}".replace("#", `{count}`))
  for first in 0..=parts.size {
    for second in 0..=parts.size + 1 {
      for item in Markup.all {
        expect_as_without_tags(with_markup(parts, [(u8(first), :bold), (u8(second), item)]))
      }
    }
  }
}

test "any mix of awkward words keeps its tags" (parts: List<Scrap>, markup: List<(u8, Markup)>) {
  message = with_markup(parts.map(part => scraps[part]), markup)
  for count in [1, -1, 1000] { expect_tags_kept(message, count) }
}

test "there's no limit on tags" {
  (word, ending) = ("<b>a</b>".repeat(10_000), ` and <a id={count}>is`.repeat(10_000))
  unclosed = " <a".repeat(10_000)
  expect agree(`{count} ` + "{word}x is{ending}{unclosed}", 2).text
    == "2 {word}xes are{ending.replace("is", "are").replace(`{count}`, "2")}{unclosed}"
}
