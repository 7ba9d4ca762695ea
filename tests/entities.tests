// Messages that have HTML entities.
import plurals { Change, Vocabulary, agree }

test "an entity for a no-break space is read as one" {
  expect agree(`{count} file&nbsp;was deleted`, 3).text == "3 files&nbsp;were deleted"
  expect agree(`<b>{count}</b>&nbsp;GB`, 3).text == "<b>3</b>&nbsp;GB"
  expect agree(`{count} file,&#160;it is said`, 3).text == "3 files,&#160;it is said"
  expect agree(`{count} file&nbsp;/var/log`, 1).changes.size == 1
}

test "an entity for an apostrophe is read as one" {
  expect agree(`{count} file hasn&#39;t synced`, 3).text == "3 files haven&#39;t synced"
  expect agree(`{count} files aren&rsquo;t here`, 1).text == "1 file isn&rsquo;t here"
  expect agree(`{count} o&apos;clock`, 3).text == "3 o&apos;clocks"
}

test "a word stays as it is if its change would drop an entity" {
  expect agree(`{count} CD&#39;s`, 1).text == "1 CD&#39;s"
  expect agree(`{count} CD&#x27;s were sold`, 1).text == "1 CD&#x27;s was sold"
}

test "any other entity is no word and no stop" {
  expect agree(`{count} file&hellip;`, 3).text == "3 files&hellip;"
  expect agree(`{count} new message &rarr;`, 3).text == "3 new messages &rarr;"
  expect agree(`{count} files &amp; folders`, 3).text == "3 files &amp; folders"
  expect agree(`{count} file &#10003; was checked`, 3).text == "3 files &#10003; were checked"
}

test "an ampersand that starts no entity is ordinary text" {
  expect agree(`{count} R&D lab`, 3).text == "3 R&D labs"
  for text in ["&;", "&#;", "&##1;", "& a;", "&é;", "&a b;"] {
    expect agree(`{count} file in box ` + "{text} it was", 3).text == "3 files in box {text} it was"
  }
}

test "a change starts at a byte of the message with its entities, and has none in it" {
  expect agree(`&laquo;{count}&nbsp;<b>city</b> isn&#39;t`, 2).changes == [
    Change { at: 7, old_text: `{count}`, new_text: "2", reason: :count },
    Change { at: 23, old_text: "city", new_text: "cities", reason: :noun(:suffix("y", "ies")) },
    Change { at: 32, old_text: "isn", new_text: "aren", reason: :verb },
  ]
}

test "a word changes on both sides of an entity" {
  var vocabulary = Vocabulary.new()
  vocabulary.add("l'a'b'c", "les'aa'b'cs")
  expect agree(`{count} l&#39;a'b&apos;c`, 3, vocabulary).text == "3 les&#39;aa'b&apos;cs"
  expect agree(`{count} les'aa&#39;b'cs`, 1, vocabulary).text == "1 l'a&#39;b'c"
}

test "a placeholder with an entity in it is kept" {
  expect agree(`{count} {big&nbsp;item} was sold`, 3).text == `3 {big&nbsp;item} were sold`
}

test "an entity that a tag splits is read as it is without the tag" {
  expect agree(`{count} file&hel<b>lip;`, 3).text == "3 files&hel<b>lip;"
}

test "a phrase has no entities" {
  expect plurals.plural("file&hellip;").text == "file&hellips;"
}
