// Messages and phrases in which several kinds of rule meet.
import plurals { agree }
import ./helpers { expect_phrases, vocabulary_of }

test "a determiner, a tag and an entity" {
  message = `This {count} <i>child</i> hasn&rsquo;t replied`
  expect agree(message, -1200).text == "These -1,200 <i>children</i> haven&rsquo;t replied"
  expect agree(message, -1).text == "This -1 <i>child</i> hasn&rsquo;t replied"
  expect agree(message, -1200).changes.map(change => "{change.old_text} at {change.at}")
    == ["This at 0", `{count} at 5`, "child at 16", "hasn at 26"]
}

test "a link, an entity and an address" {
  message = `<a title='{count} new'>{count} reply</a>&nbsp;is waiting for do@example.com`
  expect agree(message, 1200).text
    == "<a title='1,200 new'>1,200 replies</a>&nbsp;are waiting for do@example.com"
  expect agree(message, 1).text == "<a title='1 new'>1 reply</a>&nbsp;is waiting for do@example.com"
}

test "words past the noun, in capitals or behind markup" {
  expect agree(`{count} FILE YOU HAVE SHARED WAS DELETED`, 2).text
    == "2 FILES YOU HAVE SHARED WERE DELETED"
  expect agree(`{count} Commit <b>Ahead</b>&nbsp;Of Main`, 2).text
    == "2 Commits <b>Ahead</b>&nbsp;Of Main"
  expect agree(`{count} file you&#39;ve shared is public`, 2).text
    == "2 files you&#39;ve shared are public"
}

test "entries in a message that has a clause or markup" {
  vocabulary = vocabulary_of([("BodyOfWork", "BodiesOfWork"), ("maître d'", "maître d's")])
  expect agree(`{count} new <b>BodyOfWork</b> you have saved is public`, 2, vocabulary).text
    == "2 new <b>BodiesOfWork</b> you have saved are public"
  expect agree(`{count} maître d&#39; we hired is on duty`, 2, vocabulary).text
    == "2 maître d&#39;s we hired are on duty"
}

test "a conjunction and a pronoun in an address" {
  expect agree(`{count} file at https://example.com/if/you was deleted`, 3).text
    == "3 files at https://example.com/if/you were deleted"
}

test "a curly apostrophe before a time, and in a description" {
  expect_phrases("students’ last year", "students’ last years")
  expect_phrases("failed coup d’état", "failed coups d’état")
}

test "entries with a closing mark, in a longer phrase" {
  vocabulary = vocabulary_of([("lb.", "lbs"), ("baker’s", "bakers’")])
  expect_phrases("net lb. (approx.)", "net lbs (approx.)", vocabulary)
  expect_phrases("NET LB.", "NET LBS", vocabulary)
  expect_phrases("local baker’s", "local bakers’", vocabulary)
}
