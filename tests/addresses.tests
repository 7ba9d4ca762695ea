// Messages that have addresses, and names with underscores.
import plurals { agree }

test "an address is kept, and the message's own verb agrees" {
  invite = `{count} invite for minh_do@example.com was sent`
  expect agree(invite, 1).text == "1 invite for minh_do@example.com was sent"
  expect agree(invite, 3).text == "3 invites for minh_do@example.com were sent"
  expect agree(`{count} file at https://example.com/is/help was deleted`, 3).text
    == "3 files at https://example.com/is/help were deleted"
  expect agree(`{count} file in /var/has/x is locked. It is in use`, 3).text
    == "3 files in /var/has/x are locked. It is in use"
}

test "a head in an address is unchanged, and a count in one is filled in" {
  expect agree(`{count} https://example.com/page?n={count} was saved`, 3).text
    == "3 https://example.com/page?n=3 were saved"
  expect agree(`{count} new https://example.com/page was saved`, 3).text
    == "3 new https://example.com/page were saved"
}

test "a word that an underscore joins to another isn't a verb" {
  for name in ["is_admin", "admin_is", "_is_admin_", "role__is__admin", `is_{role}`, `{role}_is`] {
    expect agree(`{count} user with ` + "{name} was found", 3).text
      == "3 users with {name} were found"
  }
}

test "one slash, a loose at sign and a loose underscore make no address or name" {
  expect agree(`{count} @mention is unread`, 3).text == "3 @mentions are unread"
  expect agree(`{count} read/write error was logged`, 3).text == "3 read/write errors were logged"
  expect agree(`{count} user_account _is_ locked`, 3).text == "3 user_accounts _are_ locked"
  expect agree(`{count} in/out a/box@ is full`, 3).text == "3 in/out a/box@ are full"
  expect agree("\{count} a/b\u{a0}c/box", 3).text == "3 a/b\u{a0}c/boxes"
}

test "an address is found in the message without its tags" {
  expect agree(`{count} <b>read</b>/<b>write</b> is done`, 3).text
    == "3 <b>read</b>/<b>writes</b> are done"
  expect agree(`{count} <b>minh</b>@example.com is new`, 3).text
    == "3 <b>minh</b>@example.com are new"
  expect agree(`{count} file<br>/var/log`, 3).text == "3 files<br>/var/log"
}

// There's a word for each kind of change that a message makes.
const parts: List<Text> = ["is", "DO", "hasn't", "can", "this", "An", "box", "mice", "é", "7"]

type Part = Int where 0 <= it < 10

expect parts.size == 10

table Joint  | text: Str {
  slash      | "/"
  at_sign    | "@"
  underscore | "_"
  query      | "?"
  equals     | "="
  scheme     | "://"
  dash       | "—"
}

data Address { first: Part, second: Part, rest: List<(Joint, Part)>, is_mail: Bool }

fn Address.text(self) -> Text {
  (first, second) = (parts[@first], parts[@second])
  rest = @rest.map(((joint, part)) => joint.text + parts[part]).join("")
  if @is_mail { "{first}@{second}{rest}" } else { "{first}/{second}{rest}/" }
}

test "any address comes back as it was written, wherever it is" (address: Address) {
  text = address.text()
  for frame in ["This # box that is full was moved", "There is # box", "An error has occurred"] {
    for at in 0..=frame.words().count() {
      var pieces = frame.words().map(word => word.replace("#", `{count}`))
      pieces.insert(at, text)
      for count in [1, 3] {
        expect agree(pieces.join(" "), count).text.split(' ').get(at) == text
      }
    }
  }
}

test "no address takes the place of the message's verb" (address: Address) {
  text = address.text()
  expect agree(`{count} file at ` + "{text} was lost", 3).text == "3 files at {text} were lost"
  expect agree(`{count} files at ` + "{text} were lost", 1).text == "1 file at {text} was lost"
}

test "no part of a name takes the place of the message's verb" (first: Part, rest: List<Part>) {
  for last in parts {
    name = (([first] + rest).map(part => parts[part]) + [last]).join("_")
    expect agree(`{count} file with ` + "{name} was lost", 3).text
      == "3 files with {name} were lost"
    expect agree(`{count} files with ` + "{name} were lost", 1).text
      == "1 file with {name} was lost"
  }
}
