// Messages whose counted phrase ends before a pronoun, a clause or a word like "later".
import plurals { Vocabulary, agree }

// Expects either form to lead to both. A "#" stands for the count.
fn expect_pair(one: Str, many: Str, vocabulary: Vocabulary = Vocabulary.new()) {
  for given in [one, many] {
    message = given.replace("#", `{count}`)
    expect agree(message, 1, vocabulary).text == one.replace("#", "1")
    expect agree(message, 3, vocabulary).text == many.replace("#", "3")
  }
}

test "the phrase ends before a pronoun, whose own verb stays as written" {
  expect_pair("# person you may know", "# people you may know")
  expect_pair("# file you have shared was deleted", "# files you have shared were deleted")
  expect_pair("# file you've uploaded is public", "# files you've uploaded are public")
  expect_pair("You have # message and they are unread", "You have # messages and they are unread")
  expect_pair(
    "# file that you have shared was deleted",
    "# files that you have shared were deleted",
  )
  expect_pair("# box in which she has mail is full", "# boxes in which she has mail are full")
}

test "a pronoun that's an object, or part of the noun, has no verb of its own" {
  expect_pair("# file shared with you was deleted", "# files shared with you were deleted")
  expect_pair("# user who mentioned you is online", "# users who mentioned you are online")
  expect_pair("# user ahead of you is waiting", "# users ahead of you are waiting")
  expect_pair("# thank you note was sent", "# thank you notes were sent")
}

test "a word like because is a stop" {
  expect_pair("Deleted # file because they were old", "Deleted # files because they were old")
  expect_pair(
    "# request timed out while the server was busy",
    "# requests timed out while the server was busy",
  )
  expect_pair("# file (if any) was moved", "# files (if any) were moved")
  expect_pair("# if statement was found", "# if statements were found")
  expect_pair(
    "This file is kept if it is new and has data",
    "These files are kept if it is new and has data",
  )
}

test "a stop before the count is an ordinary word" {
  expect_pair("Tell me when # file is ready", "Tell me when # files is ready")
}

test "a phrase that ends in a preposition keeps its noun" {
  expect_pair("# user logged on when it was down", "# users logged on when it was down")
  expect_pair("# reminder for when you are back", "# reminders for when you are back")
  expect_pair("# item paid for ahead of time was sent", "# items paid for ahead of time were sent")
  expect_pair("# item for later", "# items for later")
}

test "a word like later is left out at the phrase's end" {
  expect_pair("# day later", "# days later")
  expect_pair("# earlier message", "# earlier messages")
  expect_pair("# commit ahead of main", "# commits ahead of main")
  expect_pair("# commit behind", "# commits behind")
  expect_pair("# look ahead buffer", "# look ahead buffers")
}

test "wouldn't and might are verbs that never change" {
  expect_pair("# file wouldn't open", "# files wouldn't open")
  expect_pair("# file might have moved", "# files might have moved")
}

// The words are written out, so that one that's lost from a list fails a test.
const stops: List<Text> = ["because", "if", "unless", "when", "while"]
const closers: List<Text> = ["later", "earlier", "ahead", "behind", "ahead of main"]
const verbs: List<Text> = ["wouldn't", "shouldn’t", "hadn't", "might", "shall"]

const pronouns = ["you", "he", "she", "we", "they"].flat_map(
  word => ["", "'ve", "’re", "'ll", "'d", "'s"].map(ending => "{word}{ending}")
)

const enders = stops + closers + verbs + pronouns

test "no word past the noun alters the phrase before it" {
  phrase = each("job", "job failed", "Attorney General", "user signed in", "file in that folder")
  many = plurals.plural(phrase).text
  for word in enders {
    for between in [" ", " and ", " now ", " (old) "] {
      for ending in ["{between}{word}", "{between}{word.upper_ascii()}."] {
        expect_pair("# {phrase}{ending}", "# {many}{ending}")
        expect_pair("This {phrase}{ending}", "These {many}{ending}")
      }
    }
  }
}

test "no verb past a stop agrees, and nor does a pronoun's" {
  for stop in stops {
    expect_pair("# box {stop} it was and is", "# boxes {stop} it was and is")
  }

  for pronoun in pronouns {
    for before in ["", "that ", "which ", "who "] {
      for verb in ["has", "have", "can"] {
        clause = "{before}{pronoun} {verb}"
        expect_pair("# box {clause} seen was lost", "# boxes {clause} seen were lost")
      }
    }
  }
}

test "a word that's first, hyphenated, in brackets, in an address or in an entry ends nothing" {
  for word in stops + pronouns {
    for name in [word, "big {word}-x", "big x-{word}", "big ({word})", "big /{word}/"] {
      expect_pair("# {name} box is full", "# {name} boxes are full")
    }
  }

  for word in stops + pronouns + ["later", "earlier", "ahead", "behind"] {
    var vocabulary = Vocabulary.new()
    vocabulary.add("big {word}", "big {word}z")
    expect_pair("# big {word}, it seems", "# big {word}z, it seems", vocabulary)
  }

  expect_pair("# big ahead-of-time build", "# big ahead-of-time builds")
  expect_pair("# box (ahead of it) is full", "# boxes (ahead of it) are full")
  expect_pair("# later", "# laters")
  expect_pair("# see-you-later", "# see-you-laters")
}

// These are bad English. README.md gives them as limits.
test "a conjunction inside a noun is read as the limits say" {
  expect_pair("# big while loop", "# bigs while loop")
  expect_pair("# user with notify_if_late was found", "# users with notify_if_late was found")
  expect agree("An if statement was found", 3).text == "3 if statement was found"

  var vocabulary = Vocabulary.new()
  vocabulary.add("if statement", "if statements")
  expect agree("An if statement was found", 3, vocabulary).text == "3 if statements were found"
}
