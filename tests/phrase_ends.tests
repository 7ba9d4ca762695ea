// Messages whose counted phrase ends before a pronoun, a clause or a word like "later".
import plurals { Vocabulary, agree }
import ./helpers { expect_messages }

test "the phrase ends before a pronoun, whose own verb stays as written" {
  expect_messages("# person you may know", "# people you may know")
  expect_messages("# file you have shared was deleted", "# files you have shared were deleted")
  expect_messages("# file you've uploaded is public", "# files you've uploaded are public")
  expect_messages(
    "You have # message and they are unread",
    "You have # messages and they are unread",
  )
  expect_messages(
    "# file that you have shared was deleted",
    "# files that you have shared were deleted",
  )
  expect_messages("# box in which she has mail is full", "# boxes in which she has mail are full")
}

test "a pronoun that's an object, or part of the noun, has no verb of its own" {
  expect_messages("# file shared with you was deleted", "# files shared with you were deleted")
  expect_messages("# user who mentioned you is online", "# users who mentioned you are online")
  expect_messages("# user ahead of you is waiting", "# users ahead of you are waiting")
  expect_messages("# thank you note was sent", "# thank you notes were sent")
}

test "a word like because is a stop" {
  expect_messages("Deleted # file because they were old", "Deleted # files because they were old")
  expect_messages(
    "# request timed out while the server was busy",
    "# requests timed out while the server was busy",
  )
  expect_messages("# file (if any) was moved", "# files (if any) were moved")
  expect_messages("# if statement was found", "# if statements were found")
  expect_messages(
    "This file is kept if it is new and has data",
    "These files are kept if it is new and has data",
  )
}

test "a stop before the count is an ordinary word" {
  expect_messages("Tell me when # file is ready", "Tell me when # files is ready")
}

test "a phrase that ends in a preposition keeps its noun" {
  expect_messages("# user logged on when it was down", "# users logged on when it was down")
  expect_messages("# reminder for when you are back", "# reminders for when you are back")
  expect_messages(
    "# item paid for ahead of time was sent",
    "# items paid for ahead of time were sent",
  )
  expect_messages("# item for later", "# items for later")
}

test "a word like later is left out at the phrase's end" {
  expect_messages("# day later", "# days later")
  expect_messages("# earlier message", "# earlier messages")
  expect_messages("# commit ahead of main", "# commits ahead of main")
  expect_messages("# commit behind", "# commits behind")
  expect_messages("# look ahead buffer", "# look ahead buffers")
}

test "wouldn't and might are verbs that never change" {
  expect_messages("# file wouldn't open", "# files wouldn't open")
  expect_messages("# file might have moved", "# files might have moved")
}

// The words are written out, so that one that's lost from a list fails a test.
const stops: List<Text> = ["because", "if", "unless", "when", "while"]
const closers: List<Text> = ["later", "earlier", "ahead", "behind", "ahead of main"]
const verbs: List<Text> = ["wouldn't", "shouldn’t", "hadn't", "might", "shall"]

const pronouns = ["you", "he", "she", "we", "they"].flat_map(
  word => ["", "'ve", "’re", "'ll", "'d", "'s"].map(ending => "{word}{ending}")
)

const enders = stops + closers + verbs + pronouns

test "no word past the noun alters the phrase before it" {
  phrase = each("job", "job failed", "Attorney General", "user signed in", "file in that folder")
  many = plurals.plural(phrase).text
  for word in enders {
    for between in [" ", " and ", " now ", " (old) "] {
      for ending in ["{between}{word}", "{between}{word.upper_ascii()}."] {
        expect_messages("# {phrase}{ending}", "# {many}{ending}")
        expect_messages("This {phrase}{ending}", "These {many}{ending}")
      }
    }
  }
}

test "no verb past a stop agrees, and nor does a pronoun's" {
  for stop in stops {
    expect_messages("# box {stop} it was and is", "# boxes {stop} it was and is")
  }

  for pronoun in pronouns {
    for before in ["", "that ", "which ", "who "] {
      for verb in ["has", "have", "can"] {
        clause = "{before}{pronoun} {verb}"
        expect_messages("# box {clause} seen was lost", "# boxes {clause} seen were lost")
      }
    }
  }
}

test "a word that's first, hyphenated, in brackets, in an address or in an entry ends nothing" {
  for word in stops + pronouns {
    for name in [word, "big {word}-x", "big x-{word}", "big ({word})", "big /{word}/"] {
      expect_messages("# {name} box is full", "# {name} boxes are full")
    }
  }

  for word in stops + pronouns + ["later", "earlier", "ahead", "behind"] {
    var vocabulary = Vocabulary.new()
    vocabulary.add("big {word}", "big {word}z")
    expect_messages("# big {word}, it seems", "# big {word}z, it seems", vocabulary)
  }

  expect_messages("# big ahead-of-time build", "# big ahead-of-time builds")
  expect_messages("# box (ahead of it) is full", "# boxes (ahead of it) are full")
  expect_messages("# later", "# laters")
  expect_messages("# see-you-later", "# see-you-laters")
}

// These are bad English. README.md gives them as limits.
test "a conjunction inside a noun is read as the limits say" {
  expect_messages("# big while loop", "# bigs while loop")
  expect_messages("# user with notify_if_late was found", "# users with notify_if_late was found")
  expect agree("An if statement was found", 3).text == "3 if statement was found"

  var vocabulary = Vocabulary.new()
  vocabulary.add("if statement", "if statements")
  expect agree("An if statement was found", 3, vocabulary).text == "3 if statements were found"
}
