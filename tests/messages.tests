// Messages with their answers written out. They're in backticks, so that "{count}" is plain text.
import plurals { Change, Vocabulary, agree }
import ./helpers { expect_messages }

test "each count is filled in, with commas between thousands" {
  expect agree(`{count}`, 999).text == "999"
  expect agree(`{count} of {count}{count}`, 1000).text == "1,000 of 1,0001,000"
  expect agree(`{count}`, -1234567).text == "-1,234,567"
  expect agree(`{count}`, Int.min_value()).text == "-9,223,372,036,854,775,808"
  expect agree(`{count}`, Int.max_value()).text == "9,223,372,036,854,775,807"
}

test "only the exact placeholder is a count" {
  expect agree(`{{count}} of {Count}, {counts}, { count } or {count`, 2).text
    == `{2} of {Count}, {counts}, { count } or {count`
  expect agree("", 3).text == "" and agree("", 3).changes.is_empty()
}

test "a change starts at a byte of the message as it was given" {
  expect agree(`é: {count}/{count}`, 7).changes == [
    Change { at: 4, old_text: `{count}`, new_text: "7", reason: :count },
    Change { at: 12, old_text: `{count}`, new_text: "7", reason: :count },
  ]
}

fn expect_only_count(message: Str, vocabulary: Vocabulary = Vocabulary.new()) {
  expect_messages(message, message, vocabulary)
}

test "the counted noun takes the count's number" {
  expect_messages(
    "You have # new message. Your inbox is full.",
    "You have # new messages. Your inbox is full.",
  )
  expect_messages("Must be at least # character long", "Must be at least # characters long")
  expect_messages("The folder with # file was moved", "The folder with # files was moved")
  expect_messages("Trash (# item) is full", "Trash (# items) is full")
  expect_messages(
    "# U.S. order (the limit is 5, sorry) will be held",
    "# U.S. orders (the limit is 5, sorry) will be held",
  )
  expect_messages("Attorney General", "Attorneys General")
  expect_messages("# SearchIndex of # shard", "# SearchIndices of # shard")
}

test "the counted phrase ends at a stop, a verb or a clause, unless brackets hide it" {
  for end in [
    ". ",
    ", ",
    "! ",
    "?\t",
    ":\u{a0}",
    "; ",
    "\n",
    "\r\n",
    "\u{2028}",
    " can ",
    " that ",
  ] {
    expect_messages("See # box{end}top", "See # boxes{end}top")
    for (open, close) in [("(", ")"), ("[", "]"), ("\{", "}"), ("((a)", ")")] {
      expect_messages("See # {open}big{end}red{close} box", "See # {open}big{end}red{close} boxes")
      expect_messages("See {open}# box{close} top", "See {open}# boxes{close} top")
    }
  }

  expect_messages("See # user who left town", "See # users who left town")
  expect_messages("See # box which fell", "See # boxes which fell")
  expect_messages("See # big,red 1.5 Ph.D. box", "See # big,red 1.5 Ph.D. boxes")
  expect_messages("See # big) box", "See # big) boxes")
}

test "a word that's hyphenated, or follows to or not, isn't a verb" {
  for name in ["to-do", "must-have", "can-do", "this-or-that", "big not do", "has\u{2011}been"] {
    expect_messages("See # {name} list", "See # {name} lists")
  }

  expect_messages("See # how-to can help", "See # how-tos can help")
  expect_messages("See # user (or not) may vote", "See # users (or not) may vote")
}

test "adverbs that end the phrase are left out" {
  for adverbs in ["now", "long", "still", "yet", "briefly", "not only NOW", "(briefly)"] {
    expect_messages("See # box {adverbs}", "See # boxes {adverbs}")
    expect_only_count("See # {adverbs}")
  }

  expect_messages("# new reply now", "# new replies now")
  expect_messages("# new userReply", "# new userReplies")
  expect_messages("# forget-me-not", "# forget-me-nots")
  expect_messages("# long box", "# long boxes")
}

test "a phrase that opens with a preposition is unchanged" {
  for phrase in ["of your files", "out of 5 stars", "IN THE BOX", "(of 5)", "in stock"] {
    expect_only_count("# {phrase}")
  }

  expect_messages("# to-do", "# to-dos")
  expect_messages("# out-of-office reply", "# out-of-office replies")
}

test "an entry beats an opening preposition that it covers" {
  var vocabulary = Vocabulary.new()
  vocabulary.add("in tray", "in trays")
  vocabulary.add("out", "outs")
  expect_messages("# in tray is full", "# in trays are full", vocabulary)
  expect_messages("See # in tray that is full", "See # in trays that are full", vocabulary)
  for phrase in ["in stock", "in the in tray", "out of 5 stars"] {
    expect_only_count("# {phrase}", vocabulary)
  }
}

test "a phrase is unchanged if its head would be more, a demonstrative or a description" {
  listing = "more|More in stock|these|selected|left in stock!|signed in|not found|still open|"
    + "this week|tomorrow|permanently deleted|new or updated|due last month|#"
  for phrase in listing.split('|') { expect_only_count("Only # {phrase}") }

  expect_only_count("Not found")
  expect_messages("# more file", "# more files")
  expect_messages("# selected file", "# selected files")
  expect_messages("# hand-held", "# hand-helds")
  expect_messages("# five-year-old", "# five-year-olds")
  expect_messages("Last week", "Last weeks")
}

test "a word that an entry covers is never a verb, an adverb or a description" {
  for noun in ["will", "trash can", "filly", "film still", "accused", "open", "pending order"] {
    var vocabulary = Vocabulary.new()
    vocabulary.add(noun, "{noun}z")
    expect_messages("See # {noun}", "See # {noun}z", vocabulary)
  }

  var vocabulary = Vocabulary.new()
  vocabulary.add("trash can", "trash cans")
  expect_messages("# user can vote", "# users can vote", vocabulary)
}

test "the main verb agrees, and so does a later one after and or but" {
  expect_messages("# file was deleted.", "# files were deleted.")
  expect agree(`{count} file was deleted.`, 1234567).text == "1,234,567 files were deleted."
  expect_messages("All # check has passed", "All # checks have passed")
  expect_messages("# CHILD HASN’T REPLIED", "# CHILDREN HAVEN’T REPLIED")
  expect_messages("# user currently does not have access", "# users currently do not have access")
  expect_messages("# of your files was deleted", "# of your files were deleted")
  expect_messages("# is ready, and # more", "# are ready, and # more")
  expect_messages("# thing to do is left", "# things to do are left")
  expect_messages(
    "# job will run but has (and is) stale",
    "# jobs will run but have (and is) stale",
  )
  expect_messages("# file (it is old) was moved", "# files (it is old) were moved")
  expect_messages(
    "Warning: only # Attorney General is online and has voted, but the poll is open",
    "Warning: only # Attorneys General are online and have voted, but the poll is open",
  )
}

test "no verb is looked for past a stop" {
  expect_messages("# file, it seems, is old", "# files, it seems, is old")
  expect_messages("(# file) is old", "(# files) is old")
  expect_messages("# file is old. And is big", "# files are old. And is big")
  expect_messages("# file is old\nand is big", "# files are old\nand is big")
}

test "the main verb stays as written if another word leads up to the count" {
  for start in ["The ", "only your ", "Hello there! All the ", "Done\n", "(A note, "] {
    expect_messages("{start}# file is old and has gone", "{start}# files are old and have gone")
  }

  for start in ["One of the ", "Hi. Just ", "[Info] ", "Done:"] {
    expect_messages("{start}# file is old and has gone", "{start}# files is old and has gone")
  }
}

test "a verb agrees in a clause that's straight after the head" {
  expect_messages("You have # task that is overdue", "You have # tasks that are overdue")
  expect_messages("You have # user who is late", "You have # users who are late")
  expect_messages("# more which is late", "# more which are late")
  expect_messages(
    "# file that doesn't have a name was skipped",
    "# files that don't have a name were skipped",
  )
  expect_messages(
    "# file in a folder that is shared was deleted",
    "# files in a folder that is shared were deleted",
  )
  expect_messages("# of the files that are shared is old", "# of the files that are shared are old")
  expect_messages("See # file. That is all", "See # files. That is all")
  expect_messages("See # task, which is late", "See # tasks, which is late")
}

test "a verb agrees if it's alone between there and a count" {
  expect_messages("There is only # thing to do", "There are only # things to do")
  expect_messages("There was # box, so there ISN'T #", "There were # boxes, so there AREN'T #")
  for start in ["There has been", "There is just", "There is only only", "There, is", "There is:"] {
    expect_messages("{start} # box", "{start} # boxes")
  }
}

test "this or that agrees straight before the first count" {
  expect_messages("Delete this # file permanently?", "Delete these # files permanently?")
  expect_messages("THAT # BOX IS FULL", "THOSE # BOXES ARE FULL")
  expect_messages("This box has # file of this # kind", "This box has # files of this # kind")
  expect_messages("See this: # file", "See this: # files")
  expect_messages("See this (# file)", "See this (# files)")
}

test "a message with no count agrees from its start" {
  expect_messages("That box is empty", "Those boxes are empty")
  expect_messages("This is ready", "These are ready")
  expect_messages("That is ready", "Those are ready")
  expect_messages("This mouse has escaped", "These mice have escaped")
  expect_messages("This week is full", "These weeks are full")
  expect_messages("That box that is full was moved", "Those boxes that are full were moved")
  expect_messages("(This file is ready)", "(These files are ready)")
  expect_messages("[Draft] file is ready", "[Draft] files are ready")
}

test "an opening a or an becomes any count but 1" {
  expect agree("An error has occurred", 1).changes.is_empty()
  expect agree("An error has occurred", 1000).text == "1,000 errors have occurred"
  expect agree("An error has occurred", -1).text == "-1 error has occurred"
  expect agree("\"A FILE IS IN A BOX\"", 0).text == "\"0 FILES ARE IN A BOX\""
  expect_messages("A box has # file", "A box has # files")
  expect_messages("A-list star is here", "A-list stars are here")
  expect_messages("A/B test has ended", "A/B tests have ended")
  expect_messages("(a) file is missing", "(a) files are missing")
}

test "a vocabulary's verbs agree, and its nouns beat them" {
  var vocabulary = Vocabulary.new()
  vocabulary.add_verb("needs", "need")
  vocabulary.add("trash can", "trash cans")
  expect_messages("# to-do still needs review", "# to-dos still need review", vocabulary)
  expect_messages("# trash can is full", "# trash cans are full", vocabulary)

  vocabulary.add("special need", "special needs")
  expect_messages("# special need needs review", "# special needs need review", vocabulary)
}

test "the changes are listed in order, each with its reason" {
  message = `This {count} city was added`
  count = Change { at: 5, old_text: `{count}`, new_text: "2", reason: :count }
  expect agree(message, 2).changes == [
    Change { at: 0, old_text: "This", new_text: "These", reason: :determiner },
    count,
    Change { at: 13, old_text: "city", new_text: "cities", reason: :noun(:suffix("y", "ies")) },
    Change { at: 18, old_text: "was", new_text: "were", reason: :verb },
  ]

  expect agree(message, 1).changes == [Change { ..count, new_text: "1" }]
  expect agree(message, 2).changes.map(change => "{change.reason}")
    == ["determiner", "count", "noun by suffix -y/-ies", "verb"]
}

test "a joining word that ends the phrase is left out" {
  expect_messages("# job failed and was retried", "# jobs failed and were retried")
  expect_messages("# job failed or was cancelled", "# jobs failed or were cancelled")
  expect_messages(
    "# job failed completely but still has logs",
    "# jobs failed completely but still have logs",
  )
  expect_messages("# job failed and then was dropped", "# jobs failed and then were dropped")
  expect_messages("# file also has changes", "# files also have changes")
}

test "a joining word stays if it's hyphenated or has an entry" {
  expect_messages("# if-then was run", "# if-thens were run")

  var vocabulary = Vocabulary.new()
  vocabulary.add("logical and", "logical ands")
  expect_messages("# logical and also was run", "# logical ands also were run", vocabulary)
}

test "an entry after a preposition, or a verb before a joining word, gives the same answer" {
  var vocabulary = Vocabulary.new()
  vocabulary.add("July", "Julys")
  vocabulary.add_verb("failed", "failed")
  expect_messages("# order in July", "# orders in July", vocabulary)
  expect_messages("# job failed and was retried", "# jobs failed and were retried", vocabulary)
}

test "with an uncountable head, only the count changes" {
  var vocabulary = Vocabulary.new()
  for noun in ["mail", "terms of use", "child"] { vocabulary.add_uncountable(noun) }
  for noun in ["information", "scissors", "data", "mail", "junkMail", "Terms of Use", "child"] {
    for message in [
      "This {noun} is private",
      "These {noun} are sharp",
      "A {noun} that is old was sent",
      "There is # {noun}",
      "Those # {noun} have gone and there is # left",
    ] {
      expect_only_count(message, vocabulary)
    }
  }

  expect_messages("This mail box is full", "These mail boxes are full", vocabulary)
  expect_messages("# of the scissors is missing", "# of the scissors are missing")
}

test "a noun that's the same in both numbers is countable" {
  expect_messages("# sheep is missing", "# sheep are missing")
  expect agree(`{count} sheep`, 3).changes.size == 1

  var vocabulary = Vocabulary.new()
  for noun in ["elk", "advice"] {
    vocabulary.add(noun, noun)
    expect_messages("This {noun} was seen", "These {noun} were seen", vocabulary)
  }
}

test "the latest and longest entry says whether a noun can be counted" {
  var vocabulary = Vocabulary.new()
  vocabulary.add("mail", "mail")
  vocabulary.add_uncountable("mail")
  expect_only_count("This mail was sent", vocabulary)

  vocabulary.add("voice mail", "voice mails")
  expect_messages("This voice mail was sent", "These voice mails were sent", vocabulary)

  (one, many) = each(("mail", "mail"), ("mail", "mails"), ("letter", "mail"))
  vocabulary.add(one, many)
  expect_messages("This {one} was sent", "These {many} were sent", vocabulary)
}

test "a placeholder isn't a verb, even if count is one" {
  var vocabulary = Vocabulary.new()
  vocabulary.add_verb("counts", "count")
  expect_messages("# counts", "# count", vocabulary)
  expect_messages("# vote of # counts", "# votes of # count", vocabulary)
}

test "an unlisted verb, and a noun that spells a verb, are read as the limits say" {
  expect_messages("# file needs review", "# file needs reviews")
  expect_only_count("# can is full")

  var vocabulary = Vocabulary.new()
  vocabulary.add("can", "cans")
  vocabulary.add_verb("mustn't", "mustn't")
  expect_messages("# can is full", "# cans are full", vocabulary)
  expect_messages("# in-tray mustn’t be full", "# in-trays mustn’t be full", vocabulary)
}

test "a word straight after a preposition stays in the phrase" {
  expect_messages("# order in July", "# orders in July")
  expect_messages("# order in early July", "# orders in early July")
  expect_messages("You have # message from Emily", "You have # messages from Emily")
  expect_messages("# item for now", "# items for now")
  expect_messages(`# item for {now}`, `# items for {now}`)
  expect_messages("That order in July is late", "Those orders in July are late")
}

test "that, which and who are ordinary words straight after a preposition" {
  expect_messages("# file in that folder", "# files in that folder")
  expect_messages("# file in that folder was deleted", "# files in that folder were deleted")
  expect_messages("Ten files, # of which is new", "Ten files, # of which are new")
  expect_messages("This box has # file of that # kind", "This box has # files of that # kind")
}

test "a verb straight after a preposition stays in the phrase, and still agrees" {
  expect_messages("# item paid for was sent", "# items paid for were sent")
  expect_messages("# user logged on is idle", "# users logged on are idle")
  expect_messages("# user logged on may have mail", "# users logged on may have mail")
  expect_messages("# order in May was sent", "# orders in May were sent")
}

test "a preposition that's part of the noun keeps no word in the phrase" {
  expect_messages("# check in that was late", "# check ins that were late")
  expect_messages("# sign in was blocked", "# sign ins were blocked")
  expect_messages("# add-on currently is off", "# add-ons currently are off")

  var vocabulary = Vocabulary.new()
  vocabulary.add("stand in", "stand ins")
  expect_messages("# stand in who has replied", "# stand ins who have replied", vocabulary)
  expect_messages("# stand in now has replied", "# stand ins now have replied", vocabulary)
}

test "with a measure, only the count changes" {
  expect_only_count("#% complete")
  expect_only_count("# % of the files were sent")
  expect_only_count("#-day trial")
  expect_only_count("This #-day trial has ended")
  expect_only_count(`This #-{unit} trial has ended`)
  expect agree(`${count} was charged`, 1200).text == "$1,200 was charged"
  expect_only_count("Took # ms")
  expect_only_count("#h ago")
  expect_only_count("# GB left")
  expect_only_count("There is only # GB left")
  expect_only_count("Your # MB file was uploaded")
  expect_only_count("# km/h is the limit")
}

test "a count that only looks like a measure is a number of things" {
  expect_messages("# 30-day trial has ended", "# 30-day trials have ended")
  expect_messages("# d-pad was sold", "# d-pads were sold")
  expect_messages("# kilogram was added", "# kilograms were added")
  expect_messages("# file of # GB was sent", "# files of # GB were sent")
  expect_messages("See top-# hit", "See top-# hits")
  for start in ["$ #", "¥#", "#  %", "#  GB", "# Gb", "# M", "# (GB)", "# - big", "# $5"] {
    expect_messages("{start} plan was sold", "{start} plans were sold")
  }

  expect_messages("There is #\nms", "There are #\nms")
}

test "a word that an entry covers isn't a unit" {
  var vocabulary = Vocabulary.new()
  vocabulary.add("kg", "kgs")
  vocabulary.add("g force", "g forces")
  expect_messages("# kg was added", "# kgs were added", vocabulary)
  expect_messages("# g force was felt", "# g forces were felt", vocabulary)
  expect_only_count("# g was added", vocabulary)
  expect_only_count("This #-kg bag was added", vocabulary)
}

test "a head in a placeholder is unchanged, and the other words agree" {
  expect_messages(`This # {item} was sold`, `These # {item} were sold`)
  expect_messages(`# {item_names} was sold`, `# {item_names} were sold`)
  expect_messages(`This {item} is sold`, `These {item} are sold`)
  expect_only_count(`# {{item}} left`)
  expect_only_count(`{item}`)
  expect_only_count(`# {data} was sold`)
  expect agree(`{count} {item} was sold`, 3).changes == [
    Change { at: 0, old_text: `{count}`, new_text: "3", reason: :count },
    Change { at: 15, old_text: "was", new_text: "were", reason: :verb },
  ]
}

test "a verb, a determiner or an article in a placeholder is unchanged" {
  for message in [`{is}`, `{this}`, `{a}`, `{this_file_has_name}`] { expect_only_count(message) }
}

test "a word that's in no placeholder still changes" {
  expect_messages(`# file in {folder} was moved`, `# files in {folder} were moved`)
  expect_messages(`# {b}file{/b}`, `# {b}files{/b}`)
  expect_messages(`# {big item}`, `# {big items}`)
  expect_messages("# \{item\u{a0}}", "# \{items\u{a0}}")
  expect_messages(`# {item{s}}`, `# {items{s}}`)
  expect_messages(`# {item`, `# {items`)
}

test "a unit or a placeholder is still a noun in a phrase" {
  expect plurals.plural("GB").text == "GBs"
  expect plurals.plural(`{item}`).text == `{items}`
}

test "a head that's new is unchanged, and the other words agree" {
  expect_messages(`# new {item} was added`, `# new {item} were added`)
  expect_messages("See # NEW that is unread", "See # NEW that are unread")
  expect_only_count("Inbox: # new")
  expect_only_count("# brand-new")
  expect_messages(`# new file {status}`, `# new files {status}`)
  expect agree(`A new {item} was added`, 3).text == `3 new {item} were added`
  expect plurals.plural(`new {item}`).text == `news {item}`
}

test "an entry doesn't make new or more change in a message" {
  word = each("new", "more")
  var vocabulary = Vocabulary.new()
  vocabulary.add(word, "{word}z")
  expect_messages("# {word} is here", "# {word} are here", vocabulary)
}

// These are bad English. README.md gives them as limits.
test "a pair, and a word in brackets, are read as the limits say" {
  expect_messages("# log in that folder", "# log ins that folder")
  expect_messages("# carry on was checked", "# carries on were checked")
  expect_messages("# order in (July)", "# order ins (July)")
  expect agree(`{count} big {item}`, 3).text == `3 bigs {item}`
  expect_only_count(`See # {item} that is late`)
}
