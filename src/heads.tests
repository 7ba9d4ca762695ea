import ../plurals { for_count, plural, singular }

// Expects either form to lead to both, with the head found by the given rule.
fn expect_head(one: Str, many: Str, rule: HeadRule) {
  for given in [one, many] {
    expect plural(given).text == many
    expect singular(given).text == one
    expect plural(given).head_rule == rule
  }
}

test "the head comes before the first preposition" {
  expect_head("point of view", "points of view", :before_preposition)
  expect_head("Bill of Sale for a Car", "Bills of Sale for a Car", :before_preposition)
  expect_head("mother-in-law", "mothers-in-law", :before_preposition)
  expect_head("old man-at-arms", "old men-at-arms", :before_preposition)
  expect_head("POINT_OF_SALE", "POINTS_OF_SALE", :before_preposition)
  expect_head("son-in-law of a king", "sons-in-law of a king", :before_preposition)
  expect_head("sign in the window", "signs in the window", :before_preposition)
  expect_head("user who left", "users who left", :before_preposition)
  expect_head("(point of view)", "(points of view)", :before_preposition)
}

test "a preposition that's part of a name is passed over" {
  expect_head("end-of-line marker", "end-of-line markers", :last_word)
  expect_head("mother-in-law suite", "mother-in-law suites", :last_word)
  expect_head("check-in", "check-ins", :last_word)
  expect_head("check-in time", "check-in times", :last_word)
  expect_head("sign in page", "sign in pages", :last_word)
  expect_head("in tray", "in trays", :last_word)
  expect_head("the on switch", "the on switches", :last_word)
  expect_head("large (up to 5 kg) box", "large (up to 5 kg) boxes", :last_word)
}

test "a modifier at the end is passed over" {
  expect_head("president-elect", "presidents-elect", :before_modifier)
  expect_head("Account Payable", "Accounts Payable", :before_modifier)
  expect_head("file changed", "files changed", :before_modifier)
  expect_head("item sold by you", "items sold by you", :before_modifier)
  expect_head("entry (out of date)", "entries (out of date)", :before_modifier)
  expect_head("coup d'état", "coups d'état", :before_modifier)
}

test "a noun that looks like a modifier is still the head" {
  expect_head("news feed", "news feeds", :last_word)
  expect_head("network testbed", "network testbeds", :last_word)
  expect_head("the receivable", "the receivables", :last_word)
  expect_head("receivable", "receivables", :last_word)
}

test "a compound counts only where it holds the head" {
  expect_head("Attorney General", "Attorneys General", :compound)
  expect_head("Deputy Attorney General of Ohio", "Deputy Attorneys General of Ohio", :compound)
  expect_head("attorney general election", "attorney general elections", :last_word)
  expect_head("major general", "major generals", :last_word)
  expect_head("runner-up", "runners-up", :compound)
  expect_head("cover-up", "cover-ups", :last_word)
  expect_head("jack-in-the-box", "jack-in-the-boxes", :compound)
}

test "day off is a compound, but only where it holds the head" {
  expect_head("day off", "days off", :compound)
  expect_head("paid day off", "paid days off", :compound)
  expect_head("day off request", "day off requests", :last_word)
}

test "every listed compound works in both directions" {
  separator = each(" ", "-")
  for compound in compounds {
    var many = copy compound.keys
    many[compound.head] = plural(compound.keys[compound.head]).text
    expect many != compound.keys
    expect_head(compound.keys.join(separator), many.join(separator), :compound)
  }
}

test "an adverb goes with what follows it" {
  expect_head("page not found", "pages not found", :before_modifier)
  expect_head("file recently changed", "files recently changed", :before_modifier)
  expect_head("item not in stock", "items not in stock", :before_modifier)
  expect_head("item out of stock", "items out of stock", :before_preposition)
  expect_head("out of office reply", "out of office replies", :last_word)
  expect_head("forget-me-not in a vase", "forget-me-nots in a vase", :before_preposition)
  expect_head("family invited", "families invited", :before_modifier)
}

test "a state at the end describes the noun before it" {
  expect_head("item left", "items left", :before_modifier)
  expect_head("User Online", "Users Online", :before_modifier)
  expect_head("JOB_RUNNING", "JOBS_RUNNING", :before_modifier)
  expect_head("year old", "years old", :before_modifier)
  expect_head("order placed online", "orders placed online", :before_modifier)
  expect_head("user still online", "users still online", :before_modifier)
  expect for_count("items left", 1).text == "item left"
  expect for_count("items left", 3).text == "items left"
}

test "a participle takes its particle with it" {
  expect_head("user signed in", "users signed in", :before_modifier)
  expect_head("user signed-in", "users signed-in", :before_modifier)
  expect_head("person signed up today", "people signed up today", :before_modifier)
  expect_head("ticket sold out", "tickets sold out", :before_modifier)
  expect_head("light left on", "lights left on", :before_modifier)
}

test "two descriptions may be joined" {
  expect_head("file added or removed", "files added or removed", :before_modifier)
  expect_head("user signed in and not away", "users signed in and not away", :before_modifier)
}

test "a state that follows no noun is the head, and one in front of a noun isn't" {
  expect_head("five-year-old", "five-year-olds", :last_word)
  expect_head("left turn", "left turns", :last_word)
  expect_head("open ticket", "open tickets", :last_word)
  expect_head("signed in user", "signed in users", :last_word)
  expect_head("scheduled check in", "scheduled check ins", :last_word)
  expect_head("drop off", "drop offs", :last_word)
  expect_head("open", "opens", :last_word)
  expect_head("the left", "the lefts", :last_word)
  expect_head("signed in", "signed ins", :last_word)
  expect_head("right or left", "right or lefts", :last_word)
  expect_head("active or inactive", "active or inactives", :last_word)
}

test "a preposition between a word and its repeat is read as if it had hyphens" {
  expect_head("face to face meeting", "face to face meetings", :last_word)
  expect_head("End to end test", "End to end tests", :last_word)
  expect_head(
    "one on one meeting with a client",
    "one on one meetings with a client",
    :before_preposition,
  )
  expect_head("friend of friend", "friends of friend", :before_preposition)
}

test "a word that starts a clause doesn't join a repeat" {
  expect_head("file that file owners share", "files that file owners share", :before_preposition)
}
