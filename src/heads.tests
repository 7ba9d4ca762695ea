import ../plurals { for_count, plural, singular }
import ./lexicon { parse_pairs }

// Expects either form to lead to both, with the head found by the given rule.
fn expect_head(one: Str, many: Str, rule: HeadRule) {
  for given in [one, many] {
    expect plural(given).text == many
    expect singular(given).text == one
    expect plural(given).head_rule == rule
  }
}

test "the head comes before the first preposition" {
  expect_head("point of view", "points of view", :before_preposition)
  expect_head("Bill of Sale for a Car", "Bills of Sale for a Car", :before_preposition)
  expect_head("mother-in-law", "mothers-in-law", :before_preposition)
  expect_head("old man-at-arms", "old men-at-arms", :before_preposition)
  expect_head("POINT_OF_SALE", "POINTS_OF_SALE", :before_preposition)
  expect_head("son-in-law of a king", "sons-in-law of a king", :before_preposition)
  expect_head("sign in the window", "signs in the window", :before_preposition)
  expect_head("user who left", "users who left", :before_preposition)
  expect_head("(point of view)", "(points of view)", :before_preposition)
}

test "a preposition that's part of a name is passed over" {
  expect_head("end-of-line marker", "end-of-line markers", :last_word)
  expect_head("mother-in-law suite", "mother-in-law suites", :last_word)
  expect_head("check-in", "check-ins", :last_word)
  expect_head("check-in time", "check-in times", :last_word)
  expect_head("sign in page", "sign in pages", :last_word)
  expect_head("in tray", "in trays", :last_word)
  expect_head("the on switch", "the on switches", :last_word)
  expect_head("large (up to 5 kg) box", "large (up to 5 kg) boxes", :last_word)
}

test "everyday prepositions and irregular participles aren't taken for nouns" {
  expect_head("error since Monday", "errors since Monday", :before_preposition)
  expect_head("offer withdrawn", "offers withdrawn", :before_modifier)
  expect_head("image built", "images built", :before_modifier)
  expect_head("new built-in", "new built-ins", :last_word)
}

test "a modifier at the end is passed over" {
  expect_head("president-elect", "presidents-elect", :before_modifier)
  expect_head("Account Payable", "Accounts Payable", :before_modifier)
  expect_head("file changed", "files changed", :before_modifier)
  expect_head("item sold by you", "items sold by you", :before_modifier)
  expect_head("entry (out of date)", "entries (out of date)", :before_modifier)
  expect_head("coup d'état", "coups d'état", :before_modifier)
}

test "a noun that looks like a modifier is still the head" {
  expect_head("news feed", "news feeds", :last_word)
  expect_head("network testbed", "network testbeds", :last_word)
  expect_head("new cowshed", "new cowsheds", :last_word)
  expect_head("the receivable", "the receivables", :last_word)
  expect_head("receivable", "receivables", :last_word)
}

test "a compound counts only where it holds the head" {
  expect_head("Attorney General", "Attorneys General", :compound)
  expect_head("Deputy Attorney General of Ohio", "Deputy Attorneys General of Ohio", :compound)
  expect_head("attorney general election", "attorney general elections", :last_word)
  expect_head("major general", "major generals", :last_word)
  expect_head("runner-up", "runners-up", :compound)
  expect_head("cover-up", "cover-ups", :last_word)
  expect_head("jack-in-the-box", "jack-in-the-boxes", :compound)
}

test "day off is a compound, but only where it holds the head" {
  expect_head("day off", "days off", :compound)
  expect_head("paid day off", "paid days off", :compound)
  expect_head("day off request", "day off requests", :last_word)
}

test "every listed compound works in both directions" {
  separator = each(" ", "-")
  for compound in compounds {
    var many = copy compound.keys
    many[compound.head] = plural(compound.keys[compound.head]).text
    expect many != compound.keys
    expect_head(compound.keys.join(separator), many.join(separator), :compound)
  }
}

test "an adverb goes with what follows it" {
  expect_head("page not found", "pages not found", :before_modifier)
  expect_head("file recently changed", "files recently changed", :before_modifier)
  expect_head("item not in stock", "items not in stock", :before_modifier)
  expect_head("item out of stock", "items out of stock", :before_preposition)
  expect_head("out of office reply", "out of office replies", :last_word)
  expect_head("forget-me-not in a vase", "forget-me-nots in a vase", :before_preposition)
  expect_head("family invited", "families invited", :before_modifier)
}

test "an adverb that closes a description is passed over" {
  expect_head("file uploaded successfully", "files uploaded successfully", :before_modifier)
  expect_head("job not started yet", "jobs not started yet", :before_modifier)
  expect_head("user signed in recently", "users signed in recently", :before_modifier)
  expect_head("forget me not", "forget me nots", :last_word)
}

test "a word in -ly beside a description is an adverb" {
  expect_head("file deleted permanently", "files deleted permanently", :before_modifier)
  expect_head("order partially refunded", "orders partially refunded", :before_modifier)
  expect_head("Order Partially Refunded", "Orders Partially Refunded", :before_modifier)
  expect_head("invoice billed monthly", "invoices billed monthly", :before_modifier)
  expect_head("child temporarily away", "children temporarily away", :before_modifier)
  expect_head("file stored locally on disk", "files stored locally on disk", :before_modifier)
  expect_head("user blocked briefly", "users blocked briefly", :before_modifier)
}

test "a word in -ly is a noun if it's known as one, or has no description beside it" {
  expect_head("customer submitted reply", "customer submitted replies", :last_word)
  expect_head("host family added", "host families added", :before_modifier)
  expect_head("new weekly", "new weeklies", :last_word)
  expect_head("local weekly for sale", "local weeklies for sale", :before_preposition)
  expect_head("new permanently deleted file", "new permanently deleted files", :last_word)

  var vocabulary = Vocabulary.new()
  vocabulary.add("filly", "fillies")
  expect plural("young filly sold", vocabulary).text == "young fillies sold"
  expect singular("young fillies sold", vocabulary).text == "young filly sold"
}

test "a noun that's spelled like an adverb isn't passed over" {
  expect plural("human being (adult)").text == "human beings (adult)"
  expect plural("human being with rights").text == "human beings with rights"
  expect plural("film still (color)").text == "film stills (color)"
}

test "a placeholder counts as a word that follows an adverb" {
  expect_head("item still \{status}", "items still \{status}", :before_modifier)
  expect_head("user last \{action}", "users last \{action}", :before_modifier)
  expect_head("film still (color)", "film stills (color)", :before_modifier)
  expect_head("item \{name}", "items \{name}", :before_modifier)
}

test "a state at the end describes the noun before it" {
  expect_head("item left", "items left", :before_modifier)
  expect_head("User Online", "Users Online", :before_modifier)
  expect_head("JOB_RUNNING", "JOBS_RUNNING", :before_modifier)
  expect_head("year old", "years old", :before_modifier)
  expect_head("order placed online", "orders placed online", :before_modifier)
  expect_head("user still online", "users still online", :before_modifier)
  expect for_count("items left", 1).text == "item left"
  expect for_count("items left", 3).text == "items left"
}

test "a time describes the noun before it" {
  expect_head("ticket created last week", "tickets created last week", :before_modifier)
  expect_head("visit this month", "visits this month", :before_modifier)
  expect_head("task due tomorrow", "tasks due tomorrow", :before_modifier)
  expect_head("SALE_LAST_QUARTER", "SALES_LAST_QUARTER", :before_modifier)
  expect_head(
    "person signed up this year (estimate)",
    "people signed up this year (estimate)",
    :before_modifier,
  )
  expect_head(
    "account permanently closed last month",
    "accounts permanently closed last month",
    :before_modifier,
  )
  expect for_count("tickets created last week", 1).text == "ticket created last week"
}

test "a time that follows no noun is the head" {
  expect_head("last week", "last weeks", :last_word)
  expect_head("the next quarter", "the next quarters", :last_word)
  expect_head("student's last year", "student's last years", :last_word)
  expect_head("students' last year", "students' last years", :last_word)
  expect_head("order placed the next week", "order placed the next weeks", :last_word)
  expect_head("my very last weekend", "my very last weekends", :last_word)
}

test "a period that isn't a known time, or that's in an entry, is the head" {
  expect_head("employee last day", "employee last days", :last_word)
  expect_head("leap year", "leap years", :last_word)

  var vocabulary = Vocabulary.new()
  vocabulary.add("fiscal last quarter", "fiscal last quarters")
  for given in ["fiscal last quarter", "fiscal last quarters"] {
    expect plural(given, vocabulary).text == "fiscal last quarters"
    expect singular(given, vocabulary).text == "fiscal last quarter"
  }
}

test "a participle takes its particle with it" {
  expect_head("user signed in", "users signed in", :before_modifier)
  expect_head("user signed-in", "users signed-in", :before_modifier)
  expect_head("person signed up today", "people signed up today", :before_modifier)
  expect_head("ticket sold out", "tickets sold out", :before_modifier)
  expect_head("light left on", "lights left on", :before_modifier)
}

test "two descriptions may be joined" {
  expect_head("file added or removed", "files added or removed", :before_modifier)
  expect_head("user signed in and not away", "users signed in and not away", :before_modifier)
}

test "the word that joins two others isn't the head" {
  expect_head("before and after photo", "before and after photos", :last_word)
  expect_head("lost and found", "lost and founds", :last_word)
  expect_head("user online or on call", "users online or on call", :before_modifier)
  expect_head("logical or in a loop", "logical ors in a loop", :before_preposition)
}

test "a state that follows no noun is the head, and one in front of a noun isn't" {
  expect_head("five-year-old", "five-year-olds", :last_word)
  expect_head("left turn", "left turns", :last_word)
  expect_head("open ticket", "open tickets", :last_word)
  expect_head("signed in user", "signed in users", :last_word)
  expect_head("scheduled check in", "scheduled check ins", :last_word)
  expect_head("drop off", "drop offs", :last_word)
  expect_head("open", "opens", :last_word)
  expect_head("the left", "the lefts", :last_word)
  expect_head("signed in", "signed ins", :last_word)
  expect_head("right or left", "right or lefts", :last_word)
  expect_head("active or inactive", "active or inactives", :last_word)
}

test "a preposition between a word and its repeat is read as if it had hyphens" {
  expect_head("face to face meeting", "face to face meetings", :last_word)
  expect_head("End to end test", "End to end tests", :last_word)
  expect_head(
    "one on one meeting with a client",
    "one on one meetings with a client",
    :before_preposition,
  )
  expect_head("friend of friend", "friends of friend", :before_preposition)
}

test "a word that starts a clause doesn't join a repeat" {
  expect_head("file that file owners share", "files that file owners share", :before_preposition)
}

// The words below are written out, so that one that's lost from a list fails a test.
test "each preposition and each word that starts a clause ends the head's part" {
  listing = """
    about above across after against along amid among amongst around as at atop before behind below
    beneath beside between beyond by de despite du during excluding for from in including into near
    of on onto over per regarding since that through throughout to toward towards under underneath
    until upon versus via vs which who whose with within without à
    """

  for word in listing.words() {
    expect_head("note {word} page", "notes {word} page", :before_preposition)
  }
}

test "each modifier and irregular participle is passed over" {
  listing = """
    ago apparent available bought chosen designate done due elect emeritus errant found given hidden
    incarnate known lost made missing overdue paid payable pending presumptive receivable remaining
    seen sent shown sold spent taken used written d'état d’état
    """

  for word in listing.words() { expect_head("item {word}", "items {word}", :before_modifier) }
  expect_head("point won off", "points won off", :before_modifier)
}

// These come from English's irregular verbs, and not from the package's list. Those that are also
// nouns, such as "cut" and "read", are left out.
test "the participle of each everyday irregular verb is passed over" {
  listing = """
    beaten begun blown bought broken brought built caught chosen done drawn driven eaten flown
    forbidden forgiven forgotten found frozen given gone heard held hidden kept known lost made met
    overridden overwritten paid rebuilt redone resent rewritten seen sent shown sold spent spoken
    stolen stuck sung taken taught thrown told torn undone unpaid unseen unsent unsold withdrawn
    withheld worn written
    """

  for word in listing.words() { expect_head("item {word}", "items {word}", :before_modifier) }
}

test "each adverb is passed over, unless it's a noun that ends the phrase" {
  listing = """
    already automatically being currently first just last manually never newly not previously
    recently still successfully yet
    """

  for word in listing.words() {
    expect_head("file {word} saved", "files {word} saved", :before_modifier)
  }

  expect_head("whisky still", "whisky stills", :last_word)
}

test "the word after an opening determiner is part of the name" {
  for word in "a an each every her his its my our the their your".words() {
    expect_head("{word} on switch", "{word} on switches", :last_word)
  }

  expect_head("small a in bold", "small a's in bold", :before_preposition)

  // The way back is ambiguous, since "As" spells a preposition.
  expect plural("plan A for Monday").text == "plan As for Monday"
}

test "a particle or a preposition that ends a compound only adds an s" {
  for word in prepositions.union(particles) {
    // No compound ends in "as", "versus" or the French "du".
    if word.ends_with("s") or word == "du" { continue }
    expect_head("walk-{word}", "walk-{word}s", :last_word)
  }
}

test "each bound pair acts as one word" {
  listing = """
    add_on built_in check_in drive_through drop_in follow_on hands_on how_to log_in log_on logged_in
    opt_in out_of pass_through plug_in sign_in sign_on signed_in trade_in up_to walk_in
    """

  for pair in listing.words() { expect_head("{pair} page", "{pair} pages", :last_word) }
  expect_head("time out period", "time out periods", :last_word)
}

test "a noun that ends in -ed isn't taken for a participle" {
  listing = """
    airbed amoled bed biped bloodshed bobsled cowshed daybed deathbed embed flatbed flowerbed hatred
    hotbed hundred moped newlywed oled purebred quadruped riverbed seabed shed shred sickbed speed
    sunbed testbed thoroughbred toolshed waterbed watershed woodshed
    """

  for word in listing.words() { expect_head("big {word}", "big {word}s", :last_word) }
}

test "each compound has its known plural" {
  listing = """
    adjutant-general/adjutants-general auditor-general/auditors-general body-politic/bodies-politic
    comptroller-general/comptrollers-general consul-general/consuls-general
    court-martial/courts-martial director-general/directors-general face-to-face/face-to-faces
    four-by-four/four-by-fours free-for-all/free-for-alls going-over/goings-over
    good-for-nothing/good-for-nothings governor-general/governors-general hand-held/hand-helds
    hanger-on/hangers-on head-to-head/head-to-heads hors-d'oeuvre/hors-d'oeuvres
    hors-d’oeuvre/hors-d’oeuvres human-being/human-beings inspector-general/inspectors-general
    listener-in/listeners-in looker-on/lookers-on minister-plenipotentiary/ministers-plenipotentiary
    notary-public/notaries-public one-on-one/one-on-ones passer-by/passers-by
    poet-laureate/poets-laureate postmaster-general/postmasters-general
    secretary-general/secretaries-general sergeant-major/sergeants-major
    solicitor-general/solicitors-general stick-in-the-mud/stick-in-the-muds summing-up/summings-up
    surgeon-general/surgeons-general two-by-four/two-by-fours tête-à-tête/tête-à-têtes
    """

  for pair in parse_pairs(listing) { expect_head(pair.singular, pair.plural, :compound) }
}

test "an entry for a compound's other word doesn't move its head" {
  var vocabulary = Vocabulary.new()
  vocabulary.add("general", "generalz")
  vocabulary.add("up", "upz")
  expect plural("attorney general", vocabulary).text == "attorneys general"
  expect plural("runner up", vocabulary).text == "runners up"
}

// An "and" needs a description after it, and "d's" isn't French.
expect plural("value masked or").head == "or"
expect singular("small d's").text == "small d"

test "any hyphen joins words, and any brackets are passed over" {
  dash = each("-", "\u{2010}", "\u{2011}")
  expect_head("end{dash}of{dash}line mark", "end{dash}of{dash}line marks", :last_word)

  note = each("(draft)", "[draft]", "\{draft}")
  expect_head("file {note}", "files {note}", :before_modifier)
  expect_head("file {note} copy", "file {note} copies", :last_word)
}
