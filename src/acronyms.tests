import ../plurals { plural, singular }
import ./lexicon { parse_pairs }
import ./suffixes

const examples = """
  URL/URLs ID/IDs PIN/PINs OS/OSes SMS/SMSes DNS/DNSes HTML/HTMLs KPI/KPIs NGO/NGOs MP3/MP3s
  B2B/B2Bs R&D/R&Ds U.F.O./U.F.O.s A/As S/Ses X/Xs x/x's s/s's cpu/cpus Api/Apis dns/dnses
  """

test "an acronym keeps its spelling, and adds a small ending" {
  for pair in parse_pairs(examples) {
    for given in [pair.singular, pair.plural] {
      expect plural("my {given}").text == "my {pair.plural}"
      expect singular("my {given}").text == "my {pair.singular}"
      expect plural(given).rule is :acronym
    }
  }
}

test "every listed acronym works in both directions" {
  for listed in (always + " " + only_in_capitals).words() {
    acronym = listed.upper_ascii()
    many = acronym + if acronym.ends_with("S") { "es" } else { "s" }
    expect plural(acronym).text == many
    expect singular(many).text == acronym
    expect singular(many.upper_ascii()).text == if acronym == "POS" { "POSE" } else { acronym }
    expect singular(acronym).text == acronym
  }
}

test "no listed acronym hides a noun that has the same plural" {
  // These are what a suffix rule would give, and none is a word.
  hidden = "awse cmse dbmse dnse gpse httpse iosis ose smse tlse vcse"
  for listed in always.words() {
    many = plural(listed).text
    guess = suffixes.apply(many, :singular).word
    if guess != many and not hidden.words().has(guess) { expect singular(many).text == guess }
  }
}

test "a word among capitals isn't taken for an acronym" {
  for pair in parse_pairs("CAT/CATS CITY/CITIES BOX/BOXES FLY/FLIES MYTH/MYTHS STRING/STRINGS") {
    expect plural("BIG {pair.singular}").text == "BIG {pair.plural}"
    expect singular(pair.plural).text == pair.singular
  }

  expect plural("pin").rule is :suffix(_, _)
}

test "a head in capitals beside small letters is an acronym, if it would only add S" {
  for (one, many) in [
    ("new ETF", "new ETFs"),
    ("Open PO", "Open POs"),
    ("EV for sale", "EVs for sale"),
    ("big CAT", "big CATs"),
    ("big MYTH", "big MYTHs"),
    ("big STRING", "big STRINGs"),
    ("my newETF", "my newETFs"),
    ("new_ETF", "new_ETFs"),
    ("newETF", "newETFs"),
    ("getUserETF", "getUserETFs"),
  ] {
    for given in [one, many] {
      expect plural(given).text == many and plural(given).rule is :acronym
      expect singular(given).text == one and singular(given).rule is :acronym
    }
  }
}

test "any other head in capitals keeps its rule" {
  for (one, many) in [
    ("big CITY", "big CITIES"),
    ("big BOX", "big BOXES"),
    ("big FLY", "big FLIES"),
    ("new CHILD", "new CHILDREN"),
    ("big PIE", "big PIES"),
    ("NEW ETF", "NEW ETFS"),
    ("2 ETF", "2 ETFS"),
    ("ETF", "ETFS"),
    ("NEW_ETF", "NEW_ETFS"),
    ("myBOX", "myBOXES"),
    ("newCHILD", "newCHILDREN"),
  ] {
    for given in [one, many] {
      expect plural(given).text == many and plural(given).rule is not :acronym
      expect singular(given).text == one and singular(given).rule is not :acronym
    }
  }

  expect plural("new ETFS").text == "new ETFS" and singular("new ETFS").text == "new ETF"
}

test "other ways to write an ending are understood" {
  for pair in parse_pairs("CD/CD's CD/CD’s 1990/1990's 747/747s Ph.D./Ph.D.s NASA/NASAs") {
    expect singular(pair.plural).text == pair.singular
    expect plural(pair.plural).text == pair.plural
  }

  expect singular("baker's").text == "baker's"
}

test "an ending with an apostrophe isn't added twice" {
  expect plural("Ph.D.'s").text == "Ph.D.'s" and singular("Ph.D.'s").text == "Ph.D."
  for possessive in ["Acme Inc.'s", "MP3'S"] { expect plural(possessive).text == possessive }
}

// These are written out, so that one that's lost from a list fails a test.
test "everyday acronyms are known" {
  in_any_capitals = """
    abi acl adr ai api apk atm aws cd ceo cio cli cms cpu csv cv dbms dns ecu emr erp eta etl faq
    gif gps gpu gui guid https iban ico ide ios iou ip ipo iq ira isbn iso isp jpeg json lan mcu oem
    os otp pc pdf pos pr psu roi sdk sku sla slo sms suv tls tpu tv uav ufo ui uid upc uri url usb
    uuid vcs vip vm vpn yaml
    """

  for word in in_any_capitals.words() { expect plural(word).rule is :acronym }
  for word in "COO ID LED OLED PIN RAM ROM SIM WAN C++ C#".words() {
    expect plural(word).text == "{word}s" and plural(word).rule is :acronym
  }
}

test "a word in capitals isn't an acronym because of how it starts" {
  listing = """
    BLOCK BRICK CHAIR CHLORIDE CHROME CLOCK CRAB CZAR DHOW DJINN DRUM DWELLER FJORD FLAG FROG GHOST
    GLOVE GNOME GRAPE KHAN KLAXON KNOT KRONE LLAMA MCINTYRE MNEMONIC PHONE PHLEGM PHRASE PLAN
    PNEUMONIA PRIZE PSALM PTARMIGAN RHYME SCALE SCHOOL SCHLEP SCHMUCK SCHNAUZER SCLERA SCREEN SHIP
    SHMUCK SHRUB SKILL SLOT SMILE SNAKE SPOON SPHERE SPLINT SPRING SQUARE STAR STREET SVELTE SWAN
    THING THREAD THWART TREE TSAR TWIG WHEEL WREN ZHOU ÉTÉ
    """

  for word in listing.words() { expect plural(word).text == "{word}S" }
  expect plural("ZLOTY").text == "ZLOTIES"
}

test "an acronym's plural isn't read as the exception that it spells" {
  for pair in parse_pairs("BU/BUs IRI/IRIs GA/GAs") {
    for given in [pair.singular, pair.plural] {
      expect plural("new {given}").text == "new {pair.plural}"
      expect singular("new {given}").text == "new {pair.singular}"
    }
  }

  expect singular("OASes").text == "OAS"
}
