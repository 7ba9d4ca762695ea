// Returns a verb in both numbers, or nothing for any other word.
fn both_forms(word: Str, verbs: Verbs = Verbs.new()) -> Text {
  pair = verbs.find(key_of(word)) else return ""
  "{respell(word, pair, :singular)}/{respell(word, pair, :plural)}"
}

// The words are written out, so that one that's lost from a list fails a test.
test "each changing verb reaches both numbers, with its own capitals and apostrophe" {
  listing = """
    is/are was/were has/have does/do isn't/aren't wasn't/weren't hasn't/haven't doesn't/don't
    Is/Are Was/Were Has/Have Does/Do Isn't/Aren't Wasn't/Weren't Hasn't/Haven't Doesn't/Don't
    """

  for item in listing.words() {
    for pair in ["{item}", item.upper_ascii(), item.replace("'", "’")] {
      for word in pair.split('/') { expect both_forms(word) == pair }
    }
  }
}

test "each other verb never changes" {
  listing = """
    can cannot can't can’t could couldn't couldn’t did didn't didn’t had may must should will won't
    WON’T Would wouldn't shouldn’t hadn't Might SHALL
    """

  for word in listing.words() { expect both_forms(word) == "{word}/{word}" }
}

expect both_forms(each("needs", "be", "isnt", "mustn't")) == ""

test "the latest pair that has a word wins, whichever side it's on" {
  verbs = Verbs.of(parse_pairs("needs/need need/needen is/be"))
  expect both_forms("needs", verbs) == "needs/need"
  expect both_forms("need", verbs) == "need/needen"
  expect both_forms("is", verbs) == "is/be" and both_forms("are", verbs) == "is/are"
}

test "an added pair matches either apostrophe" {
  verbs = Verbs.of(parse_pairs("isn’t/ain’t"))
  expect both_forms("isn't", verbs) == "isn't/ain't"
  expect both_forms("Ain’t", verbs) == "Isn’t/Ain’t"
}
