fn spellings(phrase: Str) -> List<Str> { split(phrase).map(word => phrase[word.start..word.end]) }

expect spellings("  mother-in-law's\tuser_id (old).")
  == ["mother", "in", "law's", "user", "id", "old"]

expect spellings("R&D & C++, 'o’clock'") == ["R&D", "C++", "o’clock"]
expect spellings("a Ph.D. or Ph.D.s in v1.2.") == ["a", "Ph.D.", "or", "Ph.D.s", "in", "v1.2"]
expect spellings("Élan cafe\u{301} ❤️") == ["Élan", "cafe\u{301}"]
expect split(each("", " ", "--", "'")).is_empty()

test "words are in order, and hold every letter and digit" (phrase: Text) {
  var at = 0
  for word in split(phrase) {
    expect at <= word.start < word.end
    expect not phrase[at..word.start].char_list().any(is_letter_or_digit)
    expect word.key.char_count() == phrase[word.start..word.end].char_count()
    at = word.end
  }

  expect not phrase[at..].char_list().any(is_letter_or_digit)
}

expect split("a) (b [c]) d").map(word => word.depth) == [0, 1, 2, 0]
expect split("a-b - c--d").map(word => word.is_hyphenated) == [false, true, false, false]

test "any space, dash, underscore or slash separates words" {
  gap = each(" ", "\t", "\n", "\u{a0}", "\u{3000}", "-", "\u{2010}", "\u{2011}", "—", "_", "/", ",")
  expect spellings("é{gap}猫") == ["é", "猫"]
}

expect spellings("C#, 10% of example.com.") == ["C#", "10%", "of", "example.com"]
