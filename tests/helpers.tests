// What the tests share.
import plurals { Vocabulary, agree, plural, singular, singulars }

// Expects either form of a phrase to lead to both.
pub fn expect_phrases(one: Str, many: Str, vocabulary: Vocabulary = Vocabulary.new()) {
  for given in [one, many] {
    expect plural(given, vocabulary).text == many
    expect singular(given, vocabulary).text == one
  }
}

// Expects either form of a message to lead to both. A "#" stands for the count.
pub fn expect_messages(one: Str, many: Str, vocabulary: Vocabulary = Vocabulary.new()) {
  for given in [one, many] {
    message = given.replace("#", `{count}`)
    for count in [1, -1] {
      expect agree(message, count, vocabulary).text == one.replace("#", "{count}")
    }

    for count in [0, 2, -2, 3, 21] {
      expect agree(message, count, vocabulary).text == many.replace("#", "{count}")
    }
  }
}

pub fn vocabulary_of(entries: [(Str, Str)]) -> Vocabulary {
  var vocabulary = Vocabulary.new()
  for (one, many) in entries { vocabulary.add(one, many) }
  vocabulary
}

pub fn singular_texts(phrase: Str, vocabulary: Vocabulary = Vocabulary.new()) -> List<Text> {
  singulars(phrase, vocabulary).map(answer => answer.text)
}

pub fn titled(word: Str) -> Text { word[..1].upper_ascii() + word[1..] }
