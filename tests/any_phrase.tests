// Rules that have to hold of any phrase, tried through the public interface.
import plurals { Vocabulary, plural, singular, singulars }
import unicode
import ./helpers { titled }

// Phrases that are built from these reach every rule, which random text seldom does.
const pieces_listing = "child|Axes|CITY|advice|URL|CPUS|OSes|s|'s|es|x|of|in|the|not|changed|"
  + "attorney|General|d'|userID|Ph.D.|9|İ|ß|ǅ|\u{212a}|\u{301}|猫| | | |-|-|(|)|_|.|’|&"

const spellings: List<Text> = pieces_listing.split('|').map(piece => "{piece}")

type Piece = Int where 0 <= it < 39

expect spellings.size == 39

fn phrase_of(pieces: [Piece]) -> Text { pieces.map(piece => spellings[piece]).join("") }

fn expect_sound(phrase: Str, vocabulary: Vocabulary) {
  offered = singulars(phrase, vocabulary)
  expect Set.of(offered.map(answer => answer.text)).size == offered.size

  for answer in offered + [plural(phrase, vocabulary)] {
    after = phrase[answer.head_at + answer.head.size..]
    form = answer.text[answer.head_at..answer.text.size - after.size]
    expect (answer.rule is :no_word) == answer.head.is_empty()
    expect form.is_empty() == answer.head.is_empty()
    for word in [answer.head[..], form] {
      expect not word.char_list().any(c => c.is_space() or c is '-' | '_' | '(' | ')' | ',')
    }

    if answer.rule is :uncountable | :no_word { expect answer.text == phrase }
    if not answer.head.char_list().any(unicode.is_upper) {
      expect not form.char_list().any(unicode.is_upper)
    }
  }
}

test "any text gets sound answers" (phrase: Text) { expect_sound(phrase, Vocabulary.new()) }

test "any mix of awkward words gets sound answers" (pieces: List<Piece>) {
  expect_sound(phrase_of(pieces), Vocabulary.new())
}

test "any entry that's accepted gets sound answers" (
  before: List<Piece>,
  one: Piece,
  many: List<Piece>,
  after: List<Piece>,
) {
  var vocabulary = Vocabulary.new()
  (singular_form, plural_form) =
    (phrase_of(before + [one] + after), phrase_of(before + many + after))
  vocabulary.add(singular_form, plural_form) catch _ { return }
  for phrase in [singular_form, plural_form] {
    expect_sound(phrase, vocabulary)
    expect plural(phrase, vocabulary).rule is :user_entry
    expect singular(phrase, vocabulary).rule is :user_entry
  }
}

test "every pair of awkward words gets sound answers" {
  for first in spellings {
    for second in spellings { expect_sound(first + second, Vocabulary.new()) }
  }
}

test "no word that ends in an apostrophe and S gains another ending" {
  ending = each("'s", "’s", "'S", "’S")
  for owner in "baker BAKER child x CD MP3 1990 R&D C++ Jr. INC. Ph.D. U.S.A. userID é".words() {
    for phrase in ["{owner}{ending}", "the {owner}{ending} (old)"] {
      expect plural(phrase).text == phrase
      expect plural(phrase).head.size > ending.size
      expect singular(phrase).text == phrase or singular(phrase).text == phrase.replace(ending, "")
    }
  }
}

type Letter = u8 where 'a' <= it <= 'z'

test "an ordinary word's capitals carry over" (letters: List<Letter>, ending: Ending) {
  // The first letters keep it from being taken for an acronym.
  word = "bau" + letters.map(letter => "{Char(letter)}").join("") + ending.name
  for (small, title, upper) in [
    (plural(word), plural(titled(word)), plural(word.upper_ascii())),
    (singular(word), singular(titled(word)), singular(word.upper_ascii())),
  ] {
    expect title.text == titled(small.text) and upper.text == small.text.upper_ascii()
  }
}

type Ending = y | ies | s | ch | man | men | life | lives | sis | mouse | mice | t

test "long phrases and words have no limit" {
  filler = "big ".repeat(20_000)
  expect plural("{filler}box of {filler}").text == "{filler}boxes of {filler}"
  stem = "a".repeat(100_000)
  expect singular("{stem}ries").text == "{stem}ry"
}
