// Tells a measure, such as "{count}%" or "{count} GB", from a number of things.
import ./tokens { Token }
import ./vocabulary { Vocabulary }
import ./words { Word, word_set }

const currencies: List<Text> = ["$", "£", "€"]

// These match only in the same capitals.
const units = word_set("ms s h d mm cm m km mi ft mg g kg oz ml px kB KB MB GB TB")

// Returns true if the "{count}" that's the token at `at` is part of a measure.
pub fn is_measure(
  message: Str,
  all_tokens: [Token],
  all_words: [Word],
  at: Size,
  vocabulary: Vocabulary,
) -> Bool {
  proved require at < all_tokens.size and tokens.are_in(message, all_tokens)
  proved require all_tokens.size <= all_words.size

  count = all_tokens[at]
  if currencies.any(sign => message[..count.start].ends_with(sign)) { return true }
  if without_one_space(message[count.end..]).starts_with("%") { return true }

  next = all_tokens.get(at + 1) else return false
  if words.is_hyphen(next.gap_before_braces()) { return true }

  without_one_space(next.gap).is_empty()
    and units.has(next.spelling(message))
    and not next.is_hyphenated
    and not vocabulary.has_entry_at(all_words, at + 1)
}

// Drops a text's first character if it's a space, which a line break isn't.
fn without_one_space(text: Str) -> Str {
  var rest = text
  first = rest.next_char() else return text
  if first.is_space() and not tokens.is_line_break(first) { rest } else { text }
}
