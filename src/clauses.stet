// Finds the part of a message that its count belongs to.
import ./tokens { Token, has_stop_at_level }

// These are indexes of tokens. The clause runs from the first "{count}", or else from the start, to
// the next stop.
pub data Clause {
  count: Size?,
  // The counted phrase is `first..phrase_end`.
  first: Size,
  phrase_end: Size,
  end: Size,
  // A token in more brackets than this is hidden.
  level: Size,
}

pub fn find(all_tokens: [Token]) -> Clause {
  count = all_tokens.find_where(token => token.is_count())
  (first, level) = match count {
    some(at) => (at + 1, all_tokens[at].depth)
    none => (0, all_tokens.map(token => token.depth).min() else 0)
  }

  var end = first
  while end < all_tokens.size {
    decreases all_tokens.size - end

    if end > 0 and has_stop_at_level(all_tokens[end].gap, all_tokens[end - 1].depth, level) {
      break
    }

    end += 1
  }

  for at in first..end {
    is_hidden = all_tokens[at].depth > level
    if not is_hidden and (all_tokens[at].verb is not none or is_relative(all_tokens, at)) {
      return Clause { count, first, phrase_end: at, end, level }
    }
  }

  Clause { count, first, phrase_end: end, end, level }
}

fn is_relative(all_tokens: [Token], at: Size) -> Bool {
  require at < all_tokens.size

  word = all_tokens[at].whole_word()
  word is "which" | "who" or word == "that" and at > 0
}
