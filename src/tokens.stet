// Splits a message into its words and its "{count}"s, and marks its verbs.
import ./addresses
import ./heads
import ./lexicon { Pair }
import ./vocabulary { Vocabulary }
import ./words { Word }

pub const count_placeholder = "\{count}"

const brackets = ascii_set("()[]\{}")

pub data Token {
  // These count bytes of the message.
  start: Size,
  end: Size,
  key: Text,
  is_count: Bool,
  // What's between it and the token before.
  gap: Text,
  // How many brackets are open around it.
  depth: Size,
  is_in_address: Bool,
  // Whether a hyphen joins it to a token on either side.
  is_hyphenated: Bool,
  // Whether it's straight after a preposition that isn't part of a noun.
  follows_preposition: Bool = false,
  verb: Pair? = none,
}

pub spec fn Token.is_in(self, message: Str) -> Bool {
  @start < @end and message.is_boundary(@start) and message.is_boundary(@end)
}

// The token is that word, or else it's a "{count}".
pub spec fn Token.stands_for(self, word: Word, message: Str) -> Bool {
  @is_in(message)
    and if @is_count {
      message[@start..@end] == count_placeholder
    } else {
      @start == word.start and @end == word.end
    }
}

// The tokens are whole characters of the message, are in order, and don't overlap.
pub spec fn are_in(message: Str, tokens: [Token]) -> Bool {
  (every token in tokens { token.is_in(message) }) and every at, token in tokens {
    every before in 0..at { tokens[before].end <= token.start }
  }
}

pub spec fn stand_for(tokens: [Token], all_words: [Word], message: Str) -> Bool {
  tokens.size <= all_words.size
    and every at, token in tokens { token.stands_for(all_words[at], message) }
}

// A token that has any byte of an address says so.
pub spec fn know_addresses(message: Str, tokens: [Token]) -> Bool {
  every token in tokens {
    token.is_in_address or addresses.is_outside(message, token.start, token.end)
  }
}

// Returns a token for each of the message's words.
pub fn split(message: Str, all_words: [Word], vocabulary: Vocabulary) -> List<Token> {
  proved require words.are_in(message, all_words)
  claim know_addresses(message, result)
  claim are_in(message, result) and stand_for(result, all_words, message)

  // A word's part in the sentence depends on the words before it, so they're marked in order.
  var tokens = unmarked(message, all_words)
  for at in 0..tokens.size {
    tokens[at].follows_preposition = follows_preposition(tokens, all_words, at, vocabulary)
    tokens[at].verb = verb_at(message, tokens, all_words, at, vocabulary)
  }

  tokens
}

// Returns the tokens with just what their spelling shows.
fn unmarked(message: Str, all_words: [Word]) -> List<Token> {
  proved require words.are_in(message, all_words)
  claim know_addresses(message, result)
  claim are_in(message, result) and stand_for(result, all_words, message)

  in_address = addresses.mark(message)
  var tokens = List<Token>(), done = 0, depth = 0
  for at, word in all_words {
    invariant tokens.size == at
      and are_in(message, tokens)
      and stand_for(tokens, all_words, message)
    invariant know_addresses(message, tokens)
    invariant done == (if at == 0 { 0 } else { tokens[at - 1].end }) and 0 <= depth <= done

    next = if all_words.get(at + 1) is some(after) { after.start } else { message.size }
    is_count = word.spelling(message) == "count"
      and message[done..word.start].ends_with("\{")
      and message[word.end..next].starts_with("}")

    // A "{count}" is one token, with its braces.
    (start, end) = if is_count { (word.start - 1, word.end + 1) } else { (word.start, word.end) }
    gap = message[done..start]
    depth = words.depth_after(gap, depth)
    is_in_address = in_address[start..end].has(true)
    is_hyphenated = at > 0 and words.is_hyphen(gap)
    if is_hyphenated { tokens[at - 1].is_hyphenated = true }
    tokens.push(Token {
      start,
      end,
      key: word.key,
      is_count,
      gap,
      depth,
      is_in_address,
      is_hyphenated,
    })

    done = end
  }

  tokens
}

fn follows_preposition(
  tokens: [Token],
  all_words: [Word],
  at: Size,
  vocabulary: Vocabulary,
) -> Bool {
  require at < tokens.size <= all_words.size

  at > 0
    and is_lone_preposition(tokens, at - 1)
    and is_straight(tokens[at].gap_before_braces())
    and not vocabulary.has_entry_at(all_words, at - 1)
}

// Returns the forms of the token at `at`, if it's a verb. It has to know already whether it follows
// a preposition, for the sake of "in May".
fn verb_at(
  message: Str,
  tokens: [Token],
  all_words: [Word],
  at: Size,
  vocabulary: Vocabulary,
) -> Pair? {
  proved require at < tokens.size <= all_words.size and tokens[at].is_in(message)

  pair = try vocabulary.find_verb(tokens[at].key)
  if tokens[at].follows_preposition and tokens[at].spelling(message) == "May" { return none }
  if may_be_verb(tokens, at) and not vocabulary.has_entry_at(all_words, at) { pair } else { none }
}

// Returns true at a preposition, apart from those of "add-on" and "check in".
fn is_lone_preposition(tokens: [Token], at: Size) -> Bool {
  require at < tokens.size

  if not heads.is_preposition(tokens[at].whole_word()) { return false }
  before = straight_before(tokens, at) else return true
  not heads.is_bound_pair(before.key, tokens[at].key)
}

// The verbs before `at` have to be marked already.
fn may_be_verb(tokens: [Token], at: Size) -> Bool {
  require at < tokens.size

  if tokens[at].is_hyphenated or tokens[at].is_count or tokens[at].is_in_address { return false }
  if at > 0 and is_underscore(tokens[at].gap) { return false }
  if tokens.get(at + 1) is some(next) and is_underscore(next.gap) { return false }
  before = straight_before(tokens, at) else return true
  before.verb is none and before.whole_word() is not ("to" | "not")
}

// Returns true for the gaps of "is_admin", "user__is" and "is_{role}".
fn is_underscore(gap: Str) -> Bool {
  joint = gap.trim_start_chars("}").trim_end_chars("\{")
  not joint.is_empty() and joint.bytes.all(byte => byte == '_')
}

// Returns the token before the one at `at`, unless a stop or a bracket comes between them.
pub fn straight_before(tokens: [Token], at: Size) -> read Token? {
  require at < tokens.size

  if at == 0 or not is_straight(tokens[at].gap) { return none }
  tokens[at - 1]
}

pub fn word_before(tokens: [Token], at: Size) -> Str {
  require at < tokens.size

  if straight_before(tokens, at) is some(before) { before.whole_word() } else { "" }
}

pub fn is_straight(gap: Str) -> Bool { not has_stop(gap) and gap.bytes.find_in(brackets) is none }

// Returns its key, or nothing if it's only part of a name, as the "to" of "how-to" is.
pub fn Token.whole_word(self) -> Str {
  if @is_hyphenated { "" } else { @key }
}

// The braces of "in {folder}" don't part its words, since they go when it's filled in.
pub fn Token.gap_before_braces(self) -> Str { @gap.trim_end_chars("\{") }

pub fn Token.spelling(self, message: Str) -> Str {
  proved require @is_in(message)

  message[@start..@end]
}

// Returns true if a gap has a line break, or one of . , ! ? : ; before a space. The dot of "U.S."
// is in its word, and so it isn't in a gap.
pub fn has_stop(gap: Str) -> Bool {
  var follows_mark = false
  for c in gap.chars {
    if is_stop(follows_mark, c) { return true }
    follows_mark = is_mark(c)
  }

  false
}

// The same, where brackets hide a stop. `depth` brackets are open before the gap, and the outer
// `level` of them hide nothing. It's a stop when one of those closes.
pub fn has_stop_at_level(gap: Str, depth: Size, level: Size) -> Bool {
  var open: Int = depth, follows_mark = false
  for c in gap.chars {
    if c is '(' | '[' | '{' { open += 1 }
    if c is ')' | ']' | '}' and open > 0 { open -= 1 }
    if open < level or open == level and is_stop(follows_mark, c) { return true }
    follows_mark = is_mark(c)
  }

  false
}

fn is_stop(follows_mark: Bool, c: Char) -> Bool {
  follows_mark and c.is_space() or is_line_break(c)
}

pub fn is_line_break(c: Char) -> Bool { c is '\n'..='\r' | '\u{85}' | '\u{2028}' | '\u{2029}' }

fn is_mark(c: Char) -> Bool { c is '.' | ',' | '!' | '?' | ':' | ';' }
