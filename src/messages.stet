// Makes the plain text of a message agree with its count.
import ./changes { Change, Reason }
import ./clauses { Clause, demonstrative }
import ./counted
import ./lexicon { Number }
import ./measures
import ./phrase_ends
import ./placeholders
import ./promises {
  gives_text, inflects, is_as_alone, is_one_word_or_count, is_part, spares_addresses,
  spares_placeholders,
}
import ./tokens { Token }
import ./verbs { respell }
import ./vocabulary { Vocabulary }
import ./words

// A finished message, and the changes that made it, in order.
pub data Message { text: Text, changes: List<Change> }

pub Message is Shown {
  fn text(self) -> Text { @text }
}

// What a message's words say, whatever its count.
pub data Outline {
  tokens: List<Token>,
  clause: Clause,
  // The counted phrase, and the byte at which it starts.
  phrase: Text,
  phrase_at: Size,
  // Whether the first "{count}" is in a measure, which nothing agrees with.
  is_measure: Bool,
}

// The head of the counted phrase. It's in the token at `index`, and `change` gives it the form that
// it gets alone.
data Head { index: Size, change: Change, kind: counted.Kind }

// Finishes a message that's plain text, with its tags and entities already read.
pub fn finish_plain(message: Str, count: Int, vocabulary: Vocabulary) -> Message {
  spec wanted = number_for(count)

  claim gives_text(message, result)
  claim every change in result.changes { is_one_word_or_count(message, count, vocabulary, change) }
  claim every change in result.changes { is_as_alone(message, wanted, vocabulary, change) }
  claim every change in result.changes { spares_placeholders(message, change) }
  claim every change in result.changes { spares_addresses(message, count, change) }

  outline = read(message, vocabulary)
  head = outline.find_head(message, number_for(count), vocabulary)
  in_placeholder = placeholders.mark(message)
  var made = List<Change>()
  for at in 0..outline.tokens.size {
    invariant if made.last() is some(last) { at > 0 and last.end() <= outline.tokens[at - 1].end }
    invariant every change in made { is_one_word_or_count(message, count, vocabulary, change) }
    invariant every change in made { is_as_alone(message, wanted, vocabulary, change) }

    token = outline.tokens[at]
    is_kept = token.is_in_address or in_placeholder[token.start..token.end].has(true)
    if is_kept and not token.is_count { continue }
    change = outline.change_at(message, at, head, count) else continue
    proof placeholders.are_spared(message, in_placeholder, token, change)
    if change.new_text != change.old_text { made.push(change) }
  }

  Message { text: changes.apply(message, made), changes: made }
}

fn number_for(count: Int) -> Number {
  if count is 1 | -1 { :singular } else { :plural }
}

pub fn read(message: Str, vocabulary: Vocabulary) -> Outline {
  claim tokens.are_in(message, result.tokens) and tokens.know_addresses(message, result.tokens)
  claim tokens.stand_for(result.tokens, vocabulary.split(message), message)
  claim is_part(message, result.phrase_at, result.phrase)

  all_words = vocabulary.split(message)
  all_tokens = tokens.split(message, all_words, vocabulary)
  bounds = phrase_ends.find(message, all_tokens, all_words, vocabulary)
  clause = clauses.find(all_tokens, all_words, bounds, vocabulary)
  is_measure =
    bounds.count is some(at) and measures.is_measure(message, all_tokens, all_words, at, vocabulary)
  phrase = message[bounds.start..bounds.end]
  Outline { tokens: all_tokens, clause, phrase, phrase_at: bounds.start, is_measure }
}

fn Outline.find_head(self, message: Str, wanted: Number, vocabulary: Vocabulary) -> Head? {
  proved require is_part(message, @phrase_at, @phrase)
  claim if result is some(head) {
    head.is_in(message, @tokens) and inflects(@phrase, @phrase_at, wanted, vocabulary, head.change)
  }

  follows_count = @clause.phrase.count is not none
  found = try counted.read(@phrase, wanted, vocabulary, follows_count)
  alone = found.alone
  after = @phrase.size - alone.head_at - alone.head.size
  change = Change {
    at: @phrase_at + alone.head_at,
    old_text: alone.head,
    new_text: alone.text[alone.head_at..alone.text.size - after],
    reason: :noun(alone.rule),
  }

  end = change.at + change.old_text.size
  index = try @tokens.find_where(token => token.start <= change.at and end <= token.end)
  Head { index, change, kind: found.kind }
}

spec fn Head.is_in(self, message: Str, all_tokens: [Token]) -> Bool {
  @index < all_tokens.size
    and @change.is_in(message)
    and @change.reason is :noun(_)
    and is_within(@change, all_tokens[@index])
}

spec fn is_within(change: Change, token: Token) -> Bool {
  token.start <= change.at and change.end() <= token.end
}

// Each token has at most one change, so that no two overlap. It may leave the token as it was.
fn Outline.change_at(self, message: Str, at: Size, head: Head?, count: Int) -> Change? {
  proved require at < @tokens.size and @tokens[at].is_in(message)
  proved require if head is some(noun) { noun.is_in(message, @tokens) }
  claim if result is some(change) {
    change.is_in(message)
      and is_within(change, @tokens[at])
      and (if change.reason is :noun(_) { head is some(noun) and change == noun.change })
      and (if change.reason is :count { change.new_text == count.with_commas() })
      and if @tokens[at].is_count {
        change.reason is :count and change.old_text == @tokens[at].spelling(message)
      }
  }

  token = @tokens[at]
  if token.is_count {
    return change_to(message, token, count.with_commas(), :count)
  }

  if @is_measure or head?.kind is some(:uncountable) { return none }
  if count != 1 and @clause.is_counting_article(@tokens, at) {
    return change_to(message, token, count.with_commas(), :count)
  }

  (spelling, wanted) = (token.spelling(message), number_for(count))
  if @clause.is_determiner_place(@tokens, at) and demonstrative(token.whole_word()) is some(pair) {
    return change_to(message, token, respell(spelling, pair, wanted), :determiner)
  }

  if token.verb is some(pair) and @clause.agrees(@tokens, at, head?.index) {
    return change_to(message, token, respell(spelling, pair, wanted), :verb)
  }

  if head is some(noun) and noun.index == at and noun.kind is :noun { noun.change } else { none }
}

fn change_to(message: Str, token: Token, take new_text: Text, take reason: Reason) -> Change {
  proved require token.is_in(message)

  Change { at: token.start, old_text: token.spelling(message), new_text, reason }
}
