// Makes a whole message agree with its count.
import ./changes { Change, Reason }
import ./clauses { Clause, demonstrative }
import ./counted { Counted }
import ./lexicon { Number }
import ./tokens { Token }
import ./verbs { respell }
import ./vocabulary { Vocabulary }

// A finished message, and the changes that made it, in order.
pub data Message { text: Text, changes: List<Change> }

pub Message is Shown {
  fn text(self) -> Text { @text }
}

// The head of the counted phrase. It's in the token at `index`, and `change` gives it the form that
// it gets alone.
data Head { index: Size, change: Change, kind: counted.Kind }

// A message that has been read, and the count that it's to agree with.
data Reading { message: Str, tokens: List<Token>, clause: Clause, head: Head?, count: Int }

pub fn agree(message: Str, count: Int, vocabulary: Vocabulary) -> Message {
  all_tokens = tokens.split(message, vocabulary)
  clause = clauses.find(all_tokens)
  head = find_head(message, all_tokens, clause, number_for(count), vocabulary)
  reading = Reading { message, tokens: all_tokens, clause, head, count }

  var made = List<Change>()
  for at in 0..reading.tokens.size {
    change = reading.change_at(at) else continue
    if change.new_text != change.old_text { made.push(change) }
  }

  Message { text: changes.apply(message, made), changes: made }
}

fn number_for(count: Int) -> Number {
  if count is 1 | -1 { :singular } else { :plural }
}

fn find_head(
  message: Str,
  all_tokens: [Token],
  clause: Clause,
  wanted: Number,
  vocabulary: Vocabulary,
) -> Head? {
  if clause.first == clause.phrase_end { return none }

  start = if clause.count is some(at) { all_tokens[at].end } else { 0 }
  whole = message[start..all_tokens[clause.phrase_end - 1].end]
  phrase = counted.without_closing_adverbs(whole, vocabulary)
  found = try counted.read(phrase, wanted, vocabulary, follows_count: clause.count is not none)

  alone = found.alone
  after = phrase.size - alone.head_at - alone.head.size
  change = Change {
    at: start + alone.head_at,
    old_text: alone.head,
    new_text: alone.text[alone.head_at..alone.text.size - after],
    reason: :noun(alone.rule),
  }

  index = try all_tokens.find_where(token => token.end > change.at)
  Head { index, change, kind: found.kind }
}

// Each token has at most one change, so that no two overlap.
fn Reading.change_at(self, at: Size) -> Change? {
  require at < @tokens.size

  token = @tokens[at]
  if token.is_count() { return @replace(at, @count.with_commas(), :count) }
  if @head is some(head) and head.kind is :uncountable { return none }
  if @count != 1 and @clause.is_counting_article(@tokens, at) {
    return @replace(at, @count.with_commas(), :count)
  }

  (spelling, wanted) = (token.spelling(@message), number_for(@count))
  if @clause.is_determiner_place(@tokens, at) and demonstrative(token.whole_word()) is some(pair) {
    return @replace(at, respell(spelling, pair, wanted), :determiner)
  }

  if token.verb is some(pair) and @clause.agrees(@tokens, at, @head?.index) {
    return @replace(at, respell(spelling, pair, wanted), :verb)
  }

  if @head is some(head) and head.index == at and head.kind is :noun { return head.change }
  none
}

fn Reading.replace(self, at: Size, take new_text: Text, take reason: Reason) -> Change {
  require at < @tokens.size

  token = @tokens[at]
  Change { at: token.start, old_text: token.spelling(@message), new_text, reason }
}
