// The terms in which the public functions' claims describe an answer.
import unicode
import ./addresses
import ./capitals { starts_with_capital }
import ./changes { Change }
import ./entities
import ./exceptions
import ./heads
import ./lexicon { Number }
import ./messages { Message }
import ./nouns
import ./phrases { Inflection, inflect }
import ./tags
import ./views { Markup, Run, View }
import ./vocabulary { Vocabulary }
import ./words { Word, has_word, is_unbroken }

// The answer's head is where it says in the phrase, and the text on each side of it is kept.
pub spec fn changes_only_head(phrase: Str, answer: Inflection) -> Bool {
  (given, text) = (phrase.bytes, answer.text.bytes)
  (start, end) = (answer.head_at, answer.head_at + answer.head.size)
  after = given.size - end
  after >= 0
    and text.size >= start + after
    and given[start..end] == answer.head.bytes
    and text[..start] == given[..start]
    and text[text.size - after..] == given[end..]
}

// The head and its new form are both whole characters.
pub spec fn cuts_no_character(phrase: Str, answer: Inflection) -> Bool {
  end = answer.head_at + answer.head.size
  phrase.is_boundary(answer.head_at)
    and phrase.is_boundary(end)
    and answer.text.is_boundary(answer.head_at)
    and answer.text.is_boundary(answer.text.size - (phrase.size - end))
}

// The head is one of the phrase's words, or the end of one from a capital on, as in "SearchIndex".
// Only a phrase with no letter or digit has no head, and that's unchanged.
pub spec fn has_one_word_as_head(phrase: Str, vocabulary: Vocabulary, answer: Inflection) -> Bool {
  opaque
  if not has_word(phrase) {
    return answer.rule is :no_word and answer.head.is_empty() and answer.text == phrase
  }

  answer.rule is not :no_word
    and not answer.head.is_empty()
    and is_unbroken(answer.head)
    and any word in vocabulary.split(phrase) { is_head_in(word, answer.head, answer.head_at) }
}

pub spec fn is_head_in(word: Word, head: Str, head_at: Int) -> Bool {
  head_at + head.size == word.end
    and (head_at == word.start or head_at > word.start and starts_with_capital(head))
}

// What the answer has in place of the head.
pub spec fn new_head(phrase: Str, answer: Inflection) -> [u8] {
  end = answer.text.size - (phrase.size - answer.head_at - answer.head.size)
  if answer.head_at <= end <= answer.text.size {
    answer.text.bytes[answer.head_at..end]
  } else {
    []
  }
}

// The rule that the answer names is the one that gave its text.
pub spec fn comes_from_its_rule(
  phrase: Str,
  wanted: Number,
  vocabulary: Vocabulary,
  answer: Inflection,
) -> Bool {
  opaque
  if answer.rule is :no_word { return answer.text == phrase }
  if answer.head_rule is :user_entry {
    return comes_from_phrase_entry(phrase, wanted, vocabulary, answer, is_first: false)
  }

  nouns.rule_gives(answer.rule, new_head(phrase, answer), answer.head, wanted, vocabulary)
}

// An entry for a phrase beats one for a word, which beats an exception, which beats the other
// rules.
pub spec fn follows_precedence(
  phrase: Str,
  wanted: Number,
  vocabulary: Vocabulary,
  answer: Inflection,
) -> Bool {
  opaque
  all_words = vocabulary.split(phrase)
  if all_words.is_empty() { return answer.rule is :no_word }

  head = heads.find(all_words, vocabulary)
  if vocabulary.has_phrase(all_words, head.index) {
    return comes_from_phrase_entry(phrase, wanted, vocabulary, answer, is_first: true)
  }

  // A name in camel case that's entered or listed isn't taken apart.
  word = all_words[head.index]
  is_known = vocabulary.knows(word.key) or exceptions.listed.knows(word.key)
  is_head_in(word, answer.head, answer.head_at)
    and (answer.head_at == word.start or not is_known)
    and answer.head_rule == head.rule
    and nouns.ranks_first(answer.rule, new_head(phrase, answer), answer.head, wanted, vocabulary)
}

// A phrase is unchanged if its head is a noun that the vocabulary makes uncountable, or a built-in
// uncountable that no entry overrides.
pub spec fn keeps_uncountable(phrase: Str, vocabulary: Vocabulary, answer: Inflection) -> Bool {
  opaque
  if answer.rule is :no_word or answer.head_rule is :user_entry {
    return answer.rule is not :uncountable
  }

  key = words.key_of(answer.head)
  is_built_in = exceptions.uncountables.has(key) and not vocabulary.knows(key)
  (answer.rule is :uncountable) == is_built_in
    and if is_built_in or vocabulary.leaves_unchanged(key) { answer.text == phrase }
}

pub spec fn keeps_capitals(
  phrase: Str,
  wanted: Number,
  vocabulary: Vocabulary,
  answer: Inflection,
) -> Bool {
  may_end_small = nouns.may_end_small(answer.rule, wanted, vocabulary)
  capitals.keeps_capitals(answer.head, new_head(phrase, answer), may_end_small)
}

// No singular of the head word is left out. This says nothing of an entry of several words.
pub spec fn offers_all(phrase: Str, vocabulary: Vocabulary, answers: [Inflection]) -> Bool {
  first = answers.first() else return false
  if first.rule is :no_word or first.head_rule is :user_entry { return true }

  every form: Text {
    if nouns.is_on_offer(form, first.head, vocabulary) {
      any answer in answers { replaces_head(phrase, first, form, answer.text) }
    }
  }
}

// The text is the phrase, with `form` in place of the answer's head.
spec fn replaces_head(phrase: Str, answer: Inflection, form: Str, text: Str) -> Bool {
  end = answer.head_at + answer.head.size
  end <= phrase.size and text == phrase.bytes[..answer.head_at] + form + phrase.bytes[end..]
}

spec fn comes_from_phrase_entry(
  phrase: Str,
  wanted: Number,
  vocabulary: Vocabulary,
  answer: Inflection,
  is_first: Bool,
) -> Bool {
  all_words = vocabulary.split(phrase)
  if all_words.is_empty() { return false }

  head = heads.find(all_words, vocabulary).index
  form = new_head(phrase, answer)
  answer.rule is :user_entry and answer.head_rule is :user_entry and any index, word in all_words {
    (answer.head_at, answer.head.size) == (word.start, word.end - word.start)
      and vocabulary.gives_new_word(phrase, all_words, head, wanted, index, form, is_first)
  }
}

// The answer's changes are to this message, in order, and making them gives exactly its text.
pub spec fn gives_text(message: Str, answer: Message) -> Bool {
  changes.fit(message, answer.changes)
    and answer.text == changes.with_changes(message, answer.changes)
}

// The change makes a difference, within one word or to one "{count}". A count is the one that was
// given.
pub spec fn is_one_word_or_count(
  message: Str,
  count: Int,
  vocabulary: Vocabulary,
  change: Change,
) -> Bool {
  opaque
  is_in_word = any word in vocabulary.split(message) {
    word.start <= change.at and change.end() <= word.end
  }

  change.new_text != change.old_text
    and (is_in_word or change.old_text == "\{count}" and change.reason is :count)
    and if change.reason is :count { change.new_text == count.with_commas() }
}

// The change touches no byte of any placeholder but "{count}".
pub spec fn spares_placeholders(message: Str, change: Change) -> Bool {
  opaque
  every open: Int, close: Int {
    if is_placeholder(message, open, close) and message.bytes[open..close + 1] != "\{count}" {
      change.end() <= open or close < change.at
    }
  }
}

// These two bytes are a pair of curly braces, with no space or brace between them.
pub spec fn is_placeholder(message: [u8], open: Int, close: Int) -> Bool {
  0 <= open < close < message.size
    and message[open] == '{'
    and message[close] == '}'
    and every at in open + 1..close {
      message[at] is not ('{' | '}')
        and not (message.decode_char(at) is some((c, _)) and c.is_space())
    }
}

// These bytes have no white space, and have two slashes or an "@" between letters or digits.
pub spec fn is_address(message: [u8], start: Int, end: Int) -> Bool {
  0 <= start < end <= message.size
    and (every at in start..end {
      not (message.decode_char(at) is some((c, _)) and c.is_space())
    })
    and any at in start..end { shows_address(message, start, at) }
}

// There's a second slash at `at`, or a letter or digit that's followed by an "@" and another.
pub spec fn shows_address(message: [u8], start: Int, at: Int) -> Bool {
  message.get(at) == '/' and (any before in start..at { message.get(before) == '/' })
    or message.decode_char(at) is some((c, size))
      and (unicode.is_letter(c) or unicode.is_digit(c))
      and message.get(at + size) == '@'
      and message.decode_char(at + size + 1) is some((next, _))
      and (unicode.is_letter(next) or unicode.is_digit(next))
}

// The change touches no byte of any address, unless it fills in a "{count}".
pub spec fn spares_addresses(message: Str, count: Int, change: Change) -> Bool {
  fills_count(count, change) or addresses.is_outside(message, change.at, change.end())
}

// These two bytes are the ends of a tag. That's "<", an optional "/", a letter from A to Z, and
// everything up to the next ">", with no other "<" between.
pub spec fn is_tag(message: [u8], open: Int, close: Int) -> Bool {
  if not (0 <= open < close < message.size) { return false }

  name = if message[open + 1] == '/' { open + 2 } else { open + 1 }
  message[open] == '<'
    and message[close] == '>'
    and name < close
    and message[name] is 'a'..='z' | 'A'..='Z'
    and every at in open + 1..close { message[at] is not ('<' | '>') }
}

pub spec fn has_no_tag(message: Str) -> Bool {
  every open: Int, close: Int { not is_tag(message, open, close) }
}

// These two bytes are the ends of an entity. That's "&", an optional "#", one or more ASCII letters
// or digits, and ";".
pub spec fn is_entity(message: [u8], open: Int, close: Int) -> Bool {
  if not (0 <= open < close < message.size) { return false }

  name = if message[open + 1] == '#' { open + 2 } else { open + 1 }
  message[open] == '&'
    and message[close] == ';'
    and name < close
    and every at in name..close { message[at] is 'a'..='z' | 'A'..='Z' | '0'..='9' }
}

pub spec fn has_no_entity(message: Str) -> Bool {
  every open: Int, close: Int { not is_entity(message, open, close) }
}

// The change touches no byte of any tag, unless it fills in a "{count}".
pub spec fn spares_tags(message: Str, count: Int, change: Change) -> Bool {
  fills_count(count, change) or tags.is_outside(message, change.at, change.end())
}

// The change touches no byte of any entity, and adds nothing inside one.
pub spec fn spares_entities(message: Str, change: Change) -> Bool {
  entities.is_outside(message, change.at, change.end())
}

pub spec fn fills_count(count: Int, change: Change) -> Bool {
  change.old_text == "\{count}"
    and change.new_text == count.with_commas()
    and change.reason is :count
}

// The change makes a difference, and is all or part of one of those that the message's view gets.
pub spec fn comes_from_view(view: View, to_view: [Change], change: Change) -> Bool {
  change.new_text != change.old_text and any whole in to_view {
    any run in view.runs { is_piece_of(whole, run, view.markup, change) }
  }
}

// The piece changes just those bytes of `whole` that are in the run, and for the same reason. If
// that's all of them, it has the same new text. It has no bytes if it adds an ending to an entity.
pub spec fn is_piece_of(whole: Change, run: Run, markup: Markup, piece: Change) -> Bool {
  (from, to) = (max(whole.at, run.seen_at), min(whole.end(), run.seen_end()))
  is_in_run = match markup {
    :tags => from < to or whole.old_text.is_empty() and run.seen_at < whole.at <= run.seen_end()
    :entities => from <= to and whole.at < run.seen_end()
  }

  is_in_run
    and piece.at - run.start == from - run.seen_at
    and piece.old_text.size == to - from
    and piece.reason == whole.reason
    and if piece.old_text.size == whole.old_text.size {
      piece.old_text == whole.old_text and piece.new_text == whole.new_text
    }
}

// A change to a noun is the one that the counted phrase gets alone, by the same rule.
pub spec fn is_as_alone(
  message: Str,
  wanted: Number,
  vocabulary: Vocabulary,
  change: Change,
) -> Bool {
  outline = messages.read(message, vocabulary)
  if change.reason is :noun(_) {
    is_part(message, outline.phrase_at, outline.phrase)
      and inflects(outline.phrase, outline.phrase_at, wanted, vocabulary, change)
  }
}

// The change has the head, the form and the rule of the first answer for the phrase at `start`.
pub spec fn inflects(
  phrase: Str,
  start: Int,
  wanted: Number,
  vocabulary: Vocabulary,
  change: Change,
) -> Bool {
  alone = inflect(phrase, wanted, vocabulary)[0]
  change.reason is :noun(rule)
    and (change.at, change.old_text, rule) == (start + alone.head_at, alone.head, alone.rule)
    and change.new_text == new_head(phrase, alone)
}

// The message has this text at `start`.
pub spec fn is_part(message: Str, start: Int, text: Str) -> Bool {
  end = start + text.size
  message.is_boundary(start) and message.is_boundary(end) and message[start..end] == text
}
