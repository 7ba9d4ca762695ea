// The user's own entries, which beat everything that's built in. This file adds them, and gives a
// word its forms. Its parts read a noun entry, and find closing marks and entries of several words.
part closings, noun_entries, phrase_entries

import ./capitals {
  has_no_capital, is_all_capitals, is_spelled_like, keeps_capitals, restyle, with_first_case_of,
}
import ./lexicon { Lexicon, Number, Pair }
import ./verbs { Verbs }
import ./words { Word, has_word, have_no_spaces, key_of, keys_of, marks_after, phrase_key }

// Extra nouns and verbs, and overrides of the built-in ones. An entry matches whatever the
// capitals, and whatever separates its words.
pub type Vocabulary {
  // Which form leads to which. A form's key is its words' keys, with a space between each two.
  entries: Lexicon = Lexicon.new(),
  // All else that's known of each form, by its key.
  details: Map<Text, Details> = Map(),
  // These two find the forms inside a longer phrase.
  phrases: PhraseIndex = PhraseIndex {},
  closings: Closings = Closings {},
  verbs: Verbs = Verbs.new(),
}
  claim every singular: Text, plural: Text {
    if @entries.has_pair(singular, plural) { is_entry(singular, plural) }
  }
  claim every key: Text {
    if @entries.knows(key) and key.parts(' ').size > 1 {
      any size in @phrases.sizes { size == key.parts(' ').size }
    }
  }
  claim @entries.has_no_capitals()

// A verb was refused, because this form of it isn't one word.
pub data NotOneWord { form: Text }

NotOneWord is Shown {
  fn text(self) -> Text { "each form of a verb has to be one word" }
}

pub fn Vocabulary.new() -> Vocabulary { Vocabulary {} }

// Adds a noun or a phrase, which then works in both directions. It beats any earlier entry that
// shares one of its forms. The word in which a phrase's forms differ is its head. To add an
// acronym, write its ending in lower case, as in `add("NASA", "NASAs")`. Where the forms differ in
// a word's closing apostrophe or dot, that mark is part of the word.
pub fn Vocabulary.add(edit self, singular: Str, plural: Str) fails EntryError {
  spec has_words = has_word(singular) and has_word(plural)

  claim (fails :no_word) == not has_words
  claim succeeds == (has_words and have_one_head(singular, plural))
  claim if fails { identical(self, old self) }
  claim if succeeds { @has_whole(@split(singular)) and @has_whole(@split(plural)) }
  claim if succeeds {
    @entries.outranks(old @entries, phrase_key(@split(singular)), phrase_key(@split(plural)))
  }

  claim if succeeds and singular == plural { @leaves_unchanged(phrase_key(words.split(singular))) }

  @insert(NounEntry.read(singular, plural, is_uncountable: false))
}

// Adds a noun that comes back unchanged in both directions, and that nothing in a message agrees
// with. For one that can be counted, write `add("elk", "elk")`.
pub fn Vocabulary.add_uncountable(edit self, noun: Str) fails EntryError {
  claim succeeds == has_word(noun)
  claim if succeeds { @leaves_unchanged(phrase_key(words.split(noun))) }

  @insert(NounEntry.read(noun, noun, is_uncountable: true))
}

// Every noun goes in by way of this, so nothing else has to keep the fields in step.
fn Vocabulary.insert(edit self, entry: NounEntry) {
  spec singular = entry.singular.given.text
  spec plural = entry.plural.given.text

  proved require entry.is_valid()
  claim @has_whole(@split(singular)) and @has_whole(@split(plural))
  claim @entries.outranks(old @entries, phrase_key(@split(singular)), phrase_key(@split(plural)))
  claim if singular == plural { @leaves_unchanged(phrase_key(words.split(singular))) }

  (one, many) = (entry.singular, entry.plural)
  @list_keys(one.key, many.key, one.marked.size)
  @details.get_or_insert(one.key, Details {}).update(entry, :singular)
  @details.get_or_insert(many.key, Details {}).update(entry, :plural)
  @closings.add(one.given, one.closing, many.given, many.closing)
  proof is_read_as(self, one.given.text, one.closing, one.marked)
  proof is_read_as(self, many.given.text, many.closing, many.marked)
}

// Lists the keys of an entry's forms, each of which has `size` words.
fn Vocabulary.list_keys(edit self, singular: Str, plural: Str, size: Size) {
  proved require is_entry(singular, plural) and singular.parts(' ').size == size
  proved require has_no_capital(singular) and has_no_capital(plural)
  claim @entries.outranks(old @entries, singular, plural)
  claim @knows(singular) and @knows(plural) and @has_size(size)
  claim if singular == plural { @leaves_unchanged(singular) }

  @entries.add(singular, plural)
  @phrases.add(singular, plural, size)
}

// Entries of this many words are looked for.
spec fn Vocabulary.has_size(self, size: Int) -> Bool { size == 1 or @phrases.sizes.has(size) }

// Adds a verb for messages, as in `add_verb("needs", "need")`. It beats any earlier or built-in
// pair that shares one of its forms. A verb that never changes has the same form twice.
pub fn Vocabulary.add_verb(edit self, singular: Str, plural: Str) fails NotOneWord {
  claim succeeds == (words.split(singular).size == 1 and words.split(plural).size == 1)
  claim if fails { identical(self, old self) }
  claim identical(self, Vocabulary { ..old self, verbs: @verbs })

  pair = Pair { singular: key_of_one_word(singular), plural: key_of_one_word(plural) }
  @verbs.add(pair)
}

fn key_of_one_word(form: Str) -> Text fails NotOneWord {
  [word] = words.split(form) else fail NotOneWord { form }
  word.key
}

internal fn Vocabulary.find_verb(self, key: Str) -> Pair? { @verbs.find(key) }

internal fn Vocabulary.knows(self, key: Str) -> Bool { @entries.knows(key) }

// The latest entries for `key`, in both directions, make it uncountable.
internal spec fn Vocabulary.leaves_unchanged(self, key: Str) -> Bool {
  @entries.leaves_unchanged(key)
}

// One of the entries for `word` gives it this form, in its own style of capitals.
internal spec fn Vocabulary.gives(self, word: Str, wanted: Number, form: [u8]) -> Bool {
  opaque
  key = key_of(word)
  any pair in @entries.find(key, wanted) { form == @spell(word, key, pair.form(wanted), wanted) }
}

// The same, for the latest of them.
internal spec fn Vocabulary.gives_first(self, word: Str, wanted: Number, form: [u8]) -> Bool {
  opaque
  key = key_of(word)
  form == @spell(word, key, @entries.best(key, wanted), wanted)
}

// Returns the forms that the entries give a word, latest first, in its own style of capitals.
internal fn Vocabulary.forms(self, word: Str, wanted: Number) -> List<Text> {
  claim result.is_empty() == not @knows(key_of(word))
  claim every form: Text { result.has(form) == @gives(word, wanted, form) }
  claim every form in result { keeps_capitals(word, form, @may_add_small_ending(wanted)) }
  claim if not result.is_empty() { @gives_first(word, wanted, result[0]) }

  key = key_of(word)
  @entries.find(key, wanted).map(pair => @spell(word, key, pair.form(wanted), wanted))
}

// Writes `form` in place of `word`, which is in the entry `key`. It takes the word's style of
// capitals, unless that's a name in camel case that's written as it was entered.
fn Vocabulary.spell(self, word: Str, key: Str, form: Str, wanted: Number) -> Text {
  claim if has_no_capital(form) { keeps_capitals(word, result, @may_add_small_ending(wanted)) }
  claim if form == key_of(word) { result == word }
  claim result == restyle(word, form, @adds_small_ending(key, wanted)) or any entered: Spelling {
    is_spelled_like(word, entered.word)
      and key_of(entered.other) == form
      and result == with_first_case_of(word, entered.other)
  }

  if form != key_of(word)
      and @details.get(key) is some(details)
      and details.spellings.get(form) is some(entered) {
    if is_spelled_like(word, entered.word) { return with_first_case_of(word, entered.other) }
  }

  restyle(word, form, @adds_small_ending(key, wanted))
}

// Only an acronym's plural has a small ending. Its singular keeps the capitals that it's given.
fn Vocabulary.adds_small_ending(self, key: Str, wanted: Number) -> Bool {
  wanted is :plural and @details.get(key) is some(details) and details.is_acronym
}

internal spec fn Vocabulary.may_add_small_ending(self, wanted: Number) -> Bool {
  wanted is :plural and any _, details in @details { details.is_acronym }
}

// Returns true if an entry, of one word or of several, includes the word at `index`.
internal fn Vocabulary.has_entry_at(self, all_words: [Word], index: Size) -> Bool {
  require index < all_words.size

  @knows(all_words[index].key) or @find_phrase(all_words, index) is not none
}

// Returns true if the entry that inflects a phrase is uncountable. That's one of several words that
// includes the word at `index`, or else the one for `head`, which may be just part of that word.
internal fn Vocabulary.is_uncountable(self, all_words: [Word], index: Size, head: Str) -> Bool {
  key = match @find_phrase(all_words, index) {
    some((start, end)) => phrase_key(all_words[start..end])
    none => key_of(head)
  }

  @details.get(key) is some(details) and details.is_uncountable
}
