// The user's own entries, which beat everything that's built in.
part closings, phrase_entries

import ./capitals {
  has_no_capital, is_all_capitals, is_spelled_like, keeps_capitals, restyle, with_first_case_of,
}
import ./lexicon { Lexicon, Number, Pair }
import ./verbs { Verbs }
import ./words { Word, has_word, have_no_spaces, key_of, keys_of, marks_after, phrase_key }

// Extra nouns and verbs, and overrides of the built-in ones. An entry matches whatever the
// capitals, and whatever separates its words.
pub type Vocabulary {
  // A phrase is listed by its words' keys, with a space between each two.
  entries: Lexicon = Lexicon.new(),
  // The singulars that were entered like "NASA" and "NASAs".
  acronyms: Set<Text> = Set(),
  // How the word that changes was entered, for each form's key and the key of that word's other
  // form.
  spellings: Map<(Text, Text), Spelling> = Map(),
  closings: Closings = Closings {},
  phrases: PhraseIndex = PhraseIndex {},
  // Only messages use these two. They tell "mail" from "elk", whose forms are also the same.
  uncountables: Set<Text> = Set(),
  verbs: Verbs = Verbs.new(),
}
  claim every singular: Text, plural: Text {
    if @entries.has_pair(singular, plural) { is_entry(singular, plural) }
  }
  claim every key: Text {
    if @entries.knows(key) and key.parts(' ').size > 1 {
      any size in @phrases.sizes { size == key.parts(' ').size }
    }
  }
  claim every keys, spelling in @spellings { key_of(spelling.other) == keys.1 }
  claim @entries.has_no_capitals()

data Spelling { word: Text, other: Text }

spec fn is_entry(singular: Str, plural: Str) -> Bool {
  differ_in_one_word(singular.parts(' '), plural.parts(' '))
}

// The two forms have the same number of words, and no more than one of them differs.
spec fn differ_in_one_word(one: [[u8]], many: [[u8]]) -> Bool {
  one.size == many.size and every i in 0..one.size {
    every j in 0..i { one[i] == many[i] or one[j] == many[j] }
  }
}

// Why an entry was refused.
pub type EntryError = no_word | not_one_head

EntryError is Shown {
  fn text(self) -> Text {
    match self {
      :no_word => "an entry's singular and plural each need a word"
      :not_one_head => "an entry's singular and plural may only differ in one word"
    }
  }
}

// A verb was refused, because this form of it isn't one word.
pub data NotOneWord { form: Text }

NotOneWord is Shown {
  fn text(self) -> Text { "each form of a verb has to be one word" }
}

pub fn Vocabulary.new() -> Vocabulary { Vocabulary {} }

// Adds a noun or a phrase, which then works in both directions. It beats any earlier entry that
// shares one of its forms. The word in which a phrase's forms differ is its head. To add an
// acronym, write its ending in lower case, as in `add("NASA", "NASAs")`. Where the forms differ in
// a word's closing apostrophe or dot, that mark is part of the word.
pub fn Vocabulary.add(edit self, singular: Str, plural: Str) fails EntryError {
  spec has_words = has_word(singular) and has_word(plural)

  claim (fails :no_word) == not has_words
  claim succeeds == (has_words and have_one_head(singular, plural))
  claim if fails { identical(self, old self) }
  claim if succeeds { @has_whole(@split(singular)) and @has_whole(@split(plural)) }
  claim if succeeds {
    @entries.outranks(old @entries, phrase_key(@split(singular)), phrase_key(@split(plural)))
  }

  claim if succeeds and singular == plural { @leaves_unchanged(phrase_key(words.split(singular))) }

  head = find_head(singular, plural)
  one_closing = closing_of(singular, plural, head)
  many_closing = closing_of(plural, singular, head)
  (one, many) = (one_closing.words_of(singular), many_closing.words_of(plural))
  @add_words(one, many, head, one[head].spelling(singular), many[head].spelling(plural))
  @closings.add(singular, one_closing, plural, many_closing)
  proof is_read_as(self, singular, one_closing, one)
  proof is_read_as(self, plural, many_closing, many)
}

// The forms have the same number of words, and no more than one differs, with its closing marks.
spec fn have_one_head(singular: Str, plural: Str) -> Bool {
  size = words.split(singular).size
  size == words.split(plural).size and every i in 0..size {
    every j in 0..i {
      are_alike(singular, plural, i) or are_alike(singular, plural, j)
    }
  }
}

spec fn are_alike(singular: Str, plural: Str, at: Int) -> Bool {
  (one, many) = (words.split(singular), words.split(plural))
  0 <= at < min(one.size, many.size)
    and one[at].key == many[at].key
    and marks_after(singular, one, at) == marks_after(plural, many, at)
}

// Returns the index of the word in which an entry's forms differ, or 0 if they're alike.
fn find_head(singular: Str, plural: Str) -> Size fails EntryError {
  spec has_words = has_word(singular) and has_word(plural)

  claim (fails :no_word) == not has_words
  claim succeeds == (has_words and have_one_head(singular, plural))
  claim if succeeds {
    result < words.split(singular).size and every at in 0..words.split(singular).size {
      at == result or are_alike(singular, plural, at)
    }
  }

  (one, many) = (words.split(singular), words.split(plural))
  if one.is_empty() or many.is_empty() { fail :no_word }
  if one.size != many.size { fail :not_one_head }

  var head: Size? = none
  for at, word in one {
    invariant if head is some(found) { found < at and not are_alike(singular, plural, found) }
    invariant every before in 0..at { head == before or are_alike(singular, plural, before) }

    has_same_marks = marks_after(singular, one, at) == marks_after(plural, many, at)
    if word.key == many[at].key and has_same_marks { continue }
    prove not are_alike(singular, plural, at)
    if head is not none { fail :not_one_head }
    head = at
  }

  head else 0
}

// `word` and `other` are the two spellings of the head.
fn Vocabulary.add_words(edit self, one: [Word], many: [Word], head: Size, word: Str, other: Str) {
  proved require head < one.size and one.size == many.size
  proved require have_no_spaces(one) and have_no_spaces(many)
  proved require every at in 0..one.size {
    has_no_capital(one[at].key)
      and has_no_capital(many[at].key)
      and (at == head or one[at].key == many[at].key)
  }

  claim @entries.outranks(old @entries, phrase_key(one), phrase_key(many))
  claim @knows(phrase_key(one)) and @knows(phrase_key(many))
  claim @has_size(one.size)
  claim if phrase_key(one) == phrase_key(many) { @leaves_unchanged(phrase_key(one)) }

  (key, plural_key) = (phrase_key(one), phrase_key(many))
  @entries.add(key, plural_key)
  for form in [key[..], plural_key[..]] { _ = @uncountables.swap_remove(form) }

  is_acronym = key != plural_key and has_small_ending(word, other)
  if is_acronym { @acronyms.add(key) } else { _ = @acronyms.swap_remove(key) }
  if key != plural_key {
    @spellings[(key, key_of(other))] = Spelling { word, other }
    @spellings[(plural_key, key_of(word))] = Spelling { word: other, other: word }
  }

  @phrases.add(key, plural_key, one.size)
}

// Entries of this many words are looked for.
spec fn Vocabulary.has_size(self, size: Int) -> Bool { size == 1 or @phrases.sizes.has(size) }

// Adds a noun that comes back unchanged in both directions, and that nothing in a message agrees
// with. For one that can be counted, write `add("elk", "elk")`.
pub fn Vocabulary.add_uncountable(edit self, noun: Str) fails EntryError {
  claim succeeds == has_word(noun)
  claim if succeeds { @leaves_unchanged(phrase_key(words.split(noun))) }

  @add(noun, noun)
  @uncountables.add(phrase_key(words.split(noun)))
}

// Adds a verb for messages, as in `add_verb("needs", "need")`. It beats any earlier or built-in
// pair that shares one of its forms. A verb that never changes has the same form twice.
pub fn Vocabulary.add_verb(edit self, singular: Str, plural: Str) fails NotOneWord {
  claim succeeds == (words.split(singular).size == 1 and words.split(plural).size == 1)
  claim if fails { identical(self, old self) }
  claim identical(self, Vocabulary { ..old self, verbs: @verbs })

  pair = Pair { singular: key_of_one_word(singular), plural: key_of_one_word(plural) }
  @verbs.add(pair)
}

fn key_of_one_word(form: Str) -> Text fails NotOneWord {
  [word] = words.split(form) else fail NotOneWord { form }
  word.key
}

internal fn Vocabulary.find_verb(self, key: Str) -> Pair? { @verbs.find(key) }

fn has_small_ending(singular: Str, plural: Str) -> Bool {
  is_all_capitals(singular) and plural.starts_with(singular) and not is_all_capitals(plural)
}

internal fn Vocabulary.knows(self, key: Str) -> Bool { @entries.knows(key) }

// The latest entries for `key`, in both directions, make it uncountable.
internal spec fn Vocabulary.leaves_unchanged(self, key: Str) -> Bool {
  @entries.leaves_unchanged(key)
}

// One of the entries for `word` gives it this form, in its own style of capitals.
internal spec fn Vocabulary.gives(self, word: Str, wanted: Number, form: [u8]) -> Bool {
  opaque
  key = key_of(word)
  any pair in @entries.find(key, wanted) { form == @spell(word, key, pair.form(wanted), wanted) }
}

// The same, for the latest of them.
internal spec fn Vocabulary.gives_first(self, word: Str, wanted: Number, form: [u8]) -> Bool {
  opaque
  key = key_of(word)
  form == @spell(word, key, @entries.best(key, wanted), wanted)
}

// Returns the forms that the entries give a word, latest first, in its own style of capitals.
internal fn Vocabulary.forms(self, word: Str, wanted: Number) -> List<Text> {
  claim result.is_empty() == not @knows(key_of(word))
  claim every form: Text { result.has(form) == @gives(word, wanted, form) }
  claim every form in result { keeps_capitals(word, form, @may_add_small_ending(wanted)) }
  claim if not result.is_empty() { @gives_first(word, wanted, result[0]) }

  key = key_of(word)
  @entries.find(key, wanted).map(pair => @spell(word, key, pair.form(wanted), wanted))
}

// Writes `form` in place of `word`, which is in the entry `key`. It takes the word's style of
// capitals, unless that's a name in camel case that's written as it was entered.
fn Vocabulary.spell(self, word: Str, key: Str, form: Str, wanted: Number) -> Text {
  claim if has_no_capital(form) { keeps_capitals(word, result, @may_add_small_ending(wanted)) }
  claim if form == key_of(word) { result == word }
  claim result == restyle(word, form, @adds_small_ending(key, wanted)) or any entered: Spelling {
    is_spelled_like(word, entered.word)
      and key_of(entered.other) == form
      and result == with_first_case_of(word, entered.other)
  }

  if form != key_of(word) and @spellings.get((key, form)) is some(entered) {
    if is_spelled_like(word, entered.word) { return with_first_case_of(word, entered.other) }
  }

  restyle(word, form, @adds_small_ending(key, wanted))
}

// Only an acronym's plural has a small ending. Its singular keeps the capitals that it's given.
fn Vocabulary.adds_small_ending(self, key: Str, wanted: Number) -> Bool {
  wanted is :plural and @acronyms.has(key)
}

internal spec fn Vocabulary.may_add_small_ending(self, wanted: Number) -> Bool {
  wanted is :plural and not @acronyms.is_empty()
}

// Returns true if an entry, of one word or of several, includes the word at `index`.
internal fn Vocabulary.has_entry_at(self, all_words: [Word], index: Size) -> Bool {
  require index < all_words.size

  @knows(all_words[index].key) or @find_phrase(all_words, index) is not none
}

// Returns true if the entry that inflects a phrase is uncountable. That's one of several words that
// includes the word at `index`, or else the one for `head`, which may be just part of that word.
internal fn Vocabulary.is_uncountable(self, all_words: [Word], index: Size, head: Str) -> Bool {
  (start, end) = @find_phrase(all_words, index) else return @uncountables.has(key_of(head))
  @uncountables.has(phrase_key(all_words[start..end]))
}
