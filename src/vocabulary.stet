// The user's own entries, which beat everything that's built in.
import ./capitals { is_all_capitals, restyle }
import ./lexicon { Lexicon, Number }
import ./words { key_of }

// Extra nouns, and overrides of the built-in ones. An entry matches whatever the capitals.
pub type Vocabulary {
  entries: Lexicon = Lexicon.new(),
  // The singulars that were entered like "NASA" and "NASAs".
  acronyms: Set<Text> = Set(),
}

// Why an entry was refused.
pub type EntryError = no_word | not_one_head

EntryError is Shown {
  fn text(self) -> Text {
    match self {
      :no_word => "an entry's singular and plural each need a word"
      :not_one_head => "an entry's singular and plural may only differ in one word"
    }
  }
}

pub fn Vocabulary.new() -> Vocabulary { Vocabulary {} }

// Adds a noun, which then works in both directions. It beats any earlier entry that shares one of
// its forms. To add an acronym, write its ending in lower case, as in `add("NASA", "NASAs")`.
pub fn Vocabulary.add(edit self, singular: Str, plural: Str) fails EntryError {
  one = only_word(singular)
  many = only_word(plural)
  @entries.add(key_of(one), key_of(many))
  if is_all_capitals(one) and many.starts_with(one) and not is_all_capitals(many) {
    @acronyms.add(key_of(one))
  } else {
    _ = @acronyms.swap_remove(key_of(one))
  }
}

// Adds a noun that comes back unchanged in both directions.
pub fn Vocabulary.add_uncountable(edit self, noun: Str) fails EntryError { @add(noun, noun) }

fn only_word(text: Str) -> Str fails EntryError {
  found = words.split(text)
  if found.is_empty() { fail :no_word }
  if found.size > 1 { fail :not_one_head }
  text[found[0].start..found[0].end]
}

internal fn Vocabulary.knows(self, key: Str) -> Bool { @entries.knows(key) }

// Returns the forms that the entries give a word, latest first, in its own style of capitals.
internal fn Vocabulary.forms(self, word: Str, wanted: Number) -> List<Text> {
  @entries.find(key_of(word), wanted).map(pair => {
    restyle(word, pair.form(wanted), is_acronym: @acronyms.has(pair.singular))
  })
}
