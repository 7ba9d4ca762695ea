// Rules that take more than one call to state. Each function returns true if its rule held.
import ./plurals { Vocabulary, plural, singular, singulars }

// An entry that's accepted is never ignored, whatever was entered before it.
pub fn entry_is_used(take vocabulary: Vocabulary, one: Str, many: Str) -> Bool {
  claim result

  vocabulary.add(one, many) catch _ { return true }
  plural(one, vocabulary).rule is :user_entry and singular(many, vocabulary).rule is :user_entry
}

// A verb never changes the answer for a phrase.
pub fn verb_leaves_phrases(vocabulary: Vocabulary, one: Str, many: Str, phrase: Str) -> Bool {
  claim result

  var with_verb = vocabulary
  with_verb.add_verb(one, many) catch _ { return true }
  plural(phrase, with_verb) == plural(phrase, vocabulary)
    and singular(phrase, with_verb) == singular(phrase, vocabulary)
    and singulars(phrase, with_verb) == singulars(phrase, vocabulary)
}
