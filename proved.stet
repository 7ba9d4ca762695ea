// Rules that take more than one call to state. Each function returns true if its rule held.
import ./plurals { Vocabulary, plural, singular }

// An entry that's accepted is never ignored, whatever was entered before it.
pub fn entry_is_used(take vocabulary: Vocabulary, one: Str, many: Str) -> Bool {
  claim result

  vocabulary.add(one, many) catch _ { return true }
  plural(one, vocabulary).rule is :user_entry and singular(many, vocabulary).rule is :user_entry
}
