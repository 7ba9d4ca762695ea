// Decides which rule gives a word its form.
import ./acronyms
import ./capitals {
  has_no_capital, has_no_small, is_all_capitals, is_ascii_text, keeps_capitals, restyle,
}
import ./exceptions
import ./lexicon { Number }
import ./suffixes
import ./vocabulary { Vocabulary }
import ./words { key_of }

// What decided a word's form. A word that already has the wanted number gets the rule that
// recognized it, so "cats" is plural by `suffix("", "s")`.
pub type Rule =
  | user_entry  // It's in the caller's vocabulary.
  | exception  // It's a built-in exception, such as "child" or "sheep".
  | uncountable  // It's a built-in noun that has only one form, such as "advice" or "scissors".
  | acronym  // It's an acronym or a single letter, and only its ending changes.
  | suffix(singular: Text, plural: Text)  // These are the endings that the rule swaps.
  | no_word  // The phrase has no letter or digit, so it's unchanged.

pub Rule is Shown {
  fn text(self) -> Text {
    match self {
      :user_entry => "user entry"
      :exception => "exception"
      :uncountable => "uncountable"
      :acronym => "acronym"
      :suffix(singular, plural) => "suffix {ending_name(singular)}/{ending_name(plural)}"
      :no_word => "no word"
    }
  }
}

fn ending_name(ending: Str) -> Text {
  if ending.is_empty() { "(none)" } else { "-{ending}" }
}

pub data Form { word: Text, rule: Rule }

// The rule that's named is one that gives `word` this form.
pub spec fn rule_gives(
  rule: Rule,
  form: [u8],
  word: Str,
  wanted: Number,
  vocabulary: Vocabulary,
) -> Bool {
  opaque
  key = key_of(word)
  match rule {
    :user_entry => vocabulary.gives(word, wanted, form)
    :exception | :uncountable => any pair in exceptions.listed.find(key, wanted) {
      form == restyle(word, pair.form(wanted))
    }
    :acronym => acronyms.changes_only_ending(word, wanted, form)
    :suffix(singular, plural) => {
      applied = suffixes.apply(key, wanted)
      suffixes.swaps_longest_ending(key, wanted, applied)
        and (singular, plural) == (applied.rule.singular, applied.rule.plural)
        and form == restyle(word, applied.word)
    }
    :no_word => false
  }
}

// The form is from the latest entry for `word`, or failing that from its first exception. Only a
// word that has neither is left to the other rules.
pub spec fn ranks_first(
  rule: Rule,
  form: [u8],
  word: Str,
  wanted: Number,
  vocabulary: Vocabulary,
) -> Bool {
  opaque
  key = key_of(word)
  if vocabulary.knows(key) {
    rule is :user_entry and vocabulary.gives_first(word, wanted, form)
  } else if is_exception(word) {
    rule is :exception | :uncountable and form == restyle(word, exceptions.listed.best(key, wanted))
  } else {
    rule is :acronym | :suffix(_, _)
  }
}

// Each entry's singular is on offer. So is each built-in one that changes the word, unless the
// latest entry leaves it unchanged.
pub spec fn is_on_offer(form: Str, word: Str, vocabulary: Vocabulary) -> Bool {
  opaque
  vocabulary.gives(word, :singular, form)
    or is_exception(word)
      and rule_gives(:exception, form, word, :singular, vocabulary)
      and (not vocabulary.knows(key_of(word))
        or form != word and not vocabulary.gives_first(word, :singular, word))
}

// Only an acronym's plural may have small letters among capitals, whether a rule or an entry gave
// it.
pub spec fn may_end_small(rule: Rule, wanted: Number, vocabulary: Vocabulary) -> Bool {
  rule is :acronym and wanted is :plural
    or rule is :user_entry and vocabulary.may_add_small_ending(wanted)
}

// Returns the forms that a word has in the wanted number, best first, in its own style of capitals.
// Two may be spelled alike. `is_among_small_letters` says that its phrase has a small letter.
pub fn forms(
  word: Str,
  wanted: Number,
  vocabulary: Vocabulary,
  is_among_small_letters: Bool = false,
) -> List<Form> {
  spec is_entered = vocabulary.knows(key_of(word))
  spec is_listed = is_exception(word)

  claim result.size > 0
  claim every form in result { form.rule is not :no_word }
  claim every form in result { rule_gives(form.rule, form.word, word, wanted, vocabulary) }
  claim every form in result {
    keeps_capitals(word, form.word, may_end_small(form.rule, wanted, vocabulary))
  }

  claim every offer: Text {
    if wanted is :singular and is_on_offer(offer, word, vocabulary) {
      result.any(form => form.word == offer)
    }
  }

  claim ranks_first(result[0].rule, result[0].word, word, wanted, vocabulary)
  claim (result[0].rule is :uncountable)
    == (exceptions.uncountables.has(key_of(word)) and not is_entered)
  claim every form in result {
    if form.rule is :uncountable { form.word == word }
  }

  claim if vocabulary.leaves_unchanged(key_of(word)) { result[0].word == word }
  claim every form in result {
    if form.rule is :suffix(_, _) { not is_entered and not is_listed }
  }

  own = vocabulary.forms(word, wanted).map(form => Form { word: form, rule: :user_entry })
  listed: List<Form> = if is_exception(word) { listed_forms(word, wanted) } else { [] }
  prove every offer: Text {
    if vocabulary.gives(word, wanted, offer) { own.any(form => form.word == offer) }
  }

  prove every offer: Text {
    if is_exception(word) and rule_gives(:exception, offer, word, wanted, vocabulary) {
      listed.any(form => form.word == offer)
    }
  }

  if not own.is_empty() {
    // An entry for "axes" comes first, but it doesn't stop that from being the plural of "axis".
    if wanted is :plural or own[0].word == word { return own }
    others = listed.filter(other => other.word != word)
    prove every offer: Text {
      if offer != word and listed.any(form => form.word == offer) {
        others.any(form => form.word == offer)
      }
    }

    return own + others
  }

  if not listed.is_empty() { return listed }
  if acronyms.inflect(word, wanted) is some(form) { return [Form { word: form, rule: :acronym }] }
  if is_among_small_letters and may_be_acronym(word) {
    return [Form { word: if wanted is :plural { word + "s" } else { word }, rule: :acronym }]
  }

  [suffix_form(word, wanted)]
}

// Spelling can't tell "ETF" from "CAT", but "CITY" and "BOX" keep the endings of ordinary words.
fn may_be_acronym(word: Str) -> Bool {
  is_all_capitals(word) and suffix_form(word, :plural).word == word + "S"
}

// "IRIs" is the plural of "IRI", and isn't "iris". An uncountable noun is one in any capitals.
fn is_exception(word: Str) -> Bool {
  // The claims on precedence call this too, so these say which listed words it may leave out.
  spec is_left_out = exceptions.listed.knows(key_of(word)) and not result

  claim if result { exceptions.listed.knows(key_of(word)) }
  claim if is_left_out { word.ends_with("s") }
  claim if is_left_out and is_ascii_text(word) {
    not has_no_capital(word) and has_no_small(word.bytes[..word.size - 2])
  }

  key = key_of(word)
  exceptions.uncountables.has(key)
    or exceptions.listed.knows(key) and not acronyms.is_spelled_as_plural(word)
}

fn listed_forms(word: Str, wanted: Number) -> List<Form> {
  exceptions.listed.find(key_of(word), wanted).map(pair => {
    is_uncountable = pair.singular == pair.plural and exceptions.uncountables.has(pair.singular)
    rule: Rule = if is_uncountable { :uncountable } else { :exception }
    Form { word: restyle(word, pair.form(wanted)), rule }
  })
}

fn suffix_form(word: Str, wanted: Number) -> Form {
  applied = suffixes.apply(key_of(word), wanted)
  Form {
    word: restyle(word, applied.word),
    rule: :suffix(applied.rule.singular, applied.rule.plural),
  }
}
