// Puts a whole phrase in a number, by changing its head.
import ./capitals
import ./exceptions
import ./heads { HeadRule }
import ./lexicon { Number }
import ./nouns { Form, Rule }
import ./promises {
  changes_only_head, comes_from_its_rule, cuts_no_character, follows_precedence,
  has_one_word_as_head, is_head_in, keeps_capitals, keeps_uncountable, new_head, offers_all,
}
import ./vocabulary { Vocabulary }
import ./words { Word }

// An answer, and how it was reached.
pub data Inflection {
  // The whole phrase, in the number that was asked for.
  text: Text,
  rule: Rule,
  // The word that carries the number, as it was given, and the byte at which it starts.
  head: Text,
  head_at: Size,
  head_rule: HeadRule,
}

pub Inflection is Shown {
  fn text(self) -> Text { @text }
}

pub fn inflect(phrase: Str, wanted: Number, vocabulary: Vocabulary) -> List<Inflection> {
  claim result.size > 0
  claim every answer in result { changes_only_head(phrase, answer) }
  claim every answer in result { cuts_no_character(phrase, answer) }
  claim every answer in result { has_one_word_as_head(phrase, vocabulary, answer) }
  claim every answer in result { comes_from_its_rule(phrase, wanted, vocabulary, answer) }
  claim every answer in result { keeps_capitals(phrase, wanted, vocabulary, answer) }
  claim if wanted is :singular { offers_all(phrase, vocabulary, result) }
  claim follows_precedence(phrase, wanted, vocabulary, result[0])
  claim keeps_uncountable(phrase, vocabulary, result[0])
  claim if vocabulary.has_whole(vocabulary.split(phrase)) { result[0].rule is :user_entry }

  all_words = vocabulary.split(phrase)
  if all_words.is_empty() {
    return [
      Inflection { text: phrase, rule: :no_word, head: "", head_at: 0, head_rule: :last_word },
    ]
  }

  head = heads.find(all_words, vocabulary)
  new_words = vocabulary.phrase_forms(phrase, all_words, head.index, wanted)
  if not new_words.is_empty() {
    return new_words.map(new_word => {
      form = Form { word: new_word.spelling, rule: :user_entry }
      replace_head(phrase, all_words[new_word.index], form, :user_entry)
    })
  }

  word = inflected_part(phrase, all_words[head.index], vocabulary)

  // The head's own word counts too, for the "new" of "newETF".
  is_among_small_letters = all_words.any(other => capitals.has_small_letter(other.spelling(phrase)))
  forms = nouns.forms(word.spelling(phrase), wanted, vocabulary, is_among_small_letters)
  forms.map(form => replace_head(phrase, word, form, head.rule))
}

// A name like "SearchIndex" is inflected by its last part, unless it's listed as a whole.
fn inflected_part(phrase: Str, word: Word, vocabulary: Vocabulary) -> Word {
  require word.is_in(phrase)
  proved require word.is_word_of(phrase)
  claim result.is_in(phrase) and result.is_word_of(phrase)
  claim is_head_in(word, result.spelling(phrase), result.start)
  claim result.key == words.key_of(result.spelling(phrase))
  claim if vocabulary.knows(word.key) or exceptions.listed.knows(word.key) { result == word }

  if vocabulary.knows(word.key) or exceptions.listed.knows(word.key) { return word }
  start = word.start + capitals.last_part_start(word.spelling(phrase))
  proof words.chars_cut(word.spelling(phrase), start - word.start)
  Word { ..word, start, key: words.key_of(phrase[start..word.end]) }
}

fn replace_head(phrase: Str, word: Word, form: Form, head_rule: HeadRule) -> Inflection {
  require word.is_in(phrase)
  claim changes_only_head(phrase, result) and new_head(phrase, result) == form.word
  claim cuts_no_character(phrase, result)
  claim if form.word == result.head { result.text == phrase }

  Inflection {
    text: phrase[..word.start] + form.word + phrase[word.end..],
    rule: form.rule,
    head: word.spelling(phrase),
    head_at: word.start,
    head_rule,
  }
}

// Keeps the first answer that has each text. An entry may repeat an exception, and two entries may
// be spelled alike in capitals, as "maß" and "mass" are.
pub fn without_repeats(take answers: List<Inflection>) -> List<Inflection> {
  claim result.all_distinct(answer => answer.text)
  claim every answer in result { (old answers).has(answer) }
  claim every answer in old answers { result.any(kept => kept.text == answer.text) }
  claim if (old answers).size > 0 { result.size > 0 and result[0] == (old answers)[0] }

  var kept = List<Inflection>()
  for answer in take answers {
    if kept.all(other => other.text != answer.text) { kept.push(answer) }
  }

  kept
}
