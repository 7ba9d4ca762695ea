// Finds the word of a phrase that carries its number.
import ./apostrophes
import ./nouns
import ./vocabulary { Vocabulary }
import ./words { Word, word_set }

// Why a word was taken as the head.
pub type HeadRule =
  | last_word           // As in "product category".
  | before_preposition  // As in "point of view" and "mother-in-law".
  | before_modifier     // As in "president-elect", "item left" and "file (optional)".
  | compound            // It's in a built-in compound, such as "attorney general".
  | user_entry          // It's in a phrase in the caller's vocabulary.

pub data Head { index: Size, rule: HeadRule }

const prepositions = word_set("""
  about above across after against along amid among amongst around as at atop before behind below
  beneath beside between beyond by despite during excluding for from in including into near of on
  onto over per regarding since through throughout to toward towards under underneath until upon
  versus via vs with within without à de du
  """)

// These start a clause, which ends the head's part as a preposition does. A message's counted
// phrase has a shorter list, in src/phrase_ends.stet.
const relatives = word_set("that which who whose")

// The word after one of these is part of the name, as in "the on switch" and "the accused".
const determiners = word_set("a an the my your his her its our their each every")

// These pairs act as one word, as in "sign in page" and "how to guide".
const bound_pairs = Set.of([
  ("add", "on"),
  ("built", "in"),
  ("check", "in"),
  ("drive", "through"),
  ("drop", "in"),
  ("follow", "on"),
  ("hands", "on"),
  ("log", "in"),
  ("log", "on"),
  ("logged", "in"),
  ("opt", "in"),
  ("pass", "through"),
  ("plug", "in"),
  ("sign", "in"),
  ("sign", "on"),
  ("signed", "in"),
  ("trade", "in"),
  ("walk", "in"),
  ("how", "to"),
  ("out", "of"),
  ("up", "to"),
])

// Adjectives that follow their noun. As a participle, "built" would take the "in" of "built-in".
const modifiers = word_set("""
  ago apparent available built designate due elect emeritus errant incarnate missing overdue payable
  pending presumptive receivable remaining
  """)

// Participles follow their noun too. These are the ones whose spelling doesn't show it.
const participles = word_set("""
  beaten begun blown bought broken brought caught chosen done drawn driven eaten flown forbidden
  forgiven forgotten found frozen given gone heard held hidden kept known lost made met overridden
  overwritten paid rebuilt redone resent rewritten seen sent shown sold spent spoken stolen stuck
  sung taken taught thrown told torn undone unpaid unseen unsent unsold used withdrawn withheld worn
  written
  """)

// These also follow their noun, but they're the head if a hyphen joins them to the word before, as
// in "five-year-old".
const states = word_set("""
  active attending away failing going inactive late left offline old online open passing running
  today unread waiting won yesterday
  """)

// One of these makes a time after "this", "last" or "next".
const periods = word_set("month quarter week weekend year")

// One of these makes a state of the participle before it, as in "user signed in".
const particles = word_set("down in off on out up")

// These join two descriptions, or two prepositions.
const and_or = word_set("and or")

// These belong to the modifier or preposition after them, as in "page not found", or else to the
// description before them, as in "file saved recently".
const adverbs = word_set("""
  already automatically currently just manually never newly not previously recently successfully yet
  """)

// These are adverbs too, but they're nouns if only a note in brackets follows, as in "film still
// (color)".
const adverbs_or_nouns = word_set("being first last still")

// These are never taken for adverbs. Only whole words count, since "briefly" ends in "fly".
const nouns_in_ly = word_set("""
  ally anomaly assembly autoreply belly bully butterfly disassembly doily dolly dragonfly duopoly
  family firefly fly folly gadfly grizzly gully hillbilly holly homily horsefly housefly jelly lily
  lolly mayfly monopoly oligopoly orderly oversupply panoply ply rally reassembly reply resupply
  stepfamily subassembly subfamily superfamily supply tally telly underbelly
  """)

const nouns_in_ed = word_set("""
  airbed biped cowshed daybed deathbed embed flatbed flowerbed hatred hotbed hundred moped newlywed
  oled amoled purebred quadruped riverbed seabed shred sickbed sunbed testbed thoroughbred
  toolshed waterbed watershed woodshed bloodshed bobsled
  """)

// Phrases that the other rules would misread. A star marks the head.
const compound_listing = """
  *attorney-general *auditor-general *comptroller-general *consul-general *director-general
  *governor-general *inspector-general *postmaster-general *secretary-general *solicitor-general
  *surgeon-general *adjutant-general *sergeant-major *court-martial *notary-public *poet-laureate
  *body-politic *minister-plenipotentiary *passer-by *runner-up *hanger-on *looker-on *listener-in
  *summing-up *going-over *day-off jack-in-the-*box stick-in-the-*mud free-for-*all
  good-for-*nothing two-by-*four four-by-*four one-on-*one head-to-*head face-to-*face tête-à-*tête
  hors-*d'oeuvre hors-*d’oeuvre human-*being hand-*held
  """

const compounds = compound_listing.words()
  .map(item => { parse_compound(item) else panic("each compound has a star") })

type Compound { keys: List<Text>, head: Size } where head < keys.size

pub fn find(words: [Word], vocabulary: Vocabulary) -> Head {
  require not words.is_empty()
  claim result.index < words.size and result.rule is not :user_entry

  head = find_by_grammar(words, vocabulary)

  // An entry for "off" makes it a noun, even in "day off".
  if words[head.index].key == "off" and vocabulary.has_entry_at(words, head.index) { return head }
  find_in_compound(words, head.index, vocabulary) else head
}

pub fn is_adverb(word: Str) -> Bool { adverbs.has(word) }

pub fn is_determiner(word: Str) -> Bool { determiners.has(word) }

pub fn is_preposition(word: Str) -> Bool { prepositions.has(word) }

pub fn is_bound_pair(first: Str, second: Str) -> Bool { bound_pairs.has((first, second)) }

// Drops words from the end of the phrase until the head is the last that's left.
fn find_by_grammar(words: [Word], vocabulary: Vocabulary) -> Head {
  require not words.is_empty()
  claim result.index < words.size and result.rule is not :user_entry

  outer_depth = words.map(word => word.depth).min() else never
  var head = Head { index: words.size - 1, rule: :last_word }

  // A preposition inside hyphens doesn't count yet, since "end-of-line marker" is a marker.
  for at in 1..words.size - 1 {
    stands_alone = not is_joined(words, at) and not is_joined(words, at + 1)
    if stands_alone and words[at].depth == outer_depth and starts_complement(words, at) {
      head = Head { index: at - 1, rule: :before_preposition }
      break
    }
  }

  described = skip_descriptions(words, head.index, outer_depth, vocabulary)
  if described < head.index { head = Head { index: described, rule: :before_modifier } }

  var first = head.index
  while first > 0 and is_joined(words, first) { first -= 1 }
  for at in first + 1..head.index {
    if starts_complement(words, at) { return Head { index: at - 1, rule: :before_preposition } }
  }

  head
}

// Returns true if a hyphen joins a word to the one before. "End to end" is read as "end-to-end".
fn is_joined(words: [Word], at: Size) -> Bool {
  require at < words.size

  words[at].is_hyphenated or links_repeat(words, at) or links_repeat(words, at - 1)
}

// Returns true if there's a preposition at `at`, with the same word on both sides.
fn links_repeat(words: [Word], at: Int) -> Bool {
  0 < at < words.size - 1
    and words[at - 1].key == words[at + 1].key
    and prepositions.has(words[at].key)
}

// Goes back from the word at `last`, over any descriptions, to the noun that they describe.
fn skip_descriptions(words: [Word], last: Size, outer_depth: Size, vocabulary: Vocabulary) -> Size {
  require last < words.size
  claim result <= last

  before_modifiers = skip_modifiers(words, last, outer_depth, vocabulary)
  var at = before_modifiers

  // The last word in "ly" that was passed over. It's the head after all if no noun comes before it.
  var last_in_ly: Size? = none
  while at > 0 {
    decreases at

    is_and_or = at < words.size - 1 and and_or.has(words[at].key)
    is_in_ly = is_adverb_in_ly(words, at, vocabulary)
    if not is_and_or and not is_in_ly and not is_state(words, at, vocabulary) { break }
    if vocabulary.has_entry_at(words, at) { break }
    if is_in_ly and last_in_ly is none { last_in_ly = at }

    // In "right or left" and "lost and found", there's no noun for the last word to describe.
    if is_and_or and not ends_description(words, at - 1, vocabulary) {
      if last_in_ly is some(noun) { return noun }
      if not and_or.has(words[before_modifiers].key) { return before_modifiers }
      return words[..last + 1].find_last_where(word => word.depth == outer_depth) else last
    }

    at = skip_modifiers(words, at - 1, outer_depth, vocabulary)
  }

  // "Newly published weekly" has no noun before its description either.
  if last_in_ly is some(noun) and is_opening(words, at) and adverbs.has(words[at].key) {
    if not vocabulary.has_entry_at(words, at) { return noun }
  }

  at
}

// Goes back from the word at `last`, over modifiers and whatever is in brackets.
fn skip_modifiers(words: [Word], last: Size, outer_depth: Size, vocabulary: Vocabulary) -> Size {
  require last < words.size
  claim result <= last

  // An adverb that ends the phrase needs a description, which "forget me not" doesn't have.
  is_final = last > 0 and last == words.size - 1 and words[last].depth == outer_depth
  is_final_adverb = is_final and adverbs.has(words[last].key)
  if is_final_adverb and not ends_description(words, last - 1, vocabulary) { return last }

  var at = last
  while at > 0 and (words[at].depth > outer_depth or is_modifier(words, at, vocabulary)) { at -= 1 }
  at
}

// Returns true if the word at `at` starts a part like "of view", which describes the word before.
fn starts_complement(words: [Word], at: Int) -> Bool {
  require 0 < at < words.size - 1

  (before, word, after) = (words[at - 1].key, words[at].key, words[at + 1].key)
  if is_opening(words, at) { return false }

  // As in "before and after photo".
  if and_or.has(before) and is_opening(words, at - 2) and prepositions.has(words[at - 2].key) {
    return false
  }

  if bound_pairs.has((before, word)) { return determiners.has(after) }
  prepositions.has(word) or relatives.has(word) or word == "out" and after == "of"
}

pub fn ends_description(words: [Word], at: Size, vocabulary: Vocabulary) -> Bool {
  require at < words.size

  is_modifier(words, at, vocabulary)
    or is_state(words, at, vocabulary)
    or is_adverb_in_ly(words, at, vocabulary)
}

// Returns true at the "permanently" of "file deleted permanently" and "file permanently deleted".
fn is_adverb_in_ly(words: [Word], at: Size, vocabulary: Vocabulary) -> Bool {
  require at < words.size

  word = words[at]
  if not word.key.ends_with("ly") or is_opening(words, at) or is_joined(words, at) { return false }
  if is_known_noun_in_ly(words, at, vocabulary) { return false }

  is_description(words, at - 1, word.depth, vocabulary)
    or at + 1 < words.size and is_description(words, at + 1, word.depth, vocabulary)
}

pub fn is_known_noun_in_ly(words: [Word], at: Size, vocabulary: Vocabulary) -> Bool {
  require at < words.size

  nouns_in_ly.has(words[at].key)
    or vocabulary.has_entry_at(words, at)
    or words[at].last_part is some(part) and (nouns_in_ly.has(part) or vocabulary.knows(part))
}

// Returns true if the word at `at` is in a description at that depth, and isn't just its adverb.
fn is_description(words: [Word], at: Size, depth: Size, vocabulary: Vocabulary) -> Bool {
  require at < words.size

  if words[at].depth != depth or is_opening(words, at) { return false }
  (follows_its_noun(words[at].key) or is_state(words, at, vocabulary))
    and not vocabulary.has_entry_at(words, at)
}

// Returns true at "online", at the "in" of "signed in", and at each word of a time.
fn is_state(words: [Word], at: Size, vocabulary: Vocabulary) -> Bool {
  require at < words.size

  if is_surely_noun(words, at, vocabulary) { return false }
  if is_in_time(words, at, vocabulary) { return true }
  if states.has(words[at].key) { return not is_joined(words, at) }
  if not particles.has(words[at].key) or is_surely_noun(words, at - 1, vocabulary) { return false }

  before = words[at - 1].key
  is_participle(before) or before is "left" | "won"
}

// Returns true at "tomorrow" and at both words of "last week", if they describe what's before them.
fn is_in_time(words: [Word], at: Size, vocabulary: Vocabulary) -> Bool {
  require 0 < at < words.size

  first = if periods.has(words[at].key) { at - 1 } else { at }
  last = end_of_time(words, first) else return false
  if last < at or is_opening(words, first) { return false }

  // As in "student's last year", "students' last year" and "my very last weekend".
  before = words[first - 1].key
  if follows_possessive(words, first) or before == "very" or determiners.has(before) {
    return false
  }

  words[first].depth == words[last].depth
    and [first, last].all(
      part => not is_joined(words, part) and not vocabulary.has_entry_at(words, part)
    )
}

// Returns true after "student's" and "students'".
fn follows_possessive(words: [Word], at: Size) -> Bool {
  require 0 < at < words.size

  before = words[at - 1].key
  if not words[at].follows_apostrophe { return apostrophes.strip_ending(before, "s") is not none }

  // A closing apostrophe is only in the word's key if an entry makes it part of the word.
  (apostrophes.strip_suffix(before) else before).ends_with("s")
}

// Returns the index of the last word of the time that starts at `first`, if one does.
pub fn end_of_time(words: [Word], first: Size) -> Size? {
  require first < words.size

  if words[first].key == "tomorrow" { return first }
  next = try words.get(first + 1)
  if words[first].key is "this" | "last" | "next" and periods.has(next.key) {
    first + 1
  } else {
    none
  }
}

fn is_modifier(words: [Word], at: Size, vocabulary: Vocabulary) -> Bool {
  require at < words.size

  if is_surely_noun(words, at, vocabulary) { return false }

  word = words[at].key
  if adverbs.has(word) { return not is_joined(words, at) }
  if adverbs_or_nouns.has(word) {
    if is_joined(words, at) { return false }
    return is_followed(words, at)
      or has_placeholder_after(words, at) and not vocabulary.has_entry_at(words, at)
  }

  follows_its_noun(word)
}

fn follows_its_noun(word: Str) -> Bool {
  modifiers.has(word) or is_participle(word) or is_french_complement(word)
}

// Returns true if another word comes later, apart from those in brackets.
fn is_followed(words: [Word], at: Size) -> Bool {
  require at < words.size

  words[at + 1..].any(later => later.depth <= words[at].depth)
}

// Returns true if a later word has only curly braces around it, as in "item still {status}". The
// brackets that are around the word at `at` too don't count.
fn has_placeholder_after(words: [Word], at: Size) -> Bool {
  require at < words.size

  words[at + 1..].any(later => later.depth - later.braces <= words[at].depth - words[at].braces)
}

// A word is a noun if it's in the vocabulary, or if there's nothing before it to describe.
fn is_surely_noun(words: [Word], at: Size, vocabulary: Vocabulary) -> Bool {
  require at < words.size

  is_opening(words, at) or vocabulary.knows(words[at].key)
}

// Returns true at the phrase's first word, and at the one after an opening determiner.
fn is_opening(words: [Word], at: Int) -> Bool {
  require at < words.size

  at == 0 or at == 1 and determiners.has(words[0].key)
}

fn is_participle(word: Str) -> Bool {
  if participles.has(word) { return true }
  word.size > 4 and word.ends_with("ed") and not word.ends_with("eed") and not nouns_in_ed.has(word)
}

// As in "coup d'état".
fn is_french_complement(word: Str) -> Bool {
  after_d = word.strip_prefix("d") else return false
  apostrophes.strip_prefix(after_d) is some(rest) and rest != "s"
}

// Looks for a compound that includes the word at `index`, so that "attorney general" counts in
// "deputy attorney general" and not in "attorney general election".
fn find_in_compound(words: [Word], index: Size, vocabulary: Vocabulary) -> Head? {
  claim if result is some(head) { head.index < words.size and head.rule is :compound }

  for compound in compounds {
    size = compound.keys.size
    for start in max(0, index - size + 1)..min(index, words.size - size) + 1 {
      if compound.matches(words[start..start + size], vocabulary) {
        return Head { index: start + compound.head, rule: :compound }
      }
    }
  }

  none
}

// The head may be in either number.
fn Compound.matches(self, words: [Word], vocabulary: Vocabulary) -> Bool {
  require words.size == @keys.size

  for at, key in @keys {
    if at != @head and words[at].key != key { return false }
  }

  nouns.forms(words[@head].key, :singular, vocabulary).any(form => form.word == @keys[@head])
}

fn parse_compound(item: Str) -> Compound? {
  parts = item.split('-').list()
  head = try parts.find_where(part => part.starts_with("*"))
  Compound { keys: parts.map(part => part.trim_prefix("*")), head }
}
