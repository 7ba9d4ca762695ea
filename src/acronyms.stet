// Acronyms, letters and numbers, which keep their spelling and add a small ending, as in "URLs".
import ./apostrophes
import ./capitals { is_all_capitals, is_possessive_in_capitals }
import ./lexicon { Lexicon, Number, Pair }
import ./words { key_of, word_set }

// These are acronyms however they're written. Most are here because their spelling wouldn't show
// it.
const always = """
  abi acl adr ai api apk atm aws cd ceo cio cli cms cpu csv cv dbms dns ecu emr erp eta etl faq gif
  gps gpu gui guid https iban ico ide ios iou ip ipo iq ira isbn iso isp jpeg json lan mcu oem os
  otp pc pdf pos pr psu roi sdk sku sla slo sms suv tls tpu tv uav ufo ui uid upc uri url usb uuid
  vcs vip vm vpn yaml
  """

// These are ordinary words unless they're in capitals.
const only_in_capitals = "coo id led oled pin ram rom sim wan"

// The build checks the `where` of each constant, and proofs then rely on it.
type Listed { lexicon: Lexicon } where lexicon.all(adds_ending)

const in_any_case = Listed { lexicon: with_endings(always) }
const in_capitals = Listed { lexicon: with_endings(only_in_capitals) }

// The consonants that an English word can start with, where there's more than one.
const onsets = word_set("""
  bl br ch chl chr cl cr cz dh dj dr dw fj fl fr gh gl gn gr kh kl kn kr ll mc mn ph phl phr pl pn
  pr ps pt rh sc sch schl schm schn scl scr sh shm shr sk sl sm sn sp sph spl spr sq st str sv sw
  th thr thw tr ts tw wh wr zh zl
  """)

// The plural is the word with a small ending, unless it already ends in "s". The singular is the
// word, less any ending.
pub spec fn changes_only_ending(word: [u8], wanted: Number, form: [u8]) -> Bool {
  opaque
  match wanted {
    :singular => has_ending(word, form) or form == word
    :plural => form == word + "s"
      or form == word + "es"
      or form == word + "'s"
      or form == word and word.last() is some('s' | 'S')
  }
}

spec fn has_ending(word: [u8], stem: [u8]) -> Bool {
  0 < stem.size < word.size
    and word[..stem.size] == stem
    and word[word.size - 1] is 's' | 'S'
    and word[stem.size..word.size - 1] is "" | "e" | "E" | "'" | "’"
}

// Returns the word in the wanted number, spelled in full, or none if it isn't an acronym.
pub fn inflect(word: Str, wanted: Number) -> Text? {
  claim if result is some(form) { changes_only_ending(word, wanted, form) }

  stem = try singular_of(word)
  match wanted {
    :singular => stem
    :plural => if stem == word { word + ending_for(word) } else { word }
  }
}

fn singular_of(word: Str) -> Str? {
  claim if result is some(stem) { stem == word or has_ending(word, stem) }

  if without_small_ending(word) is some(stem) { return stem }

  // The listed ones are ASCII, so their sizes hold for a word that's ASCII too.
  if word.bytes.is_ascii() {
    key = key_of(word)
    if in_any_case.stem_size(key) is some(size) { return word[..size] }
    if is_all_capitals(word) and in_capitals.stem_size(key) is some(size) { return word[..size] }
  }

  if is_letter(word) or is_all_capitals(word) and is_spelled_out(word) { word } else { none }
}

// Returns true if the word is in capitals apart from a small ending, as "URLs" and "OSes" are.
pub fn is_spelled_as_plural(word: Str) -> Bool { stem_in_capitals(word) is not none }

// Undoes "URLs", "OSes" and "x's", and also "CD's" and "1990's".
fn without_small_ending(word: Str) -> Str? {
  claim if result is some(stem) { has_ending(word, stem) }

  if apostrophes.strip_ending(word, "s") is some(owner) {
    return if is_letter(owner) or is_code(owner) { owner } else { none }
  }

  stem_in_capitals(word)
}

fn stem_in_capitals(word: Str) -> Str? {
  stem = if word.ends_with("Ses") { word.trim_suffix("es") } else { try word.strip_suffix("s") }
  if is_all_capitals(stem) { stem } else { none }
}

fn ending_for(acronym: Str) -> Str {
  // Without the apostrophe, "a" would become "as".
  if is_letter(acronym) and not is_all_capitals(acronym) { return "'s" }
  if acronym.ends_with("S") or acronym.ends_with("s") { "es" } else { "s" }
}

fn is_letter(word: Str) -> Bool { word.size == 1 and word[0].is_letter() }

fn is_code(word: Str) -> Bool { is_all_capitals(word) or word.to_u64() is not none }

// Returns true if a word in capitals couldn't be an English word, like "MP3", "R&D" or "KPI".
fn is_spelled_out(word: Str) -> Bool {
  if is_possessive_in_capitals(word) { return false }
  if word.bytes.any(byte => byte.is_digit() or byte is '&' | '+' | '#') or word.ends_with(".") {
    return true
  }

  if not word.bytes.all(byte => byte.is_letter()) { return false }
  vowel_at = word.bytes.find_where(byte => "AEIOUY".has(byte)) else return true
  vowel_at > 1 and not onsets.has(key_of(word[..vowel_at]))
}

// Returns the size of the listed acronym that `key` spells, in either number.
fn Listed.stem_size(self, key: Str) -> Size? {
  claim if result is some(size) {
    0 < size <= key.size and key.bytes[size..] is "" | "s" | "es"
  }

  (try @lexicon.find(key, :singular).first()).singular.size
}

fn adds_ending(singular: Str, plural: Str) -> Bool {
  not singular.is_empty() and plural.strip_prefix(singular) is some(ending) and ending is "s" | "es"
}

fn with_endings(listing: Str) -> Lexicon {
  Lexicon.of_ranked(listing.words().map(acronym => {
    Pair { singular: acronym, plural: acronym + ending_for(acronym) }
  }))
}
