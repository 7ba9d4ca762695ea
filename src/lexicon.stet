// A two-way table of singulars and plurals, which may be whole words or just their endings.

import ./capitals { has_no_capital }

pub type Number = singular | plural

pub data Pair { singular: Text, plural: Text }

pub fn Pair.form(self, number: Number) -> Str {
  match number {
    :singular => @singular
    :plural => @plural
  }
}

pub type Lexicon {
  plural_of: Map<Text, Text> = Map(),
  singulars_of: Map<Text, List<Text>> = Map(),
  // The size of the longest form, in bytes.
  pub readonly longest: Size = 0,
}
  claim every singular, _ in @plural_of { singular.size <= @longest }
  claim every plural, singulars in @singulars_of { plural.size <= @longest and singulars.size > 0 }
  claim every singular, plural in @plural_of {
    @singulars_of.get(plural) is some(singulars) and singulars.has(singular)
  }

pub fn Lexicon.new() -> Lexicon { Lexicon {} }

// Some call of `add` gave it this pair.
pub spec fn Lexicon.has_pair(self, singular: Str, plural: Str) -> Bool {
  @plural_of.get(singular) is some(latest) and latest == plural
    or @singulars_of.get(plural) is some(singulars) and singulars.any(other => other == singular)
}

// Where two pairs share a form, the earlier one ranks higher.
pub fn Lexicon.of_ranked(pairs: [Pair]) -> Lexicon {
  var lexicon = Lexicon.new()
  for pair in reverse pairs { lexicon.add(pair.singular, pair.plural) }
  lexicon
}

// Each of the pair's forms now leads to the other, and any other form leads where it did before.
pub spec fn Lexicon.outranks(self, before: Lexicon, singular: Str, plural: Str) -> Bool {
  every form: Text {
    @best(form, :plural) == (if form == singular { plural } else { before.best(form, :plural) })
      and @best(form, :singular)
        == (if form == plural { singular } else { before.best(form, :singular) })
  }
}

// Adds a pair, which outranks the earlier ones in both directions.
pub fn Lexicon.add(edit self, singular: Str, plural: Str) {
  claim @find(singular, :plural).first() is some(pair) and pair.plural == plural
  claim @find(plural, :singular).first() is some(pair) and pair.singular == singular
  claim @outranks(old self, singular, plural)
  claim every form: Text {
    @knows(form) == ((old self).knows(form) or form == singular or form == plural)
  }

  claim every one: Text, many: Text {
    @has_pair(one, many) == ((old self).has_pair(one, many) or one == singular and many == plural)
  }

  @longest = max(@longest, max(singular.size, plural.size))
  @plural_of[singular] = plural
  edit singulars = @singulars_of.get_or_insert(plural, [])
  singulars.retain(other => other != singular)
  singulars.insert(0, singular)
}

// Returns true if `holds` is true of every pair's singular and plural.
pub fn Lexicon.all(self, holds: fn(Str, Str) -> Bool) -> Bool {
  claim if result {
    every singular: Text, plural: Text {
      if @has_pair(singular, plural) { holds(singular, plural) }
    }
  }

  @plural_of.all((singular, plural) => holds(singular, plural))
    and @singulars_of.all((plural, singulars) => singulars.all(singular => holds(singular, plural)))
}

// Returns true if no form has a capital from A to Z.
pub fn Lexicon.is_small(self) -> Bool {
  claim if result { @has_no_capitals() }

  @all((singular, plural) => is_small(singular) and is_small(plural))
}

pub spec fn Lexicon.has_no_capitals(self) -> Bool {
  every singular: Text, plural: Text {
    if @has_pair(singular, plural) { has_no_capital(singular) and has_no_capital(plural) }
  }
}

fn is_small(form: Str) -> Bool { form.bytes.all(byte => byte is not 'A'..='Z') }

pub fn Lexicon.knows(self, form: Str) -> Bool { @plural_of.has(form) or @singulars_of.has(form) }

// The highest ranking way to put `form` in the wanted number, or itself if there's none.
pub spec fn Lexicon.best(self, form: Str, wanted: Number) -> Str {
  match wanted {
    :singular => if @singulars_of.get(form) is some(singulars) { singulars[0] } else { form }
    :plural => if @plural_of.get(form) is some(plural) { plural } else { form }
  }
}

// Returns the pairs that put `form` in the wanted number, best first. If it's only known to have
// that number already, the result is one pair that says so.
pub fn Lexicon.find(self, form: Str, wanted: Number) -> List<Pair> {
  claim result.is_empty() == not @knows(form)
  claim every pair in result { pair.singular == form or pair.plural == form }
  claim every pair in result { @has_pair(pair.singular, pair.plural) }
  claim if @knows(form) { result[0].form(wanted) == @best(form, wanted) }
  claim every singular: Text {
    if wanted is :singular and @has_pair(singular, form) {
      result.any(pair => pair.singular == singular)
    }
  }

  as_singular: List<Pair> = match @plural_of.get(form) {
    some(plural) => [Pair { singular: form, plural }]
    none => []
  }

  as_plural: List<Pair> = match @singulars_of.get(form) {
    some(singulars) => singulars.map(singular => Pair { singular, plural: form })
    none => []
  }

  match wanted {
    :singular => if as_plural.is_empty() { as_singular } else { as_plural }
    :plural => if as_singular.is_empty() { as_plural.first_items(1) } else { as_singular }
  }
}

// Returns true if `form` is its own best singular and its own plural.
pub fn Lexicon.leaves_unchanged(self, form: Str) -> Bool {
  @plural_of.get(form) is some(plural)
    and plural == form
    and @singulars_of.get(form) is some(singulars)
    and singulars.first() is some(first)
    and first == form
}

pub spec fn Lexicon.knows_ending(self, word: Str, at: Int) -> Bool {
  0 <= at <= word.size and word.is_boundary(at) and @knows(word[at..])
}

// Returns where the longest known ending of `word` starts.
pub fn Lexicon.find_longest_ending(self, word: Str) -> Int? {
  claim if result is some(start) { 0 <= start <= word.size and @knows_ending(word, start) }
  claim every at in 0..(result else (word.size + 1)) { not @knows_ending(word, at) }

  for at in max(0, word.size - @longest)..word.size + 1 {
    if word.is_boundary(at) and @knows(word[at..]) { return at }
  }

  none
}

pub type MissingSlash { item: Text }

// Reads a built-in table, in which each pair is written as "singular/plural". Only constants call
// it, so a failure stops the build.
pub fn parse_pairs(listing: Str) -> List<Pair> {
  listing.words().map(item => {
    (singular, plural) = item.cut('/')
    Pair { singular, plural: plural else fail MissingSlash { item } }
  })
}
