// The verbs that a message's rules know.
import ./apostrophes { straightened }
import ./capitals { restyle }
import ./lexicon { Number, Pair, parse_pairs }
import ./words { key_of }

// Unlike a noun, a verb belongs to just one pair, which is the latest that has it on either side.
pub type Verbs { pair_of: Map<Text, Pair> = Map() }

const changing = """
  is/are was/were has/have does/do isn't/aren't wasn't/weren't hasn't/haven't doesn't/don't
  """

const unchanging = """
  can cannot can't could couldn't did didn't had hadn't may might must shall should shouldn't will
  won't would wouldn't
  """

const built_in = Verbs.of(
  parse_pairs(changing) + unchanging.words().map(verb => Pair { singular: verb, plural: verb })
)

pub fn Verbs.new() -> Verbs { Verbs {} }

fn Verbs.of(pairs: [Pair]) -> Verbs {
  var verbs = Verbs.new()
  for pair in pairs { verbs.add(pair) }
  verbs
}

pub fn Verbs.add(edit self, pair: Pair) {
  @pair_of[straightened(pair.singular)] = pair
  @pair_of[straightened(pair.plural)] = pair
}

// Looks for a word's key among these verbs, and then among the built-in ones.
pub fn Verbs.find(self, key: Str) -> Pair? {
  plain = straightened(key)
  if @pair_of.get(plain) is some(pair) { return pair }
  if built_in.pair_of.get(plain) is some(pair) { return pair }
  none
}

// Writes a pair's form in place of `word`, with that word's capitals and its kind of apostrophe.
pub fn respell(word: Str, pair: Pair, wanted: Number) -> Text {
  form = pair.form(wanted)
  if straightened(form) == straightened(key_of(word)) { return word }
  restyle(word, apostrophes.in_style_of(word, form))
}
