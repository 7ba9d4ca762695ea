// The suffix rules, for words that aren't listed anywhere.
//
// Each rule pairs a singular ending with a plural one, and works in both directions. The longest
// ending that matches wins, whichever side it's on, so "glass" is a singular by ss/sses and not a
// plural by /s. A rule that looks regular, such as ay/ays, is there to outdo a shorter one. Where
// rules share an ending, the earlier one ranks higher.
import ./capitals { has_no_capital }
import ./lexicon { Lexicon, Number, Pair, parse_pairs }

const regular = "/s"

const hissing = """
  ss/sses sh/shes ch/ches x/xes zz/zzes tz/tzes ze/zes z/zes quiz/quizzes
  ache/aches each/eaches oach/oaches niche/niches fiche/fiches valanche/valanches
  stomach/stomachs narch/narchs iarch/iarchs garch/garchs tech/techs epoch/epochs ptych/ptychs
  """

const in_us = """
  us/uses ouse/ouses ause/auses euse/euses fuse/fuses abuse/abuses xcuse/xcuses isuse/isuses
  eau/eaus eau/eaux ieu/ieus menu/menus cpu/cpus
  """

const classical = """
  se/ses sis/ses ysis/yses thesis/theses genesis/geneses gnosis/gnoses opsis/opses stasis/stases
  chosis/choses rphosis/rphoses eurosis/euroses lerosis/leroses iosis/ioses mbosis/mboses
  otheosis/otheoses itosis/itoses pnosis/pnoses enosis/enoses brosis/broses crosis/croses epsis/epses
  itis/itises polis/polises hedron/hedra matrix/matrices index/indices
  """

const in_y = """
  y/ies ay/ays ey/eys oy/oys uy/uys quy/quies
  movie/movies ookie/ookies zombie/zombies calorie/calories sserie/sseries
  """

const in_o = "o/os o/oes oe/oes shoe/shoes hero/heroes potato/potatoes tomato/tomatoes"

const in_f = """
  elf/elves alf/alves valve/valves wolf/wolves leaf/leaves loaf/loaves thief/thieves
  knife/knives wife/wives life/lives olive/olives alive/alives scarf/scarves
  """

// Irregular nouns that end solid compounds, such as "grandchild" and "salesperson".
const compounded = """
  man/men human/humans imen/imens umen/umens person/people child/children
  foot/feet tooth/teeth goose/geese mouse/mice
  """

// Endings that are the same in both numbers. A possessive, such as "baker's", is left as it is.
const unchanging = """
  fish/fish deer/deer sheep/sheep ware/ware data/data species/species 's/'s ’s/’s
  """

const ranked = [
  regular,
  hissing,
  in_us,
  classical,
  in_y,
  in_o,
  in_f,
  compounded,
  unchanging,
].flat_map(listing => parse_pairs(listing))

// The empty ending matches every word, so some rule always applies.
type Rules = Lexicon where it.knows("") and it.is_small()

const rules: Rules = Lexicon.of_ranked(ranked)

pub data Applied { word: Text, rule: Pair }

spec fn is_longest_ending(word: Str, ending: Str) -> Bool {
  start = word.size - ending.size
  rules.knows_ending(word, start)
    and word[start..] == ending
    and every at in 0..start { not rules.knows_ending(word, at) }
}

// The rule is the first of those for the word's longest ending, and only that ending is swapped.
pub spec fn swaps_longest_ending(word: Str, wanted: Number, applied: Applied) -> Bool {
  opaque
  rule = applied.rule
  ending = if is_longest_ending(word, rule.singular) { rule.singular } else { rule.plural }
  is_longest_ending(word, ending)
    and rules.has_pair(rule.singular, rule.plural)
    and rule.form(wanted) == rules.best(ending, wanted)
    and applied.word == word.bytes[..word.size - ending.size] + rule.form(wanted)
}

// Puts a word that's in lower case in the wanted number.
pub fn apply(word: Str, wanted: Number) -> Applied {
  claim swaps_longest_ending(word, wanted, result)
  claim if has_no_capital(word) { has_no_capital(result.word) }

  at = rules.find_longest_ending(word) else never
  rule = rules.find(word[at..], wanted)[0]
  Applied { word: word[..at] + rule.form(wanted), rule }
}
