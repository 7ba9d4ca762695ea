// The built-in exceptions, which are whole words that the suffix rules would get wrong.
//
// Where a plural has several singulars, they're offered in the order that they have here.
import ./lexicon { Lexicon, Pair, parse_pairs }
import ./suffixes

// Nouns that can't be counted.
const mass_nouns = """
  accommodation advice aerobics athletics baggage bedding billiards cash chaos chess clothing
  courage cutlery data debris diabetes dynamics economics education electricity electronics
  equipment ethics ethos evidence feedback footage furniture garbage genetics golf gravel
  gymnastics happiness hardware health homework honesty housework hydrogen information jewellery
  jewelry knowledge kudos laughter legislation leisure lightning linguistics livestock logistics
  luck luggage machinery mathematics measles merchandise metadata milk money multimedia mumps music
  news oxygen pathos patience physics politics pollution postage poultry progress publicity rabies
  ramen research rice robotics rubbish scenery semantics shipping software spaghetti spinach
  stationery sunshine telemetry tennis thermodynamics traffic underwear vermin violence wealth
  weather wildlife analytics asbestos herpes semen
  cannabis hubris lingerie acoustics coursework documentation footwear freight fun lumber overtime
  paperwork pork spam storage trash
  """

// Nouns that have a plural and no singular.
const plural_only_nouns = """
  belongings binoculars cattle clothes congratulations earnings forceps goggles jeans outskirts
  pajamas pants personnel pliers police proceeds pyjamas scissors sunglasses surroundings thanks
  tongs trousers tweezers
  """

// Nouns that can be counted, and are spelled the same in both numbers.
const unchanging_nouns = """
  aircraft barracks biceps bison chassis chinese cod corps crossroads deer fish gallows haddock
  headquarters hertz hovercraft japanese means moose offspring portuguese precis rendezvous salmon
  samurai series sheep spacecraft species squid swine swiss trout vietnamese watercraft yen
  miniseries timeseries
  """

const shared_plurals = """
  axis/axes axe/axes ax/axes base/bases basis/bases ellipsis/ellipses ellipse/ellipses
  leaf/leaves leave/leaves stave/staves caddy/caddies caddie/caddies
  hoodie/hoodies hoody/hoodies datum/data try/tries annex/annexes
  """

const old_english = """
  child/children die/dice foot/feet goose/geese louse/lice man/men mouse/mice ox/oxen
  person/people tooth/teeth woman/women woodlouse/woodlice yeoman/yeomen
  calf/calves elf/elves half/halves hoof/hooves knife/knives life/lives loaf/loaves self/selves
  sheaf/sheaves shelf/shelves thief/thieves wharf/wharves wife/wives wolf/wolves
  """

const latin = """
  alga/algae alumna/alumnae larva/larvae minutia/minutiae nebula/nebulae pupa/pupae
  vertebra/vertebrae alumnus/alumni bacillus/bacilli bronchus/bronchi cactus/cacti
  calculus/calculi fungus/fungi locus/loci magus/magi modulus/moduli nucleus/nuclei radius/radii
  stimulus/stimuli syllabus/syllabi terminus/termini torus/tori corpus/corpora genus/genera
  addendum/addenda bacterium/bacteria consortium/consortia continuum/continua
  curriculum/curricula desideratum/desiderata equilibrium/equilibria erratum/errata
  extremum/extrema maximum/maxima medium/media memorandum/memoranda millennium/millennia
  minimum/minima optimum/optima ovum/ova quantum/quanta spectrum/spectra stratum/strata
  symposium/symposia appendix/appendices codex/codices cortex/cortices helix/helices
  index/indices matrix/matrices simplex/simplices vertex/vertices vortex/vortices testis/testes
  """

const greek = """
  automaton/automata criterion/criteria ganglion/ganglia mitochondrion/mitochondria
  phenomenon/phenomena crisis/crises emphasis/emphases nemesis/nemeses oasis/oases stoma/stomata
  catharsis/catharses cirrhosis/cirrhoses exegesis/exegeses
  """

const borrowed = """
  château/châteaux chateau/chateaux tableau/tableaux madame/mesdames monsieur/messieurs
  kibbutz/kibbutzim seraph/seraphim paparazzo/paparazzi
  """

const respelled = "fez/fezzes quiz/quizzes whiz/whizzes chili/chilies passerby/passersby"

// These add -es, though they look like plurals or like nouns that only add -s.
const nouns_with_es = """
  alias atlas bias canvas christmas gas pancreas cosmos rhinoceros thermos lens summons yes
  clitoris dais epidermis ibis iris mantis marquis pelvis penis portcullis trellis
  aegis chrysalis fracas glottis proboscis sassafras topaz
  buffalo cargo domino echo embargo go hero mango mosquito motto potato tomato tornado torpedo veto
  volcano
  """

// These only add -s, though a suffix rule would change them or misread their plurals.
const nouns_with_s = """
  auntie beanie birdie boogie bookie brownie budgie collie coterie cutie foodie freebie
  genie goalie groupie hippie indie junkie lie magpie menagerie necktie newbie pie pixie prairie
  quickie reverie roadie selfie smoothie sortie sweetie techie tie trie veggie wheelie yuppie
  aerie baddie bowtie eyrie hottie lassie nightie oldie onesie potpie sharpie talkie
  by flyby layby pty standby tty
  aloe backhoe canoe doe floe foe hoe oboe roe sloe throe tiptoe toe woe joe mistletoe
  brioche cliche creche douche pastiche psyche quiche tranche czech eunuch loch cloche mech
  crevasse finesse impasse mousse posse annexe battleaxe pickaxe muse overuse recluse ruse hypotenuse use
  bayou caribou emu gnu guru haiku impromptu luau sudoku tiramisu tofu tutu
  bijou hindu snafu tabu you yuzu
  caiman cayman doberman german ottoman roman shaman talisman walkman norman oklahoman
  abdomen amen hymen omen stamen cyclamen dolmen foramen mongoose lowlife pumice salve twelve bivalve
  """

// The suffix rules get these right, but each shares its plural with a listed noun or an acronym.
// They rank below the nouns above.
const overshadowed = """
  aunty/aunties baddy/baddies barrack/barracks battleax/battleaxes bicep/biceps corp/corps
  crossroad/crossroads hippy/hippies junky/junkies marquise/marquises mean/means pickax/pickaxes
  pixy/pixies pose/poses sheave/sheaves
  """

// Other plurals that are in use. They're understood, but never given.
const other_plurals = """
  antenna/antennae formula/formulae nova/novae persona/personae supernova/supernovae
  focus/foci hippopotamus/hippopotami octopus/octopi thesaurus/thesauri aquarium/aquaria
  forum/fora referendum/referenda stadium/stadia apex/apices lemma/lemmata schema/schemata
  stigma/stigmata cherub/cherubim libretto/libretti tempo/tempi virtuoso/virtuosi
  brother/brethren penny/pence dwarf/dwarves staff/staves turf/turves bus/busses gas/gasses
  die/dies nucleus/nucleuses syllabus/syllabuses
  """

const uncountable_pairs = with_ending(mass_nouns, "") + with_ending(plural_only_nouns, "")

const irregular_pairs = [shared_plurals, old_english, latin, greek, borrowed, respelled].flat_map(
  listing => parse_pairs(listing)
)

// The pairs whose plural is the one that's given.
const preferred_pairs = uncountable_pairs
  + irregular_pairs
  + with_ending(unchanging_nouns, "")
  + with_ending(nouns_with_es, "es")
  + with_ending(nouns_with_s, "s")
  + parse_pairs(overshadowed)

const other_pairs = parse_pairs(other_plurals)

// A noun with a second plural needs its usual one listed above that, or the second would be given.
const usual_pairs = other_pairs
  .filter(other => not preferred_pairs.any(pair => pair.singular == other.singular))
  .map(other => Pair { ..other, plural: suffixes.apply(other.singular, :plural).word })

// Each uncountable noun is its own first singular and its own plural.
pub type Listed = Lexicon
  where it.is_small() and uncountables.all(noun => it.leaves_unchanged(noun))

pub const listed: Listed = Lexicon.of_ranked(preferred_pairs + usual_pairs + other_pairs)

pub const uncountables = Set.of(uncountable_pairs.map(pair => pair.singular))

fn with_ending(nouns: Str, ending: Str) -> List<Pair> {
  nouns.words().map(noun => Pair { singular: noun, plural: noun + ending })
}
