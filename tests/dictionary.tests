// The built-in exceptions, written out. The tests in src/ read the package's own lists, so they
// pass if a word there is lost or misspelled, and these don't.
import plurals { plural, singular, singulars }

const irregulars = """
  addendum/addenda alga/algae alumna/alumnae alumnus/alumni appendix/appendices automaton/automata
  ax/axes axe/axes axis/axes bacillus/bacilli bacterium/bacteria base/bases basis/bases
  bronchus/bronchi cactus/cacti caddie/caddies caddy/caddies calculus/calculi calf/calves
  catharsis/catharses chateau/chateaux child/children chili/chilies château/châteaux
  cirrhosis/cirrhoses codex/codices consortium/consortia continuum/continua corpus/corpora
  cortex/cortices crisis/crises criterion/criteria curriculum/curricula datum/data
  desideratum/desiderata die/dice elf/elves ellipse/ellipses ellipsis/ellipses emphasis/emphases
  equilibrium/equilibria erratum/errata exegesis/exegeses extremum/extrema fez/fezzes foot/feet
  fungus/fungi ganglion/ganglia genus/genera goose/geese half/halves helix/helices hoodie/hoodies
  hoody/hoodies hoof/hooves index/indices kibbutz/kibbutzim knife/knives larva/larvae leaf/leaves
  leave/leaves life/lives loaf/loaves locus/loci louse/lice madame/mesdames magus/magi man/men
  matrix/matrices maximum/maxima medium/media memorandum/memoranda millennium/millennia
  minimum/minima minutia/minutiae mitochondrion/mitochondria modulus/moduli monsieur/messieurs
  mouse/mice nebula/nebulae nemesis/nemeses nucleus/nuclei oasis/oases optimum/optima ovum/ova
  ox/oxen paparazzo/paparazzi passerby/passersby person/people phenomenon/phenomena pupa/pupae
  quantum/quanta quiz/quizzes radius/radii self/selves seraph/seraphim sheaf/sheaves shelf/shelves
  simplex/simplices spectrum/spectra stave/staves stimulus/stimuli stoma/stomata stratum/strata
  syllabus/syllabi symposium/symposia tableau/tableaux terminus/termini testis/testes thief/thieves
  tooth/teeth torus/tori vertebra/vertebrae vertex/vertices vortex/vortices wharf/wharves
  whiz/whizzes wife/wives wolf/wolves woman/women woodlouse/woodlice yeoman/yeomen
  """

const second_plurals = """
  antenna/antennae apex/apices aquarium/aquaria brother/brethren bus/busses cherub/cherubim die/dies
  dwarf/dwarves focus/foci formula/formulae forum/fora gas/gasses hippopotamus/hippopotami
  lemma/lemmata libretto/libretti nova/novae nucleus/nucleuses octopus/octopi penny/pence
  persona/personae referendum/referenda schema/schemata stadium/stadia staff/staves stigma/stigmata
  supernova/supernovae syllabus/syllabuses tempo/tempi thesaurus/thesauri turf/turves
  virtuoso/virtuosi
  """

const adding_es = """
  aegis alias atlas bias buffalo canvas cargo christmas chrysalis clitoris cosmos dais domino echo
  embargo epidermis fracas gas glottis go hero ibis iris lens mango mantis marquis mosquito motto
  pancreas pelvis penis portcullis potato proboscis rhinoceros sassafras summons thermos tomato
  topaz tornado torpedo trellis veto volcano yes
  """

const adding_s = """
  abdomen aerie aloe amen annexe auntie backhoe baddie battleaxe bayou beanie bijou birdie bivalve
  boogie bookie bowtie brioche brownie budgie by caiman canoe caribou cayman cliche cloche collie
  coterie creche crevasse cutie cyclamen czech doberman doe dolmen douche emu eunuch eyrie finesse
  floe flyby foe foodie foramen freebie genie german gnu goalie groupie guru haiku hindu hippie hoe
  hottie hymen hypotenuse impasse impromptu indie joe junkie lassie layby lie loch lowlife luau
  magpie mech menagerie mistletoe mongoose mousse muse necktie newbie nightie norman oboe oklahoman
  oldie omen onesie ottoman overuse pastiche pickaxe pie pixie posse potpie prairie psyche pty
  pumice quiche quickie recluse reverie roadie roe roman ruse salve selfie shaman sharpie sloe
  smoothie snafu sortie stamen standby sudoku sweetie tabu talisman talkie techie throe tie tiptoe
  tiramisu toe tofu tranche trie tty tutu twelve use veggie walkman wheelie woe you yuppie yuzu
  """

const unchanging = """
  aircraft barracks biceps bison chassis chinese cod corps crossroads deer fish gallows haddock
  headquarters hertz hovercraft japanese means miniseries moose offspring portuguese precis
  rendezvous salmon samurai series sheep spacecraft species squid swine swiss timeseries trout
  vietnamese watercraft yen
  """

const uncountables = """
  accommodation acoustics advice aerobics analytics asbestos athletics baggage bedding belongings
  billiards binoculars cannabis cash cattle chaos chess clothes clothing congratulations courage
  coursework cutlery data debris diabetes documentation dynamics earnings economics education
  electricity electronics equipment ethics ethos evidence feedback footage footwear forceps freight
  fun furniture garbage genetics goggles golf gravel gymnastics happiness hardware health herpes
  homework honesty housework hubris hydrogen information jeans jewellery jewelry knowledge kudos
  laughter legislation leisure lightning lingerie linguistics livestock logistics luck luggage
  lumber machinery mathematics measles merchandise metadata milk money multimedia mumps music news
  outskirts overtime oxygen pajamas pants paperwork pathos patience personnel physics pliers police
  politics pollution pork postage poultry proceeds progress publicity pyjamas rabies ramen research
  rice robotics rubbish scenery scissors semantics semen shipping software spaghetti spam spinach
  stationery storage sunglasses sunshine surroundings telemetry tennis thanks thermodynamics tongs
  traffic trash trousers tweezers underwear vermin violence wealth weather wildlife
  """

fn expect_exception(one: Str, many: Str) {
  expect plural(one).text == many and plural(one).rule is :exception
  expect singulars(many).any(answer => answer.text == one and answer.rule is :exception)
}

test "each irregular works in both directions" {
  for pair in irregulars.words() {
    [one, many] = pair.split('/').list() else panic("each pair has a slash")
    expect_exception(one, many)
  }

  for noun in adding_es.words() { expect_exception(noun, "{noun}es") }
  for noun in adding_s.words() { expect_exception(noun, "{noun}s") }
  for noun in unchanging.words() { expect_exception(noun, noun) }
}

test "each second plural is understood" {
  for pair in second_plurals.words() {
    [one, many] = pair.split('/').list() else panic("each pair has a slash")
    expect singulars(many).any(answer => answer.text == one) and plural(many).text == many
  }
}

test "each uncountable noun comes back unchanged" {
  for noun in uncountables.words() {
    for answer in [plural(noun), singular(noun)] {
      expect answer.text == noun and answer.rule is :uncountable
    }
  }
}

fn offered(phrase: Str) -> Text { singulars(phrase).map(answer => answer.text).join(" ") }

test offered {
  "caddies"  => "caddy caddie"
  "ellipses" => "ellipsis ellipse"
  "hoodies"  => "hoodie hoody"
  "leaves"   => "leaf leave"
  "hippies"  => "hippie hippy"
  "sheaves"  => "sheaf sheave"
  "tries"    => "try trie"
}
