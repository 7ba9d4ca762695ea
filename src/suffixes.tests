const examples = """
  cat/cats glass/glasses dish/dishes church/churches box/boxes buzz/buzzes waltz/waltzes
  size/sizes quiz/quizzes cache/caches headache/headaches beach/beaches coach/coaches
  branch/branches avalanche/avalanches monarch/monarchs search/searches status/statuses
  house/houses cause/causes excuse/excuses submenu/submenus bureau/bureaus case/cases
  database/databases analysis/analyses hypothesis/hypotheses diagnosis/diagnoses rose/roses
  category/categories day/days key/keys toy/toys guy/guys soliloquy/soliloquies movie/movies
  photo/photos superhero/superheroes horseshoe/horseshoes bookshelf/bookshelves valve/valves
  penknife/penknives olive/olives roof/roofs archive/archives woman/women human/humans
  specimen/specimens salesperson/salespeople grandchild/grandchildren dormouse/dormice
  goldfish/goldfish software/software café/cafés
  keepalive/keepalives midwife/midwives milieu/milieus vcpu/vcpus submatrix/submatrices
  mitosis/mitoses fibrosis/fibroses nose/noses patisserie/patisseries nursery/nurseries
  niche/niches microfiche/microfiches stomach/stomachs
  patriarch/patriarchs oligarch/oligarchs biotech/biotechs epoch/epochs triptych/triptychs
  masseuse/masseuses fuse/fuses abuse/abuses misuse/misuses genesis/geneses
  synopsis/synopses metastasis/metastases psychosis/psychoses metamorphosis/metamorphoses
  neurosis/neuroses sclerosis/scleroses symbiosis/symbioses thrombosis/thromboses
  apotheosis/apotheoses hypnosis/hypnoses stenosis/stenoses necrosis/necroses sepsis/sepses
  bronchitis/bronchitises metropolis/metropolises polyhedron/polyhedra subindex/subindices
  cookie/cookies zombie/zombies kilocalorie/kilocalories potato/potatoes tomato/tomatoes
  behalf/behalves werewolf/werewolves flyleaf/flyleaves meatloaf/meatloaves thief/thieves
  afterlife/afterlives headscarf/headscarves albumen/albumens forefoot/forefeet sawtooth/sawteeth
  goose/geese reindeer/reindeer sheep/sheep metadata/metadata subspecies/subspecies
  baker's/baker's baker’s/baker’s
  """

test "each example reaches either number from either number" {
  for pair in parse_pairs(examples) {
    for given in Number.all {
      for wanted in Number.all {
        expect apply(pair.form(given), wanted).word == pair.form(wanted)
      }
    }
  }
}

// A rule with no example could be lost without failing a test.
test "every rule has an example" {
  var used = List<Pair>()
  for pair in parse_pairs(examples) + parse_pairs(one_way_examples) {
    for form in [pair.singular, pair.plural] { used.push(apply(form, :singular).rule) }
  }

  expect ranked.filter(rule => not used.has(rule)) == []
}

// Another rule outranks each of these in one direction.
const one_way_examples = "fez/fezes gateau/gateaux halo/haloes aloe/aloes sis/ses"

test "no ending is singular in one rule and plural in another" {
  for rule in ranked {
    expect not ranked.any(other => other != rule and other.plural == rule.singular)
  }
}

test "the rule is the first of those with the longest matching ending" (stem: Text) {
  for ending in ranked.flat_map(rule => [rule.singular, rule.plural]) {
    word = stem + ending
    var best = ranked[0], best_size = -1
    for rule in ranked {
      for form in [rule.singular, rule.plural] {
        if word.ends_with(form) and form.size > best_size {
          best = rule
          best_size = form.size
        }
      }
    }

    for wanted in Number.all { expect apply(word, wanted).rule == best }
  }
}
