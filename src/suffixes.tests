const examples = """
  cat/cats glass/glasses dish/dishes church/churches box/boxes buzz/buzzes waltz/waltzes
  size/sizes quiz/quizzes cache/caches headache/headaches beach/beaches coach/coaches
  branch/branches avalanche/avalanches monarch/monarchs search/searches status/statuses
  house/houses cause/causes excuse/excuses submenu/submenus bureau/bureaus case/cases
  database/databases analysis/analyses hypothesis/hypotheses diagnosis/diagnoses rose/roses
  category/categories day/days key/keys toy/toys guy/guys soliloquy/soliloquies movie/movies
  photo/photos superhero/superheroes horseshoe/horseshoes bookshelf/bookshelves valve/valves
  penknife/penknives olive/olives roof/roofs archive/archives woman/women human/humans
  specimen/specimens salesperson/salespeople grandchild/grandchildren dormouse/dormice
  goldfish/goldfish software/software café/cafés
  keepalive/keepalives midwife/midwives milieu/milieus vcpu/vcpus submatrix/submatrices
  mitosis/mitoses fibrosis/fibroses nose/noses patisserie/patisseries nursery/nurseries
  """

test "each example reaches either number from either number" {
  for pair in parse_pairs(examples) {
    for given in Number.all {
      for wanted in Number.all {
        expect apply(pair.form(given), wanted).word == pair.form(wanted)
      }
    }
  }
}

test "no ending is singular in one rule and plural in another" {
  for rule in ranked {
    expect not ranked.any(other => other != rule and other.plural == rule.singular)
  }
}

test "the rule is the first of those with the longest matching ending" (stem: Text) {
  for ending in ranked.flat_map(rule => [rule.singular, rule.plural]) {
    word = stem + ending
    var best = ranked[0], best_size = -1
    for rule in ranked {
      for form in [rule.singular, rule.plural] {
        if word.ends_with(form) and form.size > best_size {
          best = rule
          best_size = form.size
        }
      }
    }

    for wanted in Number.all { expect apply(word, wanted).rule == best }
  }
}
