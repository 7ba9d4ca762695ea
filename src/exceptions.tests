import unicode
import ../plurals { plural, singular, singulars }
import ../tests/helpers { titled }

test "every listed irregular works in both directions" {
  for pair in preferred_pairs {
    expect plural(pair.singular).text == pair.plural
    expect singulars(pair.plural).count(answer => answer.text == pair.singular) == 1
  }
}

test "a listed word that already has the wanted number is unchanged" {
  for pair in preferred_pairs + other_pairs {
    expect plural(pair.plural).text == pair.plural
    expect singular(pair.singular).text == pair.singular
  }
}

test "every second plural is understood, and none is given" {
  for pair in other_pairs {
    expect singulars(pair.plural).any(answer => answer.text == pair.singular)
    expect plural(pair.singular).text != pair.plural
  }
}

test "the regular plural of a Latin noun, or of one with two plurals, leads back to it" {
  nouns = (parse_pairs(latin) + other_pairs).map(pair => pair.singular)
  lost = nouns.filter(noun => {
    singulars(suffixes.apply(noun, :plural).word).all(answer => answer.text != noun)
  })

  expect lost == []
}

test "every uncountable noun comes back unchanged" {
  for noun in uncountables {
    for answer in [plural(noun), singular(noun)] {
      expect answer.text == noun and answer.rule is :uncountable
    }
  }
}

test "every listed irregular keeps its style of capitals" {
  for pair in preferred_pairs {
    for (one, many) in [
      (titled(pair.singular), titled(pair.plural)),
      (unicode.upper(pair.singular), unicode.upper(pair.plural)),
    ] {
      expect plural(one).text == many
      expect singulars(many).any(answer => answer.text == one)
    }
  }
}

test "no exception that can be counted hides an acronym's plural" {
  for pair in preferred_pairs + other_pairs {
    for form in [pair.singular, pair.plural] {
      if not form.ends_with("s") or uncountables.has(form) { continue }
      ending = if form.ends_with("ses") { "es" } else { "s" }
      acronym = unicode.upper(form.trim_suffix(ending))
      expect plural(acronym + ending).text == acronym + ending
      expect singulars(acronym + ending).map(answer => answer.text) == [acronym]
    }
  }
}

// A listed plural hides the singular that a suffix rule would give it. These have been read, and
// none is an everyday noun with that plural. One that is has to be listed too.
const hidden_singulars = """
  aegise aery aliase alo apice appendice atlase backho beany biase birdy boogy bowty brioch browny
  budgy buss cano canvase catharse chily christmase chrysalise cirrhose clich clitorise cloch codice
  colly cortice cosmose cotery crech crevass crise cuty daise do douch dwarve dy emphase epidermise
  exegese eyry fezz finess flo fo foody fracase freeby gallow gase gass geny glottise goaly groupy
  headquarter helice ho hoove hotty hypotenus ibise impass indy irise jo lassy lense ly magpy
  mantise menagery mesdame messieur minisery mistleto mouss mus neckty nemese newby nighty nucleuse
  oase obo oldy onesy overus pancrease pastich pelvise penise portcullise poss potpy prairy preci
  proboscise psych py quich quicky reclus revery rhinocerose ro roady rus salf sassafrase selfy sery
  sharpy simplice slo smoothy sorty summonse sweety syllabuse talky techy teste thermose thro
  timesery tipto to topaze tranch trellise turve twelf ty us veggy vertice vortice wharve wheely
  whizz wo yese yuppy
  """

test "no exception hides a noun that has the same plural" {
  var hidden = List<Text>()
  for pair in preferred_pairs + other_pairs {
    guess = suffixes.apply(pair.plural, :singular).word
    if guess == pair.plural or uncountables.has(pair.plural) { continue }
    if singulars(pair.plural).all(answer => answer.text != guess) { hidden.push_unique(guess) }
  }

  expect hidden.filter(word => not hidden_singulars.words().has(word)) == []
}
