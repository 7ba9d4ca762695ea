import unicode
import ../plurals { plural, singular, singulars }

test "every listed irregular works in both directions" {
  for pair in preferred_pairs {
    expect plural(pair.singular).text == pair.plural
    expect singulars(pair.plural).count(answer => answer.text == pair.singular) == 1
  }
}

test "a listed word that already has the wanted number is unchanged" {
  for pair in preferred_pairs + other_pairs {
    expect plural(pair.plural).text == pair.plural
    expect singular(pair.singular).text == pair.singular
  }
}

test "every second plural is understood, and none is given" {
  for pair in other_pairs {
    expect singulars(pair.plural).any(answer => answer.text == pair.singular)
    expect plural(pair.singular).text != pair.plural
  }
}

test "every uncountable noun comes back unchanged" {
  for noun in uncountables {
    for answer in [plural(noun), singular(noun)] {
      expect answer.text == noun and answer.rule is :uncountable
    }
  }
}

test "every listed irregular keeps its style of capitals" {
  for pair in preferred_pairs {
    for (one, many) in [
      (title(pair.singular), title(pair.plural)),
      (unicode.upper(pair.singular), unicode.upper(pair.plural)),
    ] {
      expect plural(one).text == many
      expect singulars(many).any(answer => answer.text == one)
    }
  }
}

test "no exception that can be counted hides an acronym's plural" {
  for pair in preferred_pairs + other_pairs {
    for form in [pair.singular, pair.plural] {
      if not form.ends_with("s") or uncountables.has(form) { continue }
      ending = if form.ends_with("ses") { "es" } else { "s" }
      acronym = unicode.upper(form.trim_suffix(ending))
      expect plural(acronym + ending).text == acronym + ending
      expect singulars(acronym + ending).map(answer => answer.text) == [acronym]
    }
  }
}

fn title(word: Str) -> Text { word[..1].upper_ascii() + word[1..] }
