const sample = Lexicon.of_ranked(parse_pairs("axis/axes axe/axes index/indices index/indexes"))

test "an earlier pair ranks higher in both directions" {
  expect sample.find("axes", :singular) == parse_pairs("axis/axes axe/axes")
  expect sample.find("index", :plural) == parse_pairs("index/indices")
  expect sample.find("indexes", :singular) == parse_pairs("index/indexes")
}

test "a form that already has the wanted number is recognized" {
  expect sample.find("axes", :plural) == parse_pairs("axis/axes")
  expect sample.find("axe", :singular) == parse_pairs("axe/axes")
}

expect sample.find("ax", each(Number.all)).is_empty()

test "a pair that's added again moves to the front, and isn't repeated" {
  var lexicon = sample
  lexicon.add("axe", "axes")
  expect lexicon.find("axes", :singular) == parse_pairs("axe/axes axis/axes")
}

expect sample.find_longest_ending("pickaxes") == 4
expect sample.find_longest_ending("ééééindex") == 8
expect sample.find_longest_ending("éééé") is none
