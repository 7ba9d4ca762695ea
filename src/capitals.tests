expect restyle("Child", "children") == "Children"
expect restyle("MOUSE", "mice") == "MICE"
expect restyle("Mice", "mouse") == "Mouse"
expect restyle("iPhone", "iphones") == "iPhones"
expect restyle("SalesPerson", "salespeople") == "SalesPeople"
expect restyle("CHÂTEAU", "châteaux") == "CHÂTEAUX"

test "a form with a different first letter still keeps the style" {
  expect restyle("cow", "kine") == "kine"
  expect restyle("Cow", "kine") == "Kine"
  expect restyle("COW", "kine") == "KINE"
  expect restyle("I", "we") == "We"
}

test "a word whose form doesn't change is kept exactly" (word: Text) {
  expect restyle(word, unicode.lower_simple(word)) == word
}

fn last_part(word: Str) -> Str { word[last_part_start(word)..] }

expect last_part("SearchIndex") == "Index" and last_part("XMLIndex") == "Index"
expect last_part("userID") == "ID" and last_part("userIDs") == "IDs"
expect last_part("macOSes") == "OSes" and last_part("caféMP3") == "MP3"
expect last_part_start(each("index", "Index", "INDEX", "URLs", "B2B", "CD's", "")) == 0

// One capital letter is a capitalized word, and some letters have a form just for that.
expect restyle("É", "éx") == "Éx"
expect restyle("Cow", "ǆep") == "ǅep"
