// Bad English that README.md gives as limits, each with the way around it that README.md offers.
import plurals { Vocabulary, agree, plural }
import ./helpers { vocabulary_of }

fn for_three(message: Str) -> Text { agree(message.replace("#", `{count}`), 3).text }

test for_three {
  "When # file is deleted"             => "When 3 files is deleted"
  "At least # file is needed"          => "At least 3 files is needed"
  "You need at least # file"           => "You need at least 3 files"
  "# users whose password has expired" => "3 users whose password have expired"
  "# files ready"                      => "3 files readies"
  "# file is ready"                    => "3 files are ready"
  "# file I shared"                    => "3 file Is shared"
  "# file that I shared"               => "3 files that I shared"
  `# review of "This Is Us"`           => `3 reviews of "This Are Us"`
  `# review of ("This Is Us")`         => `3 reviews of ("This Is Us")`
  "# Jr. developer was hired"          => "3 Jrs. developer was hired"
  "# Jr developer was hired"           => "3 Jr developers were hired"
  "# file(s)"                          => "3 files(s)"
  "# messages/day"                     => "3 messages/days"
  "# message per day"                  => "3 messages per day"
  `# {item} (optional)`                => `3 {item} (optionals)`
  "# file (optional)"                  => "3 files (optional)"
  `# MESSAGE FROM {name}`              => `3 MESSAGEs FROM {name}`
  `# MESSAGE FROM {NAME}`              => `3 MESSAGES FROM {NAME}`
  `# {{ item }} was sold`              => `3 {{ items }} were sold`
  `# {{item}} was sold`                => `3 {{item}} were sold`
  "<0># file</0>"                      => "<0>3 file</0s>"
  "<t0># file</t0>"                    => "<t0>3 files</t0>"
}

test "an added verb and a noun that's spelled like it can't share a vocabulary" {
  var vocabulary = Vocabulary.new()
  vocabulary.add_verb("matches", "match")
  expect agree(`{count} match was found`, 3, vocabulary).text == "3 match was found"
  expect agree(`{count} file matches it`, 3, vocabulary).text == "3 files match it"

  vocabulary.add("match", "matches")
  expect agree(`{count} match was found`, 3, vocabulary).text == "3 matches were found"
  expect agree(`{count} file matches it`, 3, vocabulary).text == "3 file matches its"
}

test "an unlisted unit needs an entry" {
  var vocabulary = Vocabulary.new()
  expect agree(`{count} USD`, 3, vocabulary).text == "3 USDS"
  vocabulary.add_uncountable("USD")
  expect agree(`{count} USD`, 3, vocabulary).text == "3 USD"
}

test "a phrase has no pronouns" {
  expect plural("file you uploaded").text == "file yous uploaded"
  expect plural("file that you uploaded").text == "files that you uploaded"
}

test "a word in front hides an entry that opens with a preposition" {
  expect plural("urgent to do", vocabulary_of([("to do", "to dos")])).text == "urgents to do"
  expect plural("urgent to-do").text == "urgent to-dos"
}
