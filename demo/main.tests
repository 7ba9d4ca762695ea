import system { FakeStdout }

test "the demo prints its labels" {
  var stdout = FakeStdout.new()
  code = with Console = edit stdout { main() }
  expect code == 0
  expect stdout.out.utf8_lossy().lines() == [
    "3 categories (category: suffix -y/-ies)",
    "2 Attorneys General (Attorney: suffix -ey/-eys)",
    "1 mother-in-law (mothers: suffix (none)/-s)",
    "0 broken URLs (URL: acronym)",
    "4 CHILDREN (CHILD: exception)",
    "2 search indexes (index: user entry)",
    "151 Pokémon (Pokémon: user entry)",
    "axes: axis, axe, ax",
    "These 1,200 cities need a mayor",
    "  0: This to These (determiner)",
    "  5: \{count} to 1,200 (count)",
    "  13: city to cities (noun by suffix -y/-ies)",
    "  18: needs to need (verb)",
  ]
}
