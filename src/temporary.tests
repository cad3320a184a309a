import ./rulebook { Format, Formats }

fn rules_for(format: Format, rows: [List<Text>] = []) -> Rulebook {
  Rulebook.new(Formats { character: format }, rows, ["Admin", "Bob3"])
}

fn up_to(max_length: Int) -> Format { Format { min_length: 1, max_length } }

// Returns the names for this many losers of one name, or as many as there are.
fn names(rules: Rulebook, lost_name: Str, count: Int, kind: Kind = :character) -> List<Text> {
  var generator = Generator.new(rules), made = List<Text>(), keys = Set<Key>()
  for _ in 0..count {
    name = generator.make(rules, kind, lost_name, key => not keys.has(key)) else break
    keys.add(rules.key(name))
    made.push(name)
  }

  made
}

test "a number is added to the lost name, skipping what's reserved" {
  expect names(rules_for(up_to(12)), "Bob", 9).join(" ")
    == "Bob2 Bob4 Bob5 Bob6 Bob7 Bob8 Bob9 Bob22 Bob23"
}

test "a name that isn't free is skipped" {
  rules = rules_for(up_to(12))
  var generator = Generator.new(rules)
  expect generator.make(rules, :character, "Ann", key => key != rules.key("ANN2")) == "Ann3"
}

test "a long name is cut to make room" {
  expect names(rules_for(up_to(4)), "Алёш", 9)[7..] == ["Алё9", "Ал22"]
}

test "a name that wasn't allowed leaves no trace" {
  expect names(rules_for(up_to(12)), each("ADMIN", "Bob!", ""), 1) == ["Player2"]
  expect names(rules_for(up_to(12)), "Admin", 1, :guild) == ["Guild2"]
  expect names(rules_for(Format { min_length: 10, max_length: 12 }), "Bob", 1) == ["Playerxxx2"]
}

test "a game without digits gets letters" {
  expect names(rules_for(Format { ..up_to(12), allows_digits: false }), "Ann", 2)
    == ["Annb", "Annc"]
}

test "a table in which all digits look alike doesn't stall the search" {
  rules = rules_for(up_to(16), [["2", "3", "4", "5", "6", "7", "8", "9"]])
  made = names(rules, "Ann", 100)
  expect made.size == 100
  expect made[..2] == ["Ann2", "Ann22"]
}

test "names only run out when every letter and digit has been used" {
  expect names(rules_for(up_to(1)), "A", 100).size == 36
  expect names(rules_for(up_to(2)), "Al", 2000).size == 36 * 36
}
