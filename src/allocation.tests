import ./helpers { character, merge_date }
import ./ranking
import ./rulebook { Format, Formats }

// Claimants of equal strength are ranked in the order that they're given in.
fn awards(claimants: [Claimant], formats: Formats = Formats {}) -> List<Award> {
  rules = Rulebook.new(formats, [["o", "0", "@"]], ["Admin"])
  allocate(rules, ranking.rank(claimants, merge_date(), 90))
}

fn names(claimants: [Claimant]) -> Text { awards(claimants).map(award => award.name).join(" ") }

test "the strongest claimant keeps a contested name, in their own spelling" {
  result = awards([character("1", "Bob"), character("2", "B0B", played: [0, 1])])
  loss = Loss { cause: :outranked(:days_played), refused: [], is_temporary: true }
  expect result == [Award { name: "B0B" }, Award { name: "Bob2", loss, lost_to: 0 }]
}

test "an uncontested name stays with its owner, however weak their claim" {
  expect names([
    character("1", "Bob"),
    character("2", "Bob", alternatives: ["Tom", "T0M", "Rob"]),
    character("3", "Tom", played: []),
  ]) == "Bob Rob Tom"
}

test "alternatives that collide go to the stronger claim, wherever it lists them" {
  expect names([
    character("1", "Bob"),
    character("2", "Bob", alternatives: ["Bob", "Rob"]),
    character("3", "Bob", alternatives: ["R0b", "Tom"]),
    character("4", "Bob", alternatives: ["Tom", "Rob"]),
  ]) == "Bob Rob Tom Bob2"
}

test "each refused alternative has its reason" {
  loser = character("2", "Bob", alternatives: ["admin", "X", "B0b", "Rob", "Tom"])
  expect awards([character("1", "Bob"), loser])[1].loss?.refused == [
    Refused { alternative: "admin", reason: :not_allowed(:reserved) },
    Refused { alternative: "X", reason: :not_allowed(:too_short) },
    Refused { alternative: "B0b", reason: :unavailable },
  ]
}

test "a temporary name avoids every name that anyone has or asks for" {
  expect names([
    character("1", "Bob"),
    character("2", "Bob"),
    character("3", "Bob", alternatives: ["Bob2"]),
    character("4", "Bob3"),
  ]) == "Bob Bob4 Bob2 Bob3"
}

test "an absent player gets a temporary name, and their alternative is held" {
  result = awards([
    character("1", "Bob"),
    character("2", "Bob", played: [200, 201], alternatives: ["Rob", "Tom"]),
    character("3", "Bob", played: [200], alternatives: ["T0m"]),
    character("4", "Bob", alternatives: ["Rob"]),
  ])
  expect result.map(award => award.name) == ["Bob", "Rob", "Bob2", "Bob3"]
  expect result.map(award => award.held else "-") == ["-", "-", "Tom", "-"]
}

test "a reserved name is lost even if it's uncontested" {
  [award] = awards([character("1", "ADMIN", alternatives: ["Ann"])]) else panic("one claimant")
  expect award.name == "Ann" and award.loss?.cause == :not_allowed(:reserved)
}

test "an invalid name doesn't contest a valid one" {
  expect names([character("1", "B@b"), character("2", "Bob", played: [])]) == "Player2 Bob"
}

test "only the owner of an invalid name may have a valid spelling of it" {
  expect names([
    character("1", "Admin", alternatives: ["Bob"]),
    character("2", "B@b", alternatives: ["Bob"]),
  ]) == "Player2 Bob"
}

test "a merge with more claimants than possible names is refused" {
  formats = Formats { character: Format { min_length: 1, max_length: 1 } }
  crowd = List.filled_by(36, n => character("{n}", "A"))
  expect awards(crowd[..35], formats).size == 35  // The table makes o and 0 one name.
  expect awards(crowd, formats) fails NoNameLeft { claimant: Identity { id: "35", .. } }
}
