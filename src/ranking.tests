import ./helpers { character, merge_date }

fn order(claimants: [Claimant]) -> Text {
  rank(claimants, merge_date(), 90).map(ranked => ranked.claimant.id).join(" ")
}

fn standing(claimant: Claimant, others: [Claimant] = []) -> Standing? {
  ranked = rank([claimant] + others, merge_date(), 90)
  ranked.first_where(one => one.claimant == claimant)?.strength.standing
}

test "standing comes first, then days played, then age" {
  expect order([
    character("absent", played: [100, 101, 102, 103], age: 3000),
    character("young", age: 10),
    character("old", age: 2000),
    character("keen", played: [1, 2], age: 5),
  ]) == "keen old young absent"
}

test "equal claims keep their order" {
  expect order([character("b"), character("a"), character("c")]) == "b a c"
}

test "a player is absent once more than the set days have passed" {
  expect standing(character("1", played: [90])) == :active
  expect standing(character("1", played: [91])) == :absent
  expect standing(character("1", played: [])) == :absent
  expect standing(character("1", played: [], age: 90)) == :active
}

test "a player who comes back after years has their whole history again" {
  newcomer = character("newcomer", played: [1, 2, 3], age: 3)
  expect order([newcomer, character("veteran", played: [900, 901, 902])]) == "newcomer veteran"
  expect order([newcomer, character("veteran", played: [900, 901, 902, 0])]) == "veteran newcomer"
}

test "a player who plays in any world isn't absent" {
  parked = Claimant { ..character("1", played: [200]), kind: each(:character, :guild) }
  main = Claimant { ..character("2"), world: "south", player: "1" }
  expect standing(parked, [main]) == :idle
}

test "a guild's members don't make its leader present" {
  guild = Claimant { ..character("g"), kind: :guild, player: "1" }
  leader = character("1", played: [200])
  expect standing(guild, [leader]) == :active
  expect standing(leader, [guild]) == :absent
}
