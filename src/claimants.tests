import ./helpers { character, merge_date }

test "an id may be used again in another world, or for a guild" {
  first = character("1")
  guild = Claimant { ..first, kind: :guild }
  southern = Claimant { ..first, world: "south" }
  expect in_standard_order([southern, character("2"), guild, first])
    == [first, guild, character("2"), southern]
}

test "a claimant that's listed twice is refused" {
  expect in_standard_order([
    character("1", "Ann"),
    character("2"),
    character("1", "Bob"),
  ]) fails :listed_twice(Identity { id: "1", .. })
}

test "a date after the merge is refused" {
  check_dates([character("1", played: [0], age: 0)], merge_date())
  late = each(character("1", played: [3, -1, 2]), character("1", age: -1))
  expect check_dates([late], merge_date()) fails :date_after_merge(_)
}

test "a day counts once, however often it's listed" {
  expect character("1", played: [5, 1, 5, 9]).days_played() == 3
}
