import ./helpers { character, days_ago, merge_date }
import ./rulebook { Format }

fn merge_of(claimants: [Claimant]) -> Merge {
  Merge { date: merge_date(), claimants, reserved: ["Admin"], look_alikes: [["o", "0"]] }
}

test "an empty merge has nothing to settle" {
  expect settle(merge_of([])) == Settlement { outcomes: [], conflicts: [] }
}

test "a keeper gets nothing, and a loser is paid by the days that they played" {
  keeper = character("1", "Bob", played: [1, 2, 3])
  loser = character("2", "B0b", played: [1, 2, 2], alternatives: ["Rob"])
  [first, second] = settle(merge_of([loser, keeper])).outcomes else panic("two claimants")
  expect first == Outcome {
    claimant: keeper.identity(),
    player: "1",
    old_name: "Bob",
    name: "Bob",
    status: :kept,
  }

  expect second.old_name == "B0b" and second.name == "Rob" and second.status == :alternative
  expect second.compensation == Compensation { credits: 102, free_renames: 1 }
}

test "the policy sets the absence, the hold and the credits" {
  policy = Policy {
    absent_after_days: 7,
    hold_days: 30,
    credits_per_loss: 5,
    credits_per_day_played: 1000,
  }

  away = character("2", played: [8, 9], alternatives: ["Rob"])
  loser = settle(Merge { ..merge_of([character("1"), away]), policy }).outcomes[1]
  expect loser.name == "Arthas2" and loser.status == :temporary
  expect loser.held == Hold { name: "Rob", until: days_ago(-30) }
  expect loser.compensation?.credits == 2005
}

test "a day played before the claimant was created counts, since a transfer resets that date" {
  transferred = character("2", played: [1, 500], age: 10)
  expect settle(merge_of([character("1"), transferred])).outcomes[0].player == "2"

  stronger = character("1", played: [1, 2, 3])
  expect settle(merge_of([stronger, transferred])).outcomes[1].compensation?.credits == 102
}

test "a full tie goes to the first by world and id, in any order of input" {
  a = character("1")
  b = character("2")
  c = Claimant { ..character("0"), world: "south" }
  outcomes = settle(merge_of(each([a, b, c], [c, b, a], [b, c, a]))).outcomes
  expect outcomes.map(one => "{one.claimant.id} {one.name}")
    == ["1 Arthas", "2 Arthas2", "0 Arthas3"]
}

test "characters and guilds contest the same names" {
  guild = Claimant { ..character("1", played: [1, 2]), kind: :guild }
  outcomes = settle(merge_of([character("1"), guild])).outcomes
  expect outcomes.map(one => "{one.claimant.kind.name} {one.name}")
    == ["guild Arthas", "character Arthas2"]
}

test "a conflict lists its claimants from the strongest to the weakest" {
  weak = character("1", "bob", played: [])
  middling = character("2", "Bob")
  strong = character("3", "B0b", played: [1, 2])
  others = [character("4", "Ann"), character("5", "Admin"), character("6", "Admin")]
  losers: List<Identity> = [middling.identity(), weak.identity()]
  expect settle(merge_of([weak, middling, strong] + others)).conflicts
    == [Conflict { name: "B0b", keeper: strong.identity(), losers }]
}

test "a hold that ends past the calendar is refused" {
  expect settle(Merge {
    ..merge_of([]),
    policy: Policy { hold_days: 4_000_000 },
  }) fails HoldTooLong {}
}

test "any text at all can be a name, and ends as one that the game accepts" (names: List<Text>) {
  var crowd = List<Claimant>()
  for id, name in names + names { crowd.push(character("{id}", name, alternatives: names)) }

  request = merge_of(crowd)
  outcomes = settle(request).outcomes
  expect outcomes.size == crowd.size
  for one in outcomes {
    expect 2 <= one.name.char_count() <= 16
    expect not one.name.chars.any(c => c.is_space() or c.is_unsafe_to_print())
  }
}

type MinLength = Int where 1 <= it <= 12
type MaxLength = Int where 2 <= it <= 12

data Lengths { min: MinLength, max: MaxLength, allows_digits: Bool }

fn Lengths.format(self) -> Format {
  Format {
    min_length: min(@min, @max),
    max_length: @max,
    allows_digits: @allows_digits,
    punctuation: " ",
  }
}

// Two letters make hundreds of names, even with this table.
test "a crowd finds temporary names in any format that allows two letters" (
  for_characters: Lengths,
  for_guilds: Lengths,
) {
  names: List<Text> = ["Al", "Bob", "B0b", "Red Fox", "Player", "Player2", "Admin", "Shadowwalker"]
  crowd = List.filled_by(120, n => Claimant {
    ..character("{n}", names[n % names.size]),
    kind: Kind.all[n % 3 % 2],
  })

  look_alikes: List<List<Text>> = [["o", "0"], ["m", "rn"], ["b", "6"], ["z", "2"], ["d", "cl"]]
  formats = Formats { character: for_characters.format(), guild: for_guilds.format() }
  expect settle(Merge { ..merge_of(crowd), look_alikes, policy: Policy { formats } }) succeeds
}

type LongMinimum = Int where 200 <= it <= 300

test "whatever the lengths, a merge is refused or its temporary names are of a modest size" (
  for_characters: LongMinimum,
  for_guilds: LongMinimum,
  room: u64,
) {
  max_length = 300 + Int(room / 4)
  formats = Formats {
    character: Format { min_length: for_characters, max_length },
    guild: Format { min_length: for_guilds, max_length },
  }

  crowd = Kind.all.map(kind => Claimant { ..character("1"), kind })
  settlement = settle(Merge { ..merge_of(crowd), policy: Policy { formats } }) catch problem {
    expect max(for_characters, for_guilds) > 255 and "{problem}".contains("min_length")
    return
  }

  expect settlement.outcomes.all(one => one.name.size <= 255)
}
