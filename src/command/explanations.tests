// What the command tells a player who lost a name.
import json
import server/scenarios { CommandResult }
import ../merge { Settlement }
import ./driver { claimant, merge_json, run_tool }

with scenarios

// Ann's Bob was last played in 2019, but Ann still plays Willow.
const anns_bob = claimant("north 1", "ann", "Bob", ["2019-03-01"], created: "2018-05-01")
const anns_willow = claimant("north 2", "ann", "Willow", ["2027-01-06"], created: "2018-05-01")

// Cho's Bob was last played 91 days before the merge, and Cho has been away since.
const chos_bob =
  claimant("south 1", "cho", "Bob", ["2026-10-01", "2026-10-09"], created: "2020-01-15")

const told_to_cho = """
  Your character "Bob" from south couldn't keep its name, because another with the same name, or one like it, had the more recent activity, or its player did.
  It has the temporary name "Bob2" until you choose another.
  You receive 102 credits and 1 free rename.
  """

test "an absent player isn't told whether the keeper itself was played" {
  expect run_tool("--player cho", merge_json([anns_bob, anns_willow, chos_bob]))
    == CommandResult { stdout: "{told_to_cho}\n" }

  played_lately = anns_bob.replace("2019-03-01", "2027-01-07")
  expect run_tool("--player cho", merge_json([played_lately, chos_bob]))
    == CommandResult { stdout: "{told_to_cho}\n" }
}

test "the whole settlement has an absent player's reason" {
  result = run_tool("", merge_json([chos_bob, anns_willow, anns_bob]))
  outcomes = json.decode_strict<Settlement>(result.stdout).outcomes
  expect outcomes.map(one => "{one.player} {one.name}") == ["ann Willow", "ann Bob", "cho Bob2"]
  expect outcomes.filter_map(one => one.explanation) == [told_to_cho]
}

test "a guild that's absent by the studio's policy is given an absent player's reason" {
  guild = claimant(
    "south 7",
    "dev",
    "B0b",
    played: ["2026-12-29", "2026-12-30", "2026-12-31"],
    alternatives: ["Willow", "Night Watch"],
    kind: :guild,
    created: "2021-02-01",
  )

  policy = `"absent_after_days": 7, "hold_days": 30`
  input = merge_json([anns_bob, anns_willow, guild], policy: policy)
  expect run_tool("--player dev", input).stdout == """
    Your guild "B0b" from south couldn't keep its name, because another with the same name, or one like it, had the more recent activity, or its player did.
    Your alternative "Willow" isn't available, because it or a name like it is in use or set aside.
    It has the temporary name "B0b2" until you choose another.
    Since you were away, "Night Watch" is held for you through 2027-02-07.
    You receive 103 credits and 1 free rename.

    """
}

test "a loser who plays another character is told of the keeper's own activity" {
  input = merge_json([anns_bob, anns_willow, chos_bob.replace("2026-10-09", "2026-10-10")])
  expect run_tool("--player ann", input).stdout == """
    Your character "Bob" from north couldn't keep its name, because another with the same name, or one like it, had the more recent activity.
    It has the temporary name "Bob2" until you choose another.
    You receive 101 credits and 1 free rename.

    """
}

test "activity isn't the reason if both players are absent" {
  expect run_tool("--player ann", merge_json([anns_bob, chos_bob])).stdout == """
    Your character "Bob" from north couldn't keep its name, because another with the same name, or one like it, had been played on more days.
    It has the temporary name "Bob2" until you choose another.
    You receive 101 credits and 1 free rename.

    """
}

test "an alternative that nobody ends with isn't called taken" {
  alternatives: List<Text> = ["Red Fox", "0wls", "Night Watch"]
  claimants = [
    claimant("north 1", "ann", "Red Fox", ["2027-01-07"]),
    claimant("north 2", "ben", "Wolves", ["2027-01-07", "2027-01-06"]),
    claimant("north 3", "dev", "Owls", ["2027-01-07"]),
    claimant("south 1", "cho", "Wolves", ["2027-01-07"], alternatives, :guild),
  ]

  expect run_tool("--player cho", merge_json(claimants)).stdout == """
    Your guild "Wolves" from south couldn't keep its name, because another with the same name, or one like it, had been played on more days.
    Your alternative "Red Fox" isn't available, because it or a name like it is in use or set aside.
    Your alternative "0wls" isn't available, because it or a name like it is in use or set aside.
    It's now called "Night Watch", one of your alternatives.
    You receive 101 credits and 1 free rename.

    """
}

test "a tie compares ids as text, and a suffix of letters makes room for itself" {
  claimants = [
    claimant("north 9", "ben", "Shadow"),
    claimant("north 10", "ann", "SHADOW"),
    claimant("south 1", "ben", "shadow"),
  ]

  policy = `"formats": {"character": {"min_length": 2, "max_length": 6, "allows_digits": false}}`
  input = merge_json(claimants, reserved: [], look_alikes: [], policy)
  expect run_tool("--player ben", input).stdout == """
    Your character "Shadow" from north couldn't keep its name, because another with the same name, or one like it, had an equal claim and won the tie-break.
    It has the temporary name "Shadob" until you choose another.
    You receive 100 credits and 1 free rename.

    Your character "shadow" from south couldn't keep its name, because another with the same name, or one like it, had an equal claim and won the tie-break.
    It has the temporary name "shadoc" until you choose another.
    You receive 100 credits and 1 free rename.

    """
}

test "each missed alternative has its own words, and credits follow the policy" {
  days: List<Text> = ["2027-01-05", "2027-01-06", "2027-01-07"]
  claimants = [
    claimant("north 1", "ann", "Storm", days),
    claimant("south 1", "ben", "Storm", days[..2], ["Storm", "Gale"]),
    claimant("east 1", "cho", "St0rm", days[..1], ["GALE", "Admin", "X", "Rain", "Hail"]),
  ]

  policy = `"credits_per_loss": 1000, "credits_per_day_played": 250`
  expect run_tool("--player cho", merge_json(claimants, policy: policy)).stdout == """
    Your character "St0rm" from east couldn't keep its name, because another with the same name, or one like it, had been played on more days.
    Your alternative "GALE" isn't available, because it or a name like it is in use or set aside.
    Your alternative "Admin" is reserved, or looks like a reserved name.
    Your alternative "X" is too short.
    It's now called "Rain", one of your alternatives.
    You receive 1,250 credits and 1 free rename.

    """
}
