// These tests run the real main on a simulated machine.
import server/scenarios { CommandResult, run_command }
import ./claimants { Claimant }
import ./helpers { days_ago, ideograph, merge_date }
import ./merge { Policy }
import ./rulebook { Format, Formats }

const example: Str = embed "../examples/two-worlds.json"

fn with_tool(scene: fn()) {
  scenarios.run(main, autostart: false, files: [("merge.json", example)], scene)
}

fn refusal(message: Str) -> CommandResult {
  CommandResult { exit_code: 1, stderr: "merge-names: {message}\n" }
}

test "the example is settled, from a file or from standard input" with scenarios {
  with_tool(() => {
    result = run_command("merge.json")
    expect result == run_command("", input: example)
    outcomes = json.decode_strict<Settlement>(result.stdout).outcomes
    expect outcomes.map(outcome => "{outcome.old_name}>{outcome.name}").join(", ")
      == "Storm>Storm, St0rrn>Tempest, Adm1n>Night Watch, STORM>STORM2, Willow>Willow"
  })
}

test "a player sees only their own explanations" with scenarios {
  with_tool(() => {
    expect run_command("merge.json --player ann").stdout == """
      Your guild "Adm1n" from north couldn't keep its name, because that name is reserved, or looks like a reserved name.
      It's now called "Night Watch", one of your alternatives.
      You receive 101 credits and 1 free rename.

      """
    expect run_command("merge.json --player dev") == CommandResult {}
    expect run_command("merge.json --player zed")
      == refusal("zed has no character or guild in this merge")
  })
}

// Ann's Bob was last played in 2019, but Ann still plays Willow.
const anns_bob = """
  \{"world": "north", "id": "1", "player": "ann", "name": "Bob", "created": "2018-05-01",
   "played": ["2019-03-01"]}
  """

const anns_willow = """
  \{"world": "north", "id": "2", "player": "ann", "name": "Willow", "created": "2018-05-01",
   "played": ["2027-01-06"]}
  """

// Cho's Bob was last played 91 days before the merge, and Cho has been away since.
const chos_bob = """
  \{"world": "south", "id": "1", "player": "cho", "name": "Bob", "created": "2020-01-15",
   "played": ["2026-10-01", "2026-10-09"]}
  """

const told_to_cho = """
  Your character "Bob" from south couldn't keep its name, because another with the same name, or one like it, had the more recent activity, or its player did.
  It has the temporary name "Bob2" until you choose another.
  You receive 102 credits and 1 free rename.
  """

fn merge_json(claimants: [Text], settings: Str = "") -> Text {
  `{"date": "2027-01-08", ` + settings + `"claimants": [` + claimants.join(", ") + "]}"
}

test "an absent player isn't told whether the keeper itself was played" with scenarios {
  with_tool(() => {
    expect run_command("--player cho", input: merge_json([anns_bob, anns_willow, chos_bob]))
      == CommandResult { stdout: "{told_to_cho}\n" }

    played_lately = anns_bob.replace("2019-03-01", "2027-01-07")
    expect run_command("--player cho", input: merge_json([played_lately, chos_bob]))
      == CommandResult { stdout: "{told_to_cho}\n" }
  })
}

test "the whole settlement has an absent player's reason" with scenarios {
  with_tool(() => {
    result = run_command("", input: merge_json([chos_bob, anns_willow, anns_bob]))
    outcomes = json.decode_strict<Settlement>(result.stdout).outcomes
    expect outcomes.map(one => "{one.player} {one.name}") == ["ann Willow", "ann Bob", "cho Bob2"]
    expect outcomes.filter_map(one => one.explanation) == [told_to_cho]
  })
}

test "a guild that's absent by the studio's policy is given the same reason" with scenarios {
  guild = """
    \{"kind": "guild", "world": "south", "id": "7", "player": "dev", "name": "B0b",
     "created": "2021-02-01", "played": ["2026-12-29", "2026-12-30", "2026-12-31"],
     "alternatives": ["Willow", "Night Watch"]}
    """
  settings = `"look_alikes": [["o", "0"]], "policy": {"absent_after_days": 7, "hold_days": 30}, `
  with_tool(() => {
    input = merge_json([anns_bob, anns_willow, guild], settings)
    expect run_command("--player dev", input).stdout == """
      Your guild "B0b" from south couldn't keep its name, because another with the same name, or one like it, had the more recent activity, or its player did.
      Your alternative "Willow" isn't available, because it or a name like it is in use or set aside.
      It has the temporary name "B0b2" until you choose another.
      Since you were away, "Night Watch" is held for you through 2027-02-07.
      You receive 103 credits and 1 free rename.

      """
  })
}

test "a loser who plays another character is told of the keeper's own activity" with scenarios {
  with_tool(() => {
    input = merge_json([anns_bob, anns_willow, chos_bob.replace("2026-10-09", "2026-10-10")])
    expect run_command("--player ann", input).stdout == """
      Your character "Bob" from north couldn't keep its name, because another with the same name, or one like it, had the more recent activity.
      It has the temporary name "Bob2" until you choose another.
      You receive 101 credits and 1 free rename.

      """
  })
}

test "activity isn't the reason if both players are absent" with scenarios {
  with_tool(() => {
    expect run_command("--player ann", input: merge_json([anns_bob, chos_bob])).stdout == """
      Your character "Bob" from north couldn't keep its name, because another with the same name, or one like it, had been played on more days.
      It has the temporary name "Bob2" until you choose another.
      You receive 101 credits and 1 free rename.

      """
  })
}

// A claimant that was played on the last `days` days before the merge.
fn regular(world: Str, id: Str, player: Str, name: Str, days: Int) -> Claimant {
  played = List.filled_by(days, day => days_ago(day + 1))
  Claimant { world, id, player, name, created: days_ago(2564), played }
}

test "an alternative that nobody ends with isn't called taken" with scenarios {
  guild = Claimant {
    ..regular("south", "1", "cho", "Wolves", days: 1),
    kind: :guild,
    alternatives: ["Red Fox", "0wls", "Night Watch"],
  }

  claimants = [
    regular("north", "1", "ann", "Red Fox", days: 1),
    regular("north", "2", "ben", "Wolves", days: 2),
    regular("north", "3", "dev", "Owls", days: 1),
    guild,
  ]

  input = json.encode(Merge { date: merge_date(), claimants, look_alikes: [["o", "0"]] })
  with_tool(() => {
    expect run_command("--player cho", input).stdout == """
      Your guild "Wolves" from south couldn't keep its name, because another with the same name, or one like it, had been played on more days.
      Your alternative "Red Fox" isn't available, because it or a name like it is in use or set aside.
      Your alternative "0wls" isn't available, because it or a name like it is in use or set aside.
      It's now called "Night Watch", one of your alternatives.
      You receive 101 credits and 1 free rename.

      """
  })
}

// Ann has the stronger claim.
fn two_players(
  anns_name: Str,
  chos_name: Str,
  look_alikes: [List<Text>],
  policy: Policy = Policy {},
) -> Text {
  claimants = [
    regular("north", "1", "ann", anns_name, days: 2),
    regular("south", "1", "cho", chos_name, days: 1),
  ]

  json.encode(Merge { date: merge_date(), claimants, look_alikes, policy })
}

fn lost_on_days(name: Str) -> CommandResult {
  stdout = """
    Your character "{name}" from south couldn't keep its name, because another with the same name, or one like it, had been played on more days.
    It has the temporary name "{name}2" until you choose another.
    You receive 101 credits and 1 free rename.

    """
  CommandResult { stdout }
}

test "a table is refused if an entry stands for ASCII that isn't listed with it" with scenarios {
  with_tool(() => {
    expect run_command("", input: two_players("Boss", "Bob", [["B", "ß"]])) == refusal(
      `the look-alike table's entry "ß" has the plain spelling "ss", so its row would apply to `
        + `that too: remove the entry, or add "ss" to its row`
    )

    expect run_command("", input: two_players("Sam", "Fam", [["f", "ſ"], ["s", "5"]])) == refusal(
      `the look-alike table's entry "ſ" has the plain spelling "s", so its row would apply to `
        + `that too: remove the entry, or add "s" to its row`
    )
  })
}

test "a studio that lists the plain spelling too gets what it asked for" with scenarios {
  with_tool(() => {
    input = two_players("Boss", "Bob", [["B", "ß"], ["ß", "ss"], ["a", "Ａ", "@"]])
    expect run_command("--player cho", input) == lost_on_days("Bob")
  })
}

test "a tangled table's entries are named as the studio typed them" with scenarios {
  entry = each("ol", "OL", "ól")
  with_tool(() => {
    expect run_command("", input: two_players("Ann", "Bob", [["l", "1"], ["d", "cl", entry]]))
      == refusal(
        "the look-alike table can't match \"d\" with \"{entry}\": each row needs a single letter, "
          + "which may look like only one run of other letters"
      )
  })
}

test "a min_length above 255 is refused" with scenarios {
  length = each(256, 1_000_000_000_000)
  format = Format { min_length: length, max_length: length }
  with_tool(() => {
    policy = Policy { formats: Formats { character: format } }
    expect run_command("", input: two_players("Ann", "Bob", [], policy))
      == refusal("policy.formats.character.min_length can't be above 255")
  })
}

test "if both formats have such a length, the same one is named in either order" with scenarios {
  format = `{"min_length": 256, "max_length": 300}`
  (first, second) = each(("character", "guild"), ("guild", "character"))
  settings = "\"policy\": \{\"formats\": \{\"{first}\": {format}, \"{second}\": {format}}}, "
  with_tool(() => {
    expect run_command("", input: merge_json([], settings))
      == refusal("policy.formats.character.min_length can't be above 255")
  })
}

// Each row makes an ideograph look like two of the next.
fn doubling_rows(count: Int) -> List<List<Text>> {
  List.filled_by(count, at => [ideograph(at), ideograph(at + 1).repeat(2)])
}

test "seven or more doubling rows are refused" with scenarios {
  rows = doubling_rows(each(7, 40))
  with_tool(() => {
    expect run_command("", input: two_players("Ann", "Bob", rows)) == refusal(
      "the look-alike table's rows, applied to one another, spell one letter out as more than 64 "
        + "letters"
    )
  })
}

test "six are accepted, as is a min_length of 255 with any max_length" with scenarios {
  formats = Formats { guild: Format { min_length: 255, max_length: 1_000_000_000_000 } }
  input = two_players("Straße", "STRASSE", doubling_rows(6), Policy { formats })
  with_tool(() => {
    expect run_command("--player cho", input) == lost_on_days("STRASSE")
  })
}

test "a mistake in the input is named, and nothing is printed" with scenarios {
  with_tool(() => {
    expect run_command("", input: "") == refusal("bad input: must be JSON, but is empty")
    expect run_command("", input: example.replace(`"id": "2"`, `"id": "1"`))
      == refusal("character 1 of north is listed twice")
    expect run_command("", input: example.replace("2027-01-07", "2027-01-09"))
      == refusal("character 1 of south has a date that's after the merge")
    expect run_command("", input: example.replace(`"ann"`, `""`))
      == refusal(`bad input: "claimants[0].player": can't be empty`)
    expect run_command("", input: example.replace("alternatives", "alternates")).exit_code == 1
    expect run_command("missing") == CommandResult {
      exit_code: 2,
      stderr: "merge-names: \"missing\": no such file or folder\n",
    }
  })
}

// Changes one byte of the example, or cuts it off there.
test "damaged input is settled or refused" (position: u16, new_byte: u8?) {
  var input = copy example.bytes
  index = Int(position) % input.size
  if new_byte is some(byte) { input[index] = byte } else { input.truncate(index) }

  request = json.decode_strict<Merge>(input) catch _ { return }
  settlement = merge.settle(request) catch _ { return }
  expect settlement.outcomes.size == request.claimants.size
}

// These ids are alike, so that a careless comparison would mix them up.
table Player | id: Text {
  ann        | "ann"
  anna       | "anna"
  capitals   | "ANN"
  short      | "an"
}

type Name = bob | tom | rob | admin
type Names = List<Name> where it.size <= 2
type Months = Int where 0 <= it <= 5
type History = List<Months> where it.size <= 2

data Record { is_guild: Bool, player: Player, name: Name, played: History, alternatives: Names }

type Records = List<Record> where it.size <= 6

// A disguise changes all that it can of a record without changing the claim: its world, id and
// player, the spelling of its names, and the days that it was played on.
fn claimant_of(id: Int, record: Record, is_disguised: Bool) -> Claimant {
  (mark, shift) = if is_disguised { ("secret", 1) } else { ("", 0) }
  Claimant {
    kind: if record.is_guild { :guild } else { :character },
    world: "world{id.zero_pad(2)}{mark}",  // Padded, so that the mark changes no tie-break.
    id: "{id}{mark}",
    player: record.player.id + mark,
    name: spelling(record.name, is_disguised),
    created: days_ago(1000),
    played: record.played.map(months => days_ago(months * 31 + shift)),
    alternatives: record.alternatives.map(name => spelling(name, is_disguised)),
  }
}

fn spelling(name: Name, is_disguised: Bool) -> Text {
  if is_disguised { name.name.upper_ascii().replace("O", "0") } else { name.name }
}

fn merge_for_ann(records: [Record], are_others_disguised: Bool) -> Text {
  var claimants = List<Claimant>()
  for id, record in records {
    claimants.push(claimant_of(id, record, are_others_disguised and record.player is not :ann))
  }

  json.encode(Merge {
    date: merge_date(),
    claimants,
    reserved: ["Admin"],
    look_alikes: [["o", "0"]],
  })
}

test "--player prints the same, whoever the others are and whenever they played" (
  others: Records,
  own: Record,
) with scenarios {
  // Everyone has a rival, so that there's something to tell and something to hide.
  records = others + [Record { ..own, player: :anna }, Record { ..own, player: :ann }] + others
  input = merge_for_ann(records, are_others_disguised: false)
  with_tool(() => {
    outcomes = json.decode_strict<Settlement>(run_command("", input).stdout).outcomes
    var told = List<Text>()
    for outcome in outcomes {
      if outcome.player == "ann" and outcome.explanation is some(text) { told.push(text) }
    }

    expected = CommandResult { stdout: told.join("\n\n") + "\n" }
    expect run_command("--player ann", input) == expected
    expect run_command("--player ann", merge_for_ann(records, are_others_disguised: true))
      == expected
  })
}
