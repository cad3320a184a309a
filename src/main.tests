// Runs the real main on a simulated machine, to test what it prints for a merge and for whom. The
// command's other subjects each have a file in command/.
import server/scenarios { CommandResult }
import ./command/driver { claimant, example, merge_json, refusal, run_tool }
import ./helpers { days_ago }

with scenarios

test "the example is settled, from a file or from standard input" {
  result = run_tool("merge.json", files: [("merge.json", example)])
  expect result == run_tool("", example)
  outcomes = json.decode_strict<Settlement>(result.stdout).outcomes
  expect outcomes.map(outcome => "{outcome.old_name}>{outcome.name}").join(", ")
    == "Storm>Storm, St0rrn>Tempest, Adm1n>Night Watch, STORM>STORM2, Willow>Willow"
}

fn run_for_player(player: Str) -> CommandResult {
  run_tool("merge.json --player {player}", files: [("merge.json", example)])
}

test "a player sees only their own explanations" {
  expect run_for_player("ann").stdout == """
    Your guild "Adm1n" from north couldn't keep its name, because that name is reserved, or looks like a reserved name.
    It's now called "Night Watch", one of your alternatives.
    You receive 101 credits and 1 free rename.

    """
  expect run_for_player("dev") == CommandResult {}
  expect run_for_player("zed") == refusal("zed has no character or guild in this merge")
}

// These ids are alike, so that a careless comparison would mix them up.
table Player | id: Text {
  ann        | "ann"
  anna       | "anna"
  capitals   | "ANN"
  short      | "an"
}

type Name = bob | tom | rob | admin
type Names = List<Name> where it.size <= 2
type Months = Int where 0 <= it <= 5
type History = List<Months> where it.size <= 2

data Record { is_guild: Bool, player: Player, name: Name, played: History, alternatives: Names }

type Records = List<Record> where it.size <= 6

// A disguise changes all that it can of a record without changing the claim: its world, id and
// player, the spelling of its names, and the days that it was played on.
fn claimant_of(id: Int, record: Record, is_disguised: Bool) -> Text {
  (mark, shift) = if is_disguised { ("secret", 1) } else { ("", 0) }
  claimant(
    "world{id.zero_pad(2)}{mark} {id}{mark}",  // Padded, so that the mark changes no tie-break.
    record.player.id + mark,
    spelling(record.name, is_disguised),
    played: record.played.map(months => "{days_ago(months * 31 + shift)}"),
    alternatives: record.alternatives.map(name => spelling(name, is_disguised)),
    kind: if record.is_guild { :guild } else { :character },
  )
}

fn spelling(name: Name, is_disguised: Bool) -> Text {
  if is_disguised { name.name.upper_ascii().replace("O", "0") } else { name.name }
}

fn merge_for_ann(records: [Record], are_others_disguised: Bool) -> Text {
  var claimants = List<Text>()
  for id, record in records {
    claimants.push(claimant_of(id, record, are_others_disguised and record.player is not :ann))
  }

  merge_json(claimants)
}

test "--player prints the same, whoever the others are and whenever they played" (
  others: Records,
  own: Record,
) {
  // Everyone has a rival, so that there's something to tell and something to hide.
  records = others + [Record { ..own, player: :anna }, Record { ..own, player: :ann }] + others
  input = merge_for_ann(records, are_others_disguised: false)
  outcomes = json.decode_strict<Settlement>(run_tool("", input).stdout).outcomes
  var told = List<Text>()
  for outcome in outcomes {
    if outcome.player == "ann" and outcome.explanation is some(text) { told.push(text) }
  }

  expected = CommandResult { stdout: told.join("\n\n") + "\n" }
  expect run_tool("--player ann", input) == expected
  expect run_tool("--player ann", merge_for_ann(records, are_others_disguised: true)) == expected
}
