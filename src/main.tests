// These tests run the real main on a simulated machine.
import server/scenarios { CommandResult, run_command }

const example: Str = embed "../examples/two-worlds.json"

fn with_tool(scene: fn()) {
  scenarios.run(main, autostart: false, files: [("merge.json", example)], scene)
}

fn refusal(message: Str) -> CommandResult {
  CommandResult { exit_code: 1, stderr: "merge-names: {message}\n" }
}

test "the example is settled, from a file or from standard input" with scenarios {
  with_tool(() => {
    result = run_command("merge.json")
    expect result == run_command("", input: example)
    outcomes = json.decode_strict<Settlement>(result.stdout).outcomes
    expect outcomes.map(outcome => "{outcome.old_name}>{outcome.name}").join(", ")
      == "Storm>Storm, St0rrn>Tempest, Adm1n>Night Watch, STORM>STORM2, Willow>Willow"
  })
}

test "a player sees only their own explanations" with scenarios {
  with_tool(() => {
    expect run_command("merge.json --player ann").stdout == """
      Your guild "Adm1n" from north couldn't keep its name, because that name is reserved, or looks like a reserved name.
      It's now called "Night Watch", one of your alternatives.
      You receive 101 credits and 1 free rename.

      """
    expect run_command("merge.json --player dev") == CommandResult {}
    expect run_command("merge.json --player zed")
      == refusal("zed has no character or guild in this merge")
  })
}

test "a mistake in the input is named, and nothing is printed" with scenarios {
  with_tool(() => {
    expect run_command("", input: "") == refusal("bad input: must be JSON, but is empty")
    expect run_command("", input: example.replace(`"id": "2"`, `"id": "1"`))
      == refusal("character 1 of north is listed twice")
    expect run_command("", input: example.replace("2027-01-07", "2027-01-09"))
      == refusal("character 1 of south has a date that's after the merge")
    expect run_command("", input: example.replace(`"ann"`, `""`))
      == refusal(`bad input: "claimants[0].player": can't be empty`)
    expect run_command("", input: example.replace("alternatives", "alternates")).exit_code == 1
    expect run_command("missing") == CommandResult {
      exit_code: 2,
      stderr: "merge-names: \"missing\": no such file or folder\n",
    }
  })
}

// Changes one byte of the example, or cuts it off there.
test "damaged input is settled or refused" (position: u16, new_byte: u8?) {
  var input = copy example.bytes
  index = Int(position) % input.size
  if new_byte is some(byte) { input[index] = byte } else { input.truncate(index) }

  request = json.decode_strict<Merge>(input) catch _ { return }
  settlement = merge.settle(request) catch _ { return }
  expect settlement.outcomes.size == request.claimants.size
}
