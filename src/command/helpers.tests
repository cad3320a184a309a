// The tests in this folder run the real main on a simulated machine, and each file has one subject.
// These helpers run it, and write its input as a studio would, leaving out any field that's empty.
import json
import server/scenarios { CommandResult, run_command }
import ../main
import ../rulebook { Kind }

pub fn run_tool(arguments: Str, input: [u8] = [], files: [(Str, [u8])] = []) -> CommandResult {
  var result = CommandResult {}
  scenarios.run(main.main, autostart: false, files: files, () => {
    result = run_command(arguments, input)
  })

  result
}

pub fn refusal(message: Str) -> CommandResult {
  CommandResult { exit_code: 1, stderr: "merge-names: {message}\n" }
}

// `policy` has the fields of that object, as in `"hold_days": 10`.
pub fn merge_json(
  claimants: [Text],
  reserved: List<Text> = ["Admin"],
  look_alikes: List<List<Text>> = [["o", "0"], ["l", "1"], ["m", "rn"]],
  policy: Str = "",
) -> Text {
  var fields: List<Text> = [`"date": "2027-01-08"`]
  if not reserved.is_empty() { fields.push(`"reserved": ` + json.encode(reserved)) }
  if not look_alikes.is_empty() { fields.push(`"look_alikes": ` + json.encode(look_alikes)) }
  if not policy.is_empty() { fields.push(`"policy": {` + policy + "}") }
  fields.push(`"claimants": ` + json_list(claimants))
  json_object(fields)
}

// `place` is a world and an id, as in "north 1".
pub fn claimant(
  place: Str,
  player: Str,
  name: Str,
  played: List<Text> = [],
  alternatives: List<Text> = [],
  kind: Kind = :character,
  created: Str = "2020-01-01",
) -> Text {
  var fields: List<Text> = [
    world_and_id(place),
    `"player": ` + json.quote(player),
    `"name": ` + json.quote(name),
    `"created": ` + json.quote(created),
  ]

  if kind is :guild { fields.push(`"kind": "guild"`) }
  if not played.is_empty() { fields.push(`"played": ` + json.encode(played)) }
  if not alternatives.is_empty() { fields.push(`"alternatives": ` + json.encode(alternatives)) }
  json_object(fields)
}

fn world_and_id(place: Str) -> Text {
  [world, id] = place.words().list() else panic("that's a world and an id")
  "\"world\": \"{world}\", \"id\": \"{id}\""
}

pub fn json_list(items: [Text]) -> Text { "[" + items.join(", ") + "]" }

fn json_object(fields: [Text]) -> Text { "\{" + fields.join(", ") + "}" }
