// Runs the real main on a simulated machine, for main.tests and the tests in this folder. It also
// writes their input as a studio would, leaving out any field that's empty.
import json
import server/scenarios { CommandResult, run_command }
import ../helpers { days_ago }
import ../main
import ../registry { Report }
import ../rulebook { Kind }

pub const example: Str = embed "../../examples/two-worlds.json"

// Four players who all had the name Storm, the strongest claim first.
pub const storms: List<Text> = [
  claimant("north 1", "ann", "Storm", ["2027-01-06", "2027-01-07"]),
  claimant("south 1", "ben", "Storm", ["2027-01-07"]),
  claimant("east 1", "cho", "Storm", ["2024-08-30"], alternatives: ["Gale"]),
  claimant("west 1", "dev", "Storm", ["2023-05-01"], alternatives: ["Tempest"]),
]

pub fn run_tool(arguments: Str, input: [u8] = [], files: [(Str, [u8])] = []) -> CommandResult {
  var result = CommandResult {}
  scenarios.run(main.main, autostart: false, files: files, () => {
    result = run_command(arguments, input)
  })

  result
}

pub fn run_requests(merged: Str, requests: [u8], options: Str = "") -> CommandResult {
  run_tool("--requests requests.json {options}", merged, files: [("requests.json", requests)])
}

// Puts each answer that --requests printed, and each name, on a line.
pub fn summary(result: CommandResult) -> Text {
  report = json.decode_strict<Report>(result.stdout)
  answers = report.answers.map(answer => "{answer.number} {answer.granted} {answer.message}")
  names = report.names.map(entry => {
    who = "{entry.claimant.kind.name} {entry.claimant.world} {entry.claimant.id} {entry.player}"
    held = entry.held.map(hold => " {hold.name} {hold.until}") else ""
    "{who} {entry.name} {entry.temporary} {entry.free_renames}{held}"
  })

  (answers + names).join("\n")
}

pub fn refusal(message: Str) -> CommandResult {
  CommandResult { exit_code: 1, stderr: "merge-names: {message}\n" }
}

// `policy` has the fields of that object, as in `"hold_days": 10`.
pub fn merge_json(
  claimants: [Text],
  reserved: List<Text> = ["Admin"],
  look_alikes: List<List<Text>> = [["o", "0"], ["l", "1"], ["m", "rn"]],
  policy: Str = "",
) -> Text {
  var fields: List<Text> = [`"date": "2027-01-08"`]
  if not reserved.is_empty() { fields.push(`"reserved": ` + json.encode(reserved)) }
  if not look_alikes.is_empty() { fields.push(`"look_alikes": ` + json.encode(look_alikes)) }
  if not policy.is_empty() { fields.push(`"policy": {` + policy + "}") }
  fields.push(`"claimants": ` + json_list(claimants))
  json_object(fields)
}

// `place` is a world and an id, as in "north 1".
pub fn claimant(
  place: Str,
  player: Str,
  name: Str,
  played: List<Text> = [],
  alternatives: List<Text> = [],
  kind: Kind = :character,
  created: Str = "2020-01-01",
) -> Text {
  var fields: List<Text> = [
    world_and_id(place),
    `"player": ` + json.quote(player),
    `"name": ` + json.quote(name),
    `"created": ` + json.quote(created),
  ]

  if kind is :guild { fields.push(`"kind": "guild"`) }
  if not played.is_empty() { fields.push(`"played": ` + json.encode(played)) }
  if not alternatives.is_empty() { fields.push(`"alternatives": ` + json.encode(alternatives)) }
  json_object(fields)
}

// Claimants with these names, none of them ever played. Each is a day younger than the one before,
// so Ann's are the stronger.
pub fn anns_and_bens(anns: [Text], bens: [Text], kind: Kind = :character) -> List<Text> {
  var claimants = List<Text>()
  for at, name in anns + bens {
    (world, player) = if at < anns.size { ("north", "ann") } else { ("south", "ben") }
    created = "{days_ago(2564 - at)}"
    claimants.push(claimant("{world} {at + 1}", player, name, kind: kind, created: created))
  }

  claimants
}

pub const was_later = "another with the same name, or one like it, was created earlier"

// What Ben is told of those, given each lost name, the reason and the temporary name.
pub fn bens_letters(losses: [(Text, Text, Text)], kind: Kind = :character) -> CommandResult {
  letters = losses.map(((name, reason, temporary)) => """
    Your {kind.name} "{name}" from south couldn't keep its name, because {reason}.
    It has the temporary name "{temporary}" until you choose another.
    You receive 100 credits and 1 free rename.

    """)

  CommandResult { stdout: letters.join("\n") }
}

// It takes two lines, so that a mistake's place isn't always on the first.
pub fn request(number: Int, date: Str, action: Str, place: Str, fields: Str = "") -> Text {
  more = if fields.is_empty() { "" } else { ", {fields}" }
  """
    \{"number": {number}, "date": "{date}", "action": "{action}",
     {world_and_id(place)}{more}}
    """
}

pub fn extension(number: Int, date: Str, place: Str, until: Str, fields: Str = "") -> Text {
  request(number, date, "extend", place, "{fields}\"until\": \"{until}\"")
}

fn world_and_id(place: Str) -> Text {
  [world, id] = place.words().list() else panic("that's a world and an id")
  "\"world\": \"{world}\", \"id\": \"{id}\""
}

pub fn json_list(items: [Text]) -> Text { "[" + items.join(", ") + "]" }

fn json_object(fields: [Text]) -> Text { "\{" + fields.join(", ") + "}" }
