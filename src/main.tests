// These tests run the real main on a simulated machine.
import server/scenarios { CommandResult, run_command }
import ./claimants { Claimant }
import ./helpers { days_ago, ideograph, merge_date }
import ./merge { Policy }
import ./rulebook { Format, Formats, Kind }

const example: Str = embed "../examples/two-worlds.json"

fn with_tool(scene: fn()) {
  scenarios.run(main, autostart: false, files: [("merge.json", example)], scene)
}

fn refusal(message: Str) -> CommandResult {
  CommandResult { exit_code: 1, stderr: "merge-names: {message}\n" }
}

test "the example is settled, from a file or from standard input" with scenarios {
  with_tool(() => {
    result = run_command("merge.json")
    expect result == run_command("", input: example)
    outcomes = json.decode_strict<Settlement>(result.stdout).outcomes
    expect outcomes.map(outcome => "{outcome.old_name}>{outcome.name}").join(", ")
      == "Storm>Storm, St0rrn>Tempest, Adm1n>Night Watch, STORM>STORM2, Willow>Willow"
  })
}

test "a player sees only their own explanations" with scenarios {
  with_tool(() => {
    expect run_command("merge.json --player ann").stdout == """
      Your guild "Adm1n" from north couldn't keep its name, because that name is reserved, or looks like a reserved name.
      It's now called "Night Watch", one of your alternatives.
      You receive 101 credits and 1 free rename.

      """
    expect run_command("merge.json --player dev") == CommandResult {}
    expect run_command("merge.json --player zed")
      == refusal("zed has no character or guild in this merge")
  })
}

const anns_bob = """
  \{"world": "north", "id": "1", "player": "ann", "name": "Bob", "created": "2018-05-01",
   "played": ["2019-03-01"]}
  """

fn merge_json(claimants: [Text], settings: Str = "") -> Text {
  `{"date": "2027-01-08", ` + settings + `"claimants": [` + claimants.join(", ") + "]}"
}

// A claimant that was played on the last `days` days before the merge.
fn regular(world: Str, id: Str, player: Str, name: Str, days: Int) -> Claimant {
  played = List.filled_by(days, day => days_ago(day + 1))
  Claimant { world, id, player, name, created: days_ago(2564), played }
}

// Ann has the stronger claim.
fn two_players(
  anns_name: Str,
  chos_name: Str,
  look_alikes: [List<Text>],
  policy: Policy = Policy {},
) -> Text {
  claimants = [
    regular("north", "1", "ann", anns_name, days: 2),
    regular("south", "1", "cho", chos_name, days: 1),
  ]

  json.encode(Merge { date: merge_date(), claimants, look_alikes, policy })
}

test "a min_length above 255 is refused" with scenarios {
  length = each(256, 1_000_000_000_000)
  format = Format { min_length: length, max_length: length }
  with_tool(() => {
    policy = Policy { formats: Formats { character: format } }
    expect run_command("", input: two_players("Ann", "Bob", [], policy))
      == refusal("policy.formats.character.min_length can't be above 255")
  })
}

test "if both formats have such a length, the same one is named in either order" with scenarios {
  format = `{"min_length": 256, "max_length": 300}`
  (first, second) = each(("character", "guild"), ("guild", "character"))
  settings = "\"policy\": \{\"formats\": \{\"{first}\": {format}, \"{second}\": {format}}}, "
  with_tool(() => {
    expect run_command("", input: merge_json([], settings))
      == refusal("policy.formats.character.min_length can't be above 255")
  })
}

test "a mistake in the input is named, and nothing is printed" with scenarios {
  with_tool(() => {
    expect run_command("", input: "") == refusal("bad input: must be JSON, but is empty")
    expect run_command("", input: example.replace(`"id": "2"`, `"id": "1"`))
      == refusal("character 1 of north is listed twice")
    expect run_command("", input: example.replace("2027-01-07", "2027-01-09"))
      == refusal("character 1 of south has a date that's after the merge")
    expect run_command("", input: example.replace(`"ann"`, `""`))
      == refusal(`bad input: "claimants[0].player": can't be empty`)
    expect run_command("", input: example.replace("alternatives", "alternates")).exit_code == 1
    expect run_command("missing") == CommandResult {
      exit_code: 2,
      stderr: "merge-names: \"missing\": no such file or folder\n",
    }
  })
}

// Changes one byte of the example, or cuts it off there.
test "damaged input is settled or refused" (position: u16, new_byte: u8?) {
  var input = copy example.bytes
  index = Int(position) % input.size
  if new_byte is some(byte) { input[index] = byte } else { input.truncate(index) }

  request = json.decode_strict<Merge>(input) catch _ { return }
  settlement = merge.settle(request) catch _ { return }
  expect settlement.outcomes.size == request.claimants.size
}

// These ids are alike, so that a careless comparison would mix them up.
table Player | id: Text {
  ann        | "ann"
  anna       | "anna"
  capitals   | "ANN"
  short      | "an"
}

type Name = bob | tom | rob | admin
type Names = List<Name> where it.size <= 2
type Months = Int where 0 <= it <= 5
type History = List<Months> where it.size <= 2

data Record { is_guild: Bool, player: Player, name: Name, played: History, alternatives: Names }

type Records = List<Record> where it.size <= 6

// A disguise changes all that it can of a record without changing the claim: its world, id and
// player, the spelling of its names, and the days that it was played on.
fn claimant_of(id: Int, record: Record, is_disguised: Bool) -> Claimant {
  (mark, shift) = if is_disguised { ("secret", 1) } else { ("", 0) }
  Claimant {
    kind: if record.is_guild { :guild } else { :character },
    world: "world{id.zero_pad(2)}{mark}",  // Padded, so that the mark changes no tie-break.
    id: "{id}{mark}",
    player: record.player.id + mark,
    name: spelling(record.name, is_disguised),
    created: days_ago(1000),
    played: record.played.map(months => days_ago(months * 31 + shift)),
    alternatives: record.alternatives.map(name => spelling(name, is_disguised)),
  }
}

fn spelling(name: Name, is_disguised: Bool) -> Text {
  if is_disguised { name.name.upper_ascii().replace("O", "0") } else { name.name }
}

fn merge_for_ann(records: [Record], are_others_disguised: Bool) -> Text {
  var claimants = List<Claimant>()
  for id, record in records {
    claimants.push(claimant_of(id, record, are_others_disguised and record.player is not :ann))
  }

  json.encode(Merge {
    date: merge_date(),
    claimants,
    reserved: ["Admin"],
    look_alikes: [["o", "0"]],
  })
}

test "--player prints the same, whoever the others are and whenever they played" (
  others: Records,
  own: Record,
) with scenarios {
  // Everyone has a rival, so that there's something to tell and something to hide.
  records = others + [Record { ..own, player: :anna }, Record { ..own, player: :ann }] + others
  input = merge_for_ann(records, are_others_disguised: false)
  with_tool(() => {
    outcomes = json.decode_strict<Settlement>(run_command("", input).stdout).outcomes
    var told = List<Text>()
    for outcome in outcomes {
      if outcome.player == "ann" and outcome.explanation is some(text) { told.push(text) }
    }

    expected = CommandResult { stdout: told.join("\n\n") + "\n" }
    expect run_command("--player ann", input) == expected
    expect run_command("--player ann", merge_for_ann(records, are_others_disguised: true))
      == expected
  })
}

// The tests below are of --requests.

// Four players who all had the name Storm, the strongest claim first.
const storms: List<Text> = [
  storm("north", "ann", `"played": ["2027-01-06", "2027-01-07"]`),
  storm("south", "ben", `"played": ["2027-01-07"]`),
  storm("east", "cho", `"played": ["2024-08-30"], "alternatives": ["Gale"]`),
  storm("west", "dev", `"played": ["2023-05-01"], "alternatives": ["Tempest"]`),
]

fn storm(world: Str, player: Str, fields: Str) -> Text {
  """
    \{"world": "{world}", "id": "1", "player": "{player}", "name": "Storm",
     "created": "2020-01-01", {fields}}
    """
}

// `claimant` is a world and an id, as in "north 1".
fn event(number: Int, date: Str, action: Str, claimant: Str, fields: Str = "") -> Text {
  [world, id] = claimant.words().list() else panic("that's a world and an id")
  more = if fields.is_empty() { "" } else { ", {fields}" }
  """
    \{"number": {number}, "date": "{date}", "action": "{action}",
     "world": "{world}", "id": "{id}"{more}}
    """
}

fn extension(number: Int, date: Str, claimant: Str, until: Str, fields: Str = "") -> Text {
  event(number, date, "extend", claimant, "{fields}\"until\": \"{until}\"")
}

fn run_requests(
  claimants: [Text],
  events: [Text],
  options: Str = "",
  policy: Str = "",
) -> CommandResult {
  settings = `"reserved": ["Admin"], "look_alikes": [["o", "0"], ["l", "1"], ["m", "rn"]], `
    + `"policy": {`
    + policy
    + "}, "
  var result = CommandResult {}
  list = "[" + events.join(", ") + "]"
  scenarios.run(main, autostart: false, files: [("requests.json", list)], () => {
    result =
      run_command("--requests requests.json {options}", input: merge_json(claimants, settings))
  })

  result
}

// The tests below are of the words for JSON that can't be read.

// The second claimant's name starts at line 3, column 57.
fn with_second_name(name: [u8]) -> List<u8> {
  concat([
    `{"date": "2027-01-08", "claimants": [`,
    "\n",
    `{"world": "north", "id": "1", "player": "ann", "name": "Ann", "created": "2020-01-01"},`,
    "\n",
    `{"world": "south", "id": "2", "player": "ben", "name": "`,
    name,
    `", "created": "2020-01-02"}`,
    "\n]}\n",
  ])
}

fn run_with_requests(list: [u8]) -> CommandResult {
  var result = CommandResult {}
  scenarios.run(main, autostart: false, files: [("requests.json", list)], () => {
    result = run_command("--requests requests.json", input: merge_json(storms))
  })

  result
}

const half_pair = "has half of a surrogate pair"
const bad_byte = "must be JSON in UTF-8, but has a bad byte"
const latin_1_zoe: [u8] = ['Z', 'o', 0xeb]

test "a badly encoded name is refused with its place" with scenarios {
  with_tool(() => {
    expect run_command("", input: with_second_name(`Hero\ud83d`))
      == refusal("bad input: {half_pair} at line 3, column 61")
    expect run_command("", input: with_second_name(latin_1_zoe))
      == refusal("bad input: {bad_byte} at line 3, column 59")
  })
}

test "so is one in a request" with scenarios {
  start = "[" + event(1, "2027-02-01", "rename", "north 1", `"name": "`).trim_suffix("}")
  expect run_with_requests(concat([start, `Hero\ud83d"}]`]))
    == refusal("bad requests: {half_pair} at line 2, column 44")
  expect run_with_requests(concat([start, latin_1_zoe, `"}]`]))
    == refusal("bad requests: {bad_byte} at line 2, column 42")
}

// Some of the sound pieces only look like half of a pair.
table Encoded | text: Str      | problem: Str {
  letter      | "a"            | ""
  accented    | "é"            | ""
  emoji       | "😀"           | ""
  escape      | `\u00e9`       | ""
  pair        | `\uD83D\ude00` | ""
  quote       | `\"`           | ""
  backslash   | `\\`           | ""
  no_escape   | `\\ud83d`      | ""
  first_half  | `\ud83dx`      | half_pair
  second_half | `\uDE00`       | half_pair
  wrong_half  | `\ud83d\u00e9` | half_pair
  latin_1     | "%EB"          | bad_byte
  raw_half    | "%ED%A0%BD"    | bad_byte
  cut_emoji   | "%F0%9F%98"    | bad_byte
}

fn bytes_of(pieces: [Encoded]) -> List<u8> {
  pieces.map(piece => piece.text).join("").bytes.percent_decode() else panic("those are escapes")
}

test "the first badly encoded place is given just as a syntax error there would be" (
  name: List<Encoded>,
  has_windows_lines: Bool,
) with scenarios {
  at = name.find_where(piece => piece.problem != "") else return
  line_end = if has_windows_lines { "\r\n" } else { "\n" }
  with_syntax_error = with_second_name(concat([bytes_of(name[..at]), "\t"]))
  with_tool(() => {
    place = run_command("", with_syntax_error).stderr.cut_text("a syntax error at ").1 else ""
    expect run_command("", with_second_name(bytes_of(name)).replace("\n", line_end))
      == refusal("bad input: {name[at].problem} at {place.trim()}")
  })
}

test "that holds for any text in the file, and on its first line" with scenarios {
  start = each("", "\u{feff}")
  with_tool(() => {
    expect run_command("", input: start + `{"d\ud83d": 1}`)
      == refusal("bad input: {half_pair} at line 1, column 4")
    expect run_command("", input: concat([start, `{"date": `, latin_1_zoe]))
      == refusal("bad input: {bad_byte} at line 1, column 12")
  })
}

test "an earlier mistake is still named before half of a pair" with scenarios {
  with_tool(() => {
    expect run_command("", input: with_second_name(`\ud83d`).replace(`"ann"`, `""`))
      == refusal(`bad input: "claimants[0].player": can't be empty`)
  })
}

test "a request's wrong field is named" with scenarios {
  rename = event(1, "2027-02-01", "rename", "north 1", `"name": "Zed", "payed": true`)
  expect run_requests(storms, [rename])
    == refusal(`bad requests: "[0]": line 2: the field "payed" at column 46 isn't allowed here`)

  back = event(1, "2027-02-01", "return", "north 1", `"until": "2027-12-31"`)
  expect run_requests(storms, [back])
    == refusal(`bad requests: "[0]": line 2: the field "until" at column 31 isn't allowed here`)
}

// Each field is given as it's written in JSON, and then as it should be shown.
const odd_fields: List<(Text, Text)> = [
  ("payed", "payed"),
  ("nam", "nam"),
  ("old name", "old name"),
  ("a.b[0]", "a.b[0]"),
  ("名前", "名前"),
  (`\u540d\u524d`, "名前"),
  (`a\u001b[2J\nb`, `a\x1b[2J\x0ab`),
  ("a\u{202e}b", `a\xe2\x80\xaeb`),
  ("long".repeat(100), "long".repeat(20)),
]

fn expect_named(result: CommandResult, place: Str, field: Str) {
  expect result.exit_code == 1 and result.stdout == ""
  expect result.stderr.contains(place) and result.stderr.contains(field)
  expect not result.stderr.contains("the name at")
  expect not result.stderr.trim_suffix("\n").chars.any(one => one.is_unsafe_to_print())
}

const sound_requests: List<Text> = [
  event(2, "2027-02-01", "return", "east 1"),
  event(2, "2027-02-01", "rename", "north 1", `"name": "Rain", "paid": true`),
  event(2, "2027-02-01", "create", "north 2", `"name": "Rain", "player": "eve"`),
  extension(2, "2027-02-01", "east 1", "2027-12-31"),
]

// A request's own fields are then repeated, and the rest are unknown or another action's.
test "any field that a request can't have is named safely, with its request" with scenarios {
  sound = each(sound_requests)
  known: List<Text> = ["number", "date", "action", "world", "id", "name", "paid", "player", "until"]
  for (written, shown) in odd_fields + known.map(field => (field, field)) {
    value = json.parse(sound).root().get(written).map(node => node.json()) else "1"
    member = "\"{written}\": {value}"
    for bad in [sound.replace("\{", "\{{member}, "), sound.replace("}", ", {member}}")] {
      expect_named(
        run_requests(storms, [event(1, "2027-02-01", "return", "west 1"), bad]),
        `"[1]`,
        shown,
      )
    }
  }
}

test "so is an unknown field anywhere in a merge" with scenarios {
  (written, shown) = each(odd_fields)
  input =
    merge_json([anns_bob], `"policy": {"formats": {"guild": {"min_length": 2, "max_length": 9}}}, `)
  with_tool(() => {
    for (next, place) in [
      ("date", "line 1"),
      ("world", "claimants[0]"),
      ("min_length", "policy.formats.guild"),
    ] {
      bad = input.replace("\"{next}\"", "\"{written}\": 1, \"{next}\"")
      expect_named(run_command("", input: bad), place, shown)
    }
  })
}
