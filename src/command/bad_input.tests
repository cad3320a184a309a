// How the command refuses input that has a mistake, or can't be read as JSON.
import json
import server/scenarios { CommandResult }
import ../merge { Merge, Settlement }
import ./driver {
  example, extension, json_list, merge_json, refusal, request, run_requests, run_tool, storms,
}

with scenarios

test "a mistake in the input is named, and nothing is printed" {
  expect run_tool("", "") == refusal("bad input: must be JSON, but is empty")
  expect run_tool("", example.replace(`"id": "2"`, `"id": "1"`))
    == refusal("character 1 of north is listed twice")
  expect run_tool("", example.replace("2027-01-07", "2027-01-09"))
    == refusal("character 1 of south has a date that's after the merge")
  expect run_tool("", example.replace(`"ann"`, `""`))
    == refusal(`bad input: "claimants[0].player": can't be empty`)
  expect run_tool("", example.replace("alternatives", "alternates")).exit_code == 1
  expect run_tool("missing")
    == CommandResult { exit_code: 2, stderr: "merge-names: \"missing\": no such file or folder\n" }
}

test "a min_length above 255 is refused" {
  length = each(256, 1_000_000_000_000)
  policy = "\"formats\": \{\"character\": \{\"min_length\": {length}, \"max_length\": {length}}}"
  expect run_tool("", merge_json(storms[..2], policy: policy))
    == refusal("policy.formats.character.min_length can't be above 255")
}

test "if both formats have a min_length above 255, the same one is named in either order" {
  format = `{"min_length": 256, "max_length": 300}`
  (first, second) = each(("character", "guild"), ("guild", "character"))
  policy = "\"formats\": \{\"{first}\": {format}, \"{second}\": {format}}"
  expect run_tool("", merge_json([], policy: policy))
    == refusal("policy.formats.character.min_length can't be above 255")
}

// Changes one byte of the example, or cuts it off there.
test "damaged input is settled or refused" (position: u16, new_byte: u8?) {
  var input = copy example.bytes
  index = Int(position) % input.size
  if new_byte is some(byte) { input[index] = byte } else { input.truncate(index) }

  result = run_tool("", input)
  if settled(input) is some((merged, settlement)) {
    expect result.exit_code == 0 and result.stderr == ""
    expect json.decode_strict<Settlement>(result.stdout) == settlement
    expect settlement.outcomes.size == merged.claimants.size
  } else {
    expect result.exit_code == 1 and result.stdout == ""
    expect result.stderr.starts_with("merge-names: ")
  }
}

// What the library makes of this input, or none if it can't read it or refuses it.
fn settled(input: [u8]) -> (Merge, Settlement)? {
  merged = json.decode_strict<Merge>(input) catch _ { return none }
  settlement = merge.settle(merged) catch _ { return none }
  (merged, settlement)
}

// The second claimant's name starts at line 3, column 57.
fn with_second_name(name: [u8]) -> List<u8> {
  concat([
    `{"date": "2027-01-08", "claimants": [`,
    "\n",
    `{"world": "north", "id": "1", "player": "ann", "name": "Ann", "created": "2020-01-01"},`,
    "\n",
    `{"world": "south", "id": "2", "player": "ben", "name": "`,
    name,
    `", "created": "2020-01-02"}`,
    "\n]}\n",
  ])
}

const half_pair = "has half of a surrogate pair"
const bad_byte = "must be JSON in UTF-8, but has a bad byte"
const latin_1_zoe: [u8] = ['Z', 'o', 0xeb]

test "a badly encoded name is refused with its place" {
  expect run_tool("", with_second_name(`Hero\ud83d`))
    == refusal("bad input: {half_pair} at line 3, column 61")
  expect run_tool("", with_second_name(latin_1_zoe))
    == refusal("bad input: {bad_byte} at line 3, column 59")
}

test "a badly encoded name in a request is refused with its place" {
  start = "[" + request(1, "2027-02-01", "rename", "north 1", `"name": "`).trim_suffix("}")
  expect run_requests(merge_json(storms), concat([start, `Hero\ud83d"}]`]))
    == refusal("bad requests: {half_pair} at line 2, column 44")
  expect run_requests(merge_json(storms), concat([start, latin_1_zoe, `"}]`]))
    == refusal("bad requests: {bad_byte} at line 2, column 42")

  on_one_line = `{"number": 1, "date": "2027-02-01", "action": "rename", "world": "east", `
    + `"id": "1", "name": "Hero\ud83d"}`
  expect run_requests(merge_json(storms), "[\n{on_one_line}\n]\n")
    == refusal("bad requests: {half_pair} at line 2, column 98")
}

// Some of the sound pieces only look like half of a pair.
table Encoded | text: Str      | problem: Str {
  letter      | "a"            | ""
  accented    | "é"            | ""
  emoji       | "😀"           | ""
  escape      | `\u00e9`       | ""
  pair        | `\uD83D\ude00` | ""
  quote       | `\"`           | ""
  backslash   | `\\`           | ""
  no_escape   | `\\ud83d`      | ""
  first_half  | `\ud83dx`      | half_pair
  second_half | `\uDE00`       | half_pair
  wrong_half  | `\ud83d\u00e9` | half_pair
  latin_1     | "%EB"          | bad_byte
  raw_half    | "%ED%A0%BD"    | bad_byte
  cut_emoji   | "%F0%9F%98"    | bad_byte
}

fn bytes_of(pieces: [Encoded]) -> List<u8> {
  pieces.map(piece => piece.text).join("").bytes.percent_decode() else panic("those are escapes")
}

test "the first badly encoded place is given just as a syntax error there would be" (
  name: List<Encoded>,
  has_windows_lines: Bool,
) {
  at = name.find_where(piece => piece.problem != "") else return
  line_end = if has_windows_lines { "\r\n" } else { "\n" }
  with_syntax_error = with_second_name(concat([bytes_of(name[..at]), "\t"]))
  place = run_tool("", with_syntax_error).stderr.cut_text("a syntax error at ").1 else ""
  expect run_tool("", with_second_name(bytes_of(name)).replace("\n", line_end))
    == refusal("bad input: {name[at].problem} at {place.trim()}")
}

test "bad encoding is placed outside a name too, and on the file's first line" {
  start = each("", "\u{feff}")
  expect run_tool("", start + `{"d\ud83d": 1}`)
    == refusal("bad input: {half_pair} at line 1, column 4")
  expect run_tool("", concat([start, `{"date": `, latin_1_zoe]))
    == refusal("bad input: {bad_byte} at line 1, column 12")
}

test "an earlier mistake is still named before half of a pair" {
  expect run_tool("", with_second_name(`\ud83d`).replace(`"ann"`, `""`))
    == refusal(`bad input: "claimants[0].player": can't be empty`)
}

test "a request's wrong field is named" {
  rename = request(1, "2027-02-01", "rename", "north 1", `"name": "Zed", "payed": true`)
  expect run_requests(merge_json(storms), json_list([rename]))
    == refusal(`bad requests: "[0]": line 2: the field "payed" at column 46 isn't allowed here`)

  back = request(1, "2027-02-01", "return", "north 1", `"until": "2027-12-31"`)
  expect run_requests(merge_json(storms), json_list([back]))
    == refusal(`bad requests: "[0]": line 2: the field "until" at column 31 isn't allowed here`)
}

// Each field is given as it's written in JSON, and then as it should be shown.
const odd_fields: List<(Text, Text)> = [
  ("payed", "payed"),
  ("nam", "nam"),
  ("old name", "old name"),
  ("a.b[0]", "a.b[0]"),
  ("名前", "名前"),
  (`\u540d\u524d`, "名前"),
  (`a\u001b[2J\nb`, `a\x1b[2J\x0ab`),
  ("a\u{202e}b", `a\xe2\x80\xaeb`),
  ("long".repeat(100), "long".repeat(20)),
]

fn expect_named(result: CommandResult, place: Str, field: Str) {
  expect result.exit_code == 1 and result.stdout == ""
  expect result.stderr.contains(place) and result.stderr.contains(field)
  expect not result.stderr.contains("the name at")
  expect not result.stderr.trim_suffix("\n").chars.any(one => one.is_unsafe_to_print())
}

const sound_requests: List<Text> = [
  request(2, "2027-02-01", "return", "east 1"),
  request(2, "2027-02-01", "rename", "north 1", `"name": "Rain", "paid": true`),
  request(2, "2027-02-01", "create", "north 2", `"name": "Rain", "player": "eve"`),
  extension(2, "2027-02-01", "east 1", "2027-12-31"),
]

// A request's own fields are then repeated, and the rest are unknown or another action's.
test "any field that a request can't have is named safely, with its request" {
  sound = each(sound_requests)
  known: List<Text> = ["number", "date", "action", "world", "id", "name", "paid", "player", "until"]
  for (written, shown) in odd_fields + known.map(field => (field, field)) {
    value = json.parse(sound).root().get(written).map(node => node.json()) else "1"
    member = "\"{written}\": {value}"
    for bad in [sound.replace("\{", "\{{member}, "), sound.replace("}", ", {member}}")] {
      requests = json_list([request(1, "2027-02-01", "return", "west 1"), bad])
      expect_named(run_requests(merge_json(storms), requests), `"[1]`, shown)
    }
  }
}

test "an unknown field anywhere in a merge is named safely, with its place" {
  (written, shown) = each(odd_fields)
  policy = `"formats": {"guild": {"min_length": 2, "max_length": 9}}`
  input = merge_json(storms[..1], policy: policy)
  for (next, place) in [
    ("date", "line 1"),
    ("world", "claimants[0]"),
    ("min_length", "policy.formats.guild"),
  ] {
    bad = input.replace("\"{next}\"", "\"{written}\": 1, \"{next}\"")
    expect_named(run_tool("", bad), place, shown)
  }
}
