// What the command does with names that use strokes, blanks or spaces to pose as others.
import json
import server/scenarios
import ./driver {
  anns_and_bens, bens_letters, claimant, json_list, merge_json, request, run_requests, run_tool,
  was_later,
}

with scenarios

const is_reserved = "that name is reserved, or looks like a reserved name"

test "a stretched name is the same name, and strokes alone aren't one" {
  claimants = anns_and_bens(["محمد"], ["محـمد", "مديـر", "ـــ", "سـالم"])
  expect run_tool("--player ben", merge_json(claimants, reserved: ["مدير"])) == bens_letters([
    ("محـمد", was_later, "محـمد2"),
    ("مديـر", is_reserved, "Player2"),
    ("ـــ", "that name has no letter or digit", "Player3"),
  ])
}

test "a name that's padded with a blank is lost" {
  names: List<Text> = ["Admin\u{13441}", "Bob\u{16fe4}", "Eve\u{13442}"]
  has_bad_character = "that name has a character that names can't have"
  expect run_tool("--player ben", merge_json(anns_and_bens(["Bob"], names))) == bens_letters([
    (names[0], is_reserved, "Player2"),
    (names[1], has_bad_character, "Player3"),
    (names[2], has_bad_character, "Player4"),
  ])
}

// Guilds may have other spaces, and a joiner.
const spaced_format = `"formats": {"guild": {"min_length": 2, "max_length": 24, `
  + `"punctuation": " \u3000\u00a0\u200c"}}`

test "a name with a wide space at an end, or beside another, is lost" {
  names: List<Text> = [
    "Red Fox\u{3000}",
    "Admin\u{3000}",
    "\u{a0}Admin",
    "Red \u{3000}Fox",
    "Blue\u{3000}Fox",
  ]

  input = merge_json(anns_and_bens(["Red Fox"], names, :guild), policy: spaced_format)
  has_bad_spacing = "that name has a space at one end, or two in a row"
  expect run_tool("--player ben", input) == bens_letters(
    [
      (names[0], has_bad_spacing, "Guild2"),
      (names[1], has_bad_spacing, "Guild3"),
      (names[2], has_bad_spacing, "Guild4"),
      (names[3], has_bad_spacing, "Guild5"),
    ],
    :guild,
  )
}

test "a name with bad spacing can't be created, even if a joiner hides the space" {
  names: List<Text> = [
    "Admin\u{3000}",
    "Admin \u{200c}",
    "Red \u{200c} Fox",
    "Red\u{3000}Fox",
    "Blue\u{a0}Fox",
  ]

  var requests = List<Text>()
  for at, name in names {
    fields = `"kind": "guild", "player": "ben", "name": ` + json.quote(name)
    requests.push(request(at + 1, "2027-02-01", "create", "south {at + 1}", fields))
  }

  input = merge_json(anns_and_bens(["Red Fox"], [], :guild), policy: spaced_format)
  expect run_requests(input, json_list(requests), "--player ben").stdout == """
    Request 1: "Admin\u{3000}" has a space at one end, or two in a row.
    Request 2: "Admin \u{200c}" has a space at one end, or two in a row.
    Request 3: "Red \u{200c} Fox" has a space at one end, or two in a row.
    Request 4: "Red\u{3000}Fox" isn't available, because it or a name like it is in use or set aside.
    Request 5: "Blue\u{a0}Fox" is now yours.

    """
}

test "a space that a stroke keeps from an end doesn't count, but one between words does" {
  claimants = [
    claimant("north 1", "ann", "Red Fox", kind: :guild),
    claimant("south 1", "ben", "Admin \u{640}", kind: :guild, created: "2020-01-02"),
    claimant("south 2", "ben", "Red Fox \u{640}", [], ["Owls"], :guild, created: "2020-01-03"),
    claimant("south 3", "ben", "Red \u{640} Fox", kind: :guild, created: "2020-01-04"),
  ]

  expect run_tool("--player ben", merge_json(claimants, look_alikes: [])).stdout == """
    Your guild "Admin \u{640}" from south couldn't keep its name, because {is_reserved}.
    It has the temporary name "Guild2" until you choose another.
    You receive 100 credits and 1 free rename.

    Your guild "Red Fox \u{640}" from south couldn't keep its name, because {was_later}.
    It has the temporary name "Red Fox \u{640}2" until you choose another.
    Since you were away, "Owls" is held for you through 2027-07-07.
    You receive 100 credits and 1 free rename.

    """
}
