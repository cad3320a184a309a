// What the command answers to returns, renames and new names, with --requests.
import server/scenarios { CommandResult }
import ./driver {
  claimant, example, extension, json_list, merge_json, refusal, request, run_requests, storms,
  summary,
}

with scenarios

const example_requests: Str = embed "../../examples/requests.json"

test "requests are answered by number, and followed by everyone's names" {
  requests = json_list([
    request(30, "2027-07-07", "return", "east 1"),
    request(10, "2027-01-09", "rename", "south 1", `"name": "Ga1e"`),
    request(20, "2027-01-09", "rename", "south 1", `"name": "Thunder"`),
    request(
      25,
      "2027-02-01",
      "create",
      "north 2",
      `"name": "Night Watch", "kind": "guild", "player": "eve"`,
    ),
  ])
  expect summary(run_requests(merge_json(storms), requests)) == """
    10 false "Ga1e" isn't available, because it or a name like it is in use or set aside.
    20 true "Thunder" is now yours.
    25 true "Night Watch" is now yours.
    30 true "Gale" is now yours.
    character north 1 ann Storm false 0
    character south 1 ben Thunder false 0
    character east 1 cho Gale false 1
    character west 1 dev Storm4 true 1 Tempest 2027-07-07
    guild north 2 eve Night Watch false 0
    """
}

test "a player sees only their own answers" {
  requests = json_list([
    request(1, "2027-01-08", "rename", "south 1", `"name": "X"`),
    request(2, "2027-01-08", "rename", "south 1", `"name": "Adrnin"`),
    request(3, "2027-01-08", "rename", "south 1", `"name": "St0rm3"`),
    request(4, "2027-01-08", "rename", "south 1", `"name": "Red\nFox"`),
    request(5, "2027-01-09", "rename", "south 1", `"name": "Thunder"`),
    request(6, "2027-01-09", "rename", "south 1", `"name": "X"`),
    request(7, "2027-01-10", "rename", "south 1", `"name": "THUNDER", "paid": true`),
    request(8, "2027-01-10", "return", "south 1"),
    request(9, "2027-01-10", "rename", "north 1", `"name": "Rain"`),
  ])
  expect run_requests(merge_json(storms[..3]), requests, "--player ben").stdout == """
    Request 1: "X" is too short.
    Request 2: "Adrnin" is reserved, or looks like a reserved name.
    Request 3: "St0rm3" isn't available, because it or a name like it is in use or set aside.
    Request 4: "Red\u{fffd}Fox" has a character that names can't have.
    Request 5: "Thunder" is now yours.
    Request 6: You have no free rename left.
    Request 7: "THUNDER" is now yours.
    Request 8: No name is held for you.

    """
}

test "a late return works only if the name is still free" {
  requests = json_list([
    request(1, "2027-01-18", "create", "north 2", `"name": "Tempest", "player": "eve"`),
    request(2, "2027-01-19", "create", "north 2", `"name": "GALE", "player": "eve"`),
    request(3, "2027-03-01", "return", "east 1"),
    request(4, "2027-03-01", "return", "west 1"),
    request(5, "2027-03-02", "return", "east 1"),
    request(6, "2027-03-02", "rename", "west 1", `"name": "Squall"`),
  ])
  claimants = [storms[0], storms[2], storms[3].replace("dev", "cho")]
  input = merge_json(claimants, policy: `"hold_days": 10`)
  expect run_requests(input, requests, "--player cho").stdout == """
    Request 3: "Gale" isn't available, because it or a name like it is in use or set aside.
    Request 4: "Tempest" is now yours.
    Request 5: No name is held for you.
    Request 6: "Squall" is now yours.

    """
}

test "a rename to my temporary name spends the free rename, and ends the hold" {
  requests = json_list([
    request(1, "2027-02-01", "rename", "east 1", `"name": "Storm2"`),
    request(2, "2027-02-02", "return", "east 1"),
    request(3, "2027-02-03", "rename", "east 1", `"name": "Gale"`),
  ])
  expect run_requests(merge_json([storms[0], storms[2]]), requests, "--player cho").stdout == """
    Request 1: "Storm2" is now yours.
    Request 2: No name is held for you.
    Request 3: You have no free rename left.

    """
}

test "a name that's given up is kept for its owner for 30 days" {
  requests = json_list([
    request(1, "2027-02-01", "rename", "north 1", `"name": "Rain", "paid": true`),
    request(2, "2027-02-02", "rename", "south 1", `"name": "Storm"`),
    request(3, "2027-02-10", "rename", "north 1", `"name": "Storm", "paid": true`),
    request(4, "2027-03-12", "rename", "south 1", `"name": "Rain"`),
    request(5, "2027-03-13", "rename", "south 1", `"name": "Rain"`),
  ])
  expect run_requests(merge_json(storms[..2]), requests, "--player ben").stdout == """
    Request 2: "Storm" isn't available, because it or a name like it is in use or set aside.
    Request 4: "Rain" isn't available, because it or a name like it is in use or set aside.
    Request 5: "Rain" is now yours.

    """
}

test "with no days set aside, a name is free on the next day" {
  requests = json_list([
    request(1, "2027-01-10", "rename", "east 1", `"name": "Squall"`),
    request(2, "2027-01-10", "create", "north 2", `"name": "Storm2", "player": "eve"`),
    request(3, "2027-01-10", "create", "north 2", `"name": "Gale", "player": "eve"`),
    request(4, "2027-01-11", "rename", "north 2", `"name": "Storm2", "paid": true`),
    request(5, "2027-01-19", "return", "east 1"),
  ])
  policy = `"hold_days": 10, "set_aside_days": 0`
  input = merge_json([storms[0], storms[2], storms[3]], policy: policy)
  expect summary(run_requests(input, requests)) == """
    1 true "Squall" is now yours.
    2 false "Storm2" isn't available, because it or a name like it is in use or set aside.
    3 true "Gale" is now yours.
    4 true "Storm2" is now yours.
    5 false No name is held for you.
    character north 1 ann Storm false 0
    character east 1 cho Squall false 0
    character west 1 dev Storm3 true 1
    character north 2 eve Storm2 false 0
    """
}

test "a name that was invalid is kept for its owner" {
  claimants = [
    claimant("north 1", "ann", "Red Fox", ["2027-01-07"]),
    claimant("north 2", "ben", "W0lf", ["2027-01-07"]),
  ]
  requests = json_list([
    request(1, "2028-01-01", "create", "north 3", `"name": "Wolf", "player": "eve"`),
    request(
      2,
      "2028-01-01",
      "create",
      "north 3",
      `"name": "Red Fox", "kind": "guild", "player": "eve"`,
    ),
    request(3, "2028-01-02", "rename", "north 2", `"name": "Wolf"`),
  ])
  policy = `"formats": {"character": {"min_length": 2, "max_length": 16, "allows_digits": false}}`
  expect summary(run_requests(merge_json(claimants, policy: policy), requests)) == """
    1 false "Wolf" isn't available, because it or a name like it is in use or set aside.
    2 false "Red Fox" isn't available, because it or a name like it is in use or set aside.
    3 true "Wolf" is now yours.
    character north 1 ann Playerb true 1
    character north 2 ben Wolf false 0
    """
}

test "a player is known from the merge, or from a create that was refused" {
  requests =
    json_list([request(7, "2027-01-09", "create", "north 2", `"name": "St0rrn", "player": "eve"`)])
  expect run_requests(merge_json(storms[..1]), requests, "--player eve").stdout == """
    Request 7: "St0rrn" isn't available, because it or a name like it is in use or set aside.

    """
  expect run_requests(merge_json(storms[..1]), requests, "--player ann") == CommandResult {}
  expect run_requests(merge_json(storms[..1]), requests, "--player ev")
    == refusal("ev has no character or guild in this merge or its requests")
}

test "a run of requests is refused for the lowest number with a mistake" {
  requests = json_list([
    request(963, "2027-01-01", "return", "north 1"),
    request(1, "2027-01-09", "create", "north 2", `"name": "Storm", "player": "eve"`),
    request(845, "2027-01-10", "rename", "north 2", `"name": "Rain", "paid": true`),
  ])
  expect run_requests(merge_json(storms[..1]), requests, each("", "--player ann"))
    == refusal("request 845 is for character 2 of north, which doesn't exist")
}

test "a request with a wrong, missing or foreign field refuses the run" {
  rename = request(1, "2027-01-09", "rename", "north 1", `"name": "Rain"`)
  create = request(1, "2027-01-09", "create", "north 2", `"name": "Rain", "player": "eve"`)
  back = request(1, "2027-01-09", "return", "north 1")
  extend = extension(1, "2027-02-01", "east 1", "2027-12-31")
  for sound in [rename, create, back, extend] {
    expect run_requests(merge_json(storms), json_list([sound])).exit_code == 0
  }

  bad = each(
    rename.replace("}", `, "player": "ann"}`),
    rename.replace("}", `, "payed": true}`),
    rename.replace(`, "name": "Rain"`, ""),
    rename.replace(`"number": 1`, `"number": 0`),
    rename.replace(`"number": 1`, `"number": 1.5`),
    create.replace("}", `, "paid": false}`),
    create.replace(`, "player": "eve"`, ""),
    create.replace("eve", ""),
    back.replace("}", `, "name": "Gale"}`),
    back.replace("}", `, "paid": false}`),
    back.replace("return", "take_held"),
    back.replace(`"date": "2027-01-09", `, ""),
    extend.replace(`, "until": "2027-12-31"`, ""),
    extend.replace(`"2027-12-31"`, "null"),
    extend.replace("2027-12-31", "2027-02-30"),
    extend.replace("}", `, "name": "Gale"}`),
    extend.replace("extend", "return"),
    rename.replace("}", `, "until": "2027-12-31"}`),
    create.replace("}", `, "until": "2027-12-31"}`),
  )

  result = run_requests(merge_json(storms), json_list([bad]))
  expect result.exit_code == 1 and result.stdout == ""
  expect result.stderr.starts_with(`merge-names: bad requests: "[0]`)
}

test "the example's requests are answered" {
  expect run_requests(example, example_requests, "--player cho")
    == CommandResult { stdout: "Request 3: \"Gale\" is now yours.\n" }
}

test "with no requests, the names are the merge's" {
  input = merge_json([storms[0], storms[2]], policy: `"hold_days": 0`)
  expect summary(run_requests(input, "[]")) == """
    character north 1 ann Storm false 0
    character east 1 cho Storm2 true 1 Gale 2027-01-08
    """
}
