// What the command answers to requests to extend a hold.
import server/scenarios
import ./driver {
  claimant, extension, json_list, merge_json, refusal, request, run_requests, storms, summary,
}

with scenarios

test "an extended hold keeps the name from others, and shows its new last day" {
  requests = json_list([
    extension(1, "2027-07-01", "east 1", "2027-12-31"),
    request(2, "2027-07-08", "rename", "south 1", `"name": "Ga1e"`),
  ])
  expect summary(run_requests(merge_json(storms[..3]), requests)) == """
    1 true "Gale" is held for you through 2027-12-31.
    2 false "Ga1e" isn't available, because it or a name like it is in use or set aside.
    character north 1 ann Storm false 0
    character south 1 ben Storm2 true 1
    character east 1 cho Storm3 true 1 Gale 2027-12-31
    """
}

test "a hold may be extended late, but not after a return" {
  requests = json_list([
    extension(1, "2027-07-20", "east 1", "2027-09-30"),
    request(2, "2027-09-30", "return", "east 1"),
    extension(3, "2027-09-30", "east 1", "2027-12-31"),
  ])
  expect run_requests(merge_json(storms[..3]), requests, "--player cho").stdout == """
    Request 1: "Gale" is held for you through 2027-09-30.
    Request 2: "Gale" is now yours.
    Request 3: No name is held for you.

    """
}

test "a late extension has to wait until another's name is no longer set aside" {
  requests = json_list([
    request(1, "2027-07-08", "create", "west 1", `"player": "eve", "name": "GALE"`),
    extension(2, "2027-07-09", "east 1", "2027-12-31"),
    request(3, "2027-08-01", "rename", "west 1", `"name": "Hail", "paid": true`),
    extension(4, "2027-08-31", "east 1", "2027-12-31"),
    extension(5, "2027-09-01", "east 1", "2027-12-31"),
    request(6, "2027-09-02", "rename", "west 1", `"name": "Gale", "paid": true`),
    request(7, "2027-12-31", "return", "east 1"),
  ])
  expect run_requests(merge_json([storms[0], storms[2]]), requests, "--player cho").stdout == """
    Request 2: "Gale" isn't available, because it or a name like it is in use or set aside.
    Request 4: "Gale" isn't available, because it or a name like it is in use or set aside.
    Request 5: "Gale" is held for you through 2027-12-31.
    Request 7: "Gale" is now yours.

    """
}

test "a hold may be extended again, to any later date that hasn't passed" {
  requests = json_list([
    extension(1, "2027-02-01", "east 1", "2027-07-07"),
    extension(2, "2027-02-01", "east 1", "2027-03-01"),
    extension(3, "2027-08-01", "east 1", "2027-07-31"),
    extension(4, "2027-08-01", "east 1", "2027-08-01"),
    extension(5, "2027-08-01", "east 1", "9999-12-31"),
    extension(6, "2027-08-02", "east 1", "2028-01-01"),
  ])
  expect run_requests(merge_json(storms[..3]), requests, "--player cho").stdout == """
    Request 1: That date wouldn't extend your hold.
    Request 2: That date wouldn't extend your hold.
    Request 3: That date wouldn't extend your hold.
    Request 4: "Gale" is held for you through 2027-08-01.
    Request 5: "Gale" is held for you through 9999-12-31.
    Request 6: That date wouldn't extend your hold.

    """
}

test "there's no extension without a hold, or after a granted rename" {
  requests = json_list([
    extension(1, "2027-02-01", "north 1", "2027-12-31"),
    extension(2, "2027-02-01", "south 1", "2027-01-01"),
    request(3, "2027-02-02", "rename", "east 1", `"name": "X"`),
    extension(4, "2027-02-02", "east 1", "2027-08-01"),
    request(5, "2027-02-03", "rename", "east 1", `"name": "Breeze"`),
    extension(6, "2027-02-04", "east 1", "2027-12-31"),
  ])
  expect summary(run_requests(merge_json(storms[..3]), requests)) == """
    1 false No name is held for you.
    2 false No name is held for you.
    3 false "X" is too short.
    4 true "Gale" is held for you through 2027-08-01.
    5 true "Breeze" is now yours.
    6 false No name is held for you.
    character north 1 ann Storm false 0
    character south 1 ben Storm2 true 1
    character east 1 cho Breeze false 0
    """
}

test "a guild's hold lasts through its new last day, and no longer" {
  guild = claimant("north 1", "dev", "Storm", ["2023-05-01"], ["Night Watch"], :guild)
  fields = `"kind": "guild", "player": "eve", "name": "night watch"`
  requests = json_list([
    extension(1, "2027-01-18", "north 1", "2027-01-31", `"kind": "guild", `),
    request(2, "2027-01-31", "create", "south 1", fields),
    request(3, "2027-02-01", "create", "south 1", fields),
  ])
  input = merge_json([storms[0], guild], policy: `"hold_days": 10`)
  expect summary(run_requests(input, requests)) == """
    1 true "Night Watch" is held for you through 2027-01-31.
    2 false "night watch" isn't available, because it or a name like it is in use or set aside.
    3 true "night watch" is now yours.
    character north 1 ann Storm false 0
    guild north 1 dev Storm2 true 1
    guild south 1 eve night watch false 0
    """
}

test "an extension for an unknown claimant refuses the run" {
  requests = json_list([
    extension(1, "2027-02-01", "east 1", "2027-12-31"),
    extension(2, "2027-02-01", "west 1", "2027-12-31"),
  ])
  expect run_requests(merge_json(storms[..3]), requests)
    == refusal("request 2 is for character 1 of west, which doesn't exist")
}
