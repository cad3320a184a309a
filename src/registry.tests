import format { Flat }
import ./claimants { Claimant, Label }
import ./helpers { character, days_ago, merge_date }
import ./merge { Policy }
import ./requests { Action }
import ./rulebook { Format, Formats }

fn merge_of(claimants: [Claimant], policy: Policy = Policy {}) -> Merge {
  look_alikes: List<List<Text>> = [["o", "0"], ["l", "1"], ["m", "rn"]]
  Merge { date: merge_date(), claimants, reserved: ["Admin"], look_alikes, policy }
}

fn registry_of(claimants: [Claimant], policy: Policy = Policy {}) -> Registry {
  merged = merge_of(claimants, policy)
  Registry.new(merged, merge.settle(merged))
}

// Ann keeps Storm, and Ben is Storm2. Cho is away, and is Storm3 with Gale held through day 180.
fn storms() -> List<Claimant> {
  [
    character("ann", "Storm", played: [1, 2]),
    character("ben", "Storm"),
    character("cho", "Storm", played: [500], alternatives: ["Gale"]),
  ]
}

// `day` counts from the merge.
fn request(number: Number, day: Int, id: Str, action: Action) -> Request {
  Request { number, date: days_ago(-day), world: "north", id, action: Flat(action) }
}

fn free(name: Str) -> Action { :rename(Rename { name }) }
fn paid(name: Str) -> Action { :rename(Rename { name, paid: true }) }
fn create(name: Str, player: Label = "eve") -> Action { :create(Create { name, player }) }
fn extend(day: Int) -> Action { :extend(Extend { until: days_ago(-day) }) }

fn Registry.ask(edit self, day: Int, id: Str, action: Action) -> Text {
  @answer(request(@last_number + 1, day, id, action)).message
}

fn north(id: Str) -> Identity { Identity { kind: :character, world: "north", id } }
fn Registry.of(self, id: Str) -> Entry { @find(north(id)) else panic("no such character") }

fn yours(name: Str) -> Text { "\"{name}\" is now yours." }
fn held(name: Str, day: Int) -> Text { "\"{name}\" is held for you through {days_ago(-day)}." }

fn unavailable(name: Str) -> Text {
  "\"{name}\" isn't available, because it or a name like it is in use or set aside."
}

test "a free rename is spent once, and only if it's granted" {
  var registry = registry_of(storms())
  before = registry.names()
  expect registry.ask(0, "ben", free("X")) == `"X" is too short.`
  expect registry.names() == before

  expect registry.answer(request(7, 0, "ben", free("Thunder")))
    == Answer { number: 7, player: "ben", granted: true, message: yours("Thunder") }
  expect registry.of("ben") == Entry { claimant: north("ben"), player: "ben", name: "Thunder" }
  expect registry.ask(0, "ben", free("X")) == "You have no free rename left."
  expect registry.ask(0, "ann", free("Rain")) == "You have no free rename left."
}

test "a paid rename needs no free one, and spends none" {
  var registry = registry_of(storms())
  expect registry.ask(0, "ann", paid("Rain")) == yours("Rain")
  expect registry.ask(0, "ben", paid("Storm2")) == yours("Storm2")
  expect registry.names().map(entry => (entry.free_renames, entry.temporary))
    == [(0, false), (1, false), (1, true)]
}

test "another's name isn't free, even if it's temporary" {
  var registry = registry_of(storms())
  name = each("St0rrn", "STORM3")
  expect registry.ask(9999, "ben", free(name)) == unavailable(name)
}

test "a held name is kept from others through its last day" {
  var registry = registry_of(storms())
  expect registry.ask(180, "ben", free("Ga1e")) == unavailable("Ga1e")
  expect registry.of("cho").held == Hold { name: "Gale", until: days_ago(-180) }
  expect registry.ask(181, "ben", free("Ga1e")) == yours("Ga1e")
  expect registry.of("cho").held is none
}

test "a granted rename ends the hold, and a refused one doesn't" {
  var registry = registry_of(storms())
  expect registry.ask(1, "cho", free("Storm")) == unavailable("Storm")
  expect registry.ask(1, "ben", free("Gale")) == unavailable("Gale")
  expect registry.ask(1, "cho", free("Squall")) == yours("Squall")
  expect registry.ask(1, "ben", free("Gale")) == yours("Gale")
}

test "a name that's given up is set aside through the policy's days" {
  days = each(0, 1, 30)
  var registry = registry_of(storms(), Policy { set_aside_days: u32(days) })
  expect registry.ask(5, "ann", paid("Rain")) == yours("Rain")
  expect registry.ask(5 + days, "ben", free("Storm")) == unavailable("Storm")
  expect registry.ask(6 + days, "ben", free("Storm")) == yours("Storm")
}

test "a name may be set aside beyond the year 9999" {
  var registry = registry_of(storms(), Policy { set_aside_days: 4_294_967_295 })
  expect registry.ask(0, "ann", paid("Rain")) == yours("Rain")
  expect registry.ask(2_900_000, "ben", free("Storm")) == unavailable("Storm")
}

test "a new spelling of my own name stays mine" {
  var registry = registry_of(storms())
  expect registry.ask(0, "ann", paid("ST0RM")) == yours("ST0RM")
  expect registry.ask(99, "ben", free("Storm")) == unavailable("Storm")
}

test "an invalid name is only for those whose old name matches it" {
  formats = Formats { character: Format { min_length: 2, max_length: 16, allows_digits: false } }
  wolves = [character("ann", "Fox"), character("ben", "W0lf"), character("cho", "Wolf")]
  var registry = registry_of(wolves, Policy { formats })
  expect registry.ask(0, "ben", free("Wolf")) == unavailable("Wolf")
  expect registry.ask(0, "cho", paid("Rain")) == yours("Rain")
  expect registry.ask(999, "ann", paid("Wolf")) == unavailable("Wolf")
  expect registry.ask(999, each("ben", "cho"), paid("Wolf")) == yours("Wolf")
}

test "a return takes the held name, and spends no rename" {
  var registry = registry_of(storms())
  day = each(0, 180, 181)
  expect registry.ask(day, "cho", :take_held) == yours("Gale")
  expect registry.of("cho")
    == Entry { claimant: north("cho"), player: "cho", name: "Gale", free_renames: 1 }
  expect registry.ask(day, "cho", :take_held) == "No name is held for you."
  expect registry.ask(day + 30, "ben", free("Storm3")) == unavailable("Storm3")
  expect registry.ask(day + 31, "ben", free("Storm3")) == yours("Storm3")
}

test "a late return is refused if the name is in use or set aside, and the hold is gone" {
  var registry = registry_of(storms())
  expect registry.ask(181, "ben", free("GALE")) == yours("GALE")
  if each(false, true) {
    expect registry.ask(181, "ben", paid("Hail")) == yours("Hail")
  }

  expect registry.ask(211, "cho", :take_held) == unavailable("Gale")
  expect registry.ask(999, "cho", :take_held) == "No name is held for you."
  expect registry.of("cho").name == "Storm3" and registry.of("cho").temporary
}

test "a late holder's rename doesn't free the name that another has taken" {
  var registry = registry_of(storms())
  expect registry.ask(181, "ben", free("Gale")) == yours("Gale")
  expect registry.ask(181, "cho", free("Squall")) == yours("Squall")
  expect registry.ask(999, "ann", paid("Gale")) == unavailable("Gale")
}

test "there's no return without a hold, or after a rename" {
  var registry = registry_of(storms())
  expect registry.ask(0, "cho", paid("Squall")) == yours("Squall")
  expect registry.ask(0, each("ann", "ben", "cho"), :take_held) == "No name is held for you."
}

test "an extension moves the hold's last day, and nothing else" {
  var registry = registry_of(storms()), expected = registry.names()
  expected[2].held = Hold { name: "Gale", until: days_ago(-200) }
  expect registry.answer(request(1, each(0, 180, 181, 200), "cho", extend(200)))
    == Answer { number: 1, player: "cho", granted: true, message: held("Gale", 200) }
  expect registry.names() == expected

  expect registry.ask(200, "ben", free("Ga1e")) == unavailable("Ga1e")
  expect registry.ask(201, "ben", free("Ga1e")) == yours("Ga1e")
}

test "a date that wouldn't extend the hold changes nothing" {
  var registry = registry_of(storms())
  before = copy registry.entries
  (day, until) = each((0, -1), (0, 179), (0, 180), (180, 180), (190, 189))
  expect registry.ask(day, "cho", extend(until)) == "That date wouldn't extend your hold."
  expect registry.entries == before
}

test "a late extension is refused while the name is in use or set aside, and may be tried again" {
  var registry = registry_of(storms())
  expect registry.ask(181, "ben", free("GALE")) == yours("GALE")
  before = copy registry.entries
  expect registry.ask(181, "cho", extend(180)) == "That date wouldn't extend your hold."
  expect registry.ask(181, "cho", extend(300)) == unavailable("Gale")
  expect registry.entries == before

  expect registry.ask(190, "ben", paid("Hail")) == yours("Hail")
  expect registry.ask(220, "cho", extend(300)) == unavailable("Gale")
  expect registry.ask(221, "cho", extend(300)) == held("Gale", 300)

  // It's now kept even from the one who had it last.
  expect registry.ask(221, "ben", paid("GALE")) == unavailable("GALE")
  expect registry.ask(300, "cho", :take_held) == yours("Gale")
}

test "there's nothing to extend after a refused return" {
  var registry = registry_of(storms())
  expect registry.ask(181, "new", create("Gale")) == yours("Gale")
  expect registry.ask(181, "cho", :take_held) == unavailable("Gale")
  expect registry.ask(181, "new", paid("Hail")) == yours("Hail")
  expect registry.ask(999, each("cho", "new"), extend(1000)) == "No name is held for you."
}

test "an extended name is made safe to print" {
  formats = Formats { character: Format { min_length: 2, max_length: 16, punctuation: "\n" } }
  claimants = [storms()[0], character("cho", "Storm", played: [500], alternatives: ["Ga\nle"])]
  var registry = registry_of(claimants, Policy { formats })
  expect registry.ask(0, "cho", extend(200)) == held("Ga\u{fffd}le", 200)
}

test "a refused create adds nobody, and may be tried again" {
  var registry = registry_of(storms())
  expect registry.answer(request(1, 0, "new", create("Gale", "fay")))
    == Answer { number: 1, player: "fay", granted: false, message: unavailable("Gale") }
  expect registry.find(north("new")) is none

  expect registry.ask(0, "new", create("Hail")) == yours("Hail")
  expect registry.names().last() == Entry { claimant: north("new"), player: "eve", name: "Hail" }
  expect registry.ask(0, "ben", free("HAIL")) == unavailable("HAIL")
  expect registry.ask(0, "new", free("Sleet")) == "You have no free rename left."
  expect registry.answer(request(9, 0, "new", paid("Sleet")))
    == Answer { number: 9, player: "eve", granted: true, message: yours("Sleet") }
}

test "a new guild may have a character's id, and has a guild's format" {
  var registry = registry_of(storms())
  expect registry.ask(0, "new", create("Red Fox"))
    == `"Red Fox" has a character that names can't have.`
  expect registry.answer(Request {
    ..request(2, 0, "ann", create("Red Fox")),
    kind: :guild,
  }).granted
}

test "a create of a claimant that exists fails, whatever the name" {
  var registry = registry_of(storms())
  expect registry.ask(0, "new", create("Hail")) == yours("Hail")
  id = each("ann", "new")
  expect registry.ask(0, id, create(each("Sleet", "X"))) fails BadRequest {
    number: 2,
    mistake: :claimant_exists(north(id)),
  }
}

test "a request with a mistake fails, and changes nothing" {
  var registry = registry_of(storms())
  _ = registry.answer(request(5, 3, "ann", paid("Rain")))
  before = copy registry
  (number, day, id, mistake) = each(
    (5, 4, "ben", Mistake.repeated_number),
    (4, 4, "ben", Mistake.out_of_order),
    (6, -1, "ben", Mistake.before_merge),
    (6, 2, "ben", Mistake.before_earlier_request),
    (6, 4, "zed", Mistake.unknown_claimant(north("zed"))),
  )

  expect registry.answer(
    request(number, day, id, each(free("Hail"), extend(200)))
  ) fails BadRequest { number, mistake }

  expect registry == before
}

test "a list is decided by number, and not by its order or by rank" {
  var registry = registry_of(storms())
  answers =
    registry.answer_all([request(10, 0, "ann", paid("Hail")), request(9, 0, "cho", free("Hail"))])
  expect answers.map(answer => (answer.number, answer.granted)) == [(9, true), (10, false)]
}

fn mistake_of(requests: [Request]) -> Text? {
  var registry = registry_of(storms())
  _ = registry.answer_all(requests) catch mistake { return "{mistake}" }
  none
}

test "a list is refused for its lowest number with a mistake, in either order" {
  sound: List<Request> = [request(2, 5, "ann", paid("Rain")), request(8, 5, "new", create("Hail"))]
  later: List<Request> = [request(20, 5, "ann", :take_held), request(20, -1, "zed", :take_held)]
  (bad, words) = each(
    (request(2, -1, "zed", :take_held), "request 2 is listed more than once"),
    (request(1, -1, "ben", :take_held), "request 1 has a date that's before the merge"),
    (request(3, 4, "ben", :take_held), "request 3 has a date that's before that of a lower number"),
    (
      request(7, 5, "new", :take_held),
      "request 7 is for character new of north, which doesn't exist",
    ),
    (
      request(9, 5, "new", create("Fog")),
      "request 9 creates character new of north, which exists already",
    ),
  )

  all = later + sound + [bad]
  expect mistake_of(sound) is none
  expect mistake_of(all) == words and mistake_of(all.reversed()) == words
}

test "a settlement that breaks the merge's rules is refused" {
  merged = merge_of(storms())
  var settlement = merge.settle(merged)
  edit last = settlement.outcomes[2]
  match each(0..5) {
    0 => last.name = "St0rm"
    1 => last.name = "Admin"
    2 => last.held = Hold { name: "storm2", until: merge_date() }
    3 => last.held = Hold { name: "X", until: merge_date() }
    else => last.claimant = north("ann")
  }

  expect Registry.new(merged, settlement) fails WrongSettlement { .. }
}
