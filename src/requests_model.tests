// Compares the registry with a slow model of the rules in README.md's "After the merge". The model
// starts from the same settlement, but keeps every name that was ever given up, and searches
// everyone each time.
import format { Flat }
import random
import ./claimants { Claimant, Identity }
import ./helpers { character, days_ago, merge_date }
import ./merge { Merge, Policy, Settlement }
import ./outcomes { Hold }
import ./registry { Answer, Entry, Registry }
import ./requests { Action, Create, Extend, Rename, Request }
import ./rulebook { Kind }

// Tom2, Tom3 and Player2 are often temporary names.
const names: List<Text> = [
  "Tom", "T0RN", "T@m", "Ann", "ANN", "Zoe", "Z@e", "Red Fox", "Ivy", "Tom2", "T0m3", "Player2",
  "Rn0d", "X",
]

fn is_like(a: Str, b: Str) -> Bool { plain(a) == plain(b) }

fn plain(name: Str) -> Text {
  name.lower_ascii().replace("0", "o").replace("@", "o").replace("m", "rn")
}

fn fault(kind: Kind, name: Str) -> Str? {
  if is_like(name, "Mod") { return "is reserved, or looks like a reserved name" }
  if name.size < 2 { return "is too short" }
  if name.contains("@") or (name.contains(" ") and kind is :character) {
    return "has a character that names can't have"
  }

  none
}

data GivenUp { by: Identity, name: Text, day: Int }

// Days count from the merge.
data Model {
  start: Settlement,
  policy: Policy,
  entries: List<Entry>,
  given_up: List<GivenUp> = [],
  day: Int = 0,
}

fn Model.new(start: Settlement, policy: Policy) -> Model {
  entries = start.outcomes.map(one => Entry {
    claimant: one.claimant,
    player: one.player,
    name: one.name,
    temporary: one.status is :temporary,
    free_renames: if one.status is :kept { 0 } else { 1 },
    held: one.held,
  })

  Model { start, policy, entries }
}

fn Model.lasts(self, hold: Hold) -> Bool { days_ago(-@day) <= hold.until }

fn Model.is_free(self, asker: Identity, name: Str) -> Bool {
  for other in @entries.filter(entry => entry.claimant != asker) {
    if is_like(other.name, name) { return false }
    if other.held is some(hold) and is_like(hold.name, name) and @lasts(hold) { return false }
  }

  for one in @given_up {
    is_recent = @day <= one.day + Int(@policy.set_aside_days)
    if one.by != asker and is_like(one.name, name) and is_recent { return false }
  }

  owners = @start.outcomes.filter(one => is_like(one.old_name, name))
  owners.all(one => fault(one.claimant.kind, one.old_name) is none)
    or owners.any(one => one.claimant == asker)
}

fn Model.judge(self, asker: Identity, name: Str) -> (Bool, Text) {
  if fault(asker.kind, name) is some(words) { return (false, "\"{name}\" {words}.") }
  if @is_free(asker, name) { return (true, "\"{name}\" is now yours.") }
  (false, "\"{name}\" isn't available, because it or a name like it is in use or set aside.")
}

fn Model.try_name(edit self, at: Int, name: Str, cost: Int) -> (Bool, Text) {
  before = @entries[at]
  verdict = @judge(before.claimant, name)
  if verdict.0 {
    @given_up.push(GivenUp { by: before.claimant, name: before.name, day: @day })
    free_renames = before.free_renames - cost
    @entries[at] = Entry { claimant: before.claimant, player: before.player, name, free_renames }
  }

  verdict
}

// Returns whether it's granted, and the message. `at` is the asker's place among the entries.
fn Model.decide(edit self, at: Int, asker: Identity, action: Action) -> (Bool, Text) {
  match action {
    :take_held => {
      hold = @entries[at].held else return (false, "No name is held for you.")
      @entries[at].held = none
      verdict = @try_name(at, hold.name, cost: 0)
      expect verdict.0 or not @lasts(hold)
      verdict
    }
    :rename(rename) => {
      cost = if rename.paid { 0 } else { 1 }
      if @entries[at].free_renames < cost { return (false, "You have no free rename left.") }
      @try_name(at, rename.name, cost)
    }
    :create(create) => {
      verdict = @judge(asker, create.name)
      if verdict.0 {
        @entries.push(Entry { claimant: asker, player: create.player, name: create.name })
      }

      verdict
    }
    :extend(extend) => {
      hold = @entries[at].held else return (false, "No name is held for you.")
      if not (extend.until >= days_ago(-@day) and extend.until > hold.until) {
        return (false, "That date wouldn't extend your hold.")
      }

      // A held name has to be there for the return, so one that has gone to another isn't held
      // again.
      verdict = @judge(asker, hold.name)
      expect verdict.0 or not @lasts(hold)
      if not verdict.0 { return verdict }

      @entries[at].held = Hold { name: hold.name, until: extend.until }
      (true, "\"{hold.name}\" is held for you through {extend.until}.")
    }
  }
}

fn Model.names(self) -> List<Entry> {
  @entries.map(entry => {
    if entry.held is some(hold) and @lasts(hold) { entry } else { Entry { ..entry, held: none } }
  })
}

fn draw_name(edit rng: random.Rng) -> Text { names[rng.below(names.size)] }

fn draw_merge(edit rng: random.Rng) -> Merge {
  claimants = List.filled_by(1 + rng.below(6), id => {
    name = if rng.chance(0.5) { names[0] } else { draw_name(edit rng) }
    alternatives = List.filled_by(rng.below(3), _ => draw_name(edit rng))
    one = character("{id}", name, played: [rng.below(3) * 200], alternatives)
    Claimant { ..one, kind: Kind.all[rng.below(2)], player: "{rng.below(6)}" }
  })

  look_alikes: List<List<Text>> = [["o", "0"], ["0", "@"], ["m", "rn"]]
  policy = Policy { hold_days: u32(rng.below(8)), set_aside_days: u32(rng.below(4)) }
  Merge { date: merge_date(), claimants, reserved: ["Mod"], look_alikes, policy }
}

// Returns the requests that it drew, and their answers.
fn check_against_model(
  merged: Merge,
  edit rng: random.Rng,
  with_extensions: Bool,
) -> (List<Request>, List<Answer>) {
  settlement = merge.settle(merged)
  var registry = Registry.new(merged, settlement), model = Model.new(settlement, merged.policy)
  var asked = List<Request>(), answers = List<Answer>()
  for number in 1..=40 {
    if rng.chance(0.3) { model.day += 1 }
    at = rng.below(model.entries.size + 1)
    newcomer = Identity { kind: Kind.all[rng.below(2)], world: "south", id: "{at}" }
    asker = model.entries.get(at)?.claimant else newcomer
    player = model.entries.get(at)?.player else "new {number}"
    action: Action = if at == model.entries.size {
      :create(Create { name: draw_name(edit rng), player })
    } else if with_extensions
        and rng.chance(if model.entries[at].held is none { 0.1 } else { 0.8 }) {
      // Holders mostly extend, often to a day that has passed, so their holds lapse and come back.
      :extend(Extend { until: days_ago(3 - model.day - rng.below(6)) })
    } else if rng.chance(0.2) {
      :take_held
    } else {
      :rename(Rename { name: draw_name(edit rng), paid: rng.chance(0.5) })
    }

    date = days_ago(-model.day)
    request = Request {
      number,
      date,
      kind: asker.kind,
      world: asker.world,
      id: asker.id,
      action: Flat(action),
    }

    (granted, message) = model.decide(at, asker, action)
    answer = registry.answer(request)
    expect answer == Answer { number, player, granted, message }

    current = registry.names()
    expect current == model.names()
    expect current.all(entry => fault(entry.claimant.kind, entry.name) is none)
    expect Set.of(current.map(entry => plain(entry.name))).size == current.size
    asked.push(request)
    answers.push(answer)
  }

  (asked, answers)
}

test "requests are answered as the model says, and names stay allowed and apart" {
  var rng = random.new(1)
  for _ in 0..400 {
    _ = check_against_model(draw_merge(edit rng), edit rng, with_extensions: false)
  }
}

test "requests that extend holds are answered as the model says, even when they're late" {
  var rng = random.new(2), granted = 0, too_late = 0
  for _ in 0..1000 {
    (asked, answers) = check_against_model(draw_merge(edit rng), edit rng, with_extensions: true)
    for at, answer in answers {
      if asked[at].action.value is not :extend(_) { continue }
      if answer.granted { granted += 1 }
      if answer.message.contains("isn't available") { too_late += 1 }
    }
  }

  // The draws have to reach the cases that matter.
  expect granted >= 100 and too_late >= 20
}

test "an answer is the same in any order, with or without higher numbers" (seed: u32) {
  var rng = random.new(seed)
  merged = draw_merge(edit rng)
  (asked, answers) = check_against_model(merged, edit rng, with_extensions: each(false, true))

  count = rng.below(asked.size + 1)
  var shuffled = copy asked[..count], registry = Registry.new(merged, merge.settle(merged))
  rng.shuffle(edit shuffled)
  expect registry.answer_all(shuffled) == answers[..count]
}
