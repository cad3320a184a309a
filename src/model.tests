// Compares `settle` with a slow model that shares none of its code, on small, crowded merges. The
// model gets its matches from a table written by hand, and settles alternatives another way:
// everyone asks at once, and whoever is beaten moves on to their next choice.
import random
import ./claimants { Claimant }
import ./helpers { character, days_ago, merge_date }
import ./merge { Conflict, Merge, Settlement }
import ./outcomes { Outcome }
import ./rulebook { Format, Kind }

// Names match if they have the same group.
table Name  | text: Text | group: Text | fits_character: Bool | fits_guild: Bool {
  tom       | "Tom"      | "tom"       | true                 | true
  tom_alike | "T0RN"     | "tom"       | true                 | true
  tom_bad   | "T@m"      | "tom"       | false                | false
  tom_2     | "Tom2"     | "tom2"      | true                 | true
  ann       | "Ann"      | "ann"       | true                 | true
  zoe       | "Zoë"      | "zoë"       | true                 | true
  zoe_bad   | "Z@ë"      | "zoë"       | false                | false
  red_fox   | "Red Fox"  | "red fox"   | false                | true
  player_2  | "Player2"  | "player2"   | true                 | true
  mod       | "Rn0d"     | "mod"       | false                | false
}

type Day = Int where 0 <= it <= 4
const days_before_merge = [0, 90, 91, 400, 401]

data Entrant {
  kind: Kind,
  player: Day,
  name: Name,
  created: Day,
  played: Days,
  alternatives: Names,
}

type Days = List<Day> where it.size <= 3
type Names = List<Name> where it.size <= 4
type Entrants = List<Entrant> where it.size <= 10

fn merge_of(entrants: [Entrant]) -> Merge {
  var claimants = List<Claimant>()
  for id, entrant in entrants {
    claimants.push(Claimant {
      kind: entrant.kind,
      world: "world {id / 3}",
      id: "{id % 3}",
      player: "{entrant.player}",
      name: entrant.name.text,
      created: days_ago(days_before_merge[entrant.created]),
      played: entrant.played.map(day => days_ago(days_before_merge[day])),
      alternatives: entrant.alternatives.map(name => name.text),
    })
  }

  look_alikes: List<List<Text>> = [["o", "0"], ["0", "@"], ["m", "rn"]]
  Merge { date: merge_date(), claimants, reserved: ["Mod", "Tom3"], look_alikes }
}

fn Entrant.may_have(self, name: Name) -> Bool {
  if @kind is :guild { name.fits_guild } else { name.fits_character }
}

fn Entrant.is_recent(self) -> Bool { @created <= 1 or @played.any(day => day <= 1) }

fn Entrant.days(self) -> Int {
  [0, 1, 2, 3, 4].count(day => @played.any(played => played == day))
}

fn is_absent(all: [Entrant], one: Entrant) -> Bool {
  not one.is_recent()
    and not all.any(
      other => other.kind is :character and other.player == one.player and other.is_recent()
    )
}

// The lower score is the stronger claim.
fn score(all: [Entrant], id: Int) -> (Bool, Bool, Int, Int, Int) {
  one = all[id]
  (not one.is_recent(), is_absent(all, one), -one.days(), -one.created, id)
}

fn keeps_name(all: [Entrant], id: Int) -> Bool {
  for rival, other in all {
    is_rival = other.may_have(other.name) and other.name.group == all[id].name.group
    if is_rival and score(all, rival) < score(all, id) { return false }
  }

  all[id].may_have(all[id].name)
}

// Returns how the reason ends, for an entrant whose name was allowed but went to another.
fn model_reason(all: [Entrant], id: Int) -> Str {
  loser = all[id]
  for rival, keeper in all {
    if keeper.name.group != loser.name.group or not keeps_name(all, rival) { continue }

    if is_absent(all, loser) and not is_absent(all, keeper) {
      return "had the more recent activity, or its player did."
    }

    if keeper.is_recent() and not loser.is_recent() { return "had the more recent activity." }
    if keeper.days() > loser.days() { return "had been played on more days." }
    if keeper.created > loser.created { return "was created earlier." }
    return "had an equal claim and won the tie-break."
  }

  panic("an allowed name has a keeper")
}

fn may_ask_for(all: [Entrant], id: Int, name: Name) -> Bool {
  for owner, other in all {
    is_owner = other.name.group == name.group
    if is_owner and (keeps_name(all, owner) or all[id].name.group != name.group) { return false }
  }

  all[id].may_have(name)
}

// Returns the alternative that each entrant ends with.
fn model_choices(all: [Entrant]) -> List<Name?> {
  var wishes = List<List<Name>>()
  for id, one in all {
    wishes.push(
      one.alternatives.filter(name => not keeps_name(all, id) and may_ask_for(all, id, name))
    )
  }

  while beaten(all, wishes) is some(id) { _ = wishes[id].remove(0) }
  wishes.map(names => names.first())
}

fn beaten(all: [Entrant], wishes: [List<Name>]) -> Int? {
  for id, own in wishes {
    for rival, other in wishes {
      if own.is_empty() or other.is_empty() { continue }
      if own[0].group == other[0].group and score(all, rival) < score(all, id) { return id }
    }
  }

  none
}

fn model_conflicts(all: [Entrant], claimants: [Claimant]) -> List<Conflict> {
  ids = List.filled_by(all.size, id => id).sorted_by(id => score(all, id))
  var conflicts = List<Conflict>()
  for keeper in ids.filter(id => keeps_name(all, id)) {
    name = all[keeper].name
    losers = ids
      .filter(
        id => id != keeper and all[id].name.group == name.group and all[id].may_have(all[id].name)
      )
      .map(id => claimants[id].identity())
    if not losers.is_empty() {
      conflicts.push(Conflict { name: name.text, keeper: claimants[keeper].identity(), losers })
    }
  }

  conflicts
}

fn model_key(name: Str) -> Text {
  name.lower_ascii().replace("0", "o").replace("@", "o").replace("m", "rn")
}

fn outcome_of(settlement: Settlement, claimant: Claimant) -> Outcome {
  settlement.outcomes.first_where(outcome => outcome.claimant == claimant.identity())
    else panic("a claimant has no outcome")
}

fn check_against_model(all: [Entrant]) {
  request = merge_of(all)
  settlement = merge.settle(request)
  expect settlement.outcomes.size == all.size

  for id, choice in model_choices(all) {
    outcome = outcome_of(settlement, request.claimants[id])
    keeps = keeps_name(all, id)
    absent = is_absent(all, all[id])
    if keeps {
      expect outcome.status == :kept and outcome.name == all[id].name.text
    } else if choice is some(name) and not absent {
      expect outcome.status == :alternative and outcome.name == name.text
    } else {
      expect outcome.status == :temporary
    }

    expect outcome.held.map(hold => hold.name)
      == if absent { choice.map(name => name.text) } else { none }
    expect (outcome.compensation is none) == keeps and (outcome.explanation is none) == keeps
    if outcome.explanation is some(text) and all[id].may_have(all[id].name) {
      expect text.lines()[0].ends_with("or one like it, {model_reason(all, id)}")
    }
  }

  var keys = Set.of([model_key("Mod"), model_key("Tom3")])
  for outcome in settlement.outcomes {
    expect keys.add(model_key(outcome.name))
    if outcome.held is some(hold) { expect keys.add(model_key(hold.name)) }
  }

  wanted = all.flat_map(one => one.alternatives + [one.name]).map(name => model_key(name.text))
  for outcome in settlement.outcomes.filter(one => one.status is :temporary) {
    expect not wanted.has(model_key(outcome.name))
  }

  expect settlement.conflicts == model_conflicts(all, request.claimants)
}

fn reordered(request: Merge, edit rng: random.Rng) -> Merge {
  var shuffled = copy request
  rng.shuffle(edit shuffled.claimants)
  rng.shuffle(edit shuffled.reserved)
  rng.shuffle(edit shuffled.look_alikes)
  for edit row in shuffled.look_alikes { rng.shuffle(edit row) }
  for edit claimant in shuffled.claimants { rng.shuffle(edit claimant.played) }
  shuffled
}

fn check_any_order(all: [Entrant], edit rng: random.Rng) {
  request = merge_of(all)
  expect merge.settle(reordered(request, edit rng)) == merge.settle(request)
}

test "a merge is settled as the model says" (all: Entrants) { check_against_model(all) }

test "the order of the input changes nothing" (all: Entrants, seed: u32) {
  var rng = random.new(seed)
  check_any_order(all, edit rng)
}

type Mistake = listed_twice(u8) | played_after_merge(u8) | tangled_row | empty_entry | tiny_names
type Mistakes = List<Mistake> where it.size <= 4

fn Merge.make(edit self, mistake: Mistake) {
  match mistake {
    :listed_twice(at) =>
      @claimants.push(Claimant { ..@claimants[Int(at) % @claimants.size], name: "Ivy" })
    :played_after_merge(at) => @claimants[Int(at) % @claimants.size].played.push(days_ago(-1))
    :tangled_row => @look_alikes.push(["M", "nn{@look_alikes.size}"])
    :empty_entry => @look_alikes.push(["a", ""])
    :tiny_names => {
      @policy.formats.character = Format { min_length: 1, max_length: 1 }
      for _ in 0..40 { @claimants.push(character("{@claimants.size}")) }
    }
  }
}

fn refusal(request: Merge) -> Text? {
  _ = merge.settle(request) catch problem { return "{problem}" }
  none
}

test "a merge with mistakes is refused in the same words, in any order" (
  all: Entrants,
  first: Mistake,
  others: Mistakes,
  seed: u32,
) {
  var request = merge_of(all), rng = random.new(seed)
  request.claimants.push(character("extra"))
  for mistake in others + [first] { request.make(mistake) }

  expect refusal(request) is not none
  expect refusal(reordered(request, edit rng)) == refusal(request)
}

// Generated lists tend to be short, and alternatives only collide in a crowd.
test "a crowded merge is settled as the model says, in any order of input" {
  var rng = random.new(1)
  for _ in 0..300 {
    crowd = List.filled_by(10, _ => Entrant {
      kind: Kind.all[rng.below(2)],
      player: rng.below(5),
      name: Name.all[rng.below(if rng.chance(0.8) { 3 } else { Name.all.size })],
      created: 1 + rng.below(4),
      played: List.filled_by(rng.below(4), _ => rng.below(5)),
      alternatives: List.filled_by(rng.below(5), _ => Name.all[rng.below(Name.all.size)]),
    })

    check_against_model(crowd)
    check_any_order(crowd, edit rng)
  }
}
