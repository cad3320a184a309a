// Reads what a player is told, as the studio would on an appeal: it takes the words of the
// explanation, and looks them up in the merge's own records. None of this uses the ranking.
import random
import time { Date }
import ./claimants { Claimant }
import ./helpers { character, days_ago, merge_date }
import ./merge { Merge, Policy }
import ./outcomes { Compensation, Outcome }
import ./rulebook { Kind }

type DaysAgo = Int where 0 <= it <= 7
type History = List<DaysAgo> where it.size <= 3
type Player = ann | ben | cho
type Name = bob | tom | ivy

data Record { kind: Kind, player: Player, name: Name, created: DaysAgo, played: History }

type Records = List<Record> where it.size <= 8

fn merge_of(records: [Record], absent_after_days: DaysAgo) -> Merge {
  var claimants = List<Claimant>()
  for id, record in records {
    claimants.push(Claimant {
      ..character("{id}", record.name.name, record.played, age: record.created),
      kind: record.kind,
      player: record.player.name,
    })
  }

  policy = Policy { absent_after_days: u32(absent_after_days) }
  Merge { date: merge_date(), claimants, policy }
}

fn activity(claimant: Claimant) -> List<Date> { claimant.played + [claimant.created] }

fn was_active_later(one: Claimant, other: Claimant) -> Bool {
  activity(one).any(day => activity(other).all(other_day => day > other_day))
}

fn days(claimant: Claimant) -> Int { Set.of(claimant.played).size }

// Words that aren't listed here count as false, so a new reason has to say what it means.
fn is_true(words: Str, keeper: Claimant, loser: Claimant, all: [Claimant]) -> Bool {
  match words {
    "had the more recent activity" => was_active_later(keeper, loser)
    "had the more recent activity, or its player did" =>
      was_active_later(keeper, loser) or player_was_active_later(keeper, loser, all)
    "had been played on more days" => days(keeper) > days(loser)
    "was created earlier" => keeper.created < loser.created
    "had an equal claim and won the tie-break" =>
      days(keeper) == days(loser) and keeper.created == loser.created
    else => false
  }
}

// The keeper's player has played since the loser was last active, and since its player was.
fn player_was_active_later(keeper: Claimant, loser: Claimant, all: [Claimant]) -> Bool {
  losers_own = characters_of(loser.player, all) + [loser]
  characters_of(keeper.player, all).any(one => losers_own.all(own => was_active_later(one, own)))
}

fn characters_of(player: Str, all: [Claimant]) -> List<Claimant> {
  all.filter(one => one.kind is :character and one.player == player)
}

// Returns the end of the explanation's first sentence.
fn words_after(opening: Str, lost: Outcome) -> Text {
  explanation = lost.explanation else panic("a loser is told why")
  (_, words) = explanation.lines()[0].cut_text(opening)
  (words else panic("that's another kind of reason")).trim_suffix(".")
}

test "the reason for losing a contest is true of the records" (records: Records, absence: DaysAgo) {
  request = merge_of(records, absence)
  all = request.claimants
  outcomes = merge.settle(request).outcomes
  for lost in outcomes.filter(one => one.status is not :kept) {
    kept = outcomes.first_where(one => one.name == lost.old_name) else panic("someone keeps it")
    keeper = all.first_where(one => one.identity() == kept.claimant) else panic("a claimant")
    loser = all.first_where(one => one.identity() == lost.claimant) else panic("a claimant")
    expect is_true(words_after("or one like it, ", lost), keeper, loser, all)
  }
}

const faulty_names: List<Text> = [
  "Admin",
  "B",
  "B".repeat(25),
  "Bob!",
  " Bob",
  "Bob ",
  "B  b",
  "--",
]

// This is for a guild's name, and only has to be right for the names in this file.
fn has_fault(words: Str, name: Str) -> Bool {
  match words {
    "is reserved, or looks like a reserved name" => name == "Admin"
    "is too short" => name.size < 2
    "is too long" => name.size > 24
    "has a character that names can't have" => name.contains("!")
    "has a space at one end, or two in a row" => name != name.trim() or name.contains("  ")
    "has no letter or digit" => not name.bytes.any(byte => byte.is_letter() or byte.is_digit())
    else => false
  }
}

test "the reason for losing a name that isn't allowed is true of that name" {
  name = each(faulty_names)
  guild = Claimant { ..character("1", name), kind: :guild }
  request = Merge { date: merge_date(), claimants: [guild], reserved: ["Admin"] }
  expect has_fault(words_after("because that name ", merge.settle(request).outcomes[0]), name)
}

// What support would expect to find, after the merge, of an alternative that was missed.
fn is_true_of_alternative(words: Str, name: Str, lost: Outcome, all: [Outcome]) -> Bool {
  if has_fault(words, name) { return true }

  others = all.filter(other => other.claimant != lost.claimant)
  is_in_use = others.any(other => other.name == name)
  is_held = others.any(other => other.held?.name == name)
  was_invalid = others.any(other => other.old_name == name.replace("a", "@") and name.has('a'))
  words == "isn't available, because it or a name like it is in use or set aside"
    and (is_in_use or is_held or was_invalid)
}

fn is_away(loser: Claimant, request: Merge) -> Bool {
  first_day = days_ago(request.policy.absent_after_days)
  own = characters_of(loser.player, request.claimants) + [loser]
  own.all(one => activity(one).all(day => day < first_day))
}

// Reads every sentence after the first. There mustn't be any that this doesn't know.
fn check_other_sentences(lost: Outcome, request: Merge, all: [Outcome]) {
  loser =
    request.claimants.first_where(one => one.identity() == lost.claimant) else panic("a claimant")
  explanation = lost.explanation else panic("a loser is told why")
  var lines = explanation.lines()[1..].reversed(), wishes = loser.alternatives.reversed()

  while lines.last()?.starts_with("Your alternative") == true {
    wish = wishes.pop() else panic("they didn't ask for that many")
    words = (lines.pop() else "").trim_prefix("Your alternative \"{wish}\" ").trim_suffix(".")
    expect is_true_of_alternative(words, wish, lost, all)
  }

  choice = wishes.pop()
  if choice is some(name) and not is_away(loser, request) {
    expect lines.pop() == "It's now called \"{name}\", one of your alternatives."
    expect lost.name == name and lost.status == :alternative and lost.held is none
  } else {
    expect lines.pop() == "It has the temporary name \"{lost.name}\" until you choose another."
    expect lost.status == :temporary and lost.held?.name == choice
  }

  if lost.held is some(hold) {
    expect lines.pop()
      == "Since you were away, \"{hold.name}\" is held for you through {hold.until}."
    expect time.days_between(request.date, hold.until) == request.policy.hold_days
  }

  credits =
    Int(request.policy.credits_per_loss) + Int(request.policy.credits_per_day_played) * days(loser)
  unit = if credits == 1 { "credit" } else { "credits" }
  expect lines == ["You receive {credits.with_commas()} {unit} and 1 free rename."]
  expect lost.compensation == Compensation { credits, free_renames: 1 }
}

const wanted_names: List<Text> = ["bob", "tom", "rob", "sam", "rob", "sam", "kim"]

test "what's said of alternatives, holds and credits is true" (
  records: Records,
  absence: DaysAgo,
  hold_days: u16,
  credits_per_loss: u32,
  credits_per_day_played: u32,
  seed: u32,
) {
  // Each record is there twice, so that there are always losers to compete for the alternatives.
  var request = merge_of(records + records, absence), rng = random.new(seed)
  request.reserved = ["Admin"]
  request.look_alikes = [["a", "@"]]
  if rng.chance(0.5) { request.claimants.push(character("invalid", "s@m")) }
  request.policy = Policy { ..request.policy, hold_days, credits_per_loss, credits_per_day_played }
  request.policy.formats.character = request.policy.formats.guild
  for edit claimant in request.claimants {
    for _ in 0..rng.below(4) {
      names = if rng.chance(0.25) { faulty_names } else { wanted_names }
      claimant.alternatives.push(names[rng.below(names.size)])
    }
  }

  outcomes = merge.settle(request).outcomes
  for lost in outcomes.filter(one => one.status is not :kept) {
    check_other_sentences(lost, request, outcomes)
  }
}

test "an alternative is set aside if it looks like another's name that wasn't allowed" {
  claimants = [character("1", "Admin", alternatives: ["Bob"]), character("2", "B@b")]
  request = Merge { date: merge_date(), claimants, reserved: ["Admin"], look_alikes: [["o", "@"]] }
  outcomes = merge.settle(request).outcomes
  expect outcomes.map(one => one.name) == ["Player2", "Player3"]
  expect outcomes[0].explanation?.contains(
    `"Bob" isn't available, because it or a name like it is in use or set aside.`
  ) == true
}

// Each stands in the way of the alternative "Red Fox": it keeps that name, is given it, has it
// held, loses it as invalid, or had an invalid spelling of it and asks for the valid one.
fn obstacles(spelling: Str) -> List<Claimant> {
  owner = Claimant { ..character("2", spelling, played: [400, 401]), kind: :guild }
  held = Claimant { ..owner, name: "Admin", alternatives: [spelling] }
  given = Claimant { ..held, played: [days_ago(0)] }
  invalid = Claimant { ..owner, kind: :character }
  mended = Claimant { ..held, name: "Red F@x" }
  [owner, given, held, invalid, mended]
}

test "an explanation is the same, whatever stands in the way of an alternative" {
  loser = Claimant { ..character("1", "Wolves", [400], ["Red Fox", "Owls"]), kind: :guild }
  var told = Set<Text>()
  for obstacle in obstacles("Red Fox") + obstacles("RED F0X") {
    claimants = [loser, character("3", "Wolves"), obstacle]
    look_alikes: List<List<Text>> = [["o", "0", "@"]]
    request = Merge { date: merge_date(), claimants, reserved: ["Admin"], look_alikes }
    outcomes = merge.settle(request).outcomes
    lost = outcomes.first_where(one => one.player == "1") else panic("a claimant")
    expect lost.held?.name == "Owls"
    told.add(lost.explanation else panic("a loser is told why"))
  }

  expect told.size == 1
}

// Returns rivals for the name Bob: active or not, and stronger, weaker or equal in each other way.
fn rivals() -> List<Claimant> {
  histories: List<List<Int>> = [[], [0], [90], [91], [400], [0, 400], [91, 92], [300, 301, 302]]
  var all = List<Claimant>()
  for played in histories {
    for age in [10, 999, 1000, 1001, 2000] {
      for kind in Kind.all {
        all.push(Claimant { ..character("1", "BOB", played, age: age), kind })
      }
    }
  }

  all
}

// Returns everything that one player's claimants may be told, whichever rival they meet, and
// whenever that rival's player last played another character.
fn all_explanations(own: [Claimant]) -> Set<Text> {
  var told = Set<Text>()
  for rival in rivals() {
    for last_played in [0, 91, 900] {
      other = Claimant { ..character("3", "Ivy", [last_played]), player: rival.player }
      request = Merge { date: merge_date(), claimants: own + [rival, other] }
      outcomes = merge.settle(request).outcomes.filter(one => one.player != rival.player)
      told.extend(outcomes.filter_map(one => one.explanation))
    }
  }

  told
}

// A further wording would tell the loser something about the keeper besides the rule.
test "a loser can be told just one thing for each rule that they can lose by" {
  kind = each(Kind.all)
  played_lately = Claimant { ..character("2", "Bob", [5], alternatives: ["Rob"]), kind }
  parked = Claimant { ..played_lately, played: [days_ago(200)] }
  still_played = Claimant { ..character("4", "Tom"), player: parked.player }

  expect all_explanations([played_lately]).size == 3         // Days played, age and the tie-break.
  expect all_explanations([parked, still_played]).size == 4  // Those, and recent activity.
  expect all_explanations([parked]).size == 4
}
