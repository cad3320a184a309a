// The characters and guilds that take part in a merge, and the checks on what the studio says of
// them.
import json { Json }
import time { Date }
import ./rulebook { Kind }

pub type Label = Text where not it.is_empty(), "can't be empty"

pub data Claimant {
  kind: Kind = :character,
  world: Label,
  id: Label,      // Each world may have numbered its characters, and its guilds, from the start.
  player: Label,  // The account that owns the character, or leads the guild, in any world.
  name: Text,
  created: Date,
  played: List<Date> = [],        // In any order. For a guild, the days on which any member played.
  alternatives: List<Text> = [],  // The favorite comes first.
}

// What tells a claimant from all others.
pub data Identity { kind: Kind, world: Text, id: Text }

pub Identity is Json

Identity is Shown {
  fn text(self) -> Text { "{@kind.name} {@id} of {@world}" }
}

pub fn Claimant.identity(self) -> Identity { Identity { kind: @kind, world: @world, id: @id } }

pub type ClaimantProblem = listed_twice(Identity) | date_after_merge(Identity)

ClaimantProblem is Shown {
  fn text(self) -> Text {
    match self {
      :listed_twice(identity) => "{identity} is listed twice"
      :date_after_merge(identity) => "{identity} has a date that's after the merge"
    }
  }
}

// Returns the claimants by world, id and kind, each with their dates in order. All later steps
// start from this order, so they can't depend on the one that the studio used.
pub fn in_standard_order(claimants: [Claimant]) -> List<Claimant> {
  claim succeeds == claimants.all_distinct(claimant => claimant.identity())
  claim if succeeds {
    is_permutation(result, claimants.map(claimant => claimant.with_dates_in_order()))
  }

  claim if succeeds {
    every at in 1..result.size { is_listed_before(result[at - 1], result[at]) }
  }

  claim if succeeds { result.sorted(is_listed_before) }

  var ordered = claimants.map(claimant => claimant.with_dates_in_order())
  ordered.sort_with(is_listed_before)
  for at in 1..ordered.size {
    if not is_listed_before(ordered[at - 1], ordered[at]) {
      fail ClaimantProblem.listed_twice(ordered[at].identity())
    }
  }

  ordered
}

pub fn Claimant.with_dates_in_order(self) -> Claimant {
  claim is_permutation(result.played, @played)
  claim identical(result, Claimant { ..self, played: result.played })
  claim result.played.sorted((a, b) => a.day_number() < b.day_number())

  // Histories can be long. Most are in order already, and numbers sort much faster than dates.
  var played = copy @played
  if not played.is_sorted() { played.sort_by_int(day => day.day_number()) }
  Claimant { ..self, played }
}

// The same claimants with the same dates, in any order. The order of alternatives does count.
pub spec fn are_reordered(a: [Claimant], b: [Claimant]) -> Bool {
  is_permutation(
    a.map(claimant => claimant.with_dates_in_order()),
    b.map(claimant => claimant.with_dates_in_order()),
  )
}

// So `are_reordered` does allow any order of dates.
pub proof fn order_of_dates_is_ignored(a: Claimant, b: Claimant) {
  require is_permutation(a.played, b.played), identical(b, Claimant { ..a, played: b.played })

  claim identical(a.with_dates_in_order(), b.with_dates_in_order())
}

pub proof fn order_is_ignored(a: [Claimant], b: [Claimant]) {
  require are_reordered(a, b)

  claim (in_standard_order(a) succeeds) == (in_standard_order(b) succeeds)
  claim if in_standard_order(a) returns first {
    if in_standard_order(b) returns second { identical(first, second) }
  }

  first = a.map(claimant => claimant.with_dates_in_order())
  second = b.map(claimant => claimant.with_dates_in_order())
  permutation_distinct(first, second, claimant => claimant.identity())
}

fn is_listed_before(a: Claimant, b: Claimant) -> Bool {
  if a.world != b.world { return a.world < b.world }
  if a.id != b.id { return a.id < b.id }
  a.kind is :character and b.kind is :guild
}

// A date after the merge is a mistake in the studio's data, and would keep a claimant active for
// good.
pub fn check_dates(claimants: [Claimant], merge_date: Date) {
  claim succeeds == every claimant in claimants {
    claimant.created <= merge_date and every day in claimant.played { day <= merge_date }
  }

  for claimant in claimants {
    if claimant.last_seen() > merge_date {
      fail ClaimantProblem.date_after_merge(claimant.identity())
    }
  }
}

pub fn Claimant.last_seen(self) -> Date {
  claim result == @created or @played.has(result)
  claim @created <= result and every day in @played { day <= result }

  var latest = @created
  for day in @played {
    if day > latest { latest = day }
  }

  latest
}

pub fn Claimant.days_played(self) -> Size {
  claim result == SpecSet.of(@played).size()

  Set.of(@played).size
}
