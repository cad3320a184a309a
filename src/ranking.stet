// Puts all claimants in one order, from the strongest claim to the weakest. That order settles both
// the names that they have and the alternatives that they ask for.
import time { Date }
import ./claimants { Claimant }

// From the strongest to the weakest.
pub type Standing =
  | active  // It has been played lately.
  | idle    // It hasn't, but its player has been playing another character.
  | absent  // Its player is away.

// Nothing here measures a gap in a history, so a player who comes back has their full claim again.
pub data Strength { standing: Standing, days_played: Size, created: Date }

pub data Ranked { claimant: Claimant, strength: Strength }

// What tells two claims apart. The first that differs decides.
pub type Criterion =
  | presence  // Just one is absent. This doesn't say whether the other is active or idle.
  | activity  // One is active, and the other is idle.
  | days_played
  | age
  | tie_break

// Claimants of equal strength stay in the order that they're given in.
pub fn rank(
  take claimants: List<Claimant>,
  merge_date: Date,
  absent_after_days: Int,
) -> List<Ranked> {
  claim is_permutation(result.map(entry => entry.claimant), old claimants)
  claim every i in 0..result.size {
    every j in 0..i { not result[i].strength.beats(result[j].strength) }
  }

  claim every entry in result {
    entry.strength.standing
        == standing_on_record(entry.claimant, old claimants, merge_date, absent_after_days)
      and entry.strength.days_played == days_on_record(entry.claimant)
      and entry.strength.created == entry.claimant.created
  }

  claim every i in 0..result.size {
    every j in 0..i {
      result[j].strength.beats(result[i].strength)
        or appears_before(old claimants, result[j].claimant, result[i].claimant)
    }
  }

  // The criterion that puts one claimant ahead of another is true of their records. This is a step
  // that `the_reason_is_true` in promises.stet needs: without it, that proof doesn't find the
  // character that makes the keeper's player present.
  claim every i in 0..result.size {
    every j in 0..i {
      is_true_of(
        result[j].strength.deciding_criterion(result[i].strength),
        result[j].claimant,
        result[i].claimant,
        old claimants,
      )
    }
  }

  var present_players = Set<Text>()
  for at, claimant in claimants {
    invariant every i in 0..at {
      if claimants[i].kind is :character
          and is_active(claimants[i], merge_date, absent_after_days) {
        present_players.has(claimants[i].player)
      }
    }

    invariant every player in present_players {
      claimants.any(
        one => one.kind is :character
          and one.player == player
          and is_active(one, merge_date, absent_after_days)
      )
    }

    if claimant.kind is :character and is_active(claimant, merge_date, absent_after_days) {
      present_players.add(claimant.player)
    }
  }

  var ranked = List<Ranked>()
  for at, claimant in take claimants {
    invariant identical(ranked.map(entry => entry.claimant), (old claimants)[..at])

    standing = standing_of(
      is_active(claimant, merge_date, absent_after_days),
      present_players.has(claimant.player),
    )
    strength = Strength { standing, days_played: claimant.days_played(), created: claimant.created }
    ranked.push(Ranked { claimant, strength })
  }

  ranked.sort_with((a, b) => a.strength.beats(b.strength))
  ranked
}

fn is_active(claimant: Claimant, merge_date: Date, absent_after_days: Int) -> Bool {
  claim result == was_played_lately(claimant, merge_date, absent_after_days)

  time.days_between(claimant.last_seen(), merge_date) <= absent_after_days
}

table standing_of(is_active: Bool, is_player_present: Bool) -> Standing {
  true  | _     => :active
  false | true  => :idle
  false | false => :absent
}

pub fn Strength.beats(self, other: Strength) -> Bool {
  claim result
    == ((Int(@standing), -@days_played, @created)
      < (Int(other.standing), -other.days_played, other.created))

  match @deciding_criterion(other) {
    :presence | :activity => Int(@standing) < Int(other.standing)
    :days_played => @days_played > other.days_played
    :age => @created < other.created
    :tie_break => false
  }
}

pub fn Strength.deciding_criterion(self, other: Strength) -> Criterion {
  if (@standing is :absent) != (other.standing is :absent) { return :presence }
  if @standing != other.standing { return :activity }
  if @days_played != other.days_played { return :days_played }
  if @created != other.created { return :age }
  :tie_break
}

// For the last claim of `rank`: what's in the records if this criterion decided. `wording.is_true`
// says the same of the words that a player reads. It's kept apart, so that it can check that each
// criterion is given the right words.
fn is_true_of(criterion: Criterion, winner: Claimant, loser: Claimant, all: [Claimant]) -> Bool {
  match criterion {
    :presence => winner.last_seen() > loser.last_seen()
      or all.any(
        other => other.kind is :character
          and other.player == winner.player
          and other.last_seen() > loser.last_seen()
      )
    :activity => winner.last_seen() > loser.last_seen()
    :days_played => winner.days_played() > loser.days_played()
    :age => winner.created < loser.created
    :tie_break => winner.days_played() == loser.days_played() and winner.created == loser.created
  }
}

// For claims: a claimant's standing, as README.md defines it.
pub spec fn standing_on_record(
  claimant: Claimant,
  all: [Claimant],
  merge_date: Date,
  absent_after_days: Int,
) -> Standing {
  if was_played_lately(claimant, merge_date, absent_after_days) { return :active }

  is_player_present = any other in all {
    other.kind is :character
      and other.player == claimant.player
      and was_played_lately(other, merge_date, absent_after_days)
  }

  if is_player_present { :idle } else { :absent }
}

pub spec fn was_played_lately(
  claimant: Claimant,
  merge_date: Date,
  absent_after_days: Int,
) -> Bool {
  first_day = merge_date.day_number() - absent_after_days
  claimant.created.day_number() >= first_day
    or any day in claimant.played { day.day_number() >= first_day }
}

pub spec fn days_on_record(claimant: Claimant) -> Int { SpecSet.of(claimant.played).size() }
