// The library's entry point: `settle` decides who keeps each name when game worlds merge.
// What it guarantees is in promises.stet.
part promises

import json { Json }
import time { Date }
import unicode
import ./allocation { Award, NoNameLeft, Rank, Refused }
import ./claimants { Claimant, Identity }
import ./look_alikes { Key }
import ./outcomes { Compensation, Hold, Outcome, Status }
import ./ranking { Ranked, Standing }
import ./rulebook { Format, Formats, Kind, Rulebook }
import ./wording

pub data Merge {
  date: Date,
  claimants: List<Claimant>,
  reserved: List<Text> = [],
  look_alikes: List<List<Text>> = [],  // Each row lists spellings that look alike.
  policy: Policy = Policy {},
}

pub data Policy {
  formats: Formats = Formats {},
  absent_after_days: u32 = 90,
  hold_days: u32 = 180,      // How long an absent player's alternative is held after the merge.
  set_aside_days: u32 = 30,  // How long a name that's given up after the merge is kept from others.
  credits_per_loss: u32 = 100,
  credits_per_day_played: u32 = 1,
}

// Both lists start with the strongest claim.
pub data Settlement { outcomes: List<Outcome>, conflicts: List<Conflict> }

// The claimants whose names were allowed, but matched each other. This is for the studio alone.
pub data Conflict { name: Text, keeper: Identity, losers: List<Identity> }

pub Merge is Json
pub Settlement is Json

pub data HoldTooLong {}

HoldTooLong is Shown {
  fn text(self) -> Text { "hold_days would end a hold after the year 9999" }
}

// The rules that `settle` applies, which a Registry also uses for the renames that follow. The
// lists are sorted here, so that nothing in the rulebook can depend on the studio's order.
pub fn Merge.rulebook(self) -> Rulebook {
  Rulebook.new(@policy.formats, @look_alikes.map(row => row.sorted()).sorted(), @reserved.sorted())
}

// Fails, with a message for the studio, if the merge's data can't be used as it is.
pub fn settle(merge: Merge) -> Settlement {
  // Only a sound merge is settled, and one is only refused if the temporary names run out.
  claim if succeeds { merge.is_sound() }
  claim if merge.is_sound() and fails { fails NoNameLeft }

  // These only hand the promises what they need.
  spec book = merge.rulebook()
  spec ordered = claimants.in_standard_order(merge.claimants)
  spec settlement = settle_in_order(ordered, book, merge.date, merge.policy)
  claim succeeds == (book succeeds and ordered succeeds and settlement succeeds)
  claim if succeeds {
    book returns _ and ordered returns _ and settlement returns _ and result == settlement
  }

  rules = merge.rulebook()
  settle_in_order(claimants.in_standard_order(merge.claimants), rules, merge.date, merge.policy)
}

fn settle_in_order(ordered: [Claimant], rules: Rulebook, date: Date, policy: Policy) -> Settlement {
  spec entries = ranking.rank(ordered, date, policy.absent_after_days)
  spec given = allocation.allocate(rules, entries)
  claim if fails {
    date.plus_days(policy.hold_days) is none
      or claimants.check_dates(ordered, date) fails
      or fails NoNameLeft
  }

  claim if succeeds {
    date.plus_days(policy.hold_days) is not none and claimants.check_dates(ordered, date) succeeds
  }

  claim if succeeds {
    entries returns _
      and given returns _
      and result.outcomes.size == entries.size
      and every i, one in result.outcomes {
        reports(one, entries[i], given[i], policy, date.plus_days(policy.hold_days))
      }
  }

  hold_until = date.plus_days(policy.hold_days) else fail HoldTooLong {}
  claimants.check_dates(ordered, date)
  ranked = ranking.rank(ordered, date, policy.absent_after_days)
  awards = allocation.allocate(rules, ranked)

  var outcomes = List<Outcome>()
  for rank, award in awards {
    outcomes.push(outcome(ranked[rank], award, policy, hold_until))
  }

  Settlement { outcomes, conflicts: conflicts(ranked, awards) }
}

fn outcome(entry: Ranked, award: Award, policy: Policy, hold_until: Date) -> Outcome {
  claim reports(result, entry, award, policy, hold_until)

  claimant = entry.claimant
  kept = Outcome {
    claimant: claimant.identity(),
    player: claimant.player,
    old_name: claimant.name,
    name: award.name,
    status: :kept,
  }

  loss = award.loss else return kept

  lost = Outcome {
    ..kept,
    status: if loss.is_temporary { :temporary } else { :alternative },
    held: award.held.map(name => Hold { name, until: hold_until }),
    compensation: policy.compensation(entry.strength.days_played),
  }

  Outcome { ..lost, explanation: lost.explain(loss) }
}

fn Policy.compensation(self, days_played: Size) -> Compensation {
  credits = Int(@credits_per_loss) + Int(@credits_per_day_played) * days_played
  Compensation { credits, free_renames: 1 }
}

fn conflicts(ranked: [Ranked], awards: [Award]) -> List<Conflict> {
  var losers = Map<Rank, List<Identity>>()
  for rank, award in awards {
    if award.lost_to is some(keeper) {
      losers.get_or_insert(keeper, []).push(ranked[rank].claimant.identity())
    }
  }

  losers.keys().sorted().map(rank => {
    keeper = ranked[rank].claimant
    Conflict { name: keeper.name, keeper: keeper.identity(), losers: losers[rank] }
  })
}

spec fn Merge.is_sound(self) -> Bool {
  @rulebook() succeeds
    and @date.plus_days(@policy.hold_days) is not none
    and @claimants.all_distinct(claimant => claimant.identity())
    and every claimant in @claimants {
      claimant.created <= @date and every day in claimant.played { day <= @date }
    }
}

// The outcome says what the award does.
spec fn reports(
  one: Outcome,
  entry: Ranked,
  award: Award,
  policy: Policy,
  hold_until: Date?,
) -> Bool {
  claimant = entry.claimant
  is_about_claimant = one.claimant.kind == claimant.kind
    and one.claimant.world == claimant.world
    and one.claimant.id == claimant.id
    and one.player == claimant.player
    and one.old_name == claimant.name

  is_about_claimant and one.name == award.name and match award.loss {
    none => one.status is :kept
      and one.held is none
      and one.compensation is none
      and one.explanation is none
    some(loss) => one.status
        == (if loss.is_temporary { Status.temporary } else { Status.alternative })
      and (if one.held is some(hold) {
        award.held == hold.name and hold_until == hold.until
      } else {
        award.held is none
      })
      and one.compensation is some(paid)
      and paid.free_renames == 1
      and paid.credits
        == policy.credits_per_loss + policy.credits_per_day_played * entry.strength.days_played
      and one.explanation is some(text)
      and text == wording.letter(one, outcomes.describe_cause(loss.cause), loss.refused)
  }
}
