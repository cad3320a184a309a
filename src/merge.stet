// The library's entry point: `settle` decides who keeps each name when game worlds merge.
import json { Json }
import time { Date }
import ./allocation { Award, Rank }
import ./claimants { Claimant, Identity }
import ./outcomes { Compensation, Hold, Outcome }
import ./ranking { Ranked }
import ./rulebook { Formats, Rulebook }

pub data Merge {
  date: Date,
  claimants: List<Claimant>,
  reserved: List<Text> = [],
  look_alikes: List<List<Text>> = [],  // Each row lists spellings that look alike.
  policy: Policy = Policy {},
}

pub data Policy {
  formats: Formats = Formats {},
  absent_after_days: u32 = 90,
  hold_days: u32 = 180,  // How long an absent player's alternative is held after the merge.
  credits_per_loss: u32 = 100,
  credits_per_day_played: u32 = 1,
}

// Both lists start with the strongest claim.
pub data Settlement { outcomes: List<Outcome>, conflicts: List<Conflict> }

// The claimants whose names were allowed, but matched each other. This is for the studio alone.
pub data Conflict { name: Text, keeper: Identity, losers: List<Identity> }

pub Merge is Json
pub Settlement is Json

pub data HoldTooLong {}

HoldTooLong is Shown {
  fn text(self) -> Text { "hold_days would end a hold after the year 9999" }
}

pub fn settle(merge: Merge) -> Settlement {
  policy = merge.policy
  rules = Rulebook.new(policy.formats, merge.look_alikes, merge.reserved)
  hold_until = merge.date.plus_days(policy.hold_days) else fail HoldTooLong {}

  ordered = claimants.in_standard_order(merge.claimants)
  claimants.check_dates(ordered, merge.date)
  ranked = ranking.rank(ordered, merge.date, policy.absent_after_days)
  awards = allocation.allocate(rules, ranked)

  var outcomes = List<Outcome>()
  for rank, award in awards {
    outcomes.push(outcome(ranked[rank], award, policy, hold_until))
  }

  Settlement { outcomes, conflicts: conflicts(ranked, awards) }
}

fn outcome(entry: Ranked, award: Award, policy: Policy, hold_until: Date) -> Outcome {
  claimant = entry.claimant
  kept = Outcome {
    claimant: claimant.identity(),
    player: claimant.player,
    old_name: claimant.name,
    name: award.name,
    status: :kept,
  }

  loss = award.loss else return kept

  lost = Outcome {
    ..kept,
    status: if loss.is_temporary { :temporary } else { :alternative },
    held: award.held.map(name => Hold { name, until: hold_until }),
    compensation: policy.compensation(entry.strength.days_played),
  }

  Outcome { ..lost, explanation: lost.explain(loss) }
}

fn Policy.compensation(self, days_played: Size) -> Compensation {
  credits = Int(@credits_per_loss) + Int(@credits_per_day_played) * days_played
  Compensation { credits, free_renames: 1 }
}

fn conflicts(ranked: [Ranked], awards: [Award]) -> List<Conflict> {
  var losers = Map<Rank, List<Identity>>()
  for rank, award in awards {
    if award.lost_to is some(keeper) {
      losers.get_or_insert(keeper, []).push(ranked[rank].claimant.identity())
    }
  }

  losers.keys().sorted().map(rank => {
    keeper = ranked[rank].claimant
    Conflict { name: keeper.name, keeper: keeper.identity(), losers: losers[rank] }
  })
}
