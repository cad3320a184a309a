// The library's entry point: `settle` decides who keeps each name when game worlds merge.
import json { Json }
import time { Date }
import ./allocation { Award, Rank }
import ./claimants { Claimant, Identity }
import ./look_alikes { Key }
import ./outcomes { Compensation, Hold, Outcome }
import ./ranking { Ranked }
import ./rulebook { Formats, Rulebook }

pub data Merge {
  date: Date,
  claimants: List<Claimant>,
  reserved: List<Text> = [],
  look_alikes: List<List<Text>> = [],  // Each row lists spellings that look alike.
  policy: Policy = Policy {},
}

pub data Policy {
  formats: Formats = Formats {},
  absent_after_days: u32 = 90,
  hold_days: u32 = 180,  // How long an absent player's alternative is held after the merge.
  credits_per_loss: u32 = 100,
  credits_per_day_played: u32 = 1,
}

// Both lists start with the strongest claim.
pub data Settlement { outcomes: List<Outcome>, conflicts: List<Conflict> }

// The claimants whose names were allowed, but matched each other. This is for the studio alone.
pub data Conflict { name: Text, keeper: Identity, losers: List<Identity> }

pub Merge is Json
pub Settlement is Json

pub data HoldTooLong {}

HoldTooLong is Shown {
  fn text(self) -> Text { "hold_days would end a hold after the year 9999" }
}

// The rules that `settle` applies, which a game can also use for the renames that follow. The lists
// are sorted here, so that nothing in the rulebook can depend on the studio's order.
pub fn Merge.rulebook(self) -> Rulebook {
  Rulebook.new(@policy.formats, @look_alikes.map(row => row.sorted()).sorted(), @reserved.sorted())
}

// Fails, with a message for the studio, if the merge's data can't be used as it is.
pub fn settle(merge: Merge) -> Settlement {
  claim succeeds
    == (merge.rulebook() returns rules
      and claimants.in_standard_order(merge.claimants) returns ordered
      and settle_in_order(ordered, rules, merge.date, merge.policy) succeeds)
  claim if succeeds {
    result == settle_in_order(
      claimants.in_standard_order(merge.claimants),
      merge.rulebook(),
      merge.date,
      merge.policy,
    )
  }

  rules = merge.rulebook()
  settle_in_order(claimants.in_standard_order(merge.claimants), rules, merge.date, merge.policy)
}

fn settle_in_order(ordered: [Claimant], rules: Rulebook, date: Date, policy: Policy) -> Settlement {
  // Every claimant has one outcome.
  claim if succeeds {
    is_permutation(
      result.outcomes.map(one => (one.claimant, one.player, one.old_name)),
      ordered.map(claimant => (claimant.identity(), claimant.player, claimant.name)),
    )
  }

  // Every final name is allowed.
  claim if succeeds {
    every one in result.outcomes { rules.fault(one.claimant.kind, one.name) is none }
  }

  // No two claimants have names that match, whether they're final or held.
  claim if succeeds {
    every i, one in result.outcomes {
      every j, other in result.outcomes {
        every key: Key {
          if has_name(one, rules, key) and has_name(other, rules, key) { i == j }
        }
      }
    }
  }

  // An allowed name that nobody else had is kept.
  claim if succeeds {
    every i, one in result.outcomes {
      if rules.fault(one.claimant.kind, one.old_name) is none
          and (every j, other in result.outcomes {
            i == j or rules.key(other.old_name) != rules.key(one.old_name)
          }) {
        one.status is :kept
      }
    }
  }

  // Everyone either keeps their name, or is compensated and told why.
  claim if succeeds {
    every one in result.outcomes {
      if one.status is :kept {
        one.name == one.old_name
      } else {
        one.compensation is some(paid)
          and paid.free_renames == 1
          and paid.credits >= policy.credits_per_loss
          and one.explanation is not none
      }
    }
  }

  hold_until = date.plus_days(policy.hold_days) else fail HoldTooLong {}
  claimants.check_dates(ordered, date)
  ranked = ranking.rank(ordered, date, policy.absent_after_days)
  awards = allocation.allocate(rules, ranked)

  var outcomes = List<Outcome>()
  for rank, award in awards {
    invariant outcomes.size == rank
    invariant every i, one in outcomes { reports(one, ranked[i].claimant, awards[i], policy) }

    outcomes.push(outcome(ranked[rank], award, policy, hold_until))
  }

  proof lists_each_once(
    outcomes.map(one => (one.claimant, one.player, one.old_name)),
    ranked.map(entry => entry.claimant),
    ordered,
    claimant => (claimant.identity(), claimant.player, claimant.name),
  )
  prove every i, one in outcomes {
    if one.status is not :kept and rules.fault(one.claimant.kind, one.old_name) is none {
      awards[i].lost_to is some(keeper)
        and keeper < i
        and rules.key(outcomes[keeper].old_name) == rules.key(one.old_name)
    }
  }

  Settlement { outcomes, conflicts: conflicts(ranked, awards) }
}

fn outcome(entry: Ranked, award: Award, policy: Policy, hold_until: Date) -> Outcome {
  claim reports(result, entry.claimant, award, policy)

  claimant = entry.claimant
  kept = Outcome {
    claimant: claimant.identity(),
    player: claimant.player,
    old_name: claimant.name,
    name: award.name,
    status: :kept,
  }

  loss = award.loss else return kept

  lost = Outcome {
    ..kept,
    status: if loss.is_temporary { :temporary } else { :alternative },
    held: award.held.map(name => Hold { name, until: hold_until }),
    compensation: policy.compensation(entry.strength.days_played),
  }

  Outcome { ..lost, explanation: lost.explain(loss) }
}

fn Policy.compensation(self, days_played: Size) -> Compensation {
  credits = Int(@credits_per_loss) + Int(@credits_per_day_played) * days_played
  Compensation { credits, free_renames: 1 }
}

fn conflicts(ranked: [Ranked], awards: [Award]) -> List<Conflict> {
  var losers = Map<Rank, List<Identity>>()
  for rank, award in awards {
    if award.lost_to is some(keeper) {
      losers.get_or_insert(keeper, []).push(ranked[rank].claimant.identity())
    }
  }

  losers.keys().sorted().map(rank => {
    keeper = ranked[rank].claimant
    Conflict { name: keeper.name, keeper: keeper.identity(), losers: losers[rank] }
  })
}

// A merge is settled in the same way in any order, or else it's refused in every order. That's the
// order of the claimants, their dates, the reserved names, the table's rows and each row's entries.
pub proof fn order_of_input_is_ignored(a: Merge, b: Merge) {
  require a.date == b.date and a.policy == b.policy
  require claimants.are_reordered(a.claimants, b.claimants)
  require is_permutation(a.reserved, b.reserved)
  require is_permutation(
    a.look_alikes.map(row => row.sorted()),
    b.look_alikes.map(row => row.sorted()),
  )

  claim if settle(a) returns _ { settle(b) never fails }
  claim if settle(a) returns first {
    if settle(b) returns second { first == second }
  }

  claimants.order_is_ignored(a.claimants, b.claimants)
  prove identical(a.reserved.sorted(), b.reserved.sorted())
  rows_sort_alike(a.look_alikes.map(row => row.sorted()), b.look_alikes.map(row => row.sorted()))
}

proof fn rows_sort_alike(a: [List<Text>], b: [List<Text>]) {
  require is_permutation(a, b)

  claim identical(a.sorted(), b.sorted())

  first = a.sorted()
  second = b.sorted()
  prove is_permutation(first, second)
  prove first.sorted((x, y) => x < y)
  prove second.sorted((x, y) => x < y)
  prove every i in 1..second.size {
    second[i - 1] < second[i] or identical(second[i - 1], second[i])
  } by {
    rows_are_ordered(second[i - 1], second[i])
  }

  permutation_sorted(first, second, (x, y) => x < y)
}

proof fn rows_are_ordered(a: List<Text>, b: List<Text>) { claim a < b or b < a or identical(a, b) }

// This is generic so that its proof needn't look inside the items, which makes the search slow.
proof fn lists_each_once<T: Exact, U: Exact>(list: [U], reordered: [T], items: [T], f: fn(T) -> U) {
  require identical(list, reordered.map(f)) and is_permutation(reordered, items)

  claim is_permutation(list, items.map(f))
}

// For claims: the outcome's final name, or the one that's held for it, has this key.
fn has_name(one: Outcome, rules: Rulebook, key: Key) -> Bool {
  rules.key(one.name) == key or (one.held is some(hold) and rules.key(hold.name) == key)
}

// The outcome says what the award does.
spec fn reports(one: Outcome, claimant: Claimant, award: Award, policy: Policy) -> Bool {
  one.claimant.kind == claimant.kind
    and one.claimant.world == claimant.world
    and one.claimant.id == claimant.id
    and one.player == claimant.player
    and one.old_name == claimant.name
    and one.name == award.name
    and (one.status is :kept) == (award.loss is none)
    and (one.held is not some(hold) or award.held == hold.name)
    and (one.status is :kept
      or (one.compensation is some(paid)
        and paid.free_renames == 1
        and paid.credits >= policy.credits_per_loss
        and one.explanation is not none))
}
