// Gives every claimant a name.
//
// First, each name goes to the strongest of those who have it. Then those who lost take turns, the
// strongest first, and each gets their first alternative that's still free. So nobody is displaced
// once they have a name, and listing a popular alternative first costs a player nothing.
//
// The words that the claims use are in proofs/allocation.stet.
part proofs/allocation

import ./claimants { Claimant, Identity }
import ./look_alikes { Key }
import ./ranking { Criterion, Ranked }
import ./rulebook { Fault, Kind, Rulebook }
import ./temporary { Generator }

pub data Award {
  name: Text,
  held: Text? = none,  // An alternative that's set aside for an absent player.
  loss: Loss? = none,
  lost_to: Rank? = none,  // Who kept the name, if it was contested.
}

// A player is told all of this, so it must hold nothing about any other claimant.
pub data Loss { cause: Cause, refused: List<Refused>, is_temporary: Bool }

pub type Cause = outranked(Criterion) | not_allowed(Fault)

pub data Refused { alternative: Text, reason: Refusal }

// `unavailable` doesn't tell a name that's in use from one that's held, or was someone's invalid
// name, since the player mustn't learn which.
pub type Refusal = unavailable | not_allowed(Fault)

pub data NoNameLeft { claimant: Identity }

NoNameLeft is Shown {
  fn text(self) -> Text {
    "no temporary name is left for {@claimant}: names are too short"
  }
}

// A position in the ranking, where 0 is the strongest claim.
pub type Rank = Size

type Pool {
  holders: Map<Key, Rank>,  // The names that are kept, given or held.
  former: Set<Key>,         // The names from before the merge, even those that aren't allowed.
  requested: Set<Key>,      // Everyone's alternatives.
}

// Returns an award for each claimant, in the same order.
pub fn allocate(rules: Rulebook, ranked: [Ranked]) -> List<Award> {
  claim if succeeds { result.size == ranked.size }
  claim if succeeds {
    every i, award in result { award.is_sound(rules, ranked, i) }
  }

  // No two claimants have names that match.
  claim if succeeds {
    every i, award in result {
      every j, other in result {
        every key: Key {
          if award.has_name(rules, key) and other.has_name(rules, key) { i == j }
        }
      }
    }
  }

  // Nobody gets a name like one that was only someone else's.
  claim if succeeds {
    every i, award in result {
      every j in 0..ranked.size {
        if award.has_name(rules, old_key(ranked[j], rules)) {
          old_key(ranked[j], rules) == old_key(ranked[i], rules)
        }
      }
    }
  }

  // Nobody keeps a name if they have a stronger rival for it.
  claim if succeeds {
    every i, award in result {
      if award.loss is none {
        every j in 0..i { not is_rival(ranked[j], ranked[i], rules) }
      }
    }
  }

  // Whoever a name is lost to does keep it.
  claim if succeeds {
    every award in result {
      award.lost_to is not some(keeper) or (keeper < result.size and result[keeper].loss is none)
    }
  }

  // Each loser gets their first alternative that isn't refused, and one is only unavailable if
  // someone stands in the way.
  claim if succeeds {
    every i, award in result {
      award.follows_wishes(ranked[i]) and award.refuses_truly(rules, ranked[i].claimant.kind)
    }
  }

  claim if succeeds {
    every i, award in result {
      every wish: Text {
        if award.was_denied(wish) {
          key = rules.key(wish)
          (any j, owner in ranked { j != i and had_right_to(key, owner, ranked[i], rules) })
            or (any j in 0..i { result[j].has_name(rules, key) })
        }
      }
    }
  }

  // A claim says nothing of a call that doesn't return, so callers need this to use the one above.
  claim if succeeds {
    every entry in ranked {
      old_key(entry, rules) returns _ and had_allowed_name(entry, rules) returns _
    }
  }

  claim if succeeds {
    every award in result { award.has_keys(rules) }
  }

  var pool = Pool.new(rules, ranked), generator = Generator.new(rules), awards = List<Award>()
  spec start = pool
  for rank in 0..ranked.size {
    invariant awards.size == rank
    invariant every key, keeper in start.holders { pool.holders.get(key) == keeper }
    invariant every i, award in awards { award.is_sound(rules, ranked, i) }
    invariant every i, award in awards {
      every key: Key {
        if award.has_name(rules, key) { pool.holders.get(key) == i }
      }
    }

    invariant every i, award in awards {
      every j in 0..ranked.size {
        if award.has_name(rules, old_key(ranked[j], rules)) {
          old_key(ranked[j], rules) == old_key(ranked[i], rules)
        }
      }
    }

    invariant every i, award in awards {
      if award.loss is none {
        every j in 0..i { not is_rival(ranked[j], ranked[i], rules) }
      }
    }

    invariant every award in awards {
      award.lost_to is not some(keeper) or (keeper < rank and awards[keeper].loss is none)
    }

    invariant every _, keeper in start.holders { keeper >= rank or awards[keeper].loss is none }
    invariant every award in awards { award.has_keys(rules) }
    invariant every i, award in awards {
      award.follows_wishes(ranked[i]) and award.refuses_truly(rules, ranked[i].claimant.kind)
    }

    invariant every key, holder in pool.holders {
      start.holders.get(key) == holder or holder < rank and awards[holder].has_name(rules, key)
    }

    invariant every i, award in awards {
      every wish: Text {
        if award.was_denied(wish) {
          start.blocks(rules.key(wish), i, old_key(ranked[i], rules))
            or (pool.holders.get(rules.key(wish)) is some(holder) and holder < i)
        }
      }
    }

    award = pool.award(rules, ranked, rank, edit generator)
    prove if had_allowed_name(ranked[rank], rules) {
      start.holders.get(old_key(ranked[rank], rules)) is some(keeper)
        and keeper <= rank
        and is_rival(ranked[keeper], ranked[rank], rules)
        and (keeper == rank) == (award.loss is none)
    }

    prove award.is_sound(rules, ranked, rank)
    prove every j in 0..ranked.size { pool.former.has(old_key(ranked[j], rules)) }

    // No earlier award has these keys, so writing them takes nothing from anyone.
    prove every key: Key {
      if award.has_name(rules, key) { pool.holders.get(key) is not some(holder) or holder == rank }
    }

    pool.holders[rules.key(award.name)] = rank
    if award.held is some(held) { pool.holders[rules.key(held)] = rank }

    // This step makes the proof quicker.
    prove every key: Key {
      if award.has_name(rules, key) { pool.holders.get(key) == rank }
    }

    awards.push(award)
  }

  proof denials_have_a_cause(rules, ranked, awards, start, pool)
  awards
}

// Starts with each allowed name in the hands of its strongest claimant.
fn Pool.new(rules: Rulebook, ranked: [Ranked]) -> Pool {
  claim every entry in ranked { result.former.has(old_key(entry, rules)) }
  claim every entry in ranked {
    old_key(entry, rules) returns _ and had_allowed_name(entry, rules) returns _
  }

  claim every key in result.former {
    any entry in ranked { old_key(entry, rules) == key }
  }

  claim every entry in ranked {
    every alternative in entry.claimant.alternatives {
      result.requested.has(rules.key(alternative))
    }
  }

  claim every rank, entry in ranked {
    if had_allowed_name(entry, rules) {
      result.holders.get(old_key(entry, rules)) is some(keeper) and keeper <= rank
    }
  }

  claim every key, keeper in result.holders {
    keeper < ranked.size
      and had_allowed_name(ranked[keeper], rules)
      and old_key(ranked[keeper], rules) == key
  }

  var holders = Map<Key, Rank>(), former = Set<Key>(), requested = Set<Key>()
  for rank, entry in ranked {
    invariant every i in 0..rank { former.has(old_key(ranked[i], rules)) }
    invariant every i in 0..rank {
      old_key(ranked[i], rules) returns _ and had_allowed_name(ranked[i], rules) returns _
    }

    invariant every key in former {
      any i in 0..rank { old_key(ranked[i], rules) == key }
    }

    invariant every i in 0..rank {
      every alternative in ranked[i].claimant.alternatives { requested.has(rules.key(alternative)) }
    }

    invariant every i in 0..rank {
      if had_allowed_name(ranked[i], rules) {
        holders.get(old_key(ranked[i], rules)) is some(keeper) and keeper <= i
      }
    }

    invariant every key, keeper in holders {
      keeper < rank
        and had_allowed_name(ranked[keeper], rules)
        and old_key(ranked[keeper], rules) == key
    }

    claimant = entry.claimant
    key = rules.key(claimant.name)
    if rules.fault(claimant.kind, claimant.name) is none and not holders.has(key) {
      holders[key] = rank
    }

    former.add(key)
    spec before = requested
    for at, alternative in claimant.alternatives {
      invariant every known in before { requested.has(known) }
      invariant every i in 0..at { requested.has(rules.key(claimant.alternatives[i])) }

      requested.add(rules.key(alternative))
    }
  }

  Pool { holders, former, requested }
}

fn Pool.award(
  self,
  rules: Rulebook,
  ranked: [Ranked],
  rank: Rank,
  edit generator: Generator,
) -> Award {
  proved require rank < ranked.size
  proved require every alternative in ranked[rank].claimant.alternatives {
    @requested.has(rules.key(alternative))
  }

  entry = ranked[rank]
  if rules.fault(entry.claimant.kind, entry.claimant.name) is some(fault) {
    return @replacement(rules, entry, :not_allowed(fault), edit generator)
  }

  keeper = @holders.get(rules.key(entry.claimant.name)) else panic("an allowed name has a holder")
  if keeper == rank { return Award { name: entry.claimant.name } }

  cause = Cause.outranked(ranked[keeper].strength.deciding_criterion(entry.strength))
  Award { ..@replacement(rules, entry, cause, edit generator), lost_to: keeper }
}

fn Pool.replacement(
  self,
  rules: Rulebook,
  entry: Ranked,
  cause: Cause,
  edit generator: Generator,
) -> Award {
  proved require every alternative in entry.claimant.alternatives {
    @requested.has(rules.key(alternative))
  }

  claim if succeeds {
    result.loss?.cause == cause
      and result.lost_to is none
      and result.is_allowed(rules, entry.claimant.kind)
  }

  claim if succeeds {
    every key: Key {
      if result.has_name(rules, key) {
        not @holders.has(key) and (not @former.has(key) or key == old_key(entry, rules))
      }
    }
  }

  claim if succeeds {
    result.follows_wishes(entry) and result.refuses_truly(rules, entry.claimant.kind)
  }

  claim if succeeds {
    every wish: Text {
      if result.was_denied(wish) {
        @holders.has(rules.key(wish))
          or (@former.has(rules.key(wish)) and rules.key(wish) != old_key(entry, rules))
      }
    }
  }

  claimant = entry.claimant
  (choice, refused) = @first_free_alternative(rules, claimant)

  // An absent player may never come back, so their choice is only held, and isn't theirs for good.
  if choice is some(name) and entry.strength.standing is not :absent {
    return Award { name, loss: Loss { cause, refused, is_temporary: false } }
  }

  name = generator.make(rules, claimant.kind, claimant.name, key => @is_unwanted(key))
    else fail NoNameLeft { claimant: claimant.identity() }
  Award { name, held: choice, loss: Loss { cause, refused, is_temporary: true } }
}

// Also returns why each alternative before that one was refused.
fn Pool.first_free_alternative(
  self,
  rules: Rulebook,
  claimant: Claimant,
) -> (Text?, List<Refused>) {
  claim if result.0 is some(name) {
    claimant.alternatives.has(name) and @refusal(rules, claimant, name) is none
  }

  claim result.1.size <= claimant.alternatives.size
  claim result.0 == claimant.alternatives.get(result.1.size)
  claim every at, one in result.1 {
    one.alternative == claimant.alternatives[at]
      and @refusal(rules, claimant, one.alternative) == one.reason
  }

  var refused = List<Refused>()
  for done, alternative in claimant.alternatives {
    invariant refused.size == done
    invariant every at, one in refused {
      one.alternative == claimant.alternatives[at]
        and @refusal(rules, claimant, one.alternative) == one.reason
    }

    reason = @refusal(rules, claimant, alternative) else return (alternative, refused)
    refused.push(Refused { alternative, reason })
  }

  (none, refused)
}

fn Pool.refusal(self, rules: Rulebook, claimant: Claimant, alternative: Str) -> Refusal? {
  if rules.fault(claimant.kind, alternative) is some(fault) { return :not_allowed(fault) }

  // If "B0b" has to go because digits aren't allowed, only its owner may become "Bob".
  key = rules.key(alternative)
  was_someone_elses = @former.has(key) and key != rules.key(claimant.name)
  if @holders.has(key) or was_someone_elses { :unavailable } else { none }
}

// A temporary name mustn't take an alternative from someone whose turn hasn't come yet.
fn Pool.is_unwanted(self, key: Key) -> Bool {
  not (@holders.has(key) or @former.has(key) or @requested.has(key))
}
