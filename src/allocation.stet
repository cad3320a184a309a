// Gives every claimant a name.
//
// First, each name goes to the strongest of those who have it. Then those who lost take turns, the
// strongest first, and each gets their first alternative that's still free. So nobody is displaced
// once they have a name, and listing a popular alternative first costs a player nothing.
import ./claimants { Claimant, Identity }
import ./look_alikes { Key }
import ./ranking { Criterion, Ranked }
import ./rulebook { Fault, Rulebook }
import ./temporary { Generator }

pub data Award {
  name: Text,
  held: Text? = none,  // An alternative that's set aside for an absent player.
  loss: Loss? = none,
  lost_to: Rank? = none,  // Who kept the name, if it was contested.
}

// A player is told all of this, so it must hold nothing about any other claimant.
pub data Loss { cause: Cause, refused: List<Refused>, is_temporary: Bool }

pub type Cause = outranked(Criterion) | not_allowed(Fault)

pub data Refused { alternative: Text, reason: Refusal }
pub type Refusal = taken | not_allowed(Fault)

pub data NoNameLeft { claimant: Identity }

NoNameLeft is Shown {
  fn text(self) -> Text {
    "no temporary name is left for {@claimant}: names are too short"
  }
}

// A position in the ranking, where 0 is the strongest claim.
pub type Rank = Size

type Pool {
  holders: Map<Key, Rank>,  // The names that are kept, given or held.
  former: Set<Key>,         // The names from before the merge, even those that aren't allowed.
  requested: Set<Key>,      // Everyone's alternatives.
}

// Returns an award for each claimant, in the same order.
pub fn allocate(rules: Rulebook, ranked: [Ranked]) -> List<Award> {
  var pool = Pool.new(rules, ranked), generator = Generator.new(rules), awards = List<Award>()
  for rank in 0..ranked.size {
    award = pool.award(rules, ranked, rank, edit generator)
    pool.holders[rules.key(award.name)] = rank
    if award.held is some(held) { pool.holders[rules.key(held)] = rank }
    awards.push(award)
  }

  awards
}

// Starts with each allowed name in the hands of its strongest claimant.
fn Pool.new(rules: Rulebook, ranked: [Ranked]) -> Pool {
  var holders = Map<Key, Rank>(), former = Set<Key>(), requested = Set<Key>()
  for rank, entry in ranked {
    claimant = entry.claimant
    key = rules.key(claimant.name)
    if rules.fault(claimant.kind, claimant.name) is none and not holders.has(key) {
      holders[key] = rank
    }

    former.add(key)
    for alternative in claimant.alternatives { requested.add(rules.key(alternative)) }
  }

  Pool { holders, former, requested }
}

fn Pool.award(
  self,
  rules: Rulebook,
  ranked: [Ranked],
  rank: Rank,
  edit generator: Generator,
) -> Award {
  entry = ranked[rank]
  if rules.fault(entry.claimant.kind, entry.claimant.name) is some(fault) {
    return @replacement(rules, entry, :not_allowed(fault), edit generator)
  }

  keeper = @holders.get(rules.key(entry.claimant.name)) else panic("an allowed name has a holder")
  if keeper == rank { return Award { name: entry.claimant.name } }

  cause = Cause.outranked(ranked[keeper].strength.deciding_criterion(entry.strength))
  Award { ..@replacement(rules, entry, cause, edit generator), lost_to: keeper }
}

fn Pool.replacement(
  self,
  rules: Rulebook,
  entry: Ranked,
  cause: Cause,
  edit generator: Generator,
) -> Award {
  claimant = entry.claimant
  (choice, refused) = @first_free_alternative(rules, claimant)

  // An absent player may never come back, so their choice is only held, and isn't theirs for good.
  if choice is some(name) and entry.strength.standing is not :absent {
    return Award { name, loss: Loss { cause, refused, is_temporary: false } }
  }

  name = generator.make(rules, claimant.kind, claimant.name, key => @is_unwanted(key))
    else fail NoNameLeft { claimant: claimant.identity() }
  Award { name, held: choice, loss: Loss { cause, refused, is_temporary: true } }
}

// Also returns why each alternative before that one was refused.
fn Pool.first_free_alternative(
  self,
  rules: Rulebook,
  claimant: Claimant,
) -> (Text?, List<Refused>) {
  var refused = List<Refused>()
  for alternative in claimant.alternatives {
    reason = @refusal(rules, claimant, alternative) else return (alternative, refused)
    refused.push(Refused { alternative, reason })
  }

  (none, refused)
}

fn Pool.refusal(self, rules: Rulebook, claimant: Claimant, alternative: Str) -> Refusal? {
  if rules.fault(claimant.kind, alternative) is some(fault) { return :not_allowed(fault) }

  // If "B0b" has to go because digits aren't allowed, only its owner may become "Bob".
  key = rules.key(alternative)
  was_someone_elses = @former.has(key) and key != rules.key(claimant.name)
  if @holders.has(key) or was_someone_elses { :taken } else { none }
}

// A temporary name mustn't take an alternative from someone whose turn hasn't come yet.
fn Pool.is_unwanted(self, key: Key) -> Bool {
  not (@holders.has(key) or @former.has(key) or @requested.has(key))
}
