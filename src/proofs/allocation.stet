// The words that allocation.stet's claims use, and then its lemmas. None of this runs.
//
// promises.stet says the same things of outcomes, and a word means the same in both. Those that
// need `Rulebook.key` aren't spec functions, because a claim only supposes that it returns when
// it's reached through ordinary code.
part of allocation

// The names are allowed, and the old one is only lost if it's not allowed, or to a stronger
// claimant. The cause is the name's own fault, or what put that claimant ahead.
fn Award.is_sound(self, rules: Rulebook, ranked: [Ranked], rank: Rank) -> Bool {
  entry = ranked[rank]
  if not @is_allowed(rules, entry.claimant.kind) { return false }
  loss = @loss else return @name == entry.claimant.name and @held is none
  keeper = @lost_to
    else return loss.cause is :not_allowed(fault)
      and rules.fault(entry.claimant.kind, entry.claimant.name) == fault

  keeper < rank
    and had_allowed_name(entry, rules)
    and is_rival(ranked[keeper], entry, rules)
    and loss.cause is :outranked(criterion)
    and criterion == ranked[keeper].strength.deciding_criterion(entry.strength)
}

// The alternatives are refused in order, until one is given. It's only held if the player is
// absent.
spec fn Award.follows_wishes(self, entry: Ranked) -> Bool {
  loss = @loss else return true
  wishes = entry.claimant.alternatives
  choice = wishes.get(loss.refused.size)
  is_given = choice is not none and entry.strength.standing is not :absent

  loss.refused.size <= wishes.size
    and loss.is_temporary == not is_given
    and (if is_given { choice == @name and @held is none } else { choice == @held })
    and every at in 0..loss.refused.size {
      loss.refused[at].alternative == wishes[at] and choice != wishes[at]
    }
}

// An alternative is refused for its own fault, if it has one.
fn Award.refuses_truly(self, rules: Rulebook, kind: Kind) -> Bool {
  loss = @loss else return true
  every at in 0..loss.refused.size {
    match loss.refused[at].reason {
      :not_allowed(fault) => rules.fault(kind, loss.refused[at].alternative) == fault
      :unavailable => rules.fault(kind, loss.refused[at].alternative) is none
    }
  }
}

// Working out the keys of its names does return.
spec fn Award.has_keys(self, rules: Rulebook) -> Bool {
  rules.key(@name) returns _ and (@held is not some(held) or rules.key(held) returns _)
}

// This alternative was refused as unavailable.
internal spec fn Award.was_denied(self, wish: Str) -> Bool {
  @loss is some(loss)
    and any one in loss.refused { one.reason is :unavailable and one.alternative == wish }
}

// The owner's old name has this key. If both it and the asker's were invalid, neither has the
// right.
internal fn had_right_to(key: Key, owner: Ranked, asker: Ranked, rules: Rulebook) -> Bool {
  old_key(owner, rules) == key and (had_allowed_name(owner, rules) or old_key(asker, rules) != key)
}

fn is_rival(rival: Ranked, entry: Ranked, rules: Rulebook) -> Bool {
  had_allowed_name(rival, rules) and old_key(rival, rules) == old_key(entry, rules)
}

fn old_key(entry: Ranked, rules: Rulebook) -> Key { rules.key(entry.claimant.name) }

fn had_allowed_name(entry: Ranked, rules: Rulebook) -> Bool {
  rules.fault(entry.claimant.kind, entry.claimant.name) is none
}

internal fn Award.has_name(self, rules: Rulebook, key: Key) -> Bool {
  rules.key(@name) == key or (@held is some(held) and rules.key(held) == key)
}

fn Award.is_allowed(self, rules: Rulebook, kind: Kind) -> Bool {
  rules.fault(kind, @name) is none
    and (@held is not some(held)
      or (rules.fault(kind, held) is none and rules.key(held) != rules.key(@name)))
}

fn Award.stands_in_way(self, rules: Rulebook, entry: Ranked, key: Key) -> Bool {
  @has_name(rules, key) or (old_key(entry, rules) == key and not had_allowed_name(entry, rules))
}

// Of a pool that's new: the key is someone else's from the start.
spec fn Pool.blocks(self, key: Key, rank: Int, own_key: Key) -> Bool {
  (@holders.get(key) is some(keeper) and keeper != rank) or (@former.has(key) and key != own_key)
}

// The lemmas below are too slow to prove where they can see the whole of `allocate`'s loop.

// Turns what the pool knew of each refused alternative into a claimant who stood in the way.
proof fn denials_have_a_cause(
  rules: Rulebook,
  ranked: [Ranked],
  awards: [Award],
  start: Pool,
  end: Pool,
) {
  require awards.size == ranked.size
  require every entry in ranked { old_key(entry, rules) returns _ }
  require every key in start.former {
    any entry in ranked { old_key(entry, rules) == key }
  }

  require every key, keeper in start.holders {
    keeper < ranked.size
      and had_allowed_name(ranked[keeper], rules)
      and old_key(ranked[keeper], rules) == key
  }

  require every key, holder in end.holders {
    start.holders.get(key) == holder or holder < awards.size and awards[holder].has_name(rules, key)
  }

  require every i, award in awards {
    every wish: Text {
      if award.was_denied(wish) {
        start.blocks(rules.key(wish), i, old_key(ranked[i], rules))
          or (end.holders.get(rules.key(wish)) is some(holder) and holder < i)
      }
    }
  }

  claim every i, award in awards {
    every wish: Text {
      if award.was_denied(wish) {
        key = rules.key(wish)
        (any j, owner in ranked { j != i and had_right_to(key, owner, ranked[i], rules) })
          or (any j in 0..i { awards[j].has_name(rules, key) })
      }
    }
  }

  // These steps are for the reader: the two ways in which a name is someone else's from the start.
  prove every asker in ranked {
    every key, keeper in start.holders { had_right_to(key, ranked[keeper], asker, rules) }
  }

  // This is the second way: the name was another's, even if it wasn't allowed.
  prove every i, asker in ranked {
    every key in start.former {
      if key != old_key(asker, rules) {
        any j, owner in ranked { j != i and had_right_to(key, owner, asker, rules) }
      }
    }
  }
}

// If the claimant who stood in the way had an allowed name, then they or its keeper still have it.
pub proof fn a_denied_name_is_in_use_or_was_invalid(rules: Rulebook, ranked: [Ranked]) {
  claim if allocate(rules, ranked) returns awards {
    every i, award in awards {
      every wish: Text {
        if award.was_denied(wish) {
          any j in 0..awards.size {
            j != i and awards[j].stands_in_way(rules, ranked[j], rules.key(wish))
          }
        }
      }
    }
  }

  if allocate(rules, ranked) returns awards {
    prove every j, award in awards {
      if award.loss is none { award.has_name(rules, old_key(ranked[j], rules)) }
    }

    prove every j, award in awards {
      if award.loss is not none and had_allowed_name(ranked[j], rules) {
        award.lost_to is some(keeper)
          and keeper < j
          and awards[keeper].loss is none
          and old_key(ranked[keeper], rules) == old_key(ranked[j], rules)
      }
    }
  }
}
