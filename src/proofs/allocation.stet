// Proofs about `allocate` that are too slow if they can see its whole loop.
part of allocation

// Turns what the pool knew of each refused alternative into a claimant who stood in the way.
proof fn denials_have_a_cause(
  rules: Rulebook,
  ranked: [Ranked],
  awards: [Award],
  start: Pool,
  end: Pool,
) {
  require awards.size == ranked.size
  require every entry in ranked { old_key(rules, entry) returns _ }
  require every key in start.former {
    any entry in ranked { old_key(rules, entry) == key }
  }

  require every key, keeper in start.holders {
    keeper < ranked.size
      and has_allowed_name(rules, ranked[keeper])
      and old_key(rules, ranked[keeper]) == key
  }

  require every key, holder in end.holders {
    start.holders.get(key) == holder or holder < awards.size and awards[holder].has(rules, key)
  }

  require every i, award in awards {
    every wish: Text {
      if award.was_denied(wish) {
        start.blocks(rules.key(wish), i, old_key(rules, ranked[i]))
          or (end.holders.get(rules.key(wish)) is some(holder) and holder < i)
      }
    }
  }

  claim every i, award in awards {
    every wish: Text {
      if award.was_denied(wish) {
        key = rules.key(wish)
        (any j, owner in ranked { j != i and had_right_to(key, rules, owner, ranked[i]) })
          or (any j in 0..i { awards[j].has(rules, key) })
      }
    }
  }

  // These steps are for the reader: the two ways in which a name is someone else's from the start.
  prove every asker in ranked {
    every key, keeper in start.holders { had_right_to(key, rules, ranked[keeper], asker) }
  }

  // This is the second way: the name was another's, even if it wasn't allowed.
  prove every i, asker in ranked {
    every key in start.former {
      if key != old_key(rules, asker) {
        any j, owner in ranked { j != i and had_right_to(key, rules, owner, asker) }
      }
    }
  }
}

// Of a pool that's new: the key is someone else's from the start.
spec fn Pool.blocks(self, key: Key, rank: Int, own_key: Key) -> Bool {
  (@holders.get(key) is some(keeper) and keeper != rank) or (@former.has(key) and key != own_key)
}

// If the claimant who stood in the way had an allowed name, then they or its keeper still have it.
pub proof fn a_denied_name_is_in_use_or_was_invalid(rules: Rulebook, ranked: [Ranked]) {
  claim if allocate(rules, ranked) returns awards {
    every i, award in awards {
      every wish: Text {
        if award.was_denied(wish) {
          any j in 0..awards.size {
            j != i and awards[j].stands_in_way(rules, ranked[j], rules.key(wish))
          }
        }
      }
    }
  }

  if allocate(rules, ranked) returns awards {
    prove every j, award in awards {
      if award.loss is none { award.has(rules, old_key(rules, ranked[j])) }
    }

    prove every j, award in awards {
      if award.loss is not none and has_allowed_name(rules, ranked[j]) {
        award.lost_to is some(keeper)
          and keeper < j
          and awards[keeper].loss is none
          and old_key(rules, ranked[keeper]) == old_key(rules, ranked[j])
      }
    }
  }
}

fn Award.stands_in_way(self, rules: Rulebook, entry: Ranked, key: Key) -> Bool {
  @has(rules, key) or (old_key(rules, entry) == key and not has_allowed_name(rules, entry))
}
