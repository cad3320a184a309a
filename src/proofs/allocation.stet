// The last step of `allocate`'s proof, which is too slow if it can see the whole loop.
part of allocation

// Turns what the pool knew of each refused alternative into a claimant who stood in the way.
proof fn denials_have_a_cause(
  rules: Rulebook,
  ranked: [Ranked],
  awards: [Award],
  start: Pool,
  end: Pool,
) {
  require awards.size == ranked.size
  require every entry in ranked { old_key(rules, entry) returns _ }
  require every key in start.former {
    any entry in ranked { old_key(rules, entry) == key }
  }

  require every key, keeper in start.holders {
    keeper < ranked.size
      and has_allowed_name(rules, ranked[keeper])
      and old_key(rules, ranked[keeper]) == key
  }

  require every key, holder in end.holders {
    start.holders.get(key) == holder or holder < awards.size and awards[holder].has(rules, key)
  }

  require every i, award in awards {
    every wish: Text {
      if award.was_denied(wish) {
        start.blocks(rules.key(wish), i, old_key(rules, ranked[i]))
          or (end.holders.get(rules.key(wish)) is some(holder) and holder < i)
      }
    }
  }

  claim every i, award in awards {
    every wish: Text {
      if award.was_denied(wish) {
        key = rules.key(wish)
        (any j, owner in ranked { j != i and had_right_to(key, rules, owner, ranked[i]) })
          or (any j in 0..i { awards[j].has(rules, key) })
      }
    }
  }

  // These steps are for the reader: the two ways in which a name is someone else's from the start.
  prove every asker in ranked {
    every key, keeper in start.holders { had_right_to(key, rules, ranked[keeper], asker) }
  }

  prove every i, asker in ranked {
    every key in start.former {
      if key != old_key(rules, asker) {
        any j, owner in ranked { j != i and had_right_to(key, rules, owner, asker) }
      }
    }
  }
}

// Of a pool that's new: the key is someone else's from the start.
spec fn Pool.blocks(self, key: Key, rank: Int, own_key: Key) -> Bool {
  (@holders.get(key) is some(keeper) and keeper != rank) or (@former.has(key) and key != own_key)
}
