// What a Registry promises, whatever requests it has been given. Nothing calls these.
//
// As in promises.stet, "match" and "allowed" are taken from the merge's rulebook.
part of registry

// After every request, all names are allowed and no two match.
pub proof fn names_are_allowed_and_apart(registry: Registry) {
  spec rules = registry.rules
  spec names = registry.names()
  claim every entry in names { rules.fault(entry.claimant.kind, entry.name) is none }
  claim every i, one in names {
    every j, other in names {
      if rules.key(one.name) == rules.key(other.name) { i == j }
    }
  }
}

// Nobody has a name like one whose hold still lasts.
pub proof fn nobody_has_a_held_name(registry: Registry) {
  spec rules = registry.rules
  spec names = registry.names()
  claim every one in names {
    every other in names {
      if one.held is some(hold) { rules.key(hold.name) != rules.key(other.name) }
    }
  }
}

// If I return by my hold's last day, not having renamed, I get my held name. Before that, others
// may ask for anything, and I may be refused any number of renames. The last day is the merge's, or
// that of the latest extension that I was granted, however late.
pub fn a_held_name_waits(
  merged: Merge,
  settlement: Settlement,
  mine: Size,
  earlier: [Request],
  my_return: Request,
) -> Bool {
  require mine < settlement.outcomes.size
  require my_return.claimant() == settlement.outcomes[mine].claimant
  require my_return.action.value is :take_held

  // It returns true early where the promise doesn't apply.
  claim if succeeds { result }

  me = my_return.claimant()
  hold = settlement.outcomes[mine].held else return true

  var registry = Registry.new(merged, settlement), last_day = hold.until
  for request in earlier {
    invariant registry.positions.get(me) == mine
    invariant registry.entries[mine].held == Hold { name: hold.name, until: last_day }
    invariant last_day >= hold.until

    answer = registry.answer(request)
    if request.claimant() != me { continue }

    if request.action.value is :extend(extend) {
      if answer.granted { last_day = extend.until }
    } else if answer.granted or request.action.value is :take_held {
      return true
    }
  }

  if my_return.date > hold.until and my_return.date > last_day { return true }
  registry.answer(my_return).granted and registry.find(me)?.name == hold.name
}

// The functions below are the words that the claims use.

// The entry at this position is as the merge left it.
spec fn Registry.starts_with(self, position: Int, outcome: Outcome) -> Bool {
  @positions.get(outcome.claimant) == position
    and @entries.get(position) is some(entry)
    and entry.name == outcome.name
    and entry.held == outcome.held
}

// No other claimant has this key as its name, or in a hold that still lasts.
spec fn Registry.is_clear_of_others(self, key: Key, asker: Position) -> Bool {
  (@tenures.get(key) is not some(tenure) or tenure.owner == asker or tenure.given_up is not none)
    and (@held_for.get(key) is not some(holder)
      or holder == asker
      or @entries[holder].held is not some(hold)
      or @today > hold.until)
}

// It has the same name and free renames, and any hold is of the same name for at least as long.
spec fn Entry.is_no_worse_than(self, before: Entry) -> Bool {
  @name == before.name
    and @temporary == before.temporary
    and @free_renames == before.free_renames
    and if before.held is some(was) {
      @held is some(hold) and hold.name == was.name and hold.until >= was.until
    }
}

spec fn Registry.changed_only(self, position: Position, before: Registry) -> Bool {
  @entries.size == before.entries.size
    and every i, entry in before.entries { i == position or @entries[i] == entry }
}
