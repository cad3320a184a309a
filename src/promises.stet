// What `settle` promises of every merge. None of this runs.
//
// The promises take "match" and "allowed" from the merge's rulebook. `records[i]` is what the
// studio said of the claimant who has `outcomes[i]`, and `j < i` means that j has the stronger
// claim. The first two promises prove that.
part of merge

// Every claimant has exactly one outcome.
pub proof fn everyone_has_one_outcome(merge: Merge) {
  spec records = merge.records()
  claim if settle(merge) returns settlement {
    is_permutation(records, merge.claimants.map(claimant => claimant.with_dates_in_order()))
      and settlement.outcomes.size == records.size
      and every i, one in settlement.outcomes {
        one.claimant == records[i].identity()
          and one.player == records[i].player
          and one.old_name == records[i].name
      }
  }

  claim if settle(merge) returns settlement {
    settlement.outcomes.all_distinct(one => one.claimant)
  }
}

// The outcomes are in the order of README.md's ranking, down to the tie-break.
pub proof fn the_strongest_claim_is_first(merge: Merge) {
  spec records = merge.records()
  claim if settle(merge) returns _ {
    every i in 0..records.size {
      every j in 0..i {
        merge.place(records[j], records) < merge.place(records[i], records)
      }
    }
  }
}

// Every final name is allowed, and so is every held one.
pub proof fn every_name_is_allowed(merge: Merge) {
  spec rules = merge.rulebook()
  claim if settle(merge) returns settlement {
    every one in settlement.outcomes {
      rules.fault(one.claimant.kind, one.name) is none
        and (one.held is not some(hold) or rules.fault(one.claimant.kind, hold.name) is none)
    }
  }
}

// So a name has the length that the studio's policy asks for, and matches none that it reserved.
pub proof fn an_allowed_name_fits_the_studios_rules(merge: Merge, kind: Kind, name: Text) {
  spec format = merge.format(kind)
  claim if merge.rulebook() returns rules {
    if rules.fault(kind, name) returns none {
      format.min_length <= name.char_count() <= format.max_length
        and every reserved in merge.reserved {
          rules.key(unicode.trim(reserved)) != rules.key(name)
        }
    }
  }
}

// And a name is only called too short, too long or reserved if the studio's own rules say so.
pub proof fn a_fault_is_true_of_the_studios_rules(merge: Merge, kind: Kind, name: Text) {
  spec format = merge.format(kind)
  claim if merge.rulebook() returns rules {
    if rules.fault(kind, name) returns some(fault) {
      match fault {
        :too_short => name.char_count() < format.min_length
        :too_long => name.char_count() > format.max_length
        :reserved => any reserved in merge.reserved {
          rules.key(unicode.trim(reserved)) == rules.key(name)
        }
        else => true
      }
    }
  }
}

// Temporary names are padded to min_length, so no merge is settled with one above 255.
pub proof fn no_format_needs_a_huge_name(merge: Merge, kind: Kind) {
  claim if settle(merge) returns _ { merge.format(kind).min_length <= 255 }
}

// No two claimants have names that match, whether they're final or held.
pub proof fn no_two_names_match(merge: Merge) {
  spec rules = merge.rulebook()
  claim if settle(merge) returns settlement {
    every i, one in settlement.outcomes {
      every j, other in settlement.outcomes {
        every key: Key {
          if has_name(one, rules, key) and has_name(other, rules, key) { i == j }
        }
      }
    }
  }
}

// An allowed name that nobody else had is kept.
pub proof fn an_uncontested_name_is_kept(merge: Merge) {
  spec rules = merge.rulebook()
  claim if settle(merge) returns settlement {
    every i, one in settlement.outcomes {
      if had_allowed_name(one, rules)
          and (every j, other in settlement.outcomes {
            i == j or rules.key(other.old_name) != rules.key(one.old_name)
          }) {
        one.status is :kept and one.name == one.old_name
      }
    }
  }
}

// A name is kept just if it's allowed, and no stronger claimant had an allowed one that matches it.
pub proof fn a_name_stays_with_its_strongest_claimant(merge: Merge) {
  spec rules = merge.rulebook()
  claim if settle(merge) returns settlement {
    every i, one in settlement.outcomes {
      if one.status is :kept {
        had_allowed_name(one, rules)
          and every j in 0..i { not is_rival(settlement.outcomes[j], one, rules) }
      }
    }
  }

  claim if settle(merge) returns settlement {
    every i, one in settlement.outcomes {
      if had_allowed_name(one, rules)
          and (every j, other in settlement.outcomes {
            j >= i or not is_rival(other, one, rules)
          }) {
        one.status is :kept
      }
    }
  }
}

// Nobody gets, or has held for them, a name like one that was only someone else's.
pub proof fn nobody_gets_anothers_old_name(merge: Merge) {
  spec rules = merge.rulebook()
  claim if settle(merge) returns settlement {
    every one in settlement.outcomes {
      every other in settlement.outcomes {
        if has_name(one, rules, rules.key(other.old_name)) {
          rules.key(one.old_name) == rules.key(other.old_name)
        }
      }
    }
  }
}

// If I passed over an allowed alternative and someone else ends with it, or one like it, they have
// the stronger claim or it was theirs already.
pub proof fn no_alternative_is_lost_to_a_weaker_claim(merge: Merge) {
  spec rules = merge.rulebook()
  spec records = merge.records()
  claim if settle(merge) returns settlement {
    every i, one in settlement.outcomes {
      every at, wish in records[i].alternatives {
        if was_passed_over(at, records[i], one) and rules.fault(one.claimant.kind, wish) is none {
          every j, other in settlement.outcomes {
            if has_name(other, rules, rules.key(wish)) {
              j < i or rules.key(other.old_name) == rules.key(wish)
            }
          }
        }
      }
    }
  }

  no_free_alternative_is_passed_over(merge)
  no_two_names_match(merge)
  nobody_gets_anothers_old_name(merge)
}

// An allowed alternative is only passed over if someone else had it, or a stronger claimant got it.
pub proof fn no_free_alternative_is_passed_over(merge: Merge) {
  spec rules = merge.rulebook()
  spec records = merge.records()
  claim if settle(merge) returns settlement {
    every i, one in settlement.outcomes {
      every at, wish in records[i].alternatives {
        if was_passed_over(at, records[i], one) and rules.fault(one.claimant.kind, wish) is none {
          key = rules.key(wish)
          (any j, other in settlement.outcomes { j != i and had_right_to(key, other, one, rules) })
            or (any j in 0..i { has_name(settlement.outcomes[j], rules, key) })
        }
      }
    }
  }

  if settle(merge) returns settlement {
    ranked = merge.ranked()
    awards = allocation.allocate(rules, ranked)
    prove every i, one in settlement.outcomes {
      every at, wish in records[i].alternatives {
        if was_passed_over(at, records[i], one) {
          awards[i].loss is some(loss)
            and at < loss.refused.size
            and loss.refused[at].alternative == wish
        }
      }
    }

    prove every i, one in settlement.outcomes {
      every at, wish in records[i].alternatives {
        if was_passed_over(at, records[i], one) and rules.fault(one.claimant.kind, wish) is none {
          awards[i].was_denied(wish)
        }
      }
    }

    outcomes_agree_with_awards(merge)
    prove every i, one in settlement.outcomes {
      every wish: Text {
        if awards[i].was_denied(wish) {
          key = rules.key(wish)
          (any j, owner in ranked {
            j != i and allocation.had_right_to(key, owner, ranked[i], rules)
          }) or (any j in 0..i { has_name(settlement.outcomes[j], rules, key) })
        }
      }
    }

    prove every i, one in settlement.outcomes {
      every key: Key {
        if any j, owner in ranked {
          j != i and allocation.had_right_to(key, owner, ranked[i], rules)
        } {
          any j, other in settlement.outcomes { j != i and had_right_to(key, other, one, rules) }
        }
      }
    }

    // This step makes the proof quicker.
    prove every i, one in settlement.outcomes {
      every wish: Text {
        if awards[i].was_denied(wish) {
          key = rules.key(wish)
          (any j, other in settlement.outcomes { j != i and had_right_to(key, other, one, rules) })
            or (any j in 0..i { has_name(settlement.outcomes[j], rules, key) })
        }
      }
    }
  }
}

// Only my own alternatives are given to me. One is held, for the policy's days, just if I'm absent.
pub proof fn an_alternative_is_held_for_the_absent(merge: Merge) {
  spec records = merge.records()
  claim if settle(merge) returns settlement {
    every i, one in settlement.outcomes {
      if one.status is :alternative {
        records[i].alternatives.has(one.name) and merge.standing(records[i], records) is not :absent
      }
    }
  }

  claim if settle(merge) returns settlement {
    every i, one in settlement.outcomes {
      if one.held is some(hold) {
        one.status is :temporary
          and records[i].alternatives.has(hold.name)
          and merge.standing(records[i], records) is :absent
          and merge.date.plus_days(merge.policy.hold_days) == hold.until
      }
    }
  }
}

// Everyone either keeps their name and gets nothing, or is compensated as the policy says and told
// why.
pub proof fn every_loss_is_compensated(merge: Merge) {
  spec records = merge.records()
  claim if settle(merge) returns settlement {
    every i, one in settlement.outcomes {
      if one.status is :kept {
        one.name == one.old_name and one.compensation is none and one.explanation is none
      } else {
        one.compensation is some(paid)
          and paid.free_renames == 1
          and paid.credits >= merge.policy.credits_per_loss
          and paid.credits
            == merge.policy.credits_per_loss
              + merge.policy.credits_per_day_played * ranking.days_on_record(records[i])
          and one.explanation is not none
      }
    }
  }
}

// An explanation has the words in wording.stet, and no others. Its reason is the name's own fault,
// or else the rule that put the keeper ahead. So that rule is all that it tells of the keeper.
pub proof fn an_explanation_says_just_this(merge: Merge) {
  spec rules = merge.rulebook()
  spec records = merge.records()
  spec awards = merge.awards()
  claim if settle(merge) returns settlement {
    every i, one in settlement.outcomes {
      if one.status is not :kept and rules.fault(one.claimant.kind, one.old_name) is some(fault) {
        awards[i].loss is some(loss)
          and one.explanation is some(text)
          and text == wording.letter(one, "that name " + wording.fault_words(fault), loss.refused)
      }
    }
  }

  claim if settle(merge) returns settlement {
    every i, one in settlement.outcomes {
      if one.status is not :kept and had_allowed_name(one, rules) {
        awards[i].loss is some(loss)
          and one.explanation is some(text)
          and awards[i].lost_to is some(keeper)
          and keeper < i
          and settlement.outcomes[keeper].status is :kept
          and is_rival(settlement.outcomes[keeper], one, rules)
          and text == wording.letter(
            one,
            "another with the same name, or one like it, "
              + merge.deciding_rule(records[keeper], records[i], records),
            loss.refused,
          )
      }
    }
  }
}

// An explanation lists just the alternatives that were passed over. Each is said to have the fault
// that it has, or else to be unavailable.
pub proof fn refused_alternatives_are_listed_truly(merge: Merge) {
  spec rules = merge.rulebook()
  spec records = merge.records()
  spec awards = merge.awards()
  claim if settle(merge) returns settlement {
    every i, one in settlement.outcomes {
      if awards[i].loss is some(loss) {
        every at, refused in loss.refused {
          records[i].alternatives.get(at) == refused.alternative
            and was_passed_over(at, records[i], one)
            and is_true_refusal(refused, one, rules)
        }
      }
    }
  }

  claim if settle(merge) returns settlement {
    every i, one in settlement.outcomes {
      every at in 0..records[i].alternatives.size {
        if was_passed_over(at, records[i], one) {
          awards[i].loss is some(loss) and at < loss.refused.size
        }
      }
    }
  }
}

// What's said of an unavailable alternative is true after the merge: another claimant's final or
// held name is like it, or else it's set aside because it's like one that they weren't allowed.
pub proof fn an_unavailable_alternative_is_in_use_or_set_aside(merge: Merge) {
  spec rules = merge.rulebook()
  spec awards = merge.awards()
  claim if settle(merge) returns settlement {
    every i, award in awards {
      every wish: Text {
        if award.was_denied(wish) {
          any j, other in settlement.outcomes {
            j != i and stands_in_way(other, rules, rules.key(wish))
          }
        }
      }
    }
  }

  if settle(merge) returns _ {
    outcomes_agree_with_awards(merge)
    allocation.a_denied_name_is_in_use_or_was_invalid(rules, merge.ranked())
  }
}

// Whichever stronger claimant keeps my name, the words for the rule that decided are true of us.
// It rests on the last claim of `ranking.rank`, which says that of the criterion behind the words.
pub proof fn the_reason_is_true(merge: Merge) {
  spec records = merge.records()
  claim if settle(merge) returns _ {
    every i, loser in records {
      every j in 0..i {
        wording.is_true(merge.deciding_rule(records[j], loser, records), records[j], loser, records)
      }
    }
  }
}

// A merge is settled in the same way in any order, or else it's refused in every order. That's the
// order of the claimants, their dates, the reserved names, the table's rows and each row's entries.
pub proof fn order_of_input_is_ignored(a: Merge, b: Merge) {
  require a.date == b.date and a.policy == b.policy
  require claimants.are_reordered(a.claimants, b.claimants)
  require is_permutation(a.reserved, b.reserved)
  require is_permutation(
    a.look_alikes.map(row => row.sorted()),
    b.look_alikes.map(row => row.sorted()),
  )

  claim if settle(a) returns _ { settle(b) never fails }
  claim if settle(a) returns first {
    if settle(b) returns second { first == second }
  }

  claimants.order_is_ignored(a.claimants, b.claimants)
  prove identical(a.reserved.sorted(), b.reserved.sorted())
  rows_sort_alike(a.look_alikes.map(row => row.sorted()), b.look_alikes.map(row => row.sorted()))
}

// Carries what allocation.stet proves of the ranking and its awards over to the outcomes.
proof fn outcomes_agree_with_awards(merge: Merge) {
  spec rules = merge.rulebook()
  claim if settle(merge) returns settlement {
    every j, entry in merge.ranked() {
      settlement.outcomes[j].old_name == entry.claimant.name
        and settlement.outcomes[j].claimant.kind == entry.claimant.kind
    }
  }

  claim if settle(merge) returns settlement {
    every j, award in merge.awards() {
      every key: Key {
        award.has_name(rules, key) == has_name(settlement.outcomes[j], rules, key)
      }
    }
  }
}

proof fn rows_sort_alike(a: [List<Text>], b: [List<Text>]) {
  require is_permutation(a, b)

  claim identical(a.sorted(), b.sorted())

  first = a.sorted()
  second = b.sorted()
  prove first.sorted((x, y) => x < y)
  prove second.sorted((x, y) => x < y)
  prove every i in 1..second.size {
    second[i - 1] < second[i] or identical(second[i - 1], second[i])
  } by {
    rows_are_ordered(second[i - 1], second[i])
  }
}

proof fn rows_are_ordered(a: List<Text>, b: List<Text>) { claim a < b or b < a or identical(a, b) }

// The functions below are the words that the promises use.

// The outcome's final name, or the one that's held for it, has this key.
fn has_name(one: Outcome, rules: Rulebook, key: Key) -> Bool {
  rules.key(one.name) == key or (one.held is some(hold) and rules.key(hold.name) == key)
}

fn stands_in_way(other: Outcome, rules: Rulebook, key: Key) -> Bool {
  has_name(other, rules, key)
    or (rules.key(other.old_name) == key and not had_allowed_name(other, rules))
}

spec fn Merge.format(self, kind: Kind) -> Format {
  if kind is :guild { @policy.formats.guild } else { @policy.formats.character }
}

// The ranking that `settle` uses.
fn Merge.ranked(self) -> List<Ranked> {
  spec records = result.map(entry => entry.claimant)
  claim if succeeds { records.all_distinct(record => record.identity()) }
  claim if succeeds {
    every entry in result {
      entry.strength.standing == @standing(entry.claimant, records)
    }
  }

  claim if succeeds {
    every i in 0..records.size {
      every j in 0..i { @place(records[j], records) < @place(records[i], records) }
    }
  }

  listed = claimants.in_standard_order(@claimants)
  spec ordered = listed
  ranked = ranking.rank(listed, @date, @policy.absent_after_days)
  spec all = ranked.map(entry => entry.claimant)
  prove every i in 0..ordered.size {
    every j in 0..i { listing(ordered[j]) < listing(ordered[i]) }
  }

  prove every i in 0..all.size {
    every j in 0..i {
      ranked[j].strength.beats(ranked[i].strength) or listing(all[j]) < listing(all[i])
    }
  }

  ranked
}

// The studio's records, in the order of the outcomes.
fn Merge.records(self) -> List<Claimant> { @ranked().map(entry => entry.claimant) }

// The promises only use these to point to a loser's keeper and refused alternatives.
fn Merge.awards(self) -> List<Award> { allocation.allocate(@rulebook(), @ranked()) }

// The words for the first rule of the ranking that tells the two apart.
spec fn Merge.deciding_rule(self, keeper: Claimant, loser: Claimant, all: [Claimant]) -> Str {
  if @standing(keeper, all) != @standing(loser, all) {
    if @standing(loser, all) is :absent {
      "had the more recent activity, or its player did"
    } else {
      "had the more recent activity"
    }
  } else if ranking.days_on_record(keeper) != ranking.days_on_record(loser) {
    "had been played on more days"
  } else if keeper.created != loser.created {
    "was created earlier"
  } else {
    "had an equal claim and won the tie-break"
  }
}

fn is_true_refusal(refused: Refused, one: Outcome, rules: Rulebook) -> Bool {
  match rules.fault(one.claimant.kind, refused.alternative) {
    some(fault) => refused.reason == :not_allowed(fault)
    none => refused.reason is :unavailable
  }
}

// The lower place is the stronger claim.
spec fn Merge.place(self, record: Claimant, all: [Claimant]) -> (Int, Int, Date, Listing) {
  (Int(@standing(record, all)), -ranking.days_on_record(record), record.created, listing(record))
}

// What breaks a full tie. A character comes before a guild.
type Listing = (Text, Text, Bool)

spec fn listing(record: Claimant) -> Listing { (record.world, record.id, record.kind is :guild) }

spec fn Merge.standing(self, record: Claimant, all: [Claimant]) -> Standing {
  ranking.standing_on_record(record, all, @date, @policy.absent_after_days)
}

fn had_allowed_name(one: Outcome, rules: Rulebook) -> Bool {
  rules.fault(one.claimant.kind, one.old_name) is none
}

fn is_rival(other: Outcome, one: Outcome, rules: Rulebook) -> Bool {
  had_allowed_name(other, rules) and rules.key(other.old_name) == rules.key(one.old_name)
}

// The other's old name has this key. If it and mine were both invalid, neither has the better
// right.
fn had_right_to(key: Key, other: Outcome, one: Outcome, rules: Rulebook) -> Bool {
  rules.key(other.old_name) == key
    and (had_allowed_name(other, rules) or rules.key(one.old_name) != key)
}

// A loser got neither the alternative at this position, nor one that they liked better.
spec fn was_passed_over(at: Int, record: Claimant, one: Outcome) -> Bool {
  one.status is not :kept
    and every position, wish in record.alternatives { position > at or not is_chosen(wish, one) }
}

spec fn is_chosen(wish: Str, one: Outcome) -> Bool {
  (one.status is :alternative and one.name == wish)
    or (one.held is some(hold) and hold.name == wish)
}
