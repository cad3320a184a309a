// Keeps track of names after the merge, and answers requests for them one at a time.
// What it guarantees is in registry_promises.stet.
part registry_promises

import json { Json }
import time { Date }
import ./allocation { Refusal }
import ./claimants { Identity }
import ./look_alikes { Key }
import ./merge { Merge, Settlement }
import ./outcomes { Hold, Outcome, describe_refusal, quoted }
import ./requests { Create, Extend, Number, Rename, Request }
import ./rulebook { Kind, Rulebook }

// Like an outcome, this holds nothing about any other claimant.
pub data Answer { number: Number, player: Text = "", granted: Bool, message: Text }

pub data Entry {
  claimant: Identity,
  player: Text,
  name: Text,
  temporary: Bool = false,
  free_renames: Int = 0,
  held: Hold? = none,
}

pub data Report { answers: List<Answer>, names: List<Entry> }

// The studio knows who asked from the request's number, so its JSON has no `player`. That's only
// for picking out one player's answers, as --player does, and is empty in an answer that's read
// back.
pub Answer is Json { skip player }

pub Report is Json

pub type Registry {
  rules: Rulebook,
  set_aside_days: u32,
  merge_date: Date,
  today: Date,  // The date of the latest request, or else of the merge.
  last_number: Int = 0,
  entries: List<Entry> = [],  // A hold stays after its last day, for a late request.
  positions: Map<Identity, Position> = Map(),
  tenures: Map<Key, Tenure> = Map(),
  held_for: Map<Key, Position> = Map(),  // The merge's holds. The entry says if one still lasts.
  old_keys: List<Key?> = [],             // By position, of the names that went into the merge.
  invalid: Set<Key> = Set(),             // Those of them that weren't allowed.
}
  // Every entry has a place in `old_keys`, where it's `none` if the entry was created after the
  // merge.
  claim @old_keys.size == @entries.size

  claim every claimant, position in @positions {
    position < @entries.size and @entries[position].claimant == claimant
  }

  claim every _, holder in @held_for { holder < @entries.size }

  // Every name is allowed, and is the only one with its key.
  claim every i, entry in @entries {
    @rules.fault(entry.claimant.kind, entry.name) is none
      and @tenures.get(@rules.key(entry.name)) is some(tenure)
      and tenure.owner == i
      and tenure.given_up is none
  }

  // A held name is allowed, has never been its holder's, and isn't in use while the hold lasts.
  // Another may have had it between the hold's last day and a late extension.
  claim every i, entry in @entries {
    if entry.held is some(hold) {
      @rules.fault(entry.claimant.kind, hold.name) is none
        and @held_for.get(@rules.key(hold.name)) == i
        and (@tenures.get(@rules.key(hold.name)) is not some(tenure)
          or (tenure.owner != i and (@today > hold.until or tenure.given_up is not none)))
    }
  }

// An index into `entries`.
type Position = Size

// Who had a name last. Earlier owners don't matter, since it had to be free of them to be granted.
data Tenure { owner: Position, given_up: Date? = none }

// A mistake in the studio's data, as opposed to a request that's refused.
pub data BadRequest { number: Number, mistake: Mistake }

pub type Mistake =
  | repeated_number
  | out_of_order
  | before_merge
  | before_earlier_request
  | unknown_claimant(Identity)
  | claimant_exists(Identity)

BadRequest is Shown {
  fn text(self) -> Text {
    "request {@number} " + match @mistake {
      :repeated_number => "is listed more than once"
      :out_of_order => "comes after one with a higher number"
      :before_merge => "has a date that's before the merge"
      :before_earlier_request => "has a date that's before that of a lower number"
      :unknown_claimant(claimant) => "is for {claimant}, which doesn't exist"
      :claimant_exists(claimant) => "creates {claimant}, which exists already"
    }
  }
}

pub data WrongSettlement { claimant: Identity }

WrongSettlement is Shown {
  fn text(self) -> Text {
    "the outcome for {@claimant} can't have come from this merge"
  }
}

// Starts from what `settle` returned for this merge. A settlement may have been saved and read
// back, so it's refused if a claimant is repeated, or a name isn't allowed or matches another.
pub fn Registry.new(merge: Merge, settlement: Settlement) -> Registry {
  claim if succeeds {
    identical(result.rules, merge.rulebook()) and result.today == merge.date
  }

  claim if succeeds {
    result.entries.size == settlement.outcomes.size
      and every i, one in settlement.outcomes { result.starts_with(i, one) }
  }

  var registry = Registry {
    rules: merge.rulebook(),
    set_aside_days: merge.policy.set_aside_days,
    merge_date: merge.date,
    today: merge.date,
  }

  for done, outcome in settlement.outcomes {
    invariant registry.entries.size == done
    invariant every i in 0..done { registry.starts_with(i, settlement.outcomes[i]) }

    registry.enter(outcome)
  }

  registry
}

fn Registry.enter(edit self, outcome: Outcome) {
  claim if succeeds {
    @entries.size == old @entries.size + 1 and @starts_with(old @entries.size, outcome)
  }

  claim every position, entry in old @entries { @entries.get(position) == entry }
  claim every claimant, position in old @positions { @positions.get(claimant) == position }

  claimant = outcome.claimant
  if @positions.has(claimant) { fail WrongSettlement { claimant } }

  old_key = @rules.key(outcome.old_name)
  if @rules.fault(claimant.kind, outcome.old_name) is not none { @invalid.add(old_key) }

  entry = Entry {
    claimant,
    player: outcome.player,
    name: outcome.name,
    temporary: outcome.status is :temporary,
    free_renames: outcome.compensation?.free_renames else 0,
  }

  position = @add(entry, @unused_key(claimant, outcome.name), old_key)
  if outcome.held is some(hold) {
    @held_for[@unused_key(claimant, hold.name)] = position
    @entries[position].held = hold
  }
}

// Adds a claimant, from the merge or a create. `key` is that of its name, and is passed in since a
// caller may have worked it out already.
fn Registry.add(edit self, take entry: Entry, take key: Key, take old_key: Key?) -> Position {
  proved require entry.held is none and @rules.fault(entry.claimant.kind, entry.name) is none
  proved require key == @rules.key(entry.name) and @is_clear_of_others(key, @entries.size)

  position = @entries.size
  @positions[entry.claimant] = position
  @tenures[key] = Tenure { owner: position }
  @old_keys.push(old_key)
  @entries.push(entry)
  position
}

fn Registry.unused_key(self, claimant: Identity, name: Str) -> Key {
  key = @rules.key(name)
  if @rules.fault(claimant.kind, name) is not none or @tenures.has(key) or @held_for.has(key) {
    fail WrongSettlement { claimant }
  }

  key
}

// Returns every claimant as of the latest request, in the order of the merge's outcomes and then of
// creation.
pub fn Registry.names(self) -> List<Entry> { @entries.map(entry => entry.as_of(@today)) }

// Returns one claimant as of the latest request, or none if it doesn't exist.
pub fn Registry.find(self, claimant: Identity) -> Entry? {
  @entries[try @positions.get(claimant)].as_of(@today)
}

fn Entry.as_of(self, day: Date) -> Entry {
  Entry { ..self, held: if @has_hold_on(day) { @held } else { none } }
}

fn Entry.has_hold_on(self, day: Date) -> Bool { @held is some(hold) and day <= hold.until }

// Decides requests by number. A failure names the lowest number that has a mistake, and leaves the
// requests before that one decided.
pub fn Registry.answer_all(edit self, requests: [Request]) -> List<Answer> {
  ordered = requests.sorted_by(request => request.number)
  var answers = List<Answer>()
  for at, request in ordered {
    // Neither of a pair is looked at, or their order in the list could choose the mistake.
    if ordered.get(at + 1)?.number == request.number {
      fail BadRequest { number: request.number, mistake: :repeated_number }
    }

    answers.push(@answer(request))
  }

  answers
}

// Decides a request, whose number has to be higher than the last. If it fails, nothing changes.
pub fn Registry.answer(edit self, request: Request) -> Answer {
  claim if fails { identical(self, old self) }
  claim fails == ((old self).mistake_in(request) is not none)
  claim identical(@rules, old @rules)

  // Nobody is removed, and only the asker's entry changes. Of refusals, only a return's does so.
  claim every claimant, position in old @positions { @positions.get(claimant) == position }
  claim every position, entry in old @entries {
    if entry.claimant != request.claimant()
        or (succeeds and not result.granted and request.action.value is not :take_held) {
      @entries.get(position) == entry
    }
  }

  // A return by the hold's last day is granted.
  claim if succeeds and request.action.value is :take_held {
    if (old @positions).get(request.claimant()) is some(position)
        and (old @entries)[position].held is some(hold)
        and request.date <= hold.until {
      result.granted and @entries[position].name == hold.name
    }
  }

  // An extension that's granted sets the hold's last day. One for a later day is granted if it's
  // asked for in time.
  claim if succeeds and request.action.value is :extend(extend) {
    if (old @positions).get(request.claimant()) is some(position) {
      match (old @entries)[position].held {
        none => not result.granted
        some(hold) => if result.granted {
          @entries[position].held == Hold { name: hold.name, until: extend.until }
            and extend.until > hold.until
            and extend.until >= request.date
        } else {
          not (request.date <= hold.until and hold.until < extend.until)
        }
      }
    }
  }

  // An extension never shortens a hold, and never changes anyone's current name or free renames.
  claim if request.action.value is :extend(_) {
    @entries.size == old @entries.size
      and every position, entry in old @entries { @entries[position].is_no_worse_than(entry) }
  }

  if @mistake_in(request) is some(mistake) { fail BadRequest { number: request.number, mistake } }
  @last_number = request.number
  @today = request.date

  claimant = request.claimant()
  verdict = match request.action.value {
    :take_held => @take_held(@positions[claimant])
    :rename(rename) => @rename(@positions[claimant], rename)
    :create(create) => @create(claimant, create)
    :extend(extend) => @extend(@positions[claimant], extend)
  }

  Answer {
    number: request.number,
    player: @player_of(request),
    granted: verdict is :granted(_) | :extended(_),
    message: verdict.message(),
  }
}

fn Registry.player_of(self, request: Request) -> Text {
  if request.action.value is :create(create) { return create.player }
  @entries[@positions[request.claimant()]].player
}

fn Registry.mistake_in(self, request: Request) -> Mistake? {
  if request.number == @last_number { return :repeated_number }
  if request.number < @last_number { return :out_of_order }
  if request.date < @merge_date { return :before_merge }
  if request.date < @today { return :before_earlier_request }

  claimant = request.claimant()
  exists = @positions.has(claimant)
  if request.action.value is :create(_) {
    if exists { :claimant_exists(claimant) } else { none }
  } else {
    if exists { none } else { :unknown_claimant(claimant) }
  }
}

type Verdict =
  | granted(Text)
  | extended(Hold)
  | refused(Text, Refusal)
  | no_hold
  | no_free_rename
  | would_not_extend

fn Verdict.message(self) -> Text {
  match self {
    :granted(name) => "{quoted(name)} is now yours."
    :extended(hold) => "{quoted(hold.name)} is held for you through {hold.until}."
    :refused(name, refusal) => "{quoted(name)} {describe_refusal(refusal)}."
    :no_hold => "No name is held for you."
    :no_free_rename => "You have no free rename left."
    :would_not_extend => "That date wouldn't extend your hold."
  }
}

fn Registry.take_held(edit self, position: Position) -> Verdict {
  claim @changed_only(position, old self)
  claim if (old @entries)[position].held is some(hold) and @today <= hold.until {
    result is :granted(_) and @entries[position].name == hold.name
  }

  hold = @entries[position].held.take() else return :no_hold
  if @late_refusal(position, hold) is some(refusal) { return :refused(hold.name, refusal) }

  @change_name(position, hold.name)
  :granted(hold.name)
}

fn Registry.rename(edit self, position: Position, rename: Rename) -> Verdict {
  claim @changed_only(position, old self)
  claim result is :granted(_) or @entries == old @entries

  if not rename.paid and @entries[position].free_renames <= 0 { return :no_free_rename }
  if @refusal(position, @entries[position].claimant.kind, rename.name) is some(refusal) {
    return :refused(rename.name, refusal)
  }

  @change_name(position, rename.name)
  if not rename.paid { @entries[position].free_renames -= 1 }
  :granted(rename.name)
}

fn Registry.create(edit self, claimant: Identity, create: Create) -> Verdict {
  if @refusal(none, claimant.kind, create.name) is some(refusal) {
    return :refused(create.name, refusal)
  }

  entry = Entry { claimant, player: create.player, name: create.name }
  _ = @add(entry, @rules.key(create.name), old_key: none)
  :granted(create.name)
}

fn Registry.extend(edit self, position: Position, extend: Extend) -> Verdict {
  hold = @entries[position].held else return :no_hold
  if extend.until < @today or extend.until <= hold.until { return :would_not_extend }
  if @late_refusal(position, hold) is some(refusal) { return :refused(hold.name, refusal) }

  extended = Hold { ..hold, until: extend.until }
  @entries[position].held = extended
  :extended(extended)
}

fn Registry.change_name(edit self, position: Position, name: Str) {
  proved require position < @entries.size
  proved require @rules.fault(@entries[position].claimant.kind, name) is none
  proved require @is_clear_of_others(@rules.key(name), position)

  // The old name goes first, since the new one may match it.
  @tenures[@rules.key(@entries[position].name)] = Tenure { owner: position, given_up: @today }
  @tenures[@rules.key(name)] = Tenure { owner: position }

  edit entry = @entries[position]
  entry.name = name
  entry.temporary = false
  entry.held = none
}

// Nobody else can get a name while its hold lasts, but after the last day it may be gone.
fn Registry.late_refusal(self, holder: Position, hold: Hold) -> Refusal? {
  if @today <= hold.until { return none }
  @refusal(holder, @entries[holder].claimant.kind, hold.name)
}

// `asker` is none for a claimant that has yet to be created, and so has no name of its own.
fn Registry.refusal(self, asker: Position?, kind: Kind, name: Str) -> Refusal? {
  if @rules.fault(kind, name) is some(fault) { return :not_allowed(fault) }
  if @is_free(@rules.key(name), asker) { none } else { :unavailable }
}

fn Registry.is_free(self, key: Key, asker: Position?) -> Bool {
  if @tenures.get(key) is some(tenure) and tenure.owner != asker and @still_counts(tenure) {
    return false
  }

  if @held_for.get(key) is some(holder) and holder != asker {
    if @entries[holder].has_hold_on(@today) { return false }
  }

  not @invalid.has(key) or (asker is some(position) and @old_keys[position] == key)
}

// Days are counted, and not added to a date, since the last one may be after the year 9999.
fn Registry.still_counts(self, tenure: Tenure) -> Bool {
  given_up = tenure.given_up else return true
  @today.day_number() - given_up.day_number() <= @set_aside_days
}
