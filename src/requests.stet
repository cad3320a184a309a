// What a player may ask for after the merge.
import format { Flat }
import json { Json }
import time { Date }
import ./claimants { Identity, Label }
import ./rulebook { Kind }

pub type Number = Int where it >= 1, "must be at least 1"

pub data Request {
  number: Number,
  date: Date,
  kind: Kind = :character,
  world: Label,
  id: Label,
  action: Flat<Action>,  // In JSON, its fields are beside the others.
}

// `take_held` is a player's return, and is "return" in JSON. In code that word would read as the
// keyword, so the case is named for what a return does: it takes the held name.
pub type Action = take_held | rename(Rename) | create(Create) | extend(Extend)

// A paid rename needs no free one, and spends none.
pub data Rename { name: Text, paid: Bool = false }

pub data Create { name: Text, player: Label }

// `until` is to be the last day of the claimant's hold.
pub data Extend { until: Date }

pub Request is Json

pub Action is Json {
  tag = :member("action")
  take_held as "return"
}

pub fn Request.claimant(self) -> Identity { Identity { kind: @kind, world: @world, id: @id } }
