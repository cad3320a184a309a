// What became of one claimant's name, and how that's explained to its player.
import time { Date }
import ./allocation { Cause, Loss, Refusal }
import ./claimants { Identity }
import ./ranking { Criterion }
import ./wording

// An outcome holds nothing about any other claimant, so it can be shown to its player.
pub data Outcome {
  claimant: Identity,
  player: Text,
  old_name: Text,
  name: Text,
  status: Status,
  held: Hold? = none,
  compensation: Compensation? = none,
  explanation: Text? = none,
}

pub type Status = kept | alternative | temporary

// Nobody else may take this name, or one like it, up to and including that day.
pub data Hold { name: Text, until: Date }

pub data Compensation { credits: Int, free_renames: Int }

// Returns a message for the player, with a sentence on each line. It says which rule decided, but
// not who won or by how much.
pub fn Outcome.explain(self, loss: Loss) -> Text {
  proved require (@status is :alternative) != loss.is_temporary
  claim result == wording.letter(self, describe_cause(loss.cause), loss.refused)

  subject = "Your {@claimant.kind.name} {quoted(@old_name)} from {printable(@claimant.world)}"
  var lines: List<Text> = [
    "{subject} couldn't keep its name, because {describe_cause(loss.cause)}.",
  ]
  spec opening = wording.opening_line(self, describe_cause(loss.cause))
  for done, refused in loss.refused {
    invariant lines.size == done + 1 and lines[0] == opening
    invariant every at in 1..lines.size { lines[at] == wording.refusal_line(loss.refused[at - 1]) }

    lines.push("Your alternative {quoted(refused.alternative)} {describe_refusal(refused.reason)}.")
  }

  prove [opening] + loss.refused.map(one => wording.refusal_line(one))
    == lines.map(line => line.bytes)
  lines.push(
    if loss.is_temporary {
      "It has the temporary name {quoted(@name)} until you choose another."
    } else {
      "It's now called {quoted(@name)}, one of your alternatives."
    }
  )
  prove lines[lines.size - 1] == wording.name_line(self)
  if @held is some(hold) {
    lines.push("Since you were away, {quoted(hold.name)} is held for you through {hold.until}.")
  }

  if @compensation is some(paid) {
    renames = paid.free_renames.with_noun("free rename", "free renames")
    lines.push("You receive {paid.credits.with_noun("credit", "credits")} and {renames}.")
  }

  prove wording.lines(self, describe_cause(loss.cause), loss.refused)
    == lines.map(line => line.bytes)
  lines.join("\n")
}

internal fn describe_cause(cause: Cause) -> Text {
  match cause {
    :not_allowed(fault) => "that name {fault.message}"
    :outranked(criterion) => "another with the same name, or one like it, {advantage(criterion)}"
  }
}

table advantage(criterion: Criterion) -> Str {
  :presence    => "had the more recent activity, or its player did"
  :activity    => "had the more recent activity"
  :days_played => "had been played on more days"
  :age         => "was created earlier"
  :tie_break   => "had an equal claim and won the tie-break"
}

internal fn describe_refusal(refusal: Refusal) -> Str {
  match refusal {
    :unavailable => "isn't available, because it or a name like it is in use or set aside"
    :not_allowed(fault) => fault.message
  }
}

internal fn quoted(name: Str) -> Text {
  claim result == wording.quoted(name)

  "\"{printable(name)}\""
}

// A name that wasn't allowed may hold anything, such as a line break or a terminal's commands.
fn printable(text: Str) -> Text {
  claim result == wording.shown(text)

  var shown = ""
  for character in text.chars {
    shown.push_char(if character.is_unsafe_to_print() { '\u{fffd}' } else { character })
  }

  shown
}
