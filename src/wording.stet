// Every word that an explanation may have, for claims to compare it with. None of this runs, and it
// mustn't call the code in outcomes.stet that it checks.
import time
import ./allocation { Refused }
import ./claimants { Claimant }
import ./outcomes { Outcome }
import ./ranking { days_on_record }
import ./rulebook { Fault }

// Besides the reason, this is given nothing but the loser's own outcome and alternatives.
pub spec fn letter(one: Outcome, reason: [u8], refused: [Refused]) -> [u8] {
  lines(one, reason, refused).join("\n")
}

pub spec fn lines(one: Outcome, reason: [u8], refused: [Refused]) -> [[u8]] {
  [opening_line(one, reason)]
    + refused.map(each => refusal_line(each))
    + [name_line(one)]
    + hold_lines(one)
    + payment_lines(one)
}

pub spec fn opening_line(one: Outcome, reason: [u8]) -> [u8] {
  kind = if one.claimant.kind is :guild { "guild" } else { "character" }
  subject = "Your {kind} " + quoted(one.old_name) + " from " + shown(one.claimant.world)
  subject + " couldn't keep its name, because " + reason + "."
}

pub spec fn refusal_line(refused: Refused) -> [u8] {
  words = match refused.reason {
    :unavailable => "isn't available, because it or a name like it is in use or set aside"
    :not_allowed(fault) => fault_words(fault)
  }

  "Your alternative " + quoted(refused.alternative) + " " + words + "."
}

pub spec fn fault_words(fault: Fault) -> Str {
  match fault {
    :too_short => "is too short"
    :too_long => "is too long"
    :bad_character => "has a character that names can't have"
    :bad_spacing => "has a space at one end, or two in a row"
    :no_letters => "has no letter or digit"
    :reserved => "is reserved, or looks like a reserved name"
  }
}

pub spec fn name_line(one: Outcome) -> [u8] {
  if one.status is :alternative {
    "It's now called " + quoted(one.name) + ", one of your alternatives."
  } else {
    "It has the temporary name " + quoted(one.name) + " until you choose another."
  }
}

spec fn hold_lines(one: Outcome) -> [[u8]] {
  hold = one.held else return []
  [
    "Since you were away, "
      + quoted(hold.name)
      + " is held for you through "
      + time.date_text(hold.until)
      + ".",
  ]
}

spec fn payment_lines(one: Outcome) -> [[u8]] {
  paid = one.compensation else return []
  [
    "You receive "
      + counted(paid.credits, "credit")
      + " and "
      + counted(paid.free_renames, "free rename")
      + ".",
  ]
}

spec fn counted(count: Int, noun: Str) -> [u8] {
  decimal_with_commas(count) + " " + noun + if count == 1 { "" } else { "s" }
}

pub spec fn quoted(name: Str) -> [u8] { "\"" + shown(name) + "\"" }

// Characters that could break a line or command a terminal are replaced.
pub spec fn shown(text: Str) -> [u8] {
  text.char_list()
    .flat_map(character => if character.is_unsafe_to_print() { "\u{fffd}" } else { "{character}" })
}

// What a player who reads these words would expect to find in the records. Any others count as
// false.
pub spec fn is_true(words: Str, keeper: Claimant, loser: Claimant, all: [Claimant]) -> Bool {
  match words {
    "had the more recent activity" => keeper.last_seen() > loser.last_seen()
    "had the more recent activity, or its player did" => keeper.last_seen() > loser.last_seen()
      or any other in all {
        other.kind is :character
          and other.player == keeper.player
          and other.last_seen() > loser.last_seen()
      }
    "had been played on more days" => days_on_record(keeper) > days_on_record(loser)
    "was created earlier" => keeper.created < loser.created
    "had an equal claim and won the tie-break" =>
      days_on_record(keeper) == days_on_record(loser) and keeper.created == loser.created
    else => false
  }
}
