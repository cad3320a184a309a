// Short ways to describe claimants and characters in tests.
import time { Date }
import unicode
import ./claimants { Claimant }

pub fn merge_date() -> Date { Date.of(2027, 1, 8) else panic("that's a date") }

pub fn days_ago(days: Int) -> Date { merge_date().plus_days(-days) else panic("that's a date") }

// A character whose player has the same id. `played` and `age` count days before the merge.
pub fn character(
  id: Str,
  name: Str = "Arthas",
  played: [Int] = [0],
  alternatives: [Text] = [],
  age: Int = 1000,
) -> Claimant {
  Claimant {
    world: "north",
    id,
    player: id,
    name,
    created: days_ago(age),
    played: played.map(days => days_ago(days)),
    alternatives,
  }
}

// As many different letters as a table needs, starting with 一.
pub fn ideograph(number: Int) -> Text {
  "{Char.of(u32(0x4e00 + number)) else panic("that's an ideograph")}"
}

// This leaves out only the planes of rare ideographs, tags and private use.
pub fn all_characters() -> List<Char> {
  var all = List<Char>()
  for code in 0..0x2_0000 {
    if Char.of(u32(code)) is some(character) { all.push(character) }
  }

  all
}

// What can be put in a name without making it read as another: what's invisible, and the stroke.
// This mustn't call `never_counts`, which it helps to check.
pub fn is_padding(character: Char) -> Bool {
  unicode.is_default_ignorable(character)
    or character is '\u{640}' | '\u{13441}' | '\u{13442}' | '\u{16fe4}'
}

// An accent or a vowel sign. This mustn't call `is_mark`, which it helps to check.
pub fn is_sign(character: Char) -> Bool { unicode.category(character).label.starts_with("M") }

// Returns every text of up to `size` of these parts, including the empty one.
pub fn texts_of(parts: [Text], size: Int) -> List<Text> {
  var texts: List<Text> = [""]
  for _ in 0..size {
    texts = [""] + texts.flat_map(text => parts.map(part => part + text))
  }

  texts
}
