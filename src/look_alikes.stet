// Decides which names look alike. Each name is reduced to a key, and two names match if their keys
// are equal.
import graph
import ./character_swaps { CharacterSwaps }
import ./letter_swaps { LetterSwaps }
import ./plain_spelling { plain_spelling }
import ./signs { Signs, are_signs }

// What a name is compared by. It's never shown to anyone.
pub type Key = Text

pub type LookAlikes { characters: CharacterSwaps, signs: Signs, letters: LetterSwaps }

// `spelling` is what's left of an entry once all but whole letters have been swapped.
pub data Entry { typed: Text, spelling: Text }

// Rows can multiply each other's runs, so without a limit a few dozen would use up the memory.
pub const max_spelled_letters = 64

// Entries are given as the studio typed them.
pub type TableProblem =
  | empty_entry
  | unlisted_plain_spelling(entry: Text, plain: Text)
  | tangled(first: Text, second: Text)
  | unusable_signs(entries: List<Text>)
  | spelled_too_long

TableProblem is Shown {
  fn text(self) -> Text {
    match self {
      :empty_entry => "the look-alike table has an entry that's empty or invisible"
      :unlisted_plain_spelling(entry, plain) =>
        "the look-alike table's entry \"{entry}\" has the plain spelling \"{plain}\", so its row "
          + "would apply to that too: remove the entry, or add \"{plain}\" to its row"
      :tangled(first, second) =>
        "the look-alike table can't match \"{first}\" with \"{second}\": each row needs a single "
          + "letter, which may look like only one run of other letters"
      :unusable_signs(entries) => {
        listed = entries.map(entry => "\"{entry}\"").join(", ")
        "the look-alike table's row of accents or vowel signs {listed} can't be applied everywhere: "
          + "list each letter with those signs instead"
      }
      :spelled_too_long =>
        "the look-alike table's rows, applied to one another, spell one letter out as more than "
          + "{max_spelled_letters} letters"
    }
  }
}

// Each row lists spellings that look alike. Rows that share a spelling are joined, and the order of
// the rows and of their entries doesn't matter.
pub fn LookAlikes.new(rows: [List<Text>]) -> LookAlikes {
  ordered = in_standard_order(rows)
  plain_rows = ordered.map(row => row.map(entry => plain_spelling(entry)))
  if plain_rows.any(row => row.any(entry => entry.is_empty())) { fail TableProblem.empty_entry }
  check_plain_spellings(ordered)

  // Rows are joined before their characters are picked out, since what they share may be longer.
  groups = joined(plain_rows)
  characters = CharacterSwaps.new(groups)
  sign_rows = groups.map(row => row.filter(entry => are_signs(entry))).filter(row => row.size > 1)
  signs = Signs.new(sign_rows, characters)
  entries = ordered.map(row => row.map(typed => {
    Entry { typed, spelling: spelling(typed, characters, signs) }
  }))

  for row in entries { check_signs_match(row) }
  LookAlikes { characters, signs, letters: LetterSwaps.new(entries) }
}

pub fn LookAlikes.key(self, name: Str) -> Key {
  @letters.apply(spelling(name, @characters, @signs))
}

// Applies all of the table but its swaps of whole letters.
fn spelling(text: Str, characters: CharacterSwaps, signs: Signs) -> Text {
  signs.apply(characters.apply(signs.in_order(plain_spelling(text))))
}

// Greek's iota subscript is typed as an accent, but folds to the letter iota.
const iota_subscript = "\u{345}"

// The swaps of whole letters would match these entries only when they're bare, and not in a name.
fn check_signs_match(row: [Entry]) {
  own = row.filter(entry => are_signs(plain_spelling(entry.typed.replace(iota_subscript, ""))))
  if own.all(entry => plain_spelling(entry.typed) == plain_spelling(own[0].typed)) { return }
  if own.any(entry => entry.spelling != own[0].spelling or entry.typed.contains(iota_subscript)) {
    fail TableProblem.unusable_signs(own.map(entry => entry.typed))
  }
}

// Sorts the entries, and then the rows, by their plain spellings. How they were typed only breaks a
// tie, so it can choose the entry that a refusal names, but not what matches.
fn in_standard_order(rows: [List<Text>]) -> List<List<Text>> {
  rows
    .map(row => row.sorted_by(entry => (plain_spelling(entry), entry)))
    .sorted_by(row => (row.map(entry => plain_spelling(entry)), row))
}

// A row applies to its entries' plain spellings, so ["B", "ß"] would make Bob match Boss. Where
// that spelling is ASCII, the studio has to show that it means this, by listing it too.
fn check_plain_spellings(rows: [List<Text>]) {
  var unlisted = List<Text>()
  for row in joined(rows) {
    listed = Set.of(row.filter(entry => entry.is_ascii()).map(entry => plain_spelling(entry)))
    unlisted.append(
      row.filter(
        entry => plain_spelling(entry).is_ascii() and not listed.has(plain_spelling(entry))
      )
    )
  }

  if unlisted.min() is some(entry) {
    fail TableProblem.unlisted_plain_spelling(entry, plain_spelling(entry))
  }
}

// Makes one row of those that share a spelling, directly or through other rows.
fn joined(rows: [List<Text>]) -> List<List<Text>> {
  links = rows.flat_map(row => row.flat_map(entry => [(row[0], entry), (entry, row[0])]))
  spellings = Set.of(rows.flat_map(row => row)).keys()
  graph.strongly_connected_components(spellings, links)
}
