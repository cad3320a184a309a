// Tidies the studio's look-alike table, and says why one is refused. The checks are here, but for
// the two that come up as letter_swaps.stet pairs its letters.
import graph
import ./plain_spelling { plain_spelling }
import ./signs { are_signs, is_typed_as_signs }

// `spelling` is what's left of the plain spelling once its characters and signs are swapped.
pub data Entry { typed: Text, plain: Text, spelling: Text }

// Rows can multiply each other's runs, so without a limit a few dozen would use up the memory.
pub const max_spelled_letters = 64

// Entries are given as the studio typed them.
pub type TableProblem =
  | empty_entry
  | unlisted_plain_spelling(entry: Text, plain: Text)
  | tangled(first: Text, second: Text)
  | unusable_signs(entries: List<Text>)
  | spelled_too_long

TableProblem is Shown {
  fn text(self) -> Text {
    match self {
      :empty_entry => "the look-alike table has an entry that's empty or invisible"
      :unlisted_plain_spelling(entry, plain) =>
        "the look-alike table's entry \"{entry}\" has the plain spelling \"{plain}\", so its row "
          + "would apply to that too: remove the entry, or add \"{plain}\" to its row"
      :tangled(first, second) =>
        "the look-alike table can't match \"{first}\" with \"{second}\": each row needs a single "
          + "letter, which may look like only one run of other letters"
      :unusable_signs(entries) => {
        listed = entries.map(entry => "\"{entry}\"").join(", ")
        "the look-alike table's row of accents or vowel signs {listed} can't be applied everywhere: "
          + "list each letter with those signs instead"
      }
      :spelled_too_long =>
        "the look-alike table's rows, applied to one another, spell one letter out as more than "
          + "{max_spelled_letters} letters"
    }
  }
}

// Sorts the entries, and then the rows, by their plain spellings. How they were typed only breaks a
// tie, so it can choose the entry that a refusal names, but not what matches.
pub fn in_standard_order(rows: [List<Text>]) -> List<List<Text>> {
  rows
    .map(row => row.sorted_by(entry => (plain_spelling(entry), entry)))
    .sorted_by(row => (row.map(entry => plain_spelling(entry)), row))
}

// Makes one row of those that share a spelling, directly or through other rows.
pub fn joined(rows: [List<Text>]) -> List<List<Text>> {
  links = rows.flat_map(row => row.flat_map(entry => [(row[0], entry), (entry, row[0])]))
  spellings = Set.of(rows.flat_map(row => row)).keys()
  graph.strongly_connected_components(spellings, links)
}

// Takes the rows as they were typed. No entry may have an empty plain spelling.
//
// A row applies to its entries' plain spellings, so ["B", "ß"] would make Bob match Boss. Where
// that spelling is ASCII, the studio has to show that it means this, by listing it too.
pub fn check_plain_spellings(rows: [List<Text>]) {
  var unlisted = List<Text>()
  for row in joined(rows) {
    listed = Set.of(row.filter(entry => entry.is_ascii()).map(entry => plain_spelling(entry)))
    for entry in row {
      plain = plain_spelling(entry)
      if plain.is_empty() { fail TableProblem.empty_entry }
      if plain.is_ascii() and not listed.has(plain) { unlisted.push(entry) }
    }
  }

  if unlisted.min() is some(entry) {
    fail TableProblem.unlisted_plain_spelling(entry, plain_spelling(entry))
  }
}

// A row's signs have to match after any letter. So they must have one plain spelling, or else stay
// signs and be swapped for one spelling. Left to the swaps of whole letters, they'd match only when
// they're bare, and not in a name.
pub fn check_signs_match(row: [Entry]) {
  own = row.filter(entry => is_typed_as_signs(entry.typed))
  need_no_swap = own.all(entry => entry.plain == own[0].plain)
  are_swapped = own.all(entry => are_signs(entry.plain) and entry.spelling == own[0].spelling)
  if not (need_no_swap or are_swapped) {
    fail TableProblem.unusable_signs(own.map(entry => entry.typed))
  }
}
