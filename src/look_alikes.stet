// Decides which names look alike. Each name is reduced to a key, and two names match if their keys
// are equal. A key is made in four steps, each of which has a module:
//
// 1. plain_spelling removes the differences that never count, such as case.
// 2. character_swaps applies the table's pairs of single characters, such as o and 0.
// 3. signs applies its rows of accents and vowel signs, after any letter.
// 4. letter_swaps applies the rest, which are of whole letters, such as m and "rn".
//
// Each step is built from the table as the steps before it spell it, so rows apply to one another.
import ./character_swaps { CharacterSwaps }
import ./letter_swaps { LetterSwaps }
import ./look_alike_table {
  Entry, check_plain_spellings, check_signs_match, in_standard_order, joined,
}
import ./plain_spelling { plain_spelling }
import ./signs { Signs }

// What a name is compared by. It's never shown to anyone.
pub type Key = Text

pub type LookAlikes { characters: CharacterSwaps, signs: Signs, letters: LetterSwaps }

// What `LookAlikes.new` fails with.
pub type TableProblem = look_alike_table.TableProblem

// Each row lists spellings that look alike. Rows that share a spelling are joined, and the order of
// the rows and of their entries doesn't matter.
pub fn LookAlikes.new(rows: [List<Text>]) -> LookAlikes {
  ordered = in_standard_order(rows)
  check_plain_spellings(ordered)

  // Rows are joined before their characters are picked out, since what they share may be longer.
  groups = joined(ordered.map(row => row.map(typed => plain_spelling(typed))))
  characters = CharacterSwaps.new(groups)
  signs = Signs.new(groups, characters)

  entries = ordered.map(row => row.map(typed => {
    Entry { typed, plain: plain_spelling(typed), spelling: spelling(typed, characters, signs) }
  }))

  for row in entries { check_signs_match(row) }
  LookAlikes { characters, signs, letters: LetterSwaps.new(entries) }
}

pub fn LookAlikes.key(self, name: Str) -> Key {
  @letters.apply(spelling(name, @characters, @signs))
}

// The first three steps. Signs are put in order before step 2, while each still has its own layer.
fn spelling(text: Str, characters: CharacterSwaps, signs: Signs) -> Text {
  signs.apply(characters.apply(signs.in_order(plain_spelling(text))))
}
