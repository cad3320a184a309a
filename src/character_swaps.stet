// Applies the look-alike table's pairs of single characters. They reach under accents, so a table
// that pairs two letters also pairs their accented forms.
import ./characters { is_mark }

// Maps a character to the one that stands for its row.
pub type CharacterSwaps { by_character: Map<Char, Char> }

// Takes rows of plain spellings that share no entry, and uses the entries that are one character.
pub fn CharacterSwaps.new(rows: [List<Text>]) -> CharacterSwaps {
  var by_character = Map<Char, Char>()
  for row in rows {
    // The first stands for the rest, so accents go last: a letter that became one would cling to
    // the letter before it.
    singles = row
      .filter(entry => entry.char_count() == 1)
      .flat_map(entry => entry.char_list())
      .sorted_by(character => (is_mark(character), character))
    for at in 1..singles.size { by_character[singles[at]] = singles[0] }
  }

  CharacterSwaps { by_character }
}

pub fn CharacterSwaps.apply(self, text: Str) -> Text {
  var swapped = ""
  for character in text.chars {
    swapped.push_char(@by_character.get(character) else character)
  }

  swapped
}
