// Applies the look-alike table's rows of whole letters: accented ones, and those that look like a
// run of others, as m does "rn".
//
// A letter is spelled out (m becomes "rn") and a run is never shortened, since runs can overlap:
// "vvv" has to match both "wv" and "vw".
import unicode
import ./characters { is_mark }
import ./look_alike_table { Entry, TableProblem, max_spelled_letters }

// Maps a letter, with its accents, to the letters that stand for it. No replacement has a letter
// that is itself replaced, so one pass is enough.
pub type LetterSwaps { by_letter: Map<Text, Text> }

// Fails unless all the entries of each row then match.
pub fn LetterSwaps.new(rows: [List<Entry>]) -> LetterSwaps {
  var pairs = List<(Entry, Entry)>()
  for row in rows {
    shortest = row.min_by(entry => letters_in(entry.spelling).size) else continue
    for entry in row { pairs.push((shortest, entry)) }
  }

  // Short pairs go first, because a letter that has been spelled out can't be paired again.
  pairs.sort_by(((_, entry)) => letters_in(entry.spelling).size)

  longest_entry = pairs.map(((_, entry)) => entry.spelling.size).max() else 0
  var swaps = LetterSwaps { by_letter: Map() }
  for (first, second) in pairs { swaps.join(first.spelling, second.spelling, longest_entry) }
  for (first, second) in pairs {
    if swaps.apply(first.spelling) != swaps.apply(second.spelling) {
      fail TableProblem.tangled(first.typed, second.typed)
    }
  }

  swaps
}

pub fn LetterSwaps.apply(self, text: Str) -> Text {
  var swapped = ""
  for letter in letters_in(text) {
    if @by_letter.get(letter) is some(other) { swapped.add(other) } else { swapped.add(letter) }
  }

  swapped
}

// Makes two spellings match, if one of them comes down to a letter that the other doesn't have.
fn LetterSwaps.join(edit self, first: Str, second: Str, longest_entry: Size) {
  a = @apply(first)
  b = @apply(second)
  (letter, replacement) = if letters_in(b).size == 1 { (b, a) } else { (a, b) }
  if letters_in(letter).size != 1 { return }
  if letters_in(replacement).any(part => part == letter) { return }

  check_length(replacement, longest_entry)
  only_this = LetterSwaps { by_letter: Map.of_pairs([(letter, replacement)]) }
  for _, edit earlier in @by_letter {
    if earlier.contains(letter) {
      earlier = only_this.apply(earlier)
      check_length(earlier, longest_entry)
    }
  }

  @by_letter[letter] = replacement
}

// Letters such as bare accents cling together and read as one, so their bytes are counted too: no
// letter of the table has more than its longest entry.
fn check_length(replacement: Str, longest_entry: Size) {
  if letters_in(replacement).size > max_spelled_letters
      or replacement.size > max_spelled_letters * longest_entry {
    fail TableProblem.spelled_too_long
  }
}

// Splits a plain spelling into letters, each with its accents. A Korean syllable is one letter.
//
// Graphemes alone are too coarse: "ㅋㅋ대" is just one, and a row for 대 would pass it by.
fn letters_in(text: Str) -> List<Str> {
  var letters = List<Str>()
  for grapheme in unicode.graphemes(text) {
    var start = 0, latest: Char? = none
    for (at, character) in unicode.char_indices(grapheme) {
      if latest is some(before) and unicode.is_letter(before) and not is_mark(character) {
        if unicode.compose_chars(before, character) is some(syllable) {
          latest = syllable
          continue
        }

        letters.push(grapheme[start..at])
        start = at
      }

      latest = character
    }

    letters.push(grapheme[start..])
  }

  letters
}
