// Decides which names look alike. Each name is reduced to a key, and two names match if their keys
// are equal.
import graph
import unicode
import ./characters { is_mark }
import ./plain_spelling { plain_spelling }
import ./signs { Signs, are_signs }

// What a name is compared by. It's never shown to anyone.
pub type Key = Text

pub type LookAlikes {
  // Swaps of one character for another. These come first, and reach under accents, so that a table
  // which pairs two letters also pairs their accented forms.
  characters: Swaps,
  // The rows of accents and vowel signs, which apply after any letter.
  signs: Signs,
  // The rest of the table: accented letters, and letters that look like several, as m does "rn".
  letters: Swaps,
}

// Rows can multiply each other's runs, so without a limit a few dozen would use up the memory.
const max_spelled_letters = 64

// Entries are given as the studio typed them.
pub type TableProblem =
  | empty_entry
  | unlisted_plain_spelling(entry: Text, plain: Text)
  | tangled(first: Text, second: Text)
  | unusable_signs(entries: List<Text>)
  | spelled_too_long

TableProblem is Shown {
  fn text(self) -> Text {
    match self {
      :empty_entry => "the look-alike table has an entry that's empty or invisible"
      :unlisted_plain_spelling(entry, plain) =>
        "the look-alike table's entry \"{entry}\" has the plain spelling \"{plain}\", so its row "
          + "would apply to that too: remove the entry, or add \"{plain}\" to its row"
      :tangled(first, second) =>
        "the look-alike table can't match \"{first}\" with \"{second}\": each row needs a single "
          + "letter, which may look like only one run of other letters"
      :unusable_signs(entries) => {
        listed = entries.map(entry => "\"{entry}\"").join(", ")
        "the look-alike table's row of accents or vowel signs {listed} can't be applied everywhere: "
          + "list each letter with those signs instead"
      }
      :spelled_too_long =>
        "the look-alike table's rows, applied to one another, spell one letter out as more than "
          + "{max_spelled_letters} letters"
    }
  }
}

// Each row lists spellings that look alike. Rows that share a spelling are joined, and the order of
// the rows and of their entries doesn't matter.
pub fn LookAlikes.new(rows: [List<Text>]) -> LookAlikes {
  ordered = in_standard_order(rows)
  plain_rows = ordered.map(row => row.map(entry => plain_spelling(entry)))
  if plain_rows.any(row => row.any(entry => entry.is_empty())) { fail TableProblem.empty_entry }
  check_plain_spellings(ordered)

  // Rows are joined before their characters are picked out, since what they share may be longer.
  groups = joined(plain_rows)
  characters = Swaps.of_characters(groups.map(row => characters_of(row)))
  sign_rows = groups.map(row => row.filter(entry => are_signs(entry))).filter(row => row.size > 1)
  signs = Signs.new(sign_rows, entry => characters.swap_characters(entry))
  entries = ordered.map(row => row.map(typed => {
    Entry { typed, spelling: spelling(typed, characters, signs) }
  }))

  for row in entries { check_signs_match(row) }
  LookAlikes { characters, signs, letters: Swaps.new(entries) }
}

pub fn LookAlikes.key(self, name: Str) -> Key {
  @letters.swap_letters(spelling(name, @characters, @signs))
}

// Applies all of the table but its swaps of whole letters.
fn spelling(text: Str, characters: Swaps, signs: Signs) -> Text {
  signs.apply(characters.swap_characters(signs.in_order(plain_spelling(text))))
}

// Greek's iota subscript is typed as an accent, but folds to the letter iota.
const iota_subscript = "\u{345}"

// The swaps of whole letters would match these entries only when they're bare, and not in a name.
fn check_signs_match(row: [Entry]) {
  own = row.filter(entry => are_signs(plain_spelling(entry.typed.replace(iota_subscript, ""))))
  if own.all(entry => plain_spelling(entry.typed) == plain_spelling(own[0].typed)) { return }
  if own.any(entry => entry.spelling != own[0].spelling or entry.typed.contains(iota_subscript)) {
    fail TableProblem.unusable_signs(own.map(entry => entry.typed))
  }
}

// Sorts the entries, and then the rows, by their plain spellings. How they were typed only breaks a
// tie, so it can choose the entry that a refusal names, but not what matches.
fn in_standard_order(rows: [List<Text>]) -> List<List<Text>> {
  rows
    .map(row => row.sorted_by(entry => (plain_spelling(entry), entry)))
    .sorted_by(row => (row.map(entry => plain_spelling(entry)), row))
}

// A row applies to its entries' plain spellings, so ["B", "ß"] would make Bob match Boss. Where
// that spelling is ASCII, the studio has to show that it means this, by listing it too.
fn check_plain_spellings(rows: [List<Text>]) {
  var unlisted = List<Text>()
  for row in joined(rows) {
    listed = Set.of(row.filter(entry => entry.is_ascii()).map(entry => plain_spelling(entry)))
    unlisted.append(
      row.filter(
        entry => plain_spelling(entry).is_ascii() and not listed.has(plain_spelling(entry))
      )
    )
  }

  if unlisted.min() is some(entry) {
    fail TableProblem.unlisted_plain_spelling(entry, plain_spelling(entry))
  }
}

// Makes one row of those that share a spelling, directly or through other rows.
fn joined(rows: [List<Text>]) -> List<List<Text>> {
  links = rows.flat_map(row => row.flat_map(entry => [(row[0], entry), (entry, row[0])]))
  spellings = Set.of(rows.flat_map(row => row)).keys()
  graph.strongly_connected_components(spellings, links)
}

// Returns the entries that are one character. The first will stand for the rest, so accents go
// last: a letter that became one would cling to the letter before it.
fn characters_of(row: [Text]) -> List<Text> {
  row.filter(entry => entry.char_count() == 1).sorted_by(entry => (entry.chars.all(is_mark), entry))
}

// Splits a plain spelling into letters, each with its accents. A Korean syllable is one letter.
//
// Graphemes alone are too coarse: "ㅋㅋ대" is just one, and a row for 대 would pass it by.
fn letters_in(text: Str) -> List<Str> {
  var letters = List<Str>()
  for grapheme in unicode.graphemes(text) {
    var start = 0, latest: Char? = none
    for (at, character) in unicode.char_indices(grapheme) {
      if latest is some(before) and unicode.is_letter(before) and not is_mark(character) {
        if unicode.compose_chars(before, character) is some(syllable) {
          latest = syllable
          continue
        }

        letters.push(grapheme[start..at])
        start = at
      }

      latest = character
    }

    letters.push(grapheme[start..])
  }

  letters
}

// Maps a letter, with its accents, to the letters that stand for it. No replacement has a letter
// that is itself replaced, so one pass is enough.
//
// A letter is spelled out (m becomes "rn") and a run is never shortened, since runs can overlap:
// "vvv" has to match both "wv" and "vw".
type Swaps { by_letter: Map<Text, Text> }

// `spelling` is what's left of an entry once it's folded and its characters and signs are swapped.
type Entry { typed: Text, spelling: Text }

// The first character of each row stands for the rest. No two rows may share one.
fn Swaps.of_characters(rows: [List<Text>]) -> Swaps {
  var swaps = Swaps { by_letter: Map() }
  for row in rows {
    for at in 1..row.size { swaps.by_letter[row[at]] = row[0] }
  }

  swaps
}

fn Swaps.new(rows: [List<Entry>]) -> Swaps {
  var pairs = List<(Entry, Entry)>()
  for row in rows {
    shortest = row.min_by(entry => letters_in(entry.spelling).size) else continue
    for entry in row { pairs.push((shortest, entry)) }
  }

  // Short pairs go first, because a letter that has been spelled out can't be paired again.
  pairs.sort_by(((_, entry)) => letters_in(entry.spelling).size)

  longest_entry = pairs.map(((_, entry)) => entry.spelling.size).max() else 0
  var swaps = Swaps { by_letter: Map() }
  for (first, second) in pairs { swaps.join(first.spelling, second.spelling, longest_entry) }
  for (first, second) in pairs {
    if swaps.swap_letters(first.spelling) != swaps.swap_letters(second.spelling) {
      fail TableProblem.tangled(first.typed, second.typed)
    }
  }

  swaps
}

// Makes two spellings match, if one of them comes down to a letter that the other doesn't have.
fn Swaps.join(edit self, first: Str, second: Str, longest_entry: Size) {
  a = @swap_letters(first)
  b = @swap_letters(second)
  (letter, replacement) = if letters_in(b).size == 1 { (b, a) } else { (a, b) }
  if letters_in(letter).size != 1 { return }
  if letters_in(replacement).any(part => part == letter) { return }

  check_length(replacement, longest_entry)
  only_this = Swaps { by_letter: Map.of_pairs([(letter, replacement)]) }
  for _, edit earlier in @by_letter {
    if earlier.contains(letter) {
      earlier = only_this.swap_letters(earlier)
      check_length(earlier, longest_entry)
    }
  }

  @by_letter[letter] = replacement
}

// Letters such as bare accents cling together and read as one, so their bytes are counted too: no
// letter of the table has more than its longest entry.
fn check_length(replacement: Str, longest_entry: Size) {
  if letters_in(replacement).size > max_spelled_letters
      or replacement.size > max_spelled_letters * longest_entry {
    fail TableProblem.spelled_too_long
  }
}

fn Swaps.swap_letters(self, text: Str) -> Text {
  var swapped = ""
  for letter in letters_in(text) { @add_swapped(letter, edit swapped) }
  swapped
}

fn Swaps.swap_characters(self, text: Str) -> Text {
  var swapped = ""
  for (at, character) in unicode.char_indices(text) {
    @add_swapped(text[at..at + character.utf8_size()], edit swapped)
  }

  swapped
}

fn Swaps.add_swapped(self, letter: Str, edit swapped: Text) {
  if @by_letter.get(letter) is some(other) { swapped.add(other) } else { swapped.add(letter) }
}
