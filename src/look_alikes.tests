import random
import unicode
import ./helpers { all_characters, ideograph, is_padding, is_sign }

fn matches(rows: [List<Text>], a: Str, b: Str) -> Bool {
  look_alikes = LookAlikes.new(rows)
  look_alikes.key(a) == look_alikes.key(b)
}

test "case, width, invisible characters and the typing of an accent never count" {
  expect matches([], "Arthas", each("ARTHAS", "Ａｒｔｈａｓ", "Art\u{200b}has"))
  expect matches([], "René", "RENE\u{301}")
  expect matches([], "Straße", "STRASSE")
}

test "accents, spaces and other letters count, unless the table pairs them" {
  expect not matches([], "Rene", each("René", "R3ne", "Re ne", "Ren", "R\u{435}ne"))
  expect not matches([["o", "0"], ["l", "1"]], "Bob", each("B1b", "Boob"))
}

test "rows that share a letter are joined, even through its case" {
  rows: List<List<Text>> = [["l", "1"], ["I", "l"], ["|", "1"]]
  expect matches(rows, "Lil", each("111", "|I|", "iii"))
}

test "a letter can look like a run, and runs can overlap" {
  rows: List<List<Text>> = [["rn", "m"], ["w", "vv"], ["v", "u"], ["n", "ri"]]
  expect matches(rows, "Mia", each("Rnia", "rriia"))
  expect matches(rows, "vvv", each("wv", "vw", "uw"))
  expect not matches(rows, "w", "v")
}

test "a pair of letters also pairs their accented forms" {
  cyrillic_e = "\u{435}"
  expect matches([["e", cyrillic_e]], "Zoë", "Zo\u{451}")
  expect not matches([["e", cyrillic_e]], "Zoë", "Zoe")
  expect matches([["e", cyrillic_e], ["é", "e"]], "Rene", each("René", "Ren{cyrillic_e}\u{301}"))
  expect not matches([["é", "e"]], "Ana", "Aná")
}

test "a row with a run doesn't apply under an accent or a vowel sign, unless that's listed" {
  expect not matches([["d", "cl"]], "Laďa", "Lacľa")
  expect not matches([["ख", "रव"]], "खान", "रवान")

  hindi: List<List<Text>> = [["ख", "रव"], ["खा", "रवा"], ["खु", "रवु"], ["खां", "रवां"], ["ख्य", "रव्य"]]
  name = each("खत", "खान", "खुशी", "खांडे", "मुख्य")
  expect matches(hindi, name, name.replace("ख", "रव"))
  expect not matches(hindi, "खेल", "रवेल")
}

test "Turkish names match across case only with a row" {
  (a, b) = each(("Kılıç", "KILIÇ"), ("İpek", "ipek"), ("sık", "sik"))
  expect not matches([], a, b)
  expect matches([["i", "ı", "İ"]], a, b)
}

test "small capitals, an extra dot and Greek capitals match only with rows" {
  (a, b) = each(("ᴀda", "Ada"), ("Admi\u{307}n", "Admin"), ("ΝΙΚΟΣ", "Νίκος"))
  expect not matches([], a, b)
  expect matches([["a", "ᴀ"], ["i", "i\u{307}"], ["ι", "ί"]], a, b)
}

test "rows that share an accented letter or a run are joined" {
  (cyrillic_e, cyrillic_ae) = ("\u{435}", "\u{4d5}")
  expect matches([["é", "e"], ["é", cyrillic_e]], "Zoë", "Zo\u{451}")
  expect matches([["æ", "ae"], [cyrillic_ae, "AE"]], "Cǣl", "C{cyrillic_ae}\u{304}l")
}

test "a row applies to a Korean syllable that's beside a loose consonant or vowel" {
  expect matches([["대", "머"]], "ㅋㅋ대장", "ㅋㅋ머장")
  expect matches([["대", "머"]], "명대ㅠㅠ", "명머ㅠㅠ")
  expect not matches([["대", "머"]], "댁", "먹")
}

test "a letter that looks like an accent doesn't become one" {
  telugu_ring = "\u{c02}"
  expect matches([["m", "rn"], ["ㅇ", telugu_ring]], "Mㅇna", "Rnㅇna")
  expect matches([["댕", telugu_ring]], "M댕na", "M{telugu_ring}na")
}

test "a table that can't be applied in full is refused" {
  expect LookAlikes.new([["a", each("", "\u{200b}", "\u{640}", "\u{13441}")]]) fails :empty_entry
  expect LookAlikes.new([["m", "rn"], ["m", "nn"]]) fails :tangled("m", "rn")
  expect LookAlikes.new([["v", "vv"]]) fails :tangled("v", "vv")
  expect LookAlikes.new([["ab", "cd"]]) fails :tangled("ab", "cd")
}

test "two runs are accepted if the other rows make them match" {
  expect matches([["d", "cl", "c1"], ["l", "1"]], "Dan", "C1an")
  expect matches([["m", "rn", "rri"], ["n", "ri"]], "m", "rri")
}

table Spelling | text: Text {
  i            | "i"
  capital_i    | "I"
  l            | "l"
  one          | "1"
  m            | "m"
  n            | "n"
  n_tilde      | "ñ"
  r            | "r"
  rn           | "rn"
  ri           | "ri"
  ll           | "ll"
}

type Pairs = List<(Spelling, Spelling)> where it.size <= 5

fn rows_of(pairs: Pairs) -> List<List<Text>> { pairs.map(((a, b)) => [a.text, b.text]) }

fn word(parts: [Spelling]) -> Text { parts.map(part => part.text).join("") }

test "swapping a spelling for one in its row never changes a name's key" (
  pairs: Pairs,
  before: List<Spelling>,
  after: List<Spelling>,
) {
  look_alikes = LookAlikes.new(rows_of(pairs)) catch :tangled(_, _) { return }
  for (a, b) in pairs {
    expect look_alikes.key(word(before) + a.text + word(after))
      == look_alikes.key(word(before) + b.text + word(after))
  }
}

pub fn key_or_problem(rows: [List<Text>], name: Str) -> Text {
  LookAlikes.new(rows).key(name) catch problem { "{problem}" }
}

test "the order of the table changes nothing" (pairs: Pairs, name: List<Spelling>) {
  rows = rows_of(pairs)
  backward = rows.reversed().map(row => row.reversed())
  expect key_or_problem(rows, word(name)) == key_or_problem(backward, word(name))
}

test "a table of any text is refused, or each of its rows matches" (rows: List<List<Text>>) {
  look_alikes = LookAlikes.new(rows) catch _ { return }
  for row in rows {
    expect row.all(entry => look_alikes.key(entry) == look_alikes.key(row[0]))
  }
}

test "an entry that ends in a space and a stroke is read as such a name is" {
  expect matches([["a", "ح \u{640}"]], "a", "ح \u{640}")
}

// The tests below check that `key` doesn't match too much, which would cost players their names.

test "with no table, ASCII names match only if they differ just in case" (
  a: List<u8>,
  b: List<u8>,
) {
  (first, second) = (ascii(a), ascii(b))
  for other in [second, first + second, second + first, ascii(a.reversed()), first.upper_ascii()] {
    expect matches([], first, other) == (first.lower_ascii() == other.lower_ascii())
  }
}

fn ascii(bytes: [u8]) -> Text { bytes.map(byte => "{Char(byte % 128)}").join("") }

// Unicode calls these its own letters, digits, accents and signs, and not a form of any other.
fn is_distinct_character(character: Char) -> Bool {
  text = "{character}"
  unicode.is_printable(character)
    and not is_padding(character)
    and unicode.nfkc(text) == text
    and unicode.fold_char(character) == character
    and unicode.nfc(unicode.fold_full(text)) == text
}

test "no character in any script is dropped, or taken for one that the table doesn't pair it with" {
  look_alikes = LookAlikes.new([["o", "0"], ["m", "rn"]])
  var keys = Set.of([look_alikes.key("xx")]), clashes = ""
  for character in all_characters().filter(one => is_distinct_character(one)) {
    if not keys.add(look_alikes.key("x{character}x")) { clashes.push_char(character) }
  }

  expect clashes == "o"
  expect keys.size > 70_000  // So the filter let the alphabets through.
}

test "a character is dropped just if it's padding" {
  look_alikes = LookAlikes.new([])
  strays = all_characters()
    .filter(one => (look_alikes.key("x{one}x") == look_alikes.key("xx")) != is_padding(one))
  expect strays == []
}

// Padding could part a run or a syllable, or keep accents from being put in order. U+FE77 is a
// vowel sign on a stroke.
const parted_pieces: List<Text> = [
  "r",
  "n",
  "m",
  "ح",
  "ه",
  "ㄱ",
  "ㅏ",
  "\u{301}",
  "\u{323}",
  "\u{345}",
  "\u{651}",
  "\u{fe77}",
]

const paddings: List<Text> = [
  "",
  "\u{640}",
  "\u{200c}",
  "\u{3164}",
  "\u{13441}",
  "\u{13442}",
  "\u{16fe4}",
]

// Each piece is followed by its padding.
type Padded = List<(u8, u8)> where it.size <= 5

fn with_padding(picks: Padded) -> Text {
  picks
    .map(
      ((piece, padding)) => parted_pieces[Int(piece) % parted_pieces.size]
        + paddings[Int(padding) % paddings.size]
    )
    .join("")
}

fn without_padding(picks: Padded) -> Text {
  with_padding(picks.map(((piece, _)) => (piece, u8(0)))).replace("\u{fe77}", "\u{64e}")
}

test "padding never counts, wherever it is in a name or an entry" (name: Padded, entry: Padded) {
  padded: List<List<Text>> = [["m", "rn"], ["口", without_padding(entry), with_padding(entry)]]
  plain: List<List<Text>> = [["m", "rn"], ["口", without_padding(entry)]]
  plain_table = LookAlikes.new(plain) catch _ {
    expect LookAlikes.new(padded) fails _
    return
  }

  padded_table = LookAlikes.new(padded)
  for picks in [name, entry] {
    expect padded_table.key(with_padding(picks)) == plain_table.key(without_padding(picks))
  }
}

test "every character matches its other cases and forms" {
  look_alikes = LookAlikes.new([["o", "0"], ["m", "rn"]])
  var strays = ""
  for character in all_characters() {
    text = "{character}"
    forms = [unicode.lower(text), unicode.upper(text), unicode.nfd(text), unicode.nfkc(text)]
    if forms.any(form => form != text and look_alikes.key(form) != look_alikes.key(text)) {
      strays.push_char(character)
    }
  }

  // Its capital is I, but Unicode's rules for all languages pair that with i.
  expect strays == "ı"
}

// Returns the letters and digits beside which the row's spellings don't match. It leaves out those
// that Unicode makes an accent on a spelling, with or without a stroke, or composes with it, since
// that's another letter.
fn letters_that_stop(row: List<Text>) -> Text {
  look_alikes = LookAlikes.new([row])
  var strays = ""
  for character in all_characters().filter(one => unicode.is_letter(one) or unicode.is_digit(one)) {
    other = unicode.nfkc("{character}")
    if other.trim_prefix("\u{640}").char_list().first() is some(first) and is_sign(first) {
      continue
    }

    for names in [row.map(entry => "{character}{entry}"), row.map(entry => "{entry}{character}")] {
      sizes = row.map(entry => entry.char_count() + other.char_count())
      if names.map(name => unicode.nfkc(name).char_count()) != sizes { continue }
      if look_alikes.key(names[0]) != look_alikes.key(names[1]) { strays.push_char(character) }
    }
  }

  strays
}

test "a row applies beside every letter and digit of every script" {
  row: List<Text> = each(["m", "rn"], ["é", "e"], ["대", "머"], ["댕", "멍"], ["ㅐ", "ㅏㅣ"])
  expect letters_that_stop(row) == ""
}

test "pairing a letter with any accent leaves the other rows as they were" {
  letter = each("o", "ㅇ", "口", "\u{20000}")
  var strays = ""
  for accent in all_characters().filter(one => is_sign(one) and is_distinct_character(one)) {
    if not matches([["m", "rn"], [letter, "{accent}"]], "m{letter}", "rn{letter}") {
      strays.push_char(accent)
    }
  }

  expect strays == ""
}

// The model spells a name in lower-case ASCII, with ~ for an accent on the letter before it.
fn model_spelling(text: Str) -> Text { text.lower_ascii().replace("ñ", "n~") }

// Returns the names that come of swapping one spelling in `name` for another in its row.
fn one_swap_away(rows: [List<Text>], name: Str) -> List<Text> {
  var names = List<Text>()
  for row in rows {
    for at in 0..name.size {
      for from in row {
        rest = name[at..].strip_prefix(from) else continue
        for to in row {
          reaches_under_accent = from.size == 1 and to.size == 1
          if reaches_under_accent or not rest.starts_with("~") {
            names.push(name[..at] + to + rest)
          }
        }
      }
    }
  }

  names
}

// Returns the names that any number of swaps lead to, without passing through a longer one.
fn reachable(rows: [List<Text>], name: Str, max_size: Int) -> Set<Text> {
  var seen = Set<Text>(), waiting: List<Text> = [name]
  while waiting.pop() is some(next) {
    if next.size <= max_size and seen.add(next) { waiting.append(one_swap_away(rows, next)) }
  }

  seen
}

// Compares every two names of one or two spellings.
fn check_against_swaps(table_rows: [List<Spelling>]) {
  rows = table_rows.map(row => row.map(spelling => spelling.text))
  look_alikes = LookAlikes.new(rows) catch :tangled(_, _) { return }
  model_rows = rows.map(row => row.map(entry => model_spelling(entry)))
  names = Spelling.all.flat_map(a => Spelling.all.map(b => word([a, b])) + [a.text])

  for key, group in names.group_by(name => look_alikes.key(name)) {
    // A key has every letter spelled out, so the swaps don't need much more room than that.
    found = reachable(model_rows, model_spelling(group[0]), key.size + 2)
    expect names.filter(name => found.has(model_spelling(name))) == group
  }
}

type Row = List<Spelling> where it.size <= 3
type Rows = List<Row> where it.size <= 4

test "two names match just if the table's swaps lead from one to the other" (rows: Rows) {
  check_against_swaps(rows)
}

test "names match just as the swaps say, for every table of one pair, alone or with other rows" {
  pair: List<Spelling> = [each(Spelling.all), each(Spelling.all)]
  check_against_swaps([pair])
  check_against_swaps([pair, [:m, :rn], [:l, :one]])
}

// Sorts names into those that match, or returns none if the table is refused. Each spelling is
// tried with and without an accent, and before each other one.
fn matching_names(table_rows: [List<Spelling>]) -> List<List<Text>>? {
  rows = table_rows.map(row => row.map(spelling => spelling.text))
  look_alikes = LookAlikes.new(rows) catch :tangled(_, _) { return none }
  names = Spelling.all.flat_map(a => Spelling.all.map(b => word([a, b])) + [a.text + "\u{301}"])
  names.group_by(name => look_alikes.key(name)).values()
}

// Writes each row as a chain of pairs, in which each shares a spelling with the next.
fn in_pairs(rows: [List<Spelling>]) -> List<List<Spelling>> {
  var pairs = List<List<Spelling>>()
  for row in rows {
    for at in 1..row.size { pairs.push([row[at - 1], row[at]]) }
  }

  pairs
}

type LongRow = List<Spelling> where it.size <= 5
type LongRows = List<LongRow> where it.size <= 4

test "a table means the same if its rows are cut into pairs" (rows: LongRows) {
  expect matching_names(in_pairs(rows)) == matching_names(rows)
}

test "every row of three means the same if it's cut into pairs" {
  (first, second) = (each(Spelling.all), each(Spelling.all))
  for third in Spelling.all {
    row: List<Spelling> = [first, second, third]
    expect matching_names(in_pairs([row])) == matching_names([row])
  }
}

test "a letter that the table doesn't have counts, wherever it is in a long name" (
  pairs: Pairs,
  before: List<Spelling>,
  after: List<Spelling>,
) {
  look_alikes = LookAlikes.new(rows_of(pairs)) catch :tangled(_, _) { return }
  (start, end) = (word(before).repeat(8), word(after).repeat(8))
  middles = ["", "x", "xx", "y", "xy", "yx", "x y", "x-y", "ý", "ÿ", "\u{445}"]
  expect Set.of(middles.map(middle => look_alikes.key(start + middle + end))).size == middles.size
}

// The tests below are about entries that aren't ASCII, but whose plain spelling is.

table Form     | text: Text  | plain: Text {
  b            | "b"         | "b"
  f            | "f"         | "f"
  s            | "s"         | "s"
  capital_s    | "S"         | "s"
  ss           | "sS"        | "ss"
  five         | "5"         | "5"
  sharp_s      | "ß"         | "ss"
  capital_ss   | "ẞ"         | "ss"
  long_s       | "ſ"         | "s"
  wide_b       | "Ｂ"        | "b"
  invisible_f  | "f\u{200b}" | "f"
  beta         | "β"         | "β"
  capital_beta | "Β"         | "β"
}

type FormRow = List<Form> where it.size <= 3
type FormRows = List<FormRow> where it.size <= 4

fn Form.stands_for_ascii(self) -> Bool { @plain.is_ascii() and not @text.is_ascii() }

// Sorts short ASCII names into those that match, or returns none if the table is refused.
fn matching_ascii_names(rows: [List<Text>]) -> List<List<Text>>? {
  look_alikes = LookAlikes.new(rows) catch _ { return none }
  parts: List<Text> = ["", "b", "f", "s", "5", "ss"]
  parts.flat_map(a => parts.map(b => a + b)).group_by(name => look_alikes.key(name)).values()
}

// ASCII names mustn't match for a reason that the studio can't see in its table. So it can't matter
// to them if such an entry is replaced, in every row, by an ideograph that stands for nothing.
fn check_nothing_is_implied(rows: [List<Form>]) {
  groups = matching_ascii_names(rows.map(row => row.map(form => form.text))) else return
  masked = rows.map(row => row.map(form => if form.stands_for_ascii() {
    ideograph(Int(form))
  } else {
    form.text
  }))

  expect matching_ascii_names(masked) == groups
}

// Returns the entries of this one's row, and of every row that's linked to it.
fn linked_to(start: Form, rows: [List<Form>]) -> Set<Form> {
  var linked = Set.of([start])
  for _ in rows {
    for row in rows {
      if row.any(form => linked.has(form)) { linked.extend(row) }
    }
  }

  linked
}

fn check_refused_just_if_unlisted(rows: [List<Form>]) {
  forms = rows.flat_map(row => row)
  is_unlisted = forms.any(
    form => form.stands_for_ascii()
      and not linked_to(form, rows).any(other => other.text.lower_ascii() == form.plain)
  )

  problem = key_or_problem(rows.map(row => row.map(form => form.text)), "")
  expect problem.contains("plain spelling") == is_unlisted
}

test "an entry's plain spelling never makes ASCII names match unasked" (rows: FormRows) {
  check_nothing_is_implied(rows)
}

test "a table is refused for a plain spelling just if that isn't linked to its entry" (
  rows: FormRows,
) {
  check_refused_just_if_unlisted(rows)
}

// Drawn tables seldom have a long chain of links.
test "a plain spelling is accepted just if a chain of three rows links it, and joins nothing unasked" {
  (first, last) = (each(Form.all), each(Form.all))
  for link in Form.all {
    rows: List<List<Form>> = [[first, :beta], [link, :five], [:five, last]]
    check_nothing_is_implied(rows)
    check_refused_just_if_unlisted(rows)
  }
}

test "every character that matches ASCII is refused, unless that's in its row" {
  no_table = LookAlikes.new([])
  var strays = "", count = 0
  for character in all_characters().filter(one => Int(one) > 127) {
    plain = no_table.key("{character}")
    if plain.is_empty() { continue }

    is_refused = key_or_problem([["口", "{character}"]], "") != ""
    if is_refused != plain.is_ascii() { strays.push_char(character) }
    if plain.is_ascii() {
      count += 1
      expect matches([["口", "{character}", plain.upper_ascii()]], "口", plain)
    }
  }

  expect strays == ""
  expect count > 1000  // So the wide and styled alphabets were tried.
}

// Most of these are respelled on the way: by their case, their width, an accent, an invisible
// character or another row.
const typed_entries: List<Text> = [
  "l",
  "L",
  "1",
  "d",
  "D",
  "cl",
  "CL",
  "ol",
  "Ol",
  "O1",
  "ｏｌ",
  "É",
  "ÉL",
  "e\u{301}\u{200b}l",
  "ß",
  "SS",
  "ㅇ",
  "애",
  "에",
]

type Picks = List<u8> where it.size <= 4
type PickedRows = List<Picks> where it.size <= 5

test "a refusal names entries of the table, and the same ones in any order" (
  picked: PickedRows,
  seed: u32,
) {
  rows = picked.map(row => row.map(pick => typed_entries[Int(pick) % typed_entries.size]))
  var shuffled = copy rows, rng = random.new(seed)
  rng.shuffle(edit shuffled)
  for edit row in shuffled { rng.shuffle(edit row) }
  expect key_or_problem(shuffled, "") == key_or_problem(rows, "")

  _ = LookAlikes.new(rows) catch problem {
    named: List<Text> = match problem {
      :empty_entry | :unusable_signs(_) | :spelled_too_long =>
        panic("these entries can't cause that")
      :unlisted_plain_spelling(entry, _) => [entry]
      :tangled(first, second) => [first, second]
    }

    expect rows.any(row => named.all(entry => row.has(entry)))
    expect named.all(entry => "{problem}".contains("\"{entry}\""))
  }
}

// Each is one letter, though not always one character.
const chained_letters: List<Text> = ["a", "Q", "é", "ж", "댕", "खा", "口", "\u{20000}"]

// Each letter but the last gets a row with a run of later ones, so no table is tangled.
test "a table is refused just if it spells a letter out as more than 64" (seed: u32) {
  var rng = random.new(seed), letters = copy chained_letters, rows = List<List<Text>>()
  rng.shuffle(edit letters)
  var lengths = List.filled(letters.size, 1)
  for at in reverse 0..letters.size - 1 {
    later = min(letters.size - 1 - at, 2)
    run = List.filled_by(1 + rng.below(4), _ => at + 1 + rng.below(later))
    lengths[at] = run.sum(next => lengths[next])
    rows.push([letters[at], run.map(next => letters[next]).join("")])
  }

  expect key_or_problem(rows, "").contains("more than 64") == lengths.any(length => length > 64)
  if lengths.all(length => length <= 64) {
    last = letters[letters.size - 1]
    for at, letter in letters { expect matches(rows, letter, last.repeat(lengths[at])) }
  }
}

test "the limit of 64 letters is exact, and counts letters with their accents" {
  letter = each(chained_letters)
  expect matches([["x", letter.repeat(64)]], "x", letter.repeat(64))
  expect key_or_problem([["x", letter.repeat(65)]], "").contains("more than 64")

  // Either row may be applied first.
  (outer, inner) = each(("x", "y"), ("y", "x"))
  rows: List<List<Text>> = [[inner, letter.repeat(8)], [outer, inner.repeat(8)]]
  expect matches(rows, outer, letter.repeat(64))
  expect key_or_problem([rows[0], [outer, inner.repeat(8) + "z"]], "").contains("more than 64")
  expect key_or_problem([[inner, letter.repeat(13)], [outer, inner.repeat(5)]], "")
    .contains("more than 64")
}

test "a long run is accepted if no letter is spelled out as it" {
  expect matches([["l", "1"], ["l".repeat(100), "1".repeat(100)]], "Ill", "I11")
}

// Each step spells a letter out as two of the one before, which comes down to bare accents. They
// cling together, so they only ever look like one letter.
test "letters that cling together can't double past the limit of 64" {
  steps = each(10, 60)
  (accents, stand_in) = ("\u{301}\u{301}", ideograph(0))
  var rows: List<List<Text>> = [[accents, stand_in], [accents, ideograph(1)]]
  for step in 1..steps {
    base = ideograph(100 + step)
    rows.push([ideograph(step + 1), (base + accents + accents).repeat(2)])
    rows.push([ideograph(step), base + stand_in + stand_in])
  }

  expect key_or_problem(rows, "").contains("more than 64")
}
