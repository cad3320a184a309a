fn matches(rows: [List<Text>], a: Str, b: Str) -> Bool {
  look_alikes = LookAlikes.new(rows)
  look_alikes.key(a) == look_alikes.key(b)
}

test "case, width, invisible characters and the typing of an accent never count" {
  expect matches([], "Arthas", each("ARTHAS", "Ａｒｔｈａｓ", "Art\u{200b}has"))
  expect matches([], "René", "RENE\u{301}")
  expect matches([], "Straße", "STRASSE")
}

test "all else counts, unless the table says otherwise" {
  expect not matches([], "Rene", each("René", "R3ne", "Re ne", "Ren", "R\u{435}ne"))
  expect not matches([["o", "0"], ["l", "1"]], "Bob", each("B1b", "Boob"))
}

test "rows that share a letter are joined, even through its case" {
  rows: List<List<Text>> = [["l", "1"], ["I", "l"], ["|", "1"]]
  expect matches(rows, "Lil", each("111", "|I|", "iii"))
}

test "a letter can look like a run, and runs can overlap" {
  rows: List<List<Text>> = [["rn", "m"], ["w", "vv"], ["v", "u"], ["n", "ri"]]
  expect matches(rows, "Mia", each("Rnia", "rriia"))
  expect matches(rows, "vvv", each("wv", "vw", "uw"))
  expect not matches(rows, "w", "v")
}

test "a pair of letters also pairs their accented forms" {
  cyrillic_e = "\u{435}"
  expect matches([["e", cyrillic_e]], "Zoë", "Zo\u{451}")
  expect not matches([["e", cyrillic_e]], "Zoë", "Zoe")
  expect matches([["e", cyrillic_e], ["é", "e"]], "Rene", each("René", "Ren{cyrillic_e}\u{301}"))
  expect not matches([["é", "e"]], "Ana", "Aná")
}

test "a table that can't be applied in full is refused" {
  expect LookAlikes.new([["a", each("", "\u{200b}")]]) fails :empty_entry
  expect LookAlikes.new([["m", "rn"], ["m", "nn"]]) fails :tangled("m", "rn")
  expect LookAlikes.new([["v", "vv"]]) fails :tangled("v", "vv")
  expect LookAlikes.new([["ab", "cd"]]) fails :tangled("ab", "cd")
}

test "two runs are accepted if the other rows make them match" {
  expect matches([["d", "cl", "c1"], ["l", "1"]], "Dan", "C1an")
  expect matches([["m", "rn", "rri"], ["n", "ri"]], "m", "rri")
}

table Spelling | text: Text {
  i            | "i"
  capital_i    | "I"
  l            | "l"
  one          | "1"
  m            | "m"
  n            | "n"
  n_tilde      | "ñ"
  r            | "r"
  rn           | "rn"
  ri           | "ri"
  ll           | "ll"
}

type Pairs = List<(Spelling, Spelling)> where it.size <= 5

fn rows_of(pairs: Pairs) -> List<List<Text>> { pairs.map(((a, b)) => [a.text, b.text]) }

fn word(parts: [Spelling]) -> Text { parts.map(part => part.text).join("") }

test "swapping a spelling for one in its row never changes a name's key" (
  pairs: Pairs,
  before: List<Spelling>,
  after: List<Spelling>,
) {
  look_alikes = LookAlikes.new(rows_of(pairs)) catch :tangled(_, _) { return }
  for (a, b) in pairs {
    expect look_alikes.key(word(before) + a.text + word(after))
      == look_alikes.key(word(before) + b.text + word(after))
  }
}

fn key_or_problem(rows: [List<Text>], name: Str) -> Text {
  LookAlikes.new(rows).key(name) catch problem { "{problem}" }
}

test "the order of the table changes nothing" (pairs: Pairs, name: List<Spelling>) {
  rows = rows_of(pairs)
  backward = rows.reversed().map(row => row.reversed())
  expect key_or_problem(rows, word(name)) == key_or_problem(backward, word(name))
}

test "a table of any text is refused, or each of its rows matches" (rows: List<List<Text>>) {
  look_alikes = LookAlikes.new(rows) catch _ { return }
  for row in rows {
    expect row.all(entry => look_alikes.key(entry) == look_alikes.key(row[0]))
  }
}
