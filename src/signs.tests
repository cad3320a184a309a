// Rows of accents and vowel signs, tried through the whole look-alike table.
import random
import unicode
import ./helpers { all_characters, is_padding, is_sign, texts_of }
import ./look_alikes { LookAlikes, key_or_problem }

const aa = "\u{93e}"
const e = "\u{947}"
const ai = "\u{948}"
const o = "\u{94b}"
const dot = "\u{902}"
const nukta = "\u{93c}"
const acute = "\u{301}"
const grave = "\u{300}"
const below = "\u{323}"
const cedilla = "\u{327}"

// Unicode leaves the first five where they're typed, and sorts the rest by where they're drawn.
const single_signs: List<Text> = [aa, e, ai, o, dot, nukta, acute, grave, below, cedilla]

// Signs that look like o, in Tamil, Hindi, Malayalam and Bengali.
const rows_for_o: List<List<Text>> = [
  ["\u{bcb}", "\u{bca}"],
  [o, aa + e],
  ["\u{d4b}", "\u{d4a}"],
  ["\u{9cb}", "\u{9cc}"],
]

// Returns a name in which two entries of the row don't match, if there is one.
fn name_that_stops(look_alikes: LookAlikes, row: [Text], starts: [Text], ends: [Text]) -> Text? {
  for start in starts {
    for end in ends {
      names = row.map(entry => start + entry + end)
      key = look_alikes.key(names[0])
      if names.first_where(name => look_alikes.key(name) != key) is some(name) { return name }
    }
  }

  none
}

test "common rows of signs apply after every letter, with or without other signs" {
  row: List<Text> = each(
    rows_for_o + [
      ["\u{cbf}", "\u{cc0}"],
      [ai, e + e],
      [dot, dot + dot],
      ["\u{30b}", acute + acute],
      [cedilla, "\u{326}"],
      [dot, "\u{307}"],
      ["\u{e31}", "\u{e33}"],
    ]
  )

  // This leaves out the ideographs and Korean syllables, and Greek's iota subscript, which is a
  // letter that Unicode moves after any accent.
  letters = all_characters()
    .filter(one => unicode.is_letter(one) and unicode.char_width(one) < 2)
    .map(one => "{one}")
    .filter(letter => not unicode.nfkd(letter).contains("\u{345}"))
  look_alikes = LookAlikes.new([row])
  expect name_that_stops(look_alikes, row, letters, [""]) is none
  expect name_that_stops(look_alikes, row, single_signs.map(sign => "क{sign}"), single_signs)
    is none
}

test "rows for the vowel sign o apply beside other rows of their scripts" {
  others: List<List<Text>> = [
    ["\u{bc6}", "\u{bc7}"],
    ["\u{bbe}", "ர"],
    ["\u{bca}", "\u{bcc}"],
    [o, "\u{94c}"],
    ["\u{94c}", aa + ai],
    [ai, e + e],
    [aa, "l"],
    [o + dot, aa + e + dot],
    [nukta + o, nukta + aa + e],
    ["ख" + o, "रव" + o],
    ["\u{9cb}\u{982}", "\u{9cc}\u{982}"],
  ]
  rows = rows_for_o + [each(others), each(others)]
  look_alikes = LookAlikes.new(rows)
  for row in rows {
    expect name_that_stops(look_alikes, row, ["क", "ம"], ["", "न"]) is none
  }
}

test "each sign that has parts can be paired with one of them, or is refused" {
  var accepted = 0
  for sign in all_characters().filter(one => is_sign(one)).map(one => "{one}") {
    parts = unicode.nfkd(sign).char_list()
    if parts.size < 2 { continue }

    for part in parts {
      row: List<Text> = [sign, "{part}"]
      look_alikes = LookAlikes.new([row]) catch _ { continue }
      expect name_that_stops(look_alikes, row, ["k", "ệ"], single_signs + row + [""]) is none
      accepted += 1
    }
  }

  expect accepted > 60
}

test "any sign can be paired with an accent, but for the one that folds to a letter" {
  var refused = ""
  for sign in all_characters().filter(one => is_sign(one) and not is_padding(one)) {
    row: List<Text> = ["{sign}", cedilla]
    if unicode.nfkd(row[0]).char_count() > 1 { continue }

    look_alikes = LookAlikes.new([row]) catch _ {
      refused.push_char(sign)
      continue
    }

    expect name_that_stops(look_alikes, row, ["k", "ệ"], ["", nukta, below, acute]) is none
  }

  expect refused == "\u{345}"
  expect LookAlikes.new([["\u{345}", "\u{345}"]]).key("ᾳ") == "αι"
}

test "a long run of signs is swapped in one pass, or its row is refused" {
  look_alikes = LookAlikes.new([["\u{cbf}", "\u{cc0}"]])
  expect look_alikes.key("ಗ\u{cbf}" + "\u{cd5}".repeat(200_000)) == look_alikes.key("ಗ\u{cbf}")
  expect LookAlikes.new([[aa + dot, dot + aa]]) fails :unusable_signs(_)
}

// A table is drawn from a few neighboring signs, so that its rows meet.
fn drawn_table(edit rng: random.Rng) -> (List<Text>, List<List<Text>>) {
  first = rng.below(single_signs.size - 3)
  signs = copy single_signs[first..first + 4]
  rows = List.filled_by(1 + rng.below(3), _ => List.filled_by(2, _ => {
    List.filled_by(1 + rng.below(2), _ => signs[rng.below(4)]).join("")
  }))

  (signs, rows)
}

test "a row of signs is never ignored, and a refusal names one, the same in any order" (seed: u32) {
  var rng = random.new(seed)
  for _ in 0..10 {
    (signs, sign_rows) = drawn_table(edit rng)
    with_letter = List<List<Text>>.filled_by(rng.below(3), _ => ["x", signs[rng.below(4)]])
    rows = sign_rows + with_letter
    backward = rows.reversed().map(row => row.reversed())
    look_alikes = LookAlikes.new(rows) catch problem {
      expect sign_rows.any(row => row.all(entry => "{problem}".contains("\"{entry}\"")))
      expect key_or_problem(backward, "") == "{problem}"
      continue
    }

    runs = texts_of(signs, 2)
    for row in sign_rows {
      expect name_that_stops(look_alikes, row, runs.map(run => "ê{run}"), runs) is none
    }

    reordered = LookAlikes.new(backward)
    expect runs.all(run => reordered.key("k{run}") == look_alikes.key("k{run}"))
  }
}

// Returns the runs that come of swapping entries in a row, or of typing the same signs in another
// order that Unicode takes for the same, without passing through a longer run.
fn reachable(rows: [List<Text>], run: Str, max_signs: Int) -> Set<Text> {
  var seen = Set<Text>(), waiting: List<Text> = [run]
  while waiting.pop() is some(next) {
    if next.char_count() > max_signs or not seen.add(next) { continue }

    for (at, _) in unicode.char_indices(next) {
      var spellings = copy rows
      if next[at..].char_list() is [a, b, ..] and unicode.nfd("{a}{b}") == unicode.nfd("{b}{a}") {
        spellings.push(["{a}{b}", "{b}{a}"])
      }

      for row in spellings {
        for from in row {
          rest = next[at..].strip_prefix(from) else continue
          waiting.append(row.map(to => next[..at] + to + rest))
        }
      }
    }
  }

  seen
}

test "two runs of signs match just if the table's swaps lead from one to the other" (seed: u32) {
  var rng = random.new(seed)
  (signs, rows) = drawn_table(edit rng)
  look_alikes = LookAlikes.new(rows) catch _ { return }
  runs = texts_of(signs, 2)
  for key, group in runs.group_by(run => look_alikes.key("k{run}")) {
    found = reachable(rows, group[0], max(key.char_count(), 4))
    expect runs.filter(run => found.has(run)) == group
  }
}

test "a row with an accented letter needn't apply under a second accent or a vowel sign" {
  look_alikes = LookAlikes.new([["ơ", "o"], ["ज" + nukta, "ज"]])
  expect look_alikes.key("Sơn") == look_alikes.key("Son")
  expect look_alikes.key("Lợi") != look_alikes.key("Lọi")
  expect look_alikes.key("ज{nukta}{o}या") != look_alikes.key("ज{o}या")
}

test "a letter can be listed with its signs, where a row wouldn't reach them" {
  look_alikes = LookAlikes.new([["ơ", "o"], ["ợ", "ọ"], ["క\u{c48}", "క\u{c46}"]])
  expect look_alikes.key("Lợi") == look_alikes.key("Lọi")
  expect look_alikes.key("క\u{c48}క") == look_alikes.key("క\u{c46}క")
}
