// Which look-alike tables the command accepts, and its words for those that it refuses.
import server/scenarios { CommandResult }
import ../helpers { ideograph }
import ./driver { anns_and_bens, bens_letters, merge_json, refusal, run_tool, was_later }

with scenarios

fn run_with_table(rows: List<List<Text>>) -> CommandResult {
  run_tool("", merge_json(anns_and_bens(["Ann"], ["Bob"]), look_alikes: rows))
}

test "a table is refused if an entry stands for ASCII that isn't listed with it" {
  expect run_with_table([["B", "ß"]]) == refusal(
    `the look-alike table's entry "ß" has the plain spelling "ss", so its row would apply to `
      + `that too: remove the entry, or add "ss" to its row`
  )

  expect run_with_table([["f", "ſ"], ["s", "5"]]) == refusal(
    `the look-alike table's entry "ſ" has the plain spelling "s", so its row would apply to `
      + `that too: remove the entry, or add "s" to its row`
  )
}

test "a studio that lists an entry's plain spelling too gets what it asked for" {
  rows: List<List<Text>> = [["B", "ß"], ["ß", "ss"], ["a", "Ａ", "@"]]
  input = merge_json(anns_and_bens(["Boss"], ["Bob"]), look_alikes: rows)
  expect run_tool("--player ben", input) == bens_letters([("Bob", was_later, "Bob2")])
}

test "a tangled table's entries are named as the studio typed them" {
  entry = each("ol", "OL", "ól")
  expect run_with_table([["l", "1"], ["d", "cl", entry]]) == refusal(
    "the look-alike table can't match \"d\" with \"{entry}\": each row needs a single letter, "
      + "which may look like only one run of other letters"
  )
}

// Each row makes an ideograph look like two of the next.
fn doubling_rows(count: Int) -> List<List<Text>> {
  List.filled_by(count, at => [ideograph(at), ideograph(at + 1).repeat(2)])
}

test "seven or more doubling rows are refused" {
  expect run_with_table(doubling_rows(each(7, 40))) == refusal(
    "the look-alike table's rows, applied to one another, spell one letter out as more than 64 "
      + "letters"
  )
}

test "six doubling rows are accepted, as is a min_length of 255 with any max_length" {
  input = merge_json(
    anns_and_bens(["Straße"], ["STRASSE"]),
    look_alikes: doubling_rows(6),
    policy: `"formats": {"guild": {"min_length": 255, "max_length": 1000000000000}}`,
  )

  expect run_tool("--player ben", input) == bens_letters([("STRASSE", was_later, "STRASSE2")])
}

test "a row of vowel signs applies, and joins no others" {
  anns: List<Text> = ["ம\u{bcb}கன்", "म\u{94b}हन", "മ\u{d4b}ഹന", "ম\u{9cb}হন", "ம\u{bc7}கன்"]
  lost: List<Text> = ["ம\u{bca}கன்", "म\u{93e}\u{947}हन", "മ\u{d4a}ഹന", "ম\u{9cc}হন"]
  rows: List<List<Text>> = [
    ["\u{bcb}", "\u{bca}"],
    ["\u{94b}", "\u{93e}\u{947}"],
    ["\u{d4b}", "\u{d4a}"],
    ["\u{9cb}", "\u{9cc}"],
  ]

  input = merge_json(anns_and_bens(anns, lost + ["ம\u{bc6}கன்"]), look_alikes: rows)
  expect run_tool("--player ben", input)
    == bens_letters(lost.map(name => (name, was_later, name + "2")))
}

test "a row that pairs a vowel sign with its own first half applies" {
  lost = "ಗ\u{cc0}ತಾ"
  input = merge_json(anns_and_bens(["ಗ\u{cbf}ತಾ"], [lost]), look_alikes: [["\u{cbf}", "\u{cc0}"]])
  expect run_tool("--player ben", input) == bens_letters([(lost, was_later, lost + "2")])
}

test "a row of signs and a row with an accented letter apply together, but not under another accent" {
  claimants = anns_and_bens(["ಗ\u{cbf}ತಾ", "Sơn", "Lợi"], ["ಗ\u{cc0}ತಾ", "Son", "Lọi"])
  input = merge_json(claimants, look_alikes: [["\u{cbf}", "\u{cc0}"], ["ơ", "o"]])
  expect run_tool("--player ben", input)
    == bens_letters([("ಗ\u{cc0}ತಾ", was_later, "ಗ\u{cc0}ತಾ2"), ("Son", was_later, "Son2")])
}

// Another accent could come between the two that U+0C48 is made of.
test "a row of signs that can't apply is refused, and named as it was typed" {
  expect run_with_table([["\u{c48}", "\u{c46}"]]) == refusal(
    "the look-alike table's row of accents or vowel signs \"\u{c46}\", \"\u{c48}\" can't be applied "
      + "everywhere: list each letter with those signs instead"
  )
}
