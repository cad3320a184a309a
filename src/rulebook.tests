fn usual() -> Rulebook {
  Rulebook.new(Formats {}, [["i", "1"], ["m", "rn"]], ["Admin", " Root "])
}

test "names in any script are allowed" {
  name = each("Al", "2Pac", "Zoë", "Zoe\u{308}", "Алёна", "龍王", "किरण", "Abcdefghijklmnop")
  expect usual().fault(each(Kind.all), name) is none
}

test "lengths count code points" {
  expect usual().fault(:character, each("", "A", "龍")) == :too_short
  expect usual().fault(:character, "龍".repeat(16)) is none
  expect usual().fault(:character, "a".repeat(17)) == :too_long
  expect usual().fault(:guild, "a".repeat(24)) is none
  expect usual().fault(:guild, "a".repeat(25)) == :too_long
}

test "symbols, invisible characters and loose accents are refused" {
  name =
    each("Bob!", "Bo\nb", "Bo\u{200b}b", "Bob\u{3164}", "Bob\u{fe0f}", "\u{301}Bob", "B2\u{301}")
  expect usual().fault(each(Kind.all), name) == :bad_character
}

test "each kind has its own punctuation" {
  expect usual().fault(:guild, "Night's Watch") is none
  expect usual().fault(:character, "Night Watch") == :bad_character
  expect usual().fault(:guild, each(" Watch", "Watch ", "Night  Watch")) == :bad_spacing
  expect usual().fault(:guild, "- -") == :no_letters
}

test "a game can forbid digits" {
  formats = Formats { character: Format { min_length: 2, max_length: 12, allows_digits: false } }
  rules = Rulebook.new(formats, [], [])
  expect rules.fault(:character, "Bob2") == :bad_character
  expect rules.fault(:guild, "Bob2") is none
}

test "a reserved name covers its look-alikes, but not longer names" {
  expect usual().fault(each(Kind.all), each("Admin", "ADM1N", "Adrnin", "root")) == :reserved
  expect usual().fault(:character, "Badminton") is none
}
