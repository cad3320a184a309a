import ./helpers { all_characters, is_padding, texts_of }

fn usual() -> Rulebook {
  Rulebook.new(Formats {}, [["i", "1"], ["m", "rn"]], ["Admin", " Root "])
}

test "names in any script are allowed" {
  name = each("Al", "2Pac", "Zoë", "Zoe\u{308}", "Алёна", "龍王", "किरण", "Abcdefghijklmnop")
  expect usual().fault(each(Kind.all), name) is none
}

test "lengths count code points" {
  expect usual().fault(:character, each("", "A", "龍")) == :too_short
  expect usual().fault(:character, "龍".repeat(16)) is none
  expect usual().fault(:character, "a".repeat(17)) == :too_long
  expect usual().fault(:guild, "a".repeat(24)) is none
  expect usual().fault(:guild, "a".repeat(25)) == :too_long
}

test "symbols, invisible characters and loose accents are refused" {
  name =
    each("Bob!", "Bo\nb", "Bo\u{200b}b", "Bob\u{3164}", "Bob\u{fe0f}", "\u{301}Bob", "B2\u{301}")
  expect usual().fault(each(Kind.all), name) == :bad_character
}

test "each kind has its own punctuation" {
  expect usual().fault(:guild, "Night's Watch") is none
  expect usual().fault(:character, "Night Watch") == :bad_character
  expect usual().fault(:guild, each(" Watch", "Watch ", "Night  Watch")) == :bad_spacing
  expect usual().fault(:guild, "- -") == :no_letters
}

test "a game can forbid digits" {
  formats = Formats { character: Format { min_length: 2, max_length: 12, allows_digits: false } }
  rules = Rulebook.new(formats, [], [])
  expect rules.fault(:character, "Bob2") == :bad_character
  expect rules.fault(:guild, "Bob2") is none
}

test "a reserved name covers its look-alikes, but not longer names" {
  expect usual().fault(each(Kind.all), each("Admin", "ADM1N", "Adrnin", "root")) == :reserved
  expect usual().fault(:character, each("Badminton", "Admi", "dmin")) is none
}

// Each piece is one code point, and its class is written by hand.
table Piece    | text: Text  | class: Class {
  latin        | "a"         | :letter
  capital      | "Z"         | :letter
  accented     | "é"         | :letter
  ideograph    | "\u{20000}" | :letter
  accent       | "\u{301}"   | :accent
  vowel_sign   | "\u{93f}"   | :accent
  digit        | "7"         | :digit
  arabic_digit | "\u{667}"   | :digit
  space        | " "         | :sign
  hyphen       | "-"         | :sign
  dash         | "\u{2013}"  | :sign
  filler       | "\u{3164}"  | :sign
  blank        | "\u{13441}" | :sign
  blank_accent | "\u{16fe4}" | :sign
  stroke       | "\u{640}"   | :stroke
  selector     | "\u{fe0f}"  | :sign
}

type Class = letter | stroke | accent | digit | sign

// The rules for a valid name in NOTES.md, if the format lists only a space and a hyphen.
fn is_valid(name: [Piece], format: Format) -> Bool {
  for at, piece in name {
    is_allowed = match piece.class {
      :letter | :stroke => true
      :accent => name[..at].last_where(earlier => earlier.class is not :accent)?.class
        is some(:letter | :stroke)
      :digit => format.allows_digits
      :sign => piece is :hyphen
        or (piece is :space and 0 < at < name.size - 1 and name[at - 1] is not :space)
    }

    if not is_allowed { return false }
  }

  format.min_length <= name.size <= format.max_length
    and name.any(piece => piece.class is :letter | :digit)
}

test "every short name is valid just if the rules say so" {
  format = Format {
    min_length: 2,
    max_length: 4,
    allows_digits: each(true, false),
    punctuation: " -",
  }

  rules = Rulebook.new(Formats { guild: format }, [], [])
  var names: List<List<Piece>> = [[]]
  for _ in 0..4 {
    names = names.flat_map(name => Piece.all.map(piece => name + [piece]))
    for name in names {
      text = name.map(piece => piece.text).join("")
      expect (rules.fault(:guild, text) is none) == is_valid(name, format)
    }
  }
}

test "a name is reserved only if the whole of it matches a reserved one" (name: Text) {
  if name.is_empty() or not name.is_ascii() { return }
  expect usual().fault(each(Kind.all), each(name + "Admin", "Admin" + name, "Ad{name}min"))
    != :reserved
}

test "no padding gets past a reserved name, even behind a space, or is a name by itself" {
  rules = usual()
  for one in all_characters().filter(character => is_padding(character)) {
    for name in ["{one}Admin", "Ad{one}min", "Admin{one}", "Admin {one}", "{one} Admin {one}"] {
      expect rules.fault(:guild, name) is not none
    }

    expect rules.fault(:guild, "{one}{one}") is not none
  }
}

test "a stroke is valid wherever a letter is, but isn't one" {
  expect usual().fault(:guild, each("ـسالم", "سـَالم", "سالم ـ", "سالم ـ علي", "ـ7")) is none
  expect usual().fault(:guild, each("ـــ", "ـ ـ", "ـَـ", "\u{fe77}\u{fe77}")) == :no_letters
}

fn allowing(punctuation: Str) -> Rulebook {
  guild = Format { min_length: 1, max_length: 24, punctuation }
  Rulebook.new(Formats { guild }, [], ["Admin"])
}

fn all_spaces() -> List<Text> {
  all_characters().filter(one => one.is_space()).map(one => "{one}")
}

test "spacing is bad just if an allowed space leaves a word with nothing to see" {
  invisible = each("\u{200c}", "\u{3164}", "\u{13441}", "\u{16fe4}")
  for space in all_spaces() {
    rules = allowing(" " + space + invisible)
    for name in texts_of(["a", " ", space, invisible], 5) {
      words = name.replace(invisible, "").replace(space, " ").split(' ').list()
      has_empty_word = words.size > 1 and words.has("")
      expect (rules.fault(:guild, name) == :bad_spacing) == has_empty_word
      expect (rules.fault(:guild, name) is none) == (name.has('a') and not has_empty_word)
    }
  }
}

test "no spaces or padding at its ends get past a name, whatever the format allows" {
  for space in all_spaces() {
    rules = allowing(" \u{200c}" + space)
    ends = texts_of([" ", space, "\u{200c}", "\u{640}"], 2)
    for name in ends.flat_map(start => ends.map(end => "{start}Red Fox{end}")) {
      expect rules.fault(:guild, name) is not none or rules.key(name) == rules.key("Red Fox")
      expect rules.fault(:guild, name.replace("Red Fox", "Admin")) is not none
    }
  }
}

test "a space or an invisible character that the format doesn't allow is a bad character" {
  name = each("Fox\u{3000}", "Red \u{a0}Fox", "Fox \u{200c}", "Red \u{200c} Fox")
  expect usual().fault(:guild, name) == :bad_character
  expect usual().fault(:character, "Fox ") == :bad_spacing
}
