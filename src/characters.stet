// The kinds of character that decide which names match, and which are valid.
import unicode

// Arabic's stretching stroke, which only makes a word wider.
const stroke: Char = '\u{640}'
pub const stroke_text = "{stroke}"

// Unicode's own list leaves out two blank hieroglyphs and the Khitan filler.
pub fn is_invisible(character: Char) -> Bool {
  unicode.is_default_ignorable(character) or character is '\u{13441}' | '\u{13442}' | '\u{16fe4}'
}

// For matching: a name reads the same with these as without them. Only the bare stroke is one,
// since a vowel sign that's drawn on a stroke still counts as that sign.
pub fn never_counts(character: Char) -> Bool { character == stroke or is_invisible(character) }

// For validity: the stroke, and the forms that draw a vowel sign on one. Unicode calls them all
// letters, but none is enough to make a name.
pub fn is_stroke_form(character: Char) -> Bool {
  character == stroke
    or (character is '\u{fb50}'..='\u{feff}'
      and unicode.nfkd("{character}").starts_with(stroke_text))
}

// For matching: anything that clings to the letter before it. A table may list any of these.
pub fn is_mark(character: Char) -> Bool {
  unicode.category(character) is :nonspacing_mark | :spacing_mark | :enclosing_mark
}

// For validity: the marks that a letter may have, including the vowel signs of scripts such as
// Devanagari and Thai. That leaves out those that are invisible, or enclose it as a keycap does.
pub fn is_accent(character: Char) -> Bool {
  unicode.category(character) is :nonspacing_mark | :spacing_mark and not is_invisible(character)
}

// For validity: Unicode has a few letters that are blank, such as the Hangul filler.
pub fn is_visible_letter(character: Char) -> Bool {
  unicode.is_letter(character) and not is_invisible(character)
}
