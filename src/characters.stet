// The kinds of character that matter both to which names match and to which are valid.
import unicode

// Arabic's stretching stroke, which only makes a word wider.
pub const stroke = "\u{640}"

// Unicode's own list leaves out two blank hieroglyphs and the Khitan filler.
pub fn is_invisible(character: Char) -> Bool {
  unicode.is_default_ignorable(character) or character is '\u{13441}' | '\u{13442}' | '\u{16fe4}'
}

// A name reads the same with these as without them.
pub fn never_counts(character: Char) -> Bool { character == '\u{640}' or is_invisible(character) }

// Unicode calls a stroke a letter, and also some forms of a vowel sign that are drawn on one.
pub fn is_stroke(character: Char) -> Bool {
  character == '\u{640}'
    or (character is '\u{fb50}'..='\u{feff}' and unicode.nfkd("{character}").starts_with(stroke))
}

pub fn is_mark(character: Char) -> Bool {
  unicode.category(character) is :nonspacing_mark | :spacing_mark | :enclosing_mark
}
