// The first step of matching, and the only one that doesn't depend on the studio's table.
import unicode
import ./characters { is_invisible, never_counts, stroke_text }

// Removes the differences that never count: case, width, style, padding, and how an accent was
// typed. In the result, each accent is a character of its own, in Unicode's order.
pub fn plain_spelling(text: Str) -> Text {
  if text.is_ascii() { return text.lower_ascii() }

  decomposed = unicode.nfkd(without_padding(text))

  // A vowel sign that's drawn on a stroke has only now been parted from it.
  if decomposed.contains(stroke_text) { return plain_spelling(decomposed) }
  unicode.nfkd(unicode.fold_full(decomposed))
}

// Padding is the characters that never count, and any spaces that only they keep from an end.
// "Admin ـ" is a valid name, so its space has to go with its stroke, or it could pose as "Admin".
// A name that has a space at an end already keeps its spaces, and is refused for them.
fn without_padding(text: Str) -> Text {
  inner = if has_space_at_an_end(text) {
    text
  } else {
    unicode.trim_where(text, character => never_counts(character) or character.is_space())
  }

  var counted = ""
  for character in inner.chars {
    if not never_counts(character) { counted.push_char(character) }
  }

  counted
}

// An invisible character doesn't hide the space, but a stroke does.
fn has_space_at_an_end(text: Str) -> Bool {
  visible = unicode.trim_where(text, is_invisible)
  unicode.trim(visible) != visible
}
