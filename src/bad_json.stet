// Words a mistake in the studio's JSON so that they can find it. The JSON library's own message
// is made for a log, and leaves out some places and the names of some fields.
import json
import scan

const half_pair = "has half of a surrogate pair"
const not_utf8 = "must be JSON in UTF-8"
const unnamed_field = "the name at column"

// `error` is what came of reading `input`. The result may have control characters from that.
pub fn describe(error: json.Error, input: [u8]) -> Text {
  reason = "{error.reason}"
  if (reason == half_pair or reason == not_utf8) and bad_encoding(input) is some(words) {
    return words
  }

  if reason.contains(unnamed_field) {
    return "{error}".replace(unnamed_field, "the field \"{unknown_field(error)}\" at column")
  }

  // A star stands for a field that's been left out of the path.
  if error.logged_path().contains("*") { error.public_message() } else { "{error}" }
}

// The whole path ends with the field as it was written. A long one is cut short, perhaps inside an
// escape.
fn unknown_field(error: json.Error) -> Text {
  parent = error.logged_path()
  written = if parent.is_empty() { error.path[..] } else { error.path.trim_prefix("{parent}.") }
  json.unquote("\"{written}\"") else written
}

// Describes the first place of either kind, whichever kind the library noticed.
fn bad_encoding(input: [u8]) -> Text? {
  text = input.strip_prefix("\u{feff}") else input
  var at = 0
  while text.decode_char(at) is some((_, size)) {
    if starts_with_half_pair(text[at..]) { return "{half_pair} at {place_after(text[..at])}" }

    escape = scan.unicode_escape(text[at..])
    at += if text[at..].starts_with(`\\`) { 2 } else { escape.map(found => found.1) else size }
  }

  if at == text.size { return none }
  "{not_utf8}, but has a bad byte at {place_after(text[..at])}"
}

fn starts_with_half_pair(text: [u8]) -> Bool {
  digits = text.strip_prefix(`\u`)?.slice(0, 4) else return false
  digits.parse_digits(16) is not none and scan.unicode_escape(text) is none
}

fn place_after(start: [u8]) -> Text {
  position = scan.position(start.utf8() else panic("that's before any bad byte"), start.size)
  "line {position.line}, column {position.column}"
}
