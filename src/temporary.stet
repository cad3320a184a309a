// Makes up names for claimants who have none, by putting a suffix on the name that they lost.
import ./look_alikes { Key }
import ./rulebook { Kind, Rulebook }

// These are tried in turn. 0 and 1 pass for letters, and vowels could spell a word, so they're only
// used when names are very short.
const alphabets: List<Text> = [
  "23456789",
  "bcdfghjkmnpqrstvwxz",
  "abcdefghijklmnopqrstuvwxyz0123456789",
]

pub type Generator {
  symbols: List<List<Char>>,  // What the look-alike table leaves of each alphabet.
  // How far each series has been used, so that a thousand losers of one name don't each start over.
  used: Map<Series, Size> = Map(),
}

// The names that have one prefix, and a suffix of one width from one alphabet.
data Series { prefix: Key, alphabet: Int, allows_digits: Bool, width: Int }

pub fn Generator.new(rules: Rulebook) -> Generator {
  Generator { symbols: alphabets.map(alphabet => distinct_symbols(rules, alphabet)) }
}

// Without this, a table in which all digits look alike would have us try billions of suffixes that
// all match each other.
fn distinct_symbols(rules: Rulebook, alphabet: Str) -> List<Char> {
  var seen = Set<Key>(), symbols = List<Char>()
  for symbol in alphabet.chars {
    key = rules.key("{symbol}")
    if key.char_count() == 1 and seen.add(key) { symbols.push(symbol) }
  }

  symbols
}

// Returns an allowed name whose key is free, or none if the format is too short to leave one. It
// never offers a name twice.
pub fn Generator.make(
  edit self,
  rules: Rulebook,
  kind: Kind,
  lost_name: Str,
  is_free: pure fn(Key) -> Bool,
) -> Text? {
  claim if result is some(name) { rules.fault(kind, name) is none and is_free(rules.key(name)) }

  format = rules.format(kind)
  stem = stem_for(rules, kind, lost_name)
  for alphabet, all_symbols in @symbols {
    symbols = all_symbols.filter(symbol => format.allows_digits or not symbol.is_digit())
    if symbols.is_empty() { continue }

    for width in 1..=format.max_length {
      prefix = first_characters(stem, format.max_length - width)
      series = Series {
        prefix: rules.key(prefix),
        alphabet,
        allows_digits: format.allows_digits,
        width,
      }

      edit used = @used.get_or_insert(series, 0)
      while suffix(used, symbols, width) is some(ending) {
        used += 1
        name = prefix + ending
        if rules.fault(kind, name) is none and is_free(rules.key(name)) { return name }
      }
    }
  }

  none
}

// A name that wasn't allowed isn't built on, or "Admin" would come back as "Admin2".
fn stem_for(rules: Rulebook, kind: Kind, lost_name: Str) -> Text {
  if rules.fault(kind, lost_name) is none { return lost_name }

  plain = match kind {
    :character => "Player"
    :guild => "Guild"
  }

  plain.pad_end(rules.format(kind).min_length - 1, 'x')
}

fn first_characters(text: Str, count: Int) -> Text {
  var start = ""
  for character in text.char_list().first_items(count) { start.push_char(character) }
  start
}

// Writes `number` with the symbols as its digits, or returns none if it doesn't fit the width.
fn suffix(number: Size, symbols: [Char], width: Int) -> Text? {
  require not symbols.is_empty()

  var text = "", rest = number
  for _ in 0..width {
    text = "{symbols[rest % symbols.size]}{text}"
    rest /= symbols.size
  }

  if rest == 0 { text } else { none }
}
