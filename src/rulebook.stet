// Decides which names anyone may have.
import unicode
import ./characters { is_accent, is_invisible, is_stroke_form, is_visible_letter }
import ./look_alikes { Key, LookAlikes }

pub type Kind = character | guild

pub type Length = Int where it >= 1, "must be at least 1"

// What the game accepts as a name. Lengths count Unicode code points.
pub data Format {
  min_length: Length,
  max_length: Length,
  allows_digits: Bool = true,
  punctuation: Text = "",  // The characters that are allowed besides letters and digits.
} where min_length <= max_length, "min_length is above max_length"

pub data Formats {
  character: Format = Format { min_length: 2, max_length: 16 },
  guild: Format = Format { min_length: 2, max_length: 24, punctuation: " '-" },
}

// Temporary names are padded to min_length, so a huge one would use up the memory.
const largest_min_length = 255

pub data MinLengthTooLarge { kind: Kind }

MinLengthTooLarge is Shown {
  fn text(self) -> Text {
    "policy.formats.{@kind.name}.min_length can't be above {largest_min_length}"
  }
}

pub table Fault | message: Str {
  too_short     | "is too short"
  too_long      | "is too long"
  bad_character | "has a character that names can't have"
  bad_spacing   | "has a space at one end, or two in a row"
  no_letters    | "has no letter or digit"
  reserved      | "is reserved, or looks like a reserved name"
}

pub type Rulebook { formats: Formats, look_alikes: LookAlikes, reserved: Set<Key> }

pub fn Rulebook.new(formats: Formats, look_alike_rows: [List<Text>], reserved: [Text]) -> Rulebook {
  claim succeeds
    == (formats.character.min_length <= 255
      and formats.guild.min_length <= 255
      and LookAlikes.new(look_alike_rows) succeeds)

  claim if succeeds {
    result.format(:character) == formats.character and result.format(:guild) == formats.guild
  }

  claim if succeeds {
    every name in reserved { result.reserves(result.key(unicode.trim(name))) }
  }

  claim if succeeds {
    every key: Key {
      if result.reserves(key) {
        any name in reserved { result.key(unicode.trim(name)) == key }
      }
    }
  }

  // As a `where` on Format, this would be a panic for the library's callers, and the order of the
  // JSON's fields would decide which format is named.
  if formats.character.min_length > largest_min_length {
    fail MinLengthTooLarge { kind: :character }
  }

  if formats.guild.min_length > largest_min_length { fail MinLengthTooLarge { kind: :guild } }

  look_alikes = LookAlikes.new(look_alike_rows)
  reserved_keys = Set.of(reserved.map(name => look_alikes.key(unicode.trim(name))))
  Rulebook { formats, look_alikes, reserved: reserved_keys }
}

pub fn Rulebook.format(self, kind: Kind) -> read Format {
  match kind {
    :character => @formats.character
    :guild => @formats.guild
  }
}

// Two names match if their keys are equal.
pub fn Rulebook.key(self, name: Str) -> Key { @look_alikes.key(name) }

// Returns the reason that no character, or no guild, may have this name.
pub fn Rulebook.fault(self, kind: Kind, name: Str) -> Fault? {
  claim (result == :reserved) == @reserves(@key(name))
  claim if result is none { @format(kind).has_room_for(name) }
  claim if result == :too_short { name.char_count() < @format(kind).min_length }
  claim if result == :too_long { name.char_count() > @format(kind).max_length }

  if @reserved.has(@key(name)) { return :reserved }
  @format(kind).fault(name)
}

pub spec fn Rulebook.reserves(self, key: Key) -> Bool { @reserved.has(key) }

pub spec fn Format.has_room_for(self, name: Str) -> Bool {
  @min_length <= name.char_count() <= @max_length
}

fn Format.fault(self, name: Str) -> Fault? {
  length = name.char_count()
  if length < @min_length { return :too_short }
  if length > @max_length { return :too_long }
  if @has_bad_spacing(name) { return :bad_spacing }

  var follows_letter = false, has_letter_or_digit = false
  for character in name.chars {
    is_letter = is_visible_letter(character) or (follows_letter and is_accent(character))
    if is_letter or (@allows_digits and unicode.is_digit(character)) {
      if not is_stroke_form(character) and not is_accent(character) { has_letter_or_digit = true }
    } else if not @lists(character) {
      return :bad_character
    }

    follows_letter = is_letter
  }

  if has_letter_or_digit { none } else { :no_letters }
}

fn Format.lists(self, character: Char) -> Bool {
  @punctuation.chars.any(allowed => allowed == character)
}

// Any other space or invisible character that isn't listed is left to be called a bad character.
fn Format.has_bad_spacing(self, name: Str) -> Bool {
  var has_space = false, is_word_empty = true
  for character in name.chars {
    if character == ' ' or (character.is_space() and @lists(character)) {
      if is_word_empty { return true }
      has_space = true
      is_word_empty = true
    } else if not (is_invisible(character) and @lists(character)) {
      is_word_empty = false
    }
  }

  has_space and is_word_empty
}
