// Applies the look-alike table's rows of signs, which are accents and vowel signs. Such a row has
// to reach inside a letter, where a sign may have several parts, and others beside it.
//
// A name goes through three stages, and `Signs.new` builds them from the rows in the same order:
//
// 1. Layers (`in_order`). Unicode sorts a letter's signs, and may put two that look alike on
//    different sides of a third. So a row's single signs are given one layer, and the name is
//    sorted again. They're then in the same place, and the swaps of characters make them one sign.
// 2. Spelling out (`apply`). A sign that looks like a run of others is replaced by that run, as
//    Hindi's o is by aa and e. That's the first choice, since it works however runs overlap.
// 3. Swaps of runs (`apply`). What's left pairs two runs, or a sign with a run that has it. The
//    longer is replaced by the shorter, until none is left. A swap is only kept if that gives one
//    result, whichever is applied first, and gives it quickly.
import unicode
import ./character_swaps { CharacterSwaps }
import ./characters { is_mark }
import ./plain_spelling { plain_spelling }

pub type Signs {
  // The signs that take the layer of one that they look like.
  moved: Map<Char, Layer> = Map(),
  // The signs that look like a run of others. No run here has a sign that is itself spelled out.
  spelled: Map<Char, Text> = Map(),
  // The rest, which never disagree with one another.
  swaps: List<RunSwap> = [],
}

// Unicode sorts a letter's signs by where they're drawn, so a dot below goes before an acute
// however they were typed. Signs of one layer keep their order, and nothing passes a sign of
// layer 0.
type Layer = Int

// `to` is the shorter, or else the earlier as text, so swapping always comes to an end.
data RunSwap { from: Text, to: Text }

// Rows can multiply each other's runs. A sign that would be longer than this isn't spelled out.
const max_spelled_signs = 64

// Two kinds of sign aren't all marks in a plain spelling. Thai's and Lao's AM end in what Unicode
// calls a letter, but can be swapped like any other. Greek's iota subscript becomes the letter
// iota, which can't be told from any other iota, so it's only a sign as it's typed.
const thai_am = "\u{e4d}\u{e32}"
const lao_am = "\u{ecd}\u{eb2}"
const iota_subscript = "\u{345}"

pub fn are_signs(plain: Str) -> Bool {
  plain.replace(thai_am, "").replace(lao_am, "").chars.all(is_mark)
}

pub fn is_typed_as_signs(typed: Str) -> Bool {
  are_signs(plain_spelling(typed.replace(iota_subscript, "")))
}

// Takes rows of plain spellings that share no entry, and uses the entries that are signs. What
// can't be applied everywhere is left out, so the caller has to check that each row's signs now
// match.
pub fn Signs.new(all_rows: [List<Text>], characters: CharacterSwaps) -> Signs {
  rows = all_rows.map(row => row.filter(entry => are_signs(entry))).filter(row => row.size > 1)
  var signs = Signs {}
  for number, row in rows { signs.share_layer(row, number) }

  groups = rows
    .flat_map(row => signs.by_layer(row))
    .map(group => shortest_first(group.map(entry => characters.apply(entry))))

  for group in groups {
    for entry in group { signs.spell_out(group[0], entry) }
  }

  // Short ones go first, since they may be all that the longer ones need.
  for group in groups.sorted_by(group => group[group.size - 1].char_count()) { signs.join(group) }
  signs
}

// Sorts a plain spelling as Unicode would, if signs that look alike had one layer.
pub fn Signs.in_order(self, take text: Text) -> Text {
  if @moved.is_empty() or not text.chars.any(character => @moved.has(character)) { return text }

  var ordered = ""
  for run in text.char_list().chunks_by(character => @layer(character) == 0) {
    for character in run.sorted_by(character => @layer(character)) { ordered.push_char(character) }
  }

  ordered
}

// Takes text that's in order, and whose characters have been swapped.
pub fn Signs.apply(self, take text: Text) -> Text {
  spelled = if @spelled.is_empty() { text } else { @spelled_out(text) }
  if not @swaps.any(swap => spelled.contains(swap.from)) { return spelled }

  var swapped = "", waiting = spelled.char_list().reversed()
  while waiting.pop() is some(character) {
    swapped.push_char(character)
    if @swaps.first_where(swap => swapped.ends_with(swap.from)) is some(swap) {
      swapped.truncate(swapped.size - swap.from.size)
      waiting.append(swap.to.char_list().reversed())
    }
  }

  swapped
}

fn Signs.layer(self, character: Char) -> Layer {
  @moved.get(character) else (unicode_layers.get(character) else 0)
}

fn Signs.layers_in(self, text: Str) -> List<Layer> {
  Set.of(text.char_list().map(character => @layer(character))).keys()
}

// Only entries that are all of one layer can be swapped for each other. Another sign could be
// sorted into the middle of one that has two, or to different sides of two whose layers differ.
fn Signs.by_layer(self, row: [Text]) -> List<List<Text>> {
  row.filter(entry => @layers_in(entry).size == 1).group_by(entry => @layers_in(entry)).values()
}

fn shortest_first(runs: [Text]) -> List<Text> { runs.sorted_by(run => (run.char_count(), run)) }

// Gives a row's single signs one layer. If they had two besides 0, then one or the other could pass
// any sign that's sorted at all, so they get a layer of their own.
fn Signs.share_layer(edit self, row: [Text], row_number: Size) {
  singles = row.filter(entry => entry.char_count() == 1).join("")
  shared = match @layers_in(singles).filter(layer => layer != 0) {
    [] => 0
    [only] => only
    else => -1 - row_number
  }

  for sign in singles.chars {
    if @layer(sign) != shared { @moved[sign] = shared }
  }
}

// A sign is spelled out where it can be, as a letter is, since runs can overlap. It isn't if
// another row has made a letter of any part, because that would change where a name's letters
// start.
fn Signs.spell_out(edit self, first: Str, second: Str) {
  [sign] = @spelled_out(first).char_list() else return
  run = @spelled_out(second)
  if not is_mark(sign) or not run.chars.all(is_mark) or run.contains("{sign}") { return }

  var spelled = copy @spelled
  for _, edit earlier in spelled { earlier = earlier.replace("{sign}", run) }
  spelled[sign] = run
  if spelled.all((_, text) => text.char_count() <= max_spelled_signs) { @spelled = spelled }
}

fn Signs.spelled_out(self, text: Str) -> Text {
  var spelled = ""
  for character in text.chars {
    if @spelled.get(character) is some(run) {
      spelled.add(run)
    } else {
      spelled.push_char(character)
    }
  }

  spelled
}

// Adds a swap from each entry to the least of them, unless it clashes with itself or another.
fn Signs.join(edit self, entries: [Text]) {
  runs = shortest_first(entries.map(entry => @apply(entry)))
  for run in runs {
    swap = RunSwap { from: @apply(run), to: runs[0] }
    if (swap.from.char_count(), swap.from) <= (swap.to.char_count(), swap.to) { continue }

    @swaps.push(swap)
    if @swaps.any(other => feeds(swap, other) or feeds(other, swap))
        or not @swaps.all(other => @agree(swap, other) and @agree(other, swap)) {
      _ = @swaps.pop()
    }
  }
}

// Swaps that shorten nothing mustn't make work for each other, or a long name could take hours.
fn feeds(first: RunSwap, second: RunSwap) -> Bool {
  [first, second].all(swap => swap.from.char_count() == swap.to.char_count())
    and not (overlaps(first.to, second.from).is_empty()
      and overlaps(second.from, first.to).is_empty())
}

// Returns true if, wherever the second swap starts inside the first, it's the same to apply either.
fn Signs.agree(self, first: RunSwap, second: RunSwap) -> Bool {
  overlaps(first.from, second.from).all(((at, both)) => {
    @apply(first.to + both[first.from.size..])
      == @apply(both[..at] + second.to + both[at + second.from.size..])
  })
}

// Returns each offset at which `second` can start inside `first`, with the text that they then
// make.
fn overlaps(first: Str, second: Str) -> List<(Size, Text)> {
  var found = List<(Size, Text)>()
  for (at, _) in unicode.char_indices(first) {
    if first[at..].starts_with(second) {
      found.push((at, first))
    } else if second.starts_with(first[at..]) {
      found.push((at, first[..at] + second))
    }
  }

  found
}

const unicode_layers: Map<Char, Layer> = find_unicode_layers()

// These are Unicode's combining classes, renumbered from 1. The library only shows them by sorting,
// which never moves a sign of class 0.
fn find_unicode_layers() -> Map<Char, Layer> {
  // U+0334 has the lowest class above 0, which is 1, and U+0345 has the highest, 240. So every sign
  // that's sorted at all goes after the one or before the other.
  (lowest, highest) = ('\u{334}', '\u{345}')
  var movable = ""
  for code in 0..0x2_0000 {
    if Char.of(u32(code)) is some(sign) and is_mark(sign) and unicode.nfd("{sign}") == "{sign}" {
      if sorts_before(lowest, sign) or sorts_before(sign, highest) { movable.push_char(sign) }
    }
  }

  var layers = Map<Char, Layer>(), layer = 1, previous = lowest
  for sign in unicode.nfd(movable).char_list() {
    if sorts_before(previous, sign) { layer += 1 }
    layers[sign] = layer
    previous = sign
  }

  layers
}

fn sorts_before(a: Char, b: Char) -> Bool { unicode.nfd("{b}{a}") != "{b}{a}" }
