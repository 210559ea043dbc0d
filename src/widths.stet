// Measures syllables with a display's width table.
import json { Json }
import unicode
import ./syllables { Syllable }

// In whatever unit the display uses, such as pixels.
pub type Width = Int where 0 <= it <= 65_535

// A table as the operator writes it.
pub data Listing is Json {
  space: Width,
  hyphen: Width,
  glyphs: Map<Text, Width>,  // Each key is one or more glyphs, with spaces between them.
  other: Width? = none,      // for each character that isn't listed
}

pub type Table {
  pub readonly space: Width,
  pub readonly hyphen: Width,
  glyphs: Map<List<Char>, Width>,  // as `decomposed` spells them
  longest_glyph: Size,
  other: Width?,
}
  claim every glyph, _ in @glyphs { glyph.size <= @longest_glyph }

pub type ListingError = listed_twice(Text) | several_syllables(Text)

ListingError is Shown {
  fn text(self) -> Text {
    match self {
      :listed_twice(glyph) => "the glyph {glyph} has two widths"
      :several_syllables(glyph) => "the glyph {glyph} is more than one syllable"
    }
  }
}

// Spells a glyph in one way, however it was typed. NFD does that for a nukta, but not for the
// eyelash र or ॲ.
fn decomposed(glyph: Str) -> List<Char> {
  unicode.nfd(glyph)
    .replace("र\u{94d}\u{200d}", "र\u{93c}\u{94d}")
    .replace("अ\u{200d}\u{945}", "अ\u{945}")
    .replace("ॲ", "अ\u{945}")
    .char_list()
}

pub fn Table.new(listing: Listing) -> Table fails ListingError {
  var glyphs = Map<List<Char>, Width>(), longest_glyph = 1
  glyphs[[' ']] = listing.space
  glyphs[['-']] = listing.hyphen
  for row, width in listing.glyphs {
    for glyph in row.words() {
      chars = decomposed(glyph)
      if syllables.split(glyph).size > 1 { fail :several_syllables(glyph) }
      if glyphs.has(chars) { fail :listed_twice(glyph) }
      longest_glyph = max(longest_glyph, chars.size)
      glyphs[chars] = width
    }
  }

  Table {
    space: listing.space,
    hyphen: listing.hyphen,
    glyphs,
    longest_glyph,
    other: listing.other,
  }
}

// README.md's rule for measuring, which takes the longest listed glyph each time. `size` is the
// longest that's still to be tried. Keep it apart from the code, so that one slip can't change
// both.
spec fn Table.width_by_rule(self, chars: [Char], size: Int) -> Int? {
  decreases (chars.size, size)

  if chars.size == 0 { return 0 }
  if not 1 <= size <= chars.size {
    unlisted = if chars[0] is '\u{200c}' | '\u{200d}' { 0 } else { try @other }
    return unlisted + try @width_by_rule(chars[1..], chars.size - 1)
  }

  width = @glyphs.get(chars[..size]) else return @width_by_rule(chars, size - 1)
  width + try @width_by_rule(chars[size..], chars.size - size)
}

spec fn Table.width_of(self, chars: [Char]) -> Int? { @width_by_rule(chars, chars.size) }

spec fn plus(width: Int, rest: Int?) -> Int? { width + try rest }

// Finds the longest glyph that these characters begin with, and returns its size and its width.
fn Table.first_glyph(self, chars: [Char]) -> (Int, Width)? {
  claim match result {
    some((size, width)) =>
      1 <= size <= chars.size and @width_of(chars) == plus(width, @width_of(chars[size..]))
    none => @width_of(chars) is none
  }

  proof longer_is_not_listed(self, chars, chars.size)
  for size in reverse 1..min(chars.size, @longest_glyph) + 1 {
    invariant @width_of(chars) == @width_by_rule(chars, size - 1)

    if @glyphs.get(chars[..size]) is some(width) { return (size, width) }
  }

  (1, if syllables.is_joiner(chars[0]) { 0 } else { try @other })
}

proof fn longer_is_not_listed(widths: Table, chars: [Char], size: Int) {
  require 0 <= size <= chars.size
  claim widths.width_by_rule(chars, size)
    == widths.width_by_rule(chars, min(size, widths.longest_glyph))
}

// Returns none if the table has no width for some part of the syllable.
pub fn Table.measure(self, syllable: Syllable) -> Int? {
  claim result == @width_of(decomposed(syllable.text()))

  chars = decomposed(syllable.text())
  var at = 0, total = 0
  while at < chars.size {
    invariant 0 <= at <= chars.size and @width_of(chars) == plus(total, @width_of(chars[at..]))

    (size, width) = try @first_glyph(chars[at..])
    at += size
    total += width
  }

  total
}

// Whether each syllable has a width, and together they make this one.
pub spec fn Table.adds_up(self, written: [Syllable], width: Int) -> Bool {
  (every syllable in written { @measure(syllable) is not none })
    and written.sum(syllable => @measure(syllable) else 0) == width
}

pub fn Table.measure_text(self, text: Str) -> Int? {
  claim if result is some(width) { @adds_up(syllables.split(text), width) }

  written = syllables.split(text)
  var total = 0
  for syllable in written { total += try @measure(syllable) }

  total
}
