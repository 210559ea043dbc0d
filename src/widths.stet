// Measures syllables with a display's width table.
import json { Json }
import unicode
import ./syllables { Syllable }

// In whatever unit the display uses, such as pixels.
pub type Width = Int where 0 <= it <= 65_535

// A table as the operator writes it.
pub data Listing is Json {
  space: Width,
  hyphen: Width,
  glyphs: Map<Text, Width>,  // Each key is one or more glyphs, with spaces between them.
  other: Width? = none,      // for each character that isn't listed
}

pub type Table {
  pub readonly space: Width,
  pub readonly hyphen: Width,
  glyphs: Map<List<Char>, Width>,  // in NFD, so that both spellings of ऱ are found
  longest_glyph: Int,
  other: Width?,
}

pub type ListingError = listed_twice(Text) | several_syllables(Text)

ListingError is Shown {
  fn text(self) -> Text {
    match self {
      :listed_twice(glyph) => "the glyph {glyph} has two widths"
      :several_syllables(glyph) => "the glyph {glyph} is more than one syllable"
    }
  }
}

pub fn Table.new(listing: Listing) -> Table fails ListingError {
  var glyphs = Map<List<Char>, Width>(), longest_glyph = 1
  glyphs[[' ']] = listing.space
  glyphs[['-']] = listing.hyphen
  for row, width in listing.glyphs {
    for glyph in row.words() {
      chars = unicode.nfd(glyph).char_list()
      if syllables.split(glyph).size > 1 { fail :several_syllables(glyph) }
      if glyphs.has(chars) { fail :listed_twice(glyph) }
      longest_glyph = max(longest_glyph, chars.size)
      glyphs[chars] = width
    }
  }

  Table {
    space: listing.space,
    hyphen: listing.hyphen,
    glyphs,
    longest_glyph,
    other: listing.other,
  }
}

// Finds the longest glyph that these characters begin with, and returns its size and its width.
fn Table.first_glyph(self, chars: [Char]) -> (Int, Width)? {
  for size in reverse 1..min(chars.size, @longest_glyph) + 1 {
    if @glyphs.get(chars[..size]) is some(width) { return (size, width) }
  }

  (1, if syllables.is_joiner(chars[0]) { 0 } else { try @other })
}

// Returns none if the table has no width for some part of the syllable.
pub fn Table.measure(self, syllable: Syllable) -> Int? {
  chars = unicode.nfd(syllable.text()).char_list()
  var at = 0, total = 0
  while at < chars.size {
    (size, width) = try @first_glyph(chars[at..])
    at += size
    total += width
  }

  total
}

pub fn Table.measure_text(self, text: Str) -> Int? {
  var total = 0
  for syllable in syllables.split(text) { total += try @measure(syllable) }
  total
}
