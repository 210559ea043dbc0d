// Measures syllables with a display's width table.
import json { Json }
import unicode
import ./syllables { Syllable }

// In whatever unit the display uses, such as pixels.
pub type Width = Int where 0 <= it <= 65_535

// A table as the operator writes it.
pub data Listing is Json {
  space: Width,
  hyphen: Width,
  glyphs: Map<Text, Width>,  // Each key is one or more glyphs, with spaces between them.
  other: Width? = none,      // for each character that isn't listed
}

pub type Table {
  pub readonly space: Width,
  pub readonly hyphen: Width,
  glyphs: Map<List<Char>, Width>,  // by the `chars` of their Strokes
  longest_glyph: Size,
  other: Width?,
}
  claim every glyph, _ in @glyphs { glyph.size <= @longest_glyph }

pub type ListingError = listed_twice(Text) | several_syllables(Text)

ListingError is Shown {
  fn text(self) -> Text {
    match self {
      :listed_twice(glyph) => "the glyph {glyph} has two widths"
      :several_syllables(glyph) => "the glyph {glyph} is more than one syllable"
    }
  }
}

// A glyph or a syllable, as a display draws it. Unlike `words.spelling`, which is for matching
// words, this keeps each joiner and each stroke of a vowel or a sign, since they affect its width.
//
// `chars` only evens out the typings that are drawn alike. NFD does that for a nukta, but not for
// the eyelash र or ॲ. `typed` lines up with `chars`, and still has the eyelash र's joiner, which
// shows that it's a half form.
type Strokes { chars: List<Char>, typed: List<Char> } where chars.size == typed.size

fn Strokes.new(text: Str) -> Strokes {
  typed = unicode.nfd(text).replace("अ\u{200d}\u{945}", "अ\u{945}").replace("ॲ", "अ\u{945}")
  Strokes {
    chars: typed.replace("र\u{94d}\u{200d}", "र\u{93c}\u{94d}").char_list(),
    typed: typed.char_list(),
  }
}

// A display draws such a virama under a whole letter, and not as a half form.
fn Strokes.has_visible_virama(self, at: Size) -> Bool {
  @typed[at] == syllables.virama
    and not (@typed.get(at + 1) is some(next)
      and (syllables.is_consonant(next) or next == '\u{200d}'))
}

pub fn Table.new(listing: Listing) -> Table fails ListingError {
  var glyphs = Map<List<Char>, Width>(), longest_glyph = 1
  glyphs[[' ']] = listing.space
  glyphs[['-']] = listing.hyphen
  for row, width in listing.glyphs {
    for glyph in row.words() {
      chars = Strokes(glyph).chars
      if syllables.split(glyph).size > 1 { fail :several_syllables(glyph) }
      if glyphs.has(chars) { fail :listed_twice(glyph) }
      longest_glyph = max(longest_glyph, chars.size)
      glyphs[chars] = width
    }
  }

  Table {
    space: listing.space,
    hyphen: listing.hyphen,
    glyphs,
    longest_glyph,
    other: listing.other,
  }
}

// Whether a listed glyph may stand for the characters from `start` up to `end`. One that ends with
// a letter's virama only may before a consonant or a zero-width joiner.
spec fn Strokes.allows_glyph(self, start: Int, end: Int) -> Bool {
  end - start == 1
    or @typed.get(end - 1) != '\u{94d}'
    or @typed.get(end)
      is some('क'..='ह' | '\u{958}'..='\u{95f}' | '\u{978}'..='\u{97f}' | '\u{200d}')
}

// README.md's rule for measuring, from `at` on, which takes the longest listed glyph that's allowed
// each time. `size` is the longest that's still to be tried. Keep it apart from the code, so that
// one slip can't change both.
spec fn Table.width_by_rule(self, text: Strokes, at: Int, size: Int) -> Int? {
  decreases (text.chars.size - at, size)

  left = text.chars.size - at
  if at < 0 or left <= 0 { return 0 }
  if not 1 <= size <= left {
    unlisted = if text.chars[at] is '\u{200c}' | '\u{200d}' { 0 } else { try @other }
    return unlisted + try @width_by_rule(text, at + 1, left - 1)
  }

  if text.allows_glyph(at, at + size) and @glyphs.get(text.chars[at..at + size]) is some(width) {
    return width + try @width_by_rule(text, at + size, left - size)
  }

  @width_by_rule(text, at, size - 1)
}

spec fn Table.width_from(self, text: Strokes, at: Int) -> Int? {
  @width_by_rule(text, at, text.chars.size - at)
}

spec fn plus(width: Int, rest: Int?) -> Int? { width + try rest }

// Finds the longest glyph that counts at this place, and returns its size and its width.
fn Table.glyph_at(self, text: Strokes, at: Size) -> (Int, Width)? {
  require at < text.chars.size
  claim match result {
    some((size, width)) => 1 <= size <= text.chars.size - at
      and @width_from(text, at) == plus(width, @width_from(text, at + size))
    none => @width_from(text, at) is none
  }

  proof longer_is_not_listed(self, text, at, text.chars.size - at)
  for size in reverse 1..min(text.chars.size - at, @longest_glyph) + 1 {
    invariant @width_from(text, at) == @width_by_rule(text, at, size - 1)

    if size > 1 and text.has_visible_virama(at + size - 1) { continue }
    if @glyphs.get(text.chars[at..at + size]) is some(width) { return (size, width) }
  }

  (1, if syllables.is_joiner(text.chars[at]) { 0 } else { try @other })
}

proof fn longer_is_not_listed(widths: Table, text: Strokes, at: Int, size: Int) {
  require 0 <= at, 0 <= size <= text.chars.size - at
  claim widths.width_by_rule(text, at, size)
    == widths.width_by_rule(text, at, min(size, widths.longest_glyph))
}

// Returns none if the table has no width for some part of the syllable.
pub fn Table.measure(self, syllable: Syllable) -> Int? {
  claim result == @width_from(Strokes(syllable.text()), 0)

  text = Strokes(syllable.text())
  var at = 0, total = 0
  while at < text.chars.size {
    invariant @width_from(text, 0) == plus(total, @width_from(text, at))

    (size, width) = try @glyph_at(text, at)
    at += size
    total += width
  }

  total
}

// Whether each syllable has a width, and together they make this one.
pub spec fn Table.adds_up(self, written: [Syllable], width: Int) -> Bool {
  (every syllable in written { @measure(syllable) is not none })
    and written.sum(syllable => @measure(syllable) else 0) == width
}

pub fn Table.measure_text(self, text: Str) -> Int? {
  claim if result is some(width) { @adds_up(syllables.split(text), width) }

  written = syllables.split(text)
  var total = 0
  for syllable in written { total += try @measure(syllable) }

  total
}
