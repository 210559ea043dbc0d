// What several modules' tests share.
import random
import ./style
import ./widths

// Letters, digits, spaces and hyphens are 1 wide, signs take no room, and nothing else is listed.
pub fn narrow_listing() -> widths.Listing {
  letters = "अ आ इ ई उ ऊ ए ओ क ख ग घ च छ ज झ ट ठ ड ढ ण त थ द ध न प फ ब भ म य र ल ळ व श ष स ह"
  glyphs = Map<Text, widths.Width>.of_pairs([
    (letters, 1),
    ("० १ २ ३ ४ ५ , ; : ? ‘ ’ . a b 😀 \u{a0}", 1),
    ("…", 1),
    (
      "ा ि ी \u{0941} \u{0942} \u{0943} \u{0947} \u{0948} \u{094b} \u{094c} \u{0902} \u{93c} \u{94d}",
      0,
    ),
  ])
  widths.Listing { space: 1, hyphen: 1, glyphs }
}

pub fn narrow_table() -> widths.Table {
  widths.Table(narrow_listing()) catch e { panic("{e}") }
}

pub fn house_style() -> style.Style {
  abbreviations =
    Map<Text, Text>.of_pairs([("महानगरपालिका", "मनपा"), ("जिल्हा परिषद", "जि. प."), ("रुपये", "रु.")])
  file = style.File { displays: Map(), abbreviations, essential: ["संभाव्य"] }
  style.Style(file) catch e { panic("{e.message}") }
}

// Each of these letters and vowel signs can also be typed in two strokes.
const in_two_strokes: List<(Char, Text)> = [
  ('\u{94b}', "\u{93e}\u{947}"),
  ('\u{94c}', "\u{93e}\u{948}"),
  ('\u{949}', "\u{93e}\u{945}"),
  ('आ', "अ\u{93e}"),
  ('ओ', "अ\u{94b}"),
  ('औ', "अ\u{94c}"),
  ('ऑ', "अ\u{949}"),
  ('ओ', "आ\u{947}"),
  ('औ', "आ\u{948}"),
  ('ऑ', "आ\u{945}"),
  ('ॲ', "अ\u{945}"),
  ('ऱ', "र\u{93c}"),
]

// Every way to type one of a text's characters in two strokes, or to strike one of its signs twice.
pub fn retypings(text: Str) -> List<Text> {
  var typings = List<Text>(), at = 0
  for c in text.chars {
    (before, after) = (text[..at], text[at + c.utf8_size()..])
    if c is '\u{901}'..='\u{903}' | '\u{93c}' | '\u{93e}'..='\u{94d}' {
      typings.push("{before}{c}{c}{after}")
    }

    for (whole, strokes) in in_two_strokes {
      if c == whole { typings.push("{before}{strokes}{after}") }
    }

    at += c.utf8_size()
  }

  typings
}

// Makes any number of those changes, each on top of the last.
pub fn retyped(edit rng: random.Rng, text: Str) -> Text {
  var typed = copy text
  for _ in 0..rng.below(text.char_count() + 1) { typed = rng.choice(retypings(typed)) else break }

  typed
}
