// What several modules' tests share.
import json
import random
import ./draft { Draft, Submission }
import ./essential
import ./style { Style }
import ./widths
import ./words

// The sample style file that README.md describes.
pub const sample_json: Str = embed "../style.json"

pub fn sample_file() -> style.File { json.decode_strict<style.File>(sample_json) }

// A style with no displays. `stems` is the members of that object, in the style file's JSON.
pub fn style_with(
  abbreviations: [(Text, Text)] = [],
  essential: [Text] = [],
  endings: [Text] = [],
  stems: Str = "",
  essential_stems: [Text] = [],
) -> Style {
  Style(style.File {
    ..json.decode_strict<style.File>(`{"displays":{},"stems":{` + stems + `}}`),
    abbreviations: Map.of_pairs(abbreviations),
    essential,
    endings,
    essential_stems,
  })
}

pub fn tiny_style() -> Style {
  style_with(
    abbreviations: [("महानगरपालिका", "मनपा"), ("जिल्हा परिषद", "जि. प."), ("रुपये", "रु.")],
    essential: ["संभाव्य"],
  )
}

// The draft of a request with these fields, in the tiny style unless another is given.
pub fn draft_of(
  headline: Str,
  optional: [Text] = [],
  essential: [Text] = [],
  may_cut: Bool = false,
  house: Style? = none,
) -> Draft {
  sent = Submission { headline, optional, essential, may_cut }
  if house is some(given) { Draft(sent, given) } else { Draft(sent, tiny_style()) }
}

// What each allowed change would put in place of its words.
pub fn replacements_in(headline: Draft) -> List<Text> {
  headline.allowed.map(change => change.replacement.join(" "))
}

// Letters, digits, spaces and hyphens are 1 wide, signs take no room, and nothing else is listed.
pub fn narrow_listing() -> widths.Listing {
  letters = "अ आ इ ई उ ऊ ए ओ क ख ग घ च छ ज झ ट ठ ड ढ ण त थ द ध न प फ ब भ म य र ल ळ व श ष स ह"
  glyphs = Map<Text, widths.Width>.of_pairs([
    (letters, 1),
    ("० १ २ ३ ४ ५ , ; : ? ‘ ’ . a b 😀 \u{a0}", 1),
    ("…", 1),
    (
      "ा ि ी \u{0941} \u{0942} \u{0943} \u{0947} \u{0948} \u{094b} \u{094c} \u{0902} \u{93c} \u{94d}",
      0,
    ),
  ])
  widths.Listing { space: 1, hyphen: 1, glyphs }
}

pub fn narrow_table() -> widths.Table {
  widths.Table(narrow_listing()) catch e { panic("{e}") }
}

// The words of a headline that are essential without a mark.
pub fn found_in(text: Str) -> Text {
  headline = words.parse(text)
  var kept = List<Text>()
  for at, found in essential.find(headline) {
    if found != :ordinary { kept.push(headline[at]) }
  }

  kept.join(" ")
}

// Each of these letters and vowel signs can also be typed in two strokes.
const in_two_strokes: List<(Char, Text)> = [
  ('\u{94b}', "\u{93e}\u{947}"),
  ('\u{94c}', "\u{93e}\u{948}"),
  ('\u{949}', "\u{93e}\u{945}"),
  ('आ', "अ\u{93e}"),
  ('ओ', "अ\u{94b}"),
  ('औ', "अ\u{94c}"),
  ('ऑ', "अ\u{949}"),
  ('ओ', "आ\u{947}"),
  ('औ', "आ\u{948}"),
  ('ऑ', "आ\u{945}"),
  ('ॲ', "अ\u{945}"),
  ('ऱ', "र\u{93c}"),
]

// Every way to type one of a text's characters in two strokes, or to strike one of its signs twice.
pub fn retypings(text: Str) -> List<Text> {
  var typings = List<Text>(), at = 0
  for c in text.chars {
    (before, after) = (text[..at], text[at + c.utf8_size()..])
    if c is '\u{901}'..='\u{903}' | '\u{93c}' | '\u{93e}'..='\u{94d}' {
      typings.push("{before}{c}{c}{after}")
    }

    for (whole, strokes) in in_two_strokes {
      if c == whole { typings.push("{before}{strokes}{after}") }
    }

    at += c.utf8_size()
  }

  typings
}

// Makes any number of those changes, each on top of the last.
pub fn retyped(edit rng: random.Rng, text: Str) -> Text {
  var typed = copy text
  for _ in 0..rng.below(text.char_count() + 1) { typed = rng.choice(retypings(typed)) else break }

  typed
}
