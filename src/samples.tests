// What several modules' tests share.
import ./style
import ./widths

// Letters, digits, spaces and hyphens are 1 wide, signs take no room, and nothing else is listed.
pub fn narrow_listing() -> widths.Listing {
  letters = "अ आ इ ई उ ऊ ए ओ क ख ग घ च छ ज झ ट ठ ड ढ ण त थ द ध न प फ ब भ म य र ल ळ व श ष स ह"
  glyphs = Map<Text, widths.Width>.of_pairs([
    (letters, 1),
    ("० १ २ ३ ४ ५ , ; : ? ‘ ’ . a b 😀 \u{a0}", 1),
    ("…", 1),
    (
      "ा ि ी \u{0941} \u{0942} \u{0943} \u{0947} \u{0948} \u{094b} \u{094c} \u{0902} \u{93c} \u{94d}",
      0,
    ),
  ])
  widths.Listing { space: 1, hyphen: 1, glyphs }
}

pub fn narrow_table() -> widths.Table {
  widths.Table(narrow_listing()) catch e { panic("{e}") }
}

pub fn house_style() -> style.Style {
  abbreviations =
    Map<Text, Text>.of_pairs([("महानगरपालिका", "मनपा"), ("जिल्हा परिषद", "जि. प."), ("रुपये", "रु.")])
  file = style.File { displays: Map(), abbreviations, essential: ["संभाव्य"] }
  style.Style(file) catch e { panic("{e.message}") }
}
