import json
import random
import ./samples { draft_of, replacements_in, retyped, style_with }

// Each allowed change, as its position and "old>new".
fn Draft.listed(self) -> List<Text> {
  @allowed.map(c => "{c.start} {c.original(@words)}>{c.replacement.join(" ")}")
}

test "abbreviations come first, by what they save, and then drops, in the editor's order" {
  expect draft_of("आज ५ रुपये महानगरपालिका देणार", optional: ["देणार", "आज"]).listed()
    == ["3 महानगरपालिका>मनपा", "2 रुपये>रु.", "4 देणार>", "0 आज>"]
}

test "an abbreviation takes whole words, and keeps the punctuation around them" {
  expect draft_of("‘महानगरपालिका’?").listed() == ["0 ‘महानगरपालिका’?>‘मनपा’?"]
  expect draft_of("जिल्हा परिषद, रुपये.").listed() == ["0 जिल्हा परिषद,>जि. प.,", "2 रुपये.>रु."]
  expect draft_of("जिल्हा, परिषद महानगरपालिकाच").listed().is_empty()
}

test "an abbreviation doesn't double a full stop inside a quote, and keeps an ellipsis" {
  expect draft_of("‘५ रुपये.’").listed() == ["1 रुपये.’>रु.’"]
  expect draft_of("५ रुपये...").listed() == ["1 रुपये...>रु...."]
}

test "an invisible character outside the punctuation doesn't hide a full form" {
  expect replacements_in(draft_of("\u{200e}‘महानगरपालिका’\u{200b}")) == ["‘मनपा’"]
}

test "a phrase with an essential word can't be dropped" {
  negated = draft_of("शाळा आज बंद नाहीत", optional: ["बंद नाहीत", "आज"])
  expect negated.listed() == ["1 आज>"] and negated.protected == ["बंद नाहीत"]
  expect draft_of("शाळा आज, बंद", optional: ["आज,"], essential: ["आज"]).protected == ["आज,"]
  expect draft_of("शाळा संभाव्य बंद", optional: ["संभाव्य"]).protected == ["संभाव्य"]
}

test "an essential word is found where it's joined to a neighbor" {
  joint = each(",", "\u{a0}", "-", "/", "|")
  joined = each("संभाव्य{joint}शाळा", "शाळा{joint}संभाव्य", "आज{joint}शाळा", "शाळा{joint}आज{joint}५")
  expect draft_of("आज {joined} बंद", optional: [joined], essential: ["आज"]).protected == [joined]
}

test "an essential word stays when the colon after it is typed as a visarga" {
  expect draft_of("अफवा पसरवू नकाः पोलीस आज रस्त्यावर उतरणार", optional: ["नकाः"]).protected
    == ["नकाः"]
  expect draft_of("संभाव्यः शाळा आज बंद", optional: ["संभाव्यः"]).protected == ["संभाव्यः"]
}

// What's decided about a headline, without its text.
fn Draft.outline(self) -> (List<protection.Protection>, List<Change>) {
  (@words.map(word => word.protection), @allowed)
}

// Uses every part of a request and of a style file that has words to match.
fn draft_typed_by(typing: fn(Str) -> Text) -> Draft {
  exceptions = `"swap":{"` + typing("समोर") + `":"पुढे"},"never":["` + typing("सोबत") + `"]`
  house = style_with(
    abbreviations: [(typing("डॉक्टर"), "डॉ.")],
    essential: [typing("ऑरेंज अलर्ट")],
    endings: ["ला", typing("समोर"), typing("सोबत")],
    stems: json.quote(typing("लोक पक्षा")) + `:{"short":"प.",` + exceptions + `}`,
    essential_stems: [typing("औषधा")],
  )

  headline =
    typing("आज डॉक्टर ऑरेंज अलर्ट ओढा औषधासोबतही लोक पक्षासमोरही लोक पक्षासोबत लोक पक्षालादेखील चौकात")
  optional: List<Text> = [typing("आज"), typing("चौकात")]
  draft_of(headline, optional, essential: [typing("ओढा")], may_cut: true, house: house)
}

test "the same changes are allowed however the request and the style file are typed" (seed: u32) {
  usual = draft_typed_by(text => copy text)
  expect usual.words.count(word => word.is_essential()) == 4
  expect usual.allowed.count(change => change.kind == :abbreviated) == 3

  var rng = random.new(seed)
  (protections, allowed) = draft_typed_by(text => retyped(edit rng, text)).outline()
  expect protections == usual.outline().0

  // Their order may differ, since it goes by the bytes that each abbreviation saves.
  expect allowed.sorted_by(c => c.start) == usual.allowed.sorted_by(c => c.start)
}

test "a visarga that stands alone does just what a colon does, wherever it stands" {
  texts = words.parse(
    each(
      "पाणी उद्या मिळणार जिल्हा परिषद आयुक्त पुणे शहर विभाग",
      "सरकार टिकणार पवार म्हणाले उद्या निर्णय जाहीर होणार रुपये",
      "पावसाचा जोर विभागाचा मोठा इशारा पालिकेने शाळा सोडल्या",
      "संजय राऊत यांचा दावा",
    )
  )

  at = each(0..=texts.size)
  with_gap = (texts[..at] + ["_"] + texts[at..]).join(" ")
  phrase = (texts[..at].last_items(1) + ["_"]).join(" ")
  (optional, marks): (List<Text>, List<Text>) =
    each((texts, []), (["_", phrase], []), (texts, ["_"]), (texts, [phrase]))
  outlines = [":", "ः"].map(colon => {
    draft_of(
      with_gap.replace("_", colon),
      optional.map(text => text.replace("_", colon)),
      marks.map(text => text.replace("_", colon)),
    ).outline()
  })

  expect outlines[0] == outlines[1]
}

test "an essential phrase is found whether its colon or the headline's is typed as a visarga" {
  marked = draft_of("पुणे {each(":", "ः")} शाळा आज बंद", essential: ["पुणे {each(":", "ः")} शाळा"]).words
  expect marked[..3].all(word => word.protection == :verbatim)
}

test "an essential phrase is found however its words are joined" {
  mark = each("मोठा भाऊ", "मोठा\u{a0}भाऊ", "मोठा-भाऊ")
  written = each("मोठा भाऊ", "मोठा\u{a0}भाऊ", "तो,मोठा भाऊ,ती")
  marked =
    draft_of("मोठा {written} भाऊ", essential: [mark]).words.filter(word => word.is_essential())
  expect marked.map(word => word.text).join(" ") == written
}

test "an invisible word doesn't hide an essential phrase" {
  marked = draft_of("मोठा भाऊ आणि मोठा \u{200b} भाऊ", optional: ["मोठा"], essential: ["मोठा भाऊ"])
  expect marked.allowed.is_empty()
}

test "a mark can have a word with no letters" {
  marked = draft_of("आज / उद्या 😀 बंद 🙂", essential: ["/ उद्या", "😀"]).words
  expect marked.map(word => word.is_essential()) == [false, true, true, true, false, false]
}

test "a protected phrase is listed once" {
  expect draft_of("नको नको", optional: ["नको"]).protected == ["नको"]
}

test "a word that's marked essential can't be abbreviated" {
  expect draft_of("जिल्हा परिषद बंद", essential: ["परिषद"]).listed().is_empty()
}

test "a source or a speaker may be abbreviated unless it's marked, and is never dropped" {
  headline = each(
    "महानगरपालिका यांचा दावा",
    "असा दावा महानगरपालिका यांनी केला",
    "पवार म्हणाले महानगरपालिका जिंकणार",
    "पाणी मिळणार: महानगरपालिका",
    "पुणे: पाणी उद्या देणार महानगरपालिका",
  )

  full: List<Text> = ["महानगरपालिका"]
  found = draft_of(headline, optional: full)
  expect replacements_in(found) == ["मनपा"]
  expect found.protected == full
  expect draft_of(headline, optional: full, essential: full).allowed.is_empty()
}

test "a speaker's full form stays whole if it has a negation, an attribution or a marked word" {
  word = each("नाही", "दावा", "म्हणाले", "कथित", "संभाव्य", "पुणे")
  full = each(word, "{word} परिषद", "परिषद {word}")
  house = style_with(abbreviations: [(full, "प.")], essential: ["संभाव्य"])
  found = draft_of("पाणी उद्या मिळणार: {full}", house: house)
  expect found.allowed.size == if word == "पुणे" { 1 } else { 0 }
}

test "a repeated phrase is optional in each place, unless that place is marked essential" {
  expect draft_of("मोठा निर्णय मोठा भाऊ", optional: ["मोठा"]).listed() == ["0 मोठा>", "2 मोठा>"]
  expect draft_of("मोठा निर्णय मोठा भाऊ", optional: ["मोठा"], essential: ["मोठा भाऊ"]).listed()
    == ["0 मोठा>"]
}

test "a mark or an optional phrase that isn't in the headline is refused" {
  expect draft_of("शाळा बंद", essential: ["बंद", "शाळ"]) fails Mistake {
    message: "essential[1] isn't in the headline as whole words",
  }

  expect draft_of("शाळा बंद आज?", optional: ["आज"]) fails Mistake {
    message: "optional[0] isn't in the headline as whole words",
  }

  expect draft_of("शाळा बंद", optional: [""]) fails Mistake { message: "optional[0] is blank" }
}

test "an essential question mark isn't taken to be some other sign" {
  expect draft_of("आज सरकार पडणार? पहा / वाचा", optional: ["पडणार?"], essential: [
    "?",
  ]) fails Mistake { message: "essential[0] isn't in the headline as whole words" }
}

test "a mark with no letters is refused, or else a word that has it is kept" {
  signs = ["?", "!", "/", "…", "’", "%", "₹", "😀"]
  mark = signs[each(0..signs.size)]
  other = signs[each(0..signs.size)]
  headline = each("आज{mark} {other} बंद", "आज {other} बंद", "आज {mark} {other} बंद")
  marked = draft_of(headline, essential: [mark]) catch _ {
    expect not headline.words().has(mark)
    return
  }

  expect marked.words.any(word => word.is_essential() and word.text.contains(mark))
}

test "optional phrases may be in a hundred places" {
  expect draft_of("आज ".repeat(100), optional: ["आज"]).allowed.size == 100
  expect draft_of("आज ".repeat(100), optional: ["आज", "आज आज"]) fails Mistake {
    message: "optional phrases are in more than 100 places",
  }
}

test "changes replace just their own words" {
  all_three = draft_of("आज जिल्हा परिषद नाही रुपये", optional: ["आज"])
  changed = changes.apply(all_three.words, all_three.allowed.sorted_by(change => change.start))
  expect changed.map(word => word.text) == ["जि.", "प.", "नाही", "रु."]
}
