fn read(text: Str) -> Style { Style(json.decode_strict<File>(text)) }

fn with_abbreviations(entries: Str) -> Style {
  read(`{"displays":{},"abbreviations":{` + entries + `}}`)
}

test "a mistake in the style says where it is" {
  expect read(`{"displays":{"led":{"space":1,"hyphen":1,"glyphs":{"क क":2}}}}`) fails Mistake {
    message: "in the display led, the glyph क has two widths",
  }

  expect read(`{"displays":{},"essential":[" "]}`) fails Mistake {
    message: "essential[0] is blank",
  }
}

test "an abbreviation can't be blank, punctuated or ambiguous" {
  expect with_abbreviations(`"आज":""`) fails Mistake { message: "the abbreviation of आज is blank" }
  expect with_abbreviations(`"आज,":"आ"`) fails Mistake {
    message: "the abbreviation of आज, has punctuation around its full form",
  }

  expect with_abbreviations(`"सुऱ्या":"सु","सुर्\u200dया":"या"`) fails Mistake {
    message: "the abbreviation of सुर्\u{200d}या is listed twice",
  }

  expect with_abbreviations(`"आज":"आ"," आज":"ज"`) fails Mistake {
    message: "the abbreviation of  आज is listed twice",
  }
}

test "a visarga can't stand alone in the style file" {
  stray = "has a word that begins with a vowel sign or another mark"
  expect read(`{"displays":{},"essential":["आज ः"]}`) fails Mistake {
    message: "essential[0] {stray}",
  }

  expect with_abbreviations(`"आज":"ः"`) fails Mistake { message: "the abbreviation of आज {stray}" }
  expect with_abbreviations(`"क ः ख":"क"`) fails Mistake {
    message: "the abbreviation of क ः ख {stray}",
  }
}

fn mistake_in(file: File) -> Text? {
  _ = Style(file) catch mistake { return mistake.message }
  none
}

fn mistake_in_endings(texts: [Text]) -> Text? {
  mistake_in(File { displays: Map(), endings: texts })
}

test "an ending may have letters, their signs and joiners" {
  expect mistake_in_endings(["च्या", "ऐवजी", "र्\u{200d}या", "वत्\u{200c}स", "s"]) is none
}

test "an ending has to begin with a letter" {
  ending = each("", "ात", "\u{0902}", "\u{094d}या", "\u{200d}त", "\u{3164}", "\u{3164}ात")
  expect mistake_in_endings(["ला", ending]) == "endings[1], {ending}, doesn't begin with a letter"
}

test "an ending has no space, punctuation, digit or visarga" {
  ending = each("च्या वर", "वर ", " वर", "व\u{a0}र", "व\u{200b}र", "वर.", "’ला", "ला२", "तः")
  expect mistake_in_endings([ending])
    == "endings[0], {ending}, may only have letters, their signs and joiners, and no visarga"
}

test "neither an ending nor a swap's new ending can end with a virama" {
  ending = each("वत्", "वत्\u{200c}", "वर्\u{200d}", "वत्\u{93c}", "वत्\u{3164}")
  expect mistake_in_endings(["ला", ending]) == "endings[1], {ending}, ends with a virama"
  expect mistake_in_exceptions(`"swap":{"त":"` + ending + `"}`)
    == "the stem क swaps an ending for {ending}, which ends with a virama"
}

test "an ending can't be listed twice, in any spelling" {
  ending = each("ऱ्या", "र्\u{200d}या", "र\u{93c}\u{094d}या", "ऱ्\u{200c}या")
  expect mistake_in_endings(["ऱ्या", "ला", ending]) == "endings[2], {ending}, is listed twice"
}

fn mistake_in_stems(entries: Str) -> Text? {
  mistake_in(
    json.decode_strict<File>(`{"displays":{},"endings":["त","ऱ्या"],"stems":{` + entries + `}}`)
  )
}

fn mistake_in_stem(stem: Str, short: Str) -> Text? {
  mistake_in_stems(json.quote(stem) + `:{"short":` + json.quote(short) + `}`)
}

// What no stem of any kind may be, and why.
const bad_stems: List<(Text, Text)> = [
  (" ", "is blank"),
  ("क ".repeat(101), "has more than 100 words"),
  ("क\0", "has a control character"),
  ("क ः ख", "has a word that begins with a vowel sign or another mark"),
  ("परिषद्", "ends with a virama"),
  ("मन् ", "ends with a virama"),
  ("मन्\u{200c}", "ends with a virama"),
  ("पुनर्\u{200d}", "ends with a virama"),
  ("मन्\u{200b}", "ends with a virama"),
  ("मन्\u{93c}", "ends with a virama"),
]

test "a stem or a short stem has to be readable, and can't end with a virama" {
  (text, reason) = bad_stems[each(0..bad_stems.size)]
  expect mistake_in_stem(text, "क") == "the stem {text} {reason}"
  expect mistake_in_stem("क", text) == "the stem क has a short stem that {reason}"
}

test "a stem can't be punctuated or listed twice, but a short stem can" {
  expect mistake_in_stem("आघाडी’", "आ") == "the stem आघाडी’ has punctuation around its full form"
  expect mistake_in_stems(`"सुऱ्या":{"short":"सु"},"सुर्\u200dया":{"short":"या"}`)
    == "the stem सुर्\u{200d}या is listed twice"
  expect mistake_in_stems(`"रुपया":{"short":"रु."},"रुपयां":{"short":"रु."}`) is none
}

fn mistake_in_exceptions(fields: Str) -> Text? {
  mistake_in_stems(`"क":{"short":"ख",` + fields + `}`)
}

test "an ending in swap or never has to be listed, though a new ending needn't be" {
  expect mistake_in_exceptions(each(`"never":["समोर"]`, `"swap":{"समोर":"त"}`))
    == "the stem क has समोर in swap or never, but it isn't in endings"
  expect mistake_in_exceptions(`"swap":{"त":"समोर"}`) is none
}

test "an ending can be in swap and never just once, in any spelling" {
  fields = each(
    `"never":["र्\u200dया","ऱ्या"]`,
    `"swap":{"र्\u200dया":"त","ऱ्या":"त"}`,
    `"swap":{"र्\u200dया":"त"},"never":["ऱ्या"]`,
  )

  expect mistake_in_exceptions(fields) == "the stem क has ऱ्या more than once in swap and never"
}

test "a swap's new ending is checked as a listed one is" {
  expect mistake_in_exceptions(`"swap":{"त":"ात"}`)
    == "the stem क swaps an ending for ात, which doesn't begin with a letter"
  expect mistake_in_exceptions(`"swap":{"त":"` + each("", "च्या वर", "तः") + `"}`) is not none
}

fn mistake_in_essential_stems(texts: [Text]) -> Text? {
  mistake_in(File { displays: Map(), essential_stems: texts })
}

test "an essential stem is checked as any other stem is" {
  others: List<(Text, Text)> = [
    ("आघाडी’", "has punctuation around its full form"),
    (" सुर्\u{200d}या", "is listed twice"),
  ]

  for (text, reason) in bad_stems + others {
    expect mistake_in_essential_stems(["सुऱ्या", text]) == "essential_stems[1], {text}, {reason}"
  }
}

fn json_mistake(entries: Str) -> Text? {
  json_mistake_in_stems(`{"displays":{},"stems":{` + entries + `}}`)?.message
}

test "a stem or a swap that's repeated exactly is named" {
  expect json_mistake(`"क":{"short":"ख"},"क":{"short":"ग"}`) == "stems.क appears twice"
  expect json_mistake(`"क":{"short":"ख","swap":{"त":"ला","त":"ने"}}`)
    == "stems.क.swap.त appears twice"
  expect json_mistake(`"क":{}`) == "stems.क.short is needed"
  expect json_mistake_in_stems(each(`{"displays":{}}`, `{"displays":1}`, `{`)) is none
}
