fn read(text: Str) -> Style { Style(json.decode_strict<File>(text)) }

fn with_abbreviations(entries: Str) -> Style {
  read(`{"displays":{},"abbreviations":{` + entries + `}}`)
}

test "a mistake in the style says where it is" {
  expect read(`{"displays":{"led":{"space":1,"hyphen":1,"glyphs":{"क क":2}}}}`) fails Mistake {
    message: "in the display led, the glyph क has two widths",
  }

  expect read(`{"displays":{},"essential":[" "]}`) fails Mistake {
    message: "essential[0] is blank",
  }
}

test "an abbreviation can't be blank, punctuated or ambiguous" {
  expect with_abbreviations(`"आज":""`) fails Mistake { message: "the abbreviation of आज is blank" }
  expect with_abbreviations(`"आज,":"आ"`) fails Mistake {
    message: "the abbreviation of आज, has punctuation around its full form",
  }

  expect with_abbreviations(`"सुऱ्या":"सु","सुर्\u200dया":"या"`) fails Mistake {
    message: "the abbreviation of सुर्\u{200d}या is listed twice",
  }

  expect with_abbreviations(`"आज":"आ"," आज":"ज"`) fails Mistake {
    message: "the abbreviation of  आज is listed twice",
  }
}

test "a visarga can't stand alone in the style file" {
  stray = "has a word that begins with a vowel sign or another mark"
  expect read(`{"displays":{},"essential":["आज ः"]}`) fails Mistake {
    message: "essential[0] {stray}",
  }

  expect with_abbreviations(`"आज":"ः"`) fails Mistake { message: "the abbreviation of आज {stray}" }
  expect with_abbreviations(`"क ः ख":"क"`) fails Mistake {
    message: "the abbreviation of क ः ख {stray}",
  }
}

fn mistake_in(file: File) -> Text? {
  _ = Style(file) catch mistake { return mistake.message }
  none
}

fn mistake_in_endings(texts: [Text]) -> Text? {
  mistake_in(File { displays: Map(), endings: texts })
}

test "an ending may have letters, their signs and joiners" {
  expect mistake_in_endings(["च्या", "ऐवजी", "र्\u{200d}या", "वत्\u{200c}", "s"]) is none
}

test "an ending has to begin with a letter" {
  ending = each("", "ात", "\u{0902}", "\u{094d}या", "\u{200d}त", "\u{3164}", "\u{3164}ात")
  expect mistake_in_endings(["ला", ending]) == "endings[1], {ending}, doesn't begin with a letter"
}

test "an ending has no space, punctuation, digit or visarga" {
  ending = each("च्या वर", "वर ", " वर", "व\u{a0}र", "व\u{200b}र", "वर.", "’ला", "ला२", "तः")
  expect mistake_in_endings([ending])
    == "endings[0], {ending}, may only have letters, their signs and joiners, and no visarga"
}

test "an ending can't be listed twice, in any spelling" {
  ending = each("ऱ्या", "र्\u{200d}या", "र\u{93c}\u{094d}या", "ऱ्\u{200c}या")
  expect mistake_in_endings(["ऱ्या", "ला", ending]) == "endings[2], {ending}, is listed twice"
}
