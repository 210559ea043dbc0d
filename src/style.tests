fn read(text: Str) -> Style { Style(json.decode_strict<File>(text)) }

fn with_abbreviations(entries: Str) -> Style {
  read(`{"displays":{},"abbreviations":{` + entries + `}}`)
}

test "a mistake in the style says where it is" {
  expect read(`{"displays":{"led":{"space":1,"hyphen":1,"glyphs":{"क क":2}}}}`) fails Mistake {
    message: "in the display led, the glyph क has two widths",
  }

  expect read(`{"displays":{},"essential":[" "]}`) fails Mistake {
    message: "essential[0] is blank",
  }
}

test "an abbreviation can't be blank, punctuated or ambiguous" {
  expect with_abbreviations(`"आज":""`) fails Mistake { message: "the abbreviation of आज is blank" }
  expect with_abbreviations(`"आज,":"आ"`) fails Mistake {
    message: "the abbreviation of आज, has punctuation around its full form",
  }

  expect with_abbreviations(`"सुऱ्या":"सु","सुर्\u200dया":"या"`) fails Mistake {
    message: "the abbreviation of सुर्\u{200d}या is listed twice",
  }

  expect with_abbreviations(`"आज":"आ"," आज":"ज"`) fails Mistake {
    message: "the abbreviation of  आज is listed twice",
  }
}

test "a visarga can't stand alone in the style file" {
  stray = "has a word that begins with a vowel sign or another mark"
  expect read(`{"displays":{},"essential":["आज ः"]}`) fails Mistake {
    message: "essential[0] {stray}",
  }

  expect with_abbreviations(`"आज":"ः"`) fails Mistake { message: "the abbreviation of आज {stray}" }
  expect with_abbreviations(`"क ः ख":"क"`) fails Mistake {
    message: "the abbreviation of क ः ख {stray}",
  }
}
