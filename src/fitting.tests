import ./samples { draft_of, narrow_table }

fn fitted(
  text: Str,
  optional: [Text],
  width: Int,
  bytes: Int = 999,
  lines: Int = 1,
  may_cut: Bool = false,
) -> Text {
  headline = draft_of(text, optional, may_cut: may_cut)
  space = Space { max_bytes: bytes, max_width: width, max_lines: lines, encoding: :utf8 }
  fit(headline, narrow_table(), space).texts().join("/")
}

test "abbreviations are tried before drops, and drops go in the editor's order" {
  text = "महानगरपालिका आज सकाळी ५ रुपये देणार"
  optional: List<Text> = ["सकाळी", "आज"]
  expect fitted(text, optional, 25) == text
  expect fitted(text, optional, 24) == "मनपा आज सकाळी ५ रुपये देणार"
  expect fitted(text, optional, 19) == "मनपा आज सकाळी ५ रु. देणार"
  expect fitted(text, optional, 15) == "मनपा आज ५ रु. देणार"
  expect fitted(text, optional, 12) == "मनपा ५ रु. देणार"
  expect fitted(text, optional, 11) fails :too_long(_, 2)
}

test "an abbreviation or a drop is taken back if a later drop makes it needless" {
  expect fitted("रुपये आज सकाळी बंद", ["आज", "सकाळी"], 9) == "रु. सकाळी बंद"
  expect fitted("रुपये सकाळी बंद", ["सकाळी"], 6) == "रुपये बंद"
  expect fitted("बंद ५ महाराष्ट्र", ["५", "महाराष्ट्र"], 4) == "बंद ५"
}

test "the byte limit alone can call for changes" {
  text = "जिल्हा परिषद महानगरपालिका"
  expect fitted(text, [], 99, bytes: 69) == "जिल्हा परिषद मनपा"
  expect fitted(text, [], 99, bytes: 25) == "जि. प. मनपा"
  expect fitted(text, [], 99, bytes: 24) fails :too_long(25, 1)
}

test "a wider version is remembered if it saves a single byte" {
  expect fitted("ab क ५ बंद", ["ab क", "क ५"], 99, bytes: 12) == "ab बंद"
}

test "the hyphen and the line feed of a split word count toward the bytes" {
  expect fitted("महाराष्ट्र", [], 5, bytes: 32, lines: 2) == "महारा-/ष्ट्र"
  expect fitted("महाराष्ट्र", [], 5, bytes: 31, lines: 2) fails :too_long(32, 2)
}

test "a headline is never dropped whole" {
  expect fitted("शाळा", ["शाळा"], 9, bytes: 1) fails :too_long(12, 1)
  expect fitted("शाळा बंद", ["शाळा बंद", "शाळा"], 9, bytes: 9) == "बंद"
  expect fitted("z", ["z"], 9) fails :blocked("z", :no_width)
}

test "punctuation or an invisible character isn't left as the whole headline" {
  rest = each("?", "\u{200d}")
  expect fitted("शाळा बंद {rest}", ["शाळा बंद"], 99, bytes: 9) fails :too_long(_, 1)
}

test "a word that can't be shown is dropped if it may be, and otherwise named" {
  expect fitted("z बंद", ["z"], 9) == "बंद"
  expect fitted("z १२३४ बंद zz", ["z", "zz"], 3, lines: 9) fails :blocked("१२३४", :too_wide)
}

test "a negation stays, even if it's optional and dropping it would fit" {
  expect fitted("शाळा बंद नाही", ["नाही"], 5) fails :too_long(35, 2)
}

test "a cut may begin inside an optional phrase, which then can't be dropped" {
  expect fitted("आज शाळा बंद z", ["आज शाळा बंद"], 99, bytes: 32, may_cut: true) == "आज शाळा …"
  expect fitted("आज शाळा बंद z", ["आज शाळा बंद"], 99, bytes: 22, may_cut: true) fails :too_long(23, 1)
}

test "an abbreviation or a drop is taken back if the cut makes it needless" {
  expect fitted("आज ५ रुपये महाराष्ट्र", ["आज"], 99, bytes: 30, may_cut: true) == "आज ५ रुपये …"
  expect fitted("आज ५ रुपये महाराष्ट्र", ["आज"], 99, bytes: 29, may_cut: true) == "आज ५ रु. …"
}

test "a cut leaves a word to read, and never just its ellipsis" {
  expect fitted("शाळा बंद", ["शाळा"], 99, bytes: 8, may_cut: true) fails :too_long(9, 1)
  expect fitted("? शाळा बंद", ["शाळा"], 99, bytes: 8, may_cut: true) fails :too_long(11, 1)
  expect fitted("😀 😀", ["😀"], 99, bytes: 3, may_cut: true) fails :too_long(4, 1)
}

test "the ellipsis may have a line to itself" {
  expect fitted("शाळा १२३", [], 2, lines: 2, may_cut: true) == "शाळा/…"
  expect fitted("शाळा १२३", [], 2, may_cut: true) fails :too_long(16, 2)
}
