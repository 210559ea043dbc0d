import ./samples { narrow_table }

fn lines_of(text: Str, max_width: Limit) -> List<Text> {
  widths = narrow_table()
  pieces = pieces_of_all(text.words().map(word => copy word), widths, max_width)
  wrap(pieces, widths, max_width).map(line => text_of(line))
}

test "each line takes as many words as fit" {
  expect lines_of("शाळा आज बंद", 8) == ["शाळा आज बंद"]
  expect lines_of("शाळा आज बंद", 7) == ["शाळा आज", "बंद"]
  expect lines_of("शाळा आज बंद", 4) == ["शाळा", "आज", "बंद"]
}

test "a word that fits on a line isn't split" {
  expect lines_of("आज महाराष्ट्र बंद", 6) == ["आज", "महाराष्ट्र", "बंद"]
}

test "a wider word starts a line, and is split between syllables with a hyphen" {
  expect lines_of("आज महाराष्ट्र न", 5) == ["आज", "महारा-", "ष्ट्र न"]
  expect lines_of("महाराष्ट्र", 3) == ["महा-", "रा-", "ष्ट्र"]
}

test "a syllable, a number or a Latin word that's wider than a line can't be shown" {
  expect lines_of(each("महाराष्ट्र", "१२३", "aba", "क्षी?"), 2) fails :too_wide
  expect lines_of("कz", 9) fails :no_width
}

test "bytes are counted in the encoding that's asked for" {
  expect Encoding.utf8.size_of("की a😀") == 12
  expect Encoding.utf16.size_of("की a😀") == 12
  expect Encoding.utf8.size_of("पाऊस") == 12
  expect Encoding.utf16.size_of("पाऊस") == 8
}

test "a space holds lines that are exactly at its limits, and nothing more" {
  widths = narrow_table()
  lines: List<Text> = ["शाळा आज", "बंद"]
  space = Space { max_bytes: 29, max_width: 5, max_lines: 2, encoding: :utf8 }
  expect space.holds(lines, widths)
  expect not Space { ..space, max_bytes: 28 }.holds(lines, widths)
  expect not Space { ..space, max_width: 4 }.holds(lines, widths)
  expect not Space { ..space, max_lines: 1 }.holds(lines, widths)
  expect not space.holds(["z"], widths) and not space.holds([], widths)
}
