import ./samples { retypings }

// How many words each cut would take. The headline's start is long enough for any of them.
fn sizes_of_cuts(end: Str) -> List<Int> {
  texts = words.parse(end)
  find(List.filled(texts.size, copy "क") + texts).map(cut => cut.end - cut.start)
}

test "a cut stops short of a question mark of any kind, wherever it is in its word" {
  mark =
    each("?", "\u{61f}", "\u{2047}", "\u{2048}", "\u{2049}", "❓", "❔", "\u{fe56}", "\u{ff1f}")
  word = each("_", "का_", "‘का_’", "का_पवार", "का_!").replace("_", mark)
  expect sizes_of_cuts("ख {word} ग घ") == [1, 2]
}

test "a cut doesn't begin after a digit of any script, but a longer one may be made" {
  number = each("५०", "50", "₹५", "१०:३०", "टी-२०", "५०\u{200b}")
  expect sizes_of_cuts("ख {number} ग घ") == [1, 3, 4]
}

test "a cut doesn't begin on either side of हजार, लाख or कोटी, however it's typed" {
  word = each("हजार", "लाख", "कोटी")
  for typed in retypings(word) + ["{word}", "\u{200b}{word}\u{200b}"] {
    expect sizes_of_cuts("दोन {typed} ग घ") == [1, 4]
    expect sizes_of_cuts("ख दीड{typed} ग घ") == [1, 3, 4]
    expect sizes_of_cuts("दोन {typed}च ग घ") == [1, 2, 4]
    expect sizes_of_cuts("दोन ‘{typed}’ ग घ") == [1, 2, 4]
  }
}

test "a cut may begin after a number that a sign or an ending completes" {
  number = each("५०%", "५०,", "‘५०’", "५०ला", "५०\u{a0}हजारांची")
  expect sizes_of_cuts("ख {number} ग घ") == [1, 2, 3, 4]
}

test "an invisible word doesn't let a cut into a number" {
  expect sizes_of_cuts(each("दोन \u{200b} लाख", "५० \u{200b} टक्के")) == [3]
}

test "a cut may begin once the last attribution's clause has ended" {
  end = each("ग,", "ग;", "ग:", "ग?", "ग!", "ग।", ",", "ः", "की")
  expect sizes_of_cuts("आरोप, दावा ख {end} घ ङ") == [1, 2]
  expect sizes_of_cuts("आरोप {end} दावा ख घ ङ").is_empty()
}

test "a hedge's clause may be cut" { expect sizes_of_cuts("कथित ख ग").first_items(2) == [1, 2] }
