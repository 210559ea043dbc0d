import ./words

fn table_of(glyphs: [(Text, Width)], other: Width? = none) -> Table {
  Table(Listing { space: 3, hyphen: 2, glyphs: Map.of_pairs(glyphs), other })
}

test "a syllable is measured by the longest glyphs that the table lists" {
  widths = table_of([("क ष म", 10), ("क्", 6), ("क्ष", 13), ("क्षा", 16), ("ा ी", 4), ("\u{094d}", 0)])
  expect widths.measure_text("की") == 14
  expect widths.measure_text("क्म") == 16
  expect widths.measure_text("म्क") == 20
  expect widths.measure_text("क्षी") == 17
  expect widths.measure_text("क्षा") == 16
  expect widths.measure_text("क म-ष") == 35
}

test "both spellings of a letter with a nukta have the same width" {
  widths = table_of([(each("\u{931}", "\u{930}\u{93c}"), 7)])
  expect widths.measure_text("\u{931}") == 7
  expect widths.measure_text("\u{930}\u{93c}") == 7
}

test "a letter has its listed width, however the table and the headline spell it" {
  spellings: List<Text> = each(
    ["ऱ्", "र\u{93c}\u{94d}", "र\u{94d}\u{93c}", "र्\u{200d}"],
    ["ॲ", "अ\u{945}", "अ\u{200d}\u{945}"],
  )

  listed = spellings[each(0..spellings.size)]
  widths = table_of([(listed, 7), ("र्", 0)], other: 100)
  for typed in spellings {
    expect words.spelling(typed) == words.spelling(listed)
    expect widths.measure_text(typed) == 7
  }
}

test "a character that isn't listed has no width, unless the table gives one for all others" {
  expect table_of([("क", 10)]).measure_text("का") is none
  expect table_of([("क", 10)], other: 9).measure_text("का") == 19
}

test "a joiner takes no room" {
  expect table_of([("क", 10), ("\u{094d}", 0)]).measure_text("क्\u{200c}क") == 20
}

test "a table with a mistake is refused" {
  expect table_of([("क ख", 10), ("ख", 9)]) fails :listed_twice("ख")
  expect table_of([("-", 10)]) fails :listed_twice("-")
  expect table_of([("कख", 10)]) fails :several_syllables("कख")
}
