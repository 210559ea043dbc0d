import ./words

fn table_of(glyphs: [(Text, Width)], other: Width? = none) -> Table {
  Table(Listing { space: 3, hyphen: 2, glyphs: Map.of_pairs(glyphs), other })
}

test "a syllable is measured by the longest glyphs that the table lists" {
  widths = table_of([("क ष म", 10), ("क्", 6), ("क्ष", 13), ("क्षा", 16), ("ा ी", 4), ("\u{094d}", 0)])
  expect widths.measure_text("की") == 14
  expect widths.measure_text("क्म") == 16
  expect widths.measure_text("म्क") == 20
  expect widths.measure_text("क्षी") == 17
  expect widths.measure_text("क्षा") == 16
  expect widths.measure_text("क म-ष") == 35
}

test "both spellings of a letter with a nukta have the same width" {
  widths = table_of([(each("\u{931}", "\u{930}\u{93c}"), 7)])
  expect widths.measure_text("\u{931}") == 7
  expect widths.measure_text("\u{930}\u{93c}") == 7
}

test "a letter has its listed width, however the table and the headline spell it" {
  spellings: List<Text> = each(
    ["ऱ्", "र\u{93c}\u{94d}", "र\u{94d}\u{93c}", "र्\u{200d}"],
    ["ॲ", "अ\u{945}", "अ\u{200d}\u{945}"],
  )

  listed = spellings[each(0..spellings.size)]
  widths = table_of([(listed, 7), ("र्", 0)], other: 100)
  for typed in spellings {
    expect words.spelling(typed) == words.spelling(listed)
    expect widths.measure_text("{typed}य") == 107
  }
}

// Each half form is 5 wide, a virama by itself is 1, and any other character is 100.
fn with_half_forms() -> Table {
  table_of([("त् र् ऱ् ज\u{93c}\u{94d} क्ष् स्त्य्", 5), ("क्ष", 70), ("\u{94d}", 1)], other: 100)
}

fn Table.of_text(self, text: Str) -> Int { @measure_text(text) else panic("all have a width") }

test "a half form counts before a consonant or a joiner, and elsewhere its letter is whole" {
  widths = with_half_forms()
  letter = each("त", "र", "ऱ", "ज\u{93c}", "क्ष", "स्त्य")
  devanagari = List.filled_by(128, i => "{Char.of(0x900 + u32(i)) else panic("it's a character")}")
  others: List<Text> = ["", " क", ",", "-", "a", "\u{200b}क", "\u{200c}", "\u{200c}क", "\u{200d}"]
  joined: List<Text> = ["\u{200d}क", "\u{200d}ा", "\u{200d}\u{200c}", "\u{200c}\u{200d}"]

  // A nukta belongs before the virama, wherever it was typed.
  for next in devanagari.filter(sign => sign != "\u{93c}") + others + joined {
    is_half = next.char_list().first()
      is some('क'..='ह' | '\u{958}'..='\u{95f}' | '\u{978}'..='\u{97f}' | '\u{200d}')
    expect widths.of_text("{letter}\u{94d}{next}")
      == (if is_half { 5 } else { widths.of_text(letter) + 1 }) + widths.of_text(next)
  }
}

test "at a word's end, the eyelash र is a half form only if it's typed with a joiner" {
  widths = table_of([(each("ऱ्", "र्\u{200d}"), 5), ("ऱ", 7), ("\u{94d}", 1), ("\u{200d}", 20)])
  expect widths.measure_text("र्\u{200d}") == 5
  expect widths.measure_text(each("ऱ्", "र\u{93c}\u{94d}", "र\u{94d}\u{93c}")) == 8
}

test "only a conjunct's last virama is visible" {
  expect with_half_forms().measure_text("त्त्") == 106
}

test "a glyph that's listed with its non-joiner still counts" {
  expect table_of([("त्", 5), ("त्\u{200c}", 11)]).measure_text("त्\u{200c}") == 11
}

test "a visible virama needs a width of its own" {
  expect table_of([("त्", 5), ("त", 9)]).measure_text("त्") is none
}

test "a character that isn't listed has no width, unless the table gives one for all others" {
  expect table_of([("क", 10)]).measure_text("का") is none
  expect table_of([("क", 10)], other: 9).measure_text("का") == 19
}

test "a joiner takes no room" {
  expect table_of([("क", 10), ("\u{094d}", 0)]).measure_text("क्\u{200c}क") == 20
}

test "a table with a mistake is refused" {
  expect table_of([("क ख", 10), ("ख", 9)]) fails :listed_twice("ख")
  expect table_of([("-", 10)]) fails :listed_twice("-")
  expect table_of([("कख", 10)]) fails :several_syllables("कख")
}
