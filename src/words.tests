import ./samples { retypings }

test "words are split at whitespace, but not at a no-break space" {
  expect parse("  शाळा\tआज \n बंद ") == ["शाळा", "आज", "बंद"]
  expect parse("५\u{a0}कोटी") == ["५\u{a0}कोटी"]
  expect parse("\u{200d}आज") == ["\u{200d}आज"]
}

test "a text that can't be shown safely is refused" {
  expect parse(each("", " \n")) fails :blank
  expect parse(each("आज\u{1b}[2J", "आज\u{2028}बंद", "आज\u{2029}बंद", "आज\0")) fails :control_character
  expect parse(each("श ाळा", "श \u{200d}ाळा")) fails :stray_sign
  expect parse("आज ".repeat(100)).size == 100
  expect parse("आज ".repeat(101)) fails :too_many_words
}

test "of the words that begin with a sign, only a visarga by itself is accepted" {
  signs = List
    .filled_by(128, i => Char.of(0x900 + u32(i)) else panic("it's a character"))
    .filter(c => syllables.is_sign(c))
  for sign in signs {
    for word in ["{sign}", "{sign}क", "{sign}ः", "ः{sign}", "{sign},", "\u{200d}{sign}"] {
      if word == "ः" {
        expect parse("क {word} ख") == ["क", "ः", "ख"]
      } else {
        expect parse("क {word} ख") fails :stray_sign
      }
    }
  }
}

test "an invisible character doesn't hide a blank text or a stray sign" {
  expect parse(each("\u{200b}", "\u{200d} \u{a0}")) fails :blank
  expect parse("श \u{200b}ाळा") fails :stray_sign
}

fn reading_of(text: Str) -> Text {
  parse_runs(text).join("·") catch fault { "{fault}" }
}

test "an invisible character changes neither a text's runs nor its fault" {
  chars = each("", " ", "\u{a0}", "ाळा", "श ाळा", "मोठा  भाऊ", "‘आज’, ५० ?").char_list()
  invisible = each('\u{200b}', '\u{200c}', '\u{200d}', '\u{200e}', '\u{2060}', '\u{ad}', '\u{feff}')
  var typed = copy chars
  typed.insert(each(0..=chars.size), invisible)
  expect reading_of(typed.map(c => "{c}").join("")) == reading_of(chars.map(c => "{c}").join(""))
}

test "the ways of typing a word have one spelling" {
  expect spelling("सुर्\u{200d}या") == spelling("सुऱ्या")
  expect spelling("सुर\u{93c}\u{94d}या") == spelling("सुऱ्या")
  expect spelling("सुर्\u{94d}\u{200d}या") == spelling("सुऱ्या")
  expect spelling("सुर\u{200d}या") == "सुरया"
  expect spelling("सुर्या") != spelling("सुऱ्या")
  expect spelling("अ\u{200d}\u{945}प") == "ॲप"
  expect spelling("ना\u{200b}ही") == "नाही"
  expect spelling("नक\u{93e}\u{200b}\u{947}\u{200c}\u{947}") == "नको"
}

test "no retyping changes the spelling of any four characters" {
  chars = "अआओऔऑॲरऱ\u{93e}\u{947}\u{948}\u{945}\u{94b}\u{94c}\u{949}\u{902}\u{93c}\u{94d}\u{200d}"
  pairs = chars.char_list().flat_map(first => chars.char_list().map(second => "{first}{second}"))
  for text in pairs.flat_map(first => pairs.map(second => first + second)) {
    spelled = spelling(text)
    for typed in retypings(text) { expect spelling(typed) == spelled }
  }
}

test "a text that's typed the usual way is its own spelling, even if a letter or a digit repeats" {
  usual = "अ आ ओ औ ऑ ॲ का के कै कॅ को कौ कॉ कां कॉं ममता अअ आआ ५०० ।। ऽऽ ?? see x\u{301}\u{301}"
  expect spelling(usual) == usual
}

test "only the punctuation at a text's ends is set apart" {
  expect punctuated("‘मुंबई-पुणे’?") == Punctuated { opening: "‘", bare: "मुंबई-पुणे", closing: "’?" }
  expect bare_spelling("₹५।") == "₹५"
}

test "a word's runs are its letters or its digits, whatever joins them" {
  joint = each(",", "\u{a0}", "\u{202f}", "-", "/", "|", "।", "…", "’+‘", "😀")
  expect runs_of("‘शक्यता{joint}शाळा?") == ["शक्यता", "शाळा"]
  expect runs_of("₹५०कोटी{joint}IPL18") == ["५०", "कोटी", "IPL", "18"]
}

test "a colon and a visarga give the same runs" (before: Text, after: Text) {
  expect runs_of("{before}कः{after}") == runs_of("{before}क:{after}")
}

test "a sign or a joiner doesn't end a run, and a word with no letters is one run" {
  expect runs_of("मुलांच्\u{200d}या") == ["मुलांच्या"]
  expect runs_of("(😀)") == ["😀"]
  expect runs_of("–") == [""]
}

test "a phrase is found as whole words, wherever it stands" {
  headline = parse("आज आजही नाही आज")
  expect places_of(parse("आज"), headline) == [0, 3]
  expect places_of(parse("नाही आज"), headline) == [2]
  expect places_of(parse("आज नाही"), headline).is_empty()
  expect places_of(headline, parse("आज")).is_empty()
}
