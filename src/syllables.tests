fn dotted(text: Str) -> Text { split(text).map(syllable => syllable.text()).join("·") }

test "vowel signs and joined consonants stay in their syllable" {
  expect dotted("महाराष्ट्र") == "म·हा·रा·ष्ट्र"
  expect dotted("मुख्यमंत्र्यांनी") == "मु·ख्य·मं·त्र्यां·नी"
  expect dotted("दुःख") == "दुः·ख"
  expect dotted("डॉक्टर") == "डॉ·क्ट·र"
  expect dotted("आई") == "आ·ई"
}

test "both spellings of Marathi's eyelash र and of ॲ are one syllable" {
  expect dotted("शेतकऱ्यांना") == "शे·त·क·ऱ्यां·ना"
  expect dotted("सुर्\u{200d}या") == "सु·र्\u{200d}या"
  expect dotted("ॲप") == "ॲ·प"
  expect dotted("अ\u{200d}\u{0945}प") == "अ\u{200d}\u{0945}·प"
}

test "a nukta or a candrabindu stays on its letter, and doesn't undo a virama" {
  expect dotted("ज\u{93c}रा") == "ज\u{93c}·रा"
  expect dotted("हँस") == "हँ·स"
  expect dotted("सुर\u{93c}\u{94d}या") == "सु·र\u{93c}\u{94d}या"
  expect dotted("सुर\u{94d}\u{93c}या") == "सु·र\u{94d}\u{93c}या"
}

test "a visible virama still joins a consonant, but nothing else" {
  expect dotted("उद्\u{200c}घाटन") == "उ·द्\u{200c}घा·ट·न"
  expect dotted("अर्थात्,") == "अ·र्था·त्·,"
  expect dotted("त्अ") == "त्·अ"
}

test "other characters stand alone, with their marks" {
  expect dotted("१२%") == "१·२·%"
  expect dotted("e\u{301}a") == "e\u{301}·a"
  expect dotted("ाक") == "ा·क"
  expect split("").is_empty()
}

// Where each part ends, in bytes.
fn ends(parts: [Text]) -> List<Int> {
  List.filled_by(parts.size, i => parts[..i + 1].sum(part => part.size))
}

// Unicode's own rules are the reference. They differ only in splitting after a stray or visible
// virama, so they may have more boundaries.
test "no syllable ends inside one of Unicode's grapheme clusters" (picks: List<u8>) {
  var text = ""
  for pick in picks {
    text.push_char(match pick {
      0..=127 => Char.of(0x900 + u32(pick)) else panic("Devanagari has 128 characters")
      128..=159 => virama
      160..=175 => '\u{200d}'
      176..=191 => '\u{200c}'
      else => 'क'
    })
  }

  cluster_ends = ends(unicode.graphemes(text).map(cluster => copy cluster))
  syllables = split(text)
  expect text_of(syllables) == text
  expect ends(syllables.map(syllable => syllable.text())).all(end => cluster_ends.has(end))
}
