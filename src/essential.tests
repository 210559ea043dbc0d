import ./samples { retypings }
import ./word_examples {
  agent_examples, attribution_examples, circumstance_examples, hedge_examples, lookalike_examples,
  modifier_examples, negation_examples, owner_examples, saying_verb_examples,
}

fn found_in(text: Str) -> Text {
  headline = words.parse(text)
  var kept = List<Text>()
  for at, found in find(headline) {
    if found != :ordinary { kept.push(headline[at]) }
  }

  kept.join(" ")
}

test "a negation or a hedge is found in each of its forms" {
  for word in each(negation_examples, hedge_examples).words() {
    expect found_in("पाणी {word} आज") == word
  }
}

// These forms come from the grammar, and not from the server's list.
test "a negative verb is found in every person, number and gender" {
  (stems, endings) = each(
    ("मिळे दिसे थांबे होई येई जाई देई घेई", "ना नास नात नासा नाशी नासे नासं नाशा"),
    ("नाही नको नये नव्हता नव्हती नव्हते", "_ स त"),
    ("नका", "_ त"),
  )

  for stem in stems.words() {
    for ending in endings.words() {
      verb = "{stem}{ending.replace("_", "")}"
      expect found_in("पाणी {verb} आज") == verb
    }
  }
}

test "an attribution is found in each of its forms" {
  for word in attribution_examples.words() {
    source = if saying_verb_examples.words().has(word) { "पाऊस पोलीस" } else { "पोलीस" }
    expect found_in("पाऊस पोलीस {word} आज") == "{source} {word}"
  }
}

test "a name that's listed as a lookalike isn't a negation" {
  expect found_in(lookalike_examples) == ""
}

test "a lookalike name can still take a negative ending" {
  negation = each("विनायकशिवाय", "विनायकरावांशिवायच", "विनायकाविना", "विनायकाविनाच")
  expect found_in("सभा {negation} झाली") == negation
}

test "punctuation and invisible characters don't hide a negation" {
  negation = each("‘नको’,", "न;मंत्री", "आज\u{a0}न", "न\u{200c}को", "न\u{200b}को", "नको।")
  expect found_in("पाणी {negation} आज") == negation
}

test "retyping a listed word doesn't change what's found" {
  (examples, frame) = each(
    ("{negation_examples} {hedge_examples} {lookalike_examples}", "पाणी _ आज"),
    (copy attribution_examples, "पाऊस पोलीस _ आज"),
    ("{owner_examples} {agent_examples} यांचा ह्यांनी चा", "राज्य _ अत्यंत अजब दावा"),
    ("{circumstance_examples} {modifier_examples}", "पवार _ वक्तव्य"),
    (copy "की", "पवार म्हणाले _ सरकार टिकणार"),
  )

  for word in examples.words() {
    expected = find(words.parse(frame.replace("_", word)))
    for typed in retypings(word) {
      expect find(words.parse(frame.replace("_", typed))) == expected
    }
  }
}

test "a listed word is found whatever mark is typed after it" {
  mark = each(",", ";", ":", "ः", ".", "…", "?", "!", "।", "|", "’", "\"", ")", "-", "–", "—", "/")
  neighbor = each("", "पोलीस")
  for word in "{negation_examples} {hedge_examples} {attribution_examples}".words() {
    expect find(words.parse("{word}{mark}{neighbor} क ख ग घ ङ"))[0] == :verbatim
  }
}

test "a negation or an attribution is found with a particle or an ending on it" {
  expect found_in("परवानगीशिवायही सभा होणार") == "परवानगीशिवायही"
  expect found_in("बाहेर पडू नकाच") == "नकाच"
  expect found_in("परवानगीशिवायचे बांधकाम पाडले") == "परवानगीशिवायचे"
  expect found_in("पोलिसांच्या माहितीप्रमाणे चोरी झाली") == "पोलिसांच्या माहितीप्रमाणे"
  expect found_in("राऊतांचाही अजब दावा") == "राऊतांचाही अजब दावा"
}

test "a particle on a word doesn't change what's found" {
  particle = each("च", "ही", "सुद्धा", "देखील")
  (examples, frame) = each(
    (negation_examples, "पाणी _ आज"),
    (hedge_examples, "पाणी _ आज"),
    (attribution_examples, "पोलीस _ आज"),
    (owner_examples, "राज्य _ अत्यंत अजब दावा"),
    (agent_examples, "असा दावा राज्य _ केला"),
    (circumstance_examples, "पवार _ वक्तव्य"),
    (modifier_examples, "पवार _ वक्तव्य"),
  )

  for word in examples.words().filter(word => not word.ends_with("च")) {
    joined = "{word}{particle}"

    // This one spells नाही by chance, and so is taken for a negation too.
    var expected = find(words.parse(frame.replace("_", word)))
    if joined == "बोलतानाही" { expected[1] = :verbatim }

    // This one spells the word for a dance, which isn't a negation.
    if joined == "नाच" { expected[1] = :ordinary }
    expect find(words.parse(frame.replace("_", joined))) == expected
  }
}

// The form that each noun takes before an ending.
const attribution_stems: Str = """
  दाव्या आरोपा माहिती वृत्ता अहवाला वक्तव्या विधाना प्रतिक्रिये इशाऱ्या अंदाजा संशया टीके खुलाशा
  स्पष्टीकरणा कबुली आश्वासना घोषणे टीकास्त्रा हल्लाबोला घणाघाता टोल्या मागणी
  """

test "an attribution's noun is found before any ending" {
  ending = each("ने", "त", "वर", "वरून", "नंतर", "मुळे", "प्रमाणे", "चा")
  for stem in attribution_stems.words() {
    expect found_in("पोलिसांच्या {stem}{ending} खळबळ") == "पोलिसांच्या {stem}{ending}"
  }
}

test "everyday spellings, loanwords and headline words are found" {
  for word in "नाहिये नाहित नो नॉट".words() { expect found_in("आमदार {word} आज") == word }
  for word in "म्हंटले गौप्यस्फोट भाकीत प्रतिपादन".words() {
    expect found_in("सरकार पडणार, राऊतांचे {word}") == "राऊतांचे {word}"
  }
}

test "words that only resemble a negation aren't essential" {
  expect found_in("शिवसेना नाशिक नवीन नदी विनायक विधानसभा मतदान") == ""
}

test "an ending on a plural neither makes a negation nor hides one" {
  ending = each("ना", "नी", "चा", "ला", "त", "वर", "साठी", "कडून")
  tail = each("", "’", "”", "'", "\"") + ending + each("", "च", "ही", "सुद्धा", "देखील")
  for frame in ["_", "‘_’,", "_,आज", "_/_"] {
    for stem in "महिलां विमानां मुलीं साधूं शिंदें बायकों बायक\u{93e}\u{947}\u{902}\u{902}".words() {
      expect found_in(frame.replace("_", stem + tail)) == ""
    }

    for stem in "नसलेल्यां नाकारणाऱ्यां नाही,महिलां ना/महिलां".words() {
      word = frame.replace("_", stem + tail)
      expect found_in(word) == word
    }
  }
}

test "ना is still a negation unless it's final, and joined to a vowel sign with an anusvara" {
  word = each(
    "झालंनाही",
    "झालं’ना",
    "आईंनाही",
    "महिलानाही",
    "महिला’ना",
    "महिलाँनाही",
    "महिलां’’ना",
    "महिलां‘ना’",
    "महिलां,नाही",
    "महिलां\u{a0}नाही",
    "महिलांनाहीत",
    "महिलां’नाहीच",
    "महिलां’नाकारले",
    "महिलांनानाही",
    "महिलांनाहीनाही",
    "महिलांना,नाही",
    "महिलांनाही’ना",
  )

  expect found_in("पाणी {word} आज") == word
}

test "words that only resemble an attribution aren't essential" {
  expect found_in("टोल टोलनाका घणाघाती मागील टीकाकार") == ""
}

test "an attribution is found with its source" {
  expect found_in("आज मुसळधार पाऊस; विभागाचा इशारा") == "विभागाचा इशारा"
  expect found_in("पोलिसांच्या मते चोरी रात्री झाली") == "पोलिसांच्या मते"
  expect found_in("सरकार पडणार, राऊत यांचा दावा") == "राऊत यांचा दावा"
  expect found_in("अहवालानुसार महागाई वाढली") == "अहवालानुसार"
  expect found_in("मोठा कथित घोटाळा उघड") == "कथित"
}

test "a source is found past an adjective, which is kept too unless it's a known one" {
  expect found_in("सरकार पडणार, संजय राऊत यांचा मोठा दावा") == "राऊत यांचा दावा"
  expect found_in("संजय राऊत ह्यांचा अत्यंत सनसनाटी दावा") == "राऊत ह्यांचा सनसनाटी दावा"
  expect found_in("राऊतांचा अजब, सनसनाटी दावा") == "राऊतांचा सनसनाटी दावा"
  expect found_in("मुंबई पोलिसांची महत्त्वाची माहिती") == "पोलिसांची महत्त्वाची माहिती"
  expect found_in("संजय राऊत, यांचा मोठा दावा") == "राऊत, यांचा दावा"
  expect found_in("मोठी घोषणा") == "घोषणा"
}

test "a source is found past what it speaks of, or where" {
  expect found_in("हवामान विभागाचा मुसळधार पावसाचा इशारा") == "विभागाचा पावसाचा इशारा"
  expect found_in("राऊत यांची नरेंद्र मोदी यांच्यावर टीका") == "राऊत यांची मोदी यांच्यावर टीका"
  expect found_in("राऊतांचा शिंदे, मोदी, शहांवर आरोप") == "राऊतांचा मोदी, शहांवर आरोप"
  for word in circumstance_examples.words() {
    expect found_in("अजित पवार {word} म्हणाले") == "अजित पवार {word} म्हणाले"
    expect found_in("अजित पवार {word} वक्तव्य") == "पवार {word} वक्तव्य"
  }
}

test "a known modifier isn't taken for the source, but a name that's also an adjective is" {
  for word in modifier_examples.words() {
    expect found_in("अजित पवार {word} म्हणाले") == "अजित पवार म्हणाले"
    expect found_in("अजित पवार {word} वक्तव्य") == "पवार वक्तव्य"
  }

  expect found_in("गौतम गंभीर म्हणाला") == "गौतम गंभीर म्हणाला"
  expect found_in("गौतम गंभीर वक्तव्य") == "गंभीर वक्तव्य"
  expect found_in("अजित पवार\u{a0}आज वक्तव्य") == "पवार\u{a0}आज वक्तव्य"
}

test "a source is found by each of its endings" {
  for word in each(owner_examples, agent_examples).words() {
    expect found_in("राज्य {word} अत्यंत अजब दावा") == "{word} अजब दावा"
  }
}

test "a source is found after its attribution" {
  expect found_in("असा दावा संजय राऊत यांनी केला") == "दावा राऊत यांनी"
  expect found_in("अशी माहिती मुंबई पोलिसांनी दिली") == "माहिती पोलिसांनी"
}

test "a name is found when a space sets its ending or its comma apart" {
  expect found_in("उद्या मुसळधार पाऊस; IMD चा इशारा") == "IMD चा इशारा"
  expect found_in("असा इशारा IMD ने दिला") == "इशारा IMD ने"
  expect found_in("संजय राऊत , यांचा दावा") == "राऊत यांचा दावा"
}

// Each way of giving a name one of these endings.
fn written_with(endings: Str) -> List<Text> {
  gaps = ["", " ", "’", "’ ", " ’ ", " , ", " \u{200d} ", " यां", " ह्यां", " , यां", " \u{200b} यां"]
  endings.words().list().flat_map(ending => gaps.map(gap => "IMD{gap}{ending}"))
}

test "a source's name is kept however its ending is written" {
  (endings, frame) = each(
    ("चा ची चे चं च्या ने नी नं कडून", "पाऊस येणार, _ मोठा अजब दावा"),
    ("ने नी नं कडून", "असा दावा _ केला"),
  )

  for source in written_with(endings) {
    expect found_in(frame.replace("_", source)).contains("IMD")
  }
}

test "a source is found when it follows its noun, or ends a list" {
  expect found_in("दावा राऊतांचा, खंडन आज") == "दावा राऊतांचा, खंडन"
  expect found_in("असा दावा शिंदे, राऊत यांनी केला") == "दावा राऊत यांनी"
}

test "a name with no ending is found anywhere in its verb's clause" {
  expect found_in("काय म्हणाले पवार") == "म्हणाले पवार"
  expect found_in("पवार पुढे म्हणाले, सरकार टिकणार") == "पवार पुढे म्हणाले,"
  expect found_in("अजित पवार संतापले; म्हणाले, सरकार टिकणार") == "अजित पवार संतापले; म्हणाले,"
}

test "what was said isn't taken for its source, if it has a clause of its own" {
  expect found_in("सरकार टिकणार, पवार म्हणाले") == "पवार म्हणाले"
  expect found_in("पवार म्हणाले की सरकारचा निर्णय योग्य") == "पवार म्हणाले की"
}

test "the search for a source stays in the clause that has one" {
  mark = each(",", ";", ":", "?", "!", "।")
  speaker = if mark == ":" { " सोडल्या" } else { "" }
  expect found_in("पावसाचा जोर{mark} विभागाचा इशारा, पालिकेने शाळा सोडल्या")
    == "विभागाचा इशारा,{speaker}"
}

test "a speaker after a closing colon or dash is found, and a dateline can still be dropped" {
  expect found_in("निर्णय उद्या होणार : मुख्यमंत्री फडणवीस") == ": मुख्यमंत्री फडणवीस"
  expect found_in("निर्णय उद्या होणार: पवार") == "होणार: पवार"
  expect found_in("निर्णय उद्या होणार – पवार") == "– पवार"
  expect found_in("निर्णय उद्या होणार -पवार") == "-पवार"
  expect found_in("पुणे: शाळा आज बंद") == "बंद"
  expect found_in("आज रात्री मुंबई-पुणे मार्ग बंद") == "बंद"
}

test "a speaker follows a mark of any kind, even after a dateline" {
  mark = each(":", "–", "—", "-")
  expect found_in("पुणे: निर्णय उद्या होणार{mark} पवार") == "होणार{mark} पवार"
}

test "all of a speaker is kept if it has at most four words, and no more than lead up to it" {
  expect found_in("क ख ग घ ङ: च छ ज झ") == "ङ: च छ ज झ"
  expect found_in("क ख ग घ ङ: च छ ज झ ञ") == "ञ"
  expect found_in("क ख: च छ") == "ख: च छ"
  expect found_in("क ख: च छ ज") == "ज"
}

test "a speaker's name is found after a long title, a short statement or another dash" {
  expect found_in("राजीनामा देणार: मुख्यमंत्री देवेंद्र फडणवीस") == "फडणवीस"
  expect found_in("उद्यापासून नुकसान भरपाई मिळणार: केंद्रीय मंत्री शिवराज सिंह चौहान") == "चौहान"
  expect found_in("पाणी उद्या मिळणार : आयुक्त, पिंपरी–चिंचवड") == ": आयुक्त, पिंपरी–चिंचवड"
  expect found_in("निर्णय उद्या होणारः पवार") == "होणारः पवार"
  expect found_in("निर्णय उद्या होणार-अजित पवार") == "पवार"
}

test "a closing speaker's name is kept, whatever the lengths and the mark" {
  mark = each(":", "ः", ":-", "-", "--", "\u{2010}", "\u{2011}", "‒", "–", "—", "―")
  joint = each(mark, " {mark} ", "{mark} ", " {mark}".replace(" ः", "ः"))
  said = "निर्णय ".repeat(each(0, 1, 5))
  titled = "मंत्री ".repeat(each(0..7))
  expect found_in("{said}होणार{joint}{titled}पवार").ends_with("पवार")
}

const colons_and_dashes: List<Text> = [":", "-", "\u{2010}", "\u{2011}", "‒", "–", "—", "―"]

test "a mark between digits protects no more than a decimal point does, wherever it stands" {
  marks = colons_and_dashes + ["ः"]
  mark = marks[each(0..marks.size)]
  numbers = ["१०_३०", "10_30", "१_2", "१_२_३", "(९_५)", "१०_३०ला", "१०_३०:", "-१_२", "१_२-पवार"]
  headlines = ["क ख ग घ ङ च छ", "क: ख ग घ ङ च छ", "क ख ग घ – ङ च", "क ख-ग घ ङ"]
  for headline in headlines.map(text => words.parse(text)) {
    for at in 0..=headline.size {
      for number in numbers {
        var marked = copy headline, pointed = copy headline
        marked.insert(at, number.replace("_", mark))
        pointed.insert(at, number.replace("_", "."))
        expect find(marked) == find(pointed)
      }
    }
  }
}

test "a mark that lacks a digit directly on either side counts as it does between letters" {
  mark = colons_and_dashes[each(0..colons_and_dashes.size)]
  for number in ["१_", "_१", "१_क", "क_१", "१ _ १", "१_ १", "१ _१", "१__१", "१%_१", "१.१_"] {
    headline = "क ख ग घ {number.replace("_", mark)} ङ च"
    expect found_in(headline).ends_with("च")
    expect find(words.parse(headline)) == find(words.parse(headline.replace("१", "क")))
  }
}

test "a visarga keeps the last word, unless it's directly between digits" {
  expect found_in("सभा उद्या १०ः३० वाजता होणार") == ""
  expect found_in("सभा उद्या {each("१०ःक", "कः३०", "१०ःः३०")} वाजता होणार") == "होणार"
  expect found_in("सभा उद्या १०ः ३० वाजता होणार") == "१०ः ३० वाजता होणार"
}
