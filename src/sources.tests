import ./samples { found_in }
import ./word_examples { agent_examples, circumstance_examples, modifier_examples, owner_examples }

test "an attribution is found with its source" {
  expect found_in("आज मुसळधार पाऊस; विभागाचा इशारा") == "विभागाचा इशारा"
  expect found_in("पोलिसांच्या मते चोरी रात्री झाली") == "पोलिसांच्या मते"
  expect found_in("सरकार पडणार, राऊत यांचा दावा") == "राऊत यांचा दावा"
  expect found_in("अहवालानुसार महागाई वाढली") == "अहवालानुसार"
  expect found_in("मोठा कथित घोटाळा उघड") == "कथित"
}

test "a source is found past an adjective, which is kept too unless it's a known one" {
  expect found_in("सरकार पडणार, संजय राऊत यांचा मोठा दावा") == "राऊत यांचा दावा"
  expect found_in("संजय राऊत ह्यांचा अत्यंत सनसनाटी दावा") == "राऊत ह्यांचा सनसनाटी दावा"
  expect found_in("राऊतांचा अजब, सनसनाटी दावा") == "राऊतांचा सनसनाटी दावा"
  expect found_in("मुंबई पोलिसांची महत्त्वाची माहिती") == "पोलिसांची महत्त्वाची माहिती"
  expect found_in("संजय राऊत, यांचा मोठा दावा") == "राऊत, यांचा दावा"
  expect found_in("मोठी घोषणा") == "घोषणा"
}

test "a source is found past what it speaks of, or where" {
  expect found_in("हवामान विभागाचा मुसळधार पावसाचा इशारा") == "विभागाचा पावसाचा इशारा"
  expect found_in("राऊत यांची नरेंद्र मोदी यांच्यावर टीका") == "राऊत यांची मोदी यांच्यावर टीका"
  expect found_in("राऊतांचा शिंदे, मोदी, शहांवर आरोप") == "राऊतांचा मोदी, शहांवर आरोप"
  for word in circumstance_examples.words() {
    expect found_in("अजित पवार {word} म्हणाले") == "अजित पवार {word} म्हणाले"
    expect found_in("अजित पवार {word} वक्तव्य") == "पवार {word} वक्तव्य"
  }
}

test "a known modifier isn't taken for the source, but a name that's also an adjective is" {
  for word in modifier_examples.words() {
    expect found_in("अजित पवार {word} म्हणाले") == "अजित पवार म्हणाले"
    expect found_in("अजित पवार {word} वक्तव्य") == "पवार वक्तव्य"
  }

  expect found_in("गौतम गंभीर म्हणाला") == "गौतम गंभीर म्हणाला"
  expect found_in("गौतम गंभीर वक्तव्य") == "गंभीर वक्तव्य"
  expect found_in("अजित पवार\u{a0}आज वक्तव्य") == "पवार\u{a0}आज वक्तव्य"
}

test "a source is found by each of its endings" {
  for word in each(owner_examples, agent_examples).words() {
    expect found_in("राज्य {word} अत्यंत अजब दावा") == "{word} अजब दावा"
  }
}

test "a source is found after its attribution" {
  expect found_in("असा दावा संजय राऊत यांनी केला") == "दावा राऊत यांनी"
  expect found_in("अशी माहिती मुंबई पोलिसांनी दिली") == "माहिती पोलिसांनी"
}

test "a name is found when a space sets its ending or its comma apart" {
  expect found_in("उद्या मुसळधार पाऊस; IMD चा इशारा") == "IMD चा इशारा"
  expect found_in("असा इशारा IMD ने दिला") == "इशारा IMD ने"
  expect found_in("संजय राऊत , यांचा दावा") == "राऊत यांचा दावा"
}

// Each way of giving a name one of these endings.
fn written_with(endings: Str) -> List<Text> {
  gaps = ["", " ", "’", "’ ", " ’ ", " , ", " \u{200d} ", " यां", " ह्यां", " , यां", " \u{200b} यां"]
  endings.words().list().flat_map(ending => gaps.map(gap => "IMD{gap}{ending}"))
}

test "a source's name is kept however its ending is written" {
  (endings, frame) = each(
    ("चा ची चे चं च्या ने नी नं कडून", "पाऊस येणार, _ मोठा अजब दावा"),
    ("ने नी नं कडून", "असा दावा _ केला"),
  )

  for source in written_with(endings) {
    expect found_in(frame.replace("_", source)).contains("IMD")
  }
}

test "a source is found when it follows its noun, or ends a list" {
  expect found_in("दावा राऊतांचा, खंडन आज") == "दावा राऊतांचा, खंडन"
  expect found_in("असा दावा शिंदे, राऊत यांनी केला") == "दावा राऊत यांनी"
}

test "a name with no ending is found anywhere in its verb's clause" {
  expect found_in("काय म्हणाले पवार") == "म्हणाले पवार"
  expect found_in("पवार पुढे म्हणाले, सरकार टिकणार") == "पवार पुढे म्हणाले,"
  expect found_in("अजित पवार संतापले; म्हणाले, सरकार टिकणार") == "अजित पवार संतापले; म्हणाले,"
}

test "what was said isn't taken for its source, if it has a clause of its own" {
  expect found_in("सरकार टिकणार, पवार म्हणाले") == "पवार म्हणाले"
  expect found_in("पवार म्हणाले की सरकारचा निर्णय योग्य") == "पवार म्हणाले की"
}

test "the search for a source stays in the clause that has one" {
  mark = each(",", ";", ":", "?", "!", "।")
  speaker = if mark == ":" { " सोडल्या" } else { "" }
  expect found_in("पावसाचा जोर{mark} विभागाचा इशारा, पालिकेने शाळा सोडल्या")
    == "विभागाचा इशारा,{speaker}"
}
