import ./samples { found_in, retypings }
import ./word_examples {
  agent_examples, attribution_examples, circumstance_examples, hedge_examples, lookalike_examples,
  modifier_examples, negation_examples, owner_examples, saying_verb_examples,
}
import ./words

test "a negation or a hedge is found in each of its forms" {
  for word in each(negation_examples, hedge_examples).words() {
    expect found_in("पाणी {word} आज") == word
  }
}

// These forms come from the grammar, and not from the server's list.
test "a negative verb is found in every person, number and gender" {
  (stems, endings) = each(
    ("मिळे दिसे थांबे होई येई जाई देई घेई", "ना नास नात नासा नाशी नासे नासं नाशा"),
    ("नाही नको नये नव्हता नव्हती नव्हते", "_ स त"),
    ("नका", "_ त"),
  )

  for stem in stems.words() {
    for ending in endings.words() {
      verb = "{stem}{ending.replace("_", "")}"
      expect found_in("पाणी {verb} आज") == verb
    }
  }
}

test "an attribution is found in each of its forms" {
  for word in attribution_examples.words() {
    source = if saying_verb_examples.words().has(word) { "पाऊस पोलीस" } else { "पोलीस" }
    expect found_in("पाऊस पोलीस {word} आज") == "{source} {word}"
  }
}

test "a name that's listed as a lookalike isn't a negation" {
  expect found_in(lookalike_examples) == ""
}

test "a lookalike name can still take a negative ending" {
  negation = each("विनायकशिवाय", "विनायकरावांशिवायच", "विनायकाविना", "विनायकाविनाच")
  expect found_in("सभा {negation} झाली") == negation
}

test "punctuation and invisible characters don't hide a negation" {
  negation = each("‘नको’,", "न;मंत्री", "आज\u{a0}न", "न\u{200c}को", "न\u{200b}को", "नको।")
  expect found_in("पाणी {negation} आज") == negation
}

test "retyping a listed word doesn't change what's found" {
  (examples, frame) = each(
    ("{negation_examples} {hedge_examples} {lookalike_examples}", "पाणी _ आज"),
    (copy attribution_examples, "पाऊस पोलीस _ आज"),
    ("{owner_examples} {agent_examples} यांचा ह्यांनी चा", "राज्य _ अत्यंत अजब दावा"),
    ("{circumstance_examples} {modifier_examples}", "पवार _ वक्तव्य"),
    (copy "की", "पवार म्हणाले _ सरकार टिकणार"),
  )

  for word in examples.words() {
    expected = find(words.parse(frame.replace("_", word)))
    for typed in retypings(word) {
      expect find(words.parse(frame.replace("_", typed))) == expected
    }
  }
}

test "a listed word is found whatever sign is typed after it" {
  sign = each(",", ";", ":", "ः", ".", "…", "?", "!", "।", "|", "’", "\"", ")", "-", "–", "—", "/")
  neighbor = each("", "पोलीस")
  for word in "{negation_examples} {hedge_examples} {attribution_examples}".words() {
    expect find(words.parse("{word}{sign}{neighbor} क ख ग घ ङ"))[0] == :verbatim
  }
}

test "a negation or an attribution is found with a particle or an ending on it" {
  expect found_in("परवानगीशिवायही सभा होणार") == "परवानगीशिवायही"
  expect found_in("बाहेर पडू नकाच") == "नकाच"
  expect found_in("परवानगीशिवायचे बांधकाम पाडले") == "परवानगीशिवायचे"
  expect found_in("पोलिसांच्या माहितीप्रमाणे चोरी झाली") == "पोलिसांच्या माहितीप्रमाणे"
  expect found_in("राऊतांचाही अजब दावा") == "राऊतांचाही अजब दावा"
}

test "a particle on a word doesn't change what's found" {
  particle = each("च", "ही", "सुद्धा", "देखील")
  (examples, frame) = each(
    (negation_examples, "पाणी _ आज"),
    (hedge_examples, "पाणी _ आज"),
    (attribution_examples, "पोलीस _ आज"),
    (owner_examples, "राज्य _ अत्यंत अजब दावा"),
    (agent_examples, "असा दावा राज्य _ केला"),
    (circumstance_examples, "पवार _ वक्तव्य"),
    (modifier_examples, "पवार _ वक्तव्य"),
  )

  for word in examples.words().filter(word => not word.ends_with("च")) {
    joined = "{word}{particle}"

    // This one spells नाही by chance, and so is taken for a negation too.
    var expected = find(words.parse(frame.replace("_", word)))
    if joined == "बोलतानाही" { expected[1] = :verbatim }

    // This one spells the word for a dance, which isn't a negation.
    if joined == "नाच" { expected[1] = :ordinary }
    expect find(words.parse(frame.replace("_", joined))) == expected
  }
}

// The form that each noun takes before an ending.
const attribution_stems: Str = """
  दाव्या आरोपा माहिती वृत्ता अहवाला वक्तव्या विधाना प्रतिक्रिये इशाऱ्या अंदाजा संशया टीके खुलाशा
  स्पष्टीकरणा कबुली आश्वासना घोषणे टीकास्त्रा हल्लाबोला घणाघाता टोल्या मागणी
  """

test "an attribution's noun is found before any ending" {
  ending = each("ने", "त", "वर", "वरून", "नंतर", "मुळे", "प्रमाणे", "चा")
  for stem in attribution_stems.words() {
    expect found_in("पोलिसांच्या {stem}{ending} खळबळ") == "पोलिसांच्या {stem}{ending}"
  }
}

test "everyday spellings, loanwords and headline words are found" {
  for word in "नाहिये नाहित नो नॉट".words() { expect found_in("आमदार {word} आज") == word }
  for word in "म्हंटले गौप्यस्फोट भाकीत प्रतिपादन".words() {
    expect found_in("सरकार पडणार, राऊतांचे {word}") == "राऊतांचे {word}"
  }
}

test "words that only resemble a negation aren't essential" {
  expect found_in("शिवसेना नाशिक नवीन नदी विनायक विधानसभा मतदान") == ""
}

test "an ending on a plural neither makes a negation nor hides one" {
  ending = each("ना", "नी", "चा", "ला", "त", "वर", "साठी", "कडून")
  tail = each("", "’", "”", "'", "\"") + ending + each("", "च", "ही", "सुद्धा", "देखील")
  for frame in ["_", "‘_’,", "_,आज", "_/_"] {
    for stem in "महिलां विमानां मुलीं साधूं शिंदें बायकों बायक\u{93e}\u{947}\u{902}\u{902}".words() {
      expect found_in(frame.replace("_", stem + tail)) == ""
    }

    for stem in "नसलेल्यां नाकारणाऱ्यां नाही,महिलां ना/महिलां".words() {
      word = frame.replace("_", stem + tail)
      expect found_in(word) == word
    }
  }
}

test "ना is still a negation unless it's final, and joined to a vowel sign with an anusvara" {
  word = each(
    "झालंनाही",
    "झालं’ना",
    "आईंनाही",
    "महिलानाही",
    "महिला’ना",
    "महिलाँनाही",
    "महिलां’’ना",
    "महिलां‘ना’",
    "महिलां,नाही",
    "महिलां\u{a0}नाही",
    "महिलांनाहीत",
    "महिलां’नाहीच",
    "महिलां’नाकारले",
    "महिलांनानाही",
    "महिलांनाहीनाही",
    "महिलांना,नाही",
    "महिलांनाही’ना",
  )

  expect found_in("पाणी {word} आज") == word
}

test "words that only resemble an attribution aren't essential" {
  expect found_in("टोल टोलनाका घणाघाती मागील टीकाकार") == ""
}
