fn found_in(text: Str) -> Text {
  headline = words.parse(text)
  var kept = List<Text>()
  for at, is_found in find(headline) {
    if is_found { kept.push(headline[at]) }
  }

  kept.join(" ")
}

test "a negation is found in each of its forms" {
  negation = each(
    "नाही",
    "नाहीत",
    "नाहीच",
    "न",
    "नको",
    "नका",
    "नये",
    "नव्हते",
    "नव्हे",
    "नसल्याने",
    "नसून",
    "मिळेना",
    "दिसेना",
    "होईना",
    "विनापरवाना",
    "परवानगीशिवाय",
    "नकार",
    "नाकारली",
    "फेटाळला",
  )
  expect found_in("पाणी {negation} आज") == negation
}

test "punctuation and invisible characters don't hide a negation" {
  negation = each("‘नको’,", "न;मंत्री", "आज\u{a0}न", "न\u{200c}को", "न\u{200b}को", "नको।")
  expect found_in("पाणी {negation} आज") == negation
}

test "words that only resemble a negation aren't essential" {
  expect found_in("शिवसेना नाशिक नवीन नदी विनायक विधानसभा मतदान") == ""
}

test "an attribution is found with its source" {
  expect found_in("आज मुसळधार पाऊस; विभागाचा इशारा") == "विभागाचा इशारा"
  expect found_in("पोलिसांच्या मते चोरी रात्री झाली") == "पोलिसांच्या मते"
  expect found_in("सरकार पडणार, राऊत यांचा दावा") == "राऊत यांचा दावा"
  expect found_in("अहवालानुसार महागाई वाढली") == "अहवालानुसार"
  expect found_in("मोठा कथित घोटाळा उघड") == "कथित"
}

test "a speaker after a closing colon or dash is found, and a dateline isn't taken for one" {
  expect found_in("निर्णय उद्या होणार : मुख्यमंत्री फडणवीस") == ": मुख्यमंत्री फडणवीस"
  expect found_in("निर्णय उद्या होणार: पवार") == "होणार: पवार"
  expect found_in("निर्णय उद्या होणार – पवार") == "– पवार"
  expect found_in("निर्णय उद्या होणार -पवार") == "-पवार"
  expect found_in("पुणे: शाळा आज बंद") == ""
  expect found_in("आज रात्री मुंबई-पुणे मार्ग बंद") == ""
}

test "every listed word is in the spelling that words are compared in" {
  list = each(negations, lookalikes, attributions, hedges)
  expect words.spelling(list) == list
}
