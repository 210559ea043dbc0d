import ./essential
import ./samples { found_in }

test "a speaker after a closing colon or dash is found, and a dateline can still be dropped" {
  expect found_in("निर्णय उद्या होणार : मुख्यमंत्री फडणवीस") == ": मुख्यमंत्री फडणवीस"
  expect found_in("निर्णय उद्या होणार: पवार") == "होणार: पवार"
  expect found_in("निर्णय उद्या होणार – पवार") == "– पवार"
  expect found_in("निर्णय उद्या होणार -पवार") == "-पवार"
  expect found_in("पुणे: शाळा आज बंद") == "बंद"
  expect found_in("आज रात्री मुंबई-पुणे मार्ग बंद") == "बंद"
}

test "a speaker follows a sign of any kind, even after a dateline" {
  sign = each(":", "–", "—", "-")
  expect found_in("पुणे: निर्णय उद्या होणार{sign} पवार") == "होणार{sign} पवार"
}

test "all of a speaker is kept if it has at most four words, and no more than lead up to it" {
  expect found_in("क ख ग घ ङ: च छ ज झ") == "ङ: च छ ज झ"
  expect found_in("क ख ग घ ङ: च छ ज झ ञ") == "ञ"
  expect found_in("क ख: च छ") == "ख: च छ"
  expect found_in("क ख: च छ ज") == "ज"
}

test "a speaker's name is found after a long title, a short statement or another dash" {
  expect found_in("राजीनामा देणार: मुख्यमंत्री देवेंद्र फडणवीस") == "फडणवीस"
  expect found_in("उद्यापासून नुकसान भरपाई मिळणार: केंद्रीय मंत्री शिवराज सिंह चौहान") == "चौहान"
  expect found_in("पाणी उद्या मिळणार : आयुक्त, पिंपरी–चिंचवड") == ": आयुक्त, पिंपरी–चिंचवड"
  expect found_in("निर्णय उद्या होणारः पवार") == "होणारः पवार"
  expect found_in("निर्णय उद्या होणार-अजित पवार") == "पवार"
}

test "a closing speaker's name is kept, whatever the lengths and the sign" {
  sign = each(":", "ः", ":-", "-", "--", "\u{2010}", "\u{2011}", "‒", "–", "—", "―")
  joint = each(sign, " {sign} ", "{sign} ", " {sign}".replace(" ः", "ः"))
  said = "निर्णय ".repeat(each(0, 1, 5))
  titled = "मंत्री ".repeat(each(0..7))
  expect found_in("{said}होणार{joint}{titled}पवार").ends_with("पवार")
}

const colons_and_dashes: List<Text> = [":", "-", "\u{2010}", "\u{2011}", "‒", "–", "—", "―"]

test "a sign between digits protects no more than a decimal point does, wherever it stands" {
  signs = colons_and_dashes + ["ः"]
  sign = signs[each(0..signs.size)]
  numbers = ["१०_३०", "10_30", "१_2", "१_२_३", "(९_५)", "१०_३०ला", "१०_३०:", "-१_२", "१_२-पवार"]
  headlines = ["क ख ग घ ङ च छ", "क: ख ग घ ङ च छ", "क ख ग घ – ङ च", "क ख-ग घ ङ"]
  for headline in headlines.map(text => words.parse(text)) {
    for at in 0..=headline.size {
      for number in numbers {
        var separated = copy headline, pointed = copy headline
        separated.insert(at, number.replace("_", sign))
        pointed.insert(at, number.replace("_", "."))
        expect essential.find(separated) == essential.find(pointed)
      }
    }
  }
}

test "a sign that lacks a digit directly on either side counts as it does between letters" {
  sign = colons_and_dashes[each(0..colons_and_dashes.size)]
  for number in ["१_", "_१", "१_क", "क_१", "१ _ १", "१_ १", "१ _१", "१__१", "१%_१", "१.१_"] {
    headline = "क ख ग घ {number.replace("_", sign)} ङ च"
    expect found_in(headline).ends_with("च")
    expect essential.find(words.parse(headline))
      == essential.find(words.parse(headline.replace("१", "क")))
  }
}

test "a visarga keeps the last word, unless it's directly between digits" {
  expect found_in("सभा उद्या १०ः३० वाजता होणार") == ""
  expect found_in("सभा उद्या {each("१०ःक", "कः३०", "१०ःः३०")} वाजता होणार") == "होणार"
  expect found_in("सभा उद्या १०ः ३० वाजता होणार") == "१०ः ३० वाजता होणार"
}
