import random
import ./samples { draft_of, style_with }

fn kept_in(headline: Str, marks: [Text] = []) -> Text {
  house =
    style_with(essential: ["शाळा"], endings: ["ला", "वर"], essential_stems: ["आरोपी", "मोठ्या भावा"])
  marked = draft_of(headline, essential: marks, house: house).words
  marked.filter(word => word.protection == :verbatim).map(word => word.text).join(" ")
}

test "an essential stem is kept bare, with an ending, and with an ending and a particle" {
  form =
    each("आरोपी", "मोठ्या भावा", "मोठ्या-भावा") + each("", "ला", "वरही", "लासुद्धा", "’ला", "ला,उद्या")
  expect kept_in("आज {form} अटक") == form
}

test "an essential stem doesn't cover a form that isn't listed" {
  expect kept_in("आरोपीही आरोपीने आरोपीलावर आरोपीलाचही सहआरोपीला भावाला मोठ्याला भावा") == ""
}

test "an essential word still doesn't cover its other forms" {
  expect kept_in("शाळा शाळाला गाडी गाडीवर", marks: ["गाडी"]) == "शाळा गाडी"
}

// Several end with something that an ending's run doesn't continue.
const odd_stems: List<Text> = [
  "नगर",
  "नगरक",
  "मोठ्या भावा",
  "नगर-भावा",
  "सुर्\u{200d}या",
  "कलम ३७०",
  "स्वतः",
  "५ ₹",
  "गाव \u{200b}",
  "IMD",
]

const odd_endings: List<Text> = ["ला", "कडे", "डे", "च", "लाही", "र्\u{200d}या", "वत्स"]

fn pick(edit rng: random.Rng, texts: [Text]) -> Text { texts[rng.below(texts.size)] }

test "essential stems mark just what listing each of their forms would" {
  var every_form = copy odd_stems
  for stem in odd_stems {
    for ending in odd_endings {
      for particle in ["", "च", "ही", "सुद्धा", "देखील"] {
        every_form.push("{stem}{ending}{particle}")
      }
    }
  }

  by_stems = style_with(endings: odd_endings, essential_stems: odd_stems)
  by_forms = style_with(essential: every_form)
  var rng = random.new(1), marked = 0
  for _ in 0..2000 {
    var headline = ""
    for _ in 0..1 + rng.below(3) {
      headline += pick(edit rng, odd_stems + ["भावा", "सुऱ्या", "गाव", "५"])
      headline += pick(edit rng, ["", "", "", "", "’", " ", "\u{200b}"])
      headline += pick(edit rng, odd_endings + ["", "ऱ्या", "समोर"])
      headline += pick(edit rng, ["", "", "च", "ही", "सुद्धा", "देखील", "ला"])
      headline += pick(edit rng, [" ", " ", " ", ",", ""])
    }

    found = draft_of(headline, house: by_stems).words
    expect found == draft_of(headline, house: by_forms).words
    if found.any(word => word.protection == :verbatim) { marked += 1 }
  }

  // The headlines have to be of both kinds to show something.
  expect 500 < marked < 1700
}
