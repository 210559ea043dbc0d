import ./samples { draft_of, replacements_in, style_with }

// The short forms that a headline is allowed, in a style with these endings and stems.
fn short_forms(headline: Str, listed: Str, entries: Str) -> List<Text> {
  house = style_with(endings: listed.words().map(ending => copy ending), stems: entries)
  replacements_in(draft_of(headline, house: house))
}

const council: Str = `"जिल्हा परिषदे":{"short":"जि. प."}`

test "a short stem takes the same quote, ending and particle, inside the same punctuation" {
  tail =
    "{each("", "’", "”", "'", "\"")}{each("त", "तील", "चा")}{each("", "च", "ही", "सुद्धा", "देखील")}"
  (opening, closing) = each(("", ""), ("", "."), ("(‘", "’)?"))
  expect short_forms("पुणे {opening}जिल्हा परिषदे{tail}{closing} आज", "त तील चा", council)
    == ["{opening}जि. प.{tail}{closing}"]
}

test "a stem needs exactly one listed ending, and at most one quote and one particle, all joined" {
  tail =
    each("", "च", "’", "समोर", "तचा", "तचही", "चत", " त", "’ त", "’’त", "‘त", "-त", "त’ही", "तर")
  expect short_forms("जिल्हा परिषदे{tail}", "त चा", council).is_empty()
}

test "no short form is made from ना and ही, or has them" {
  (tail, swap) = each(("नाही", ""), ("’नाही", ""), ("नाही", `"ना":"ला"`), ("लाही", `"ला":"ना"`))
  entry = `"रुपयां":{"short":"रु.","swap":{` + swap + `}}`
  listed = each("ना ला", "ना ला नाही")
  expect short_forms("रुपयां{tail}", listed, entry).is_empty()
  expect short_forms("रुपयां{tail.replace("ही", "च")}", listed, entry).size == 1
}

test "a stem is whole words" {
  expect short_forms(each("उपजिल्हा परिषदेत", "जिल्हा, परिषदेत", "परिषदेत"), "त", council).is_empty()
}

test "the longest stem wins, in whatever order they're listed" {
  (shorter, longer) = (`"नगर":{"short":"अ"}`, `"नगरक":{"short":"ब"}`)
  entries = each("{shorter},{longer}", "{longer},{shorter}")
  expect short_forms("नगरकडे", each("कडे डे", "डे कडे"), entries) == ["बडे"]
}

test "any spelling matches, and the ending is written as the file lists it" {
  eyelashes = ["ऱ्", "र्\u{200d}", "र\u{93c}\u{94d}"]
  (typed, filed) = (eyelashes[each(0..3)], eyelashes[each(0..3)])
  entry = `"सु` + filed + `या":{"short":"सु."}`
  expect short_forms("सु{typed}या\u{200b}णा{typed}याही", "णा{filed}या", entry) == ["सु.णा{filed}याही"]
}

test "a swap changes only its own ending, on its own stem" {
  entries = `"पक्षा":{"short":"प.","swap":{"त":"मध्ये","मध्ये":"वर"}},` + council
  expect short_forms("‘पक्षा’तही", "त तील मध्ये", entries) == ["‘प.’मध्येही"]
  expect short_forms("पक्षातील", "त तील मध्ये", entries) == ["प.तील"]
  expect short_forms("जिल्हा परिषदेत", "त तील मध्ये", entries) == ["जि. प.त"]
}

test "after the longest stem, the longest ending wins" {
  listed = each("त तच", "तच त")
  expect short_forms("पक्षातच", listed, `"पक्षा":{"short":"प.","swap":{"त":"वर"}}`) == ["प.तच"]
  expect short_forms("पक्षातच", listed, `"पक्षा":{"short":"प.","swap":{"तच":"वर"}}`) == ["प.वर"]
}

test "no other reading is tried if the best one's ending is in never" {
  entries = each(
    `"नगर":{"short":"अ","never":["कडेच"]}`,
    `"नगर":{"short":"अ"},"नगरक":{"short":"ब","never":["डे"]}`,
  )

  expect short_forms("नगरकडेच", "कडे कडेच डे", entries).is_empty()
}

test "swap and never match any spelling, and a new ending is written as the swap has it" {
  swapped = `"पक्षा":{"short":"प.","swap":{"र्\u200dया":"र्\u200dहा"}}`
  expect short_forms("पक्षाऱ्या", "ऱ्या ऱ्हा", swapped) == ["प.र्\u{200d}हा"]
  expect short_forms("पक्षाऱ्या", "ऱ्या", `"पक्षा":{"short":"प.","never":["र्\u200dया"]}`).is_empty()
}

test "a phrase's never, or its full form, doesn't bar a stem that's only its last word" {
  last_word = `"परिषदे":{"short":"प."}`
  barring = `"जिल्हा परिषदे":{"short":"जि.प.","never":["त"]},`
  expect short_forms("जिल्हा परिषदेत", "त", barring + last_word) == ["प.त"]

  house = style_with(abbreviations: [("जिल्हा परिषदेत", "झेडपीत")], endings: ["त"], stems: last_word)
  expect replacements_in(draft_of("जिल्हा परिषदेत", house: house)) == ["झेडपीत", "प.त"]
}
