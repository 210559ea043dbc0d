// The newsroom's house style, which the operator supplies in a JSON file.
import json { Json }
import ./abbreviations { Abbreviations }
import ./endings { Endings }
import ./essential_stems { EssentialStems }
import ./stems { Stems }
import ./widths
import ./words

pub data File is Json {
  displays: Map<Text, widths.Listing>,
  abbreviations: Map<Text, Text> = Map(),  // from each full form to its short form
  essential: List<Text> = [],              // the marks that apply to every headline
  endings: List<Text> = [],                // those that any stem may take
  stems: Map<Text, stems.Listing> = Map(),
  essential_stems: List<Text> = [],
}

pub type Style {
  pub readonly displays: Map<Text, widths.Table>,
  pub readonly abbreviations: Abbreviations,
  pub readonly essential: List<List<Text>>,  // each phrase's runs
  pub readonly essential_stems: EssentialStems,
}

pub data Mistake { message: Text }

// Finds a mistake in the JSON of a stem's entry, such as a stem or a swap that's repeated exactly.
pub fn json_mistake_in_stems(source: [u8]) -> Mistake? {
  _ = json.decode_strict<File>(source) catch e {
    if e.path.starts_with("stems.") { return Mistake { message: "{e.path} {e.reason}" } }
  }

  none
}

fn read_endings(texts: [Text]) -> Endings fails Mistake {
  var listed = Endings.empty()
  for index, text in texts {
    listed.add(text) catch e { fail Mistake { message: "endings[{index}], {text}, {e}" } }
  }

  listed
}

fn read_stems(listings: Map<Text, stems.Listing>, listed: Endings) -> Stems fails Mistake {
  var approved = Stems(listed)
  for stem, listing in listings {
    approved.approve(stem, listing) catch e { fail Mistake { message: "the stem {stem} {e}" } }
  }

  approved
}

fn read_essential_stems(texts: [Text], listed: Endings) -> EssentialStems fails Mistake {
  var essential = EssentialStems(listed)
  for index, text in texts {
    essential.add(text) catch e {
      fail Mistake { message: "essential_stems[{index}], {text}, {e}" }
    }
  }

  essential
}

pub fn Style.new(file: File) -> Style fails Mistake {
  claim if succeeds {
    every phrase in file.essential { result.essential.has(words.parse_runs(phrase, :style_file)) }
  }

  var displays = Map<Text, widths.Table>()
  for name, listing in file.displays {
    displays[name] = widths.Table(listing) catch e {
      fail Mistake { message: "in the display {name}, {e}" }
    }
  }

  listed = read_endings(file.endings)
  var approved = Abbreviations(read_stems(file.stems, listed))
  for full, short in file.abbreviations {
    approved.approve(full, short) catch e {
      fail Mistake { message: "the abbreviation of {full} {e}" }
    }
  }

  var essential = List<List<Text>>()
  for index, phrase in file.essential {
    runs = words.parse_runs(phrase, :style_file) catch e {
      fail Mistake { message: "essential[{index}] {e}" }
    }

    essential.push(runs)
  }

  Style {
    displays,
    abbreviations: approved,
    essential,
    essential_stems: read_essential_stems(file.essential_stems, listed),
  }
}
