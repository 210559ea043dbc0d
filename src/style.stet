// The newsroom's house style, which the operator supplies in a JSON file.
import json { Json }
import ./changes { Abbreviations }
import ./endings { Endings }
import ./widths
import ./words

pub data File is Json {
  displays: Map<Text, widths.Listing>,
  abbreviations: Map<Text, Text> = Map(),  // from each full form to its short form
  essential: List<Text> = [],              // words and phrases that are essential in any headline
  endings: List<Text> = [],                // those that any stem may take
}

pub type Style {
  pub readonly displays: Map<Text, widths.Table>,
  pub readonly abbreviations: Abbreviations,
  pub readonly essential: List<List<Text>>,  // each phrase's runs
}

pub data Mistake { message: Text }

fn read_endings(texts: [Text]) -> Endings fails Mistake {
  var listed = Endings.empty()
  for index, text in texts {
    listed.add(text) catch e { fail Mistake { message: "endings[{index}], {text}, {e}" } }
  }

  listed
}

pub fn Style.new(file: File) -> Style fails Mistake {
  claim if succeeds {
    every phrase in file.essential { result.essential.has(words.parse_runs(phrase, :style_file)) }
  }

  var displays = Map<Text, widths.Table>()
  for name, listing in file.displays {
    displays[name] = widths.Table(listing) catch e {
      fail Mistake { message: "in the display {name}, {e}" }
    }
  }

  _ = read_endings(file.endings)
  var abbreviations = Abbreviations.empty()
  for full, short in file.abbreviations {
    abbreviations.approve(full, short) catch e {
      fail Mistake { message: "the abbreviation of {full} {e}" }
    }
  }

  var essential = List<List<Text>>()
  for index, phrase in file.essential {
    runs = words.parse_runs(phrase, :style_file) catch e {
      fail Mistake { message: "essential[{index}] {e}" }
    }

    essential.push(runs)
  }

  Style { displays, abbreviations, essential }
}
