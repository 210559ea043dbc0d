// A headline with its essential words marked, and the changes that are allowed to it.
import ./changes { Change, Word }
import ./essential
import ./style { Style }
import ./words

// What an editor sends. `optional` begins with the phrase that they'd miss least.
pub data Submission { headline: Text, essential: List<Text> = [], optional: List<Text> = [] }

pub type Draft {
  pub readonly words: List<Word>,
  pub readonly allowed: List<Change>,  // beginning with the change that's made most readily
  pub readonly protected: List<Text>,  // optional phrases that have an essential word, and so stay
}
  claim every change in @allowed { change.spares_essentials(@words) }

pub data Mistake { message: Text }

const max_optional_places = 100

fn parse(text: Str, name: Str) -> List<Text> fails Mistake {
  words.parse(text) catch fault { fail Mistake { message: "{name} {fault}" } }
}

// A mark that matches nothing is refused, since the editor meant something that wouldn't happen.
fn require_found(places: [Size], name: Str) fails Mistake {
  if places.is_empty() {
    fail Mistake { message: "{name} isn't in the headline as whole words" }
  }
}

// A headline's runs, each with the position of the word that it's in.
data Runs { texts: List<Text>, positions: List<Size> }

fn Runs.new(headline: [Text]) -> Runs {
  var texts = List<Text>(), positions = List<Size>()
  for position, word in headline {
    texts.append(words.runs_of(word))
    positions.grow_to(texts.size, position)
  }

  Runs { texts, positions }
}

fn parse_marks(marks: [Text], runs: Runs) -> List<List<Text>> fails Mistake {
  var phrases = List<List<Text>>()
  for index, mark in marks {
    name = "essential[{index}]"
    phrase = words.parse_runs(mark) catch fault { fail Mistake { message: "{name} {fault}" } }
    require_found(words.places_of(phrase, runs.texts), name)
    phrases.push(phrase)
  }

  phrases
}

// An essential phrase is found by its runs, whatever punctuation is around them or joins them to a
// neighbor.
fn mark_essentials(texts: [Text], marks: [Text], house: Style) -> List<Word> fails Mistake {
  runs = Runs(texts)
  phrases = house.essential + parse_marks(marks, runs)
  var is_essential = essential.find(texts)
  for phrase in phrases { mark_phrase(edit is_essential, phrase, runs) }
  List.filled_by(texts.size, at => Word { text: texts[at], is_essential: is_essential[at] })
}

fn mark_phrase(edit is_essential: [Bool], phrase: [Text], runs: Runs) {
  for start in words.places_of(phrase, runs.texts) {
    for at in start..start + phrase.size { is_essential[runs.positions[at]] = true }
  }
}

// An optional phrase has to match with its punctuation, so that a question mark or a closing quote
// only goes if the editor said that it may.
fn find_drops(texts: [Text], optional: [Text]) -> List<Change> fails Mistake {
  spelled = texts.map(text => words.spelling(text))
  var drops = List<Change>()
  for index, mark in optional {
    phrase = parse(mark, "optional[{index}]").map(text => words.spelling(text))
    places = words.places_of(phrase, spelled)
    require_found(places, "optional[{index}]")
    for start in places {
      drops.push(Change { start, end: start + phrase.size, replacement: [] })
    }

    if drops.size > max_optional_places {
      fail Mistake { message: "optional phrases are in more than {max_optional_places} places" }
    }
  }

  drops
}

pub fn Draft.new(sent: Submission, house: Style) -> Draft fails Mistake {
  texts = parse(sent.headline, "the headline")
  headline = mark_essentials(texts, sent.essential, house)
  drops = find_drops(texts, sent.optional)
  allowed = (house.abbreviations.find(headline) + drops).filter(c => c.spares_essentials(headline))
  protected = drops.filter(c => not c.spares_essentials(headline)).map(c => c.original(headline))
  Draft { words: headline, allowed, protected: Set.of(protected).keys() }
}
