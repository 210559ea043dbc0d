// A headline with the protection of each word, and the changes that are allowed to it.
import ./changes { Change }
import ./cuts
import ./essential
import ./marking { Runs, protects, runs_by_word }
import ./protection { Word }
import ./style { Style }
import ./words

// What an editor sends. `optional` begins with the phrase that they'd miss least.
pub data Submission {
  headline: Text,
  essential: List<Text> = [],
  optional: List<Text> = [],
  may_cut: Bool = false,
}

pub type Draft {
  pub readonly words: List<Word>,
  pub readonly allowed: List<Change>,  // beginning with the change that's made most readily
  pub readonly protected: List<Text>,  // optional phrases that have an essential word, and so stay
}
  claim every change in @allowed { change.spares_essentials(@words) }
  claim every change in @allowed { change.kind != :cut or change.cuts_end_of(@words.size) }
  claim every change in @allowed {
    change.kind != :cut or cuts.is_safe(@words.map(word => word.text), change.start)
  }

pub data Mistake { message: Text }

const max_optional_places = 100

fn parse(text: Str, name: Str) -> List<Text> fails Mistake {
  words.parse(text) catch fault { fail Mistake { message: "{name} {fault}" } }
}

// A phrase that matches nothing is refused, since the editor meant something that wouldn't happen.
fn require_found(places: [Size], name: Str) fails Mistake {
  if places.is_empty() {
    fail Mistake { message: "{name} isn't in the headline as whole words" }
  }
}

fn parse_marks(marks: [Text], texts: [Text], runs: Runs) -> List<List<Text>> fails Mistake {
  claim if succeeds {
    every mark in marks { words.parse_runs(mark) returns phrase and result.has(phrase) }
  }

  var phrases = List<List<Text>>()
  for index, mark in marks {
    name = "essential[{index}]"
    phrase = words.parse_runs(mark) catch fault { fail Mistake { message: "{name} {fault}" } }

    // By its runs, a mark that's only punctuation would be found at any other punctuation.
    places = if phrase.all(run => run == words.punctuation_run) {
      words.places_of(spellings(parse(mark, name)), spellings(texts))
    } else {
      words.places_of(phrase, runs.texts)
    }

    require_found(places, name)
    phrases.push(phrase)
  }

  phrases
}

fn protect_words(texts: [Text], marks: [Text], house: Style) -> List<Word> fails Mistake {
  claim if succeeds { result.map(word => word.text) == texts }
  claim if succeeds {
    every phrase in house.essential { protects(result, runs_by_word(texts), phrase) }
  }

  claim if succeeds {
    every phrase: List<Text> {
      if house.essential_stems.has_form(phrase) { protects(result, runs_by_word(texts), phrase) }
    }
  }

  claim if succeeds {
    every mark in marks {
      words.parse_runs(mark) returns phrase and protects(result, runs_by_word(texts), phrase)
    }
  }

  claim if succeeds {
    every at, word in result {
      word.protection == :verbatim or word.protection == essential.find(texts)[at]
    }
  }

  runs = Runs(runs_by_word(texts))
  phrases =
    house.essential + house.essential_stems.forms_in(runs.texts) + parse_marks(marks, texts, runs)
  var is_marked = List.filled(texts.size, false)
  for index, phrase in phrases {
    invariant every done in phrases[..index] { runs.has_marked(is_marked, done) }

    runs.mark(phrase, edit is_marked)
  }

  found = essential.find(texts)
  List.filled_by(texts.size, at => {
    Word { text: texts[at], protection: if is_marked[at] { :verbatim } else { found[at] } }
  })
}

fn spellings(texts: [Text]) -> List<Text> { texts.map(text => words.spelling(text)) }

// Whether the change takes out this phrase, and no more.
spec fn is_drop_of(change: Change, offered: Str, texts: [Text]) -> Bool {
  change.kind == :dropped
    and change.replacement.size == 0
    and words.parse(offered) returns phrase
    and change.end == change.start + phrase.size
    and words.stands_at(spellings(phrase), spellings(texts), change.start)
}

// An optional phrase has to match with its punctuation, so that a question mark or a closing quote
// only goes if the editor said that it may.
fn find_drops(texts: [Text], optional: [Text]) -> List<Change> fails Mistake {
  claim if succeeds {
    every change in result {
      any offered in optional { is_drop_of(change, offered, texts) }
    }
  }

  spelled = spellings(texts)
  var drops = List<Change>()
  for index, offered in optional {
    phrase = spellings(parse(offered, "optional[{index}]"))
    places = words.places_of(phrase, spelled)
    require_found(places, "optional[{index}]")
    for start in places {
      drops.push(Change { kind: :dropped, start, end: start + phrase.size, replacement: [] })
    }

    if drops.size > max_optional_places {
      fail Mistake { message: "optional phrases are in more than {max_optional_places} places" }
    }
  }

  drops
}

pub fn Draft.new(sent: Submission, house: Style) -> Draft fails Mistake {
  claim if succeeds {
    result.words == protect_words(words.parse(sent.headline), sent.essential, house)
  }

  claim if succeeds {
    every change in result.allowed {
      house.abbreviations.approves(change, result.words)
        or any offered in sent.optional { is_drop_of(change, offered, words.parse(sent.headline)) }
        or (change.kind == :cut and sent.may_cut)
    }
  }

  texts = parse(sent.headline, "the headline")
  headline = protect_words(texts, sent.essential, house)
  drops = find_drops(texts, sent.optional)
  safe_cuts = if sent.may_cut { cuts.find(texts) } else { [] }
  allowed = (house.abbreviations.find(headline) + drops + safe_cuts).filter(
    c => c.spares_essentials(headline)
  )
  protected = drops.filter(c => not c.spares_essentials(headline)).map(c => c.original(headline))
  Draft { words: headline, allowed, protected: Set.of(protected).keys() }
}
