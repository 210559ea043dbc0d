// Finds the words that a mark covers. A mark is a phrase that the request or the style file gives
// as essential. It's found by its runs, whatever punctuation is around them or joins them to a
// neighbor.
import ./protection { Word }
import ./words

pub fn runs_by_word(texts: [Text]) -> List<List<Text>> { texts.map(text => words.runs_of(text)) }

// A headline's runs, each with the position of the word that it's in.
pub type Runs { pub readonly texts: List<Text>, positions: List<Size> }

// Where a word's runs begin among all of the headline's.
spec fn first_run(by_word: [List<Text>], position: Int) -> Int {
  by_word.first_items(position).flat_map(runs => runs).size
}

spec fn Runs.are_of(self, by_word: [List<Text>]) -> Bool {
  @texts == by_word.flat_map(runs => runs)
    and @positions.size == @texts.size
    and every position in 0..by_word.size {
      every at in first_run(by_word, position)..first_run(by_word, position + 1) {
        @positions.get(at) == position
      }
    }
}

pub fn Runs.new(by_word: [List<Text>]) -> Runs {
  claim result.are_of(by_word)

  var texts = List<Text>(), positions = List<Size>()
  for position, runs in by_word {
    texts.extend(runs)
    positions.grow_to(texts.size, position)
  }

  Runs { texts, positions }
}

// Whether, wherever the phrase stands, each word that has one of its runs has to stay as it is.
pub spec fn protects(headline: [Word], by_word: [List<Text>], phrase: [Text]) -> Bool {
  all_runs = by_word.flat_map(runs => runs)
  every start in 0..all_runs.size {
    if words.stands_at(phrase, all_runs, start) {
      every position, word in headline {
        every at in first_run(by_word, position)..first_run(by_word, position + 1) {
          if start <= at < start + phrase.size { word.protection == :verbatim }
        }
      }
    }
  }
}

// Whether the words that have the runs from `start` up to `end` are all marked.
spec fn Runs.are_marked(self, is_marked: [Bool], start: Int, end: Int) -> Bool {
  every at in start..end {
    @positions.get(at) is some(position) and is_marked.get(position) == true
  }
}

pub spec fn Runs.has_marked(self, is_marked: [Bool], phrase: [Text]) -> Bool {
  every start in 0..@texts.size {
    if words.stands_at(phrase, @texts, start) { @are_marked(is_marked, start, start + phrase.size) }
  }
}

pub spec fn keeps_marks(before: [Bool], after: [Bool]) -> Bool {
  before.size == after.size and every at in 0..before.size { after[at] or not before[at] }
}

pub fn Runs.mark(self, phrase: [Text], edit is_marked: [Bool]) {
  claim keeps_marks(old is_marked, is_marked) and @has_marked(is_marked, phrase)

  places = words.places_of(phrase, @texts)
  for index, start in places {
    invariant every done in places[..index] { @are_marked(is_marked, done, done + phrase.size) }

    for at in start..start + phrase.size { is_marked[@positions[at]] = true }
  }
}
