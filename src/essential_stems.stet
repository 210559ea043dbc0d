// Finds an essential stem with each of its endings. Listing every form would take hundreds of
// phrases for a stem, so this looks for those that a headline has.
import ./endings { Endings }
import ./forms
import ./words

// A stem's runs when it's bare, and when it has an ending. The ending continues `last`, which is
// empty if the ending is a run by itself, as it is after a digit.
data Pattern { bare: List<Text>, leading: List<Text>, last: Text }

fn runs_in(phrase: Str) -> List<Text> {
  phrase.words().list().flat_map(word => words.runs_of(word))
}

fn Pattern.new(stem: Str) -> Pattern {
  // Every ending is a run of letters, so one letter can stand in for them all.
  var leading = runs_in("{stem}क")
  last = leading.pop() else panic("a letter is always in a run")
  Pattern { bare: runs_in(stem), leading, last: last.trim_suffix("क") }
}

fn Pattern.is_inflected_as(self, phrase: [Text], listed: Endings) -> Bool {
  phrase.size == @leading.size + 1
    and phrase[..@leading.size] == @leading
    and phrase[@leading.size].strip_prefix(@last) is some(tail)
    and listed.is_tail(tail)
}

// `patterns` is by each stem's spelling.
pub type EssentialStems { endings: Endings, patterns: Map<Text, Pattern> }

pub fn EssentialStems.new(listed: Endings) -> EssentialStems {
  EssentialStems { endings: listed, patterns: Map() }
}

pub fn EssentialStems.add(edit self, text: Str) fails forms.Fault {
  stem = forms.parse_stem(text)
  key = forms.key_of(stem)
  if @patterns.has(key) { fail :listed_twice }
  @patterns[key] = Pattern(stem)
}

// Returns the forms that stand among a headline's runs, each as its own runs.
pub fn EssentialStems.forms_in(self, runs: [Text]) -> List<List<Text>> {
  var found = Set<List<Text>>()
  for _, pattern in @patterns {
    for start in 0..runs.size {
      if runs[start..].first_items(pattern.bare.size) == pattern.bare { found.add(pattern.bare) }
      phrase = runs[start..].first_items(pattern.leading.size + 1)
      if pattern.is_inflected_as(phrase, @endings) { found.add(phrase) }
    }
  }

  found.keys()
}
