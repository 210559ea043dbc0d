// Finds an essential stem with each of its endings. Listing every form would take hundreds of
// phrases for a stem, so this looks for those that a headline has.
import ./endings { Endings }
import ./forms
import ./words

// A stem's runs when it's bare, and when it has an ending. The ending continues `last`, which is
// empty if the ending is a run by itself, as it is after a digit.
data Pattern { bare: List<Text>, leading: List<Text>, last: Text }

fn runs_in(phrase: Str) -> List<Text> {
  phrase.words().list().flat_map(word => words.runs_of(word))
}

fn Pattern.new(stem: Str) -> Pattern {
  // Every ending is a run of letters, so one letter can stand in for them all.
  var leading = runs_in("{stem}क")
  last = leading.pop() else panic("a letter is always in a run")
  Pattern { bare: runs_in(stem), leading, last: last.trim_suffix("क") }
}

fn Pattern.is_inflected_as(self, phrase: [Text], listed: Endings) -> Bool {
  phrase.size == @leading.size + 1
    and phrase[..@leading.size] == @leading
    and phrase[@leading.size].strip_prefix(@last) is some(tail)
    and listed.is_tail(tail)
}

// Whether these are the stem's runs, bare or with a listed ending and at most one particle.
spec fn Pattern.has_form(self, phrase: List<Text>, listed: Endings) -> Bool {
  phrase == @bare or @is_inflected_as(phrase, listed)
}

// Whether `found` has each form that begins before `end`.
spec fn Pattern.is_found(
  self,
  found: [List<Text>],
  runs: [Text],
  end: Int,
  listed: Endings,
) -> Bool {
  every phrase: List<Text> {
    every start in 0..end {
      if @has_form(phrase, listed) and words.stands_at(phrase, runs, start) { found.has(phrase) }
    }
  }
}

fn Pattern.forms_in(self, runs: [Text], listed: Endings) -> List<List<Text>> {
  claim @is_found(result, runs, runs.size, listed)

  var found = List<List<Text>>()
  for start in 0..runs.size {
    if runs[start..].first_items(@bare.size) == @bare { found.push_unique(@bare) }
    phrase = runs[start..].first_items(@leading.size + 1)
    if @is_inflected_as(phrase, listed) { found.push_unique(phrase) }
  }

  found
}

// `patterns` is by each stem's spelling.
pub type EssentialStems { endings: Endings, patterns: Map<Text, Pattern> }

pub fn EssentialStems.new(listed: Endings) -> EssentialStems {
  EssentialStems { endings: listed, patterns: Map() }
}

pub fn EssentialStems.add(edit self, text: Str) fails forms.Fault {
  stem = forms.parse_stem(text)
  key = forms.key_of(stem)
  if @patterns.has(key) { fail :listed_twice }
  @patterns[key] = Pattern(stem)
}

pub spec fn EssentialStems.has_form(self, phrase: List<Text>) -> Bool {
  any _, pattern in @patterns { pattern.has_form(phrase, @endings) }
}

// Returns the forms that stand among a headline's runs, each as its own runs.
pub fn EssentialStems.forms_in(self, runs: [Text]) -> List<List<Text>> {
  claim every phrase: List<Text> {
    every start in 0..runs.size {
      if @has_form(phrase) and words.stands_at(phrase, runs, start) { result.has(phrase) }
    }
  }

  var found = List<List<Text>>()
  for _, pattern in @patterns {
    invariant every key, done in @patterns {
      _rest.has(key) or done.is_found(found, runs, runs.size, @endings)
    }

    found.append(pattern.forms_in(runs, @endings))
  }

  found
}
