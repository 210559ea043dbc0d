// Finds the words that carry a headline's negations and attributions.
//
// It errs toward finding too many. A word that's kept needlessly costs at most a rewrite, but a
// lost "not" reverses the news.
import ./words { runs_of }

// In these lists, * stands for any letters, since Marathi joins endings to its words.
// U+0947 is the vowel sign of मिळेना.
const negations: Str = """
  न ना नच *नाही* नहीं नव्ह* नको* नका नये नयेत नाय
  नसत* नसल* नसण* नसे* नसू* नसा* नसो* नसशील
  *\u{0947}ना *\u{0947}नाच *\u{0947}नात *\u{0947}नास* *\u{0947}नाश* *ईना *ईनाच *ईनात
  विना* *विना *विनाच बिना* बिगर* *शिवाय *शिवायच
  नकार* नाकार* नामंजूर अमान्य इन्कार* खंडन* फेटाळ*
  """

// Common names that only look like negations.
const lookalikes: Str = "सेना शिवसेना वायुसेना नौसेना विनायक*"

// Each of these follows its source, as in पोलिसांचा दावा.
const attributions: Str = """
  म्हणाल* म्हणत* म्हणण* म्हणे म्हटल* सांगितल* सांगत* सांगण* *नुसार मते मत
  दावा दावे दाव्या* आरोप आरोपा* माहिती वृत्त अहवाल* वक्तव्य* विधान प्रतिक्रिया
  इशारा अंदाज संशय टीका खुलासा स्पष्टीकरण कबुली ग्वाही आश्वासन घोषणा
  """

// These name no source, or are the source.
const hedges: Str = "कथित* तथाकथित सूत्र*"

// The most words that are taken for a speaker's name after a closing colon or dash.
const max_speaker_words = 4

fn matches(run: Str, pattern: Str) -> Bool {
  stem = pattern.trim_chars("*")
  match (pattern.starts_with("*"), pattern.ends_with("*")) {
    (true, true) => run.contains(stem)
    (true, false) => run.ends_with(stem)
    (false, true) => run.starts_with(stem)
    (false, false) => run == stem
  }
}

fn is_listed(run: Str, list: Str) -> Bool { list.words().any(pattern => matches(run, pattern)) }

fn has_listed(word: Str, list: Str) -> Bool { runs_of(word).any(run => is_listed(run, list)) }

fn is_negation(word: Str) -> Bool {
  runs_of(word).any(run => is_listed(run, negations) and not is_listed(run, lookalikes))
}

// The source is the word before an attribution, or before an honorific, as in पवार यांचा दावा.
fn start_of_source(headline: [Text], attribution: Size) -> Size {
  headline[..attribution].find_last_where(word => not has_listed(word, "यां*")) else 0
}

fn introduces_speaker(word: Str) -> Bool {
  word == "-"
    or [":", "–", "—"].any(mark => word.contains(mark))
    or word.starts_with("-")
    or word.ends_with("-")
}

// Finds the mark in a headline such as निर्णय उद्या होणार : मुख्यमंत्री. If more words follow the mark
// than lead up to it, what comes first is a place or a topic.
fn start_of_speaker(headline: [Text]) -> Size? {
  mark = try headline.find_last_where(word => introduces_speaker(word))
  following = headline.size - mark - 1
  if following <= max_speaker_words and following <= mark + 1 { mark } else { none }
}

// Returns whether each word is a negation or part of an attribution.
pub fn find(headline: [Text]) -> List<Bool> {
  claim result.size == headline.size

  var found = headline.map(word => is_negation(word) or has_listed(word, hedges))
  for at, word in headline {
    if has_listed(word, attributions) {
      for i in start_of_source(headline, at)..=at { found[i] = true }
    }
  }

  if start_of_speaker(headline) is some(start) {
    for i in start..headline.size { found[i] = true }
  }

  found
}
