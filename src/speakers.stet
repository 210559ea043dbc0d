// Finds the speaker who closes a headline, as in निर्णय उद्या होणार : मुख्यमंत्री.
import unicode
import ./words

// The most words that are taken for a speaker's name after a closing colon or dash.
const max_speaker_words = 4

fn is_colon_or_dash(c: Char) -> Bool {
  words.may_be_colon(c) or unicode.category(c) == :dash_punctuation
}

// The colon of १०:३० or the hyphen of २०२७-२८ is part of a number.
fn is_inside_number(chars: [Char], at: Size) -> Bool {
  0 < at < chars.size - 1 and unicode.is_digit(chars[at - 1]) and unicode.is_digit(chars[at + 1])
}

// Returns the colons and dashes in a word that a speaker could follow.
fn separators_in(word: Str) -> List<Char> {
  chars = word.char_list()
  var separators = List<Char>()
  for at, c in chars {
    if is_colon_or_dash(c) and not is_inside_number(chars, at) { separators.push(c) }
  }

  separators
}

// Inside a word, a hyphen or a visarga is more likely to be part of it, as in मुंबई-पुणे or दुःख.
fn introduces_speaker(word: Str) -> Bool {
  word.trim_chars("-") != word
    or word.ends_with("{words.visarga}")
    or separators_in(word).any(c => c != '-' and c != words.visarga)
}

// Returns the position of the word with the colon or dash. If many words follow it, or more than
// lead up to it, what comes first may be a place or a topic. Then only the last word is taken,
// since that's where a speaker's name would end.
pub fn find_start(headline: [Text]) -> Size? {
  for at, word in headline {
    following = headline.size - at - 1
    if introduces_speaker(word) and following <= min(max_speaker_words, at + 1) { return at }
  }

  if headline.all(word => separators_in(word).is_empty()) { return none }
  headline.find_last_where(word => words.has_letter_or_digit(word))
}
