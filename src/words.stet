// Reads a headline or a phrase as words, and finds one in the other.
import unicode
import ./syllables

// Several times as many as a headline has. It bounds the search for changes.
pub const max_words = 100

pub type Fault = blank | too_many_words | control_character | stray_sign

pub Fault is Shown {
  fn text(self) -> Text {
    match self {
      :blank => "is blank"
      :too_many_words => "has more than {max_words} words"
      :control_character => "has a control character"
      :stray_sign => "has a word that begins with a vowel sign or another mark"
    }
  }
}

// A display would break a line at some of these, where nobody had measured.
fn is_control(c: Char) -> Bool {
  unicode.category(c) is :control | :line_separator | :paragraph_separator
}

pub fn is_blank(text: Str) -> Bool {
  text.char_list().all(c => c.is_space() or unicode.is_default_ignorable(c))
}

// A visarga looks like a colon, and desks type each for the other. So it ends a run of letters, it
// may introduce a speaker, and by itself it's a word that ends a clause.
pub const visarga: Char = '\u{903}'

pub fn may_be_colon(c: Char) -> Bool { c == ':' or c == visarga }

const lone_visarga: Text = "{visarga}"

pub fn is_lone_visarga(word: Str) -> Bool { word == lone_visarga }

pub type Origin = request | style_file

// Such a sign is already cut off from its syllable, and a line could begin with it. A stray joiner
// or other invisible character is common in pasted text.
fn has_stray_sign(word: Str, origin: Origin) -> Bool {
  if origin == :request and is_lone_visarga(word) { return false }
  word.char_list().first_where(c => not unicode.is_default_ignorable(c)) is some(c)
    and syllables.is_sign(c)
}

// Splits at ASCII whitespace, so a no-break space holds its neighbors together.
pub fn parse(text: Str, origin: Origin = :request) -> List<Text> fails Fault {
  claim if succeeds { result == text.word_list() }

  words = text.words().map(word => copy word)
  if words.all(word => is_blank(word)) { fail :blank }
  if words.size > max_words { fail :too_many_words }
  if words.any(word => word.char_list().any(is_control)) { fail :control_character }
  if words.any(word => has_stray_sign(word, origin)) { fail :stray_sign }
  words
}

// The vowel that two characters make together, as अ and U+093E make आ. One of them may already
// include the other, if that stroke was struck twice.
table vowel_of(first: Char, second: Char) -> Char? {
  '\u{93e}' or '\u{94b}' | '\u{947}' or '\u{94b}' => '\u{94b}'
  '\u{93e}' or '\u{94c}' | '\u{948}' or '\u{94c}' => '\u{94c}'
  '\u{93e}' or '\u{949}' | '\u{945}' or '\u{949}' => '\u{949}'
  'अ' or 'आ'             | '\u{93e}'              => 'आ'
  'अ' or 'ॲ'             | '\u{945}'              => 'ॲ'
  'अ'                    | '\u{94b}'              => 'ओ'
  'अ'                    | '\u{94c}'              => 'औ'
  'अ'                    | '\u{949}'              => 'ऑ'
  'आ' or 'ओ'             | '\u{947}' or '\u{94b}' => 'ओ'
  'आ' or 'औ'             | '\u{948}' or '\u{94c}' => 'औ'
  'आ' or 'ऑ'             | '\u{945}' or '\u{949}' => 'ऑ'
  _                      | _                      => none
}

// Whether `second` strikes a Devanagari sign again. NFC builds the nukta into ऩ, ऱ and ऴ.
fn is_struck_again(first: Char, second: Char) -> Bool {
  (first == second and second is '\u{900}'..='\u{97f}' and syllables.is_sign(second))
    or (first is '\u{929}' | '\u{931}' | '\u{934}' and second == '\u{93c}')
}

// Writes each vowel or sign as one character, however many strokes it was typed in.
fn join_strokes(text: Str) -> Text {
  var chars = List<Char>()
  chars.reserve(text.size)
  for stroke in text.chars {
    var next = stroke
    while chars.last() is some(last) {
      next = if is_struck_again(last, next) { last } else { vowel_of(last, next) else break }
      _ = chars.pop()
    }

    chars.push(next)
  }

  Text.from_chars(chars)
}

// Leaves out the invisible characters. A joiner after र and a virama makes the eyelash र, so that's
// written with its nukta instead.
fn visible_part(text: Str) -> Text {
  var visible = ""
  visible.reserve(text.size)

  // Where the last र begins, so long as only viramas follow it. One may be struck several times.
  var last_ra: Size? = none
  for c in text.chars {
    if c == '\u{200d}' and last_ra is some(start) and visible.ends_with("\u{94d}") {
      visible.truncate(start)
      visible.add("ऱ\u{94d}")
    }

    if c != syllables.virama {
      last_ra = if c == 'र' { visible.size } else { none }
    }

    if not unicode.is_default_ignorable(c) { visible.push_char(c) }
  }

  visible
}

// The form in which texts are compared. Keyboards differ in how they type the eyelash र, a vowel
// and a nukta, and in the invisible characters that they leave behind.
//
// It's no use for measuring, since a display draws every stroke that was typed, and a joiner
// changes a letter's shape. `Strokes` in widths.stet keeps those.
pub fn spelling(text: Str) -> Text { join_strokes(unicode.nfc(visible_part(text))) }

fn is_punctuation(c: Char) -> Bool { unicode.category(c).label.starts_with("P") }

// A text, with the punctuation at its two ends set apart.
pub data Punctuated { opening: Str, bare: Str, closing: Str }

pub fn punctuated(text: Str) -> Punctuated {
  (opening, rest) = unicode.split_prefix_where(text, is_punctuation)
  (bare, closing) = unicode.split_suffix_where(rest, is_punctuation)
  Punctuated { opening, bare, closing }
}

// The spelling of whole words, without the punctuation around them.
pub fn bare_spelling(text: Str) -> Text { punctuated(spelling(text)).bare }

pub fn continues_letters(c: Char) -> Bool {
  not may_be_colon(c) and (unicode.is_letter(c) or syllables.is_sign(c))
}

type Kind = letter | digit | other

fn kind_of(c: Char) -> Kind {
  if continues_letters(c) { return :letter }
  if unicode.is_digit(c) { :digit } else { :other }
}

pub fn has_letter_or_digit(text: Str) -> Bool {
  text.char_list().any(c => unicode.is_letter(c) or unicode.is_digit(c))
}

// The run of any word that's only punctuation. They all share it, so any one matches any other.
pub const punctuation_run: Str = ""

// Spells a word's runs of letters or of digits, so that punctuation or a no-break space can't hide
// one, as in नाही,मंत्री. An invisible word has no runs. Any other word with no letter or digit has
// one: its symbols, such as an emoji, or else `punctuation_run`.
pub fn runs_of(word: Str) -> List<Text> {
  if is_blank(word) { return [] }
  if is_lone_visarga(word) { return [punctuation_run] }
  var runs = List<Text>(), previous = Kind.other
  for c in spelling(word).chars {
    kind = kind_of(c)
    if kind != :other {
      if kind != previous { runs.push("") }
      runs[runs.size - 1].push_char(c)
    }

    previous = kind
  }

  if not runs.is_empty() { return runs }
  symbols = bare_spelling(word)
  if symbols.is_empty() { [punctuation_run] } else { [symbols] }
}

// Reads a mark as the runs of all its words.
pub fn parse_runs(text: Str, origin: Origin = :request) -> List<Text> fails Fault {
  parse(text, origin).flat_map(word => runs_of(word))
}

pub spec fn stands_at(phrase: [Text], headline: [Text], start: Int) -> Bool {
  0 <= start <= headline.size - phrase.size and headline[start..start + phrase.size] == phrase
}

// Returns each position at which the phrase's words stand together in the headline.
pub fn places_of(phrase: [Text], headline: [Text]) -> List<Size> {
  claim every start in result { stands_at(phrase, headline, start) }
  claim every start in 0..headline.size {
    if stands_at(phrase, headline, start) { result.has(start) }
  }

  var places = List<Size>()
  for start in 0..headline.size {
    if start + phrase.size <= headline.size and headline[start..start + phrase.size] == phrase {
      places.push(start)
    }
  }

  places
}
