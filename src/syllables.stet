// Groups letters and signs into written syllables (aksharas), such as म, हा, रा and ष्ट्र.
import unicode

pub const virama: Char = '\u{94d}'

// One written syllable. Any other character, such as a digit or a comma, stands alone with the
// marks that are on it.
pub data Syllable { chars: List<Char> }

pub spec fn Syllable.bytes(self) -> [u8] { @chars.flat_map(c => "{c}") }

pub fn Syllable.text(self) -> Text {
  claim result == @bytes()

  var text = ""
  for c in @chars { text.push_char(c) }
  text
}

// The zero-width joiner and non-joiner choose a shape, as in अ‍ॅ or the eyelash र of सुर्‍या.
pub fn is_joiner(c: Char) -> Bool { c is '\u{200c}' | '\u{200d}' }

// Whether this can only be written on the character before it. The ranges are Devanagari's vowel
// signs, nukta, virama, anusvara and visarga.
pub fn is_sign(c: Char) -> Bool {
  c is '\u{900}'..='\u{903}' | '\u{93a}'..='\u{93c}' | '\u{93e}'..='\u{94f}' | '\u{951}'..='\u{957}'
      | '\u{962}'..='\u{963}'
    or is_joiner(c)
    or unicode.category(c) is :nonspacing_mark | :spacing_mark | :enclosing_mark
}

pub fn is_consonant(c: Char) -> Bool {
  c is '\u{915}'..='\u{939}' | '\u{958}'..='\u{95f}' | '\u{978}'..='\u{97f}'
}

fn is_vowel(c: Char) -> Bool {
  c is '\u{904}'..='\u{914}' | '\u{960}'..='\u{961}' | '\u{972}'..='\u{977}'
}

pub fn Syllable.is_devanagari(self) -> Bool {
  @chars.first() is some(first) and (is_consonant(first) or is_vowel(first))
}

// A virama joins the next consonant to its syllable, even across a joiner or a nukta.
fn Syllable.awaits_consonant(self) -> Bool {
  for c in reverse @chars {
    if c == virama { return true }
    if not is_sign(c) { return false }
  }

  false
}

fn Syllable.continues_with(self, next: Char) -> Bool {
  is_sign(next) or (is_consonant(next) and @awaits_consonant())
}

pub fn begins_syllable(text: Str) -> Bool { text.char_list().first() is some(c) and not is_sign(c) }

// Whether a consonant that's added to the text would join its last syllable.
pub fn ends_with_virama(text: Str) -> Bool {
  Syllable { chars: text.char_list() }.awaits_consonant()
}

// The claims' own list, from Unicode's chart for Devanagari. Keep it apart from `is_sign`, so that
// one slip can't change both.
spec fn cannot_stand_alone(c: Char) -> Bool {
  c is '\u{900}'..='\u{902}'  // candrabindus and anusvara
    or c == '\u{903}'                                      // visarga
    or c == '\u{93c}'                                      // nukta
    or c == '\u{94d}'                                      // virama
    or c is '\u{93e}'..='\u{94c}'                          // the everyday vowel signs
    or c is '\u{93a}' | '\u{93b}' | '\u{94e}' | '\u{94f}'  // rarer ones
    or c is '\u{955}'..='\u{957}' | '\u{962}' | '\u{963}'
    or c is '\u{951}'..='\u{954}'    // accents
    or c is '\u{200c}' | '\u{200d}'  // joiners
}

// Whether `next` is a consonant that follows a virama, with at most signs and joiners between them.
spec fn is_joined(before: [Char], next: Char) -> Bool {
  next is 'क'..='ह' | '\u{958}'..='\u{95f}' | '\u{978}'..='\u{97f}' and any at in 0..before.size {
    before[at] == '\u{94d}' and every i in at + 1..before.size { cannot_stand_alone(before[i]) }
  }
}

// Whether `after` begins a syllable of its own when it's written directly after `before`.
pub spec fn stay_apart(before: Str, after: Str) -> Bool {
  after.char_list().first() is some(first)
    and not cannot_stand_alone(first)
    and not is_joined(before.char_list(), first)
}

pub proof fn apart_without_virama(before: Str, after: Str) {
  require not ends_with_virama(before), begins_syllable(after)
  claim stay_apart(before, after)
}

pub fn split(text: Str) -> List<Syllable> {
  // Nothing is lost, added or moved.
  claim result.flat_map(syllable => syllable.chars) == text.char_list()
  claim every syllable in result { syllable.chars.size > 0 }
  claim every i in 1..result.size { not result[i - 1].continues_with(result[i].chars[0]) }

  // The same from the reader's side, without the code's helpers: no sign is cut from its letter,
  // and no consonant from the virama that joins it.
  claim every i in 1..result.size { not cannot_stand_alone(result[i].chars[0]) }
  claim every i in 1..result.size { not is_joined(result[i - 1].chars, result[i].chars[0]) }

  // Nor are syllables run together: a letter is only added to one that has a virama.
  claim every syllable in result {
    every at in 1..syllable.chars.size {
      is_sign(syllable.chars[at]) or syllable.chars[..at].has('\u{94d}')
    }
  }

  chars = text.char_list()
  var syllables = List<Syllable>()
  for at, c in chars {
    invariant syllables.flat_map(syllable => syllable.chars) == chars[..at]

    if syllables.last() is some(last) and last.continues_with(c) {
      spec before = syllables
      syllables[syllables.size - 1].chars.push(c)
      prove before == before[..before.size - 1] + [before[before.size - 1]]
      prove syllables == before[..before.size - 1] + [syllables[before.size - 1]]
    } else {
      syllables.push(Syllable { chars: [c] })
    }
  }

  syllables
}

pub fn text_of(syllables: [Syllable]) -> Text {
  claim result == syllables.flat_map(each => each.bytes())

  var text = ""
  for syllable in syllables { text.add(syllable.text()) }
  text
}
