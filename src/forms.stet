// Reads the full and short forms that the style file lists, and their stems.
import ./syllables
import ./words

pub type Fault = unreadable(words.Fault) | punctuated | listed_twice | final_virama

pub Fault is Shown {
  fn text(self) -> Text {
    match self {
      :unreadable(fault) => "{fault}"
      :punctuated => "has punctuation around its full form"
      :listed_twice => "is listed twice"
      :final_virama => "ends with a virama"
    }
  }
}

// Returns the form as it's written, with one space between each two words.
pub fn parse(text: Str) -> Text fails Fault {
  texts = words.parse(text, :style_file) catch fault { fail :unreadable(fault) }
  texts.join(" ")
}

// Returns the spelling by which a full form is found.
pub fn key_of(full: Str) -> Text fails Fault {
  key = words.spelling(full)
  if words.bare_spelling(key) != key { fail :punctuated }
  key
}

// A form that an ending can follow without joining its last syllable. Both of its versions count:
// an ending is joined to a short stem as it's written, but is matched after a stem's spelling,
// where an invisible character such as U+200B no longer stands between it and a virama.
pub type Stem = Text
  where not syllables.ends_with_virama(it) and not syllables.ends_with_virama(words.spelling(it))

pub fn parse_stem(text: Str) -> Stem fails Fault { Stem.of(parse(text)) else fail :final_virama }
