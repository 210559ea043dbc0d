// Reads the full and short forms that the style file lists.
import ./words

pub type Fault = unreadable(words.Fault) | punctuated | listed_twice

pub Fault is Shown {
  fn text(self) -> Text {
    match self {
      :unreadable(fault) => "{fault}"
      :punctuated => "has punctuation around its full form"
      :listed_twice => "is listed twice"
    }
  }
}

// Returns the form as it's written, with one space between each two words.
pub fn parse(text: Str) -> Text fails Fault {
  texts = words.parse(text, :style_file) catch fault { fail :unreadable(fault) }
  texts.join(" ")
}

// Returns the spelling by which a full form is found.
pub fn key_of(full: Str) -> Text fails Fault {
  key = words.spelling(full)
  if words.bare_spelling(key) != key { fail :punctuated }
  key
}
