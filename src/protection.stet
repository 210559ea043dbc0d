// A headline's word, and how far it's protected from changes.

pub type Protection =
  | ordinary
  | kept      // never dropped, though it may be abbreviated
  | verbatim  // never changed at all

pub data Word { text: Text, protection: Protection }

pub fn Word.is_essential(self) -> Bool { @protection != :ordinary }

pub spec fn verbatim_in(headline: [Word]) -> [Word] {
  headline.filter(word => word.protection == :verbatim)
}

pub fn phrase_of(words: [Word]) -> Text { words.map(word => word.text).join(" ") }
