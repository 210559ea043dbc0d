// Abbreviates a name whatever ending it has, as in मनपाने for महानगरपालिकेने.
import ./endings { Endings, Reading }
import ./forms { Stem }

// What the operator writes for a stem.
pub data Listing { short: Text }

data Entry { short: Stem }

// The stems that may be shortened, by their spelling.
pub type Stems { endings: Endings, entries: Map<Text, Entry>, pub readonly most_words: Int }

pub fn Stems.new(listed: Endings) -> Stems {
  Stems { endings: listed, entries: Map(), most_words: 0 }
}

pub type Fault = in_stem(forms.Fault) | in_short(forms.Fault)

pub Fault is Shown {
  fn text(self) -> Text {
    match self {
      :in_stem(fault) => "{fault}"
      :in_short(fault) => "has a short stem that {fault}"
    }
  }
}

pub fn Stems.approve(edit self, text: Str, listing: Listing) fails Fault {
  key = forms.key_of(forms.parse_stem(text)) catch fault { fail :in_stem(fault) }
  if @entries.has(key) { fail :in_stem(:listed_twice) }
  short = forms.parse_stem(listing.short) catch fault { fail :in_short(fault) }
  @entries[key] = Entry { short }
  @most_words = max(@most_words, text.words().count())
}

// The longest stem wins, and then the longest ending.
fn Stems.best_reading(self, spelled: Str) -> Reading? {
  @endings.readings_of(spelled)
    .filter(reading => @entries.has(reading.stem))
    .max_by(reading => (reading.stem.size, reading.ending.size))
}

// Takes the spelling of whole words, without the punctuation around them.
pub fn Stems.shorten(self, spelled: Str) -> Text? {
  Reading { stem, quote, ending, particle } = try @best_reading(spelled)
  "{@entries[stem].short}{quote}{@endings.written[ending]}{particle}"
}
