// Abbreviates a name whatever ending it has, as in मनपाने for महानगरपालिकेने.
import json { Json }
import ./endings { Ending, Endings, Reading }
import ./forms { Stem }
import ./syllables
import ./words

// What the operator writes for a stem.
pub data Listing {
  short: Text,
  swap: Map<Text, Text> = Map(),  // from an ending to the one that the short stem takes instead
  barred: List<Text> = [],        // the endings that it can't take
}

pub Listing is Json { barred as "never" }

// What a short stem does with an ending that it doesn't take as it is.
type Exception = swapped(Ending) | barred

data Entry { short: Stem, exceptions: Map<Text, Exception> }  // by the ending's spelling

// The stems that may be shortened, by their spelling.
pub type Stems { endings: Endings, entries: Map<Text, Entry>, pub readonly most_words: Int }

pub fn Stems.new(listed: Endings) -> Stems {
  Stems { endings: listed, entries: Map(), most_words: 0 }
}

pub type Fault =
  | in_stem(forms.Fault)
  | in_short(forms.Fault)
  | in_swap(new_ending: Text, endings.Fault)
  | unlisted(ending: Text)
  | excepted_twice(ending: Text)

pub Fault is Shown {
  fn text(self) -> Text {
    match self {
      :in_stem(fault) => "{fault}"
      :in_short(fault) => "has a short stem that {fault}"
      :in_swap(new_ending, fault) => "swaps an ending for {new_ending}, which {fault}"
      :unlisted(ending) => "has {ending} in swap or never, but it isn't in endings"
      :excepted_twice(ending) => "has {ending} more than once in swap and never"
    }
  }
}

fn Entry.except(edit self, ending: Str, take exception: Exception, listed: Endings) fails Fault {
  key = words.spelling(ending)
  if not listed.written.has(key) { fail :unlisted(ending) }
  if @exceptions.has(key) { fail :excepted_twice(ending) }
  @exceptions[key] = exception
}

fn Entry.new(listing: Listing, listed: Endings) -> Entry fails Fault {
  short = forms.parse_stem(listing.short) catch fault { fail :in_short(fault) }
  var entry = Entry { short, exceptions: Map() }
  for ending, text in listing.swap {
    new_ending = endings.parse(text) catch fault { fail :in_swap(text, fault) }
    entry.except(ending, :swapped(new_ending), listed)
  }

  for ending in listing.barred { entry.except(ending, :barred, listed) }
  entry
}

pub fn Stems.approve(edit self, text: Str, listing: Listing) fails Fault {
  key = forms.key_of(forms.parse_stem(text)) catch fault { fail :in_stem(fault) }
  if @entries.has(key) { fail :in_stem(:listed_twice) }
  @entries[key] = Entry(listing, @endings)
  @most_words = max(@most_words, text.words().count())
}

// The longest stem wins, and then the longest ending.
fn Stems.best_reading(self, spelled: Str) -> Reading? {
  claim if result is some(reading) {
    reading.is_of(spelled) and @endings.written.has(reading.ending)
  }

  @endings.readings_of(spelled)
    .filter(reading => @entries.has(reading.stem))
    .max_by(reading => (reading.stem.size, reading.ending.size))
}

// Returns the ending that the short stem takes, if it takes any.
fn Stems.short_ending(self, reading: Reading) -> Ending? {
  match @entries[reading.stem].exceptions.get(reading.ending) {
    none => @endings.written[reading.ending]
    some(:barred) => none
    some(:swapped(new_ending)) => new_ending
  }
}

// Whether `short` is the reading's short stem, with its quote, its ending or that stem's own swap
// for it, and its particle. The ending mustn't run into the short stem's last syllable, nor the
// particle into the ending's.
spec fn Stems.is_faithful(self, short: Str, reading: Reading) -> Bool {
  entry = @entries.get(reading.stem) else return false
  written = @endings.written.get(reading.ending) else return false
  exception = entry.exceptions.get(reading.ending)
  if exception is some(:barred) { return false }

  ending = if exception is some(:swapped(new_ending)) { new_ending } else { written }
  short == entry.short + reading.quote + ending + reading.particle
    and syllables.stay_apart(entry.short, ending)
    and (reading.particle == "" or syllables.stay_apart(ending, reading.particle))
}

proof fn particle_stays_apart(ending: Str, particle: Str) {
  require not syllables.ends_with_virama(ending), particle is "" | "च" | "ही" | "सुद्धा" | "देखील"
  claim particle == "" or syllables.stay_apart(ending, particle)
}

pub fn Stems.short_form_of(self, bare_spelling: Str) -> Text? {
  claim if result is some(short) {
    @best_reading(bare_spelling) is some(best)
      and best.is_of(bare_spelling)
      and @is_faithful(short, best)
  }

  reading = try @best_reading(bare_spelling)
  ending = try @short_ending(reading)

  // Neither the short stem nor the ending ends with a virama, so nothing joins either of them.
  proof syllables.apart_without_virama(@entries[reading.stem].short, ending)
  proof particle_stays_apart(ending, reading.particle)

  // With ना and ही, a short form such as रु.नाही would read as "not".
  if [reading.ending, words.spelling(ending)].any(each => each + reading.particle == "नाही") {
    return none
  }

  "{@entries[reading.stem].short}{reading.quote}{ending}{reading.particle}"
}
