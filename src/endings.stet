// The endings that Marathi joins to a stem, such as ने in महानगरपालिकेने.
import ./syllables
import ./words

// Any word may end with one of these, which mean "only" or "also", as in नकाच and दावाही.
pub const particles: List<Text> = ["च", "ही", "सुद्धा", "देखील"]
pub const particles_or_none: List<Text> = particles + [""]

// What may stand between a stem and its ending, as in ‘महाविकास आघाडी’ला.
pub const quotes_or_none: List<Text> = ["’", "”", "'", "\"", ""]

pub type Fault = no_first_letter | stray_character | final_virama | listed_twice

pub Fault is Shown {
  fn text(self) -> Text {
    match self {
      :no_first_letter => "doesn't begin with a letter"
      :stray_character => "may only have letters, their signs and joiners, and no visarga"
      :final_virama => "ends with a virama"
      :listed_twice => "is listed twice"
    }
  }
}

// An ending as the style file writes it. It joins neither its stem's last syllable nor a particle.
pub type Ending = Text where syllables.begins_syllable(it) and not syllables.ends_with_virama(it)

pub fn parse(text: Str) -> Ending fails Fault {
  // An ending has to stay in its stem's run.
  if not text.char_list().all(words.continues_letters) { fail :stray_character }

  // A few letters are invisible, and so aren't in the spelling.
  for form in [text, words.spelling(text)] {
    if not syllables.begins_syllable(form) { fail :no_first_letter }
    if syllables.ends_with_virama(form) { fail :final_virama }
  }

  text
}

// The listed endings, by their spelling.
pub type Endings { pub readonly written: Map<Text, Ending> }
  claim every key, ending in @written { words.spelling(ending) == key }

pub fn Endings.empty() -> Endings { Endings { written: Map() } }

pub fn Endings.add(edit self, text: Str) fails Fault {
  ending = parse(text)
  key = words.spelling(ending)
  if @written.has(key) { fail :listed_twice }
  @written[key] = ending
}

// One way to take a spelling apart. The quote and the particle may be empty.
pub data Reading { stem: Text, quote: Text, ending: Text, particle: Text }

pub spec fn Reading.is_of(self, spelled: Str) -> Bool {
  spelled == @stem + @quote + @ending + @particle
    and @quote is "" | "’" | "”" | "'" | "\""
    and @particle is "" | "च" | "ही" | "सुद्धा" | "देखील"
}

// Returns every way to read this as something with a listed ending.
pub fn Endings.readings_of(self, spelled: Str) -> List<Reading> {
  claim every reading in result { reading.is_of(spelled) and @written.has(reading.ending) }

  var readings = List<Reading>()
  for particle in particles_or_none {
    inflected = spelled.strip_suffix(particle) else continue
    for ending, _ in @written {
      quoted = inflected.strip_suffix(ending) else continue
      for quote in quotes_or_none {
        stem = quoted.strip_suffix(quote) else continue
        readings.push(Reading { stem, quote, ending, particle })
      }
    }
  }

  readings
}

// Whether this is the spelling of one listed ending and at most one particle.
pub fn Endings.is_tail(self, spelled: Str) -> Bool {
  claim every ending, _ in @written {
    every particle in particles_or_none { result or spelled != ending + particle }
  }

  particles_or_none.any(
    particle => spelled.strip_suffix(particle) is some(ending) and @written.has(ending)
  )
}
