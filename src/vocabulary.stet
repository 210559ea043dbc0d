// Tells what kind of word a headline's word is, by the lists in word_lists.stet.
import ./endings { particles, particles_or_none, quotes_or_none }
import ./word_lists
import ./words

// A word as it was typed, and its runs, which are what's looked up in the lists.
pub type Token { typed: Str, runs: List<Text> }

pub fn Token.new(typed: Str) -> Token { Token { typed, runs: words.runs_of(typed) } }

pub fn tokens_of(headline: [Text]) -> List<Token> { headline.map(word => Token(word)) }

fn matches(run: Str, pattern: Str) -> Bool {
  stem = pattern.trim_chars("*")
  match (pattern.starts_with("*"), pattern.ends_with("*")) {
    (true, true) => run.contains(stem)
    (true, false) => run.ends_with(stem)
    (false, true) => run.starts_with(stem)
    (false, false) => run == stem
  }
}

fn is_listed(run: Str, list: Str) -> Bool {
  plain = particles.filter_map(particle => run.strip_suffix(particle)).first()
  list.words().any(pattern => {
    matches(run, pattern) or (plain is some(word) and matches(word, pattern))
  })
}

fn Token.has_listed(self, list: Str) -> Bool { @runs.any(run => is_listed(run, list)) }

pub fn Token.is_attribution(self) -> Bool { @has_listed(word_lists.attributions) }
pub fn Token.is_saying_verb(self) -> Bool { @has_listed(word_lists.saying_verbs) }
pub fn Token.is_hedge(self) -> Bool { @has_listed(word_lists.hedges) }

pub fn Token.is_negation(self) -> Bool {
  // Runs don't show what stands before a ना, so that ending is taken out of the whole word first.
  runs = words.runs_of(without_dative(words.spelling(@typed)))
  runs.any(run => {
    is_listed(run, word_lists.negative_endings)
      or (is_listed(run, word_lists.negations) and not is_listed(run, word_lists.lookalikes))
  })
}

// Whether this ends with a vowel sign and an anusvara, as महिलां does, and at most one closing
// quote.
fn ends_with_plural_stem(spelled: Str) -> Bool {
  quotes_or_none.any(quote => {
    spelled.strip_suffix("\u{902}{quote}") is some(rest)
      and rest.last_bytes(3).char_list() is ['\u{93e}'..='\u{94c}']
  })
}

// Whether the only letters that this begins with, if any, are one particle.
fn has_at_most_particle(spelled: Str) -> Bool {
  particles_or_none.any(particle => {
    spelled.strip_prefix(particle) is some(rest)
      and not rest.first_chars(1).char_list().any(words.continues_letters)
  })
}

// Takes out each ना that's only the ending for "to", as in महिलांनाही or रुपयां’ना.
fn without_dative(spelled: Str) -> Text {
  var kept = "", rest = spelled
  while rest.cut_text("ना") is (before, some(after)) {
    kept.add(before)
    if not (ends_with_plural_stem(kept) and has_at_most_particle(after)) { kept.add("ना") }
    rest = after
  }

  kept + rest
}

// What a word's form says about its part in an attribution's clause.
pub type Role = owner | agent | circumstance | modifier | unknown

pub fn Token.role(self) -> Role {
  // A word with no letter or digit can't be a name, so it's passed over as a modifier is.
  if not words.has_letter_or_digit(@typed) { return :modifier }
  if @runs.all(run => is_listed(run, word_lists.modifiers)) { return :modifier }
  if @has_listed(word_lists.agent_endings) { return :agent }
  if @has_listed(word_lists.owner_endings) { return :owner }
  if @has_listed(word_lists.circumstance_endings) { :circumstance } else { :unknown }
}

// A source's ending may be written apart from its name, as in IMD चा इशारा. Without its star, each
// entry matches only a run that's the ending and nothing more.
const lone_endings: Text = "{word_lists.owner_endings} {word_lists.agent_endings}".replace("*", "")

// Whether this is an honorific or a lone ending, so that the name is the word before it.
pub fn Token.follows_name(self) -> Bool {
  @has_listed(word_lists.honorifics)
    or (@runs.first() is some(run) and is_listed(run, lone_endings))
}

pub fn Token.ends_clause(self) -> Bool {
  words.spelling(@typed) == "की"
    or words.is_lone_visarga(@typed)
    or [",", ";", ":", "?", "!", "।"].any(sign => @typed.ends_with(sign))
}
