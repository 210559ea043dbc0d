// The style file's approved abbreviations, and the places in a headline where they can be used.
import ./changes { Change }
import ./forms
import ./protection { Word, phrase_of }
import ./stems { Stems }
import ./words

// `short_forms` is by the spelling of each full form.
pub type Abbreviations { short_forms: Map<Text, Text>, stems: Stems, most_words: Int }

pub fn Abbreviations.new(approved: Stems) -> Abbreviations {
  Abbreviations { short_forms: Map(), stems: approved, most_words: approved.most_words }
}

pub fn Abbreviations.approve(edit self, full: Str, short: Str) fails forms.Fault {
  full_form = forms.parse(full)
  short_form = forms.parse(short)
  key = forms.key_of(full_form)
  if @short_forms.has(key) { fail :listed_twice }
  @short_forms[key] = short_form
  @most_words = max(@most_words, full_form.words().count())
}

fn Abbreviations.short_form_of(self, bare_spelling: Str) -> Text? {
  if @short_forms.get(bare_spelling) is some(short) { return short }
  @stems.short_form_of(bare_spelling)
}

// The punctuation around the full form stays, so that no question mark or quote is lost.
fn Abbreviations.replacement_for(self, typed: Str) -> List<Text>? {
  claim (result is not none)
    == (@short_forms.has(words.bare_spelling(typed))
      or @stems.short_form_of(words.bare_spelling(typed)) is not none)

  spelled = words.spelling(typed)
  parts = words.punctuated(spelled)
  short = try @short_form_of(parts.bare)
  has_full_stop = parts.closing.starts_with(".") and not parts.closing.starts_with("..")
  closing = if short.ends_with(".") and has_full_stop { parts.closing[1..] } else { parts.closing }
  "{parts.opening}{short}{closing}".words().map(word => copy word)
}

// Whether the change replaces a listed full form or inflected stem with its short form.
pub spec fn Abbreviations.approves(self, change: Change, headline: [Word]) -> Bool {
  change.kind == :abbreviated
    and change.end <= headline.size
    and @replacement_for(change.original(headline)) == change.replacement
}

// Lists every place where one can be used, beginning with those that save the most bytes.
pub fn Abbreviations.find(self, headline: [Word]) -> List<Change> {
  claim every change in result { @approves(change, headline) }

  var found = List<Change>()
  for start in 0..headline.size {
    for end in start + 1..min(start + @most_words, headline.size) + 1 {
      if @replacement_for(phrase_of(headline[start..end])) is some(replacement) {
        found.push(Change { kind: :abbreviated, start, end, replacement })
      }
    }
  }

  found.sort_by(change => change.replacement.join(" ").size - change.original(headline).size)
  found
}
