# Notes

## Open questions about the spec
None.

## Rules that must always hold
1. A vowel sign or a joined consonant is never separated from its syllable, and joining an ending to
   a stem never splits a syllable or merges two.
2. An essential word is never dropped or cut, in any of the spellings that README.md gives. It's
   never changed at all if it's a listed negation, attribution or hedge, or if the request or the
   style file marks it. That includes every form of an essential stem.
3. A fitted headline is within the byte limit, the width limit and the number of lines.
4. Nothing is changed except by an approved abbreviation, by dropping an optional phrase, or by a
   cut that the request allows. The reply lists every change, with exactly the words that it took.
5. No change is made that isn't needed. A phrase is dropped only if abbreviations won't do, a
   headline is cut only if nothing else makes it fit, and a rewrite is asked for only if no allowed
   changes do.
6. A short form made from a stem never loses or alters its ending or its particle, except by that
   stem's own `swap`.
7. A cut headline always ends with …. A cut never takes a question mark or part of an attribution's
   clause, or parts a number from its हजार, लाख or कोटी.

## Other rules
These are the ones that neither SPEC.md nor README.md gives.

### Requests
- A datagram gets no reply if it doesn't begin with `{`, after any ASCII whitespace, or if it's one
  of this server's replies.
- A request is refused if it has an unknown field or a limit below 1, if an essential or optional
  phrase isn't in the headline, or if its optional phrases are in more than 100 places in all.
- It's also refused if its reply would be too large even for the largest request, which takes
  thousands of lines.
- A headline or a phrase is refused if it has nothing visible, or has a control character.
- Runs of ASCII whitespace in a headline become one space. A no-break space joins its neighbors into
  one word.
- A lone visarga keeps its own bytes and width. It's refused if it has an invisible character on it,
  or is in a phrase of the style file.

### Marks
- A mark is matched by its runs of letters or of digits, whatever punctuation, symbol, visarga or
  no-break space is on them or joins them. All of a word that has one of those runs is essential, as
  शक्यता,शाळा is for शक्यता.
- A word of a mark that's only punctuation matches any other such word. But a request's mark that
  has nothing else has to stand alone in the headline, as it's spelled. To keep a question mark
  that's on a word from being dropped, mark the word.
- A phrase that occurs more than once is essential, or optional, in each place. To protect one place
  of an optional phrase, mark it together with a neighboring word.
- A particle alone isn't an ending, so the essential stem संशयिता doesn't cover संशयिताही.

### Negations, attributions, sources and speakers
- Which words are essential is decided from the headline as it was sent.
- A listed negation, attribution, ending or lookalike still counts with च, ही, सुद्धा or देखील joined to
  it. The exception is नाच, which is a lookalike and not ना with च.
- An attribution's noun also counts before an ending, as in टीकेनंतर, टोल्यावर or मागणीसाठी.
- A final ना, with or without a particle, is only an ending if it's joined to a vowel sign with an
  anusvara, with at most one closing quote between. It's final if no letter is joined after it. So
  महिलांनाही isn't a negation, but झालंनाही is, and so is नसलेल्यांनाही, by its stem.
- An attribution's source is the nearest word before it that has a letter or a digit, and isn't a
  known modifier such as मोठा. If that's an honorific, an ending by itself or a circumstance, such as
  यांचा, चा or पुण्यात, the word before it counts too.
- The source also takes in each earlier word in the clause that has a source's ending, such as -चा
  or -ने, and each such later one. If a side has none, the clauses on that side are searched. Later
  ones aren't, if the attribution ends its clause and such a word came before it.
- If no word before a saying verb in its clause could be a name, the clause before is essential too.
- A speaker is up to four words after a colon, a dash or a word's final visarga, unless fewer words
  lead up to it. The word that carries that sign is essential too. In any other headline with a
  colon, a dash, a hyphen or a visarga, the last word is essential, in case it's a speaker's name.
  That includes the hyphen of मुंबई-पुणे, but no sign with a digit of any script directly on each side.

### Abbreviations and drops
- A phrase is dropped whole or not at all, and two changes that overlap are never both made.
- A headline is never dropped whole, or left as just the … of a cut. If it has a word with a letter
  or a digit, it keeps one.
- Among abbreviations, those that save the most bytes are preferred, and then the earlier ones.
- An abbreviation keeps the punctuation around its full form, but doesn't double a full stop.
- A full form stays whole if any of its words may not be changed, or if the display can't show its
  short form.
- Splitting a word that's wider than a line isn't a change, so it's preferred to abbreviating it.
- A stem's short form has the ending, or its swap, as the style file writes it. If the stem and the
  ending that win give no short form, no others are tried.
- A stem with ना and ही has no short form even if it swaps ना away, nor if it swaps an ending for ना.

### Cuts
- For a cut, and for the half that it may take, a sign or an emoji that stands alone counts as a word.
- A shorter cut is preferred even if it takes more abbreviations and drops.
- A cut may begin inside a full form, which then isn't abbreviated.
- A cut takes its words' punctuation with them, even a closing quote.
- The Arabic, doubled, emoji, small and full-width question marks bar a cut, as ? does.
- A word such as ५०% or ५०, doesn't end with a digit, so a cut may begin after it. But a word begins
  with हजार, लाख or कोटी even behind a quote or another symbol. For both rules, an invisible word
  beside the cut's start is passed over.
- A hedge such as कथित isn't an attribution, so the rest of its clause may be cut.
- There's no cut if … is wider than the request's line.
- If a cut gets around a word that can't be shown but is still too long, the rewrite is `too_long`.

### The style file
- Each width in a table is from 0 to 65,535. A joiner has no width unless the table lists it.
- The endings in `never` and the keys of `swap` match `endings` in any spelling, and neither may have
  one twice. An ending can't begin with an invisible letter.
- An ending or a stem counts as ending with a virama if only signs or invisible characters follow it.
