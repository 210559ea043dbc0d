# Notes

## Open questions about the spec
- **May an essential word be abbreviated?** The spec only says that it's never removed. An
  abbreviation can leave words out, so here an essential word is never abbreviated either.
- **Who marks negations and attributions?** Editors can, and the server also looks for them itself.
  If an editor marks one as optional, it's kept all the same, and the reply says so.
- **Who supplies the width table and the abbreviations?** Here the operator does, in a file, since
  the spec doesn't list them among what a request carries.
- **Are the lists of negations, attributions and sources' endings right?** They're in
  src/essential.stet, and no Marathi editor has reviewed them.
- **How much of a source is essential?** For a noun such as दावा, it's the last word of the name,
  with its honorific. So if the editor made that word optional by itself, संजय may be dropped from
  संजय राऊत यांचा दावा, and माजी from माजी मुख्यमंत्र्यांचा दावा. For a verb such as म्हणाले, it's the
  whole clause. Doing that for nouns too would keep every name whole, and ask for more rewrites.
- **Is what comes before a colon a speaker?** Here it's taken for a place or a topic, as in
  पुणे: पाणी बंद राहणार, so an editor may also make it optional in फडणवीस: निर्णय उद्या होणार. Keeping
  it would keep every dateline too.
- **Is the last word worth keeping after any colon or dash?** Here it's kept in case it's a speaker,
  even after the hyphen of मुंबई-पुणे. That costs some rewrites.
- **Is a word with a negative prefix a negation?** Here अपात्र isn't, unless it's marked or the style
  file lists it, since अ- also begins many other words.
- **Does an essential word cover its other forms?** Here a marked or listed शक्यता covers neither
  शक्यतेने nor शक्यताही, so the style file has to list each form.
- **How wide is a consonant with a virama at the end of a word?** Here it's measured as the half
  form, if the table lists one, so अर्थात् is narrower than अर्थात. A font that draws the whole letter
  there needs the table to tell the two apart, which it can't yet.
- **Which bytes count?** Those of the lines with one line feed between each two, in the encoding
  that the request names.

## Rules that must always hold
1. A vowel sign or a joined consonant is never separated from its syllable.
2. An essential word is never removed or changed, whether an editor marked it or it's a negation or
   an attribution.
3. A fitted headline is within the byte limit, the width limit and the number of lines.
4. Nothing is changed except by an approved abbreviation or by dropping a phrase that the editor
   marked optional, and the reply lists every change.
5. No phrase is dropped if abbreviations would do, and no change is made that isn't needed.
6. An editor is asked for a rewrite only if no allowed changes make the headline fit.

## Other rules
- Runs of ASCII whitespace in a headline become one space. A no-break space joins its neighbors into
  one word.
- A headline is refused if it has nothing visible, has a control character, or has a word that
  begins with a vowel sign or another mark. So is a phrase.
- A request is refused if it has an unknown field, a limit below 1, or an essential or optional
  phrase that isn't in the headline.
- A request is refused if its reply would be too large even for the largest request, which takes
  thousands of lines.
- Phrases match however the eyelash र, ॲ or a nukta was typed, and invisible characters are ignored.
  The words that stay keep the editor's own bytes.
- An essential phrase is matched by its runs of letters or of digits, whatever punctuation, symbol
  or no-break space is on them or joins them. All of a word that has one of those runs is essential,
  as शक्यता,शाळा is for शक्यता.
- An essential phrase that's only punctuation has to stand alone in the headline. To keep a question
  mark that's on a word, mark the word.
- A visarga ends a run as a colon does, since each is often typed for the other.
- A phrase that occurs more than once is marked in each place. To protect one place of an optional
  phrase, mark it essential together with a neighboring word.
- Optional phrases may be in at most 100 places in all.
- A phrase is dropped whole or not at all, and two changes that overlap are never both made.
- A headline is never dropped whole. If it has a word with a letter or a digit, it keeps one.
- Among abbreviations, those that save the most bytes are preferred, and then the earlier ones.
- An abbreviation keeps the punctuation around its full form, but doesn't double a full stop.
- An abbreviation isn't used on a display that can't show it.
- Splitting a word that's wider than a line isn't a change, so it's preferred to abbreviating it.
- A listed negation, attribution or ending still counts with च, ही, सुद्धा or देखील joined to it.
- An attribution's source is the nearest word before it that has a letter or a digit, and isn't a
  known modifier such as मोठा. If that's an honorific, an ending by itself or a circumstance, such as
  यांचा, चा or पुण्यात, the word before it counts too.
- The source also takes in each earlier word in the clause that has a source's ending, such as -चा
  or -ने, and each such later one. If a side has none, the clauses on that side are searched. Later
  ones aren't, if the attribution ends its clause and such a word came before it.
- A saying verb's source has no ending, so all of the clause of a verb such as म्हणाले is essential,
  apart from known modifiers. So is the clause before, if no word before the verb could be a name.
  A clause ends at की, a danda, or one of `, ; : ? !`.
- A speaker is up to four words after a colon, a dash or a word's final visarga, unless fewer words
  lead up to it. The word that carries the mark is essential too. In any other headline with a colon,
  a dash, a hyphen or a visarga, the last word is essential, in case it's a speaker's name.
- A joiner has no width unless the table lists it. Each width in a table is from 0 to 65,535.
- A datagram gets no reply if it doesn't begin with `{`, or if it's one of this server's replies.
