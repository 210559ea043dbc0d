# Notes

## Open questions about the spec
None.

## Rules that must always hold
1. A vowel sign or a joined consonant is never separated from its syllable.
2. An essential word is never dropped or cut. One that the request or the style file marks, or that
   is itself a listed negation, attribution or hedge, is never changed at all.
3. A fitted headline is within the byte limit, the width limit and the number of lines.
4. Nothing is changed except by an approved abbreviation, by dropping a phrase that the editor
   marked optional, or by a cut, and the reply lists every change.
5. No phrase is dropped if abbreviations would do, and no change is made that isn't needed.
6. An editor is asked for a rewrite only if no allowed changes make the headline fit.
7. A short form made from a stem never loses or alters its ending or its particle, except by that
   stem's own `swap`.
8. No listed form of an essential stem is ever dropped, cut or changed.
9. Joining an ending never splits a syllable, or merges two.
10. A headline is cut only if its request allows that, and nothing else makes it fit.
11. A cut headline always ends with …, and its reply says exactly which words went.
12. A listed or marked essential word is never removed, in any of the spellings that README.md gives.
13. A cut never takes a question mark or part of an attribution's clause, or parts a number from its
    हजार, लाख or कोटी.

## Other rules
- The operator supplies the width tables and the abbreviations, in the style file.
- The bytes that count are those of the lines with one line feed between each two, in the encoding
  that the request names.
- Runs of ASCII whitespace in a headline become one space. A no-break space joins its neighbors into
  one word.
- A headline is refused if it has nothing visible, has a control character, or has a word that
  begins with a vowel sign or another mark. So is a phrase.
- A word that's just one visarga is accepted in a headline or a request's phrase, but not in the
  style file, nor with an invisible character on it. It protects a speaker and ends a clause as a
  colon standing alone does, and keeps its own bytes and width.
- A request is refused if it has an unknown field, a limit below 1, or an essential or optional
  phrase that isn't in the headline.
- A request is refused if its reply would be too large even for the largest request, which takes
  thousands of lines.
- An essential phrase is matched by its runs of letters or of digits, whatever punctuation, symbol
  or no-break space is on them or joins them. All of a word that has one of those runs is essential,
  as शक्यता,शाळा is for शक्यता.
- An essential phrase that's only punctuation has to stand alone in the headline. To keep a question
  mark that's on a word from being dropped, mark the word.
- A visarga ends a run as a colon does, since each is often typed for the other.
- A phrase that occurs more than once is marked in each place. To protect one place of an optional
  phrase, mark it essential together with a neighboring word.
- Optional phrases may be in at most 100 places in all.
- A phrase is dropped whole or not at all, and two changes that overlap are never both made.
- A headline is never dropped whole, or left as just the … of a cut. If it has a word with a letter
  or a digit, it keeps one.
- For a cut, and for the half that it may take, a sign or an emoji that stands alone counts as a word.
- A shorter cut is preferred even if it takes more abbreviations and drops.
- A cut may begin inside a full form, which then isn't abbreviated.
- A cut takes its words' punctuation with them, even a closing quote.
- The Arabic, doubled, emoji, small and full-width question marks bar a cut, as ? does.
- A word such as ५०% or ५०, doesn't end with a digit, so a cut may begin after it. But a word begins
  with हजार, लाख or कोटी even behind a quote or another symbol. For both rules, an invisible word
  beside the cut's start is passed over.
- A hedge such as कथित isn't an attribution, so the rest of its clause may be cut.
- There's no cut if … is wider than the request's line.
- If a cut gets around a word that can't be shown but is still too long, the rewrite is `too_long`.
- Among abbreviations, those that save the most bytes are preferred, and then the earlier ones.
- An abbreviation keeps the punctuation around its full form, but doesn't double a full stop.
- Whole words that are a stem, at most one closing quote, one listed ending and at most one particle
  have an approved abbreviation: the short stem, that quote, the ending or its swap as the file
  writes it, and that particle.
- A full form in `abbreviations` outranks a stem for the same words. Otherwise the longest stem wins,
  and then the longest ending. If that reading gives no short form, no other is tried.
- A stem with ना and ही has no short form even if it swaps ना away, nor if it swaps an ending for ना.
- The endings in `never` and the keys of `swap` match `endings` in any spelling, and neither may have
  one twice. An ending can't begin with an invisible letter.
- An ending, a swap's new ending or a stem of any kind can't end with a virama. It counts as doing so
  if only signs or invisible characters follow the virama.
- An abbreviation isn't used on a display that can't show it.
- Splitting a word that's wider than a line isn't a change, so it's preferred to abbreviating it.
- The server looks for negations and attributions itself, by the lists in src/essential.stet. If an
  editor marks one as optional, it's kept all the same, and the reply says so. The lists are a
  safety net, and an editor's own marks are the guarantee.
- A word that's essential only as a source, a speaker, part of a saying verb's clause or the last
  word after a colon or dash may take an approved abbreviation. An optional phrase that has it is
  still `protected`. A full form stays whole if any of its words may not be changed.
- Which words are essential is decided from the headline as it was sent.
- A word with a negative prefix, such as अपात्र, isn't a negation, since अ- begins many other words.
- A marked word doesn't cover its other forms, so शक्यता covers neither शक्यतेने nor शक्यताही.
- An essential stem counts as if `essential` listed it bare, with each ending, and with each ending
  and particle. A particle alone isn't an ending, so संशयिता doesn't cover संशयिताही.
- A listed negation, attribution or ending still counts with च, ही, सुद्धा or देखील joined to it.
  So does a lookalike. The exception is नाच, which is a lookalike and not ना with च.
- An attribution's noun also counts before an ending, as in टीकेनंतर, टोल्यावर or मागणीसाठी. अफवा, खोटा,
  खोटी, खोटे, खोटं and रद्द have no other listed forms, so अफवांवर and खोट्या aren't negations.
- A final ना, with or without a particle, is only an ending if it's joined to a vowel sign with an
  anusvara, with at most one closing quote between. It's final if no letter is joined after it. So
  महिलांनाही isn't a negation, but झालंनाही is, and so is नसलेल्यांनाही, by its stem.
- An attribution's source is the nearest word before it that has a letter or a digit, and isn't a
  known modifier such as मोठा. If that's an honorific, an ending by itself or a circumstance, such as
  यांचा, चा or पुण्यात, the word before it counts too.
- The source also takes in each earlier word in the clause that has a source's ending, such as -चा
  or -ने, and each such later one. If a side has none, the clauses on that side are searched. Later
  ones aren't, if the attribution ends its clause and such a word came before it.
- The source of a noun such as दावा is only the last word of a name, with its honorific. So संजय may
  be dropped from संजय राऊत यांचा दावा, if the editor made that word optional by itself.
- A saying verb's source has no ending, so all of the clause of a verb such as म्हणाले is essential,
  apart from known modifiers. So is the clause before, if no word before the verb could be a name.
  A clause ends at की, a danda, a lone visarga, or one of `, ; : ? !`.
- A speaker is up to four words after a colon, a dash or a word's final visarga, unless fewer words
  lead up to it. The word that carries the mark is essential too. In any other headline with a colon,
  a dash, a hyphen or a visarga, the last word is essential, in case it's a speaker's name. That
  includes the hyphen of मुंबई-पुणे.
- A colon, a visarga, a dash or a hyphen with a digit of any script directly on each side, as in
  १०:३०, १०ः३० or २०२७-२८, neither introduces a speaker nor makes the last word essential.
- What comes before a colon is taken for a place or a topic, and not for a speaker. So the first word
  may be dropped from पुणे: पाणी बंद राहणार, and also from फडणवीस: निर्णय उद्या होणार.
- A glyph that's listed with U+200C after its virama doesn't end with that virama, so it still counts.
- A joiner has no width unless the table lists it. Each width in a table is from 0 to 65,535.
- A datagram gets no reply if it doesn't begin with `{`, or if it's one of this server's replies.
