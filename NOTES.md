# Notes

## Open questions about the spec
- **May an essential word be abbreviated?** The spec only says that it's never removed. An
  abbreviation can leave words out, so here an essential word is never abbreviated either.
- **Who marks negations and attributions?** Editors can, and the server also looks for them itself.
  If an editor marks one as optional, it's kept all the same, and the reply says so.
- **Who supplies the width table and the abbreviations?** Here the operator does, in a file, since
  the spec doesn't list them among what a request carries.
- **Which bytes count?** Those of the lines with one line feed between each two, in the encoding
  that the request names.

## Rules that must always hold
1. A vowel sign or a joined consonant is never separated from its syllable.
2. An essential word is never removed or changed, whether an editor marked it or it's a negation or
   an attribution.
3. A fitted headline is within the byte limit, the width limit and the number of lines.
4. Nothing is changed except by an approved abbreviation or by dropping a phrase that the editor
   marked optional, and the reply lists every change.
5. No phrase is dropped if abbreviations would do, and no change is made that isn't needed.
6. An editor is asked for a rewrite only if no allowed changes make the headline fit.
