# Headline Fitting Service

A Marathi news service sends each headline to tickers, phone alerts and text messages, which all have
different limits. This UDP server fits a Devanagari headline into such a limit, in bytes, width and
lines. It tries approved abbreviations first, and then drops the phrases that the editor gave as
optional. If that isn't enough, it cuts the headline short where the request allows that, and
otherwise asks for a rewrite.

## What you can rely on
- A fitted headline is within its limits. That's checked on every call.
- A vowel sign or a joined consonant is never parted from its syllable. That's proved.
- A word that's known to be essential is never dropped or cut. That's proved too. You can mark such
  words yourself, and the server also looks for negations, attributions and their sources. Finding
  those is only tested, and it misses some, so read [What can still be lost](#what-can-still-be-lost).
- Every change is an approved abbreviation, an optional phrase that's dropped or a cut that the
  request allows, and the reply lists them all. That's proved.
- A headline gets fitted if it can be, and with no needless change. That's only tested.

[The last section](#whats-proved-checked-and-tested) has the details, and what the proofs rely on.

## Running it
From the project's folder, build the server and start it with the sample style file:

```sh
stet build
tmp/main --listen 127.0.0.1:7400 --style style.json
```

It prints `listening on 127.0.0.1:7400`, and keeps that terminal until you press Ctrl-C. It doesn't
check who is asking, so listen only on a network that you trust.

Leave it running, and send it a headline from a second terminal:

```sh
python3 - <<'END'
import socket
client = socket.socket(socket.AF_INET, socket.SOCK_DGRAM)
client.settimeout(2)
client.sendto("""{"id": "t1",
  "headline": "पुणे महानगरपालिका उद्या सकाळपासून पाणी सोडणार नाही: आयुक्त",
  "optional": ["सकाळपासून"], "essential": ["उद्या"],
  "display": "ticker", "max_bytes": 120, "max_width": 160, "max_lines": 2
}""".encode(), ("127.0.0.1", 7400))
print(client.recv(65535).decode())
END
```

The server abbreviates one word and drops another, to fit the headline in two lines. Its reply is one
line, which is spread out here:

```json
{"status":"fitted","id":"t1",
 "lines":["पुणे मनपा उद्या पाणी","सोडणार नाही: आयुक्त"],"widths":[116,128],"bytes":106,
 "changes":[{"kind":"abbreviated","word":1,"original":"महानगरपालिका","replacement":"मनपा"},
            {"kind":"dropped","word":3,"original":"सकाळपासून"}],
 "protected":[]}
```

To check a change to the program, run `stet prove --thorough` and `stet test --thorough --scripts`.
NOTES.md has the rules that must always hold, and AGENTS.md says where things are in the code.

## Requests
A request is a JSON object in one datagram of at most 16,384 bytes. The server keeps nothing, so if
no reply comes, send it again.

| Field | Meaning |
|-|-|
| `id` | Up to 64 bytes of text, which the reply repeats |
| `headline` | Up to 100 words |
| `optional` | Phrases that may be dropped, the least missed first. Each is whole words, with their punctuation. Default: none |
| `essential` | Marks, which are words or phrases that must stay as they are. Default: none |
| `display` | The name of a width table in the style file |
| `max_bytes` | The limit for all the lines together, with one line feed between each two |
| `max_width` | The limit for each line, in the width table's units |
| `max_lines` | Default: 1 |
| `encoding` | How bytes are counted: `utf8` (the default), or `utf16` for text messages |
| `may_cut` | Whether to cut the headline short rather than ask for a rewrite: `true` or `false` (the default) |

## Replies
| `status` | Other fields |
|-|-|
| `fitted` | `lines`, their `widths`, their `bytes`, and the `changes`. A change's `kind` is `abbreviated`, `dropped` or `cut`, and its `word` counts from 0 in the headline that was sent |
| `rewrite` | A `reason`. `too_long` comes with the `least_bytes` and the `least_lines` that any allowed version takes at this width. `too_wide` and `no_width` come with the `word` that can't be shown |
| `refused` | An `error` that says what's wrong with the request, or that a bug stopped the server's work on it |

The first two also have `protected`: the optional phrases that can't be dropped because they have an
essential word.

A sender's address can be forged, so a reply is at most three times the size of its request, plus
128 bytes. On the rare occasion that it needs more, the refusal says how far to pad the request with
spaces.

## How a headline is fitted
- **A word is marked** if the request's `essential` has it, or the style file's `essential` or
  `essential_stems` does.
- **Essential words** are those that are marked, and the negations and attributions that the server
  finds. It looks for the Marathi forms that are listed in src/word_lists.stet, such as नाही, मिळेना
  and दावा, for a speaker after a closing colon or dash (but not one between digits, as in १०:३० or
  १०ः३०), and for the last word of an attribution's source. It knows a source by its ending, as in
  राऊत यांचा मोठा दावा, or by being in its verb's clause, as in काय म्हणाले पवार.
- **Spellings.** Wherever words are matched, in the server's lists, the request or the style file,
  invisible characters are ignored, and the spellings below are the same. Words that stay keep the
  editor's bytes, and a vowel or a sign is measured by the strokes that were typed.
  - ा followed by े, ै or ॅ is ो, ौ or ॉ.
  - अ followed by ा, ो, ौ or ॉ is आ, ओ, औ or ऑ. So आ followed by े is ओ.
  - A Devanagari sign that's struck several times in a row counts once.
  - The eyelash र, ॲ and a letter with a nukta match however they're typed.
- **A visarga that stands alone** counts as a colon, as in कर्जमाफी होणार ः पवार. Any other word that
  begins with a sign is refused.
- **No essential word is dropped.** One that's marked isn't abbreviated either, and nor is a
  negation, an attribution or a hedge, such as नाही, दावा or कथित. A word that's only essential as a
  source or a speaker may take its approved abbreviation.
- **Changes.** A phrase is dropped only if abbreviations can't do the job, and only if the phrases
  listed before it can't either. No change is made that isn't needed.
- **Lines** break at spaces. A word that's wider than a whole line starts a new one, and is split
  between Devanagari syllables with a hyphen. Numbers and Latin words are never split.

### Cutting a headline short
Set `may_cut` when nobody is there to rewrite a headline. If the reply would be a rewrite, for any
reason, the server cuts words off the end and puts … (U+2026) in their place. On the sample `phone`,
with `max_bytes` 140:

    पुणे महानगरपालिका उद्या पाणी बंद ठेवणार, कोथरूड आणि वारजे भागाला फटका
    पुणे मनपा उद्या पाणी बंद ठेवणार, कोथरूड आणि वारजे …

The cut is the last of the `changes`, and its `word` is the first word cut:

    {"kind":"cut","word":9,"original":"भागाला फटका","replacement":"…"}

- It cuts the fewest whole words that let the headline fit, and at most half of those that were
  sent, rounded down. A cut may begin inside an optional phrase.
- **It never cuts an essential word,** since शाळा बंद राहणार नाही would become the opposite news. So a
  headline that ends with one, such as a negation or a speaker, still gets a rewrite. So do most with
  a colon, a dash or a hyphen, since their last word may be a speaker's name.
- **It never cuts a word with a question mark, or any word of an attribution's clause.** A clause ends
  at की, a danda, a lone visarga, or a word that ends with one of `, ; : ? !`.
- **It never cuts into a number.** A cut doesn't begin straight after a word that ends with a digit,
  हजार, लाख or कोटी, nor at a word that begins with हजार, लाख or कोटी. A longer cut may be made instead.
- Those last two rules go by the headline as it was sent. They only bar cuts, so an optional phrase
  with such a word can still be dropped.
- The words before the cut are abbreviated and dropped as far as is still needed. None of those
  changes reaches into the cut.
- The … is a word by itself, and is laid out, measured and counted like any other. A display that
  can't show it gets no cut, so list it in `glyphs`, or give `other`.
- If no cut will do, the reply is a rewrite, and its `least_bytes` and `least_lines` count the allowed
  cuts too.

## What can still be lost
The server's word lists are a safety net, and no Marathi editor has reviewed them. Your own marks are
the guarantee. Each of these can be dropped with an optional phrase, or taken by a cut that reaches
it.

| What can be lost | What to do about it |
|-|-|
| A negation or an attribution that the lists lack, such as अफवांवर, खोट्या, टोले or मागण्या, and that attribution's source | Mark them in the request, or in the style file for every headline |
| A word with a negative prefix, such as अपात्र, or another unlisted word that matters, such as the कमी of शक्यता कमी | Mark the word or the phrase |
| A leading speaker, as in फडणवीस: निर्णय उद्या होणार, since it's taken for a place or a topic | Mark the name, or put it last, after a colon or a dash |
| A speaker after `\|`, as in भ्रष्ट आहेत \| राऊत, or in another clause, as in भ्रष्टाचाराचा आरोप; राऊतांनी डागली तोफ | Mark the name, or put it last, after a colon or a dash. Without `may_cut`, it can only go if it's optional |
| A source with no ending, outside the clause of a saying verb such as म्हणाले | Mark the name |
| The first words of a name, such as संजय in संजय राऊत यांचा दावा | Mark the whole name |
| Another form of a marked word, such as शक्यताही for शक्यता | Mark that form too, or give an essential stem that covers it |
| A sign that stands apart from a marked word, since ५०% doesn't protect the % of ५० % | Join the sign to its word in the headline, or write the mark with the same space |
| A marked phrase with an emoji inside it, since रेड अलर्ट doesn't protect रेड 🚨 अलर्ट | Put the emoji outside the phrase, or mark each word by itself |

An abbreviation can be missed too. A full form isn't abbreviated if a no-break space or a visarga is
joined to it, as in महानगरपालिकाः. Type a plain space or a colon, or add the joined form to
`abbreviations`.

## The style file
style.json is a sample. Its widths are made up, so replace them with those of your fonts.

- `displays` has a width table for each name. `space` and `hyphen` are those characters' widths. Each
  key of `glyphs` lists characters, half forms, conjuncts or whole syllables that have the same
  width, with spaces between them. A syllable is measured from its start, taking the longest listed
  glyph each time. `other`, if it's given, is the width of any character that isn't listed. List
  just one spelling of the eyelash र, of ॲ or of a letter with a nukta, since it stands for them all.
- A half form, or any glyph that ends with a letter's virama, only counts before a consonant or a
  zero-width joiner (U+200D). Elsewhere, as in अर्थात् or before U+200C, the letter is measured whole
  and the virama by itself. So list the virama too, or give `other`.
- Pasted text often has a no-break space or U+200B, and a word with no width can't be shown. So list
  them, as the sample `ticker` does, or give `other`.
- `abbreviations` maps each full form to its short form. They match whole words, so list each
  inflected form, or else its stem.
- `essential` marks words and phrases in every headline.
- `endings` lists the endings that any stem may take, such as ने, ला and च्या.
- `stems` maps each stem, which is the form of a word or phrase before an ending, to its `short` stem.
  An entry may also have `swap`, which maps an ending to the one that the short stem takes instead,
  and `never`, which lists endings that it can't take.
- `essential_stems` lists stems that are essential when bare, with any listed ending, and with an
  ending and a particle. So the sample's संशयिता, संशयितां and शक्यते protect संशयिताला, संशयितांचीही
  and शक्यतेने.

Only `displays` is required.

### Abbreviating a stem
Whole words match if they're a stem, exactly one listed ending, and at most one of the particles च,
ही, सुद्धा and देखील, all joined. One closing quote may stand before the ending. The short form is
then used like any other abbreviation. With the sample file:

| Words | Short form | Why |
|-|-|-|
| महानगरपालिकेने | मनपाने | The ending stays |
| ‘महाविकास आघाडी’लाही | ‘मविआ’लाही | So do the quotes and the particle |
| भारतीय जनता पक्षातच | भाजपमध्येच | This stem swaps त for मध्ये |
| रुपयांवर | रु.वर | |
| रुपयांत | None | त is in this stem's `never` |
| रुपयांनाही | None | With ना and ही, रु.नाही would read as "not" |
| महानगरपालिकेसमोर | None | समोर isn't in `endings` |

If the same words are a full form in `abbreviations`, only that entry applies. Otherwise the longest
stem wins, and then the longest ending. A phrase's `never`, or its entry in `abbreviations`, doesn't
bar a stem that's only its last words.

### Mistakes
The file is read at startup, and a mistake in it stops the server with exit code 2. For these, the
message names the entry:
- An ending, or a swap's new ending, that doesn't begin with a letter, ends with a virama, or has a
  visarga or anything but letters, their signs and joiners.
- A full form, an ending or a stem that's listed twice in one list or map, in any spelling.
- A stem or an essential stem that couldn't be a full form, a short stem that couldn't be a short
  form, or any of them that ends with a virama.
- An ending in `never`, or a key of `swap`, that isn't in `endings`, or that's in both.

## What's proved, checked and tested
The proofs say what a `fitted` reply can hold, given its request. They don't say that any headline
gets fitted. They also rely on these jobs, which are only tested:
- reading the widths, abbreviations, endings, stems and essential stems from the style file
- treating a word's spellings alike, and finding its letters and digits among its punctuation
- writing a short form into the headline, with the punctuation around it

If a bug broke a rule that's "checked on every call", the server would log that and send a refusal.

**Syllables**
- Proved: grouping a word into syllables loses nothing. It never parts a vowel sign, virama, anusvara,
  candrabindu, visarga, nukta or joiner from its letter, or a consonant from the virama before it,
  even across a joiner, as in the eyelash र.
- Proved: the reply's lines have every syllable of the changed headline, whole and in order.
- Proved: when a stem's short form is worked out, its ending and its particle each begin a new
  syllable.
- Only tested: that no syllable ends inside one of Unicode's grapheme clusters, for Devanagari text,
  and which words get split.

**Essential words**

It isn't proved that every negation, attribution or source is found, and some aren't. Recognizing
them, their endings and the end of a clause is only tested, with an example for each listed negation,
attribution and ending.
- Proved: once a word is known to be essential, it's never dropped or cut. At most it's abbreviated.
- Proved: a phrase that the request or the style file marks is never changed or reordered, wherever
  its words stand together in the headline. They don't count as together if a dash or a symbol
  stands alone between them.
- Proved: the same holds for an essential stem, bare or with a listed ending and at most one particle.
  Working out those forms is only tested, against a style that lists them all.
- Proved: a word that's recognized as a negation, an attribution or a hedge is never changed either.
- Proved: before an attribution, the nearest word with a source's ending, such as पोलिसांचा, is
  essential, however far back it is. If that word is an honorific or just an ending, as in राऊत यांचा
  or IMD चा, so is the name before it.
- Proved: in the clause of a saying verb, such as म्हणाले, every word is essential, apart from known
  modifiers such as आज. In the clause of any other attribution, every word with a source's ending is.
- Only tested: finding a speaker, the name before an honorific that follows its attribution, and a
  saying verb's source in an earlier clause.
- Only tested: that a source or a speaker does get its abbreviation, that a colon or a dash between
  digits protects nothing, and that a lone visarga does what a colon does.

**Changes**
- Proved: each change is a cut, drops an optional phrase, or replaces words that have an approved
  abbreviation.
- Proved: a stem's short form is worked out as its short stem, the same quote, the same ending or that
  stem's own swap for it, and the same particle. There's none for an ending in that stem's `never`.
- Checked on every call: no two changes overlap, and they're in the headline's order.
- Proved: the reply lists every change and no others, and the other words keep their characters and
  their order. The spaces between them are only tested.
- Only tested: that words which match a stem do get a short form, which stem and ending win if
  several match, and that the changes leave a word to read.

**Cuts**
- Proved: a headline is cut only if its request has `may_cut`, and the search found no version that
  fits without a cut. That it overlooks no abbreviation, drop or version is only tested.
- Proved: a cut takes at most half of the words. Its `original` is every word that was sent from its
  `word` on, and the last line ends with ….
- Proved: a cut takes no word with a question mark, and no word in the clause of a recognized
  attribution. It doesn't begin after a word that ends with a digit, हजार, लाख or कोटी, nor at one that
  begins with हजार, लाख or कोटी. Recognizing such words, and the end of a clause, is only tested.
- Checked on every call: a cut is the last change.
- Only tested: that a headline does get a cut if one will do, that it's the shortest, and that a
  rewrite's numbers count just the allowed cuts.

**Limits**
- Proved: a syllable is measured by the longest listed glyph each time, leaving out any that ends
  with a letter's virama unless a consonant or U+200D follows.
- Proved: the layout never makes a line whose syllables, spaces and hyphens are over the width limit.
- Checked on every call: the finished text is measured afresh against the byte, width and line
  limits. It's proved that no `fitted` reply skips that check, that the limits are the request's own,
  and that the bytes are those of UTF-8 or UTF-16. That the search always passes the check is only
  tested.
- Proved: a `fitted` reply has its request's `id`, and the `widths` and `bytes` of its own lines.
- Proved: a reply is at most three times the size of its request, plus 128 bytes.

**The search and the server**
- Only tested: that abbreviations come before drops, that no change is needless, and that a rewrite
  is asked for only when nothing fits. Whole replies are compared with those of a model that tries
  every cut and every set of changes, and has its own widths.
- Only tested: the protocol, on a simulated network, and the largest requests and many clients, on
  real sockets.
