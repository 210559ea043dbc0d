# Reviews

## 2027-01-08, at 101458e

### What was tried
All of it ran on the built server, with the sample style file.
- 40,000 random requests from 16 clients at once, against a separately written model that tries every
  set of changes. They mixed stems, overlapping drops, cuts, split words, and both displays and
  encodings. The only differences were words with the ending ना that the server wouldn't change (bug 3).
- About 80 headlines written by hand, mostly with a negation, a source or a number in reach of a cut.
- Malformed JSON, repeated fields, extreme limits, the largest requests (0.03 s at worst), padding for
  a large reply, a repeat, senders that vanish, the server's own reply, and a restart while busy. No bug.
- A style file that's empty, cut short, mistaken, behind a link or emptied while in use. No bug.

Unless it says otherwise, each request below has `may_cut` true, the display `phone`, `max_width` 999,
and no marks.

### Bugs, worst first
README.md calls the word lists a safety net. The first two count all the same: SPEC.md says that
negations and attributions are never removed, neither case was among the gaps that README.md and
NOTES.md named, and a cut takes words that no editor offered, with nobody at the desk.

**1. A cut takes a negative verb, and can reverse the news.**

| Headline | `max_bytes` | Fitted as |
|-|-|-|
| रुग्णालयात रुग्णांवर उपचार होईनासे ("patients no longer get treatment") | 90 | रुग्णालयात रुग्णांवर उपचार … |
| पंधरा दिवसांपासून गावात नळाला पाणी येईनासे झाले | 110 | पंधरा दिवसांपासून गावात नळाला पाणी … |
| गावात एसटी बस येईनाशी झाली | 50 | गावात एसटी बस … |
| आज तुम्ही घराबाहेर पडू नकात | 70 | आज तुम्ही घराबाहेर पडू … |
| तू आज घराबाहेर पडू नयेस | 55 | तू आज घराबाहेर पडू … |

Each should be a rewrite, as the second is with मिळेनासे or येईना in place of येईनासे. A drop does the
same harm. गावात नळाला पाणी येईनासे झाले, with `optional` ["येईनासे"], `max_bytes` 70 and no `may_cut`, is
fitted as गावात नळाला पाणी झाले. It should be a rewrite, with that word `protected`.

**2. A cut takes an attribution or its source, so an accusation goes out as the service's own.**
- मुख्यमंत्री भ्रष्ट आहेत, राऊतांचे टीकास्त्र with `max_bytes` 80 is fitted as मुख्यमंत्री भ्रष्ट आहेत, … ("The chief
  minister is corrupt, …"). The same happens if it ends with राऊतांचा हल्लाबोल, राऊतांचा घणाघात or
  राऊतांचा टोला. Each should be a rewrite, as it is with राऊतांची टीका.
- मुख्यमंत्र्यांनी राजीनामा द्यावा, विरोधकांची मागणी with `max_bytes` 100 is fitted as
  मुख्यमंत्र्यांनी राजीनामा द्यावा, …, without who demands it. It should be a rewrite.
- सरकार कोसळणार, असा दावा करतात संजय राऊत with `max_bytes` 85 is fitted as
  सरकार कोसळणार, असा दावा करतात …. The whole source goes, though it's in the clause of a listed
  attribution. It should be a rewrite, as it is with असे म्हणतात संजय राऊत.

**3. A word that ends with ना and ही ("to … also"), or with ना after a quote, is never changed, though
it negates nothing.** So a headline is cut where an abbreviation would do, which breaks rule 10 of
NOTES.md, or it gets a needless rewrite, which breaks rule 6.
- कांदा शंभर रुपयांनाही मिळणे कठीण with `max_bytes` 85 is cut to कांदा शंभर रुपयांनाही मिळणे …, and is a
  rewrite without `may_cut`. The word is a listed stem, ending and particle, so it should be
  कांदा शंभर रु.नाही मिळणे कठीण, in 77 bytes. रुपयांलाही does become रु.लाही. (If the owner fears that
  रु.नाही would be misread, that needs a rule, and the next two cases still stand.)
- सिलिंडर ‘५०० रुपयां’ना मिळणार with `max_bytes` 75 is cut to सिलिंडर ‘५०० रुपयां’ना …. It should be
  सिलिंडर ‘५०० रु.’ना मिळणार, in 70 bytes, as it is with ला in place of ना.
- एसटीचा मोफत प्रवास आता महिलांनाही with `max_bytes` 80 is a rewrite, with `least_bytes` 91. It should be
  एसटीचा मोफत प्रवास आता …, as it is with महिलांनासुद्धा, which means the same.

### For the owner to decide
These follow the rules as they're written, but could hurt a reader.

**Should a cut be barred where it changes the meaning?** Today someone has to mark these words.

| Headline | `max_bytes` | Fitted as | Harm |
|-|-|-|-|
| राज्यातील सर्व शाळा उद्या बंद राहणार ही अफवा | 105 | राज्यातील सर्व शाळा उद्या बंद राहणार … | A rumor becomes news. खोटे and रद्द are cut too |
| मुख्यमंत्री आज राजीनामा देणार का? | 85 | मुख्यमंत्री आज राजीनामा देणार … | A question becomes a statement |
| पुण्यात उद्या मुसळधार पावसाची शक्यता कमी | 105 | पुण्यात उद्या मुसळधार पावसाची शक्यता … | Unlikely becomes likely |
| शेतकऱ्यांना हेक्टरी मदत मिळणार ५० हजार | 100 | शेतकऱ्यांना हेक्टरी मदत मिळणार ५० … | 50,000 becomes 50 |
| शिंदे गटाचे सोळा आमदार अपात्र | 70 | शिंदे गटाचे सोळा आमदार … | A known gap, which used to need an optional mark. शक्यताही is cut too |

**Should any hyphen or visarga stop every cut?** This is part of the open question in NOTES.md.
मुंबई-पुणे महामार्गावर भीषण अपघात, वाहतूक तीन तास ठप्प with `max_bytes` 140 is a rewrite, 4 bytes over, though
it names no speaker. So that alert never goes out at night. टी-२०, दुःखद and -२ have the same effect.

**Should these speakers be kept even if an editor marks them optional?** Each was dropped, with
nothing in `protected`:
- फडणवीस: from फडणवीस: निर्णय उद्या होणार
- पवार; from कर्जमाफी होणार : पवार; राज्यातील लाखो शेतकऱ्यांना मोठा दिलासा
- संजय from सरकार पडणार, संजय राऊत यांचा दावा

**Should an invisible character cost a word?** On the `ticker`, with `max_bytes` 999, पुण्यात उद्या पाणी बंद
with a pasted U+200B at its end is fitted as पुण्यात उद्या पाणी …, since that display has no width for
it. A no-break space between पाणी and बंद loses both words.

## 2027-01-08, second review, at 2003bad

### What was tried
This looked where the review above didn't: at how words are typed, and at other style files. It all
ran on the built server.
- About 100 headlines written by hand, with other ways to type a vowel, a speaker's mark or an
  essential mark, and with words that only look like negations.
- 25,700 random requests on 257 random style files, with joiners, emoji, missing widths, and spaces or
  hyphens of no width. Each answer was compared with those to related requests: `least_bytes` and
  `least_lines` can be met and not beaten, more room never stops a fit, a fitted headline fits again
  unchanged, and a cut is made just when the reply would otherwise be a rewrite. No bug.
- A style file with 90,000 entries, which starts in 0.5 s and answers in 3 ms, and 100 clients on it at
  once. Requests with thousands of signs, runs or essential marks took 1.1 s at worst. No bug.
- Style files with a byte order mark, in UTF-16 or with repeated keys, nulls and half surrogate pairs
  in requests, and a second server on the same port. No bug.

Unless it says otherwise, each request below has the sample style file, `may_cut` true, the display
`phone`, `max_width` 999, and no marks.

### Bugs, worst first
**1. A listed negation, attribution or essential word is removed if it's typed another way that looks
the same, or nearly.** Text from older Marathi fonts and keyboards has ो as ा and े (U+093E U+0947), ौ as
ा and ै, ॉ as ा and ॅ, and आ as अ and ा. A sign that's struck twice is also hard to see. The server
accepts all of these, and the reply gives no warning. Copy the inputs from here, since retyping them
would hide the bug.

| Headline | What's typed | `max_bytes` | Fitted as |
|-|-|-|-|
| शहरात नवीन दारू दुकानांना परवानगी नकाे | नको with ा and े | 95 | शहरात नवीन दारू दुकानांना परवानगी … |
| नागरिकांनी आज घराबाहेर पडू नयेे | नये with े twice | 80 | नागरिकांनी आज घराबाहेर पडू … |
| मुख्यमंत्री भ्रष्ट आहेत, राऊतांचा आराेप | आरोप with ा and े | 80 | मुख्यमंत्री भ्रष्ट आहेत, … |
| मुख्यमंत्री भ्रष्ट आहेत, राऊतांचा अारोप | आरोप with अ and ा | 80 | मुख्यमंत्री भ्रष्ट आहेत, … |
| खुनाच्या प्रकरणात पाटील संंशयित | संशयित with ं twice | 75 | खुनाच्या प्रकरणात पाटील … |

Each should be a rewrite, as it is with the usual typing, or else be refused as badly typed. SPEC.md says
that these words are never removed. Unlike those in the review above, they're in the lists or the
style file, so an editor has every reason to count on them. The same typing has these effects too:
- With खोटे added to the style file's `essential`, शाळा उद्या बंद राहणार हे खाेटे ("that schools will close
  tomorrow is false") with `max_bytes` 62 is fitted as शाळा उद्या बंद राहणार …. It should be a rewrite.
- शहरात दारू दुकाने नकाे, with `optional` ["नकाे"], `max_bytes` 50 and no `may_cut`, is fitted as
  शहरात दारू दुकाने. It should be a rewrite, with that word `protected`.
- पुण्यात डाॅक्टर पाटील यांना अटक with `max_bytes` 75 is cut to पुण्यात डाॅक्टर पाटील …. It should be
  पुण्यात डॉ. पाटील यांना अटक, in 71 bytes, as it is with डॉक्टर.

**2. A party's name that ends with सेना is kept as if it were a negation, so an alert doesn't go out.**
पुणे महानगरपालिका निवडणुकीसाठी सज्ज झाली शिंदेसेना with `max_bytes` 100 is a rewrite, with `least_bytes` 116.
No word in it is essential, so by rule 6 of NOTES.md it should be पुणे मनपा निवडणुकीसाठी सज्ज झाली …, in 92
bytes, as it is with शिवसेना. A cut is also barred by उद्धवसेना, युवासेना, नाच ("dance") and विनाश
("destruction"). This errs on the safe side, and its words aren't those of bug 3 above.

### For the owner to decide
These follow the rules as they're written, but could hurt a reader.

**Should an essential mark protect its sign, when the headline has a space before that sign?** Each
mark here is accepted, and then a part of it is cut. Marking देणार ? with the space does keep it.

| Headline | `essential` | `max_bytes` | Fitted as |
|-|-|-|-|
| मुख्यमंत्री राजीनामा देणार ? चर्चांना उधाण | देणार? | 78 | मुख्यमंत्री राजीनामा देणार … |
| यंदा वीज दरात ५० % वाढ | ५०% | 47 | यंदा वीज दरात ५० … |

**Should an emoji inside an essential phrase undo it?** README.md names this gap. With रेड अलर्ट in the
style file's `essential`, कोकणात आज रेड 🚨 अलर्ट with `max_bytes` 52 is fitted as कोकणात आज रेड 🚨 ….

**Should these sources be kept from a cut?** Each accusation goes out without its accuser.
- मुख्यमंत्री भ्रष्ट आहेत | राऊत with `max_bytes` 70 is fitted as मुख्यमंत्री भ्रष्ट आहेत …. So it is with `...`,
  a minus sign (U+2212) or a full-width colon (U+FF1A) for the bar. With an en dash it's a rewrite.
- मुख्यमंत्री भ्रष्ट असल्याचा आरोप काँग्रेसतर्फे करण्यात आला with `max_bytes` 100 is fitted as
  मुख्यमंत्री भ्रष्ट असल्याचा आरोप …. With काँग्रेसकडून it's a rewrite.
- मुख्यमंत्र्यांवर भ्रष्टाचाराचा आरोप; राऊतांनी डागली तोफ with `max_bytes` 110 is fitted as
  मुख्यमंत्र्यांवर भ्रष्टाचाराचा आरोप; …, since भ्रष्टाचाराचा is taken for the source.

**Should a full form be abbreviated when something is joined to it?** Today it isn't.
- कांदा प्रतिकिलो ५० रुपये, with a no-break space after ५० and `max_bytes` 62, is cut to कांदा प्रतिकिलो …,
  and loses the price. With a plain space it's कांदा प्रतिकिलो ५० रु., in 58 bytes.
- महानगरपालिकाः उद्या पाणी बंद, with a visarga for the colon and `max_bytes` 60, is a rewrite. With a colon
  it's मनपा: उद्या पाणी बंद, in 52 bytes.
