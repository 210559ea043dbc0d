// Whole requests and their replies, in the sample style unless a test changes it.
import random
import unicode
import ./samples { sample_file, sample_json }

fn on_phone(headline: Str, max_bytes: Limit = 999, optional: [Text] = []) -> Request {
  Request { id: "a", headline, optional, display: "phone", max_bytes, max_width: 999 }
}

fn on_ticker(headline: Str, max_width: Limit = 999) -> Request {
  Request { id: "a", headline, display: "ticker", max_bytes: 999, max_width }
}

fn Request.cuttable(self) -> Request { Request { ..self, may_cut: true } }

fn Request.marking(self, essential: [Text]) -> Request { Request { ..self, essential } }

fn Request.reply(self, file: style.File = sample_file()) -> Reply {
  reply_to(Style(file), json.encode(self))
}

fn Request.fitted(self, file: style.File = sample_file()) -> Fitted {
  :fitted(fitted) = @reply(file) else panic("it wasn't fitted")
  fitted
}

fn Fitted.outline(self) -> List<Text> { @changes.map(change => "{change.kind.name} {change.word}") }

fn too_long(least_bytes: Int, least_lines: Int = 1, protected: [Text] = []) -> Reply {
  :rewrite(Rewrite { id: "a", reason: :too_long, least_bytes, least_lines, protected })
}

fn cut(word: Int, original: Str) -> Edit { Edit { kind: :cut, word, original, replacement: "…" } }

// Each row has a headline that no cut may fit, its `max_bytes`, and its rewrite's `least_bytes`.
fn expect_rewrites(rows: [(Text, Limit, Int)]) {
  for (headline, max_bytes, least_bytes) in rows {
    expect on_phone(headline, max_bytes).cuttable().reply() == too_long(least_bytes)
  }
}

// Any request

const sample_request: Str = """
  \{"id":"a","headline":"महानगरपालिका आज पाणी देणार नाही","essential":["पाणी"],"optional":["आज"],
  "display":"phone","max_bytes":60,"max_width":14,"max_lines":3,"encoding":"utf16"}
  """

test "a damaged request gets a reply, which isn't itself answered" (damage: List<(u8, u8)>) {
  var datagram = copy sample_request.bytes
  for (at, byte) in damage { datagram[1 + Int(at) % (datagram.size - 1)] = byte }
  reply = answer(Style(sample_file()), datagram) else panic("no reply")
  expect json.try_decode<Reply>(reply) is not none
  expect answer(Style(sample_file()), reply) is none
}

test "any text and any limits get a reply" (text: Text, bytes: Limit, width: Limit, lines: Limit) {
  request = Request {
    id: "a",
    headline: "महाराष्ट्र {text} आज",
    optional: ["आज"],
    display: "phone",
    max_bytes: bytes,
    max_width: width,
    max_lines: lines,
  }

  expect answer(Style(sample_file()), json.encode(request)) is not none
}

test "a reply can be too large for any padding" {
  request = Request { ..on_ticker("", max_width: 17), id: "x", max_bytes: 99_999, max_lines: 9999 }
  replies = [4900, 5000].map(count => {
    datagram = json.encode(Request { ..request, headline: "क".repeat(count) })
    sent = answer(Style(sample_file()), datagram + " ".repeat(16_384 - datagram.size))
    json.decode<Reply>(sent else panic("no reply"))
  })

  expect replies[0] is :fitted(fitted) and fitted.lines.size == 4900 and fitted.bytes == 24_498
  expect replies[1] == :refused(Refused { id: "x", error: "the reply would be too large to send" })
}

// Widths and lines

// The search adds up a word at a time, and the final check measures whole lines. They'd be
// likeliest to disagree where a virama or a joiner meets a space, a hyphen or an abbreviation.
const scraps: List<Text> = [
  " क",
  " र",
  " \u{200d}त",
  " \u{200c}य",
  "क",
  "ष",
  "य",
  "त्र",
  "क्",
  "र्",
  "ऱ्",
  "र्\u{200d}",
  "द्\u{200c}",
  "की",
  "कं",
  "कः",
  "ज\u{93c}",
  "आ",
  "-",
  ",",
  "५",
  " रुपये",
  " ‘डॉक्टर’",
]

// Unicode's grapheme clusters, apart from those that a line break may add or take away.
fn clusters_in(text: Str) -> List<Str> {
  unicode.graphemes(text).filter(cluster => {
    cluster.char_list().any(c => c is not ' ' | '\n' | '-' | '\u{200c}' | '\u{200d}')
  })
}

test "oddly written headlines are fitted within their limits, and broken between syllables" (
  seed: u32,
) {
  sample = Style(sample_file())
  var rng = random.new(seed)
  for _ in 0..20 {
    request = Request {
      id: "a",
      headline: List.filled_by(1 + rng.below(16), _ => scraps[rng.below(scraps.size)]).join(""),
      display: "ticker",
      max_bytes: 1 + rng.below(200),
      max_width: 10 + rng.below(90),
      max_lines: 1 + rng.below(9),
      encoding: Encoding.all[rng.below(2)],
    }

    reply = json.decode<Reply>(answer(sample, json.encode(request)) else panic("no reply"))
    expect reply is not :refused(_)
    :fitted(fitted) = reply else continue

    text = fitted.lines.join("\n")
    expect fitted.bytes
      == if request.encoding == :utf8 { text.size } else { 2 * text.to_utf16().size }
    expect fitted.bytes <= request.max_bytes and fitted.lines.size <= request.max_lines
    expect fitted.widths.all(width => width <= request.max_width)
    if fitted.changes.is_empty() { expect clusters_in(text) == clusters_in(request.headline) }
  }
}

test "a consonant with a visible virama takes its whole width on a ticker" {
  expect on_ticker("अर्थात्").fitted().widths == [35]
  expect on_ticker("पुनर्").fitted().widths == [25]
  expect on_ticker("सत्कार").fitted().widths == [38]
  expect on_ticker("सत्\u{200d}कार").fitted().widths == [38]
  expect on_ticker("सत्\u{200c}कार").fitted().widths == [42]
  expect on_ticker("अर्थात्", max_width: 34).reply() == too_long(23, least_lines: 2)
}

test "a pasted no-break space or zero-width space costs no words on the ticker" {
  (headline, bytes) = each(("पुण्यात उद्या पाणी बंद\u{200b}", 63), ("पुण्यात उद्या पाणी\u{a0}बंद", 61))
  fitted = on_ticker(headline).cuttable().fitted()
  expect fitted.lines == [headline] and fitted.bytes == bytes and fitted.widths == [123]
}

// Other ways to type a word

test "an essential word isn't cut when it's typed another way" {
  expect_rewrites([
    ("शहरात नवीन दारू दुकानांना परवानगी नक\u{93e}\u{947}", 95, 104),
    ("नागरिकांनी आज घराबाहेर पडू नय\u{947}\u{947}", 80, 85),
    ("मुख्यमंत्री भ्रष्ट आहेत, राऊतांचा अ\u{93e}रोप", 80, 107),
    ("खुनाच्या प्रकरणात पाटील स\u{902}\u{902}शयित", 75, 87),
  ])
}

test "an optional phrase matches another typing, and is protected as the headline types it" {
  typed = "नक\u{93e}\u{947}"
  expect on_phone("शहरात दारू दुकाने {typed}", 50, ["नको"]).reply() == too_long(60, protected: [typed])
}

test "a full form that's typed another way is abbreviated, or else keeps its bytes and width" {
  headline = "पुण्यात ड\u{93e}\u{945}क्टर पाटील यांना अटक"
  short = on_phone(headline, 75).cuttable().fitted()
  expect short.lines == ["पुण्यात डॉ. पाटील यांना अटक"] and short.bytes == 71
  whole = on_phone(headline).cuttable().fitted()
  expect whole.lines == [headline] and whole.bytes == 85 and whole.widths == [42]
}

// Negations

test "a negative verb is neither cut nor dropped" {
  expect_rewrites([
    ("रुग्णालयात रुग्णांवर उपचार होईनासे", 90, 96),
    ("गावात एसटी बस येईनाशी झाली", 50, 61),
    ("आज तुम्ही घराबाहेर पडू नकात", 70, 73),
    ("तू आज घराबाहेर पडू नयेस", 55, 61),
  ])
  expect on_phone("गावात नळाला पाणी येईनासे झाले", 70, ["येईनासे"]).reply()
    == too_long(79, protected: ["येईनासे"])
}

test "a word whose ना is only an ending can be cut or abbreviated" {
  women = on_phone("एसटीचा मोफत प्रवास आता महिलांनाही", 80).cuttable().fitted()
  expect women.lines == ["एसटीचा मोफत प्रवास आता …"] and women.bytes == 64
  quoted = on_phone("सिलिंडर ‘५०० रुपयां’ना मिळणार", 75).cuttable().fitted()
  expect quoted.lines == ["सिलिंडर ‘५०० रु.’ना मिळणार"] and quoted.bytes == 70
}

fn election_ending_with(word: Str) -> Request {
  on_phone("पुणे महानगरपालिका निवडणुकीसाठी सज्ज झाली {word}", 95).cuttable()
}

test "a word that only looks like a negation can be cut" {
  word = each("शिंदेसेना", "उद्धवसेना", "युवासेना", "नाच", "विनाश", "विनाशकारी")
  fitted = election_ending_with(word).fitted()
  expect fitted.lines == ["पुणे मनपा निवडणुकीसाठी सज्ज झाली …"] and fitted.bytes == 92
}

test "a negation that looks like an ordinary word isn't cut" {
  (word, least_bytes) =
    each(("दिसेना", 107), ("विनाशुल्क", 116), ("होणारनाही", 116), ("झालंनाही", 113), ("'ना'", 97))
  expect election_ending_with(word).reply() == too_long(least_bytes)
}

// Sources and speakers

test "a speaker takes its abbreviation unless it's marked essential, and is still protected" {
  headline = "पाणीकपात होणार नाही: महानगरपालिका"
  speaker: List<Text> = ["महानगरपालिका"]
  fitted = on_phone(headline, 80).fitted()
  expect fitted.lines == ["पाणीकपात होणार नाही: मनपा"] and fitted.bytes == 67
  expect fitted.changes
    == [Edit { kind: :abbreviated, word: 3, original: "महानगरपालिका", replacement: "मनपा" }]
  expect on_phone(headline, 80).marking(speaker).reply() == too_long(91)
  expect on_phone(headline, 60, speaker).reply() == too_long(67, protected: speaker)
}

test "a source is abbreviated before an optional phrase is dropped" {
  fitted = on_phone("पुणे महानगरपालिकेची मोठी घोषणा", 75, ["मोठी"]).fitted()
  expect fitted.lines == ["पुणे मनपाची मोठी घोषणा"] and fitted.bytes == 60
  expect fitted.changes.map(change => change.kind) == [changes.Kind.abbreviated]
}

test "a saying verb's clause and the last word after a colon take their abbreviations" {
  said = on_phone("पवार म्हणाले महाविकास आघाडी एकत्र लढणार", 90).fitted()
  expect said.lines == ["पवार म्हणाले मविआ एकत्र लढणार"] and said.bytes == 79
  dated = on_phone("नाशिक: कांद्याला दोन हजार रुपये", 80).fitted()
  expect dated.lines == ["नाशिक: कांद्याला दोन हजार रु."] and dated.bytes == 75
}

test "a time or a span of years doesn't protect the words after it" {
  timed = on_phone("पुण्यात उद्या सकाळी १०:३० पासून पाणी पूर्ण बंद", 110, ["पूर्ण"]).fitted()
  expect timed.lines == ["पुण्यात उद्या सकाळी १०:३० पासून पाणी बंद"]
  expect timed.bytes == 106 and timed.protected.is_empty()

  spanned = on_phone("अर्थसंकल्प २०२७-२८ सादर होणार आज", 80, ["आज"]).fitted()
  expect spanned.lines == ["अर्थसंकल्प २०२७-२८ सादर होणार"]
  expect spanned.bytes == 79 and spanned.protected.is_empty()
}

test "a time that's typed with a visarga protects nothing" {
  fitted = on_phone("सभा १०ः३० वाजता होणार आज", 60, ["आज"]).fitted()
  expect fitted.lines == ["सभा १०ः३० वाजता होणार"]
  expect fitted.bytes == 57 and fitted.protected.is_empty()
}

test "a speaker is still protected after a time" {
  expect on_phone("सभा १०:३० वाजता होणार: पवार", 60, ["पवार"]).reply()
    == too_long(69, protected: ["पवार"])
}

test "a visarga may stand alone for a colon, but may not begin a word" {
  headline = "कर्जमाफी होणार ः पवार"
  fitted = on_phone(headline).fitted()
  expect fitted.lines == [headline] and fitted.bytes == 57 and fitted.widths == [31]
  expect on_phone(headline, 50, ["पवार"]).reply() == too_long(57, protected: ["पवार"])
  expect on_phone("कर्जमाफी होणार ःपवार").reply() is :refused(_)
}

// Stems

test "a stem is abbreviated before a phrase is dropped, and only if that's needed" {
  headline = "पुणे महानगरपालिकेत मोठी भरती"
  fitted = on_phone(headline, 70, ["मोठी"]).fitted()
  expect fitted.lines == ["पुणे मनपात मोठी भरती"] and fitted.bytes == 54 and fitted.widths == [29]
  expect fitted.changes
    == [Edit { kind: :abbreviated, word: 1, original: "महानगरपालिकेत", replacement: "मनपात" }]
  expect on_phone(headline, 78, ["मोठी"]).fitted().changes.is_empty()
}

test "a full form outranks a stem, even where only the stem's short form would fit" {
  var file = sample_file()
  file.abbreviations["महानगरपालिकेत"] = "पालिकेत"
  headline = "पुणे महानगरपालिकेत मोठी भरती"
  fitted = on_phone(headline, 70, ["मोठी"]).fitted(file)
  expect fitted.lines == ["पुणे पालिकेत मोठी भरती"] and fitted.bytes == 60
  expect on_phone(headline, 59).reply(file) == too_long(60)
}

test "a stem's short form keeps its quotes, its particle and its full stop" {
  quoted = on_phone("‘महाविकास आघाडी’लाही धक्का", 60).fitted()
  expect quoted.lines == ["‘मविआ’लाही धक्का"] and quoted.bytes == 46
  stopped = on_phone("शाळा आता जिल्हा परिषदेकडे.", 60).fitted()
  expect stopped.lines == ["शाळा आता जि.प.कडे."] and stopped.bytes == 44
}

test "a short stem swaps some endings, and never takes others" {
  swapped = on_phone("माजी आमदार भारतीय जनता पक्षातच", 70).fitted()
  expect swapped.lines == ["माजी आमदार भाजपमध्येच"] and swapped.bytes == 59
  taken = on_phone("कांदा ५० रुपयांवर", 40).fitted()
  expect taken.lines == ["कांदा ५० रु.वर"] and taken.bytes == 36
  expect on_phone("कांदा ५० रुपयांत", 40).reply() == too_long(44)
}

test "a stem with ना and ही isn't abbreviated" {
  fitted = on_phone("कांदा शंभर रुपयांनाही मिळणे कठीण", 85).cuttable().fitted()
  expect fitted.lines == ["कांदा शंभर रुपयांनाही मिळणे …"] and fitted.bytes == 79
}

test "a stem isn't abbreviated in a marked word, or before an unlisted ending" {
  request = on_phone("महानगरपालिकेने कर वाढवला", 60)
  expect request.fitted().lines == ["मनपाने कर वाढवला"] and request.fitted().bytes == 44
  expect request.marking(["महानगरपालिकेने"]).reply() == too_long(68)
  expect on_phone("महानगरपालिकेसमोर आंदोलन", 60).reply() == too_long(67)
}

test "a source's stem is abbreviated, but a negation's isn't" {
  source: List<Text> = ["महाविकास आघाडीचा"]
  fitted = on_phone("महाविकास आघाडीचा दावा", 40, source).fitted()
  expect fitted.lines == ["मविआचा दावा"] and fitted.bytes == 31 and fitted.protected == source

  var file = sample_file()
  file.endings.push("शिवाय")
  expect on_phone("महाविकास आघाडीशिवाय लढणार", 60).reply(file) == too_long(71)
}

test "an essential stem isn't dropped when it has an ending" {
  suspect: List<Text> = ["संशयिताला"]
  expect on_phone("खुनातील संशयिताला अटक", 50, suspect).reply() == too_long(59, protected: suspect)
}

test "an essential stem isn't abbreviated, by its short stem or by a full form" {
  var file = sample_file()
  file.essential_stems.push("महानगरपालिके")
  headline = each("महानगरपालिकेने", "महानगरपालिकेची", "‘महानगरपालिके’तही")
  expect on_phone(headline, 30).reply(file) == too_long(headline.size)
}

// How a headline is cut

const water_cut: Str = "पुणे महानगरपालिका उद्या पाणी बंद ठेवणार, कोथरूड आणि वारजे भागाला फटका"

test "a headline is cut by the fewest words, and only if its request allows that" {
  fitted = on_phone(water_cut, 140).cuttable().fitted()
  expect fitted.lines == ["पुणे मनपा उद्या पाणी बंद ठेवणार, कोथरूड आणि वारजे …"]
  expect fitted.bytes == 133 and fitted.widths == [70]
  expect fitted.outline() == ["abbreviated 1", "cut 9"]
    and fitted.changes[1] == cut(9, "भागाला फटका")
  expect on_phone(water_cut, 140).reply() == too_long(161)
}

test "an optional phrase is dropped to avoid a cut, or to shorten one" {
  whole = on_phone(water_cut, 147, ["उद्या"]).cuttable().fitted()
  expect whole.lines == ["पुणे मनपा पाणी बंद ठेवणार, कोथरूड आणि वारजे भागाला फटका"]
  expect whole.bytes == 145 and whole.outline() == ["abbreviated 1", "dropped 2"]

  fitted = on_phone(water_cut, 140, ["उद्या"]).cuttable().fitted()
  expect fitted.lines == ["पुणे मनपा पाणी बंद ठेवणार, कोथरूड आणि वारजे भागाला …"]
  expect fitted.bytes == 136 and fitted.outline() == ["abbreviated 1", "dropped 2", "cut 10"]
}

test "at most half of the words are cut, and a rewrite counts the cut versions" {
  fitted = on_phone(water_cut, 88).cuttable().fitted()
  expect fitted.lines == ["पुणे मनपा उद्या पाणी बंद ठेवणार, …"]
  expect fitted.changes.last() == cut(6, "कोथरूड आणि वारजे भागाला फटका")
  expect on_phone(water_cut, 87).cuttable().reply() == too_long(88)
  expect on_phone("महाराष्ट्र", 20).cuttable().reply() == too_long(30)
}

test "the ellipsis is laid out as a word, and a display without one gets no cut" {
  request = Request { ..on_ticker(water_cut, max_width: 160), max_lines: 2 }.cuttable()
  fitted = request.fitted()
  expect fitted.lines == ["पुणे मनपा उद्या पाणी बंद", "ठेवणार, कोथरूड आणि …"]
  expect fitted.widths == [139, 143] and fitted.bytes == 117

  without = json.decode_strict<style.File>(sample_json.replace("…", ""))
  expect request.reply(without) == too_long(161, least_lines: 3)
}

test "the ellipsis is counted in the request's encoding" {
  fitted = Request { ..on_phone(water_cut, 100), encoding: :utf16 }.cuttable().fitted()
  expect fitted.lines == ["पुणे मनपा उद्या पाणी बंद ठेवणार, कोथरूड आणि …"] and fitted.bytes == 90
}

test "a word that can't be shown is cut, if it's in the second half" {
  request = on_ticker("पुण्यात आजपासून क्रिकेटचा थरार IPL").cuttable()
  fitted = request.fitted()
  expect fitted.lines == ["पुण्यात आजपासून क्रिकेटचा थरार …"]
  expect fitted.bytes == 88 and fitted.widths == [206]
  expect Request { ..request, max_bytes: 74 }.reply() == too_long(75)
  expect on_ticker("आज IPL थरार MI").cuttable().reply()
    == :rewrite(Rewrite { id: "a", reason: :no_width, word: "IPL", protected: [] })
}

test "a cut takes a closing quote" {
  fitted = on_phone("सरकारकडून महिलांसाठी आजपासून सुरू ‘माझी लाडकी बहीण’", 130).cuttable().fitted()
  expect fitted.lines == ["सरकारकडून महिलांसाठी आजपासून सुरू ‘माझी लाडकी …"] and fitted.bytes == 129
  expect fitted.changes == [cut(6, "बहीण’")]
}

test "a short form that's an ellipsis isn't reported as a cut" {
  var file = sample_file()
  file.abbreviations["इत्यादी"] = "…"
  fitted = on_phone("कांदा बटाटा इत्यादी", 40).cuttable().fitted(file)
  expect fitted.lines == ["कांदा बटाटा …"] and fitted.outline() == ["abbreviated 2"]
}

// What a cut may not take

test "a cut never takes an essential word" {
  headline = each(
    "शाळा उद्या बंद राहणार नाही",
    "शाळा उद्या बंद राहण्याची शक्यता",
    "पोलिसांकडून अखेर अटक संशयिताला",
    "शाळा उद्या बंद राहणार: पवार",
    "पुणे: शाळा उद्या बंद राहणार",
    "सरकार पडणार असे म्हणाले पवार",
  )

  expect on_phone(headline, headline.size - 1).cuttable().reply() == too_long(headline.size)
}

test "a cut may begin just after an essential word" {
  request = on_phone(water_cut, 133).marking(["वारजे"]).cuttable()
  expect request.fitted().changes.last() == cut(9, "भागाला फटका")
  expect Request { ..request, max_bytes: 132 }.reply() == too_long(133)
}

test "a cut doesn't take an accuser from an accusation" {
  expect_rewrites([
    ("मुख्यमंत्री भ्रष्ट आहेत, राऊतांचा हल्लाबोल", 80, 116),
    ("मुख्यमंत्री भ्रष्ट आहेत, राऊतांचे टीकास्त्र", 80, 119),
    ("मुख्यमंत्री भ्रष्ट आहेत, राऊतांचा घणाघात", 80, 110),
    ("मुख्यमंत्री भ्रष्ट आहेत, राऊतांचा टोला", 80, 104),
    ("मुख्यमंत्र्यांनी राजीनामा द्यावा, विरोधकांची मागणी", 100, 140),
    ("सरकार कोसळणार, असा दावा करतात संजय राऊत", 85, 103),
    ("मुख्यमंत्री भ्रष्ट असल्याचा आरोप काँग्रेसतर्फे करण्यात आला", 100, 162),
  ])
}

test "the clause after an attribution's can still be cut" {
  fitted = on_phone("हवामान विभागाचा इशारा, कोकणात उद्या मुसळधार पाऊस पडणार", 140).cuttable().fitted()
  expect fitted.lines == ["हवामान विभागाचा इशारा, कोकणात उद्या मुसळधार पाऊस …"]
    and fitted.bytes == 134
}

test "a word of an attribution's clause can still be dropped" {
  fitted = on_phone("सरकार कोसळणार, असा दावा करतात संजय राऊत", 90, ["संजय"]).cuttable().fitted()
  expect fitted.lines == ["सरकार कोसळणार, असा दावा करतात राऊत"] and fitted.protected.is_empty()
}

test "a cut doesn't turn a rumor or a question into a fact" {
  expect_rewrites([
    ("राज्यातील सर्व शाळा उद्या बंद राहणार ही अफवा", 105, 118),
    ("राज्यातील सर्व शाळा उद्या बंद राहणार हे खोटे", 105, 118),
    ("राज्यातील सर्व शाळा उद्या बंद ठेवण्याचा निर्णय अखेर रद्द", 140, 152),
    ("मुख्यमंत्री आज राजीनामा देणार का?", 85, 89),
    ("मुख्यमंत्री राजीनामा देणार ? चर्चांना उधाण", 78, 80),
  ])
}

test "a cut may begin just after a question mark" {
  expect on_phone("मुख्यमंत्री राजीनामा देणार ? चर्चांना उधाण", 80).cuttable().fitted().lines
    == ["मुख्यमंत्री राजीनामा देणार ? …"]
}

test "a question mark that bars a cut can still be dropped" {
  fitted = on_phone("मुख्यमंत्री आज राजीनामा देणार का?", 85, ["का?"]).cuttable().fitted()
  expect fitted.lines == ["मुख्यमंत्री आज राजीनामा देणार"] and fitted.bytes == 81
  expect fitted.changes == [Edit { kind: :dropped, word: 4, original: "का?", replacement: none }]
}

test "a cut takes all of a number or none of it" {
  for amount in ["५० हजार", "दोन लाख"] {
    fitted = on_phone("शेतकऱ्यांना हेक्टरी मदत मिळणार {amount}", 100).cuttable().fitted()
    expect fitted.lines == ["शेतकऱ्यांना हेक्टरी मदत मिळणार …"] and fitted.bytes == 88
  }

  total = on_phone("शेतकऱ्यांसाठी राज्य सरकारकडून मदत जाहीर, एकूण ५ हजार कोटी", 150).cuttable().fitted()
  expect total.lines == ["शेतकऱ्यांसाठी राज्य सरकारकडून मदत जाहीर, एकूण …"] and total.bytes == 127
  expect on_phone("यंदा वीज दरात ५० % वाढ", 47).marking(["५०%"]).cuttable().reply() == too_long(48)
}

// README.md's known limits, and its remedies for them

test "a mark keeps an unlisted word from a cut" {
  (headline, max_bytes, word, bytes, least_bytes) = each(
    ("पुण्यात उद्या मुसळधार पावसाची शक्यता कमी", 105, "कमी", 104, 110),
    ("शाळा बंद राहणार या बातम्या खोट्या", 80, "खोट्या", 74, 89),
  )

  request = on_phone(headline, max_bytes).cuttable()
  expect request.fitted().changes == [cut(5, word)] and request.fitted().bytes == bytes
  expect request.marking([word]).reply() == too_long(least_bytes)
}

test "a mark keeps a leading speaker from being dropped" {
  request = on_phone("फडणवीस: निर्णय उद्या होणार", 60, ["फडणवीस:"])
  expect request.fitted().lines == ["निर्णय उद्या होणार"] and request.fitted().bytes == 50
  expect request.marking(["फडणवीस"]).reply() == too_long(70, protected: ["फडणवीस:"])
}

test "a speaker can be cut after a bar, but not after a dash" {
  fitted = on_phone("मुख्यमंत्री भ्रष्ट आहेत | राऊत", 70).cuttable().fitted()
  expect fitted.lines == ["मुख्यमंत्री भ्रष्ट आहेत …"] and fitted.bytes == 69
  expect on_phone("मुख्यमंत्री भ्रष्ट आहेत – राऊत", 70).cuttable().reply() == too_long(82)
}

test "an emoji breaks a marked phrase, but not a mark on each of its words" {
  request = on_phone("कोकणात आज रेड अलर्ट, घाटात रेड 🚨 अलर्ट", 95).cuttable()
  fitted = request.marking(["रेड अलर्ट"]).fitted()
  expect fitted.changes == [cut(7, "अलर्ट")] and fitted.bytes == 87
  expect request.marking(["रेड", "अलर्ट"]).reply() == too_long(99)
}

test "a full form is abbreviated after a plain space, but not after a no-break space" {
  fitted = on_phone("कांदा प्रतिकिलो ५० रुपये", 62).fitted()
  expect fitted.lines == ["कांदा प्रतिकिलो ५० रु."] and fitted.bytes == 58
  expect on_phone("कांदा प्रतिकिलो ५०\u{a0}रुपये", 62).reply() == too_long(67)
}

test "a full form is abbreviated before a colon, but not before a visarga" {
  fitted = on_phone("महानगरपालिका: उद्या पाणी बंद", 60).cuttable().fitted()
  expect fitted.lines == ["मनपा: उद्या पाणी बंद"] and fitted.bytes == 52
  expect on_phone("महानगरपालिकाः उद्या पाणी बंद", 60).cuttable().reply() == too_long(78)
}
