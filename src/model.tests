// Compares the server's replies with a slow model that tries every set of changes. The model is
// written from README.md, and calls none of the real code: its words come already split and
// measured.
import json { Json }
import random
import ./protocol
import ./samples { narrow_listing }
import ./style { Style }
import ./widths { Listing }

// A dot is wherever a word may be split, and each part has a digit for its width. Those from
// short_state on are never in a headline, except that an accusation may be its first word.
table Term       | dotted: Str      | widths: Str {
  today          | "आ·ज"            | "11"
  state          | "म·हा·रा·ष्ट्र"    | "1113"
  district       | "जि·ल्हा"         | "12"
  council        | "प·रि·ष·द"       | "1111"
  woman          | "स्त्री"           | "3"
  negation       | "ना·ही"          | "11"
  colon          | ":"              | "1"
  number         | "१२३"            | "3"
  five           | "५"              | "1"
  emoji          | "😀"             | "1"
  unknown        | "z"              | "?"
  quoted_state   | "‘म·हा·रा·ष्ट्र’?" | "2115"
  district_comma | "जि·ल्हा,"        | "13"
  council_stop   | "प·रि·ष·द."      | "1112"
  five_today     | "५\u{a0}आ·ज"     | "31"
  likely         | "सं·भा·व्य"        | "112"
  likely_today   | "सं·भा·व्य,आ·ज"    | "1141"
  knives         | "सु·ऱ्या"          | "12"
  joiner_knives  | "सु·र्\u{200d}या"  | "12"
  joiner_today   | "\u{200d}आ·ज"    | "11"
  time           | "१:३०"           | "4"
  span           | "२-३"            | "2"
  visarga        | "ः"              | "2"
  speech         | "वा·क्"           | "11"
  sentence       | "वा·क्य"          | "11"
  question       | "?"              | "1"
  to_council     | "प·रि·ष·दे·ला"    | "11111"
  in_council     | "प·रि·ष·दे’त·ही"  | "11131"
  on_council     | "प·रि·ष·दे·व·र"   | "111111"
  of_council     | "प·रि·ष·दे·ची"    | "11111"
  to_doubt       | "शं·के·ला·च"       | "1111"
  only_doubt     | "शं·के·च"          | "111"
  crore          | "को·टी"          | "11"
  retyped_crore  | "का\u{947}·टी"   | "11"
  lakh_comma     | "ला·ख,"          | "12"
  to_women_too   | "म·हि·लां·ना·ही"  | "11111"
  short_state    | "म·हा"           | "11"
  short_quoted   | "‘म·हा’?"        | "23"
  short_district | "जि."            | "2"
  short_council  | "प."             | "2"
  five_stop      | "५."             | "2"
  short_knives   | "सु"              | "1"
  short_to       | "प.ला"           | "3"
  short_in       | "प.’म·धे·ही"      | "411"
  wide_latin     | "abab"           | "4"
  accusation     | "आ·रो·प"         | "111"
  ellipsis       | "…"              | "3"
}

fn Term.text(self) -> Text { @dotted.replace("·", "") }

fn Term.spelled(self) -> Text {
  @text().replace("र्\u{200d}", "ऱ्").replace("\u{200d}", "").replace("\u{93e}\u{947}", "\u{94b}")
}

fn Term.is_colon(self) -> Bool { self is :colon | :visarga }

fn Term.ends_clause(self) -> Bool {
  @is_colon() or self is :question | :quoted_state | :district_comma | :lakh_comma
}

fn Term.is_readable(self) -> Bool {
  self is not :emoji | :question | :ellipsis and not @is_colon()
}

fn Term.runs(self) -> List<Text> {
  if self == :question or @is_colon() { return [""] }  // Any punctuation matches any other.
  var text = @spelled()
  for mark in ["‘", "’", "?", ",", ".", ":", "-", "\u{a0}"] { text = text.replace(mark, " ") }
  text.words().map(run => copy run)
}

fn written(terms: [Term]) -> Text { terms.map(term => term.text()).join(" ") }

// The first two overlap. The last saves bytes, but is wider.
const approved: List<(List<Term>, List<Term>)> = [
  ([:district, :council], [:short_district, :short_council]),
  ([:council], [:five]),
  ([:of_council], [:five]),
  ([:state], [:short_state]),
  ([:knives], [:short_knives]),
  ([:woman], [:wide_latin]),
]

// What those make of words that have punctuation, or were typed another way.
const implied: List<(List<Term>, List<Term>)> = [
  ([:district, :council_stop], [:short_district, :short_council]),
  ([:council_stop], [:five_stop]),
  ([:quoted_state], [:short_quoted]),
  ([:joiner_knives], [:short_knives]),
]

const stem_fields: Str = """
  \{"displays":\{},"endings":["ला","त","वर","ची"],"essential_stems":["शंके"],"stems":\{
  "जिल्हा परिषदे":\{"short":"जि. प.","never":["त","वर","ची"]},
  "परिषदे":\{"short":"प.","swap":\{"त":"मधे"},"never":["वर"]}}}
  """

// What those stems make of the terms. of_council isn't here, since it's a full form.
const inflected: List<(List<Term>, List<Term>)> = [
  ([:district, :to_council], [:short_district, :short_to]),
  ([:to_council], [:short_to]),
  ([:in_council], [:short_in]),
]

const house_essentials: List<List<Term>> = [[:likely], [:today, :state]]

fn house_with(space: Int, hyphen: Int) -> Style {
  var listing = Listing { ..narrow_listing(), space, hyphen }
  listing.glyphs["क्"] = 0
  listing.glyphs["ः"] = 2
  listing.glyphs["…"] = 3  // which is wider than some lines
  Style(style.File {
    ..json.decode_strict<style.File>(stem_fields),
    displays: Map<Text, Listing>.of_pairs([("led", listing)]),
    abbreviations: Map.of(approved, ((full, short)) => (written(full), written(short))),
    essential: house_essentials.map(phrase => written(phrase)),
  })
}

// `space` and `hyphen` are those characters' widths.
data Room { bytes: Int, width: Int, lines: Int, is_utf16: Bool, space: Int, hyphen: Int }

data Case {
  terms: List<Term>,
  optional: List<List<Term>>,
  essential: List<List<Term>>,
  room: Room,
  may_cut: Bool = false,
}

data Edit { start: Int, end: Int, short: List<Term> }

// Returns the lines, each with its width, or none if a word can't be shown.
fn set_in_lines(terms: [Term], room: Room) -> List<(Text, Int)>? {
  var lines = List<(Text, Int)>()
  for term in terms {
    if term == :unknown { return none }
    var parts = term.dotted.split_text("·").map(part => copy part)
    var sizes = term.widths.bytes.map(digit => Int(digit - '0'))
    if term == :span { sizes[0] += room.hyphen }
    if lines.last() is some((text, used)) and used + room.space + sizes.sum() <= room.width {
      lines[lines.size - 1] = ("{text} {term.text()}", used + room.space + sizes.sum())
      continue
    }

    while sizes.sum() > room.width {
      var count = 0
      while sizes[..count + 1].sum() + room.hyphen <= room.width { count += 1 }
      if count == 0 { return none }
      lines.push(("{parts[..count].join("")}-", sizes[..count].sum() + room.hyphen))
      parts.remove_range(0, count)
      sizes.remove_range(0, count)
    }

    lines.push((parts.join(""), sizes.sum()))
  }

  lines
}

fn bytes_in(lines: [Text], is_utf16: Bool) -> Int {
  text = lines.join("\n")
  if is_utf16 { 2 * (text.char_count() + text.count("😀")) } else { text.size }
}

// Returns none if the edits overlap, or leave nothing to read, or nothing but an ellipsis.
fn edited(terms: [Term], edits: [Edit]) -> List<Term>? {
  var kept = List<Term>()
  for at, term in terms {
    match edits.filter(edit_ => edit_.start <= at < edit_.end) {
      [] => kept.push(term)
      [only] => if only.start == at { kept.extend(only.short) }
      else => return none
    }
  }

  is_unreadable = terms.any(term => term.is_readable()) and not kept.any(term => term.is_readable())
  if kept is [] | [:ellipsis] or is_unreadable { none } else { kept }
}

fn Case.is_verbatim(self, at: Int) -> Bool {
  runs = @terms.flat_map(term => term.runs())
  first = @terms[..at].sum(term => term.runs().size)
  for phrase in house_essentials + @essential {
    wanted = phrase.flat_map(term => term.runs())
    for start in max(first + 1 - wanted.size, 0)..first + @terms[at].runs().size {
      if runs[start..].first_items(wanted.size) == wanted { return true }
    }
  }

  @terms[at] is :negation | :to_doubt | :accusation
}

// Whether this is a closing speaker or its colon, or else the last word to read after any colon.
fn Case.is_speaker(self, at: Int) -> Bool {
  for mark, term in @terms {
    following = @terms.size - 1 - mark
    if term.is_colon() and following <= 4 and following <= mark + 1 { return at >= mark }
  }

  @terms.any(term => term.is_colon())
    and @terms.any(term => term.is_readable())
    and not @terms[at + 1..].any(term => term.is_readable())
}

// An accusation's source is each word with a source's ending, in the first clause that has one.
fn Case.is_source(self, at: Int) -> Bool {
  @terms[0] == :accusation
    and @terms[at] == :of_council
    and @terms.find(:of_council) is some(first)
    and not @terms[first..at].any(term => term.ends_clause())
}

fn Case.may_cut_at(self, at: Int) -> Bool {
  is_in_accusation = @terms[0] == :accusation and not @terms[..at].any(term => term.ends_clause())
  not is_in_accusation
    and not @terms[at..].any(term => term is :question | :quoted_state)
    and @terms[at - 1] is not :number | :five | :time | :span | :crore | :retyped_crore
    and @terms[at] is not :crore | :retyped_crore | :lakh_comma
}

fn Case.abbreviations(self) -> List<Edit> {
  var edits = List<Edit>()
  for start in 0..@terms.size {
    for (full, short) in approved + implied + inflected {
      if @terms[start..].first_items(full.size) == full {
        edits.push(Edit { start, end: start + full.size, short })
      }
    }
  }

  edits.sorted_by(e => written(e.short).size - written(@terms[e.start..e.end]).size)
}

fn Case.drops(self) -> List<Edit> {
  spelled = @terms.map(term => term.spelled())
  var edits = List<Edit>()
  for phrase in @optional {
    for start in 0..@terms.size {
      if spelled[start..].first_items(phrase.size) == phrase.map(term => term.spelled()) {
        edits.push(Edit { start, end: start + phrase.size, short: [] })
      }
    }
  }

  edits
}

data Version { edits: List<Edit>, lines: List<Text>, widths: List<Int>, bytes: Int }

// `allowed` begins with the edit that's made most readily, so counting in binary lists the sets of
// edits from the most preferred to the least. Each version also has `cut_words` cut off its end.
fn Case.versions(self, allowed: [Edit], cut_words: Int) -> List<Version> {
  var versions = List<Version>()
  for set in 0..1 << allowed.size {
    var edits = List<Edit>()
    for i, each_edit in allowed {
      if ((set >> i) & 1) == 1 { edits.push(each_edit) }
    }

    if cut_words > 0 {
      edits.push(Edit { start: @terms.size - cut_words, end: @terms.size, short: [:ellipsis] })
    }

    measured = set_in_lines(edited(@terms, edits) else continue, @room) else continue
    lines = measured.map(line => line.0)
    versions.push(Version {
      edits: edits.sorted_by(e => e.start),
      lines,
      widths: measured.map(line => line.1),
      bytes: bytes_in(lines, @room.is_utf16),
    })
  }

  versions
}

// The protocol, as a client would declare it.
data Request is Json {
  id: Text,
  headline: Text,
  optional: List<Text>,
  essential: List<Text>,
  display: Text,
  max_bytes: Int,
  max_width: Int,
  max_lines: Int,
  encoding: Text,
  may_cut: Bool,
}

data Listed { kind: Text, word: Int, original: Text, replacement: Text? }

data Reply is Json {
  status: Text,
  id: Text,
  protected: List<Text>,
  lines: List<Text>? = none,
  widths: List<Int>? = none,
  bytes: Int? = none,
  changes: List<Listed>? = none,
  reason: Text? = none,
  least_bytes: Int? = none,
  least_lines: Int? = none,
  word: Text? = none,
}

// There's one, unless several words can't be shown, and then a rewrite may name any of them.
fn Case.right_replies(self) -> List<Reply> {
  is_verbatim = List.filled_by(@terms.size, at => @is_verbatim(at))
  is_essential =
    List.filled_by(@terms.size, at => is_verbatim[at] or @is_speaker(at) or @is_source(at))
  var protected = List<Text>()
  for e in @drops() {
    if is_essential[e.start..e.end].has(true) {
      protected.push_unique(written(@terms[e.start..e.end]))
    }
  }

  allowed = @abbreviations().filter(e => not is_verbatim[e.start..e.end].has(true))
    + @drops().filter(e => not is_essential[e.start..e.end].has(true))
  var versions = @versions(allowed, cut_words: 0)
  for cut_words in 1..=@terms.size / 2 {
    start = @terms.size - cut_words
    if @may_cut and @may_cut_at(start) and not is_essential[start..].has(true) {
      versions += @versions(allowed, cut_words)
    }
  }

  if versions.first_where(v => v.lines.size <= @room.lines and v.bytes <= @room.bytes)
      is some(best) {
    changes = best.edits.map(e => Listed {
      kind: match e.short {
        [] => "dropped"
        [:ellipsis] => "cut"
        else => "abbreviated"
      },
      word: e.start,
      original: written(@terms[e.start..e.end]),
      replacement: if e.short.is_empty() { none } else { written(e.short) },
    })

    Version { lines, widths, bytes, .. } = best
    return [Reply { status: "fitted", id: "m", protected, lines, widths, bytes, changes }]
  }

  rewrite = Reply { status: "rewrite", id: "m", protected }
  if versions.is_empty() {
    return @terms.filter(term => set_in_lines([term], @room) is none).map(term => {
      Reply {
        ..rewrite,
        reason: if term == :unknown { "no_width" } else { "too_wide" },
        word: term.text(),
      }
    })
  }

  least_bytes = versions.map(version => version.bytes).min()
  least_lines = versions.map(version => Int(version.lines.size)).min()
  [Reply { ..rewrite, reason: "too_long", least_bytes, least_lines }]
}

fn Case.ask(self, house: Style) -> Reply {
  request = json.encode(Request {
    id: "m",
    headline: written(@terms),
    optional: @optional.map(phrase => written(phrase)),
    essential: @essential.map(phrase => written(phrase)),
    display: "led",
    max_bytes: @room.bytes,
    max_width: @room.width,
    max_lines: @room.lines,
    encoding: if @room.is_utf16 { "utf16" } else { "utf8" },
    may_cut: @may_cut,
  })

  json.decode_strict<Reply>(protocol.answer(house, request) else panic("no reply"))
}

fn draw_phrases(edit rng: random.Rng, terms: [Term], count: Int) -> List<List<Term>> {
  List.filled_by(count, _ => copy terms[rng.below(terms.size)..].first_items(1 + rng.below(2)))
}

fn draw_case(edit rng: random.Rng, space: Int, hyphen: Int) -> Case {
  // Half of the cases have only plain words, which repeat and overlap more often.
  choices = Int(if rng.below(2) == 0 { Term.quoted_state } else { Term.short_state })
  var terms = List<Term>()
  for _ in 0..1 + rng.below(6) {
    council = [Term.council, :council, :council_stop, :to_council, :in_council][rng.below(5)]
    terms.push(
      if terms.last() is some(:district | :district_comma) {
        council
      } else {
        Term.all[rng.below(choices)]
      }
    )
  }

  optional_count = rng.below(4)
  essential_count = [0, 0, 0, 0, 1, 2][rng.below(6)]
  Case {
    terms,
    optional: draw_phrases(edit rng, terms, optional_count),
    essential: draw_phrases(edit rng, terms, essential_count),
    room: Room {
      bytes: 1 + rng.below(written(terms).size + 9),
      width: 2 + rng.below(12),
      lines: 1 + rng.below(4),
      is_utf16: rng.below(2) == 0,
      space,
      hyphen,
    },
  }
}

test "a reply agrees with trying every set of changes" {
  (space, hyphen) = each((1, 1), (2, 0), (0, 2))
  house = house_with(space, hyphen)
  var rng = random.new(space), rewrites = 0, with_several_changes = 0
  for _ in 0..3000 {
    case = draw_case(edit rng, space, hyphen)
    reply = case.ask(house)
    expect case.right_replies().has(reply)
    match reply.changes {
      none => rewrites += 1
      some(changes) => if changes.size > 1 { with_several_changes += 1 }
    }
  }

  // The cases have to be hard enough to show something.
  expect rewrites > 300 and with_several_changes > 100
}

test "a reply that may be cut agrees with trying every cut and every set of changes" {
  (space, hyphen) = each((1, 1), (2, 0), (0, 2))
  house = house_with(space, hyphen)
  var rng = random.new(3 + space), long_cuts = 0, cuts_with_changes = 0
  for _ in 0..5000 {
    // More words and more lines make it likelier that a cut will do.
    var case = Case { ..draw_case(edit rng, space, hyphen), may_cut: true }
    case.terms += draw_case(edit rng, space, hyphen).terms.first_items(rng.below(4))
    case.room.lines += rng.below(4)
    if rng.below(8) == 0 { case.terms.insert(0, :accusation) }
    reply = case.ask(house)
    expect case.right_replies().has(reply)

    // This part doesn't rest on the model: a cut only ever takes the place of a rewrite.
    uncut = Case { ..case, may_cut: false }.ask(house)
    if uncut.status != "rewrite" { expect reply == uncut }

    if reply.changes is some(changes) and changes.last() is some(last) and last.kind == "cut" {
      if last.original.contains(" ") { long_cuts += 1 }
      if changes.size > 1 { cuts_with_changes += 1 }
    }
  }

  // The cases have to be hard enough to show something.
  expect long_cuts > 100 and cuts_with_changes > 50
}
