// Compares the fitting with a slow model that tries every set of changes. The model is written from
// README.md, and calls none of the real code: its words come already split and measured.
import random
import ./draft { Draft, Submission }
import ./fitting
import ./layout { Space }
import ./samples { narrow_table }
import ./style

// A dot is between each two syllables. Only the first ten can be in a headline.
table Term   | dotted: Str   | widths: Str {
  today      | "आ·ज"         | "11"
  state      | "म·हा·रा·ष्ट्र" | "1113"
  district   | "जि·ल्हा"      | "12"
  council    | "प·रि·ष·द"    | "1111"
  woman      | "स्त्री"        | "3"
  negation   | "ना·ही"       | "11"
  number     | "१·२·३"       | "111"
  five       | "५"           | "1"
  emoji      | "😀"          | "1"
  unknown    | "z"           | "?"
  short_a    | "म·हा"        | "11"
  short_b    | "जि·प"        | "11"
  wide_latin | "a·b·a·b"     | "1111"
}

fn Term.text(self) -> Text { @dotted.replace("·", "") }

// The first two overlap. The last saves bytes, but is wider.
const short_forms: List<(List<Term>, Term)> = [
  ([:district, :council], :short_b),
  ([:council], :five),
  ([:state], :short_a),
  ([:woman], :wide_latin),
]

fn written(terms: [Term]) -> Text { terms.map(term => term.text()).join(" ") }

data Room { bytes: Int, width: Int, lines: Int, is_utf16: Bool }
data Edit { start: Int, end: Int, short: Term? }

// Returns the lines, or none if a word can't be shown.
fn set_in_lines(terms: [Term], max_width: Int) -> List<Text>? {
  var lines = List<Text>(), used = 0
  for term in terms {
    if term == :unknown { return none }
    var parts = term.dotted.split_text("·").map(part => copy part)
    var sizes = term.widths.bytes.map(digit => Int(digit - '0'))
    if not lines.is_empty() and used + 1 + sizes.sum() <= max_width {
      lines[lines.size - 1].add(" {term.text()}")
      used += 1 + sizes.sum()
      continue
    }

    while sizes.sum() > max_width {
      if term is :number | :wide_latin { return none }
      var count = 0
      while sizes[..count + 1].sum() + 1 <= max_width { count += 1 }
      if count == 0 { return none }
      lines.push("{parts[..count].join("")}-")
      parts.remove_range(0, count)
      sizes.remove_range(0, count)
    }

    lines.push(parts.join(""))
    used = sizes.sum()
  }

  lines
}

fn bytes_in(lines: [Text], is_utf16: Bool) -> Int {
  text = lines.join("\n")
  if is_utf16 { 2 * (text.char_count() + text.count("😀")) } else { text.size }
}

// Returns none if the edits overlap or leave nothing.
fn edited(terms: [Term], edits: [Edit]) -> List<Term>? {
  var kept = List<Term>()
  for at, term in terms {
    match edits.filter(edit_ => edit_.start <= at < edit_.end) {
      [] => kept.push(term)
      [only] => if only.start == at and only.short is some(short) { kept.push(short) }
      else => return none
    }
  }

  if kept.is_empty() { none } else { kept }
}

// Lists the allowed edits, beginning with the one that's made most readily.
fn allowed_edits(terms: [Term], optional: [List<Term>], marked: Term?) -> List<Edit> {
  var edits = List<Edit>()
  for start in 0..terms.size {
    for (full, short) in short_forms {
      if terms[start..].first_items(full.size) == full {
        edits.push(Edit { start, end: start + full.size, short })
      }
    }
  }

  edits.sort_by(e => (e.short?.text() else "").size - written(terms[e.start..e.end]).size)
  for phrase in optional {
    for start in 0..terms.size {
      if terms[start..].first_items(phrase.size) == phrase {
        edits.push(Edit { start, end: start + phrase.size, short: none })
      }
    }
  }

  edits.filter(e => terms[e.start..e.end].all(term => term != :negation and term != marked))
}

data Version { edits: List<Edit>, lines: List<Text> }

// Counting in binary lists the sets of edits from the most preferred to the least.
fn all_versions(terms: [Term], allowed: [Edit], max_width: Int) -> List<Version> {
  var versions = List<Version>()
  for set in 0..1 << allowed.size {
    var edits = List<Edit>()
    for i, each_edit in allowed {
      if ((set >> i) & 1) == 1 { edits.push(each_edit) }
    }

    lines = set_in_lines(edited(terms, edits) else continue, max_width) else continue
    versions.push(Version { edits: edits.sorted_by(e => e.start), lines })
  }

  versions
}

fn compare(terms: [Term], optional: [List<Term>], marked: Term?, room: Room) -> Int? {
  abbreviations = Map.of(short_forms, ((full, short)) => (written(full), short.text()))
  headline = Draft(
    Submission {
      headline: written(terms),
      optional: optional.map(phrase => written(phrase)),
      essential: if marked is some(term) { [term.text()] } else { [] },
    },
    style.Style(style.File { displays: Map(), abbreviations }),
  )
  space = Space {
    max_bytes: room.bytes,
    max_width: room.width,
    max_lines: room.lines,
    encoding: if room.is_utf16 { :utf16 } else { :utf8 },
  }

  versions = all_versions(terms, allowed_edits(terms, optional, marked), room.width)
  best = versions.first_where(version => {
    version.lines.size <= room.lines and bytes_in(version.lines, room.is_utf16) <= room.bytes
  })

  fit = fitting.fit(headline, narrow_table(), space) catch shortfall {
    expect best is none
    match shortfall {
      :too_long(least_bytes, least_lines) => {
        expect versions.map(v => bytes_in(v.lines, room.is_utf16)).min() == least_bytes
        expect versions.map(v => v.lines.size).min() == least_lines
      }
      :blocked(_, _) => expect versions.is_empty()
    }

    return none
  }

  expected = best else panic("the model found no version that fits")
  expect fit.texts() == expected.lines
  expect fit.changes.map(c => (Int(c.start), Int(c.end), c.replacement.join(" ")))
    == expected.edits.map(e => (e.start, e.end, e.short?.text() else ""))
  fit.changes.size
}

test "fitting agrees with trying every set of changes" {
  var rng = random.new(1), rewrites = 0, with_several_changes = 0
  for _ in 0..3000 {
    var terms = List<Term>()
    for _ in 0..1 + rng.below(6) {
      terms.push(if terms.last() == :district { :council } else { Term.all[rng.below(10)] })
    }

    optional = List.filled_by(rng.below(4), _ => {
      copy terms[rng.below(terms.size)..].first_items(1 + rng.below(2))
    })

    marked = if rng.below(3) == 0 { terms.get(rng.below(terms.size)) } else { none }
    room = Room {
      bytes: 1 + rng.below(written(terms).size + 9),
      width: 2 + rng.below(12),
      lines: 1 + rng.below(4),
      is_utf16: rng.below(2) == 0,
    }

    match compare(terms, optional, marked, room) {
      none => rewrites += 1
      some(count) => if count > 1 { with_several_changes += 1 }
    }
  }

  // The cases have to be hard enough to show something.
  expect rewrites > 300 and with_several_changes > 100
}
