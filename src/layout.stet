// Sets words in lines. A line breaks at a space, or between the syllables of a word that's wider
// than a whole line.
import json { Json }
import ./syllables { Syllable }
import ./widths { Table }

// Text messages in Devanagari are sent as UTF-16.
pub type Encoding = utf8 | utf16
pub Encoding is Json

pub fn Encoding.size_of(self, text: Str) -> Int {
  claim if self == :utf8 { result == text.bytes.size }
  claim if self == :utf16 { result == 2 * text.to_utf16().size }

  proof utf16_units(text)
  match self {
    :utf8 => text.size
    :utf16 => text.char_list().sum(c => if Int(c) > 0xffff { 4 } else { 2 })
  }
}

proof fn utf16_units(text: [u8]) {
  decreases text.size
  claim utf16_of_utf8(text).size == utf8_chars(text).sum(code => if code > 0xffff { 2 } else { 1 })

  if text.size > 0 and utf8_whole(text, 0) { utf16_units(text[utf8_width(text[0])..]) }
}

pub type Limit = Int where it >= 1

// `max_bytes` is for all the lines, with a line feed between each two. `max_width` is for each.
pub data Space { max_bytes: Limit, max_width: Limit, max_lines: Limit, encoding: Encoding }

// A word, or the part of a split word that's on one line. The width includes any hyphen.
pub data Piece { syllables: List<Syllable>, width: Int, starts_line: Bool, is_hyphenated: Bool }

pub spec fn Piece.bytes(self) -> [u8] {
  @syllables.flat_map(each => each.bytes()) + if @is_hyphenated { "-" } else { "" }
}

pub fn Piece.text(self) -> Text {
  claim result == @bytes()

  syllables.text_of(@syllables) + if @is_hyphenated { "-" } else { "" }
}

pub spec fn syllables_in(pieces: [Piece]) -> [Syllable] {
  pieces.flat_map(piece => piece.syllables)
}

// Whether the last piece, if there is one, ends with a syllable and not with a hyphen.
pub spec fn ends_whole(pieces: [Piece]) -> Bool {
  last = pieces.last() else return true
  last.syllables.size > 0 and not last.is_hyphenated
}

// Whether a piece's width is that of its syllables and its hyphen, and is within the limit.
pub spec fn Piece.is_within(self, widths: Table, max_width: Int) -> Bool {
  hyphen = if @is_hyphenated { widths.hyphen } else { 0 }
  widths.adds_up(@syllables, @width - hyphen) and @width <= max_width
}

pub spec fn width_of_line(line: [Piece], widths: Table) -> Int {
  line.sum(piece => piece.width + widths.space) - widths.space
}

// Why a word can't be shown, however many lines there are.
pub type Obstacle = no_width | too_wide

// Numbers, Latin words and emoji are never split, and punctuation stays with its letter.
fn can_split_at(word: [Syllable], at: Int) -> Bool {
  0 < at < word.size and word[at - 1].is_devanagari() and word[at].is_devanagari()
}

// Returns the longest start of a word that fits on a line.
fn first_piece(word: [Syllable], widths: Table, max_width: Limit) -> Piece fails Obstacle {
  claim if succeeds { result.syllables.is_prefix_of(word) }
  claim if succeeds { result.is_within(widths, max_width) }
  claim if succeeds and result.is_hyphenated { result.syllables.size < word.size }

  var width = 0, best: (Int, Int)? = none
  for at, syllable in word {
    invariant widths.adds_up(word[..at], width) and width <= max_width

    if can_split_at(word, at) and width + widths.hyphen <= max_width {
      best = (at, width + widths.hyphen)
    }

    width += widths.measure(syllable) else fail :no_width
    if width > max_width {
      (end, split_width) = best else fail :too_wide
      return Piece {
        syllables: word[..end],
        width: split_width,
        starts_line: true,
        is_hyphenated: true,
      }
    }
  }

  Piece { syllables: word, width, starts_line: false, is_hyphenated: false }
}

// Returns one piece for a word that fits on a line. Each piece of a wider word starts a line.
fn pieces_of(word: [Syllable], widths: Table, max_width: Limit) -> List<Piece> fails Obstacle {
  claim if succeeds { syllables_in(result) == word }
  claim if succeeds { ends_whole(result) }
  claim if succeeds {
    every piece in result { piece.is_within(widths, max_width) }
  }

  var pieces = List<Piece>(), at = 0
  while at < word.size {
    var piece = first_piece(word[at..], widths, max_width)
    if at > 0 { piece.starts_line = true }
    at += piece.syllables.size
    pieces.push(piece)
  }

  pieces
}

pub fn pieces_of_all(texts: [Text], widths: Table, max_width: Limit) -> List<Piece> fails Obstacle {
  claim if succeeds {
    syllables_in(result) == texts.flat_map(text => syllables.split(text))
  }

  claim if succeeds { ends_whole(result) }

  claim if succeeds {
    every piece in result { piece.is_within(widths, max_width) }
  }

  var pieces = List<Piece>()
  for text in texts {
    pieces.append(pieces_of(syllables.split(text), widths, max_width))
  }

  pieces
}

// How far some pieces reach: the lines that they've begun, and the width of the last.
pub data Position { lines: Int = 0, width: Int = 0 }

pub fn Position.is_empty(self) -> Bool { @lines == 0 }

pub fn Position.after(self, piece: Piece, widths: Table, max_width: Limit) -> Position {
  width = @width + widths.space + piece.width
  if @is_empty() or piece.starts_line or width > max_width {
    Position { lines: @lines + 1, width: piece.width }
  } else {
    Position { lines: @lines, width }
  }
}

// Fills each line with as many pieces as fit.
pub fn wrap(pieces: [Piece], widths: Table, max_width: Limit) -> List<List<Piece>> {
  claim result.flat_map(line => line) == pieces
  claim every line in result { line.size > 0 }
  claim if every piece in pieces { piece.width <= max_width } {
    every line in result { width_of_line(line, widths) <= max_width }
  }

  var lines = List<List<Piece>>(), position = Position {}
  for piece in pieces {
    invariant position.lines == lines.size
    invariant if lines.last() is some(line) { position.width == width_of_line(line, widths) }

    // A piece only joins a line that has room for it, so only one by itself could be too wide.
    invariant if every each in pieces { each.width <= max_width } {
      every line in lines { width_of_line(line, widths) <= max_width }
    }

    position = position.after(piece, widths, max_width)
    if position.lines > lines.size {
      lines.push([piece])
    } else {
      spec before = lines
      lines[lines.size - 1].push(piece)
      prove lines == before[..before.size - 1] + [lines[before.size - 1]]
    }
  }

  lines
}

pub fn text_of(line: [Piece]) -> Text {
  // A space or a hyphen only ever goes after a piece's last syllable.
  claim result == line.map(piece => piece.bytes()).join(" ")

  line.map(piece => piece.text()).join(" ")
}

pub proof fn last_syllable_ends_last_line(lines: [List<Piece>], syllable: Syllable) {
  require every line in lines { line.size > 0 }
  require ends_whole(lines.flat_map(line => line))
  require syllables_in(lines.flat_map(line => line)).last() == syllable
  claim lines.last() is some(line)
    and line.map(piece => piece.bytes()).join(" ").ends_with(syllable.bytes())

  spec line = lines[lines.size - 1]
  spec piece = line[line.size - 1]
  prove lines == lines[..lines.size - 1] + [line]
  prove line == line[..line.size - 1] + [piece]
  prove piece.syllables == piece.syllables[..piece.syllables.size - 1] + [syllable]
}

// The limits as README.md gives them. Keep this apart from `holds`, so that one slip can't change
// both.
pub spec fn Space.is_met_by(self, lines: [Text], widths: Table) -> Bool {
  sent = lines.join("\n")
  bytes = if @encoding == :utf16 { 2 * utf16_of_utf8(sent).size } else { sent.size }
  bytes <= @max_bytes and 0 < lines.size <= @max_lines and every line in lines {
    widths.measure_text(line) is some(width) and width <= @max_width
  }
}

// Judges the finished text, and takes nothing on trust from the steps that made it.
pub fn Space.holds(self, lines: [Text], widths: Table) -> Bool {
  claim if result { @is_met_by(lines, widths) }

  1 <= lines.size <= @max_lines
    and @encoding.size_of(lines.join("\n")) <= @max_bytes
    and lines.all(line => widths.measure_text(line) is some(width) and width <= @max_width)
}
