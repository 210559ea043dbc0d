// Fits a headline into a space.
import ./layout { Piece, Space }
import ./syllables
import ./widths { Table }

// Returns the lines, or none if the headline needs a rewrite.
pub fn fit(headline: [Text], widths: Table, space: Space) -> List<Text>? {
  var pieces = List<Piece>()
  for word in headline {
    pieces.append(layout.pieces_of(syllables.split(word), widths, space.max_width) catch _ {
      return none
    })
  }

  lines = layout.wrap(pieces, widths, space.max_width).map(line => layout.text_of(line))
  if space.holds(lines, widths) { lines } else { none }
}
