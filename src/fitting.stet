// Fits a headline into a space.
import ./changes { Change }
import ./draft { Draft }
import ./layout { Space }
import ./search { Shortfall }
import ./widths { Table }

pub data Fit { lines: List<Text>, changes: List<Change> }

pub fn fit(headline: Draft, widths: Table, space: Space) -> Fit fails Shortfall {
  chosen = search.choose(headline, widths, space)
  texts = changes.apply(headline.words, chosen).map(word => word.text)
  pieces = layout.pieces_of_all(texts, widths, space.max_width) catch _ {
    panic("the search chose a word that can't be shown")
  }

  lines = layout.wrap(pieces, widths, space.max_width).map(line => layout.text_of(line))
  if not space.holds(lines, widths) { panic("the search chose a headline that doesn't fit") }
  Fit { lines, changes: chosen }
}
