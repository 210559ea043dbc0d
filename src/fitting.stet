// Fits a headline into a space.
import ./changes { Change }
import ./draft { Draft }
import ./layout { Piece, Space, syllables_in }
import ./protection { Word, verbatim_in }
import ./search { Shortfall }
import ./syllables
import ./widths { Table }

pub data Fit { lines: List<List<Piece>>, changes: List<Change> }

pub fn Fit.texts(self) -> List<Text> {
  claim result == @lines.map(line => line.map(piece => piece.bytes()).join(" "))

  @lines.map(line => layout.text_of(line))
}

// Whether each line, and each piece of it, is within the width by the layout's own measure.
spec fn Fit.is_within(self, widths: Table, max_width: Int) -> Bool {
  (every line in @lines { layout.width_of_line(line, widths) <= max_width })
    and every piece in @lines.flat_map(line => line) { piece.is_within(widths, max_width) }
}

// Whether each listed change is made once, and the lines have every syllable that the changes
// leave, each whole and in its order.
spec fn Fit.shows_changed(self, headline: [Word]) -> Bool {
  changes.are_apart(@changes)
    and syllables_in(@lines.flat_map(line => line))
      == changes.shown(headline, @changes, headline.size).flat_map(text => syllables.split(text))
}

// Whether any change that covers an essential word puts a short form in its place, and every
// verbatim word is left as it was, and in its order.
spec fn Fit.keeps_essentials(self, headline: [Word]) -> Bool {
  is_none_dropped = every change in @changes {
    every at in change.start..change.end {
      if headline[at].is_essential() { change.kind == :abbreviated and change.replacement.size > 0 }
    }
  }

  is_none_dropped and verbatim_in(changes.apply(headline, @changes)) == verbatim_in(headline)
}

// Whether any cut is the last change, and a reader can see that something is missing.
spec fn Fit.shows_cut(self, word_count: Int) -> Bool {
  every at, change in @changes {
    if change.kind == :cut {
      at == @changes.size - 1
        and change.cuts_end_of(word_count)
        and @lines.last() is some(line)
        and line.map(piece => piece.bytes()).join(" ").ends_with("…")
    }
  }
}

pub fn fit(headline: Draft, widths: Table, space: Space) -> Fit fails Shortfall {
  // It fits. The first of these rests on the check at the end, and the second doesn't.
  claim if succeeds { space.is_met_by(result.texts(), widths) }
  claim if succeeds { result.is_within(widths, space.max_width) }

  // It's the same headline, apart from allowed changes.
  claim if succeeds {
    every change in result.changes { headline.allowed.has(change) }
  }

  claim if succeeds { result.shows_changed(headline.words) }
  claim if succeeds { result.keeps_essentials(headline.words) }

  // A cut is the last resort, and a reader can see it.
  claim if succeeds and search.fits_uncut(headline, widths, space) {
    every change in result.changes { change.kind != :cut }
  }

  claim if succeeds { result.shows_cut(headline.words.size) }

  chosen = search.choose(headline, widths, space)
  texts = changes.apply(headline.words, chosen).map(word => word.text)
  pieces = layout.pieces_of_all(texts, widths, space.max_width) catch _ {
    panic("the search chose a word that can't be shown")
  }

  fitted = Fit { lines: layout.wrap(pieces, widths, space.max_width), changes: chosen }
  if not space.holds(fitted.texts(), widths) {
    panic("the search chose a headline that doesn't fit")
  }

  proof a_cut_shows(fitted, headline)
  fitted
}

proof fn a_cut_shows(fitted: Fit, headline: Draft) {
  require fitted.shows_changed(headline.words)
  require every change in fitted.changes { headline.allowed.has(change) }
  require every line in fitted.lines { line.size > 0 }
  require layout.ends_whole(fitted.lines.flat_map(line => line))
  claim fitted.shows_cut(headline.words.size)

  if fitted.changes.find_where(change => change.kind == :cut) is some(at) {
    spec ellipsis = syllables.Syllable { chars: ['…'] }
    prove syllables.split("…") == [ellipsis]
    prove ellipsis.bytes() == "…"
    changes.a_cut_shows_last(headline.words, fitted.changes, at)
    layout.last_syllable_ends_last_line(fitted.lines, ellipsis)
  }
}
