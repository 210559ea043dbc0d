// Fits a headline into a space.
import ./changes { Change }
import ./draft { Draft }
import ./layout { Piece, Space, syllables_in }
import ./protection { verbatim_in }
import ./search { Shortfall }
import ./syllables
import ./widths { Table }

pub data Fit { lines: List<List<Piece>>, changes: List<Change> }

pub fn Fit.texts(self) -> List<Text> {
  claim result == @lines.map(line => line.map(piece => piece.bytes()).join(" "))

  @lines.map(line => layout.text_of(line))
}

// Whether any cut is the last change, and a reader can see that something is missing.
spec fn Fit.shows_cut(self, word_count: Int) -> Bool {
  every at, change in @changes {
    if change.kind == :cut {
      at == @changes.size - 1
        and change.cuts_end_of(word_count)
        and @lines.last() is some(line)
        and line.map(piece => piece.bytes()).join(" ").ends_with("…")
    }
  }
}

pub fn fit(headline: Draft, widths: Table, space: Space) -> Fit fails Shortfall {
  // This one rests on the check at the end.
  claim if succeeds { space.is_met_by(result.texts(), widths) }

  // These two don't: the layout never makes a line too wide.
  claim if succeeds {
    every line in result.lines { layout.width_of_line(line, widths) <= space.max_width }
  }

  claim if succeeds {
    every piece in result.lines.flat_map(line => line) { piece.is_within(widths, space.max_width) }
  }

  claim if succeeds {
    every change in result.changes { headline.allowed.has(change) }
  }

  // No essential word is dropped: a change that covers one puts a short form in its place.
  claim if succeeds {
    every change in result.changes {
      every at in change.start..change.end {
        if headline.words[at].is_essential() {
          change.kind == :abbreviated and change.replacement.size > 0
        }
      }
    }
  }

  // The changes leave every verbatim word as it was, and in its order.
  claim if succeeds {
    verbatim_in(changes.apply(headline.words, result.changes)) == verbatim_in(headline.words)
  }

  // The lines have every syllable that the changes leave, each whole and in its order.
  claim if succeeds {
    syllables_in(result.lines.flat_map(line => line))
      == changes.apply(headline.words, result.changes)
        .map(word => word.text)
        .flat_map(text => syllables.split(text))
  }

  // Each listed change is made once, and the other words are left alone.
  claim if succeeds { changes.are_apart(result.changes) }
  claim if succeeds {
    syllables_in(result.lines.flat_map(line => line))
      == changes.shown(headline.words, result.changes, headline.words.size)
        .flat_map(text => syllables.split(text))
  }

  // A cut is the last resort.
  claim if succeeds and search.fits_uncut(headline, widths, space) {
    every change in result.changes { change.kind != :cut }
  }

  claim if succeeds { result.shows_cut(headline.words.size) }

  chosen = search.choose(headline, widths, space)
  texts = changes.apply(headline.words, chosen).map(word => word.text)
  pieces = layout.pieces_of_all(texts, widths, space.max_width) catch _ {
    panic("the search chose a word that can't be shown")
  }

  fitted = Fit { lines: layout.wrap(pieces, widths, space.max_width), changes: chosen }
  if not space.holds(fitted.texts(), widths) {
    panic("the search chose a headline that doesn't fit")
  }

  proof a_cut_shows(fitted, headline)
  fitted
}

proof fn a_cut_shows(fitted: Fit, headline: Draft) {
  require changes.are_apart(fitted.changes)
  require every change in fitted.changes { headline.allowed.has(change) }
  require every line in fitted.lines { line.size > 0 }
  require layout.ends_whole(fitted.lines.flat_map(line => line))
  require syllables_in(fitted.lines.flat_map(line => line))
    == changes.shown(headline.words, fitted.changes, headline.words.size)
      .flat_map(text => syllables.split(text))
  claim fitted.shows_cut(headline.words.size)

  if fitted.changes.find_where(change => change.kind == :cut) is some(at) {
    spec ellipsis = syllables.Syllable { chars: ['…'] }
    prove syllables.split("…") == [ellipsis]
    prove ellipsis.bytes() == "…"
    changes.a_cut_shows_last(headline.words, fitted.changes, at)
    layout.last_syllable_ends_last_line(fitted.lines, ellipsis)
  }
}
