// Chooses which changes to make.
//
// Making every change doesn't always give the shortest headline: changes can overlap, and an
// abbreviation can save bytes but take more width. So this follows every version at once, a word at
// a time, and forgets a version only when another is no worse in both room and bytes.
import ./changes { Change }
import ./draft { Draft }
import ./layout { Obstacle, Piece, Position, Space }
import ./widths { Table }
import ./words

// Why no version of a headline fits.
pub type Shortfall =
  | too_long(least_bytes: Int, least_lines: Int)  // which may be those of different versions
  | blocked(word: Text, obstacle: Obstacle)

// One way to show the words up to `end`: a word as it's written, or else a change, which is given
// by its position among those allowed.
data Step { end: Size, pieces: List<Piece>, bytes: Int, is_readable: Bool, change: Size? }

// The room that one version of the words so far takes, and whether it has a word to read yet.
data Extent { position: Position, bytes: Int, is_readable: Bool }

// The versions of a headline. Each is a path of steps from its first word to its end.
type Versions {
  steps: List<List<Step>>,     // by the word that they start at
  obstacles: List<Obstacle?>,  // for each word that can't be shown as it's written
  needs_readable: Bool,        // unless the headline was sent with no word to read
  headline: read Draft,
  widths: read Table,
  space: Space,
}

fn step_over(texts: [Text], end: Size, widths: Table, space: Space) -> Step fails Obstacle {
  pieces = layout.pieces_of_all(texts, widths, space.max_width)
  Step {
    end,
    pieces,
    bytes: pieces.sum(piece => space.encoding.size_of(piece.text())),
    is_readable: texts.any(text => words.has_letter_or_digit(text)),
    change: none,
  }
}

fn Versions.new(headline: Draft, widths: Table, space: Space) -> Versions {
  var steps = List.filled(headline.words.size, List<Step>())
  var obstacles: List<Obstacle?> = List.filled_by(headline.words.size, _ => none)
  for at, word in headline.words {
    steps[at].push(step_over([word.text], at + 1, widths, space) catch obstacle {
      obstacles[at] = obstacle
      continue
    })
  }

  for index, change in headline.allowed {
    // An abbreviation or an ellipsis that this display can't show is of no use.
    step = step_over(change.replacement, change.end, widths, space) catch _ { continue }
    steps[change.start].push(Step { ..step, change: index })
  }

  needs_readable = headline.words.any(word => words.has_letter_or_digit(word.text))
  Versions { steps, obstacles, needs_readable, headline, widths, space }
}

fn Versions.is_cut(self, step: Step) -> Bool {
  step.change is some(index) and @headline.allowed[index].kind == :cut
}

fn Versions.after(self, extent: Extent, step: Step) -> Extent {
  separator = @space.encoding.size_of(" ")  // A line feed is the same size.
  var position = extent.position, bytes = extent.bytes + step.bytes
  for piece in step.pieces {
    if not position.is_empty() { bytes += separator }
    position = position.after(piece, @widths, @space.max_width)
  }

  Extent { position, bytes, is_readable: extent.is_readable or step.is_readable }
}

// Leaves out each extent that another beats. One that isn't a headline yet only beats others like
// it, since it may never become one.
fn unbeaten(extents: [Extent]) -> List<Extent> {
  var kept = List<Extent>()
  for extent in extents.sorted_by(
    e => (e.is_readable, e.position.lines, e.position.width, e.bytes)
  ) {
    is_beaten = kept.last() is some(last)
      and last.bytes <= extent.bytes
      and last.is_readable == extent.is_readable
      and last.position.is_empty() == extent.position.is_empty()
    if not is_beaten { kept.push(extent) }
  }

  kept
}

// Returns the extents that reach each word, and then the end, using only the permitted changes.
fn Versions.explore(self, is_permitted: [Bool]) -> List<List<Extent>> {
  var reached = List.filled(@steps.size + 1, List<Extent>())
  reached[0].push(Extent { position: Position {}, bytes: 0, is_readable: false })
  for start, steps in @steps {
    extents = unbeaten(reached[start])
    for step in steps {
      if step.change is some(index) and not is_permitted[index] { continue }
      is_cut = @is_cut(step)
      for extent in extents {
        // An ellipsis by itself isn't a headline.
        if is_cut and extent.position.is_empty() { continue }
        reached[step.end].push(@after(extent, step))
      }
    }
  }

  reached[@steps.size].retain(extent => {
    not extent.position.is_empty() and (extent.is_readable or not @needs_readable)
  })

  reached
}

fn Versions.any_fits(self, is_permitted: [Bool]) -> Bool {
  @explore(is_permitted)[@steps.size].any(extent => {
    extent.bytes <= @space.max_bytes and extent.position.lines <= @space.max_lines
  })
}

fn Versions.shortfall(self) -> Shortfall {
  reached = @explore(List.filled(@headline.allowed.size, true))
  whole = reached[@steps.size]
  if whole.map(extent => extent.bytes).min() is some(least_bytes)
      and whole.map(extent => extent.position.lines).min() is some(least_lines) {
    return :too_long(least_bytes, least_lines)
  }

  // The last such word that any version reaches is the one that no change gets around.
  for at in reverse 0..@steps.size {
    if @obstacles[at] is some(obstacle) and not reached[at].is_empty() {
      return :blocked(@headline.words[at].text, obstacle)
    }
  }

  panic("a headline with no obstacle can be shown as it's written")
}

// Whether the search finds a version that fits, when it may make any allowed change but a cut.
pub spec fn fits_uncut(headline: Draft, widths: Table, space: Space) -> Bool {
  Versions(headline, widths, space).any_fits(headline.allowed.map(change => change.kind != :cut))
}

// Returns the position of the cut that takes the fewest words, among those not yet permitted.
fn next_cut(allowed: [Change], is_permitted: [Bool]) -> Size? {
  var shortest: Size? = none
  for index, change in allowed {
    if change.kind != :cut or is_permitted[index] { continue }
    if shortest is some(other) and allowed[other].start >= change.start { continue }
    shortest = index
  }

  shortest
}

// Returns the changes to make, in the headline's order.
//
// It begins by permitting all but the cuts, and then longer and longer cuts until something fits.
// Then it withdraws each change that it can do without, starting with the one that it would least
// like to make. Each that's left is needed, so any version that still fits makes every one of them,
// and they can't overlap.
pub fn choose(headline: Draft, widths: Table, space: Space) -> List<Change> fails Shortfall {
  claim if succeeds {
    every change in result { headline.allowed.has(change) }
  }

  claim if succeeds and fits_uncut(headline, widths, space) {
    every change in result { change.kind != :cut }
  }

  versions = Versions(headline, widths, space)
  if versions.any_fits(List.filled(headline.allowed.size, false)) { return [] }

  var is_permitted = headline.allowed.map(change => change.kind != :cut)
  spec uncut = is_permitted
  while not versions.any_fits(is_permitted) {
    cut = next_cut(headline.allowed, is_permitted) else fail versions.shortfall()
    is_permitted[cut] = true
  }

  var chosen = List<Change>()
  for index, change in reverse headline.allowed {
    invariant if fits_uncut(headline, widths, space) {
      (every at in 0..index { is_permitted[at] == uncut[at] })
        and every made in chosen { made.kind != :cut }
    }

    if not is_permitted[index] { continue }
    is_permitted[index] = false
    if not versions.any_fits(is_permitted) {
      is_permitted[index] = true
      chosen.push(change)
    }
  }

  chosen.sorted_by(change => change.start)
}
