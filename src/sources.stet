// Finds the words that name an attribution's source, as पोलिसांचा does in पोलिसांचा दावा.
import ./vocabulary { Role, Token }

// What a word's form says about whether it names a source.
data Clue { role: Role, follows_name: Bool, is_saying_verb: Bool, ends_clause: Bool }

fn clues_in(tokens: [Token]) -> List<Clue> {
  tokens.map(token => Clue {
    role: token.role(),
    follows_name: token.follows_name(),
    is_saying_verb: token.is_saying_verb(),
    ends_clause: token.ends_clause(),
  })
}

fn Clue.has_ending(self) -> Bool { @role == :owner or @role == :agent }

// Whether a word has a source's ending, and is in the attribution's clause or else is the nearest.
spec fn is_source_by_ending(clues: [Clue], at: Int, attribution: Int) -> Bool {
  if not (0 <= at < attribution < clues.size and clues[at].has_ending()) { return false }
  is_in_clause = every i in at..attribution { not clues[i].ends_clause }
  is_nearest = every i in at + 1..attribution { not clues[i].has_ending() }
  is_in_clause or is_nearest
}

// The words that a reader needs, to tell who is speaking: one with a source's ending, however many
// adjectives follow it, the name that it follows, and a name with only modifiers after it.
spec fn names_source(clues: [Clue], at: Int, attribution: Int) -> Bool {
  if not (0 <= at < attribution < clues.size) or clues[at].role == :modifier { return false }
  is_source_by_ending(clues, at, attribution)
    or (is_source_by_ending(clues, at + 1, attribution) and clues[at + 1].follows_name)
    or every i in at + 1..attribution { clues[i].role == :modifier }
}

// Finds the nearest word that could be a name, and each one in the clause that has a source's
// ending, since in विभागाचा पावसाचा इशारा the nearest isn't the source. A comma may only be part of
// a list, so the search goes past it until it has seen such an ending.
fn source_before(clues: [Clue], attribution: Size) -> List<Size> {
  require attribution < clues.size
  claim every at in 0..attribution {
    if names_source(clues, at, attribution) { result.has(at) }
  }

  var source = List<Size>(), wants_name = true, has_seen_ending = false
  for at in reverse 0..attribution {
    // Nothing has been missed so far. The other three say why stopping early misses nothing either.
    invariant every i in at..attribution {
      if names_source(clues, i, attribution) { source.has(i) }
    }

    invariant not has_seen_ending or any i in at..attribution { clues[i].has_ending() }
    invariant wants_name or any i in at..attribution { clues[i].role != :modifier }
    invariant wants_name
      or not (is_source_by_ending(clues, at, attribution) and clues[at].follows_name)

    clue = clues[at]
    if clue.ends_clause and has_seen_ending and not wants_name { break }
    if clue.role == :modifier { continue }

    if clue.has_ending() { has_seen_ending = true }
    if clue.has_ending() or wants_name {
      source.push(at)
      wants_name = clue.follows_name or clue.role == :circumstance
    }
  }

  source
}

// The other places where a source stands: anywhere in a saying verb's clause, or after any other
// attribution with a source's ending, even past the commas of a list.
spec fn may_be_source(clues: [Clue], at: Int, attribution: Int) -> Bool {
  if not (0 <= at < clues.size and 0 <= attribution < clues.size) { return false }
  is_in_clause = every i in min(at, attribution)..max(at, attribution) { not clues[i].ends_clause }
  if clues[attribution].is_saying_verb { return is_in_clause and clues[at].role != :modifier }

  is_nearest = every i in attribution + 1..at { not clues[i].has_ending() }
  attribution < at
    and clues[at].has_ending()
    and (is_in_clause or (is_nearest and not clues[attribution].ends_clause))
}

// Finds a source that comes later, as in असा दावा शिंदे, राऊत यांनी केला. As in `source_before`, the
// search goes past a comma until it has seen a source's ending.
fn source_after(clues: [Clue], attribution: Size) -> List<Size> {
  require attribution < clues.size
  claim if not clues[attribution].is_saying_verb {
    every at in 0..clues.size {
      if may_be_source(clues, at, attribution) { result.has(at) }
    }
  }

  // In पोलिसांचा दावा; वाहनांची तपासणी, the source came first, and the next clause is other news.
  if clues[attribution].ends_clause and clues[..attribution].any(clue => clue.has_ending()) {
    return []
  }

  var source = List<Size>()
  for at in attribution + 1..clues.size {
    // Nothing has been missed so far, and the search stops early only once it has seen an ending.
    invariant every i in attribution + 1..at { source.has(i) or not clues[i].has_ending() }
    invariant source.is_empty() or any i in attribution + 1..at { clues[i].has_ending() }

    if clues[at].has_ending() {
      if clues[at].follows_name
          and clues[..at].find_last_where(clue => clue.role != :modifier) is some(name) {
        source.push(name)
      }

      source.push(at)
    }

    if clues[at].ends_clause and not source.is_empty() { break }
  }

  source
}

// Nothing tells a bare name from its neighbors, so this takes the verb's whole clause. It reaches
// back to the last clause that could have a name, as in पवार संतापले; म्हणाले.
fn source_around(clues: [Clue], verb: Size) -> List<Size> {
  require verb < clues.size
  claim if clues[verb].is_saying_verb {
    every at in 0..clues.size {
      if may_be_source(clues, at, verb) { result.has(at) }
    }
  }

  name = clues[..verb].find_last_where(clue => clue.role == :unknown) else 0
  var source = List<Size>()
  for at, clue in clues {
    between = if at < verb { clues[min(at, name)..name] } else { clues[verb..at] }
    if clue.role != :modifier and not between.any(each => each.ends_clause) { source.push(at) }
  }

  source
}

// Whether a reader may need the word at `at`, to tell whose attribution this is.
pub spec fn is_source(tokens: [Token], at: Int, attribution: Int) -> Bool {
  clues = clues_in(tokens)
  names_source(clues, at, attribution) or may_be_source(clues, at, attribution)
}

spec fn has_source(found: [Size], tokens: [Token], attribution: Int) -> Bool {
  every at in 0..tokens.size {
    if is_source(tokens, at, attribution) { found.has(at) }
  }
}

// Returns the position of each attribution, and of the words that name its source.
pub fn find(tokens: [Token], is_attribution: [Bool]) -> List<Size> {
  claim every at in 0..is_attribution.size {
    if is_attribution[at] { result.has(at) and has_source(result, tokens, at) }
  }

  if not is_attribution.has(true) { return [] }
  clues = clues_in(tokens)
  var found = List<Size>()
  for at in 0..is_attribution.size {
    if is_attribution[at] {
      found += source_before(clues, at) + [at]
      found += if clues[at].is_saying_verb {
        source_around(clues, at)
      } else {
        source_after(clues, at)
      }
    }
  }

  found
}
