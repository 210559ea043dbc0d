// Finds the places where a headline can be cut short without changing its news.
import unicode
import ./changes { Change }
import ./vocabulary { Token }
import ./words

// The usual one, and then the Arabic, doubled, emoji, small and full-width ones.
fn has_question_mark(word: Str) -> Bool {
  word.char_list().any(c => {
    c is '?' | '\u{61f}' | '\u{2047}'..='\u{2049}' | '\u{2753}' | '\u{2754}' | '\u{fe56}'
      | '\u{ff1f}'
  })
}

// These multiply the number before them, as in ५० हजार.
const multipliers: List<Text> = ["हजार", "लाख", "कोटी"]

fn ends_with_number(word: Str) -> Bool {
  spelled = words.spelling(word)
  (spelled.char_list().last() is some(c) and unicode.is_digit(c))
    or multipliers.any(multiplier => spelled.ends_with(multiplier))
}

// This looks past a quote or a bracket, as in दोन ‘लाख’.
fn begins_with_multiplier(word: Str) -> Bool {
  words.runs_of(word).first() is some(run)
    and multipliers.any(multiplier => run.starts_with(multiplier))
}

// An invisible word doesn't keep a number's two parts apart.
fn parts_number(kept: [Text], taken: [Text]) -> Bool {
  (kept.last_where(word => not words.is_blank(word)) is some(last) and ends_with_number(last))
    or (taken.first_where(word => not words.is_blank(word)) is some(first)
      and begins_with_multiplier(first))
}

// Whether no clause ends between this word and some attribution, on either side of it.
spec fn shares_clause_with_attribution(headline: [Text], at: Int) -> Bool {
  0 <= at < headline.size and any other, word in headline {
    Token(word).is_attribution()
      and every i in min(at, other)..max(at, other) { not Token(headline[i]).ends_clause() }
  }
}

// Returns the position after the last clause that has an attribution, or 0 if none has.
fn end_of_attributed_clauses(headline: [Text]) -> Size {
  claim every at in result..headline.size { not shares_clause_with_attribution(headline, at) }
  claim result == 0 or shares_clause_with_attribution(headline, result - 1)

  last = headline.find_last_where(word => Token(word).is_attribution()) else return 0
  for at in last..headline.size {
    if Token(headline[at]).ends_clause() { return at + 1 }
  }

  headline.size
}

// Whether a reader sees this word as the last before `start`, or as the first from there on.
spec fn is_beside(texts: [Text], at: Int, start: Int) -> Bool {
  0 <= at < texts.size
    and 0 <= start <= texts.size
    and not words.is_blank(texts[at])
    and every i in min(at + 1, start)..max(at, start) { words.is_blank(texts[i]) }
}

// Whether the words from `start` on can go without taking a question mark or part of an
// attribution's clause, and without leaving part of a number.
pub spec fn is_safe(texts: [Text], start: Int) -> Bool {
  every at, word in texts {
    if at < start {
      not (is_beside(texts, at, start) and ends_with_number(word))
    } else {
      not has_question_mark(word)
        and not shares_clause_with_attribution(texts, at)
        and not (is_beside(texts, at, start) and begins_with_multiplier(word))
    }
  }
}

// Lists the safe ways to cut up to half of the words off the end, beginning with the fewest.
pub fn find(texts: [Text]) -> List<Change> {
  claim every change in result {
    change.kind == :cut and change.cuts_end_of(texts.size) and is_safe(texts, change.start)
  }

  claim every start in 0..texts.size {
    if 2 * start >= texts.size and is_safe(texts, start) { result.any(cut => cut.start == start) }
  }

  earliest = max(texts.size - texts.size / 2, end_of_attributed_clauses(texts))
  var cuts = List<Change>()
  for start in reverse earliest..texts.size {
    if has_question_mark(texts[start]) { break }
    if not parts_number(texts[..start], texts[start..]) {
      cuts.push(Change { kind: :cut, start, end: texts.size, replacement: ["…"] })
    }
  }

  cuts
}
