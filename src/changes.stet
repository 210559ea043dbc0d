// A change to a headline, and how changes are made. None may drop an essential word.
import ./protection { Word, phrase_of, verbatim_in }

pub type Kind = abbreviated | dropped | cut

// Replaces the words from `start` up to `end`.
pub data Change { kind: Kind, start: Size, end: Size, replacement: List<Text> }
  where start < end and replacement.is_empty() == (kind == :dropped)

pub fn Change.original(self, headline: [Word]) -> Text { phrase_of(headline[@start..@end]) }

// Whether this puts an ellipsis in place of a headline's last words, and at most half of them.
pub spec fn Change.cuts_end_of(self, word_count: Int) -> Bool {
  @end == word_count and 2 * (@end - @start) <= word_count and @replacement == ["…"]
}

fn Change.may_cover(self, word: Word) -> Bool {
  match word.protection {
    :ordinary => true
    :kept => @kind == :abbreviated
    :verbatim => false
  }
}

pub fn Change.spares_essentials(self, headline: [Word]) -> Bool {
  @end <= headline.size and headline[@start..@end].all(word => @may_cover(word))
}

// What a reader gets in place of one word: the word itself, unless a change covers it.
spec fn shown_for(headline: [Word], changes: [Change], at: Int) -> [Text] {
  word = headline.get(at) else return []
  change = changes.first_where(each => each.start <= at < each.end) else return [word.text]
  if at == change.start { change.replacement } else { [] }
}

// The same for each of the words up to `end`.
pub spec fn shown(headline: [Word], changes: [Change], end: Int) -> [Text] {
  if end <= 0 {
    []
  } else {
    shown(headline, changes, end - 1) + shown_for(headline, changes, end - 1)
  }
}

pub spec fn are_apart(changes: [Change]) -> Bool {
  every j in 0..changes.size {
    every i in 0..j { changes[i].end <= changes[j].start }
  }
}

proof fn untouched_words_stay(headline: [Word], changes: [Change], start: Int, end: Int) {
  require 0 <= start <= end <= headline.size
  require every change in changes { change.end <= start or end <= change.start }
  decreases end
  claim shown(headline, changes, end)
    == shown(headline, changes, start) + headline[start..end].map(word => word.text)

  if start < end { untouched_words_stay(headline, changes, start, end - 1) }
}

proof fn a_change_shows_once(headline: [Word], changes: [Change], index: Int, end: Int) {
  require are_apart(changes), 0 <= index < changes.size
  require changes[index].start < end <= changes[index].end <= headline.size
  decreases end
  claim shown(headline, changes, end)
    == shown(headline, changes, changes[index].start) + changes[index].replacement

  if changes[index].start < end - 1 { a_change_shows_once(headline, changes, index, end - 1) }
}

pub proof fn a_cut_shows_last(headline: [Word], changes: [Change], index: Int) {
  require are_apart(changes), every change in changes { change.end <= headline.size }
  require 0 <= index < changes.size, changes[index].cuts_end_of(headline.size)
  claim index == changes.size - 1
  claim shown(headline, changes, headline.size)
    == shown(headline, changes, changes[index].start) + ["…"]

  a_change_shows_once(headline, changes, index, headline.size)
}

// Returns the headline with these changes made. They're in order, and don't overlap.
pub fn apply(headline: [Word], changes: [Change]) -> List<Word> {
  proved require every change in changes { change.spares_essentials(headline) }
  require every j in 0..changes.size {
    every i in 0..j { changes[i].end <= changes[j].start }
  }

  claim verbatim_in(result) == verbatim_in(headline)
  claim result.map(word => word.text) == shown(headline, changes, headline.size)

  var changed = List<Word>(), at = 0
  for index, change in changes {
    invariant 0 <= at <= headline.size and verbatim_in(changed) == verbatim_in(headline[..at])
    invariant changed.map(word => word.text) == shown(headline, changes, at)

    proof untouched_words_stay(headline, changes, at, change.start)
    proof a_change_shows_once(headline, changes, index, change.end)
    changed.extend(headline[at..change.start])
    changed.append(change.replacement.map(text => Word { text, protection: :ordinary }))
    at = change.end
  }

  proof untouched_words_stay(headline, changes, at, headline.size)
  changed.extend(headline[at..])
  changed
}
