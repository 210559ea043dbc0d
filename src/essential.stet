// Finds the words that are essential without a mark: a headline's negations, hedges and
// attributions, and its sources and speaker.
//
// It errs toward finding too many. A word that's kept needlessly costs at most a rewrite, but a
// lost "not" reverses the news.
import ./protection { Protection }
import ./sources
import ./speakers
import ./vocabulary { Token, tokens_of }

// A negation, a hedge or an attribution has to stay as it is. A source or a speaker only has to
// stay, since its approved abbreviation names it just as well.
pub fn find(headline: [Text]) -> List<Protection> {
  claim result.size == headline.size
  claim every at, word in headline {
    token = Token(word)
    (result[at] == :verbatim) == (token.is_negation() or token.is_hedge() or token.is_attribution())
  }

  claim every at, word in headline {
    if Token(word).is_attribution() {
      every i in 0..headline.size {
        result[i] != :ordinary or not sources.is_source(tokens_of(headline), i, at)
      }
    }
  }

  tokens = tokens_of(headline)
  is_attribution = tokens.map(token => token.is_attribution())
  sourced = sources.find(tokens, is_attribution)
  speaker = speakers.find_start(headline) else headline.size
  List.filled_by(headline.size, at => {
    if is_attribution[at] or tokens[at].is_negation() or tokens[at].is_hedge() {
      Protection.verbatim
    } else if sourced.has(at) or at >= speaker {
      Protection.kept
    } else {
      Protection.ordinary
    }
  })
}
