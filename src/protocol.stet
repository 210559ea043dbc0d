// The requests and replies, each of which is a JSON object in one datagram.
import json { Json }
import ./changes { Change }
import ./draft { Draft, Submission }
import ./fitting { Fit }
import ./layout { Encoding, Limit, Space }
import ./search { Shortfall }
import ./style { Style }
import ./widths { Table }
import ./words

const max_request_size = 16_384

// The client chooses this, and gets it back, so that it can tell which request a reply is for.
type Id = Text where it.size <= 64, "must be at most 64 bytes"

data Request is Json {
  id: Id,
  headline: Text,
  essential: List<Text> = [],
  optional: List<Text> = [],
  display: Text,
  max_bytes: Limit,
  max_width: Limit,
  max_lines: Limit = 1,
  encoding: Encoding = :utf8,
  may_cut: Bool = false,
}

type Reply = fitted(Fitted) | rewrite(Rewrite) | refused(Refused)
Reply is Json { tag = :member("status") }

data Fitted {
  id: Id,
  lines: List<Text>,
  widths: List<Int>,
  bytes: Int,
  changes: List<Edit>,
  protected: List<Text>,
}

// `word` counts from 0 in the headline that was sent.
data Edit { kind: changes.Kind, word: Int, original: Text, replacement: Text? }

data Rewrite {
  id: Id,
  reason: RewriteReason,
  least_bytes: Int? = none,
  least_lines: Int? = none,
  word: Text? = none,
  protected: List<Text>,
}

type RewriteReason = too_long | too_wide | no_width

data Refused { id: Id?, error: Text }

// A sender's address can be forged, so large replies to small requests could be used to flood
// someone else. The extra bytes leave room to say what's wrong with a very short request.
const reply_factor = 3
const reply_extra = 128

fn max_reply_size(request_size: Size) -> Int { reply_factor * request_size + reply_extra }

// Returns the reply to a datagram, or none if it shouldn't get one.
pub fn answer(house: Style, datagram: [u8]) -> Text? {
  claim if result is some(sent) { sent.size <= 3 * datagram.size + 128 }
  claim if result is some(sent) {
    whole = json.encode(reply_to(house, datagram))
    sent == whole or result == small_refusal(datagram, padding_advice(whole.size))
  }

  if not is_meant_as_request(datagram) { return none }
  reply = json.encode(reply_to(house, datagram))
  if reply.size <= max_reply_size(min(datagram.size, max_request_size)) { return reply }
  small_refusal(datagram, padding_advice(reply.size))
}

// Returns the reply to a datagram that `answer` couldn't finish.
pub fn apology(datagram: [u8]) -> Text? {
  claim if result is some(sent) { sent.size <= 3 * datagram.size + 128 }

  if not is_meant_as_request(datagram) { return none }
  small_refusal(datagram, "the server failed on this request, so fit it by hand")
}

fn small_refusal(datagram: [u8], error: Str) -> Text? {
  notice = json.encode(refusal(datagram, error))
  if notice.size <= max_reply_size(datagram.size) { notice } else { none }
}

fn padding_advice(reply_size: Size) -> Text {
  needed = (reply_size - reply_extra).ceil_div(reply_factor)
  if needed > max_request_size { return "the reply would be too large to send" }
  "pad the request with spaces to {needed} bytes, to allow its reply"
}

// Replies and other protocols' datagrams are ignored. Otherwise one forged datagram could set two
// servers refusing each other's refusals forever.
fn is_meant_as_request(datagram: [u8]) -> Bool {
  datagram.trim_start().starts_with("\{") and not datagram.starts_with(`{"status":`)
}

spec fn Edit.describes(self, change: Change, headline: Draft) -> Bool {
  if change.end > headline.words.size { return false }
  has_replacement = match @replacement {
    none => @kind == :dropped and change.replacement.size == 0
    some(text) =>
      @kind != :dropped and change.replacement.size > 0 and text == change.replacement.join(" ")
  }

  has_replacement
    and @kind == change.kind
    and @word == change.start
    and @original == headline.words[change.start..change.end].map(word => word.text).join(" ")
}

// Whether the reply has the fit's lines, and lists all of its changes and no others.
spec fn Fitted.reports(self, fit: Fit, headline: Draft) -> Bool {
  @lines == fit.texts()
    and @changes.size == fit.changes.size
    and every at, change in fit.changes { @changes[at].describes(change, headline) }
}

// Whether the reply's numbers are those of its lines, since a client may lay them out by these.
spec fn Fitted.has_true_sizes(self, widths: Table, encoding: Encoding) -> Bool {
  sent = @lines.join("\n")
  @bytes == (if encoding == :utf16 { 2 * utf16_of_utf8(sent).size } else { sent.size })
    and @widths.size == @lines.size
    and every at, line in @lines { widths.measure_text(line) == @widths[at] }
}

// Whether any cut is the last change, names all the words from its own to the end, and shows as an
// ellipsis.
spec fn Fitted.owns_up_to_cut(self, sent: [Text]) -> Bool {
  every at, listed in @changes {
    if listed.kind == :cut {
      at == @changes.size - 1
        and sent.size <= 2 * listed.word < 2 * sent.size
        and listed.original == sent[listed.word..].join(" ")
        and listed.replacement == "…"
        and @lines.last() is some(line)
        and line.ends_with("…")
    }
  }
}

fn reply_to(house: Style, datagram: [u8]) -> Reply {
  // This carries the claims of `Draft.new` and `fit` from the request's own fields to the reply.
  claim if result is :fitted(reply) {
    asked = json.decode_strict<Request>(datagram)
    sent = Submission {
      headline: asked.headline,
      essential: asked.essential,
      optional: asked.optional,
      may_cut: asked.may_cut,
    }

    limits = Space {
      max_bytes: asked.max_bytes,
      max_width: asked.max_width,
      max_lines: asked.max_lines,
      encoding: asked.encoding,
    }

    house.displays.get(asked.display) is some(its_widths)
      and reply.id == asked.id
      and limits.is_met_by(reply.lines, its_widths)
      and reply.has_true_sizes(its_widths, asked.encoding)
      and reply.reports(fitting.fit(Draft(sent, house), its_widths, limits), Draft(sent, house))
  }

  claim if result is :fitted(reply) {
    asked = json.decode_strict<Request>(datagram)
    (asked.may_cut or every listed in reply.changes { listed.kind != :cut })
      and reply.owns_up_to_cut(words.parse(asked.headline))
  }

  if datagram.size > max_request_size {
    return refusal(datagram, "a request must be at most {max_request_size} bytes")
  }

  // A strict reading, so that a misspelled field can't silently lose an editor's marks.
  request = json.decode_strict<Request>(datagram) catch e { return refusal(datagram, "{e}") }
  Request { id, headline, essential, optional, may_cut, display, .. } = request
  Request { max_bytes, max_width, max_lines, encoding, .. } = request
  widths = house.displays.get(display) else return refusal(datagram, "there's no such display")
  drafted = Draft(Submission { headline, essential, optional, may_cut }, house) catch mistake {
    return refusal(datagram, mistake.message)
  }

  // A fit only makes allowed changes, so this is why a cut needs the request's consent.
  prove may_cut or every change in drafted.allowed { change.kind != :cut }
  fit_or_rewrite(id, drafted, widths, Space { max_bytes, max_width, max_lines, encoding })
}

fn fit_or_rewrite(id: Id, headline: Draft, widths: Table, space: Space) -> Reply {
  claim if result is :fitted(reply) {
    reply.id == id
      and space.is_met_by(reply.lines, widths)
      and reply.has_true_sizes(widths, space.encoding)
      and reply.reports(fitting.fit(headline, widths, space), headline)
      and reply.owns_up_to_cut(headline.words.map(word => word.text))
  }

  fit = fitting.fit(headline, widths, space) catch shortfall {
    return :rewrite(rewrite_for(id, shortfall, headline.protected))
  }

  lines = fit.texts()
  :fitted(Fitted {
    id,
    lines,
    widths: lines.map(line => widths.measure_text(line) else panic("a line that fits has a width")),
    bytes: space.encoding.size_of(lines.join("\n")),
    changes: fit.changes.map(change => edit_for(change, headline)),
    protected: headline.protected,
  })
}

fn edit_for(change: Change, headline: Draft) -> Edit {
  Edit {
    kind: change.kind,
    word: change.start,
    original: change.original(headline.words),
    replacement: if change.kind == :dropped { none } else { change.replacement.join(" ") },
  }
}

fn rewrite_for(id: Id, shortfall: Shortfall, protected: [Text]) -> Rewrite {
  match shortfall {
    :too_long(least_bytes, least_lines) => Rewrite {
      id,
      reason: :too_long,
      least_bytes,
      least_lines,
      protected,
    }
    :blocked(word, :too_wide) => Rewrite { id, reason: :too_wide, word, protected }
    :blocked(word, :no_width) => Rewrite { id, reason: :no_width, word, protected }
  }
}

fn refusal(datagram: [u8], error: Str) -> Reply { :refused(Refused { id: id_of(datagram), error }) }

data Identified is Json { id: Id }

// Finds the id of a request that may be wrong in other ways.
fn id_of(datagram: [u8]) -> Id? { json.try_decode<Identified>(datagram.utf8_lossy())?.id }
