// The requests and replies, each of which is a JSON object in one datagram.
import json { Json }
import ./fitting
import ./layout { Encoding, Limit, Space }
import ./style { Style }
import ./words

const max_request_size = 16_384

// The client chooses this, and gets it back, so that it can tell which request a reply is for.
type Id = Text where it.size <= 64, "must be at most 64 bytes"

data Request is Json {
  id: Id,
  headline: Text,
  display: Text,
  max_bytes: Limit,
  max_width: Limit,
  max_lines: Limit = 1,
  encoding: Encoding = :utf8,
}

type Reply = fitted(Fitted) | rewrite(Rewrite) | refused(Refused)
Reply is Json { tag = :member("status") }

data Fitted { id: Id, lines: List<Text>, widths: List<Int>, bytes: Int }
data Rewrite { id: Id }
data Refused { id: Id?, error: Text }

// Returns the reply to a datagram, or none if it shouldn't get one.
pub fn answer(house: Style, datagram: [u8]) -> Text? {
  if not is_meant_as_request(datagram) { return none }
  json.encode(reply_to(house, datagram))
}

// Replies and other protocols' datagrams are ignored. Otherwise one forged datagram could set two
// servers refusing each other's refusals forever.
fn is_meant_as_request(datagram: [u8]) -> Bool {
  datagram.trim_start().starts_with("\{") and not datagram.starts_with(`{"status":`)
}

fn reply_to(house: Style, datagram: [u8]) -> Reply {
  if datagram.size > max_request_size {
    return refusal(datagram, "a request must be at most {max_request_size} bytes")
  }

  // A strict reading, so that a misspelled field can't silently lose what the editor marked.
  request = json.decode_strict<Request>(datagram) catch e { return refusal(datagram, "{e}") }
  Request { id, headline, display, max_bytes, max_width, max_lines, encoding } = request
  widths = house.displays.get(display) else return refusal(datagram, "there's no such display")
  written = words.parse(headline) catch fault { return refusal(datagram, "the headline {fault}") }
  space = Space { max_bytes, max_width, max_lines, encoding }
  lines = fitting.fit(written, widths, space) else return :rewrite(Rewrite { id })
  :fitted(Fitted {
    id,
    lines,
    widths: lines.map(line => widths.measure_text(line) else panic("a fitted line was measured")),
    bytes: encoding.size_of(lines.join("\n")),
  })
}

fn refusal(datagram: [u8], error: Str) -> Reply { :refused(Refused { id: id_of(datagram), error }) }

data Identified is Json { id: Id }

// Finds the id of a request that may be wrong in other ways.
fn id_of(datagram: [u8]) -> Id? { json.try_decode<Identified>(datagram.utf8_lossy())?.id }
