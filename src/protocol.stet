// The requests and replies, each of which is a JSON object in one datagram.
import json { Json }

const max_request_size = 16_384

// The client chooses this, and gets it back, so that it can tell which request a reply is for.
type Id = Text where it.size <= 64, "must be at most 64 bytes"

data Request is Json { id: Id, headline: Text, max_bytes: Int }

type Reply = fitted(Fitted) | rewrite(Rewrite) | refused(Refused)
Reply is Json { tag = :member("status") }

data Fitted { id: Id, lines: List<Text>, bytes: Int }
data Rewrite { id: Id }
data Refused { id: Id?, error: Text }

// Returns the reply to a datagram, or none if it shouldn't get one.
pub fn answer(datagram: [u8]) -> Text? {
  if not is_meant_as_request(datagram) { return none }
  json.encode(reply_to(datagram))
}

// Replies and other protocols' datagrams are ignored. Otherwise one forged datagram could set two
// servers refusing each other's refusals forever.
fn is_meant_as_request(datagram: [u8]) -> Bool {
  datagram.trim_start().starts_with("\{") and not datagram.starts_with(`{"status":`)
}

fn reply_to(datagram: [u8]) -> Reply {
  if datagram.size > max_request_size {
    return refusal(datagram, "a request must be at most {max_request_size} bytes")
  }

  // A strict reading, so that a misspelled field can't silently lose what the editor marked.
  request = json.decode_strict<Request>(datagram) catch e { return refusal(datagram, "{e}") }
  if request.headline.size > request.max_bytes { return :rewrite(Rewrite { id: request.id }) }
  :fitted(Fitted { id: request.id, lines: [request.headline], bytes: request.headline.size })
}

fn refusal(datagram: [u8], error: Str) -> Reply { :refused(Refused { id: id_of(datagram), error }) }

data Identified is Json { id: Id }

// Finds the id of a request that may be wrong in other ways.
fn id_of(datagram: [u8]) -> Id? { json.try_decode<Identified>(datagram.utf8_lossy())?.id }
