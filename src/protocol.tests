const sample_style: Str = embed "../style.json"

fn house() -> Style { Style(json.decode_strict<style.File>(sample_style)) }

const sample_request: Str = """
  \{"id":"a","headline":"महानगरपालिका आज पाणी देणार नाही","essential":["पाणी"],"optional":["आज"],
  "display":"phone","max_bytes":60,"max_width":14,"max_lines":3,"encoding":"utf16"}
  """

test "a damaged request gets a reply, which isn't itself answered" (damage: List<(u8, u8)>) {
  var datagram = copy sample_request.bytes
  for (at, byte) in damage { datagram[1 + Int(at) % (datagram.size - 1)] = byte }
  reply = answer(house(), datagram) else panic("no reply")
  expect json.try_decode<Reply>(reply) is not none
  expect answer(house(), reply) is none
}

test "any text and any limits get a reply" (text: Text, bytes: Limit, width: Limit, lines: Limit) {
  request = Request {
    id: "a",
    headline: "महाराष्ट्र {text} आज",
    optional: ["आज"],
    display: "phone",
    max_bytes: bytes,
    max_width: width,
    max_lines: lines,
  }

  expect answer(house(), json.encode(request)) is not none
}
