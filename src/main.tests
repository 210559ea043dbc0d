// These tests run the real main on a simulated network and clock.
import sim
import tasks
import server/scenarios { checkpoint, send_sigterm, udp_connect_to, write_bytes }
import ./samples { sample_json }

with scenarios

const arguments: List<Text> = ["--listen", "127.0.0.1:8090", "--style", "style.json"]

fn with_server(scenario: fn()) {
  scenarios.run(main, settings: arguments, files: [("style.json", sample_json)], () => {
    udp_connect_to("desk", 8090)
    scenario()
  })
}

// Sends a datagram and returns the reply, which is empty if there's none.
fn ask(request: [u8], client: Str = "desk") -> Text {
  write_bytes(client, request, 1s).bytes().utf8_lossy()
}

fn request(headline: Str, max_bytes: Int, max_width: Int = 999, id: Str = "a") -> Text {
  `{"id":"`
    + id
    + `","headline":"`
    + headline
    + `","display":"ticker",`
    + "\"max_bytes\":{max_bytes},\"max_width\":{max_width}}"
}

test "a headline fits in exactly its bytes and its width, and in no less" {
  with_server(() => {
    expect ask(request("पाऊस", 12, max_width: 33))
      == `{"status":"fitted","id":"a","lines":["पाऊस"],"widths":[33],"bytes":12,`
        + `"changes":[],"protected":[]}`
    expect ask(request("पाऊस", 11))
      == `{"status":"rewrite","id":"a","reason":"too_long","least_bytes":12,"least_lines":1,`
        + `"protected":[]}`
    expect ask(request("पाऊस", 12, max_width: 32))
      == `{"status":"rewrite","id":"a","reason":"too_long","least_bytes":14,"least_lines":2,`
        + `"protected":[]}`
  })
}

test "the eyelash र takes its room on a ticker when it's typed with a joiner" {
  with_server(() => {
    expect ask(request(each("सुऱ्या", "सुर्\u{200d}या"), 99)).contains(`"widths":[29]`)
  })
}

test "a text message is counted in UTF-16, with the line feed between its lines" {
  with_server(() => {
    expect ask(
      `{"id":"a","headline":"शाळा आज बंद","display":"phone",`
        + `"max_bytes":22,"max_width":11,"max_lines":2,"encoding":"utf16"}`
    )
      == `{"status":"fitted","id":"a","lines":["शाळा आज","बंद"],"widths":[11,4],"bytes":22,`
        + `"changes":[],"protected":[]}`
  })
}

test "a reply lists its changes, and the optional phrases that had to stay" {
  with_server(() => {
    expect ask(
      `{"id":"a","headline":"महानगरपालिका आज सकाळी पाणी देणार नाही","essential":["आज"],`
        + `"optional":["नाही","आज","सकाळी"],"display":"ticker","max_bytes":61,"max_width":999}`
    )
      == `{"status":"fitted","id":"a","lines":["मनपा आज पाणी देणार नाही"],"widths":[161],`
        + `"bytes":61,"changes":[`
        + `{"kind":"abbreviated","word":0,"original":"महानगरपालिका","replacement":"मनपा"},`
        + `{"kind":"dropped","word":2,"original":"सकाळी"}],"protected":["नाही","आज"]}`
  })
}

test "a house essential word stays, though a comma joins it to its neighbor" {
  with_server(() => {
    expect ask(
      `{"id":"a","headline":"पावसाची शक्यता,शाळा बंद","optional":["शक्यता,शाळा"],`
        + `"display":"ticker","max_bytes":62,"max_width":999}`
    )
      == `{"status":"rewrite","id":"a","reason":"too_long","least_bytes":63,"least_lines":1,`
        + `"protected":["शक्यता,शाळा"]}`
  })
}

test "an attribution loses its adjective, and never its source" {
  with_server(() => {
    with_bytes = `{"id":"a","headline":"सरकार पडणार, संजय राऊत यांचा मोठा दावा",`
      + `"optional":["मोठा","संजय राऊत यांचा"],"display":"phone","max_width":999,"max_bytes":`
    expect ask(with_bytes + "99}")
      == `{"status":"fitted","id":"a","lines":["सरकार पडणार, संजय राऊत यांचा दावा"],"widths":[49],`
        + `"bytes":87,"changes":[{"kind":"dropped","word":5,"original":"मोठा"}],`
        + `"protected":["संजय राऊत यांचा"]}`
    expect ask(with_bytes + "86}")
      == `{"status":"rewrite","id":"a","reason":"too_long","least_bytes":87,"least_lines":1,`
        + `"protected":["संजय राऊत यांचा"]}`
  })
}

test "a rewrite names a word that the display can't show" {
  with_server(() => {
    expect ask(request("आज IPL", 99))
      == `{"status":"rewrite","id":"a","reason":"no_width","word":"IPL","protected":[]}`
    expect ask(request("आज २०२७", 99, max_width: 30))
      == `{"status":"rewrite","id":"a","reason":"too_wide","word":"२०२७","protected":[]}`
  })
}

test "a cut is the last change, and may_cut has to be true or false" {
  with_server(() => {
    fields = `{"id":"a","display":"phone","max_bytes":140,"max_width":999,`
      + `"headline":"पुणे महानगरपालिका उद्या पाणी बंद ठेवणार, कोथरूड आणि वारजे भागाला फटका"`
    expect ask(fields + `,"may_cut":true}`)
      == `{"status":"fitted","id":"a","lines":["पुणे मनपा उद्या पाणी बंद ठेवणार, कोथरूड आणि वारजे …"],`
        + `"widths":[70],"bytes":133,"changes":[`
        + `{"kind":"abbreviated","word":1,"original":"महानगरपालिका","replacement":"मनपा"},`
        + `{"kind":"cut","word":9,"original":"भागाला फटका","replacement":"…"}],"protected":[]}`
    expect ask(fields + each(`}`, `,"may_cut":false}`))
      == `{"status":"rewrite","id":"a","reason":"too_long","least_bytes":161,"least_lines":1,`
        + `"protected":[]}`
    expect ask(fields + `,"may_cut":` + each(`"yes"`, "1", "null") + `}`)
      .starts_with(`{"status":"refused","id":"a","error":"\"may_cut\"`)
  })
}

test "a misspelled field, an unknown display or a limit below 1 is refused" {
  with_server(() => {
    good = request("पाऊस", 12)
    expect ask(good.replace(`"id"`, `"esential":[],"id"`)).contains("esential isn't allowed here")
    expect ask(good.replace("ticker", "radio")).contains("there's no such display")
    expect ask(request("पाऊस", each(0, -1))).contains(`"error":"\"max_bytes\"`)
  })
}

test "an unknown encoding is refused" {
  with_server(() => {
    expect ask(request("पाऊस", 12).replace(`"id"`, `"encoding":"ucs2","id"`))
      == `{"status":"refused","id":"a","error":"\"encoding\": must be utf8 or utf16"}`
  })
}

test "a request that's wrong is refused, with its id if it has one" {
  with_server(() => {
    expect ask(`{"id":"a"}`) == `{"status":"refused","id":"a","error":"\"headline\": is needed"}`
    expect ask(request(" ", 9)) == `{"status":"refused","id":"a","error":"the headline is blank"}`
    expect ask(`{"id":"a","headline":`).starts_with(`{"status":"refused","error":`)
    expect ask(request("पाऊस", 12) + " ".repeat(16_384))
      == `{"status":"refused","id":"a","error":"a request must be at most 16384 bytes"}`
  })
}

test "a request and its id may be exactly as long as their limits" {
  with_server(() => {
    longest_id = request("पाऊस", 12, id: "a".repeat(64))
    expect ask(longest_id + " ".repeat(16_384 - longest_id.size)).contains(`"lines":["पाऊस"]`)
    expect ask(longest_id + " ".repeat(16_385 - longest_id.size)).contains("at most 16384 bytes")
    expect ask(request("पाऊस", 12, id: "a".repeat(65))).contains("at most 64 bytes")
  })
}

test "a request may begin with whitespace" {
  with_server(() => {
    reply = ask(" \n" + request("पाऊस", 12))
    expect reply.contains(`"lines":["पाऊस"]`) and reply == ask(request("पाऊस", 12))
  })
}

test "a reply, or another protocol's datagram, gets no reply" {
  with_server(() => {
    expect ask(ask(request("पाऊस", 12))) == ""
    expect ask(ask(`{"id":"a"}`)) == ""
    expect ask([0, 1, 0, 0]) == ""
  })
}

test "a reply that would dwarf its request is sent only once the request is padded" {
  with_server(() => {
    short = request("{"क ".repeat(30)}ख", 3).replace(`"id"`, `"optional":["क"],"id"`)
    expect ask(short)
      == `{"status":"refused","id":"a",`
        + `"error":"pad the request with spaces to 446 bytes, to allow its reply"}`
    expect ask(short + " ".repeat(445 - short.size)) == ask(short)

    reply = ask(short + " ".repeat(446 - short.size))
    expect reply.contains(`"lines":["ख"]`) and reply.size <= 3 * 446 + 128
  })
}

test "a request that meets a bug is refused, and not left without a reply" {
  sim.allow_panics(3)
  error = `"error":"the server failed on this request, so fit it by hand"}`
  expect reply_or_apologize(request("पाऊस", 12), () => panic("a bug"))
    == `{"status":"refused","id":"a",` + error
  expect reply_or_apologize("\{", () => panic("a bug")) == `{"status":"refused",` + error
  expect reply_or_apologize(`{"status":"refused"}`, () => panic("a bug")) is none
}

test "clients that ask at once each get their own reply" {
  with_server(() => {
    for i in 0..3 { udp_connect_to("desk-{i}", 8090) }
    replies = simulate(only: [], () => {
      tasks.map_index(3, i => ask(request("पाऊस {i}", 99, id: "{i}"), "desk-{i}"))
    })

    for i, reply in replies {
      expect reply.contains("\"id\":\"{i}\",\"lines\":[\"पाऊस {i}\"]")
    }
  })
}

test "the server stops promptly when it's told to" {
  with_server(() => {
    expect ask(request("पाऊस", 12)) != ""
    since = checkpoint()
    send_sigterm()
    expect since.exit_codes() == [0] and checkpoint().at - since.at < 1000
  })
}
