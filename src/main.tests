// These tests run the real main on a simulated network, disk and clock.
import json
import server/scenarios { power_loss, start, write_bytes }

with scenarios

const ok = `{"reply":"ok"}`

fn with_server(scenario: fn()) {
  scenarios.run(main, settings: ["--listen", "127.0.0.1:8090"], scenario)
}

// Sends a request on the named connection, which stays open. Returns the reply, which is empty if
// there wasn't one.
fn send(connection: Str, request: Str) -> Text {
  write_bytes(connection, "{request}\n", 10s).bytes().utf8_lossy().trim_end()
}

fn error_code(reply: Str) -> Text? {
  parsed = json.parse(reply) catch _ { return none }
  try parsed.at("code").as_text()
}

const gift = `{"op":"post","id":"gift","subject":"Sorry","items":{"potion":25,"sword":1}}`

test "a mailing can be posted again, but never changed, even after a power failure" {
  with_server(() => {
    expect send("before", gift) == ok
    power_loss()
    start([])
    expect error_code(send("after", gift.replace("25", "26"))) == "id_in_use"
    expect send("after", gift) == ok
  })
}

test "a malformed request closes the connection, and the lines after it aren't run" {
  bad_line = each(
    "hello",
    `{"op":"dance"}`,
    gift.replace("25", "0"),
    gift.replace("25", "1000000000001"),
    gift.replace("sword", "potion"),
    gift.replace("sword", "long sword"),
    gift.replace(`"potion":25,"sword":1`, ""),
    gift.replace(`"subject"`, `"bdoy":"","subject"`),
  )
  with_server(() => {
    reply = write_bytes("stranger", "{bad_line}\n{gift}\n", 1s)
    expect error_code(reply.bytes().utf8_lossy()) == "bad_request"
    expect reply.is_closed()
    expect send("staff", gift.replace("25", "26")) == ok
  })
}
