// These tests run the real main on a simulated network, disk and clock.
import json
import server/scenarios { close, power_loss, start, write_bytes }

with scenarios

const ok = `{"reply":"ok"}`

const staff_token = "staff-0123456789abcdef"
const game_token = "game-0123456789abcdef"

// Starts the server, with the connections "staff" and "game" signed in.
fn with_server(scenario: fn()) {
  settings: List<Str> = [
    "--listen",
    "127.0.0.1:8090",
    "STAFF_TOKENS=sam:staff-0123456789abcdef",
    "GAME_TOKENS=eu1:game-0123456789abcdef",
  ]

  scenarios.run(main, settings: settings, () => {
    connect()
    scenario()
  })
}

fn hello(token: Str) -> Text { `{"op":"hello","token":"TOKEN"}`.replace("TOKEN", token) }

fn sign_in(connection: Str, token: Str) { expect send(connection, hello(token)) == ok }

fn connect() {
  sign_in("staff", staff_token)
  sign_in("game", game_token)
}

fn reconnect() {
  close("staff")
  close("game")
  connect()
}

fn lose_power() {
  power_loss()
  start([])
  reconnect()
}

// Sends a request on the named connection, which stays open. Returns the reply, which is empty if
// there wasn't one.
fn send(connection: Str, request: Str) -> Text {
  write_bytes(connection, "{request}\n", 10s).bytes().utf8_lossy().trim_end()
}

fn error_code(reply: Str) -> Text? {
  parsed = json.parse(reply) catch _ { return none }
  try parsed.at("code").as_text()
}

// Returns a request that records one fact.
fn record(player: Str, stat: Str, value: Int, at: Str) -> Text {
  fact = json.object().put("player", player).put("stat", stat).put("value", value).put("at", at)
  `{"op":"record","facts":[FACT]}`.replace("FACT", fact.finish())
}

const gift = `{"op":"post","id":"gift","subject":"Sorry","items":{"potion":25,"sword":1}}`

test "a mailing can be posted again, but never changed, even after a power failure" {
  with_server(() => {
    expect send("staff", gift) == ok
    lose_power()
    expect error_code(send("staff", gift.replace("25", "26"))) == "id_in_use"
    expect send("staff", gift) == ok
  })
}

test "a malformed request closes the connection, and the lines after it aren't run" {
  bad_line = each(
    "hello",
    `{"op":"dance"}`,
    gift.replace("25", "0"),
    gift.replace("25", "1000000000001"),
    gift.replace("sword", "potion"),
    gift.replace("sword", "long sword"),
    gift.replace(`"potion":25,"sword":1`, ""),
    gift.replace(`"subject"`, `"bdoy":"","subject"`),
  )
  with_server(() => {
    reply = write_bytes("staff", "{bad_line}\n{gift}\n", 1s)
    expect error_code(reply.bytes().utf8_lossy()) == "bad_request"
    expect reply.is_closed()
    reconnect()
    expect send("staff", gift.replace("25", "26")) == ok
  })
}

// ## Access

test "a connection that doesn't begin with a valid token is closed, and runs nothing" {
  first_line = each(gift, hello(""), hello("sam"), hello("{staff_token}0"))
  with_server(() => {
    reply = write_bytes("stranger", "{first_line}\n{gift}\n", 1s)
    expect error_code(reply.bytes().utf8_lossy()) == "unauthorized"
    expect reply.is_closed()
    expect send("staff", gift.replace("25", "26")) == ok
  })
}

test "a game server can't post" {
  with_server(() => {
    expect error_code(send("game", gift)) == "forbidden"
    expect send("staff", gift.replace("25", "26")) == ok
  })
}

test "only a game server can record facts" {
  with_server(() => {
    request = record("ann", "level", 30, "2020-01-01T00:00:00Z")
    expect error_code(send("staff", request)) == "forbidden"
    expect send("game", request) == ok
  })
}
