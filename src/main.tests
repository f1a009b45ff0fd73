// Runs the real main on a simulated network, disk and clock, for the tests in scenes/.
//
// scenes/support/requests.tests builds each request, and `staff`, `game` or `send` sends it. A
// `simulate` in a scene runs many times, with a crash, a power loss or a bad disk at each step.
// With `only: []`, it varies just the order of events.
import json
import server/scenarios { close, kill, power_loss, start, write_bytes }
import ./scenes/support/replies { ok }
import ./scenes/support/requests { hello, login }

pub const staff_token = "staff-0123456789abcdef"
pub const game_token = "game-0123456789abcdef"

// Starts the server, with the connections "staff" and "game" signed in.
pub fn with_server(scenario: fn()) {
  settings: List<Str> = [
    "--listen",
    "127.0.0.1:8090",
    "STAFF_TOKENS=sam:staff-0123456789abcdef",
    "GAME_TOKENS=eu1:game-0123456789abcdef",
  ]

  scenarios.run(main, settings: settings, () => {
    connect()
    scenario()
  })
}

// ## Sending

// Sends a request on the named connection, which stays open. Returns the reply, which is empty if
// there wasn't one.
pub fn send(connection: Str, request: Str) -> Text {
  write_bytes(connection, "{request}\n", 10s).bytes().utf8_lossy().trim_end()
}

pub fn staff(request: Str) -> Text { send("staff", request) }

pub fn game(request: Str) -> Text { send("game", request) }

// Logs the player in, and returns the ids of their mail.
pub fn mail_ids(player: Str) -> List<Text> {
  json.parse(game(login(player))).at("mail").items().map(mail => mail.at("id").text())
}

// ## Connecting and restarting

pub fn sign_in(connection: Str, token: Str) { expect send(connection, hello(token)) == ok }

fn connect() {
  sign_in("staff", staff_token)
  sign_in("game", game_token)
}

pub fn reconnect() {
  close("staff")
  close("game")
  connect()
}

pub fn restart() {
  kill()
  start([])
  reconnect()
}

pub fn lose_power() {
  power_loss()
  start([])
  reconnect()
}
