// Handles one connection: it reads each line, parses it, and sends the reply.
import net
import server/auth_throttle
import server/listener
import ./access { Caller, Tokens }
import ./commands
import ./protocol { error_reply, Reply }

const max_greeting_size = 1_024
const max_line_size = 1 << 20

pub const options: listener.Options = listener.Options {
  idle_timeout: 5m,
  request_read_timeout: 30s,
  shutdown_timeout: 4s,
  files_per_connection: 0,
}

pub fn handle_connection(edit connection: listener.Connection, tokens: Tokens) {
  // Each request is run as the caller whose token began this connection.
  claim before commands.respond(caller, _) {
    any Tokens.identify(_, _, _) returned :valid(known) { identical(known, caller) }
  }

  claim before Tokens.identify(_, _, token) {
    any protocol.parse_greeting(_) returned some(sent) { sent == token }
  }

  connection.mark_idle()
  caller = match sign_in(edit connection, tokens) {
    :valid(known) => known
    :invalid =>
      return connection.send(error_reply("unauthorized", "begin with a valid token").line())
    :try_later => return connection.send(error_reply("busy", "too many wrong tokens").line())
  }

  connection.send(Reply.ok.line())
  loop {
    connection.mark_idle()  // A shutdown doesn't wait for a connection that is between requests.
    line = connection.read_line(max_line_size)

    // A bad line closes the connection, since the client may be speaking some other protocol.
    request = protocol.parse(line) catch e {
      return connection.send(error_reply("bad_request", "{e}").line())
    }

    connection.send(commands.respond(caller, request).line())
  }
}

fn sign_in(edit connection: listener.Connection, tokens: Tokens) -> auth_throttle.Outcome<Caller> {
  token = protocol.parse_greeting(connection.read_line(max_greeting_size)) else return :invalid
  tokens.identify(connection.socket, token)
}

// The listener calls this whenever a connection ends, unless handle_connection returned normally.
pub fn send_goodbye(socket: net.Conn, reason: listener.EndReason) {
  reply = match reason {
    :full => error_reply("busy", "the server has no room for this connection")
    :too_long => error_reply("too_long", "the line is too long")
    :draining | :idle | :stopped(_) | :closed | :aborted => return
  }

  _ = Net.write(socket, reply.line())
}
