// Who may do what. A connection begins by sending a token, which gives it a role.
import net
import server/auth_throttle
import server/config
import ./protocol { Request }

pub type Role = staff | game_server

pub type Tokens { staff: config.Tokens, game_servers: config.Tokens }

pub fn Tokens.from_env() -> Tokens {
  staff = config.tokens_from_env("STAFF_TOKENS")
  game_servers = config.tokens_from_env("GAME_TOKENS")
  if staff.overlaps(game_servers) {
    fail config.exit_error(2, "STAFF_TOKENS and GAME_TOKENS can't share a token")
  }

  Tokens { staff, game_servers }
}

// Only this module can make one. The name comes with the token, and is for the log.
pub type Caller { pub readonly name: Text, pub readonly role: Role }

pub fn Tokens.identify(self, socket: net.Conn, token: Str) -> auth_throttle.Outcome<Caller> {
  // A caller has a role only if their token was found among that role's.
  claim if result is :valid(caller) {
    any auth_throttle.verify_token_text(_, tried, among) returned :valid(_) {
      tried == token
        and identical(among, if caller.role is :staff { @staff } else { @game_servers })
    }
  }

  // Game servers come first, so that their many connections don't count as wrong tries.
  if auth_throttle.verify_token_text(socket, token, @game_servers) is :valid(name) {
    return :valid(Caller { name, role: :game_server })
  }

  match auth_throttle.verify_token_text(socket, token, @staff) {
    :valid(name) => :valid(Caller { name, role: :staff })
    :invalid => :invalid
    :try_later => :try_later
  }
}

pub fn Role.may_send(self, request: Request) -> Bool {
  match request {
    :post(_) | :recall(_) | :list(_) => self is :staff
    :record(_) | :withdraw(_) | :login(_) | :collect(_) | :confirm(_) => self is :game_server
  }
}
