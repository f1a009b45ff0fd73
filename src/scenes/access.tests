// Signing in, and what each role may send.
import server/scenarios { write_bytes }
import ../main { game, game_token, staff, staff_token, with_server }
import ./support/replies { error_code, ok }
import ./support/requests {
  collect, confirm, correct, fact, hello, list, login, recall, record, withdraw,
}
import ./support/setups { gift, level_30, rival_gift, whole_gift, with_gift }

with scenarios

test "a connection that doesn't begin with a valid token is closed, and runs nothing" {
  first_line =
    each(gift(), hello(""), hello("sam"), hello("{staff_token}0"), hello(game_token[..20]))
  with_server(() => {
    reply = write_bytes("stranger", "{first_line}\n{gift()}\n", 1s)

    // The reply is the same for every guess, so it says nothing about the real tokens.
    expect reply.bytes().utf8_lossy().trim_end()
      == `{"reply":"error","code":"unauthorized","message":"begin with a valid token"}`
    expect reply.is_closed()
    expect staff(rival_gift) == ok
  })
}

test "a game server can't post, recall or list" {
  with_server(() => {
    for request in [gift(), recall("gift"), list()] {
      expect error_code(game(request)) == "forbidden"
    }

    expect staff(rival_gift) == ok
  })
}

test "staff can't record, withdraw or correct facts, log in, collect or confirm" {
  with_gift(() => {
    made = game(collect("ann", "gift"))
    for request in [
      record([fact("ann", "level", 31)]),
      withdraw([level_30("bo")]),
      correct([], [level_30("cy")]),
      login("ann"),
      collect("bo", "gift"),
      confirm("ann", made),
    ] {
      expect error_code(staff(request)) == "forbidden"
    }

    expect game(login("bo")) == whole_gift
  })
}
