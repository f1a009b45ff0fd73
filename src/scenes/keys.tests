// The key that makes a `collect` safe to send again.
import tasks
import server/scenarios { set_disk_fault }
import ../main { game, game_token, reconnect, restart, send, sign_in }
import ./support/replies { error_code, is_claim, is_claim_of, mail, mailbox_with, ok }
import ./support/requests { collect, confirm, login, potions, with_member }
import ./support/setups { with_gift }

with scenarios

const after_one_claim = mailbox_with(mail("gift", `{"potion":15,"sword":1}`))

// Ann has claimed 10 potions with the key "k1", and confirmed that.
fn with_used_key(scenario: fn()) {
  with_gift(() => {
    first = game(collect("ann", "gift", key: "k1"))
    expect is_claim_of(first, "gift", potions(10))
    expect game(confirm("ann", first)) == ok
    scenario()
  })
}

test "a late copy of a `collect` claims nothing, whatever its mailing, even after a restart" {
  with_used_key(() => {
    restart()
    for mailing in ["gift", "nope"] {
      expect error_code(game(collect("ann", mailing, key: "k1"))) == "key_used"
    }

    expect game(login("ann")) == after_one_claim
  })
}

test "a key that was answered with a repeated claim is used too" {
  with_gift(() => {
    first = game(collect("ann", "gift", key: "k1"))
    expect game(collect("ann", "gift", key: "k2")) == first
    expect game(confirm("ann", first)) == ok

    restart()
    for key in ["k1", "k2"] {
      expect error_code(game(collect("ann", "gift", key: key))) == "key_used"
    }

    expect game(login("ann")) == after_one_claim
  })
}

test "a key is used for one player alone" {
  with_used_key(() => {
    expect is_claim_of(game(collect("bo", "gift", key: "k1")), "gift", potions(10))
  })
}

test "a refusal doesn't use its key" {
  with_used_key(() => {
    expect error_code(game(collect("ann", "gift", free_slots: 0, key: "k2"))) == "no_room"
    expect is_claim_of(game(collect("ann", "gift", key: "k2")), "gift", potions(10))
  })
}

test "an unconfirmed claim is returned even for a used key" {
  with_used_key(() => {
    second = game(collect("ann", "gift", key: "k2"))
    expect is_claim(second) and game(collect("ann", "gift", key: "k1")) == second
  })
}

test "a `collect` with no key claims the leftovers of those that had one" {
  with_used_key(() => {
    expect game(confirm("ann", game(collect("ann", "gift", key: "k2")))) == ok
    expect is_claim_of(game(collect("ann", "gift")), "gift", potions(5))
  })
}

test "a key that's null or empty is refused" {
  request = with_member(collect("ann", "gift"), "key", each("null", `""`))
  with_gift(() => { expect error_code(game(request)) == "bad_request" })
}

// ## Failures

// Returns the reply to Ann's request, having tried to confirm any claim that it holds.
fn collect_and_confirm(connection: Str, request: Str) -> Text {
  reply = send(connection, request)
  if is_claim(reply) { _ = send(connection, confirm("ann", reply)) }
  reply
}

test "whatever fails, copies of one request make one claim, however they race its confirmation" {
  request = collect("ann", "gift", key: "k1")
  with_gift(() => {
    for i in 0..2 { sign_in("game-{i}", game_token) }
    var replies = simulate(() => tasks.map_index(2, i => collect_and_confirm("game-{i}", request)))

    reconnect()
    replies.push(collect_and_confirm("game", request))
    expect Set.of(replies.filter(is_claim)).size == 1
    expect error_code(game(request)) == "key_used"
    expect game(login("ann")) == after_one_claim
  })
}

// The second key's request only repeats a claim, but it too has to wait for the disk.
test "whatever fails, a key that was answered with a repeated claim stays used" {
  request = collect("ann", "gift", key: "k2")
  with_gift(() => {
    made = game(collect("ann", "gift"))
    repeated = simulate(() => game(request))

    reconnect()
    expect game(confirm("ann", made)) == ok
    if is_claim(repeated) {
      expect repeated == made and error_code(game(request)) == "key_used"
    }
  })
}

test "a claim that can't be saved doesn't use its key" {
  request = collect("ann", "gift", key: "k1")
  with_gift(() => {
    set_disk_fault(:full)
    expect error_code(game(request)) == "unavailable"

    set_disk_fault(:ok)
    expect is_claim(game(request))
  })
}
