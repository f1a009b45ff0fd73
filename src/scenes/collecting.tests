// Claiming a gift in parts, and confirming each claim.
import json
import tasks
import server/scenarios { set_disk_fault }
import ../main { game, game_token, lose_power, reconnect, send, sign_in, staff }
import ./support/replies {
  empty_mailbox, error_code, is_claim, is_claim_of, mail, mailbox_with, ok, shows_unconfirmed,
}
import ./support/requests { collect, confirm, date, fact, login, potions, record }
import ./support/setups { far_future, gift, whole_gift, with_gift }

with scenarios

test "a gift is claimed in parts, and the leftovers stay in the mailbox" {
  leftovers = `{"potion":5,"sword":1}`
  with_gift(() => {
    expect error_code(game(collect("ann", "gift", free_slots: 0))) == "no_room"
    first = game(collect("ann", "gift", free_slots: 2))
    expect is_claim_of(first, "gift", potions(20))
    expect game(confirm("ann", first)) == ok
    expect game(login("ann")) == mailbox_with(mail("gift", leftovers))

    second = game(collect("ann", "gift", free_slots: 9))
    expect is_claim_of(second, "gift", leftovers)
    expect game(confirm("ann", second)) == ok
    expect game(login("ann")) == empty_mailbox
    expect error_code(game(collect("ann", "gift", free_slots: 9))) == "nothing_left"

    expect staff(gift()) == ok
    expect game(login("ann")) == empty_mailbox
    expect game(login("bo")) == whole_gift
  })
}

test "an unconfirmed claim is repeated, whatever is asked for, even after a power failure" {
  with_gift(() => {
    first = game(collect("ann", "gift"))
    lose_power()
    for (mailing, free_slots) in [("gift", 0), ("gift", 9), ("other", 1)] {
      expect game(collect("ann", mailing, free_slots)) == first
    }

    expect shows_unconfirmed(game(login("ann")), first)
  })
}

test "a confirmation can be repeated, and never confirms another claim" {
  with_gift(() => {
    first = game(collect("ann", "gift"))
    expect error_code(game(confirm("bo", first))) == "no_such_claim"
    expect error_code(game(confirm("ann", `{"id":"guess"}`))) == "no_such_claim"
    expect game(confirm("ann", first)) == ok

    second = game(collect("ann", "gift"))
    expect second != first
    expect game(confirm("ann", first)) == ok
    expect game(collect("ann", "gift")) == second
  })
}

test "a player can't claim a gift that isn't in their mailbox" {
  with_gift(() => {
    expect game(record([fact("cy", "level", 29, date)])) == ok
    expect error_code(game(collect("cy", "gift", free_slots: 9))) == "no_such_mail"

    expect staff(gift("later", as_of: far_future)) == ok
    for id in ["later", "other"] {
      expect error_code(game(collect("ann", id, free_slots: 9))) == "no_such_mail"
    }
  })
}

// ## Races

// Each of these game servers says that Ann has a different number of free slots.
fn collect_at_once(servers: Size) -> List<Text> {
  tasks.map_index(servers, i => send("game-{i}", collect("ann", "gift", free_slots: i + 1)))
}

test "game servers that collect for one player at once all get the same claim" {
  with_gift(() => {
    for i in 0..3 { sign_in("game-{i}", game_token) }
    replies = simulate(only: [], () => collect_at_once(3))
    expect is_claim(replies[0])
    expect replies.all(reply => reply == replies[0])
  })
}

// Collects for Ann, one slot at a time, and returns the claims that this connection was sent.
fn collect_everything(connection: Str) -> List<Text> {
  var claims = List<Text>()
  for _ in 0..5 {
    reply = send(connection, collect("ann", "gift"))
    if error_code(reply) == "nothing_left" { break }
    expect send(connection, confirm("ann", reply)) == ok
    claims.push(reply)
  }

  claims
}

test "game servers that race to collect and confirm share out the gift exactly once" {
  with_gift(() => {
    for i in 0..3 { sign_in("game-{i}", game_token) }
    seen = simulate(only: [], () => tasks.map_index(3, i => collect_everything("game-{i}")))

    claims = Set.of(seen.flat_map(replies => replies)).keys()
    expect claims.map(reply => json.parse(reply).at("items").tree().json()).sorted()
      == [potions(10), potions(10), potions(5), `{"sword":1}`]
    expect game(login("ann")) == empty_mailbox
  })
}

// ## Failures

// Does what a game server does for Ann, who has one free slot. Returns true if it confirmed a
// claim.
fn grant_some(edit potions_by_claim: Map<Text, Int>) -> Bool {
  reply = game(collect("ann", "gift"))
  if not is_claim(reply) { return false }
  made = json.parse(reply)
  count = made.at("items").at("potion").opt_int() else 0
  expect potions_by_claim.get_or_insert(made.at("id").text(), count) == count
  game(confirm("ann", reply)) == ok
}

test "whatever fails, a game server that retries grants the whole gift exactly once" {
  with_gift(() => {
    var granted = Map<Text, Int>()  // The game's own record, by claim id.
    was_confirmed = simulate(() => grant_some(edit granted))

    // If a confirmation was acknowledged, the claim can't come back.
    reconnect()
    if was_confirmed { expect not game(login("ann")).contains("unconfirmed") }
    while grant_some(edit granted) {}

    lose_power()
    expect granted.values() == [10, 10, 5, 0]
    expect game(login("ann")) == empty_mailbox
  })
}

test "whatever fails, a claim that either of two game servers has seen is the one that's kept" {
  with_gift(() => {
    for i in 0..2 { sign_in("game-{i}", game_token) }
    replies = simulate(() => collect_at_once(2))

    reconnect()
    kept = game(collect("ann", "gift", free_slots: 9))
    expect is_claim(kept)
    expect replies.filter(is_claim).all(reply => reply == kept)
  })
}

test "a claim that can't be saved is never shown, and can be made again later" {
  with_gift(() => {
    set_disk_fault(:full)
    expect error_code(game(collect("ann", "gift"))) == "unavailable"
    expect game(login("ann")) == whole_gift

    set_disk_fault(:ok)
    expect is_claim_of(game(collect("ann", "gift", free_slots: 2)), "gift", potions(20))
  })
}
