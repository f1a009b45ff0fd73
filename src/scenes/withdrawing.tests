// Taking back a fact that was reported by mistake.
import tasks
import server/scenarios
import ../main {
  game, game_token, lose_power, mail_ids, reconnect, restart, send, sign_in, staff, with_server,
}
import ./support/checks { expect_whole_gift_or_none, wait_for_earlier_writes }
import ./support/replies { empty_mailbox, error_code, is_claim_of, is_withdrawn, ok, withdrawn }
import ./support/requests { collect, confirm, fact, login, noon, post, potions, record, withdraw }
import ./support/setups { ban, clean, level_30, record_one_by_one, whole_gift, with_gift }

with scenarios

const anns_8 = fact("ann", "level", 8, noon("05-01"))
const anns_800 = fact("ann", "level", 800)
const bos_800 = fact("bo", "level", 800)

// Ann is at level 8, but she and Bo are reported at 800. That wins them "vet", and costs her "new".
fn with_wrong_levels(scenario: fn()) {
  with_server(() => {
    expect game(record([anns_8])) == ok
    expect game(record([anns_800, bos_800])) == ok
    expect staff(post("vet", [`{"stat":"level","at_least":60}`])) == ok
    expect staff(post("new", [`{"stat":"level","measure":"latest","at_most":9}`])) == ok
    expect mail_ids("ann") == ["vet"]
    scenario()
  })
}

// ## Mail is as if the fact had never been reported

test "a withdrawal takes away the gift that the fact won, and gives back the one that it cost" {
  with_wrong_levels(() => {
    expect game(withdraw([anns_800])) == `{"reply":"withdrawn","count":1}`
    expect mail_ids("ann") == ["new"]
    expect error_code(game(collect("ann", "vet"))) == "no_such_mail"
    expect mail_ids("bo") == ["vet"]
  })
}

test "a withdrawn fact leaves a total, even after a restart" {
  wrong = fact("ann", "points", 50_000, noon("05-10"))
  exact = `{"stat":"points","measure":"total","at_least":110,"at_most":110}`
  with_server(() => {
    record_one_by_one([fact("ann", "points", 50, noon("05-10")), wrong, fact("ann", "points", 60)])
    expect staff(post("exact", [exact])) == ok
    expect game(login("ann")) == empty_mailbox

    expect game(withdraw([wrong])) == withdrawn(1)
    restart()
    expect mail_ids("ann") == ["exact"]
  })
}

test "a withdrawn ban excludes nobody" {
  with_wrong_levels(() => {
    expect game(record([ban("bo")])) == ok
    expect staff(clean) == ok
    expect mail_ids("bo") == ["vet"]
    expect game(withdraw([ban("bo")])) == withdrawn(1)
    expect mail_ids("bo") == ["clean", "vet"]
  })
}

test "a player whose last fact is withdrawn has no mail, until it's recorded again" {
  with_wrong_levels(() => {
    expect game(record([ban("zed")])) == ok
    expect staff(clean) == ok
    expect game(withdraw([bos_800])) == withdrawn(1)
    expect game(login("bo")) == empty_mailbox
    expect game(record([bos_800])) == ok
    expect mail_ids("bo") == ["clean", "vet"]
  })
}

// ## Which facts match

test "a repeated or empty withdrawal counts nothing" {
  with_wrong_levels(() => {
    for count in [1, 0] { expect game(withdraw([anns_800])) == withdrawn(count) }
    expect game(withdraw([])) == withdrawn(0)
  })
}

test "a withdrawal passes over a fact that differs in its value, time, stat or player" {
  near_misses: List<Text> = [
    fact("bo", "level", 801),
    fact("bo", "level", 800, "2020-05-20T12:00:01Z"),
    fact("bo", "rank", 800),
    fact("zed", "level", 800),
  ]

  with_wrong_levels(() => {
    expect game(withdraw(near_misses)) == withdrawn(0)
    expect mail_ids("bo") == ["vet"]
  })
}

test "a withdrawal matches a time in any zone, and counts only what it removes, once" {
  wrong = fact("ann", "level", 800, "2020-05-20T14:00:00+02:00")
  with_wrong_levels(() => {
    expect game(withdraw([wrong, wrong, fact("ann", "level", 7)])) == withdrawn(1)
    expect mail_ids("ann") == ["new"]
  })
}

test "a withdrawal matches a time to the microsecond, as a repeat does" {
  with_wrong_levels(() => {
    for (at, count) in [("2020-05-20T12:00:00.000001Z", 0), ("2020-05-20T12:00:00.0000009Z", 1)] {
      expect game(withdraw([fact("ann", "level", 800, at)])) == withdrawn(count)
    }
  })
}

test "a malformed withdrawal is refused, and removes nothing" {
  request = each(
    withdraw([anns_800, anns_800.replace(`"value":800,`, "")]),
    withdraw(List.filled(1_001, anns_800)),
    `{"op":"withdraw","facts":null}`,
  )
  with_wrong_levels(() => {
    expect error_code(game(request)) == "bad_request"
    reconnect()
    expect mail_ids("ann") == ["vet"]
  })
}

// ## Claims stand

test "a withdrawal leaves a claim and the rest of its gift, even if the player has no fact left" {
  is_confirmed_first = each(false, true)
  collect_the_rest = collect("bo", "vet", free_slots: 9)
  with_wrong_levels(() => {
    first = game(collect("bo", "vet"))
    if is_confirmed_first { expect game(confirm("bo", first)) == ok }
    expect game(withdraw([bos_800])) == withdrawn(1)

    lose_power()
    expect mail_ids("bo") == ["vet"] and game(login("bo")).ends_with(`"items":{"potion":15}}]}`)
    if not is_confirmed_first { expect game(collect_the_rest) == first }
    expect game(confirm("bo", first)) == ok
    second = game(collect_the_rest)
    expect is_claim_of(second, "vet", potions(15))
    expect game(confirm("bo", second)) == ok

    // Winning the gift again doesn't grant it again.
    expect error_code(game(collect_the_rest)) == "nothing_left"
    expect game(record([bos_800])) == ok
    expect error_code(game(collect_the_rest)) == "nothing_left"
  })
}

// ## Races and failures

test "a claim that races a withdrawal gets the whole gift or none of it" {
  with_wrong_levels(() => {
    sign_in("other-game", game_token)
    (reply, removed) = simulate(only: [], () => {
      tasks.all(() => send("other-game", collect("bo", "vet")), () => game(withdraw([bos_800])))
    })

    expect removed == withdrawn(1)
    expect_whole_gift_or_none("bo", reply)
  })
}

// These are the facts that won Ann and Bo the gift.
const withdraw_both = withdraw([level_30("ann"), level_30("bo")])

test "whatever fails, a withdrawal is saved whole or not at all, and kept once it's acknowledged" {
  with_gift(() => {
    reply = simulate(() => game(withdraw_both))

    reconnect()
    if reply != withdrawn(2) { wait_for_earlier_writes() }

    mailboxes = (game(login("ann")), game(login("bo")))
    is_saved = mailboxes == (empty_mailbox, empty_mailbox)
    expect is_saved or (reply != withdrawn(2) and mailboxes == (whole_gift, whole_gift))
    expect game(withdraw_both) == withdrawn(if is_saved { 0 } else { 2 })
  })
}

// A count of 0 tells its sender that the facts are gone, so it too has to wait for the disk.
test "whatever fails, of two game servers that withdraw the same facts, only one counts them" {
  with_gift(() => {
    for i in 0..2 { sign_in("game-{i}", game_token) }
    replies = simulate(() => tasks.map_index(2, i => send("game-{i}", withdraw_both)))

    reconnect()
    answers = replies.filter(is_withdrawn).sorted()
    if answers.size == 2 { expect answers == [withdrawn(0), withdrawn(2)] }
    for answer in answers {
      expect answer == withdrawn(0) or answer == withdrawn(2)
      expect (game(login("ann")), game(login("bo"))) == (empty_mailbox, empty_mailbox)
    }
  })
}
