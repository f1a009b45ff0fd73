// Facts that are reported late, and batches that meet a failure.
import tasks
import server/scenarios
import ../main { game, game_token, lose_power, reconnect, send, sign_in, staff, with_server }
import ./support/checks { expect_whole_gift_or_none, wait_for_earlier_writes }
import ./support/replies { empty_mailbox, error_code, is_claim_of, ok }
import ./support/requests { collect, confirm, fact, login, post, potions, recall, record }
import ./support/setups {
  ban, gift, level_30, record_one_by_one, who_sees, whole_gift, with_gift, with_players,
}

with scenarios

// ## Late facts

const unbanned = post("unbanned", [`{"stat":"banned","exclude":true}`])

test "a fact that's reported late counts, even if the player has logged in meanwhile" {
  with_server(() => {
    expect staff(gift()) == ok
    expect game(login("ann")) == empty_mailbox
    expect game(record([fact("ann", "level", 30)])) == ok
    expect game(login("ann")) == whole_gift
  })
}

test "from the first claim on, only a recall takes the rest of a gift away" {
  is_confirmed_first = each(false, true)
  with_players(() => {
    expect staff(unbanned) == ok
    first = game(collect("bo", "unbanned"))
    if is_confirmed_first { expect game(confirm("bo", first)) == ok }
    record_one_by_one([ban("ann"), ban("bo")])

    lose_power()
    expect who_sees("unbanned") == ["bo", "cy", "dee"]
    expect game(confirm("bo", first)) == ok
    second = game(collect("bo", "unbanned"))
    expect second != first and is_claim_of(second, "unbanned", potions(10))
    expect game(confirm("bo", second)) == ok

    expect staff(recall("unbanned")) == ok
    expect game(login("bo")) == empty_mailbox
    expect error_code(game(collect("bo", "unbanned"))) == "no_such_mail"
  })
}

test "a claim that races a late ban gets the whole gift or none of it" {
  with_players(() => {
    expect staff(unbanned) == ok
    sign_in("other-game", game_token)
    (reply, banned) = simulate(only: [], () => {
      tasks.all(
        () => game(collect("bo", "unbanned")),
        () => send("other-game", record([ban("bo")])),
      )
    })

    expect banned == ok
    expect_whole_gift_or_none("bo", reply)
  })
}

// ## Failures

const batch_of_two = record([level_30("cy"), level_30("di")])

fn expect_whole_batch_or_none(recorded: Str) {
  reconnect()
  if recorded != ok { wait_for_earlier_writes() }

  mailboxes = (game(login("cy")), game(login("di")))
  expect mailboxes == (whole_gift, whole_gift)
    or (recorded != ok and mailboxes == (empty_mailbox, empty_mailbox))
}

test "whatever fails, a batch of facts is saved whole or not at all" {
  with_gift(() => expect_whole_batch_or_none(simulate(() => game(batch_of_two))))
}

test "a batch is whole if its connection is reset during a slow flush" {
  faults = "random_fault(step, 1), random_fault(step, 2), random_fault(step, 5), "
    + "order(3541121824), dice(616845)"
  with_gift(() => expect_whole_batch_or_none(simulate(replay: faults, () => game(batch_of_two))))
}
