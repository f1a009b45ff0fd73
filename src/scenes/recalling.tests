// Taking back what hasn't been claimed.
import tasks
import server/scenarios
import ../main { game, lose_power, reconnect, send, sign_in, staff, staff_token, with_server }
import ./support/replies { empty_mailbox, error_code, is_claim_of, mail, mailbox_with, ok }
import ./support/requests { collect, confirm, list, login, potions, recall, record }
import ./support/setups { gift, gift_items, gift_listing, level_30, with_gift }

with scenarios

test "a recall takes back what's unclaimed, and leaves a claim that was already made" {
  with_gift(() => {
    made = game(collect("ann", "gift"))
    for _ in 0..2 { expect staff(recall("gift")) == ok }
    expect error_code(staff(gift())) == "recalled"

    lose_power()
    expect game(login("bo")) == empty_mailbox
    expect error_code(game(collect("bo", "gift", free_slots: 9))) == "no_such_mail"

    expect game(collect("ann", "gift", free_slots: 9)) == made
    expect game(confirm("ann", made)) == ok
    expect game(login("ann")) == empty_mailbox
    expect error_code(game(collect("ann", "gift", free_slots: 9))) == "no_such_mail"
  })
}

test "staff can list the mailings, and see which are recalled" {
  with_server(() => {
    expect error_code(staff(recall("gift"))) == "no_such_mailing"
    expect staff(gift()) == ok
    expect staff(list()) == gift_listing
    expect staff(recall("gift")) == ok
    expect staff(list()) == gift_listing.replace("open", "recalled")
  })
}

// ## Races and failures

test "a claim that races a recall is either refused or kept" {
  with_gift(() => {
    (reply, recalled) = simulate(only: [], () => {
      tasks.all(() => game(collect("ann", "gift")), () => staff(recall("gift")))
    })

    expect recalled == ok
    expect error_code(reply) == "no_such_mail" or is_claim_of(reply, "gift", potions(10))
    expect game(collect("ann", "gift", free_slots: 9)) == reply
  })
}

test "whatever fails, a recall or a fact that was acknowledged is kept" {
  with_gift(() => {
    expect staff(gift("other")) == ok
    (recorded, recalled) = simulate(() => (game(record([level_30("cy")])), staff(recall("gift"))))

    reconnect()
    if recorded == ok { expect game(login("cy")).contains(`"id":"other"`) }
    if recalled == ok {
      expect game(login("ann")) == mailbox_with(mail("other", gift_items))
    }
  })
}

test "whatever fails, a repost that races a recall is told of it only once it's saved" {
  with_gift(() => {
    sign_in("other-staff", staff_token)
    (_, reposted) = simulate(() => {
      tasks.all(() => staff(recall("gift")), () => send("other-staff", gift()))
    })

    reconnect()
    if error_code(reposted) == "recalled" { expect game(login("ann")) == empty_mailbox }
  })
}
