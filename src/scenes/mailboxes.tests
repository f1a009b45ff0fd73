// What a login shows, and from when.
import server/scenarios { day, move_clock }
import ../main { game, staff, with_server }
import ./support/replies { empty_mailbox, error_code, is_claim, ok }
import ./support/requests { collect, confirm, list, login, recall, record }
import ./support/setups { far_future, gift, gift_listing, level_30, whole_gift, with_gift }

with scenarios

test "a client can follow `next` to the second page of mail, and of mailings" {
  with_gift(() => {
    for n in 10..60 { expect staff(gift("a{n}")) == ok }

    expect game(login("ann")).ends_with(`],"next":"a59"}`)
    expect game(login("ann", after: "a59")) == whole_gift
    expect staff(list()).ends_with(`],"next":"a59"}`)
    expect staff(list(after: "a59")) == gift_listing
  })
}

// ## A date that's still to come

test "a mailing whose date is still to come appears on that date" {
  with_server(() => {
    expect game(record([level_30("ann")])) == ok
    expect staff(gift(as_of: far_future)) == ok
    expect game(login("ann")) == empty_mailbox
    move_clock(day * 366 * 100)
    expect game(login("ann")) == whole_gift
  })
}

test "a game server can't tell that a mailing exists before its date" {
  probes: List<Text> = [
    login("ann"),
    login("ann", after: "gift"),
    collect("ann", "secret", free_slots: 0),
    collect("ann", "secret", free_slots: 9),
    collect("stranger", "secret", free_slots: 9),
    confirm("ann", `{"id":"secret"}`),
    gift("secret"),
    recall("secret"),
    list(),
  ]

  with_gift(() => {
    // The page is full, so a `next` would give the secret away too.
    for n in 10..59 { expect staff(gift("a{n}")) == ok }

    without_it = probes.map(probe => game(probe))
    expect staff(gift("secret", as_of: far_future)) == ok
    expect probes.map(probe => game(probe)) == without_it
  })
}

// Posts a gift that's due about `date_in` after Ann calls. Her login and her collection are sent
// together, to arrive at the same time. Returns both replies.
fn login_and_collect(date_in: Duration) -> (Text, Text) {
  call_time = Clock.now() + 1h
  expect staff(gift("prize", as_of: "{call_time + date_in}")) == ok
  move_clock(call_time - Clock.now())

  replies = game(login("ann", after: "gift") + "\n" + collect("ann", "prize"))
  [mailbox, reply] = replies.lines() else panic("each request gets one line")
  (mailbox, reply)
}

test "a gift whose date has microseconds can be collected as soon as it's listed" {
  with_gift(() => {
    (mailbox, reply) = login_and_collect(date_in: 500us)
    expect is_claim(reply) or mailbox == empty_mailbox
  })
}

test "a gift that's listed can be collected, however near its date is" {
  date_in = 100us * each(-50..=50)
  with_gift(() => {
    (mailbox, reply) = login_and_collect(date_in)
    is_listed = mailbox != empty_mailbox
    if is_listed { expect is_claim(reply) }

    // Both open at the date, give or take the simulated network's delay.
    if date_in <= -3ms { expect is_listed }
    if date_in >= 3ms { expect not is_listed and error_code(reply) == "no_such_mail" }
  })
}
