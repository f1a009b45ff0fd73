fn level(player: PlayerId, value: Int, seconds: u32) -> Report {
  Report { player, stat: "level", value, at: Moment.from_seconds(seconds) }
}

test "a history has each of that player's facts once, and nobody else's" {
  var state = State {}
  for report in [
    level("ann", 2, 20),
    level("anna", 9, 5),
    level("ann", 1, 10),
    level("ann", 2, 20),
  ] {
    state.record(report)
  }

  expect state.history_of("ann").map(fact => (fact.value, fact.at.seconds())) == [(1, 10), (2, 20)]
  expect state.history_of("an").is_empty()
}

test "a full history takes repeats, but no new facts" {
  var state = State {}
  for value in 0..3 { state.record(level("ann", value, 0), max_facts: 3) }

  expect state.record(level("ann", 3, 0), max_facts: 3) fails Refusal.history_full
  state.record(level("ann", 2, 0), max_facts: 3)
  state.record(level("bo", 3, 0), max_facts: 3)
}

fn for_everyone(id: MailingId) -> Mailing {
  items: Items = Map.of_pairs([("potion", 25), ("sword", 1)])
  Mailing { id, subject: "Sorry", items, as_of: Moment.epoch(), conditions: [] }
}

test "a mailbox comes in pages, and the last has no next" {
  var state = State {}
  state.record(level("ann", 1, 0))
  for n in 100..200 { state.post(for_everyone("m{n}")) }

  first = state.mailbox("ann", none, Moment.epoch())
  second = state.mailbox("ann", first.next, Moment.epoch())
  expect first.next == "m149" and second.next is none
  expect (first.mail + second.mail).map(mail => mail.id) == List.filled_by(100, i => "m{100 + i}")
}

test "the list of mailings comes in pages too" {
  var state = State {}
  for n in 100..200 { state.post(for_everyone("m{n}")) }

  first = state.listing(none)
  second = state.listing(first.next)
  expect first.next == "m149" and second.next is none
  expect (first.mailings + second.mailings).map(listed => listed.mailing.id)
    == List.filled_by(100, i => "m{100 + i}")
}

test "a recall makes room for another mailing" {
  var state = State {}
  for n in 0..1_000 { state.post(for_everyone("m{n}")) }

  expect state.post(for_everyone("more")) fails Refusal.too_many_open
  state.post(for_everyone("m0"))
  state.recall("m0")
  state.post(for_everyone("more"))
}
