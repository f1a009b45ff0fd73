fn level(player: PlayerId, value: Int, seconds: u32) -> Report {
  Report { player, stat: "level", value, at: Moment.from_seconds(seconds) }
}

test "a history has each of that player's facts once, and nobody else's" {
  var state = State {}
  for report in [
    level("ann", 2, 20),
    level("anna", 9, 5),
    level("ann", 1, 10),
    level("ann", 2, 20),
  ] {
    state.record_all([report])
  }

  expect state.history_of("ann").map(fact => (fact.value, fact.at.seconds())) == [(1, 10), (2, 20)]
  expect state.history_of("an").is_empty()
}

test "a full history takes repeats, but no new facts" {
  var state = State {}
  for value in 0..3 { state.record_all([level("ann", value, 0)], max_facts: 3) }

  expect state.record_all([level("ann", 3, 0)], max_facts: 3) fails Refusal.history_full(["ann"])
  state.record_all([level("ann", 2, 0)], max_facts: 3)
  state.record_all([level("bo", 3, 0)], max_facts: 3)
}

test "a withdrawal removes each stored fact that it lists, and none that only resembles one" {
  var state = State {}
  wrong = level("ann", 800, 20)
  others = [
    level("anna", 800, 20),
    level("ann", 8, 20),
    level("ann", 800, 21),
    Report { ..wrong, stat: "rank" },
  ]
  state.record_all([wrong])
  expect state.withdraw_all(others) == 0

  state.record_all(others)
  expect state.withdraw_all([wrong, wrong]) == 1
  expect state.withdraw_all([wrong]) == 0
  expect state.withdraw_all(others) == 4
}

test "a withdrawal makes room in a full history" {
  var state = State {}
  for value in 0..3 { state.record_all([level("ann", value, 0)], max_facts: 3) }

  expect state.withdraw_all([level("ann", 0, 0)]) == 1
  state.record_all([level("ann", 3, 0)], max_facts: 3)
  expect state.record_all([level("ann", 0, 0)], max_facts: 3) fails Refusal.history_full(["ann"])
}

test "a stat is recorded with its first stored fact, and stays so if that's withdrawn" {
  var state = State {}
  ban = Report { ..level("ann", 1, 0), stat: "banned" }
  expect state.record_all([level("ann", 1, 0), ban], max_facts: 1) fails Refusal.history_full(_)
  expect state.withdraw_all([ban]) == 0
  expect state.stats.all().keys().is_empty()

  state.record_all([level("ann", 1, 0), ban, level("bo", 1, 0)])
  expect state.withdraw_all([ban]) == 1
  expect state.stats.all().keys() == ["banned", "level"]
}

test "a survey finds the stat of every fact that an older build stored" {
  count = each(0, 1, survey_size, survey_size + 1)
  var state = State {}
  for n in 0..count {
    state.facts.insert(("p{n % 7}", "s{n}", Moment.epoch(), 0), Reported {})
  }

  while not state.is_surveyed() { state.survey_more() }
  expect state.stats.all().keys() == List.filled_by(count, n => "s{n}").sorted()
}

fn for_everyone(id: MailingId) -> Mailing {
  items: Items = Map.of_pairs([("potion", 25), ("sword", 1)])
  Mailing { id, subject: "Sorry", items, as_of: Moment.epoch(), conditions: [] }
}

fn excluding(id: MailingId, stat: Stat) -> Mailing {
  Mailing { ..for_everyone(id), conditions: [mailings.Condition { stat, exclude: true }] }
}

test "a mailbox comes in pages, and the last has no next" {
  var state = State {}
  state.record_all([level("ann", 1, 0)])
  for n in 100..200 { state.post(for_everyone("m{n}")) }

  first = state.mailbox("ann", none, Moment.epoch())
  second = state.mailbox("ann", first.next, Moment.epoch())
  expect first.next == "m149" and second.next is none
  expect (first.mail + second.mail).map(mail => mail.id) == List.filled_by(100, i => "m{100 + i}")
}

test "the list of mailings comes in pages too" {
  var state = State {}
  for n in 100..200 { state.post(for_everyone("m{n}")) }

  first = state.listing(none)
  second = state.listing(first.next)
  expect first.next == "m149" and second.next is none
  expect (first.mailings + second.mailings).map(listed => listed.mailing.id)
    == List.filled_by(100, i => "m{100 + i}")
}

test "a recall makes room for another mailing" {
  var state = State {}
  for n in 0..1_000 { state.post(for_everyone("m{n}")) }

  expect state.post(for_everyone("more")) fails Refusal.too_many_open
  expect state.post(excluding("more", "baned")) fails Refusal.unknown_stat(["baned"])
  state.post(for_everyone("m0"))
  state.recall("m0")
  state.post(for_everyone("more"))
}
