fn level(player: PlayerId, value: Int, seconds: u32) -> Report {
  Report { player, stat: "level", value, at: Moment.from_seconds(seconds) }
}

test "a history has each of that player's facts once, and nobody else's" {
  var state = State {}
  for report in [
    level("ann", 2, 20),
    level("anna", 9, 5),
    level("ann", 1, 10),
    level("ann", 2, 20),
  ] {
    state.record_all([report])
  }

  expect state.history_of("ann").map(fact => (fact.value, fact.at.seconds())) == [(1, 10), (2, 20)]
  expect state.history_of("an").is_empty()
}

test "a full history takes repeats, but no new facts" {
  var state = State {}
  for value in 0..3 { state.record_all([level("ann", value, 0)], max_facts: 3) }

  expect state.record_all([level("ann", 3, 0)], max_facts: 3) fails Refusal.history_full(["ann"])
  state.record_all([level("ann", 2, 0)], max_facts: 3)
  state.record_all([level("bo", 3, 0)], max_facts: 3)
}

test "a withdrawal removes each stored fact that it lists, and none that only resembles one" {
  var state = State {}
  wrong = level("ann", 800, 20)
  others = [
    level("anna", 800, 20),
    level("ann", 8, 20),
    level("ann", 800, 21),
    Report { ..wrong, stat: "rank" },
  ]
  state.record_all([wrong])
  expect state.withdraw_all(others) == 0

  state.record_all(others)
  expect state.withdraw_all([wrong, wrong]) == 1
  expect state.withdraw_all([wrong]) == 0
  expect state.withdraw_all(others) == 4
}

test "a withdrawal makes room in a full history" {
  var state = State {}
  for value in 0..3 { state.record_all([level("ann", value, 0)], max_facts: 3) }

  expect state.withdraw_all([level("ann", 0, 0)]) == 1
  state.record_all([level("ann", 3, 0)], max_facts: 3)
  expect state.record_all([level("ann", 0, 0)], max_facts: 3) fails Refusal.history_full(["ann"])
}

test "a stat is recorded with its first stored fact, and stays so if that's withdrawn" {
  var state = State {}
  ban = Report { ..level("ann", 1, 0), stat: "banned" }
  expect state.record_all([level("ann", 1, 0), ban], max_facts: 1) fails Refusal.history_full(_)
  expect state.withdraw_all([ban]) == 0
  expect state.stats.all().keys().is_empty()

  state.record_all([level("ann", 1, 0), ban, level("bo", 1, 0)])
  expect state.withdraw_all([ban]) == 1
  expect state.stats.all().keys() == ["banned", "level"]
}

test "a survey finds the stat of every fact that an older build stored" {
  count = each(0, 1, survey_size, survey_size + 1)
  var state = State {}
  for n in 0..count {
    state.facts.insert(("p{n % 7}", "s{n}", Moment.epoch(), 0), Reported {})
  }

  while not state.is_surveyed() { state.survey_more() }
  expect state.stats.all().keys() == List.filled_by(count, n => "s{n}").sorted()
}

fn for_everyone(id: MailingId) -> Mailing {
  items: Items = Map.of_pairs([("potion", 25), ("sword", 1)])
  Mailing { id, subject: "Sorry", items, as_of: Moment.epoch(), conditions: [] }
}

fn excluding(id: MailingId, stat: Stat) -> Mailing {
  Mailing { ..for_everyone(id), conditions: [mailings.Condition { stat, exclude: true }] }
}

test "a mailbox comes in pages, and the last has no next" {
  var state = State {}
  state.record_all([level("ann", 1, 0)])
  for n in 100..200 { state.post(for_everyone("m{n}")) }

  first = state.mailbox("ann", none, Moment.epoch())
  second = state.mailbox("ann", first.next, Moment.epoch())
  expect first.next == "m149" and second.next is none
  expect (first.mail + second.mail).map(mail => mail.id) == List.filled_by(100, i => "m{100 + i}")
}

test "the list of mailings comes in pages too" {
  var state = State {}
  for n in 100..200 { state.post(for_everyone("m{n}")) }

  first = state.listing(none)
  second = state.listing(first.next)
  expect first.next == "m149" and second.next is none
  expect (first.mailings + second.mailings).map(listed => listed.mailing.id)
    == List.filled_by(100, i => "m{100 + i}")
}

test "a recall makes room for another mailing" {
  var state = State {}
  for n in 0..1_000 { state.post(for_everyone("m{n}")) }

  expect state.post(for_everyone("more")) fails Refusal.too_many_open
  expect state.post(excluding("more", "baned")) fails Refusal.unknown_stat(["baned"])
  state.post(for_everyone("m0"))
  state.recall("m0")
  state.post(for_everyone("more"))
}

// ## Safeguards

fn potions(count: items.Count) -> Items { Map.of_pairs([("potion", count)]) }

// Returns whether the rules allow an edit. Before it, "gift" and "other" are open, "old" is
// recalled, Ann has an unconfirmed claim on 10 of the gift's 25 potions, and Bo has a confirmed
// one. "red" and "blue" are in the group "color", and Di has a confirmed claim on 10 from "red",
// made with the key "k1". Ed has had a fact withdrawn.
fn is_allowed(make_edit: fn(edit State) fails Refusal) -> Bool {
  var before = State {}
  for id in ["gift", "other", "old"] { before.post(for_everyone(id)) }
  before.recall("old")
  stacks: Map<names.ItemId, inventory.Stacking> =
    Map.of_pairs([("potion", inventory.Stacking { stack_size: 10 })])
  for player in ["ann", "bo"] {
    before.record_all([level(player, 1, 0)])
    _ = before.collect(player, "gift", Inventory { free_slots: 1, stacks }, Moment.epoch(), "first")
  }

  before.confirm("bo", "first")

  for id in ["red", "blue"] { before.post(Mailing { ..for_everyone(id), group: "color" }) }
  before.record_all([level("di", 1, 0)])
  _ = before.collect(
    "di",
    "red",
    Inventory { free_slots: 1, stacks },
    Moment.epoch(),
    "first",
    "k1",
  )
  before.confirm("di", "first")

  before.record_all([level("ed", 1, 0)])
  _ = before.withdraw_all([level("ed", 1, 0)])

  var after = copy before, tx = saved_state.fake_tx("", Moment.epoch())
  make_edit(edit after)
  saved_state.run_rules(before, after, edit tx)
  tx.broken_rule is none
}

fn State.force_claim(
  edit self,
  player: PlayerId,
  mailing: MailingId,
  count: items.Count,
  total: items.Count,
  id: ClaimId = "second",
) {
  @unconfirmed.put(player, Claim { id, mailing, items: potions(count) })
  @claimed.put((player, mailing), Claimed { items: potions(total) })
}

test "no change can claim more than an open mailing granted" {
  expect is_allowed(state => state.force_claim("bo", "gift", count: 15, total: 25))
  expect not is_allowed(state => state.force_claim("bo", "gift", count: 16, total: 26))
  expect not is_allowed(state => state.force_claim("bo", "gift", count: 16, total: 25))
  expect not is_allowed(state => state.force_claim("bo", "old", count: 1, total: 1))
  expect not is_allowed(state => state.claimed.put(("bo", "gift"), Claimed { items: potions(9) }))
  expect not is_allowed(state => state.claimed.remove(("bo", "gift")))
}

test "no change can replace or drop a claim" {
  expect is_allowed(state => state.confirm("ann", "first"))
  expect not is_allowed(state => state.force_claim("ann", "gift", count: 1, total: 11))
  expect not is_allowed(state => state.unconfirmed.remove("ann"))
  expect not is_allowed(state => state.confirmed.remove(("bo", "first")))
}

test "no change can take items from a mailbox without a claim that holds them" {
  for player in ["ann", "bo"] {
    expect not is_allowed(state => state.claimed.put((player, "gift"), Claimed {
      items: potions(20),
    }))
  }

  expect not is_allowed(state => {
    state.force_claim("bo", "gift", count: 1, total: 11)
    state.claimed.put(("bo", "gift"), Claimed {
      items: Map.of_pairs([("potion", 11), ("sword", 1)]),
    })
  })

  expect not is_allowed(state => {
    state.force_claim("cy", "gift", count: 1, total: 1)
    state.claimed.put(("cy", "other"), Claimed { items: potions(1) })
  })
}

test "no change can hold up a player's gifts with an empty claim" {
  expect not is_allowed(state => {
    state.unconfirmed.put("bo", Claim { id: "second", mailing: "gift", items: Map() })
  })
}

test "no change can confirm a claim that wasn't made, or that's left standing" {
  first = Claim { id: "first", mailing: "gift", items: potions(10) }
  expect not is_allowed(state => state.confirmed.put(("cy", "first"), first))
  expect not is_allowed(state => state.confirmed.put(("ann", "first"), first))
  expect not is_allowed(state => {
    state.confirm("ann", "first")
    state.confirmed.put(("ann", "second"), first)
  })
}

test "no change can store a mailing under another's id" {
  posted = Posted { status: :open, mailing: for_everyone("new") }
  expect is_allowed(state => state.mailings.put("new", posted))
  expect not is_allowed(state => state.mailings.put("newer", posted))
}

test "no change can reuse the id of one of the player's confirmed claims" {
  expect not is_allowed(state => state.force_claim("bo", "gift", count: 1, total: 11, id: "first"))
  expect is_allowed(state => state.force_claim("cy", "gift", count: 1, total: 1, id: "first"))
}

test "no change can reorder a mailing's items, even as it recalls it" {
  status = each(Status.all)
  expect not is_allowed(state => {
    _ = state.mailings.update("gift", posted => {
      posted.mailing.items = Map.of_pairs([("sword", 1), ("potion", 25)])
      posted.status = status
    })
  })
}

test "no change can alter a mailing or undo a recall" {
  expect is_allowed(state => state.recall("gift"))
  expect not is_allowed(state => {
    _ = state.mailings.update("old", posted => { posted.mailing.items = potions(99) })
  })

  expect not is_allowed(state => {
    _ = state.mailings.update("old", posted => { posted.status = :open })
  })

  expect not is_allowed(state => state.mailings.remove("old"))
}

test "no change can remove a fact without marking its player, or remove that mark" {
  expect is_allowed(state => { _ = state.withdraw_all([level("ann", 1, 0)]) })
  expect not is_allowed(state => state.facts.remove(("ann", "level", Moment.epoch(), 1)))
  expect not is_allowed(state => state.lost_facts.remove("ed"))
}

test "no change can post a mailing that excludes by a stat that was never recorded" {
  for (stat, is_recorded) in [("level", true), ("levle", false)] {
    posted = Posted { status: :open, mailing: excluding("new", stat) }
    expect is_allowed(state => state.mailings.put("new", posted)) == is_recorded
  }
}

test "no change can forget that a stat was recorded" {
  expect not is_allowed(state => state.stats.remove("level"))
}

test "no change can free a used key" {
  expect not is_allowed(state => state.used_keys.remove(("di", "k1")))
}

test "no change can claim from a second mailing of a group" {
  expect is_allowed(state => state.force_claim("di", "red", count: 1, total: 11))
  expect not is_allowed(state => state.force_claim("di", "blue", count: 1, total: 1))
  expect not is_allowed(state => state.chosen.remove(("di", "color")))
  expect not is_allowed(state => {
    state.force_claim("di", "blue", count: 1, total: 1)
    state.chosen.put(("di", "color"), Chosen { mailing: "blue" })
  })
}

test "a group is settled with a player's first claim from it, and in no other way" {
  blue = Chosen { mailing: "blue" }
  expect is_allowed(state => {
    state.force_claim("bo", "blue", count: 1, total: 1)
    state.chosen.put(("bo", "color"), blue)
  })

  expect not is_allowed(state => state.force_claim("bo", "blue", count: 1, total: 1))
  expect not is_allowed(state => state.chosen.put(("bo", "color"), blue))
  expect not is_allowed(state => state.chosen.put(("bo", "color"), Chosen { mailing: "gift" }))
}
