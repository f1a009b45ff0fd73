// A rule that allows too much is proved too, so these try each on a change that it has to refuse.

fn potions(count: items.Count) -> Items { Map.of_pairs([("potion", count)]) }

// Returns whether the rules allow an edit. Before it, "gift" and "other" are open, "old" is
// recalled, Ann has an unconfirmed claim on 10 of the gift's 25 potions, and Bo has a confirmed
// one. "red" and "blue" are in the group "color", and Di has a confirmed claim on 10 from "red",
// made with the key "k1". Ed has had a fact withdrawn.
fn is_allowed(make_edit: fn(edit State) fails Refusal) -> Bool {
  var before = State {}
  for id in ["gift", "other", "old"] { before.post(for_everyone(id)) }
  before.recall("old")
  stacks: Map<names.ItemId, inventory.Stacking> =
    Map.of_pairs([("potion", inventory.Stacking { stack_size: 10 })])
  for player in ["ann", "bo"] {
    before.record_all([level(player, 1, 0)])
    _ = before.collect(player, "gift", Inventory { free_slots: 1, stacks }, Moment.epoch(), "first")
  }

  before.confirm("bo", "first")

  for id in ["red", "blue"] { before.post(Mailing { ..for_everyone(id), group: "color" }) }
  before.record_all([level("di", 1, 0)])
  _ = before.collect(
    "di",
    "red",
    Inventory { free_slots: 1, stacks },
    Moment.epoch(),
    "first",
    "k1",
  )
  before.confirm("di", "first")

  before.record_all([level("ed", 1, 0)])
  _ = before.withdraw_all([level("ed", 1, 0)])

  var after = copy before, tx = saved_state.fake_tx("", Moment.epoch())
  make_edit(edit after)
  saved_state.run_rules(before, after, edit tx)
  tx.broken_rule is none
}

fn State.force_claim(
  edit self,
  player: PlayerId,
  mailing: MailingId,
  count: items.Count,
  total: items.Count,
  id: ClaimId = "second",
) {
  @unconfirmed.put(player, Claim { id, mailing, items: potions(count) })
  @claimed.put((player, mailing), Claimed { items: potions(total) })
}

// ## Mailings

test "no change can alter a mailing or undo a recall" {
  expect is_allowed(state => state.recall("gift"))
  expect not is_allowed(state => {
    _ = state.mailings.update("old", posted => { posted.mailing.items = potions(99) })
  })

  expect not is_allowed(state => {
    _ = state.mailings.update("old", posted => { posted.status = :open })
  })

  expect not is_allowed(state => state.mailings.remove("old"))
}

test "no change can reorder a mailing's items, even as it recalls it" {
  status = each(Status.all)
  expect not is_allowed(state => {
    _ = state.mailings.update("gift", posted => {
      posted.mailing.items = Map.of_pairs([("sword", 1), ("potion", 25)])
      posted.status = status
    })
  })
}

test "no change can store a mailing under another's id" {
  posted = Posted { status: :open, mailing: for_everyone("new") }
  expect is_allowed(state => state.mailings.put("new", posted))
  expect not is_allowed(state => state.mailings.put("newer", posted))
}

// ## Facts

test "no change can remove a fact without marking its player, or remove that mark" {
  expect is_allowed(state => { _ = state.withdraw_all([level("ann", 1, 0)]) })
  expect not is_allowed(state => state.facts.remove(("ann", "level", Moment.epoch(), 1)))
  expect not is_allowed(state => state.lost_facts.remove("ed"))
}

// ## Stats

test "no change can post a mailing that excludes by a stat that was never recorded" {
  for (stat, is_recorded) in [("level", true), ("levle", false)] {
    posted = Posted { status: :open, mailing: excluding("new", stat) }
    expect is_allowed(state => state.mailings.put("new", posted)) == is_recorded
  }
}

test "no change can forget that a stat was recorded" {
  expect not is_allowed(state => state.stats.remove("level"))
}

// ## Totals

test "no change can claim more than an open mailing granted" {
  expect is_allowed(state => state.force_claim("bo", "gift", count: 15, total: 25))
  expect not is_allowed(state => state.force_claim("bo", "gift", count: 16, total: 26))
  expect not is_allowed(state => state.force_claim("bo", "gift", count: 16, total: 25))
  expect not is_allowed(state => state.force_claim("bo", "old", count: 1, total: 1))
  expect not is_allowed(state => state.claimed.put(("bo", "gift"), Claimed { items: potions(9) }))
  expect not is_allowed(state => state.claimed.remove(("bo", "gift")))
}

test "no change can take items from a mailbox without a claim that holds them" {
  for player in ["ann", "bo"] {
    expect not is_allowed(state => state.claimed.put((player, "gift"), Claimed {
      items: potions(20),
    }))
  }

  expect not is_allowed(state => {
    state.force_claim("bo", "gift", count: 1, total: 11)
    state.claimed.put(("bo", "gift"), Claimed {
      items: Map.of_pairs([("potion", 11), ("sword", 1)]),
    })
  })

  expect not is_allowed(state => {
    state.force_claim("cy", "gift", count: 1, total: 1)
    state.claimed.put(("cy", "other"), Claimed { items: potions(1) })
  })
}

test "no change can hold up a player's gifts with an empty claim" {
  expect not is_allowed(state => {
    state.unconfirmed.put("bo", Claim { id: "second", mailing: "gift", items: Map() })
  })
}

// ## Claims and confirmations

test "no change can replace or drop a claim" {
  expect is_allowed(state => state.confirm("ann", "first"))
  expect not is_allowed(state => state.force_claim("ann", "gift", count: 1, total: 11))
  expect not is_allowed(state => state.unconfirmed.remove("ann"))
  expect not is_allowed(state => state.confirmed.remove(("bo", "first")))
}

test "no change can reuse the id of one of the player's confirmed claims" {
  expect not is_allowed(state => state.force_claim("bo", "gift", count: 1, total: 11, id: "first"))
  expect is_allowed(state => state.force_claim("cy", "gift", count: 1, total: 1, id: "first"))
}

test "no change can confirm a claim that wasn't made, or that's left standing" {
  first = Claim { id: "first", mailing: "gift", items: potions(10) }
  expect not is_allowed(state => state.confirmed.put(("cy", "first"), first))
  expect not is_allowed(state => state.confirmed.put(("ann", "first"), first))
  expect not is_allowed(state => {
    state.confirm("ann", "first")
    state.confirmed.put(("ann", "second"), first)
  })
}

// ## Keys

test "no change can free a used key" {
  expect not is_allowed(state => state.used_keys.remove(("di", "k1")))
}

// ## Groups

test "no change can claim from a second mailing of a group" {
  expect is_allowed(state => state.force_claim("di", "red", count: 1, total: 11))
  expect not is_allowed(state => state.force_claim("di", "blue", count: 1, total: 1))
  expect not is_allowed(state => state.chosen.remove(("di", "color")))
  expect not is_allowed(state => {
    state.force_claim("di", "blue", count: 1, total: 1)
    state.chosen.put(("di", "color"), Chosen { mailing: "blue" })
  })
}

test "a group is settled with a player's first claim from it, and in no other way" {
  blue = Chosen { mailing: "blue" }
  expect is_allowed(state => {
    state.force_claim("bo", "blue", count: 1, total: 1)
    state.chosen.put(("bo", "color"), blue)
  })

  expect not is_allowed(state => state.force_claim("bo", "blue", count: 1, total: 1))
  expect not is_allowed(state => state.chosen.put(("bo", "color"), blue))
  expect not is_allowed(state => state.chosen.put(("bo", "color"), Chosen { mailing: "gift" }))
}
