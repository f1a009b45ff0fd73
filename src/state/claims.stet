// How a gift leaves a mailbox: a game server collects it, and then confirms the claim.
part of state

// Claims what fits of one gift. A player has one unconfirmed claim at most, since the inventory
// can't be trusted while items are on their way to it. That claim is returned, whatever is asked.
pub fn State.collect(
  edit self,
  player: PlayerId,
  id: MailingId,
  inventory: Inventory,
  now: Moment,
  new_id: ClaimId,
  key: RequestKey? = none,
) -> Claim {
  // **Repeating.** The claim that's returned is the one that's saved, and is returned from then on.
  claim if succeeds { @unconfirmed.row(player) == result }
  claim if (old self).unconfirmed.row(player) is some(earlier) {
    succeeds and result == earlier and identical(self, State { ..old self, used_keys: @used_keys })
  }

  // **Keys.** Any answer with a claim uses the key, and nothing else uses one.
  claim if succeeds and key is some(sent) {
    @has_used(player, key) and @used_keys.differs_only_at((old self).used_keys, (player, sent))
  } else {
    identical(@used_keys, (old self).used_keys)
  }

  // A new claim fits, is on a gift that's for this player, and costs them just what it holds.
  spec is_new = (old self).unconfirmed.row(player) is none
  claim if is_new and succeeds {
    result.mailing == id and inventory.can_hold(result.items) and (old self).offers(player, id, now)
  }

  claim if is_new and succeeds {
    every item: Text {
      0 <= count_of(result.items, item) <= max((old self).left_of(player, id, item), 0)
        and @left_of(player, id, item)
          == (old self).left_of(player, id, item) - count_of(result.items, item)
    }
  }

  // Its id is one that this player has never confirmed.
  claim if is_new and succeeds {
    result.id == new_id and (old self).confirmed.row((player, new_id)) is none
  }

  // It takes all that fits.
  claim if is_new and succeeds {
    every item: Text {
      if @left_of(player, id, item) > 0 { inventory.is_full_of(item, after: result.items) }
    }
  }

  // Free slots go to the attachments in the mailing's order.
  claim if is_new and succeeds and @mailings.row(id) is some(posted) {
    every first: Text, second: Text {
      if comes_before(posted.mailing.items, first, second)
          and inventory.stacks.has(first)
          and inventory.takes_a_slot(second, result.items) {
        @left_of(player, id, first) <= 0
      }
    }
  }

  // A player gets a claim just when the key is unused, the gift is for them and there's room for
  // some of what's left.
  claim if is_new {
    if (old self).has_used(player, key) {
      fails Refusal.key_used
    } else if not (old self).offers(player, id, now) {
      fails Refusal.no_such_mail
    } else if not (old self).has_leftovers(player, id) {
      fails Refusal.nothing_left
    } else if any item: Text {
      (old self).left_of(player, id, item) > 0 and inventory.has_room_for(item)
    } {
      succeeds and not result.items.is_empty()
    } else {
      fails Refusal.no_room
    }
  }

  // A new claim settles its mailing's group for this player, and nothing else settles one.
  claim if is_new and succeeds and @group_of(id) is some(group) {
    @chosen.row((player, group)) == Chosen { mailing: id }
      and @chosen.differs_only_at((old self).chosen, (player, group))
  } else {
    identical(@chosen, (old self).chosen)
  }

  // Nobody else's mail or claims change, and nor do this player's gifts outside that group.
  claim if fails { identical(self, old self) }
  claim identical(self, State {
    ..old self,
    claimed: @claimed,
    unconfirmed: @unconfirmed,
    chosen: @chosen,
    used_keys: @used_keys,
  })

  claim @claimed.differs_only_at((old self).claimed, (player, id))
  claim @unconfirmed.differs_only_at((old self).unconfirmed, player)

  if @unconfirmed.get(player) is some(earlier) {
    @use_key(player, key)
    return earlier
  }

  if key is some(sent) and @used_keys.has((player, sent)) { fail Refusal.key_used }
  mailing = @offered_to(player, id, now) else fail Refusal.no_such_mail
  claimed = @claimed_by(player, id)
  left = items.minus(mailing.items, claimed)
  prove every item: Text { left.has(item) == (@left_of(player, id, item) > 0) }
  prove @has_leftovers(player, id) == not left.is_empty()
  if left.is_empty() { fail Refusal.nothing_left }
  taken = inventory.fit(left)
  prove every item: Text {
    if taken.is_empty() and @left_of(player, id, item) > 0 { not inventory.has_room_for(item) }
  }

  if taken.is_empty() { fail Refusal.no_room }
  prove every first: Text, second: Text {
    if comes_before(mailing.items, first, second)
        and inventory.stacks.has(first)
        and inventory.takes_a_slot(second, taken) {
      count_of(taken, first) == count_of(left, first)
    }
  }

  // A game server would take a reused id for a claim that it had already granted.
  if @confirmed.has((player, new_id)) { panic("a new claim's id has been used before") }

  made = Claim { id: new_id, mailing: id, items: taken }
  total = items.plus(claimed, taken)
  @claimed.put((player, id), Claimed { items: total })
  @unconfirmed.insert(player, made)
  if mailing.group is some(group) { @chosen.put((player, group), Chosen { mailing: id }) }
  @use_key(player, key)
  made
}

fn State.use_key(edit self, player: PlayerId, key: RequestKey?) {
  if key is some(sent) { @used_keys.put((player, sent), Used {}) }
}

spec fn State.has_used(self, player: PlayerId, key: RequestKey?) -> Bool {
  key is some(sent) and @used_keys.row((player, sent)) is not none
}

// Confirmed claims are kept, so that a repeated confirmation can be told from a mistaken one.
pub fn State.confirm(edit self, player: PlayerId, id: ClaimId) {
  // A claim's own id ends it. Any other changes nothing, and is accepted only as a repeat.
  claim if (old self).unconfirmed.row(player) is some(pending) and pending.id == id {
    succeeds and @unconfirmed.row(player) is none and @confirmed.row((player, id)) == pending
  } else if (old self).confirmed.row((player, id)) is not none {
    succeeds and identical(self, old self)
  } else {
    fails Refusal.no_such_claim and identical(self, old self)
  }

  claim identical(self, State { ..old self, unconfirmed: @unconfirmed, confirmed: @confirmed })
  claim @unconfirmed.differs_only_at((old self).unconfirmed, player)
  claim @confirmed.differs_only_at((old self).confirmed, (player, id))

  if @unconfirmed.get(player) is some(pending) and pending.id == id {
    @confirmed.insert((player, id), pending)
    @unconfirmed.remove(player)
  } else if not @confirmed.has((player, id)) {
    fail Refusal.no_such_claim
  }
}
