// The rules that every change to the stored data has to follow, by subject. Each is proved of the
// commands. One that's given to `keeps_rule` is also checked before a change is saved. The others
// aren't, since they'd read a history again, or whole tables.
part of state

pub State is saved_state.Stored {
  fn rules(before: State, after: State, edit tx: saved_state.Tx) {
    keep_mailing_rules(before, after, edit tx)
    keep_fact_rules(before, after, edit tx)
    keep_stat_rules(before, after, edit tx)
    keep_total_rules(before, after, edit tx)
    keep_claim_rules(before, after, edit tx)
    keep_key_rules(before, after, edit tx)
    keep_group_rules(before, after, edit tx)

    // A new claim is on a gift that's offered to the player. This rule has to stay here, since the
    // prover passes those above on to the commands only if `rules` has one of its own.
    if not tx.skips_proof {
      proved require every player: PlayerId {
        if before.unconfirmed.row(player) is none and after.unconfirmed.row(player) is some(made) {
          before.offers(player, made.mailing, tx.now)
        }
      }
    }
  }
}

// ## Mailings

fn keep_mailing_rules(before: State, after: State, edit tx: saved_state.Tx) {
  mailings_are_fixed = after.mailings.all_changes(before.mailings, (_, earlier, later) => {
    was = earlier else return true
    later is some(posted) and posted.mailing.is_same_as(was.mailing) and posted.status is :recalled
  })

  kept_mailings_are_fixed =
    tx.keeps_rule("a mailing can only be recalled, for good", mailings_are_fixed)
  proved require kept_mailings_are_fixed

  mailing_ids_match = after.mailings.all_changes(before.mailings, (id, earlier, later) => {
    posted = later else return true
    earlier is not none or posted.mailing.id == id
  })

  kept_mailing_ids_match =
    tx.keeps_rule("a new mailing is stored under its own id", mailing_ids_match)
  proved require kept_mailing_ids_match
}

// ## Facts

// These keep a withdrawal from taking the rest of a gift that was begun.
fn keep_fact_rules(before: State, after: State, edit tx: saved_state.Tx) {
  losses_are_marked = after.facts.all_changes(before.facts, (id, _, later) => {
    later is not none or after.lost_facts.has(id.0)
  })

  kept_losses_are_marked = tx.keeps_rule("a player who loses a fact is marked", losses_are_marked)
  proved require kept_losses_are_marked

  marks_are_fixed = after.lost_facts.all_old_rows(before.lost_facts, _ => false)
  kept_marks_are_fixed = tx.keeps_rule("the loss of a fact is never forgotten", marks_are_fixed)
  proved require kept_marks_are_fixed
}

// **Late and withdrawn facts.** A gift that was offered, and that the player has claimed from, is
// still offered in any later state in which it isn't recalled, whatever was reported or withdrawn.
// The rules above say that a player who has lost a fact is marked, for good.
pub proof fn claimed_gifts_stay(
  earlier: State,
  later: State,
  player: PlayerId,
  id: MailingId,
  then: Moment,
  now: Moment,
) {
  require earlier.offers(player, id, then), then <= now
  require later.has_every_choice(), later.claimed.row((player, id)) is not none
  require identical(later.mailings.row(id), earlier.mailings.row(id))
  require if earlier.has_lost_a_fact(player) { later.has_lost_a_fact(player) }
  require every fact: Fact {
    if earlier.knows(player, fact) { later.knows(player, fact) or later.has_lost_a_fact(player) }
  }

  claim later.offers(player, id, now)

  // The claim keeps a gift that could be lost. For any other, the player still qualifies.
  if later.mailings.row(id) is some(posted)
      and not posted.mailing.can_be_lost()
      and not later.has_lost_a_fact(player) {
    eligibility.more_facts_never_cost_a_gift(
      earlier.stored_history(player),
      later.stored_history(player),
      posted.mailing,
    )
  }
}

// ## Stats

fn keep_stat_rules(before: State, after: State, edit tx: saved_state.Tx) {
  stats_are_known = after.mailings.all_changes(before.mailings, (_, earlier, later) => {
    posted = later else return true
    earlier is not none or posted.mailing.conditions.all(condition => {
      not condition.needs_recorded_stat() or before.stats.has(condition.stat)
    })
  })

  kept_stats_are_known =
    tx.keeps_rule("a new mailing excludes only by recorded stats", stats_are_known)
  proved require kept_stats_are_known

  stats_are_fixed = after.stats.all_old_rows(before.stats, _ => false)
  kept_stats_are_fixed = tx.keeps_rule("a recorded stat is never forgotten", stats_are_fixed)
  proved require kept_stats_are_fixed

  // A stat counts as recorded once a fact about it is stored, and no sooner.
  if not tx.skips_proof {
    proved require every id: FactId {
      if before.facts.row(id) is none and after.facts.row(id) is not none {
        after.was_recorded(id.1)
      }
    }

    proved require every stat: Stat {
      if after.was_recorded(stat) and not before.was_recorded(stat) {
        any id: FactId { id.1 == stat and after.facts.row(id) is not none }
      }
    }
  }
}

// ## Totals

// The first two keep the sum of a player's claims within the grant.
fn keep_total_rules(before: State, after: State, edit tx: saved_state.Tx) {
  totals_are_granted = after.claimed.all_changes(before.claimed, ((_, id), earlier, later) => {
    total = later else return false
    posted = before.mailings.get(id) else return false
    posted.status is :open
      and grows_within(earlier?.items else Map(), total.items, posted.mailing.items)
  })

  kept_totals_are_granted =
    tx.keeps_rule("a total only grows, within what an open mailing granted", totals_are_granted)
  proved require kept_totals_are_granted

  claims_are_counted = after.unconfirmed.all_changes(before.unconfirmed, (player, _, later) => {
    made = later else return true
    was = before.claimed_by(player, made.mailing)
    total = after.claimed_by(player, made.mailing)
    not made.items.is_empty()
      and every item, count in made.items { count_of(total, item) == count_of(was, item) + count }
  })

  kept_claims_are_counted =
    tx.keeps_rule("each claim adds to its player's total", claims_are_counted)
  proved require kept_claims_are_counted

  // Otherwise items could leave a mailbox without ever reaching a game server.
  totals_have_claims = after.claimed.all_changes(before.claimed, ((player, id), earlier, later) => {
    made = after.unconfirmed.get(player) else return false
    was = earlier?.items else Map()
    total = later?.items else Map()
    made.mailing == id
      and not before.unconfirmed.has(player)
      and every item, count in total { count == count_of(was, item) + count_of(made.items, item) }
  })

  kept_totals_have_claims =
    tx.keeps_rule("a total only grows by what a new claim holds", totals_have_claims)
  proved require kept_totals_have_claims
}

// True if no count went down, and each one that went up is within the limit.
fn grows_within(was: Items, now: Items, limit: Items) -> Bool {
  (every item, count in was { count <= count_of(now, item) }) and every item, count in now {
    count == count_of(was, item) or count <= count_of(limit, item)
  }
}

// ## Claims and confirmations

fn keep_claim_rules(before: State, after: State, edit tx: saved_state.Tx) {
  claims_are_fixed = after.unconfirmed.all_changes(before.unconfirmed, (player, earlier, later) => {
    was = earlier else return true
    later is none and after.confirmed.get((player, was.id)) == was
  })

  kept_claims_are_fixed =
    tx.keeps_rule("a claim stays as it is until it's confirmed", claims_are_fixed)
  proved require kept_claims_are_fixed

  claim_ids_are_new = after.unconfirmed.all_changes(before.unconfirmed, (player, _, later) => {
    made = later else return true
    not after.confirmed.has((player, made.id))
  })

  kept_claim_ids_are_new =
    tx.keeps_rule("a new claim never has the id of a confirmed one", claim_ids_are_new)
  proved require kept_claim_ids_are_new

  confirmations_are_fixed = after.confirmed.all_old_rows(before.confirmed, _ => false)
  kept_confirmations_are_fixed =
    tx.keeps_rule("a confirmation is never forgotten", confirmations_are_fixed)
  proved require kept_confirmations_are_fixed

  confirmations_end_claims = after.confirmed.all_changes(
    before.confirmed,
    ((player, id), _, later) => {
      receipt = later else return true
      receipt.id == id
        and before.unconfirmed.get(player) == receipt
        and not after.unconfirmed.has(player)
    },
  )

  kept_confirmations_end_claims =
    tx.keeps_rule("a confirmation ends an unconfirmed claim", confirmations_end_claims)
  proved require kept_confirmations_end_claims
}

// ## Keys

fn keep_key_rules(before: State, after: State, edit tx: saved_state.Tx) {
  keys_stay_used = after.used_keys.all_old_rows(before.used_keys, _ => false)
  kept_keys_stay_used = tx.keeps_rule("a key is used for good", keys_stay_used)
  proved require kept_keys_stay_used
}

// ## Groups

// The first two keep a player's claims in a group to one mailing.
fn keep_group_rules(before: State, after: State, edit tx: saved_state.Tx) {
  choices_are_fixed = after.chosen.all_old_rows(before.chosen, _ => false)
  kept_choices_are_fixed = tx.keeps_rule("a group is settled for good", choices_are_fixed)
  proved require kept_choices_are_fixed

  claims_are_chosen = after.claimed.all_changes(before.claimed, ((player, id), _, _) => {
    group = before.mailings.get(id)?.mailing.group else return true
    after.chosen.get((player, group)) == Chosen { mailing: id }
  })

  kept_claims_are_chosen =
    tx.keeps_rule("a claim in a group is on the chosen mailing", claims_are_chosen)
  proved require kept_claims_are_chosen

  // Otherwise a player could lose a group's gifts without getting any of them.
  choices_have_claims = after.chosen.all_changes(before.chosen, ((player, group), _, later) => {
    chosen = later else return true
    before.mailings.get(chosen.mailing)?.mailing.group == group
      and after.claimed.has((player, chosen.mailing))
  })

  kept_choices_have_claims =
    tx.keeps_rule("only a claim from a group settles it", choices_have_claims)
  proved require kept_choices_have_claims

  if not tx.skips_proof {
    proved require if before.has_every_choice() { after.has_every_choice() }
  }
}

// Whatever a player has claimed from is stored, and if it has a group, it's their choice there.
spec fn State.has_every_choice(self) -> Bool {
  every player: PlayerId, id: MailingId {
    if @claimed.row((player, id)) is not none {
      @mailings.row(id) is not none
        and if @group_of(id) is some(group) {
          @chosen.row((player, group)) == Chosen { mailing: id }
        }
    }
  }
}

pub proof fn new_state_has_every_choice() { claim State {}.has_every_choice() }

// **Groups.** A player never claims from two mailings of one group.
pub proof fn one_mailing_per_group(state: State, player: PlayerId, a: MailingId, b: MailingId) {
  require state.has_every_choice()
  require state.claimed.row((player, a)) is not none, state.claimed.row((player, b)) is not none

  claim if a != b and state.group_of(a) is some(group) { state.group_of(b) != group }
}
