// The stored data, and every change that can be made to it.
part safeguards

import json { Json }
import server/saved_state
import server/store
import ./eligibility
import ./history { Fact, Report }
import ./inventory { Inventory }
import ./items { comes_before, count_of, Items }
import ./mailings { Mailing }
import ./names { ClaimId, GroupId, MailingId, PlayerId, RequestKey, Stat }
import ./refusal { Refusal }

// A login reads all of a player's facts. This allows 27 a day for ten years.
const max_facts_per_player = 100_000

// A login checks every mailing that hasn't been recalled.
const max_open_mailings = 1_000

const page_size = 50

// The most facts that one change reads while it surveys them.
const survey_size = 10_000

// The whole of a fact is its key, so that reporting it twice stores it once.
type FactKey = (PlayerId, Stat, Moment, Int)
data Reported {}

// Marks a stat that a stored fact has been about, even if that fact was withdrawn later.
data Recorded {}

// Older builds kept no table of stats, so the facts are read once to fill it. `after` holds the
// last key that has been read.
type Survey = after(FactKey?) | done

// Marks a player who has had a fact withdrawn. Only they can have claimed from a mailing that no
// late fact could cost them, and yet not qualify for it.
data Corrected {}

// A recalled mailing is kept, so that its id can't be used for another gift.
pub type Status = open | recalled
data Posted { status: Status, mailing: Mailing }

data MailingIndexes { status: store.Index<Text> }

MailingIndexes is store.Indexes<MailingId, Posted> {
  fn add_keys(edit self, _id: MailingId, posted: Posted) { @status.add(posted.status.name) }
}

// Items that have left a player's mailbox, for a game server to grant.
pub data Claim is Json { id: ClaimId, mailing: MailingId, items: Items }

// The total of one player's claims on one mailing, whether they're confirmed or not.
data Claimed { items: Items }

// The mailing of a group that a player first claimed from. It's kept by group, so that finding it
// costs the same however many mailings the group has had.
data Chosen { mailing: MailingId }

// Marks a key that a `collect` came with, once that has been answered with a claim.
data Used {}

// The tables that grow with the number of players are on disk.
pub type State {
  mailings: store.Table<MailingId, Posted, store.InMemory, MailingIndexes> = store.Table(),
  facts: store.Table<FactKey, Reported, store.OnDisk> = store.Table(),
  claimed: store.Table<(PlayerId, MailingId), Claimed, store.OnDisk> = store.Table(),
  unconfirmed: store.Table<PlayerId, Claim, store.OnDisk> = store.Table(),
  confirmed: store.Table<(PlayerId, ClaimId), Claim, store.OnDisk> = store.Table(),
  chosen: store.Table<(PlayerId, GroupId), Chosen, store.OnDisk> = store.Table(),
  corrected: store.Table<PlayerId, Corrected, store.OnDisk> = store.Table(),
  stats: store.Table<Stat, Recorded, store.OnDisk> = store.Table(),
  used_keys: store.Table<(PlayerId, RequestKey), Used, store.OnDisk> = store.Table(),
  survey: Survey = :after(none),
}

pub State is store.Tables

pub fn State.new() -> State { State {} }

pub const database = saved_state.Database<State>.new()

// ## Mailings

// A post with an id that's in use changes nothing, so staff can retry without sending a second
// gift.
pub fn State.post(edit self, mailing: Mailing) {
  // Staff are told that it worked only if the mailing is open just as they sent it.
  claim if succeeds {
    @mailings.row(mailing.id) is some(posted)
      and posted == Posted { status: :open, mailing }
      and posted.mailing.items.entry_list() == mailing.items.entry_list()
  }

  spec earlier = (old self).mailings.row(mailing.id)
  spec open_count = (old self).mailings.rows_with(it => it.status, Status.open.name).size()

  claim match earlier {
    some(posted) => if posted.mailing != mailing {
      fails Refusal.id_in_use
    } else if posted.status is :recalled {
      fails Refusal.recalled
    } else if posted.mailing.items.entry_list() != mailing.items.entry_list() {
      fails Refusal.order_differs
    } else {
      succeeds
    }
    none => if mailing.is_impossible() {
      fails Refusal.impossible
    } else if any stat: Stat { (old self).is_unknown(stat, mailing) } {
      fails Refusal.unknown_stat(_)
    } else if open_count >= 1_000 {
      fails Refusal.too_many_open
    } else {
      succeeds and identical(@mailings.row(mailing.id), some(Posted { status: :open, mailing }))
    }
  }

  // The refusal names all of those stats and no others, once each and in order.
  claim if fails Refusal.unknown_stat(stats) {
    (every i in 1..stats.size { stats[i - 1] < stats[i] })
      and every stat: Stat { stats.has(stat) == (old self).is_unknown(stat, mailing) }
  }

  claim if fails or earlier is not none { identical(self, old self) }
  claim @changes_only_mailing(old self, mailing.id)

  if @mailings.get(mailing.id) is some(posted) {
    if posted.mailing != mailing { fail Refusal.id_in_use }
    if posted.status is :recalled { fail Refusal.recalled }
    if not posted.mailing.is_same_as(mailing) { fail Refusal.order_differs }
    return
  }

  if mailing.is_impossible() { fail Refusal.impossible }
  stats = @unknown_stats(mailing)
  if not stats.is_empty() { fail Refusal.unknown_stat(stats) }
  if @mailings.count_by(it => it.status, Status.open.name) >= max_open_mailings {
    fail Refusal.too_many_open
  }

  @mailings.insert(mailing.id, Posted { status: :open, mailing })
}

fn State.unknown_stats(self, mailing: Mailing) -> List<Stat> {
  claim every stat: Stat { result.has(stat) == @is_unknown(stat, mailing) }
  claim every i in 1..result.size { result[i - 1] < result[i] }

  var stats = List<Stat>()
  for condition in mailing.conditions {
    invariant stats.all_distinct(it => it)

    if condition.needs_recorded_stat() and not @stats.has(condition.stat) {
      stats.push_unique(condition.stat)
    }
  }

  stats.sort()
  stats
}

spec fn State.is_unknown(self, stat: Stat, mailing: Mailing) -> Bool {
  not @was_recorded(stat) and any condition in mailing.conditions {
    condition.stat == stat and condition.needs_recorded_stat()
  }
}

// Claims that were already made stand, since the game may have granted their items.
pub fn State.recall(edit self, id: MailingId) {
  claim match (old self).mailings.row(id) {
    some(posted) =>
      succeeds and identical(@mailings.row(id), some(Posted { ..posted, status: :recalled }))
    none => fails Refusal.no_such_mailing and @mailings.row(id) is none
  }

  claim @changes_only_mailing(old self, id)

  if not @mailings.update(id, posted => { posted.status = :recalled }) {
    fail Refusal.no_such_mailing
  }
}

spec fn State.changes_only_mailing(self, before: State, id: MailingId) -> Bool {
  identical(self, State { ..before, mailings: @mailings }) and every other: MailingId {
    other == id or identical(@mailings.row(other), before.mailings.row(other))
  }
}

pub data Listed { status: Status, mailing: Mailing }

// One page of the mailings. If there are more, `next` is the `after` for the following page.
pub data Listing is Json { mailings: List<Listed>, next: MailingId? }

pub fn State.listing(self, after: MailingId?) -> Listing {
  rows = @mailings.all().after(after).limit(page_size + 1).values()
  found = rows.map(posted => Listed { status: posted.status, mailing: posted.mailing })
  if found.size <= page_size { return Listing { mailings: found, next: none } }
  Listing { mailings: found[..page_size], next: found[page_size - 1].mailing.id }
}

// ## Histories

pub fn State.record_all(edit self, reports: [Report], max_facts: Size = max_facts_per_player) {
  claim every key: FactKey {
    if (old self).facts.row(key) is not none { @facts.row(key) is not none }
  }

  // Every reported fact is stored, for its own player, and no other is.
  claim if succeeds {
    every player: PlayerId, fact: Fact {
      @knows(player, fact)
        == ((old self).knows(player, fact) or any report in reports { tells(report, player, fact) })
    }
  }

  // The stats of its new facts count as recorded from now on.
  spec new_facts = (old self).unstored(reports)
  claim if succeeds { @adds_stats_of(new_facts, old self) }

  // A batch is refused just when it would take someone past the limit. The refusal names all of
  // those players and no others, once each and in order.
  claim fails == any player: PlayerId { (old self).is_overfilled(player, new_facts, max_facts) }
  claim succeeds or fails Refusal.history_full(_)
  claim if fails Refusal.history_full(players) {
    (every i in 1..players.size { players[i - 1] < players[i] }) and every player: PlayerId {
      players.has(player) == (old self).is_overfilled(player, new_facts, max_facts)
    }
  }

  claim if fails { identical(self, old self) }
  claim identical(self, State { ..old self, facts: @facts, stats: @stats })

  new_keys = @new_keys(reports)
  players = @overfilled_by(new_keys, max_facts)
  prove if not players.is_empty() { @is_overfilled(players[0], new_facts, max_facts) }
  if not players.is_empty() { fail Refusal.history_full(players) }

  for done, key in new_keys {
    invariant every other: FactKey {
      (@facts.row(other) is not none)
        == ((old self).facts.row(other) is not none or new_keys[..done].has(other))
    }

    @facts.insert(key, Reported {})
  }

  @add_stats_of(new_keys)
}

pub fn State.is_surveyed(self) -> Bool { @survey is :done }

// Adds the stats of the next few facts, which an older build may have stored.
pub fn State.survey_more(edit self) {
  claim identical(self, State { ..old self, stats: @stats, survey: @survey })

  :after(last_read) = @survey else return
  keys = @facts.all().after(last_read).limit(survey_size).keys()
  @add_stats_of(keys)
  @survey = if keys.last() is some(last) { :after(last) } else { :done }
}

fn State.add_stats_of(edit self, keys: [FactKey]) {
  claim @adds_stats_of(keys, old self)
  claim identical(self, State { ..old self, stats: @stats })

  stats = Set.of(keys.map(key => key.1)).keys()
  for done, stat in stats {
    invariant every other: Stat {
      @was_recorded(other) == ((old self).was_recorded(other) or stats[..done].has(other))
    }

    if not @stats.has(stat) { @stats.insert(stat, Recorded {}) }
  }
}

spec fn State.adds_stats_of(self, keys: [FactKey], before: State) -> Bool {
  every stat: Stat {
    @was_recorded(stat) == (before.was_recorded(stat) or any key in keys { key.1 == stat })
  }
}

spec fn State.was_recorded(self, stat: Stat) -> Bool { @stats.row(stat) is not none }

fn State.new_keys(self, reports: [Report]) -> List<FactKey> {
  claim result == @unstored(reports)
  claim every key: FactKey {
    result.has(key) == (@facts.row(key) is none and any report in reports { key_of(report) == key })
  }

  Set.of(reports.map(key_of)).keys().filter(key => not @facts.has(key))
}

fn State.overfilled_by(self, new_keys: [FactKey], max_facts: Size) -> List<PlayerId> {
  claim every player: PlayerId {
    result.has(player) == @is_overfilled(player, new_keys, max_facts)
  }

  claim every i in 1..result.size { result[i - 1] < result[i] }

  var added = Map<PlayerId, Int>()
  for done, key in new_keys {
    invariant every player: PlayerId {
      (added.get(player) else 0) == new_keys[..done].count(it => it.0 == player)
    }

    invariant every _, count in added { count > 0 }

    added.increment(key.0)
  }

  prove every player: PlayerId {
    (added.get(player) else 0) == new_keys.count(it => it.0 == player)
  }

  var players = List<PlayerId>()
  for player, count in added {
    invariant players.all_distinct(it => it)
    invariant every it: PlayerId {
      players.has(it) == (not _rest.has(it) and @is_overfilled(it, new_keys, max_facts))
    }

    if @facts.count_under(player) + count > max_facts { players.push(player) }
  }

  spec unsorted = players
  players.sort()
  proof permutation_distinct(unsorted, players, it => it)
  prove players.all_distinct(it => it)
  players
}

// Withdraws and then records, as one step. Returns how many facts it withdrew.
pub fn State.correct(
  edit self,
  wrong: [Report],
  right: [Report],
  max_facts: Size = max_facts_per_player,
) -> Int {
  claim if succeeds {
    every player: PlayerId, fact: Fact {
      @knows(player, fact)
        == ((any report in right { tells(report, player, fact) })
          or ((old self).knows(player, fact)
            and not any report in wrong { tells(report, player, fact) }))
    }
  }

  // The count is the withdrawal's alone, and only the recording can be refused.
  claim if succeeds {
    any State.withdraw_all(_, _) returned removed { result == removed }
  }

  claim succeeds == (State.record_all returned _)
  claim succeeds or fails Refusal.history_full(_)

  claim if fails { identical(self, old self) }
  claim identical(self, State { ..old self, facts: @facts, corrected: @corrected, stats: @stats })

  var draft = copy self
  count = draft.withdraw_all(wrong)
  draft.record_all(right, max_facts)
  self = draft
  count
}

// Returns how many facts it removed. Claims that were already made stand, as they do in a recall.
pub fn State.withdraw_all(edit self, reports: [Report]) -> Int {
  // Each listed fact is gone, for its own player, and every other is as it was.
  claim every player: PlayerId, fact: Fact {
    @knows(player, fact)
      == ((old self).knows(player, fact)
        and not any report in reports { tells(report, player, fact) })
  }

  // The count is of the facts that are gone, however often each was listed.
  claim result == (old self).facts.count_in(:all) - @facts.count_in(:all)

  // Whoever lost a fact is marked, which lets them keep the gifts that they've begun.
  claim every key: FactKey {
    if (old self).facts.row(key) is not none and @facts.row(key) is none { @was_corrected(key.0) }
  }

  // Nobody else is newly marked, since that would slow their logins.
  claim every player: PlayerId {
    @was_corrected(player)
      == ((old self).was_corrected(player) or any report in reports {
        report.player == player and (old self).facts.row(key_of(report)) is not none
      })
  }

  claim identical(self, State { ..old self, facts: @facts, corrected: @corrected })

  stored_keys = @stored_keys(reports)
  for done, key in stored_keys {
    invariant every other: FactKey {
      (@facts.row(other) is not none)
        == ((old self).facts.row(other) is not none and not stored_keys[..done].has(other))
    }

    invariant @facts.count_in(:all) == (old self).facts.count_in(:all) - done
    invariant every player: PlayerId {
      @was_corrected(player)
        == ((old self).was_corrected(player)
          or any gone in stored_keys[..done] { gone.0 == player })
    }

    @facts.remove(key)
    @corrected.put(key.0, Corrected {})
  }

  stored_keys.size
}

fn State.stored_keys(self, reports: [Report]) -> List<FactKey> {
  claim result.all_distinct(it => it)
  claim every key: FactKey {
    result.has(key)
      == (@facts.row(key) is not none and any report in reports { key_of(report) == key })
  }

  listed = Set.of(reports.map(key_of)).keys()
  prove listed.all_distinct(it => it)
  stored = listed.filter(key => @facts.has(key))
  prove stored == listed.filter(key => @facts.row(key) is not none)
  stored
}

fn key_of(report: Report) -> FactKey { (report.player, report.stat, report.at, report.value) }

// A fact counts once, however often it's repeated, and not at all if it's already stored.
spec fn State.unstored(self, reports: [Report]) -> [FactKey] {
  Set.of(reports.map(key_of)).keys().filter(key => @facts.row(key) is none)
}

spec fn State.is_overfilled(self, player: PlayerId, new_keys: [FactKey], max_facts: Int) -> Bool {
  added = new_keys.count(key => key.0 == player)
  added > 0 and @facts.count_in(:under(player)) + added > max_facts
}

spec fn State.knows(self, player: PlayerId, fact: Fact) -> Bool {
  @facts.row((player, fact.stat, fact.at, fact.value)) is not none
}

spec fn tells(report: Report, player: PlayerId, fact: Fact) -> Bool {
  (report.player, report.stat, report.value, report.at) == (player, fact.stat, fact.value, fact.at)
}

fn State.history_of(self, player: PlayerId) -> List<Fact> {
  claim @is_history_of(player, result)

  @facts.all().under(player).keys().map(((_, stat, at, value)) => Fact { stat, value, at })
}

// It has each of the player's stored facts once, which matters to a total.
spec fn State.is_history_of(self, player: PlayerId, history: [Fact]) -> Bool {
  history.all_distinct(it => it) and every fact: Fact { history.has(fact) == @knows(player, fact) }
}

spec fn State.stored_history(self, player: PlayerId) -> [Fact] {
  opaque

  claim @is_history_of(player, result)

  rows = @facts.entries().filter(row => row.0.0 == player)
  rows.map(row => Fact { stat: row.0.1, value: row.0.3, at: row.0.2 })
}

// ## Mailboxes

// A mailing as a player sees it, with the items that they haven't claimed.
pub data Mail { id: MailingId, subject: Text, body: Text, items: Items, group: GroupId? }

// One page of a player's mail. If there's more, `next` is the `after` for the following page.
pub data Mailbox is Json { unconfirmed: Claim?, mail: List<Mail>, next: MailingId? }

// Works out a player's mail from their history. Nothing is saved, so a login costs no storage, and
// its time can't affect any later answer.
pub fn State.mailbox(self, player: PlayerId, after: MailingId?, now: Moment) -> Mailbox {
  // It shows the unconfirmed claim, and only what the player could still collect.
  claim result.unconfirmed == @unconfirmed.row(player)
  claim every mail in result.mail {
    @is_waiting(player, mail.id, now) and @shows_leftovers(player, mail)
  }

  // No gift from `after` to `next` is left out, so following the pages finds them all, once each.
  claim every id: MailingId {
    if @is_waiting(player, id, now) and is_on_page(id, after, result.next) {
      any mail in result.mail { mail.id == id }
    }
  }

  claim every mail in result.mail { is_on_page(mail.id, after, result.next) }
  claim every i in 1..result.mail.size { result.mail[i - 1].id < result.mail[i].id }
  claim result.mail.size <= 50
  claim if result.next is some(last) { result.mail.size == 50 and result.mail[49].id == last }

  history = @history_of(player)
  is_corrected = @corrected.has(player)
  unconfirmed = @unconfirmed.get(player)
  var mail = List<Mail>()
  open_mailings = @mailings.all_with_key(it => it.status, Status.open.name).after(after)

  // The index has every open mailing, and the walk starts out with all of those after `after`.
  prove every id: MailingId {
    if @mailings.row(id) is some(posted) and posted.status is :open {
      @mailings.rows_with(it => it.status, Status.open.name).has(id)
    }
  }

  prove every id: MailingId {
    if @mailings.rows_with(it => it.status, Status.open.name).has(id)
        and is_on_page(id, after, none) {
      open_mailings.plan.rows.has(id)
    }
  }

  prove every id: MailingId {
    if open_mailings.plan.rows.has(id) { open_mailings.rows_left().has(id) }
  }

  for row in open_mailings {
    invariant mail.size <= page_size
    invariant every listed in mail {
      @is_waiting(player, listed.id, now) and @shows_leftovers(player, listed)
    }

    invariant every listed in mail { is_on_page(listed.id, after, none) }
    invariant every i in 1..mail.size { mail[i - 1].id < mail[i].id }
    invariant every listed in mail {
      every id: MailingId {
        if _rest.rows_left().has(id) { listed.id < id }
      }
    }

    invariant every id: MailingId {
      if @is_waiting(player, id, now) and is_on_page(id, after, none) {
        _rest.rows_left().has(id) or any listed in mail { listed.id == id }
      }
    }

    found = @mail_from(row.key(), row.value(), player, history, is_corrected, now) else continue
    if mail.size == page_size {
      return Mailbox { unconfirmed, mail, next: mail[page_size - 1].id }
    }

    mail.push(found)
  }

  Mailbox { unconfirmed, mail, next: none }
}

// Returns none if this mailing has nothing for the player.
fn State.mail_from(
  self,
  id: MailingId,
  posted: Posted,
  player: PlayerId,
  history: List<Fact>,
  is_corrected: Bool,
  now: Moment,
) -> Mail? {
  proved require identical(@mailings.row(id), some(posted)) and @is_history_of(player, history)
  proved require is_corrected == @was_corrected(player)
  claim (result is not none) == @is_waiting(player, id, now)
  claim if result is some(mail) { mail.id == id and @shows_leftovers(player, mail) }

  if not @is_offered(player, id, posted, history, is_corrected, now) { return none }
  left = items.minus(posted.mailing.items, @claimed_by(player, id))
  prove every item: Text { left.has(item) == (@left_of(player, id, item) > 0) }
  if left.is_empty() { return none }
  mailing = posted.mailing
  Mail { id, subject: mailing.subject, body: mailing.body, items: left, group: mailing.group }
}

spec fn State.is_waiting(self, player: PlayerId, id: MailingId, now: Moment) -> Bool {
  @offers(player, id, now) and @has_leftovers(player, id)
}

// The mail has its mailing's words and group, and just the items that the player hasn't claimed.
spec fn State.shows_leftovers(self, player: PlayerId, mail: Mail) -> Bool {
  posted = @mailings.row(mail.id) else return false
  mail.subject == posted.mailing.subject
    and mail.body == posted.mailing.body
    and mail.group == posted.mailing.group
    and every item: Text {
      count_of(mail.items, item) == max(@left_of(player, mail.id, item), 0)
    }
}

spec fn is_on_page(id: MailingId, after: MailingId?, next: MailingId?) -> Bool {
  (if after is some(earlier) { earlier < id }) and if next is some(last) { id <= last }
}

fn State.is_offered(
  self,
  player: PlayerId,
  id: MailingId,
  posted: Posted,
  history: [Fact],
  is_corrected: Bool,
  now: Moment,
) -> Bool {
  proved require identical(@mailings.row(id), some(posted)) and @is_history_of(player, history)
  proved require is_corrected == @was_corrected(player)
  claim result == @offers(player, id, now)

  proof @any_history_decides(player, history, posted.mailing)
  if posted.status is :recalled or now < posted.mailing.as_of { return false }

  // Whoever claimed from a mailing that can't be lost is still eligible, unless they've had a fact
  // withdrawn. So most mailings need no lookup.
  is_theirs = eligibility.is_eligible(history, posted.mailing)
    or ((is_corrected or posted.mailing.can_be_lost()) and @claimed.has((player, id)))
  if not is_theirs { return false }

  group = posted.mailing.group else return true
  chosen = @chosen.get((player, group)) else return true
  chosen.mailing == id
}

fn State.claimed_by(self, player: PlayerId, id: MailingId) -> Items {
  @claimed.get((player, id))?.items else Map()
}

// ## Claims

// Claims what fits of one gift. A player has one unconfirmed claim at most, since the inventory
// can't be trusted while items are on their way to it. That claim is returned, whatever is asked.
pub fn State.collect(
  edit self,
  player: PlayerId,
  id: MailingId,
  inventory: Inventory,
  now: Moment,
  new_id: ClaimId,
  key: RequestKey? = none,
) -> Claim {
  // **Repeating.** The claim that's returned is the one that's saved, and is returned from then on.
  claim if succeeds { @unconfirmed.row(player) == result }
  claim if (old self).unconfirmed.row(player) is some(earlier) {
    succeeds and result == earlier and identical(self, State { ..old self, used_keys: @used_keys })
  }

  // **Keys.** Any answer with a claim uses the key, and nothing else uses one.
  claim if succeeds and key is some(sent) {
    @has_used(player, key) and @used_keys.differs_only_at((old self).used_keys, (player, sent))
  } else {
    identical(@used_keys, (old self).used_keys)
  }

  // A new claim fits, is on a gift that's for this player, and costs them just what it holds.
  spec is_new = (old self).unconfirmed.row(player) is none
  claim if is_new and succeeds {
    result.mailing == id and inventory.can_hold(result.items) and (old self).offers(player, id, now)
  }

  claim if is_new and succeeds {
    every item: Text {
      0 <= count_of(result.items, item) <= max((old self).left_of(player, id, item), 0)
        and @left_of(player, id, item)
          == (old self).left_of(player, id, item) - count_of(result.items, item)
    }
  }

  // Its id is one that this player has never confirmed.
  claim if is_new and succeeds {
    result.id == new_id and (old self).confirmed.row((player, new_id)) is none
  }

  // It takes all that fits.
  claim if is_new and succeeds {
    every item: Text {
      if @left_of(player, id, item) > 0 { inventory.is_full_of(item, after: result.items) }
    }
  }

  // Free slots go to the attachments in the mailing's order.
  claim if is_new and succeeds and @mailings.row(id) is some(posted) {
    every first: Text, second: Text {
      if comes_before(posted.mailing.items, first, second)
          and inventory.stacks.has(first)
          and inventory.takes_a_slot(second, result.items) {
        @left_of(player, id, first) <= 0
      }
    }
  }

  // A player gets a claim just when the key is unused, the gift is for them and there's room for
  // some of what's left.
  claim if is_new {
    if (old self).has_used(player, key) {
      fails Refusal.key_used
    } else if not (old self).offers(player, id, now) {
      fails Refusal.no_such_mail
    } else if not (old self).has_leftovers(player, id) {
      fails Refusal.nothing_left
    } else if any item: Text {
      (old self).left_of(player, id, item) > 0 and inventory.has_room_for(item)
    } {
      succeeds and not result.items.is_empty()
    } else {
      fails Refusal.no_room
    }
  }

  // A new claim settles its mailing's group for this player, and nothing else settles one.
  claim if is_new and succeeds and @group_of(id) is some(group) {
    @chosen.row((player, group)) == Chosen { mailing: id }
      and @chosen.differs_only_at((old self).chosen, (player, group))
  } else {
    identical(@chosen, (old self).chosen)
  }

  // Nobody else's mail or claims change, and nor do this player's gifts outside that group.
  claim if fails { identical(self, old self) }
  claim identical(self, State {
    ..old self,
    claimed: @claimed,
    unconfirmed: @unconfirmed,
    chosen: @chosen,
    used_keys: @used_keys,
  })

  claim @claimed.differs_only_at((old self).claimed, (player, id))
  claim @unconfirmed.differs_only_at((old self).unconfirmed, player)

  if @unconfirmed.get(player) is some(earlier) {
    @use_key(player, key)
    return earlier
  }

  if key is some(sent) and @used_keys.has((player, sent)) { fail Refusal.key_used }
  mailing = @offered_to(player, id, now) else fail Refusal.no_such_mail
  claimed = @claimed_by(player, id)
  left = items.minus(mailing.items, claimed)
  prove every item: Text { left.has(item) == (@left_of(player, id, item) > 0) }
  prove @has_leftovers(player, id) == not left.is_empty()
  if left.is_empty() { fail Refusal.nothing_left }
  taken = inventory.fit(left)
  prove every item: Text {
    if taken.is_empty() and @left_of(player, id, item) > 0 { not inventory.has_room_for(item) }
  }

  if taken.is_empty() { fail Refusal.no_room }
  prove every first: Text, second: Text {
    if comes_before(mailing.items, first, second)
        and inventory.stacks.has(first)
        and inventory.takes_a_slot(second, taken) {
      count_of(taken, first) == count_of(left, first)
    }
  }

  // A game server would take a reused id for a claim that it had already granted.
  if @confirmed.has((player, new_id)) { panic("a new claim's id has been used before") }

  made = Claim { id: new_id, mailing: id, items: taken }
  total = items.plus(claimed, taken)
  @claimed.put((player, id), Claimed { items: total })
  @unconfirmed.insert(player, made)
  if mailing.group is some(group) { @chosen.put((player, group), Chosen { mailing: id }) }
  @use_key(player, key)
  made
}

fn State.use_key(edit self, player: PlayerId, key: RequestKey?) {
  if key is some(sent) { @used_keys.put((player, sent), Used {}) }
}

spec fn State.has_used(self, player: PlayerId, key: RequestKey?) -> Bool {
  key is some(sent) and @used_keys.row((player, sent)) is not none
}

// Returns the mailing, or none if it isn't on offer to this player.
fn State.offered_to(self, player: PlayerId, id: MailingId, now: Moment) -> Mailing? {
  claim (result is not none) == @offers(player, id, now)
  claim if result is some(mailing) {
    @mailings.row(id) is some(posted) and identical(mailing, posted.mailing)
  }

  posted = try @mailings.get(id)
  history = @history_of(player)
  is_corrected = @corrected.has(player)
  if @is_offered(player, id, posted, history, is_corrected, now) { posted.mailing } else { none }
}

// The mailing is open, its date has come, and the player hasn't chosen another of its group. Their
// stored facts qualify them for it, or they've claimed from it and could have lost it since.
spec fn State.offers(self, player: PlayerId, id: MailingId, now: Moment) -> Bool {
  posted = @mailings.row(id) else return false
  posted.status is :open
    and posted.mailing.as_of <= now
    and not @chose_another(player, id)
    and (eligibility.qualifies(@stored_history(player), posted.mailing)
      or (@claimed.row((player, id)) is not none
        and (posted.mailing.can_be_lost() or @was_corrected(player))))
}

spec fn State.was_corrected(self, player: PlayerId) -> Bool { @corrected.row(player) is not none }

spec fn State.group_of(self, id: MailingId) -> GroupId? { (try @mailings.row(id)).mailing.group }

spec fn State.chose_another(self, player: PlayerId, id: MailingId) -> Bool {
  @group_of(id) is some(group)
    and @chosen.row((player, group)) is some(chosen)
    and chosen.mailing != id
}

// The order in which a player's facts were read makes no difference.
proof fn State.any_history_decides(self, player: PlayerId, history: [Fact], mailing: Mailing) {
  require @is_history_of(player, history)

  claim eligibility.qualifies(history, mailing)
    == eligibility.qualifies(@stored_history(player), mailing)

  eligibility.later_facts_change_nothing(history, @stored_history(player), mailing)
}

spec fn State.left_of(self, player: PlayerId, id: MailingId, item: Text) -> Int {
  granted = if @mailings.row(id) is some(posted) { count_of(posted.mailing.items, item) } else { 0 }
  granted - if @claimed.row((player, id)) is some(total) { count_of(total.items, item) } else { 0 }
}

spec fn State.has_leftovers(self, player: PlayerId, id: MailingId) -> Bool {
  any item: Text { @left_of(player, id, item) > 0 }
}

// Confirmed claims are kept, so that a repeated confirmation can be told from a mistaken one.
pub fn State.confirm(edit self, player: PlayerId, id: ClaimId) {
  // A claim's own id ends it. Any other changes nothing, and is accepted only as a repeat.
  claim if (old self).unconfirmed.row(player) is some(pending) and pending.id == id {
    succeeds and @unconfirmed.row(player) is none and @confirmed.row((player, id)) == pending
  } else if (old self).confirmed.row((player, id)) is not none {
    succeeds and identical(self, old self)
  } else {
    fails Refusal.no_such_claim and identical(self, old self)
  }

  claim identical(self, State { ..old self, unconfirmed: @unconfirmed, confirmed: @confirmed })
  claim @unconfirmed.differs_only_at((old self).unconfirmed, player)
  claim @confirmed.differs_only_at((old self).confirmed, (player, id))

  if @unconfirmed.get(player) is some(pending) and pending.id == id {
    @confirmed.insert((player, id), pending)
    @unconfirmed.remove(player)
  } else if not @confirmed.has((player, id)) {
    fail Refusal.no_such_claim
  }
}
