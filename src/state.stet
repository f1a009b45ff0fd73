// The stored data. Its parts, in state/, hold every way to read or change it.
part state/posting, state/histories, state/stats, state/offers, state/mailboxes, state/claims
part state/safeguards

import json { Json }
import server/saved_state
import server/store
import ./eligibility
import ./history { Fact, Report }
import ./inventory { Inventory }
import ./items { comes_before, count_of, Items }
import ./mailings { Mailing }
import ./names { ClaimId, GroupId, MailingId, PlayerId, RequestKey, Stat }
import ./refusal { Refusal }

// Mailboxes and the list of mailings both come in pages.
const page_size = 50

// The whole of a fact is its id, so that reporting it twice stores it once.
type FactId = (PlayerId, Stat, Moment, Int)
data Reported {}

// Marks a stat that a stored fact has been about, even if that fact was withdrawn later.
data Recorded {}

// Older builds kept no table of stats, so the facts are read once to fill it. `after` holds the
// id of the last one that has been read.
type Survey = after(FactId?) | done

// Marks a player who has had a fact withdrawn. Only they can have claimed from a mailing that no
// late fact could cost them, and yet not qualify for it.
data LostFact {}

// A recalled mailing is kept, so that its id can't be used for another gift.
pub type Status = open | recalled
data Posted { status: Status, mailing: Mailing }

data MailingIndexes { status: store.Index<Text> }

MailingIndexes is store.Indexes<MailingId, Posted> {
  fn add_keys(edit self, _id: MailingId, posted: Posted) { @status.add(posted.status.name) }
}

// Items that have left a player's mailbox, for a game server to grant.
pub data Claim is Json { id: ClaimId, mailing: MailingId, items: Items }

// The total of one player's claims on one mailing, whether they're confirmed or not.
data Claimed { items: Items }

// The mailing of a group that a player first claimed from. It's kept by group, so that finding it
// costs the same however many mailings the group has had.
data Chosen { mailing: MailingId }

// Marks a key that a `collect` came with, once that has been answered with a claim.
data Used {}

// The tables that grow with the number of players are on disk.
pub type State {
  mailings: store.Table<MailingId, Posted, store.InMemory, MailingIndexes> = store.Table(),
  facts: store.Table<FactId, Reported, store.OnDisk> = store.Table(),
  claimed: store.Table<(PlayerId, MailingId), Claimed, store.OnDisk> = store.Table(),
  unconfirmed: store.Table<PlayerId, Claim, store.OnDisk> = store.Table(),
  confirmed: store.Table<(PlayerId, ClaimId), Claim, store.OnDisk> = store.Table(),
  chosen: store.Table<(PlayerId, GroupId), Chosen, store.OnDisk> = store.Table(),
  lost_facts: store.Table<PlayerId, LostFact, store.OnDisk> = store.Table(),
  stats: store.Table<Stat, Recorded, store.OnDisk> = store.Table(),
  used_keys: store.Table<(PlayerId, RequestKey), Used, store.OnDisk> = store.Table(),
  survey: Survey = :after(none),
}

pub State is store.Tables { lost_facts as "corrected" }  // the name that it was first saved under

pub fn State.new() -> State { State {} }

pub const database = saved_state.Database<State>.new()
