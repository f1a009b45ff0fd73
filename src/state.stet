// The stored data, and every change that can be made to it.
import json { Json }
import server/saved_state
import server/store
import ./eligibility
import ./history { Fact, Report }
import ./items { Items }
import ./mailings { Mailing }
import ./names { MailingId, PlayerId, Stat }
import ./refusal { Refusal }

// A login reads all of a player's facts. This allows 27 a day for ten years.
const max_facts_per_player = 100_000

const page_size = 50

// The whole of a fact is its key, so that reporting it twice stores it once.
type FactKey = (PlayerId, Stat, Moment, Int)
data Reported {}

data Posted { mailing: Mailing }

// The tables that grow with the number of players are on disk.
pub type State {
  mailings: store.Table<MailingId, Posted> = store.Table(),
  facts: store.Table<FactKey, Reported, store.OnDisk> = store.Table(),
}

pub State is store.Tables

pub const database = saved_state.Database<State>.new()

pub State is saved_state.Stored {
  fn rules(_before: State, _after: State, edit _tx: saved_state.Tx) {}
}

// ## Mailings

// Posting the same mailing again does nothing, so staff can retry without sending a second gift.
pub fn State.post(edit self, mailing: Mailing) {
  if @mailings.get(mailing.id) is some(posted) {
    if posted.mailing != mailing { fail Refusal.id_in_use }
    return
  }

  if mailing.is_impossible() { fail Refusal.impossible }
  @mailings.insert(mailing.id, Posted { mailing })
}

// ## Histories

pub fn State.record(edit self, report: Report, max_facts: Size = max_facts_per_player) {
  key: FactKey = (report.player, report.stat, report.at, report.value)
  if @facts.has(key) { return }
  if @facts.count_under(report.player) >= max_facts { fail Refusal.history_full }
  @facts.insert(key, Reported {})
}

fn State.history_of(self, player: PlayerId) -> List<Fact> {
  @facts.all().under(player).keys().map(((_, stat, at, value)) => Fact { stat, value, at })
}

// ## Mailboxes

// A mailing as a player sees it.
pub data Mail { id: MailingId, subject: Text, body: Text, items: Items }

// One page of a player's mail. If there's more, `next` is the `after` for the following page.
pub data Mailbox is Json { mail: List<Mail>, next: MailingId? }

// Works out a player's mail from their history. Nothing is saved, so a login costs no storage, and
// its time can't affect any later answer.
pub fn State.mailbox(self, player: PlayerId, after: MailingId?, now: Moment) -> Mailbox {
  history = @history_of(player)
  var mail = List<Mail>()
  for row in @mailings.all().after(after) {
    mailing = row.value().mailing
    if now < mailing.as_of or not eligibility.is_eligible(history, mailing) { continue }
    if mail.size == page_size { return Mailbox { mail, next: mail[page_size - 1].id } }
    mail.push(Mail {
      id: mailing.id,
      subject: mailing.subject,
      body: mailing.body,
      items: mailing.items,
    })
  }

  Mailbox { mail, next: none }
}
