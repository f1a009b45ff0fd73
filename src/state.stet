// The stored data, and every change that can be made to it.
import server/saved_state
import server/store
import ./mailings { Mailing }
import ./names { MailingId }
import ./refusal { Refusal }

data Posted { mailing: Mailing }

pub type State { mailings: store.Table<MailingId, Posted> = store.Table() }

pub State is store.Tables

pub const database = saved_state.Database<State>.new()

pub State is saved_state.Stored {
  fn rules(_before: State, _after: State, edit _tx: saved_state.Tx) {}
}

// ## Mailings

// Posting the same mailing again does nothing, so staff can retry without sending a second gift.
pub fn State.post(edit self, mailing: Mailing) {
  if @mailings.get(mailing.id) is some(posted) {
    if posted.mailing != mailing { fail Refusal.id_in_use }
    return
  }

  @mailings.insert(mailing.id, Posted { mailing })
}
