// Carries out each request. A write returns once it's on disk, and a read sees only what's on disk.
import error
import server/rules
import server/store
import ./access { Caller }
import ./protocol { Collection, Confirmation, error_reply, Reply, Request }
import ./refusal { Refusal }
import ./state { database }

pub fn respond(caller: Caller, request: Request) -> Reply {
  run(caller, request) catch e {
    match e {
      Refusal(refusal) => error_reply(refusal.name, refusal.message)
      error.Error(failure) => {
        Log.line("the store failed: {failure}")
        error_reply("unavailable", "this may or may not have been saved, so send it again later")
      }
    }
  }
}

fn run(caller: Caller, request: Request) -> Reply {
  if not caller.role.may_send(request) { fail Refusal.forbidden }

  match request {
    :post(mailing) => {
      database.change(rules.no_caller(), (state, _) => state.post(mailing))
      Log.line("{caller.name} posted {mailing.id}")
      :ok
    }
    :recall(recall) => {
      database.change(rules.no_caller(), (state, tx) => {
        tx.allow_when_full()  // A mistaken gift has to be stopped even when space is short.
        state.recall(recall.id)
      })

      Log.line("{caller.name} recalled {recall.id}")
      :ok
    }
    :list(page) => :mailings(database.state().listing(page.after))
    :record(batch) => {
      database.change(rules.no_caller(), (state, _) => state.record_all(batch.facts))
      :ok
    }
    :login(login) => {
      now = Clock.now()
      :mailbox(
        store.read_state(database.state(), state => state.mailbox(login.player, login.after, now))
      )
    }
    :collect(Collection { player, mailing, inventory }) => {
      // Game servers tell claims apart by id. A counter would repeat ids after a restored backup.
      made = database.change(rules.no_caller(), (state, tx) => {
        // allow(slow-guard): an id is a few dozen bytes.
        state.collect(player, mailing, inventory, tx.now, tx.new_id())
      })

      :claimed(made)
    }
    :confirm(Confirmation { player, id }) => {
      database.change(rules.no_caller(), (state, _) => state.confirm(player, id))
      :ok
    }
  }
}
