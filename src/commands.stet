// Carries out each request. A write returns once it's on disk, and a read sees only what's on disk.
import error
import server/rules
import server/saved_state
import server/store
import ./access { Caller }
import ./protocol {
  Collection, Confirmation, Correction, error_reply, refusal_reply, Reply, Request, Withdrawn,
}
import ./refusal { Refusal }
import ./state { Claim, database, State }

pub fn respond(caller: Caller, request: Request) -> Reply {
  // **Roles.** The state is reached only for the right role, and with what the request said.
  claim before State.post(_, mailing) {
    caller.role is :staff and request is :post(sent) and identical(mailing, sent)
  }

  claim before State.recall(_, id) {
    caller.role is :staff and request is :recall(sent) and id == sent.id
  }

  claim before State.listing(_, after) {
    caller.role is :staff and request is :list(sent) and after == sent.after
  }

  claim before State.record_all(_, reports, max_facts) {
    caller.role is :game_server and max_facts == 100_000 and match request {
      :record(sent) => reports == sent.facts
      :withdraw(sent) => reports == sent.record
      else => false
    }
  }

  claim before State.withdraw_all(_, reports) {
    caller.role is :game_server and request is :withdraw(sent) and reports == sent.facts
  }

  claim before State.mailbox(_, player, after, now) {
    caller.role is :game_server
      and (any Clock.now() returned time { now == time.round_down(1ms) })
      and request is :login(sent)
      and player == sent.player
      and after == sent.after
  }

  claim before State.collect(_, player, id, inventory, _, _, key) {
    caller.role is :game_server
      and request is :collect(sent)
      and player == sent.player
      and id == sent.mailing
      and identical(inventory, sent.inventory)
      and key == sent.key
  }

  claim before State.confirm(_, player, id) {
    caller.role is :game_server
      and request is :confirm(sent)
      and player == sent.player
      and id == sent.id
  }

  // A failure is never passed off as a success.
  claim if result is not :error(_) {
    any run(_, _) returned reply { identical(reply, result) }
  }

  run(caller, request) catch e {
    match e {
      Refusal(refusal) => refusal_reply(refusal)
      error.Error(failure) => {
        Log.line("the store failed: {failure}")
        error_reply("unavailable", "this may or may not have been saved, so send it again later")
      }
    }
  }
}

fn run(caller: Caller, request: Request) -> Reply {
  // **Acknowledging.** A write is answered only once the store has saved it.
  claim if succeeds and request is not (:list(_) | :login(_)) {
    saved_state.Database.change returned _
  }

  claim if succeeds and result is :claimed(made) {
    any saved_state.Database<State>.change<Claim>(_, _) returned saved { identical(saved, made) }
  }

  claim if succeeds and result is :withdrawn(withdrawn) {
    any saved_state.Database<State>.change<Int>(_, _) returned saved { saved == withdrawn.count }
  }

  // **One step.** A request makes one change or reads one version, so nobody sees half of another.
  claim saved_state.Database.change.calls.size + saved_state.Database.state.calls.size <= 1

  // A write from the right role always gets as far as the store.
  claim match request {
    :post(_) | :recall(_) => if caller.role is :staff { saved_state.Database.change called }
    :record(_) | :withdraw(_) | :collect(_) | :confirm(_) => if caller.role is :game_server {
      saved_state.Database.change called
    }
    :list(_) | :login(_) => saved_state.Database.change never called
  }

  if not caller.role.may_send(request) { fail Refusal.forbidden }

  match request {
    :post(mailing) => {
      database.change(rules.no_caller(), (state, _) => state.post(mailing))
      Log.line("{caller.name} posted {mailing.id}")
      :ok
    }
    :recall(recall) => {
      database.change(rules.no_caller(), (state, tx) => {
        tx.allow_when_full()  // A mistaken gift has to be stopped even when space is short.
        state.recall(recall.id)
      })

      Log.line("{caller.name} recalled {recall.id}")
      :ok
    }
    :list(page) => :mailings(database.state().listing(page.after))
    :record(batch) => {
      database.change(rules.no_caller(), (state, _) => state.record_all(batch.facts))
      :ok
    }
    :withdraw(Correction { facts, record }) => {
      count = database.change(rules.no_caller(), (state, _) => state.correct(facts, record))
      :withdrawn(Withdrawn { count })
    }
    :login(login) => {
      // A change's time is in whole milliseconds. With a finer one, a login could list a gift that
      // `collect` would still refuse.
      now = Clock.now().round_down(1ms)
      :mailbox(
        store.read_state(database.state(), state => state.mailbox(login.player, login.after, now))
      )
    }
    :collect(Collection { player, mailing, inventory, key }) => {
      // Game servers tell claims apart by id. A counter would repeat ids after a restored backup.
      made = database.change(rules.no_caller(), (state, tx) => {
        // allow(slow-guard): an id is a few dozen bytes.
        state.collect(player, mailing, inventory, tx.now, tx.new_id(), key)
      })

      :claimed(made)
    }
    :confirm(Confirmation { player, id }) => {
      database.change(rules.no_caller(), (state, _) => state.confirm(player, id))
      :ok
    }
  }
}
