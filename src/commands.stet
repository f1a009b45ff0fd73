// Carries out each request. A write returns once it's on disk, and a read sees only what's on disk.
import error
import server/rules
import ./protocol { error_reply, Reply, Request }
import ./refusal { Refusal }
import ./state { database }

pub fn respond(request: Request) -> Reply {
  run(request) catch e {
    match e {
      Refusal(refusal) => error_reply(refusal.name, refusal.message)
      error.Error(failure) => {
        Log.line("the store failed: {failure}")
        error_reply("unavailable", "this may or may not have been saved, so send it again later")
      }
    }
  }
}

fn run(request: Request) -> Reply {
  match request {
    :post(mailing) => {
      database.change(rules.no_caller(), (state, _) => state.post(mailing))
      :ok
    }
  }
}
