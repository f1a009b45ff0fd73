// STAFF_TOKENS=NAME:TOKEN,… GAME_TOKENS=NAME:TOKEN,… mailboxes --listen HOST:PORT
//
// A server of reward mailboxes for a game's players. README.md describes its protocol.
import cli
import net
import system
import tasks
import server/listener
import server/saved_state
import server/saved_state_disk
import ./access { Tokens }
import ./commands
import ./state { database }
import ./survey
import ./talk

// No request has a way to the data that skips a connection's token or its role.
claim never uses commands.respond except [talk.handle_connection]

// Nothing reaches the store but the survey and the listener, which has a claim of its own.
claim never uses saved_state.Database.change except [survey.survey_stats, listen]
claim never uses saved_state.Database.state except [survey.survey_stats, listen]

data Options is cli.Cli {
  listen: net.Address,  // where staff and game servers connect
}

fn serve(address: net.Address, tokens: Tokens) {
  // No request is judged before the stats of an older build's facts are known.
  claim before talk.handle_connection(_, _) { survey.survey_stats returned _ }

  survey.survey_stats()
  listen(address, tokens)
}

fn listen(address: net.Address, tokens: Tokens) {
  // A connection reaches the store only through `respond`, which checks its role.
  claim never uses saved_state.Database.change except [commands.respond]
  claim never uses saved_state.Database.state except [commands.respond]
  claim never uses saved_state.Store except [commands.respond]

  has_listened = listener.serve(
    address.host,
    address.port,
    talk.options,
    port => Console.line("listening on {address.line_with_port(port)}"),
    connection => talk.handle_connection(edit connection, tokens),
    talk.send_goodbye,
  )
  if not has_listened { tasks.quit(1) }
}

// The exit code is 2 for a bad setting, 3 if the data is in use, 4 if it's damaged, and 1 for any
// other failure.
fn main() {
  system.private_file_modes()  // so that this machine's other users can't read what it saves
  options = cli.read<Options>("mailboxes")
  tokens = Tokens.from_env()
  with saved_state.Store = saved_state_disk.open(database) {
    database.upkeep().run(() => serve(options.listen, tokens))
  }
}
