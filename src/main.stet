// relay --listen HOST:PORT
//
// A live text relay. TOKENS lists the callers, as in `ann:TOKEN,bo:TOKEN`, and DATA names the
// folder that holds what's saved. README.md has the protocol.
import cli
import net
import system
import tasks
import server/config
import server/listener
import server/saved_state
import ./presence { Roster, Presence }
import ./privacy
import ./state { database }
import ./talk

data Options is cli.Cli {
  listen: net.Address,  // where callers connect
}

fn run_listener(address: net.Address, tokens: config.Tokens) {
  has_listened = listener.serve(
    address.host,
    address.port,
    talk.options,
    port => Console.line("listening on {address.line_with_port(port)}"),
    connection => talk.handle_connection(edit connection, tokens),
    talk.send_goodbye,
  )
  if not has_listened { tasks.quit(1) }
}

// The exit code is 2 for a bad setting, 3 if the data is in use, 4 if it's damaged, and 1 for any
// other failure.
pub fn main() {
  system.private_file_modes()  // so that this machine's other users can't read what it saves
  options = cli.read<Options>("relay")
  tokens = config.tokens_from_env("TOKENS")
  with saved_state.Store = database.open(), Presence = Roster() {
    database.upkeep().run(() => run_listener(options.listen, tokens))
  }
}
