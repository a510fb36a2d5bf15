// EDITORS=NAME:TOKEN,… house-style --listen HOST:PORT [--data DIR]
//
// Applies a newspaper's style sheet to copy as it streams through. README.md has the protocol.

import cli
import net
import settings
import system
import tasks
import server/config
import server/listener
import server/saved_state
import ./state { database }
import ./talk

// Only a revision changes the store, and talk.handle_connection says who may make one.
claim never uses saved_state.Database.change except [talk.revise]
claim never uses talk.revise except [talk.handle_connection]

data Options is cli.Cli {
  listen: net.Address,  // where clients connect
  data: cli.File?,      // the folder that holds the style sheet (data by default)
}

fn run_listener(address: net.Address, editors: config.Tokens) {
  has_listened = listener.serve(
    address.host,
    address.port,
    talk.options,
    port => Console.line("listening on {address.line_with_port(port)}"),
    connection => talk.handle_connection(edit connection, editors),
    talk.send_goodbye,
  )
  if not has_listened { tasks.quit(1) }
}

// The exit code is 2 for a bad setting, 3 if the data is in use, 4 if it's damaged, and 1 for any
// other failure.
fn main() {
  system.private_file_modes()  // so that this machine's other users can't read what it saves
  options = cli.read<Options>("house-style")
  folder: Path = options.data?.path() else "data"
  editors = if settings.has("EDITORS") {
    config.tokens_from_env("EDITORS")
  } else {
    config.empty_tokens()
  }

  with saved_state.Store = database.open_in(folder, saved_state.Options {}) {
    database.upkeep().run(() => run_listener(options.listen, editors))
  }
}
