// notes --listen HOST:PORT [--data DIR]
//
// Keeps a collection of linked notes in step across devices. The variable DEVICES has each device's
// name and token, as in `laptop:TOKEN,tablet:TOKEN`. README.md describes the protocol.
import cli
import net
import system
import tasks
import server/config
import server/listener
import server/rules
import server/saved_state
import ./state { database }
import ./talk
import ./visits

data Options is cli.Cli {
  listen: net.Address,  // where devices connect
  data: cli.File?,      // the folder that holds the notes (data by default)
}

fn run_listener(address: net.Address, tokens: config.Tokens) {
  has_listened = listener.serve(
    address.host,
    address.port,
    talk.options,
    port => Console.line("listening on {address.line_with_port(port)}"),
    connection => talk.handle_connection(edit connection, tokens),
    talk.send_goodbye,
  )
  if not has_listened { tasks.quit(1) }
}

fn record_start() {
  skip = visits.random_skip(database.state().revision)
  database.change(rules.no_caller(), (state, tx) => {
    tx.allow_when_full()
    state.start(skip, tx.now)
  })
}

fn main() {
  system.private_file_modes()  // so that this machine's other users can't read the notes
  options = cli.read<Options>("notes")
  tokens = config.tokens_from_env("DEVICES")
  folder: Path = options.data?.path() else "data"
  with saved_state.Store = database.open_in(folder, saved_state.Options {}) {
    record_start()
    database.upkeep().run(() => run_listener(options.listen, tokens))
  }
}
