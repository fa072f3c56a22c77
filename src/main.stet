// CURATORS=name:token,… SCANNERS=location:token,… census --listen HOST:PORT [--data DIR]
//
// Collects storage audit reports, and tells curators which works need repair. README.md has the
// protocol.
import cli
import net
import system
import tasks
import server/listener
import server/saved_state
import ./access { Accounts }
import ./state { database }
import ./talk

data Options is cli.Cli {
  listen: net.Address,  // where scanners and curators connect
  data: cli.File?,      // the folder that holds the census (data by default)
}

fn run_listener(address: net.Address, accounts: Accounts) {
  has_listened = listener.serve(
    address.host,
    address.port,
    talk.options,
    port => Console.line("listening on {address.line_with_port(port)}"),
    connection => talk.handle_connection(edit connection, accounts),
    talk.send_goodbye,
  )
  if not has_listened { tasks.quit(1) }
}

fn main() {
  system.private_file_modes()
  options = cli.read<Options>("census")
  accounts = access.read_accounts()
  data: Path = options.data?.path() else "data"
  with saved_state.Store = database.open_in(data, saved_state.Options {}) {
    database.upkeep().run(() => run_listener(options.listen, accounts))
  }
}
