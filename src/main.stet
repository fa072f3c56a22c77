// CURATORS=name:token,… SCANNERS=location:token,… census --listen HOST:PORT [OPTIONS]
//
// Collects storage audit reports, and tells curators which works need repair. README.md has the
// protocol.
import cli
import net
import system
import tasks
import server/listener
import server/saved_state
import ./access
import ./state { database }
import ./talk

type Days = Int where 1 <= it <= 36_500

data Options is cli.Cli {
  listen: net.Address,           // where scanners and curators connect
  data: cli.File?,               // the folder that holds the census (data by default)
  recent_days: Days = 90,        // how long a verified copy counts for
  max_files: Size = 10_000_000,  // how many files one location may have
}

fn run_listener(address: net.Address, settings: talk.Settings) {
  has_listened = listener.serve(
    address.host,
    address.port,
    talk.options,
    port => Console.line("listening on {address.line_with_port(port)}"),
    connection => talk.handle_connection(edit connection, settings),
    talk.send_goodbye,
    background: talk.finish_sweeps,
  )
  if not has_listened { tasks.quit(1) }
}

fn main() {
  system.private_file_modes()
  options = cli.read<Options>("census")
  settings = talk.Settings {
    accounts: access.read_accounts(),
    recent_period: 24h * options.recent_days,
    max_files: options.max_files,
  }

  data: Path = options.data?.path() else "data"

  // Changes are limited by their number of rows. A limit in bytes could block a sweep for good.
  store_options = saved_state.Options { max_change_bytes: system.no_limit }
  with saved_state.Store = database.open_in(data, store_options) {
    database.upkeep().run(() => run_listener(options.listen, settings))
  }
}
