// Handles one connection. A write is confirmed only once it's on disk, and a read sees only what's
// on disk.
import error
import net
import tasks
import server/listener
import server/rules
import ./access { Accounts, Role }
import ./commands
import ./health
import ./protocol
import ./rejection { Rejection }
import ./reports
import ./scanning
import ./settling
import ./state { database }

const max_line_size = 16_384
const rows_per_step = 1_000

// A scanner may be silent for hours while it reads a tape.
const signed_in_idle_timeout = 24h

pub const options: listener.Options = listener.Options {
  idle_timeout: 30s,
  shutdown_timeout: 4s,
  files_per_connection: 0,
}

pub data Settings { accounts: Accounts, recent_period: Duration, max_files: Int }

pub fn handle_connection(edit connection: listener.Connection, settings: Settings) {
  connection.mark_idle()
  greeting = connection.read_line(max_line_size)
  role = settings.accounts.sign_in(connection.socket, protocol.parse_sign_in(greeting)) catch _ {
    return connection.send("ERR denied\n")
  }

  connection.send("OK\n")
  connection.idle_timeout = signed_in_idle_timeout
  loop {
    connection.mark_idle()  // A shutdown doesn't wait for a connection that is between requests.
    line = connection.read_line(max_line_size)
    reply = respond(line, role, settings) catch e {
      match e {
        Rejection(reason) if is_fatal(reason, role) => return connection.send("ERR {reason.name}\n")
        Rejection(reason) => "ERR {reason.name}\n"
        error.Error(failure) => {
          Log.line("the store failed: {failure}")
          return connection.send("ERR down\n")
        }
      }
    }

    connection.send(reply)
  }
}

// After a line that isn't a request, the client may be speaking another protocol. After any error,
// a scanner's later lines mustn't be run, since they could complete a sweep that has a hole in it.
fn is_fatal(reason: Rejection, role: Role) -> Bool { reason is :syntax or role is :scanner(_) }

fn respond(line: [u8], role: Role, settings: Settings) -> Text {
  match protocol.parse(line, role) {
    :query(query) => reports.run(
      database.state(),
      query,
      health.recent_window(Clock.now(), settings.recent_period),
    )
    :command(command) => database.change(
      rules.no_caller(),
      (state, tx) => commands.run(edit state, command, tx.now, settings.max_files),
    )
    :end(location, sweep, total) => {
      database.change(
        rules.no_caller(),
        (state, tx) => scanning.end(edit state, location, sweep, total, tx.now),
      )
      settle(location)
      "OK\n"
    }
  }
}

fn settle(location: Str) {
  while database.state().is_settling(location) {
    database.change(
      rules.no_caller(),
      (state, _) => settling.step(edit state, location, rows_per_step),
    )
  }
}

// Settles the sweeps whose END was cut short, as by a crash or a full disk.
pub fn finish_sweeps() {
  while tasks.sleep(10s) is :woke {
    for location in database.state().locations.all().keys() {
      settle(location) catch e { Log.line("can't settle the sweep at {location}: {e}") }
    }
  }
}

pub fn send_goodbye(socket: net.Conn, reason: listener.EndReason) {
  match reason {
    :full => _ = Net.write(socket, "ERR down\n")
    :too_long => _ = Net.write(socket, "ERR syntax\n")
    :draining | :idle | :stopped(_) | :closed | :aborted => {}
  }
}
