// Handles one connection. A write is confirmed only once it's on disk, and a read sees only what's
// on disk.
import error
import net
import tasks
import server/listener
import server/rules
import server/store
import ./access { Accounts, Role }
import ./commands { Replies }
import ./health
import ./protocol { Command }
import ./queries
import ./rejection { Rejection }
import ./scanning
import ./settling
import ./state { database }

const max_line_size = 16_384
const max_batch_size = 1_000
const rows_per_step = 1_000

// A scanner may be silent for hours while it reads a tape.
const signed_in_idle_timeout = 24h

pub const options: listener.Options = listener.Options {
  idle_timeout: 30s,
  shutdown_timeout: 4s,
  files_per_connection: 0,
}

pub data Settings { accounts: Accounts, recent_period: Duration, max_files: Size }

pub fn handle_connection(edit connection: listener.Connection, settings: Settings) {
  // Nothing is answered before sign-in, or in any role but the one that the token gave.
  claim before respond(_, _, role, _) { last Accounts.sign_in returned given and given == role }

  connection.mark_idle()
  greeting = connection.read_line(max_line_size)
  role = settings.accounts.sign_in(connection.socket, protocol.parse_sign_in(greeting)) catch _ {
    return connection.send("ERR denied\n")
  }

  connection.send("OK\n")
  connection.idle_timeout = signed_in_idle_timeout
  loop {
    connection.mark_idle()  // A shutdown doesn't wait for a connection that is between requests.
    line = connection.read_line(max_line_size)
    replies = respond(edit connection, line, role, settings) catch e {
      match e {
        Rejection(reason) => {
          var refusal = Replies {}
          refusal.reject(reason, role)
          refusal
        }
        error.Error(failure) => {
          Log.line("the store failed: {failure}")
          Replies { text: "ERR down\n", is_last: true }
        }
      }
    }

    connection.send(replies.text)
    if replies.is_last { return }
  }
}

fn respond(
  edit connection: listener.Connection,
  line: [u8],
  role: Role,
  settings: Settings,
) -> Replies {
  claim before queries.run(_, query, _) { protocol.may_ask(role, :query(query)) }
  claim before commands.run_batch(_, _, giver, _, _) { giver == role }
  claim before scanning.end(_, location, _, _, _) { role == :scanner(location) }
  claim before settling.step(_, location, _) { role == :scanner(location) }

  match protocol.parse(line, role) {
    :query(query) => {
      recent = health.recent_window(Clock.now(), settings.recent_period)

      // A query may read every work, so it gets a task that takes turns with the others.
      Replies {
        text: store.read_state(database.state(), state => queries.run(state, query, recent)),
      }
    }
    :command(first) => {
      batch = gather_batch(edit connection, first, role)
      database.change(
        rules.no_caller(),
        (state, tx) => commands.run_batch(edit state, batch, role, tx.now, settings.max_files),
      )
    }
    :end(location, sweep, total) => {
      database.change(
        rules.no_caller(),
        (state, tx) => scanning.end(edit state, location, sweep, total, tx.now),
      )
      settle(location)
      Replies { text: "OK\n" }
    }
  }
}

// Takes the commands that have already arrived after `first`, so that they share one write to the
// disk. Any other line is left for `handle_connection` to answer in its turn.
fn gather_batch(
  edit connection: listener.Connection,
  take first: Command,
  role: Role,
) -> List<Command> {
  proved require protocol.may_give(role, first)
  claim every command in result { protocol.may_give(role, command) }

  var batch: List<Command> = [first]
  while batch.size < max_batch_size {
    end = connection.buffered().find('\n') else break
    if end > max_line_size { break }
    request = protocol.parse(connection.buffered()[..end], role) catch _ { break }
    :command(command) = take request else break
    batch.push(command)
    connection.skip(end + 1)
  }

  batch
}

fn settle(location: Str) {
  while database.state().is_settling(location) {
    database.change(
      rules.no_caller(),
      (state, _) => settling.step(edit state, location, rows_per_step),
    )
  }
}

// Settles the sweeps whose END was cut short, as by a crash or a full disk.
pub fn finish_sweeps() {
  while tasks.sleep(10s) is :woke {
    for location in database.state().locations.all().keys() {
      settle(location) catch e { Log.line("can't settle the sweep at {location}: {e}") }
    }
  }
}

pub fn send_goodbye(socket: net.Conn, reason: listener.EndReason) {
  match reason {
    :full => _ = Net.write(socket, "ERR down\n")
    :too_long => _ = Net.write(socket, "ERR syntax\n")
    :draining | :idle | :stopped(_) | :closed | :aborted => {}
  }
}
