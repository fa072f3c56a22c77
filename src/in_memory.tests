// The real code without its network and disk, for tests that make many requests or edit the tables.
import ./access { Role }
import ./commands
import ./health
import ./protocol
import ./queries
import ./scanning
import ./state { State }

pub data Server { state: State = State {}, now: Moment = Moment.epoch() }

// Unlike the store, this keeps any edits that a rejected request made, so that a test sees them.
pub fn Server.ask(edit self, line: Str, role: Role = :curator) -> Text {
  {
    match protocol.parse(line, role) {
      :query(query) => queries.run(@state, query, health.recent_window(@now, 24h * 90))
      :command(command) => commands.run_batch(edit @state, [command], role, @now, 99).text
      :end(location, sweep, total) => {
        scanning.end(edit @state, location, sweep, total, @now)
        Text("OK\n")
      }
    }
  } catch reason {
    "ERR {reason.name}\n"
  }
}

// Sends a scanner's request, with the latest sweep's number and count of reports, plus any errors.
pub fn Server.scan(
  edit self,
  location: Str,
  verb: Str,
  sweep_error: Int = 0,
  count_error: Int = 0,
  file: Str = "junk a",
) -> Text {
  sweep = @state.location(location).sweep
  number = sweep.number + sweep_error
  count = sweep.reports + count_error
  line = match verb {
    "FILE" => "FILE {number} {count} {file}"
    "END" => "END {number} {count}"
    else => "{verb} {number}"
  }

  @ask(line, :scanner(location))
}

// A curator sends the lines, and each has to get `OK`.
pub fn Server.declare(edit self, lines: [Text]) {
  for line in lines { expect @ask(line) == "OK\n" }
}

// Begins a sweep, and leaves it open. Each file is a checksum and a name.
pub fn Server.report(edit self, location: Str, files: [Text]) {
  expect @ask("BEGIN", :scanner(location)).starts_with("OK ")
  for file in files {
    expect @scan(location, "FILE", count_error: 1, file: file) == ""
  }
}

// The atlas is healthy at five locations that share nothing.
pub fn five_copies() -> Server {
  var server = Server {}
  server.declare(["DEPOSIT atlas atlas 3"])
  for location in ["annex", "annex2", "cloud", "tape", "vault"] {
    server.declare(["LOCATION {location}", "PLACE atlas {location} a"])
    server.report(location, ["atlas a"])
  }

  server
}
