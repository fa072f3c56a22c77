// Carries out the requests that write.
import ./catalog
import ./protocol { Command }
import ./scanning
import ./state { State }

// Returns the reply. A report on a file has none, so that a scanner can stream without reading.
pub fn run(edit state: State, command: Command, now: Moment, max_files: Int) -> Text {
  match command {
    :location(name, points) => catalog.declare_location(edit state, name, points)
    :deposit(id, checksum, needed) => catalog.deposit(edit state, id, checksum, needed)
    :withdraw(id) => catalog.withdraw(edit state, id)
    :place(id, location, name) => catalog.place(edit state, id, location, name)
    :unplace(id, location) => catalog.unplace(edit state, id, location)
    :begin(location) => return "OK {scanning.begin(edit state, location)}\n"
    :file(location, report) => {
      scanning.record(edit state, location, report, now, max_files)
      return ""
    }
    :abandon(location, sweep) => scanning.abandon(edit state, location, sweep)
  }

  "OK\n"
}
