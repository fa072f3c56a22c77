// Carries out the requests that write.
import ./catalog
import ./protocol { Command }
import ./state { State }

// Returns the reply.
pub fn run(edit state: State, command: Command) -> Text {
  match command {
    :location(name, points) => catalog.declare_location(edit state, name, points)
    :deposit(id, checksum, needed) => catalog.deposit(edit state, id, checksum, needed)
    :withdraw(id) => catalog.withdraw(edit state, id)
    :place(id, location, name) => catalog.place(edit state, id, location, name)
    :unplace(id, location) => catalog.unplace(edit state, id, location)
  }

  "OK\n"
}
