// Carries out the requests that write.
import ./catalog
import ./protocol { Command }
import ./state { State }

// Returns the reply.
pub fn run(edit state: State, command: Command) -> Text {
  match command {
    :location(name, points) => catalog.declare_location(edit state, name, points)
  }

  "OK\n"
}
