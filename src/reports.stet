// Answers the requests that only read.
import ./protocol { Query }
import ./state { State }

// Returns the reply.
pub fn run(state: State, query: Query) -> Text {
  match query {
    :locations => locations(state)
  }
}

fn locations(state: State) -> Text {
  var reply = "OK {state.locations.size()}\n"
  for row in state.locations.all() {
    reply.add(row.key())
    for point in row.value().points_of_failure { reply.add(" {point}") }
    reply.add("\n")
  }

  reply
}
