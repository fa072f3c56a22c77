// Answers the requests that only read.
import ./health { Window }
import ./protocol { Query }
import ./state { State }
import ./sweeps { Sweep }

// Returns the reply.
pub fn run(state: State, query: Query, recent: Window) -> Text {
  match query {
    :locations => locations(state)
    :work(id) => copies_of(state, id, recent)
    :sweep(location) => "OK {progress(state.location(location).sweep)}\n"
  }
}

fn progress(sweep: Sweep) -> Text { "{sweep.number} {sweep.phase.name} {sweep.reports}" }

fn locations(state: State) -> Text {
  var reply = "OK {state.locations.size()}\n"
  for row in state.locations.all() {
    site = row.value()
    last_ended = site.last_ended.map(timestamp) else "never"
    reply.add("{row.key()} {progress(site.sweep)} {last_ended}")
    for point in site.points_of_failure { reply.add(" {point}") }
    reply.add("\n")
  }

  reply
}

fn copies_of(state: State, id: Str, recent: Window) -> Text {
  work = state.work(id)
  var reply = "OK {work.copies.size} {work.checksum} needed={work.needed}\n"
  for replica in work.copies {
    evidence = state.evidence(replica)
    condition = evidence.condition(work.checksum, recent)
    reply.add("{replica.location} {replica.name} {condition.name}")
    if evidence.sighting is some(seen) { reply.add(" seen={timestamp(seen.at)}") }
    reply.add("\n")
  }

  reply
}

fn timestamp(moment: Moment) -> Text { "{Moment.from_seconds(moment.seconds())}" }
