// Answers the requests that only read.
import ./census { Assessment, Census }
import ./health { Window }
import ./names
import ./protocol { Page, Query }
import ./state { State }
import ./sweeps { Sweep }

// Returns the reply.
pub fn run(state: State, query: Query, recent: Window) -> Text {
  match query {
    :locations => locations(state)
    :risks(page) => risks(state, page, recent)
    :strays(location, page) => strays(state, location, page)
    :work(id) => copies_of(state, id, recent)
    :sweep(location) => "OK {progress(state.location(location).sweep)}\n"
  }
}

fn progress(sweep: Sweep) -> Text { "{sweep.number} {sweep.phase.name} {sweep.reports}" }

fn locations(state: State) -> Text {
  var reply = "OK {state.locations.size()}\n"
  for row in state.locations.all() {
    site = row.value()
    last_ended = site.last_ended.map(timestamp) else "never"
    reply.add("{row.key()} {progress(site.sweep)} {last_ended}")
    for point in site.points_of_failure { reply.add(" {point}") }
    reply.add("\n")
  }

  reply
}

fn copies_of(state: State, id: Str, recent: Window) -> Text {
  work = state.work(id)
  assessment = Census(state, recent).assess(work)
  var reply = "OK {work.copies.size} {work.checksum} {summary(assessment)}\n"
  for position, evidence in assessment.evidence {
    replica = evidence.replica
    reply.add("{replica.location} {replica.name} {assessment.conditions[position].name}")
    if evidence.sighting is some(seen) { reply.add(" seen={timestamp(seen.at)}") }
    if replica.former_name is some(name) { reply.add(" was={name}") }
    reply.add("\n")
  }

  reply
}

fn summary(assessment: Assessment) -> Text {
  "independent={assessment.independent} needed={assessment.needed} intact={assessment.intact}"
}

fn risks(state: State, page: Page, recent: Window) -> Text {
  survey = Census(state, recent)
  ranking = survey.rank(page, assessment => assessment.is_at_risk())
  var reply = "OK {ranking.ids.size} {ranking.total}\n"
  for id in ranking.ids { reply.add("{id} {summary(survey.assess(state.work(id)))}\n") }

  reply
}

// The files that aren't any work's copy, such as one that was renamed and then damaged.
fn strays(state: State, location: Str, page: Page) -> Text {
  _ = state.location(location)
  var lines = Text(), shown = 0, total = 0
  for row in state.files.all().under(location) {
    (_, name) = row.key()
    if state.is_claimed(location, name) { continue }
    total += 1
    if total <= page.skip or shown == page.size { continue }

    shown += 1
    checksum = row.value().checksum else names.unreadable
    lines.add("{name} {checksum}")
    if state.work_with(checksum) is some(id) { lines.add(" matches={id}") }
    lines.add("\n")
  }

  "OK {shown} {total}\n{lines}"
}

fn timestamp(moment: Moment) -> Text { "{Moment.from_seconds(moment.seconds())}" }
