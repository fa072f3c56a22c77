// Answers the requests that only read.
import ./census { Assessment, Census }
import ./copies { Sighting, Work }
import ./health { Window }
import ./listing { Listing, Page }
import ./names
import ./protocol { Query }
import ./repairs
import ./replies
import ./state { State }
import ./sweeps { Sweep }

// Returns the reply.
pub fn run(state: State, query: Query, recent: Window) -> Text {
  // **Replies.** RISKS and REPAIRS have just the lines that the tables call for.
  claim if query is :risks(page) {
    succeeds and replies.is_risks_page(result, state, page, recent)
  }

  claim if query is :repairs(page) {
    succeeds and replies.is_repairs_page(result, state, page, recent)
  }

  match query {
    :locations => locations(state)
    :risks(page) => risks(state, page, recent)
    :repairs(page) => proposals(state, page, recent)
    :strays(location, page) => strays(state, location, page)
    :work(id) => copies_of(state, id, recent)
    :sweep(location) => "OK {progress(state.location(location).sweep)}\n"
  }
}

fn progress(sweep: Sweep) -> Text { "{sweep.number} {sweep.phase.name} {sweep.reports}" }

fn locations(state: State) -> Text {
  var reply = "OK {state.locations.size()}\n"
  for row in state.locations.all() {
    site = row.value()
    last_ended = site.last_ended.map(moment => "{moment}") else "never"
    reply.add("{row.key()} {progress(site.sweep)} {last_ended}")
    for point in site.points_of_failure { reply.add(" {point}") }
    reply.add("\n")
  }

  reply
}

fn copies_of(state: State, id: Str, recent: Window) -> Text {
  work = state.work(id)
  assessment = Census(state, recent).assess(work)
  var reply = "OK {work.copies.size} {work.checksum} {summary(assessment)}\n"
  for position, evidence in assessment.evidence {
    reply.add(describe(assessment, position))
    if evidence.sighting is some(seen) { reply.add(" seen={seen.at}") }
    if evidence.replica.former_name is some(name) { reply.add(" was={name}") }
    reply.add("\n")
  }

  reply
}

fn summary(assessment: Assessment) -> Text {
  "independent={assessment.independent} needed={assessment.needed} intact={assessment.intact}"
}

// Where a copy is, and its condition.
fn describe(assessment: Assessment, position: Int) -> Text {
  replica = assessment.evidence[position].replica
  "{replica.location} {replica.name} {assessment.conditions[position].name}"
}

fn risks(state: State, page: Page, recent: Window) -> Text {
  claim replies.is_risks_page(result, state, page, recent)

  survey = Census(state, recent)
  ranking = survey.rank(page.end(), :risks)
  var list = Listing(page)
  for rank, id in ranking.ids {
    invariant list.page == page and list.offered == rank
    invariant every at, line in list.lines {
      replies.is_risk(line, ranking.ids[page.skip + at], state, recent)
    }

    list.offer(() => "{id} {summary(survey.assess(ranked_work(state, id)))}")
  }

  list.reply(ranking.total)
}

fn proposals(state: State, page: Page, recent: Window) -> Text {
  claim replies.is_repairs_page(result, state, page, recent)

  survey = Census(state, recent)
  ranking = survey.rank(page.end(), :repairs)
  var list = Listing(page)
  spec var faults: [replies.Fault] = []
  for rank, id in ranking.ids {
    invariant faults == ranking.ids[..rank].flat_map(done => replies.faults_of(state, done))
    invariant list.page == page and list.offered == faults.size
    invariant replies.shows_faults(list.lines, faults, page, state, recent)

    work = ranked_work(state, id)
    assessment = survey.assess(work)
    source = repairs.source(assessment.evidence, work.checksum, recent)
    spec earlier = faults
    for position, condition in assessment.conditions {
      invariant faults
        == earlier + replies.faults_among(assessment.evidence, position, id, work.checksum)
      invariant list.page == page and list.offered == faults.size
      invariant replies.shows_faults(list.lines, faults, page, state, recent)

      if repairs.needs_repair(condition) {
        list.offer(() => proposal(state, id, assessment, position, source))
        spec faults = faults + [replies.Fault { id, position }]
      }
    }
  }

  list.reply(ranking.total)
}

// The line for the bad copy at `position`. Only a curator can say which work keeps a name that's
// shared, so no repair is proposed to one.
fn proposal(state: State, id: Str, assessment: Assessment, position: Int, source: Int?) -> Text {
  fault = "{id} {describe(assessment, position)}"
  chosen = source else return "{fault} no_source"
  if state.first_sharer(id, assessment.evidence[position].replica) is some(other) {
    return "{fault} shares_name {other}"
  }

  "{fault} from {describe(assessment, chosen)}"
}

fn ranked_work(state: State, id: Str) -> Work {
  state.works.get(id) else panic("the ranking is of this same state")
}

// The files that aren't in any work's copy, such as one that was renamed and then damaged.
fn strays(state: State, location: Str, page: Page) -> Text {
  _ = state.location(location)
  var list = Listing(page)
  for row in state.files.all().under(location) {
    (_, name) = row.key()
    if not state.is_claimed(location, name) { list.offer(() => stray(state, name, row.value())) }
  }

  list.reply(list.offered)
}

fn stray(state: State, name: Str, sighting: Sighting) -> Text {
  checksum = sighting.checksum else return "{name} {names.unreadable}"
  id = state.work_with(checksum) else return "{name} {checksum}"
  "{name} {checksum} matches={id}"
}
