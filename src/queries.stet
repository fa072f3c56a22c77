// Answers the requests that only read.
part specs/queries

import ./census { Assessment, Census, Slot }
import ./copies { DepositedFile, Replica, Work }
import ./folders
import ./health { agrees, Window }
import ./listing { Listing, Page }
import ./names
import ./protocol { Query }
import ./rejection { Rejection }
import ./repairs
import ./sightings { Sighting }
import ./state { State }
import ./sweeps { Sweep }

// Returns the reply.
pub fn run(state: State, query: Query, recent: Window) -> Text {
  // **Replies.** RISKS and REPAIRS have just the lines that the tables call for.
  claim if query is :risks(page) { succeeds and is_risks_page(result, state, page, recent) }

  claim if query is :repairs(page) { succeeds and is_repairs_page(result, state, page, recent) }

  match query {
    :locations => locations(state)
    :ignored(location) => ignored_folders(state, location)
    :risks(page) => risks(state, page, recent)
    :repairs(page) => proposals(state, page, recent)
    :strays(location, page) => strays(state, location, page)
    :work(id) => copies_of(state, id, recent)
    :parts(id, location, page) => files_of_copy(state, id, location, page, recent)
    :sweep(location) => "OK {progress(state.location(location).sweep)}\n"
  }
}

fn progress(sweep: Sweep) -> Text { "{sweep.number} {sweep.phase.name} {sweep.reports}" }

fn locations(state: State) -> Text {
  var reply = "OK {state.locations.size()}\n"
  for row in state.locations.all() {
    site = row.value()
    last_ended = site.last_ended.map(moment => "{moment}") else "never"
    reply.add("{row.key()} {progress(site.sweep)} {last_ended}")
    for point in site.points_of_failure { reply.add(" {point}") }
    reply.add("\n")
  }

  reply
}

fn ignored_folders(state: State, location: Str) -> Text {
  _ = state.location(location)
  ignored = state.ignored_at(location)
  var reply = "OK {ignored.size}\n"
  for folder in ignored { reply.add("{folder}\n") }

  reply
}

fn copies_of(state: State, id: Str, recent: Window) -> Text {
  work = state.work(id)
  assessment = Census(state, recent).assess(id, work)
  var reply = "OK {work.copies.size} {work.checksum} {summary(assessment)}\n"
  for position, replica in work.copies {
    reply.add("{replica.location} {replica.name} {assessment.conditions[position].name}")
    if state.files.get((replica.location, replica.name)) is some(seen) {
      reply.add(" seen={seen.at}")
    }

    if replica.former_name is some(name) { reply.add(" was={name}") }
    reply.add("\n")
  }

  reply
}

fn files_of_copy(state: State, id: Str, location: Str, page: Page, recent: Window) -> Text {
  work = state.work(id)
  replica = work.copy_at(location) else fail Rejection.no_copy
  survey = Census(state, recent)
  var list = Listing(page)
  for file in state.files_of(id, work) {
    list.offer(
      () => "{replica.name_of(file)} {file.checksum} {survey.condition(id, replica, file).name}"
    )
  }

  list.reply(list.offered)
}

fn summary(assessment: Assessment) -> Text {
  "independent={assessment.independent} needed={assessment.needed} intact={assessment.intact}"
}

fn risks(state: State, page: Page, recent: Window) -> Text {
  claim is_risks_page(result, state, page, recent)

  survey = Census(state, recent)
  ranking = survey.rank(page.end(), :risks)
  var list = Listing(page)
  for rank, id in ranking.ids {
    invariant list.page == page and list.offered == rank
    invariant every at, line in list.lines {
      is_risk(line, ranking.ids[page.skip + at], state, recent)
    }

    list.offer(() => "{id} {summary(survey.assess(id, ranked_work(state, id)))}")
  }

  list.reply(ranking.total)
}

fn proposals(state: State, page: Page, recent: Window) -> Text {
  claim is_repairs_page(result, state, page, recent)

  survey = Census(state, recent)
  ranking = survey.rank(page.end(), :repairs)
  var list = Listing(page)
  spec var faults: [Fault] = []
  for rank, id in ranking.ids {
    invariant faults == ranking.ids[..rank].flat_map(done => faults_of(state, done))
    invariant list.page == page and list.offered == faults.size
    invariant shows_faults(list.lines, faults, page, state, recent)

    work = ranked_work(state, id)
    files = state.files_of(id, work)
    slots = survey.assess(id, work).faults
    spec earlier = faults
    for done, slot in slots {
      invariant faults == earlier + faults_of(state, id)[..done]
      invariant list.page == page and list.offered == faults.size
      invariant shows_faults(list.lines, faults, page, state, recent)

      prove census.is_bad_file(state, id, work, slot.position, slot.file) by {
        census.just_bad_files_are_listed(state, id, work, slot)
      }

      list.offer(() => proposal(survey, id, work, work.copies[slot.position], files[slot.file]))
      spec faults = faults + [Fault { id, slot }]
    }
  }

  list.reply(ranking.total)
}

// The line for a bad file. Only a curator can say which file keeps a name that's shared, so no
// repair is proposed to one.
fn proposal(survey: Census, id: Str, work: Work, bad: Replica, file: DepositedFile) -> Text {
  claim is_advice(result, id, work, bad, file, survey.state, survey.recent)

  fault = "{id} {describe(survey, id, bad, file)}"
  in_each_copy = work.copies.map(replica => survey.state.evidence(id, replica, file))
  chosen =
    repairs.source(in_each_copy, file.checksum, survey.recent) else return "{fault} no_source"
  if survey.state.first_sharer(id, bad, file) is some(other) {
    return "{fault} shares_name {other}"
  }

  "{fault} from {describe(survey, id, work.copies[chosen], file)}"
}

// Where a file of a copy is, and its condition.
fn describe(survey: Census, id: Str, replica: Replica, file: DepositedFile) -> Text {
  "{replica.location} {replica.name_of(file)} {survey.condition(id, replica, file).name}"
}

fn ranked_work(state: State, id: Str) -> Work {
  state.works.get(id) else panic("the ranking is of this same state")
}

// The files that aren't in any work's copy or an ignored folder, such as one that was renamed and
// then damaged.
fn strays(state: State, location: Str, page: Page) -> Text {
  _ = state.location(location)
  ignored = state.ignored_at(location)
  var list = Listing(page)
  for row in state.files.all().under(location) {
    (_, name) = row.key()
    if folders.is_in_any(name, ignored) or state.is_claimed(location, name) { continue }
    list.offer(() => stray(state, name, row.value()))
  }

  list.reply(list.offered)
}

fn stray(state: State, name: Str, sighting: Sighting) -> Text {
  checksum = sighting.checksum else return "{name} {names.unreadable}"
  id = state.work_with(checksum) else return "{name} {checksum}"
  "{name} {checksum} matches={id}"
}
