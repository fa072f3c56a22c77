import ./catalog
import ./names { Checksum }
import ./protocol { FileReport }
import ./scanning
import ./settling

// Gives vault's open sweep its next report.
pub fn report(edit state: State, name: FileName, checksum: Checksum) {
  sweep = state.location("vault").sweep
  next = FileReport { sweep: sweep.number, position: sweep.reports + 1, checksum, name }
  scanning.record(edit state, "vault", next, Moment.epoch(), 99)
}

fn end_sweep(edit state: State) {
  sweep = state.location("vault").sweep
  scanning.end(edit state, "vault", sweep.number, sweep.reports, Moment.epoch())
}

// A sweep has reported one file, which has the atlas's name, its checksum or neither.
pub fn library(name: FileName, checksum: Checksum, has_ended: Bool) -> State {
  var state = State {}
  catalog.declare_location(edit state, "vault", [])
  catalog.deposit(edit state, "atlas", "aa", 1)
  catalog.place(edit state, "atlas", "vault", "a")
  _ = scanning.begin(edit state, "vault")
  report(edit state, name, checksum)
  if has_ended { end_sweep(edit state) }
  state
}

test "the store refuses to save a copy as missing, unless a complete sweep missed it" {
  name: FileName = each("a", "x")
  checksum: Checksum = each("aa", "xx")
  has_ended = each(false, true)
  before = library(name, checksum, has_ended)
  var after = copy before
  _ = after.works.update("atlas", work => {
    work.copies[0] = work.copies[0].with_absence(:missing)
  })

  expect are_losses_shown(before, after) == (has_ended and name == "x" and checksum == "xx")
}

test "a missing copy isn't shown by its old report while its sweep is being settled" {
  var state = library("a", "aa", true)
  while state.is_settling("vault") { settling.step(edit state, "vault", 1) }

  _ = scanning.begin(edit state, "vault")
  end_sweep(edit state)
  settling.step(edit state, "vault", 1)
  expect state.is_settling("vault")
  evidence = state.evidence("atlas", state.work("atlas").copies[0], state.work("atlas").main_file())
  expect evidence.absence is some(:missing) and evidence.sighting is none
  expect scanning.begin(edit state, "vault") fails :busy
}

test "the store refuses to save a part as missing or elsewhere, unless a complete sweep showed it" {
  name: FileName = each("p1", "x")
  checksum: Checksum = each("c1", "xx")
  absence = each(Absence.all)
  (has_ended, is_late) = each((true, false), (false, false), (true, true))
  var before = library("a", "aa", false)
  if not is_late { scanning.abandon(edit before, "vault", 1) }
  catalog.add_part(edit before, "atlas", "p1", "c1")
  if not is_late { _ = scanning.begin(edit before, "vault") }
  report(edit before, name, checksum)
  if has_ended { end_sweep(edit before) }

  var after = copy before
  after.absences.put(("atlas", "vault", "p1"), absence)
  expect are_absences_shown(before, after)
    == (has_ended and not is_late and name == "x" and (absence is :elsewhere) == (checksum == "c1"))
}

test "a step of settling counts a book's parts among its rows" {
  var state = library("a", "aa", false)
  scanning.abandon(edit state, "vault", 1)
  catalog.add_part(edit state, "atlas", "p1", "c1")
  catalog.deposit(edit state, "bible", "bb", 1)
  catalog.place(edit state, "bible", "vault", "b")
  _ = scanning.begin(edit state, "vault")
  end_sweep(edit state)
  settling.step(edit state, "vault", 2)
  expect state.absences.get(("atlas", "vault", "p1")) is some(:missing)
  expect not state.work("bible").is_missing_at("vault")
}
