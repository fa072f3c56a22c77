import ./catalog
import ./protocol { FileReport }
import ./scanning
import ./settling

// A sweep has reported one file, which has the atlas's name, its checksum or neither.
fn library(name: FileName, checksum: names.Checksum, has_ended: Bool) -> State {
  var state = State {}
  catalog.declare_location(edit state, "vault", [])
  catalog.deposit(edit state, "atlas", "aa", 1)
  catalog.place(edit state, "atlas", "vault", "a")
  sweep = scanning.begin(edit state, "vault")
  report = FileReport { sweep, position: 1, checksum, name }
  scanning.record(edit state, "vault", report, Moment.epoch(), 9)
  if has_ended { scanning.end(edit state, "vault", sweep, 1, Moment.epoch()) }
  state
}

test "the store refuses to save a copy as missing, unless a complete sweep missed it" {
  name: FileName = each("a", "x")
  checksum: names.Checksum = each("aa", "xx")
  has_ended = each(false, true)
  before = library(name, checksum, has_ended)
  var after = copy before
  _ = after.works.update("atlas", work => {
    work.copies[0] = work.copies[0].with_absence(:missing)
  })

  expect are_losses_shown(before, after) == (has_ended and name == "x" and checksum == "xx")
}

test "a missing copy isn't shown by its old report while its sweep is being settled" {
  var state = library("a", "aa", true)
  while state.is_settling("vault") { settling.step(edit state, "vault", 1) }

  scanning.end(edit state, "vault", scanning.begin(edit state, "vault"), 0, Moment.epoch())
  settling.step(edit state, "vault", 1)
  expect state.is_settling("vault")
  evidence = state.evidence("atlas", state.work("atlas").copies[0], state.work("atlas").main_file())
  expect evidence.absence is some(:missing) and evidence.sighting is none
  expect scanning.begin(edit state, "vault") fails :busy
}

test "the store refuses to save a part as missing or elsewhere, unless a complete sweep showed it" {
  name: FileName = each("p1", "x")
  checksum: names.Checksum = each("c1", "xx")
  absence = each(Absence.all)
  (has_ended, is_late) = each((true, false), (false, false), (true, true))
  var before = library("a", "aa", false)
  if not is_late { scanning.abandon(edit before, "vault", 1) }
  catalog.add_part(edit before, "atlas", "p1", "c1")
  if not is_late { _ = scanning.begin(edit before, "vault") }
  sweep = before.location("vault").sweep
  report = FileReport { sweep: sweep.number, position: sweep.reports + 1, checksum, name }
  scanning.record(edit before, "vault", report, Moment.epoch(), 9)
  if has_ended {
    scanning.end(edit before, "vault", sweep.number, report.position, Moment.epoch())
  }

  var after = copy before
  after.absences.put(("atlas", "vault", "p1"), absence)
  expect are_absences_shown(before, after)
    == (has_ended and not is_late and name == "x" and (absence is :elsewhere) == (checksum == "c1"))
}

test "a step of settling counts a book's parts among its rows" {
  var state = library("a", "aa", false)
  scanning.abandon(edit state, "vault", 1)
  catalog.add_part(edit state, "atlas", "p1", "c1")
  catalog.deposit(edit state, "bible", "bb", 1)
  catalog.place(edit state, "bible", "vault", "b")
  scanning.end(edit state, "vault", scanning.begin(edit state, "vault"), 0, Moment.epoch())
  settling.step(edit state, "vault", 2)
  expect state.absences.get(("atlas", "vault", "p1")) is some(:missing)
  expect not state.work("bible").is_missing_at("vault")
}

type Number = Int where 0 <= it <= 40

// Some files that are next to each other, and are all blank or all not.
data Run { first: Number, count: Number, is_blank: Bool }

test "a search finds just its sweep's files, and passes few others, however many are alike" (
  sweeps: [[Run; 2]; 3],
) {
  var state = library("a", "aa", false)

  // These are as an earlier build saved them.
  for number in 0..40 {
    state.files.put(("vault", "{number}"), Sighting {
      checksum: "e0",
      sweep: 1,
      at: Moment.epoch(),
    })
  }

  for index, runs in sweeps {
    scanning.abandon(edit state, "vault", index + 1)
    sweep = scanning.begin(edit state, "vault")
    var position = 0, blanks = Set<FileName>()
    for run in runs {
      for number in run.first..run.first + run.count {
        name = FileName("{number}")
        checksum: names.Checksum = if run.is_blank { "e0" } else { "c1" }
        position += 1
        report = FileReport { sweep, position, checksum, name }
        scanning.record(edit state, "vault", report, Moment.epoch(), 99)
        _ = if run.is_blank { blanks.add(name) } else { blanks.swap_remove(name) }
      }
    }

    expect state.names_found_with("vault", "e0", sweep) == blanks.keys().sorted()
    expect state.has_found("vault", "e0", sweep) == not blanks.is_empty()
    expect state.files.count_by(it => it.few, ("vault", "e0")) <= max_few
  }
}

test "a sweep that finds the same few files again moves none of their keys" {
  var state = library("a", "aa", false)
  for sweep in 1..=2 {
    for number in 0..max_few {
      position = state.location("vault").sweep.reports + 1
      report = FileReport { sweep, position, checksum: "e0", name: FileName("{number}") }
      scanning.record(edit state, "vault", report, Moment.epoch(), 99)
    }

    expect state.files.count_by(it => it.few, ("vault", "e0")) == max_few
    scanning.abandon(edit state, "vault", sweep)
    _ = scanning.begin(edit state, "vault")
  }
}
