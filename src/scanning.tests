import ./catalog
import ./names { FileName }
import ./settling

const quota = 3

type Name = Int where 0 <= it < 12

fn empty_vault() -> State {
  var state = State {}
  catalog.declare_location(edit state, "vault", [])
  state
}

// Begins a sweep and reports the files. Returns how many were taken before one was refused.
fn report_all(edit state: State, files: [Name]) -> Int {
  sweep = begin(edit state, "vault")
  for index, name in files {
    report = FileReport { sweep, position: index + 1, checksum: "aa", name: FileName("{name}") }
    record(edit state, "vault", report, Moment.epoch(), quota) catch _ { return index }
  }

  files.size
}

fn finish(edit state: State, is_complete: Bool) {
  sweep = state.location("vault").sweep
  if not is_complete { return abandon(edit state, "vault", sweep.number) }
  end(edit state, "vault", sweep.number, sweep.reports, Moment.epoch())
  while state.is_settling("vault") { settling.step(edit state, "vault", 9) }
}

// The location's files change in any way between complete sweeps, and some tries are abandoned.
test "a location that's within its quota can always be swept" (
  history: List<([Name?; 3], [u8?; 2])>,
) {
  var state = empty_vault()
  for (slots, given_up_after) in history {
    files = slots.filter_map(name => name)
    for count in given_up_after.filter_map(count => count) {
      some_files = files.first_items(Int(count) % quota + 1)
      expect report_all(edit state, some_files) == some_files.size
      finish(edit state, is_complete: false)
    }

    expect report_all(edit state, files) == files.size
    finish(edit state, is_complete: true)
  }
}

test "no run of sweeps leaves a location with over twice its quota of names" (
  sweeps: List<(List<Name>, Bool)>,
) {
  var state = empty_vault()
  for (files, is_complete) in sweeps {
    _ = report_all(edit state, files)
    expect state.files.size() <= 2 * quota
    finish(edit state, is_complete)
  }
}
