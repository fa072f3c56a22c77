import ./scanning
import ./state { library, report }

type Number = Int where 0 <= it <= 40

// Some files that are next to each other, and are all blank or all not.
data Run { first: Number, count: Number, is_blank: Bool }

test "a search finds just its sweep's files, and passes few others, however many are alike" (
  sweeps: [[Run; 2]; 3],
) {
  var state = library("a", "aa", false)

  // These are as an earlier build saved them.
  for number in 0..40 {
    state.files.put(("vault", "{number}"), Sighting {
      checksum: "e0",
      sweep: 1,
      at: Moment.epoch(),
    })
  }

  for index, runs in sweeps {
    scanning.abandon(edit state, "vault", index + 1)
    sweep = scanning.begin(edit state, "vault")
    var blanks = Set<FileName>()
    for run in runs {
      for number in run.first..run.first + run.count {
        name = FileName("{number}")
        report(edit state, name, if run.is_blank { "e0" } else { "c1" })
        _ = if run.is_blank { blanks.add(name) } else { blanks.swap_remove(name) }
      }
    }

    expect names_found_with(state.files, "vault", "e0", sweep) == blanks.keys().sorted()
    expect has_found(state.files, "vault", "e0", sweep) == not blanks.is_empty()
    expect state.files.count_by(it => it.few, ("vault", "e0")) <= max_few
  }
}

test "a sweep that finds the same few files again moves none of their keys" {
  var state = library("a", "aa", false)
  for sweep in 1..=2 {
    for number in 0..max_few { report(edit state, FileName("{number}"), "e0") }

    expect state.files.count_by(it => it.few, ("vault", "e0")) == max_few
    scanning.abandon(edit state, "vault", sweep)
    _ = scanning.begin(edit state, "vault")
  }
}
