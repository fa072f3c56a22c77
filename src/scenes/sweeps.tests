// How a scanner's reports are taken.
import server/scenarios { close, day, move_clock, power_loss, start, wait, write_bytes }
import ../main { apply, ask, copy_at, file_lines, send, sweep, token, with_settings }
import ./libraries { add_atlas_and_map, files_of_atlas_and_map, with_library }

with scenarios

// ## The order of a sweep

test "a sweep goes on after a dropped connection, a power failure and some weeks" {
  with_library(() => {
    expect ask("vault", "BEGIN\nFILE 1 1 aa a\nSWEEP") == "OK 1\nOK 1 open 1"
    power_loss()
    move_clock(day * 20)
    start([])
    expect ask("ann", "LOCATION vault basement") == "OK"
    expect ask("vault", "SWEEP\nFILE 1 2 - b\nSWEEP") == "OK 1 open 1\nOK 1 open 2"
    expect ask("annex", "SWEEP") == "OK 0 idle 0"
  })
}

test "nothing that a scanner sends after an error is run" {
  with_library(() => {
    (line, reason) = each(
      ("FILE 1 1 bb b", "order"),
      ("FILE 1 3 bb b", "order"),
      ("FILE 2 2 bb b", "not_open"),
      ("FILE 1 2 bb 100%", "bad"),
      ("FILE 1 2 bb two words", "syntax"),
      ("BEGIN", "busy"),
    )
    expect ask("vault", "BEGIN\nFILE 1 1 aa a\n{line}\nFILE 1 2 bb b") == "OK 1\nERR {reason}"
    expect ask("vault", "SWEEP") == "OK 1 open 1"
  })
}

test "a report that's cut off in the middle of its line isn't counted" {
  with_library(() => {
    _ = write_bytes("a", "AUTH {token("vault")}\nBEGIN\nFILE 1 1 aa a\nFILE 1 2 bb b", 1s)
    close("a")
    expect ask("vault", "SWEEP") == "OK 1 open 1"
  })
}

test "a scanner may pause for hours in the middle of a line" {
  with_library(() => {
    _ = write_bytes("a", "AUTH {token("vault")}\nBEGIN\nFILE 1 1 a", 1s)
    wait(5h, jumps: 5)
    expect send("a", "a a\nSWEEP") == "OK 1 open 1"
  })
}

test "an abandoned sweep takes no more reports, even once another has begun" {
  with_library(() => {
    expect ask("vault", "BEGIN\nABANDON 1\nFILE 1 1 aa a") == "OK 1\nOK\nERR not_open"
    expect ask("vault", "BEGIN\nFILE 1 1 aa a") == "OK 2\nERR not_open"
  })
}

test "only the open sweep can be abandoned" {
  with_library(() => {
    expect ask("vault", "ABANDON 0") == "ERR not_open"
    expect ask("vault", "BEGIN\nEND 1 0\nABANDON 1") == "OK 1\nOK\nERR not_open"
    expect ask("vault", "BEGIN\nABANDON 1") == "OK 2\nERR not_open"
    expect ask("vault", "SWEEP") == "OK 2 open 0"
  })
}

// ## The quota of files

test "a location that has its quota of files can only report on those" {
  with_library(() => {
    reports = List.filled_by(5, i => "FILE 1 {i + 1} cc c{i}").join("\n")
    expect ask("vault", "BEGIN\n{reports}\nFILE 1 6 cc c0\nFILE 1 7 aa a") == "OK 1\nERR quota"
    expect ask("vault", "SWEEP") == "OK 1 open 6"
    expect ask("annex", "BEGIN\nFILE 1 1 aa a\nSWEEP") == "OK 1\nOK 1 open 1"
  })
}

test "ignored files count toward the quota" {
  with_settings(["--max-files", "5"], () => {
    add_atlas_and_map()
    apply(["IGNORE vault .trash/"])
    reports = file_lines(2, files_of_atlas_and_map + ["ee .trash/x", "ee .trash/y"])
    expect ask("vault", "BEGIN\n{reports}SWEEP") == "OK 2\nERR quota"
    expect ask("vault", "SWEEP") == "OK 2 open 5"
    expect ask("ann", "STRAYS vault") == "OK 0 0"
  })
}

test "a complete sweep frees the quota of the files that are gone" {
  with_library(() => {
    sweep("vault", ["cc c", "cc d", "cc e", "cc f", "cc g"])
    sweep("vault", ["cc c"])
    sweep("vault", ["cc c", "cc h", "cc i", "cc j", "cc k"])
  })
}

test "a location that's within its quota can have all of its files renamed" {
  with_library(() => {
    sweep("vault", ["aa a", "bb b", "cc c"])
    sweep("vault", ["aa new/a", "bb new/b", "cc new/c"])
    expect copy_at("vault", "atlas") == "new/a healthy"
    expect ask("ann", "STRAYS vault") == "OK 1 1\nnew/c cc"
  })
}
