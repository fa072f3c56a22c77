// Crashes, power failures, a bad disk and a shutdown. A test that calls `simulate` runs many times,
// with a crash, a power failure or a bad disk at each write in turn.
import server/scenarios { checkpoint, send_sigterm, set_disk_fault, start, wait }
import ../main { ask, copy_at, send, sweep, token }
import ./libraries { with_books, with_ignored_folders, with_library }

with scenarios

test "whatever fails, what a curator was told is saved stays saved" {
  set_time_limit(120s)
  with_library(() => {
    replies = simulate(() => ask("ann", "DEPOSIT codex cc 1\nPLACE codex vault c"))

    wait(15s)
    work = ask("ann", "WORK codex")
    if replies.starts_with("OK") { expect work != "ERR no_work" }
    if replies == "OK\nOK" { expect work.ends_with("\nvault c unverified") }
    expect copy_at("vault", "atlas") == "a unverified"
  })
}

test "whatever fails, a location has all of its old ignored folders or all of its new ones" {
  set_time_limit(120s)
  with_ignored_folders(() => {
    reply = simulate(() => ask("ann", "IGNORE vault b/ a/"))

    wait(15s)
    ignored = ask("ann", "IGNORED vault")
    if reply == "OK" { expect ignored == "OK 2\na/\nb/" }
    expect ignored is "OK 2\na/\nb/" | "OK 2\n.snapshot/\n.trash/"
  })
}

test "whatever fails, confirmed reports are kept, and a sweep that has ended is settled" {
  set_time_limit(120s)
  with_library(() => {
    sweep("vault", ["aa a", "bb b"])
    _ = ask("vault", "BEGIN")
    replies = simulate(() => ask("vault", "FILE 2 1 ab a\nSWEEP\nEND 2 1"))

    wait(15s)
    progress = ask("vault", "SWEEP")
    if replies.starts_with("OK 2 open 1") { expect progress != "OK 2 open 0" }
    if replies == "OK 2 open 1\nOK" { expect progress == "OK 2 complete 1" }
    expect (progress, copy_at("vault", "atlas"), copy_at("vault", "bible")) is (
      "OK 2 open 0",
      "a healthy",
      "b healthy",
    )
      | ("OK 2 open 1", "a damaged", "b healthy")
      | ("OK 2 complete 1", "a damaged", "b missing")
  })
}

test "whatever fails, a folder's move and its lost parts are saved together" {
  set_time_limit(120s)
  with_books(() => {
    _ = ask("vault", "BEGIN\nFILE 2 1 aa x/mets.xml\nFILE 2 2 c0 x/p2\nSWEEP")
    reply = simulate(() => ask("vault", "END 2 2"))

    wait(15s)
    progress = ask("vault", "SWEEP")
    if reply == "OK" { expect progress == "OK 2 complete 2" }
    expect (progress, ask("ann", "PARTS atlas vault 3")) is (
      "OK 2 open 2",
      "OK 3 4\natlas/mets.xml aa healthy\natlas/p1 c1 healthy\natlas/p2 c0 healthy",
    ) | ("OK 2 complete 2", "OK 3 4\nx/mets.xml aa healthy\nx/p1 c1 missing\nx/p2 c0 healthy")
  })
}

test "a report that can't be saved can be sent again, and reads go on meanwhile" {
  with_library(() => {
    _ = ask("vault", "BEGIN")
    set_disk_fault(:full)
    expect ask("vault", "FILE 1 1 aa a\nEND 1 1") == "ERR down"
    expect copy_at("vault", "atlas") == "a unverified"
    set_disk_fault(:ok)
    expect ask("vault", "SWEEP\nFILE 1 1 aa a\nEND 1 1") == "OK 1 open 0\nOK"
  })
}

test "a shutdown doesn't wait for a sweep, and keeps it open" {
  with_library(() => {
    _ = send("scanner", "AUTH {token("vault")}\nBEGIN\nFILE 1 1 aa a")
    since = checkpoint()
    send_sigterm()
    expect since.exit_codes() == [0]
    expect checkpoint().at - since.at < 1_000
    start([])
    expect ask("vault", "SWEEP") == "OK 1 open 1"
  })
}
