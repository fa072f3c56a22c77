// These tests run the real main on a simulated network, disk and clock.
import fake_net
import tasks
import server/scenarios {
  checkpoint, send_sigterm, set_disk_fault, close, day, move_clock, power_loss, start, wait,
  write_bytes,
}

with scenarios

fn token(name: Str) -> Text { "{name}-0123456789abcdef" }

// Each setting is a flag, its value or a variable. A variable takes the place of the usual one.
fn with_settings(settings: [Str], scenario: fn()) {
  scanners = ["vault", "annex", "cloud"].map(name => "{name}:{token(name)}").join(",")
  usual: List<Text> = [
    "--listen",
    "127.0.0.1:8090",
    "CURATORS=ann:{token("ann")}",
    "SCANNERS={scanners}",
  ]
  scenarios.run(main, settings: usual.map(setting => setting[..]) + settings, scenario)
}

fn with_server(scenario: fn()) { with_settings(["--max-files", "5"], scenario) }

// Sends lines on the named connection, which stays open, and returns the replies.
fn send(connection: Str, lines: Str) -> Text {
  write_bytes(connection, "{lines}\n", 10s).bytes().utf8_lossy().trim_end()
}

// The same on a new connection, which signs in as `name` and is closed afterward.
fn ask(name: Str, lines: Str) -> Text {
  replies = send(name, "AUTH {token(name)}\n{lines}")
  close(name)
  replies.trim_prefix("OK").trim_start()
}

// ## Connections

test "only a curator's token lets a client change the catalog" {
  with_server(() => {
    (greeting, expected) = each(
      ("LOCATIONS", "ERR denied\n"),
      ("AUTH wrong", "ERR denied\n"),
      ("AUTH {token("vault")}", "OK\nERR syntax\n"),
    )
    reply = write_bytes("a", "{greeting}\nLOCATION vault\n", 1s)
    expect reply.bytes() == expected
    expect reply.is_closed()
    expect ask("ann", "LOCATIONS") == "OK 0"
  })
}

// All that a curator can see, of any work or location that these tests have.
fn everything() -> Text {
  works = ["atlas", "bible", "codex", "diary", "map"]
  var requests: List<Text> = ["LOCATIONS", "RISKS", "REPAIRS"]
  for work in works { requests.push("WORK {work}") }

  for location in ["vault", "annex", "cloud"] {
    requests.append(["STRAYS {location}", "IGNORED {location}"])
    for work in works { requests.push("PARTS {work} {location}") }
  }

  ask("ann", requests.join("\n"))
}

test "neither role can make the other's requests, even in the middle of a batch of its own" {
  with_library(() => {
    _ = ask("vault", "BEGIN")
    before = everything()
    for line in [
      "LOCATION vault main",
      "IGNORE vault tmp/",
      "DEPOSIT atlas aa 1",
      "DEPOSIT codex cc 1",
      "PART atlas p1 c1",
      "WITHDRAW atlas",
      "PLACE atlas vault x",
      "UNPLACE atlas vault",
      "LOCATIONS",
      "IGNORED vault",
      "WORK atlas",
      "PARTS atlas vault",
      "RISKS",
      "REPAIRS",
      "STRAYS vault",
      "BEGIN annex",
      "SWEEP annex",
      "AUTH {token("ann")}",
      "AUTH {token("annex")}",
    ] {
      expect ask("vault", line) == "ERR syntax"
      expect everything() == before
    }

    for line in [
      "BEGIN",
      "FILE 1 1 aa a",
      "END 1 0",
      "ABANDON 1",
      "SWEEP",
      "AUTH {token("vault")}",
    ] {
      expect ask("ann", "DEPOSIT atlas aa 3\n{line}") == "OK\nERR syntax"
      expect everything() == before
    }

    expect ask("vault", "FILE 1 1 aa a\nWITHDRAW atlas") == "ERR syntax"
    expect copy_at("vault", "atlas") == "a healthy"
  })
}

test "a scanner can't add to, end or abandon another location's sweep" {
  with_library(() => {
    _ = ask("vault", "BEGIN")
    before = everything()
    expect ask("annex", each("FILE 1 1 aa a", "END 1 0", "ABANDON 1")) == "ERR not_open"
    expect everything() == before
  })
}

test "a scanner can't report on a location that hasn't been declared" {
  with_server(() => {
    expect ask("vault", each("BEGIN", "FILE 0 1 aa a", "END 0 0", "SWEEP")) == "ERR no_location"
    expect ask("ann", "LOCATIONS") == "OK 0"
  })
}

test "a token that's nearly right is refused like any other" {
  with_server(() => {
    good = token(each("ann", "vault"))
    for wrong in [Text(good[..good.size - 1]), "{good}0", good.upper_ascii(), "{good} {good}", ""] {
      reply = write_bytes("a", "AUTH {wrong}\nSWEEP\n", 1s)
      expect reply.bytes() == "ERR denied\n" and reply.is_closed()
      close("a")
    }
  })
}

// Only a public address is limited, and only a token of under 16 bytes is refused for it.
fn with_short_tokens(scenario: fn()) {
  curators = "CURATORS=ann:short,bob:{token("bob")}"
  scanners = "SCANNERS=vault:brief,annex:{token("annex")}"
  with_settings([curators, scanners], () => {
    fake_net.at(fake_net.nth_address(1))
    scenario()
  })
}

// The scene's named connections are all local, so this makes its own.
fn signs_in(with_token: Str) -> Bool {
  :ok(socket) = Net.connect("127.0.0.1", 8090) else panic("the server is listening")
  _ = Net.write(socket, "AUTH {with_token}\n")
  var reply = List<u8>()
  _ = Net.read(socket, edit reply, 99)
  reply == "OK\n"
}

test "a client that signs in often isn't locked out" {
  with_short_tokens(() => {
    good = each("short", "brief")
    for _ in 0..50 { expect signs_in(good) }
  })
}

test "after 30 wrong tries, an address has to wait, unless its token is too long to guess" {
  with_short_tokens(() => {
    good = each("short", "brief")
    for _ in 0..29 { expect not signs_in("wrong") }

    expect signs_in(good)
    expect not signs_in("wrong")
    expect not signs_in(good)
    expect signs_in(token("bob")) and signs_in(token("annex"))
    wait(3s)
    expect signs_in(good)
  })
}

test "the server won't start if a scanner has a curator's token" {
  with_server(() => {
    send_sigterm()
    since = checkpoint()
    start(["SCANNERS=vault:{token("ann")}"])
    expect since.exit_codes() == [2]
  })
}

test "a client may be silent for hours, but only once it has signed in" {
  with_server(() => {
    expect send("curator", "AUTH {token("ann")}") == "OK"
    expect write_bytes("stranger", "", 1m).is_closed()
    wait(5h, jumps: 5)
    expect send("curator", "LOCATIONS") == "OK 0"
  })
}

test "a line that isn't a request closes the connection, and the lines after it aren't run" {
  with_server(() => {
    line = each("HELLO", "LOCATION", "IGNORE", "IGNORED vault tmp/", "x".repeat(20_000))
    reply = write_bytes("a", "AUTH {token("ann")}\n{line}\nLOCATION vault\n", 1s)
    expect reply.bytes() == "OK\nERR syntax\n"
    expect reply.is_closed()
    expect ask("ann", "LOCATIONS") == "OK 0"
  })
}

test "requests that arrive together are answered in order, whatever their line endings" {
  with_server(() => {
    lines = [
      "DEPOSIT a aa 1", "DEPOSIT b aa 1", "DEPOSIT c cc 1", "DEPOSIT d dd 0", "WITHDRAW a", "RISKS",
    ]
    expect ask("ann", lines.join(each("\n", "\r\n")))
      == "OK\nERR duplicate\nOK\nERR bad\nOK\nOK 1 1\nc independent=0 needed=1 intact=0"
  })
}

test "a malformed argument is rejected, and changes nothing" {
  with_library(() => {
    before = everything()
    for line in [
      "LOCATION vault main \u{1b}",
      "IGNORE vault tmp/ 100%/",
      "IGNORE vault {"x".repeat(7_000)}/",
      "DEPOSIT codex - 1",
      "DEPOSIT codex cc -1",
      "DEPOSIT codex cc 99999999999999999999",
      "PLACE atlas vault 100%",
      "PART atlas 100% c1",
      "PART atlas p1 -",
      "RISKS 10001",
    ] {
      expect ask("ann", line) == "ERR bad"
    }

    expect ask("ann", "RISKS 1 2 3") == "ERR syntax"
    reply = write_bytes("a", concat(["AUTH {token("ann")}\nLOCATION ", [0xff, '\n']]), 1s)
    expect reply.bytes() == "OK\nERR syntax\n"
    expect everything() == before
  })
}

// ## The catalog

test "locations are declared, redeclared and kept" {
  with_server(() => {
    expect ask("ann", "LOCATION vault Main robot\nLOCATION annex\nLOCATION annex north")
      == "OK\nOK\nOK"
    expect ask("ann", "LOCATION annex{" point".repeat(33)}") == "ERR quota"
    expect ask("ann", "LOCATION {"x".repeat(201)}") == "ERR bad"

    power_loss()
    start([])
    expect ask("ann", "LOCATIONS")
      == "OK 2\nannex 0 idle 0 never north\nvault 0 idle 0 never main robot"
  })
}

test "a deposit record keeps its checksum, and no other work can have it" {
  with_server(() => {
    expect ask("ann", "DEPOSIT atlas AA 2\nDEPOSIT atlas aa 3") == "OK\nOK"
    expect ask("ann", "DEPOSIT atlas bb 2\nDEPOSIT bible aa 2") == "ERR deposited\nERR duplicate"
    expect ask("ann", "DEPOSIT bible bb 0\nDEPOSIT bible bb 65") == "ERR bad\nERR bad"
    expect ask("ann", "WORK atlas\nWORK bible")
      == "OK 0 aa independent=0 needed=3 intact=0\nERR no_work"
    expect ask("ann", "WITHDRAW atlas\nWITHDRAW atlas\nDEPOSIT bible aa 2") == "OK\nERR no_work\nOK"
  })
}

test "a work has one copy at each location, under a name of its own" {
  with_server(() => {
    _ = ask("ann", "LOCATION vault\nLOCATION annex\nDEPOSIT atlas aa 2\nDEPOSIT bible bb 2")
    expect ask("ann", "PLACE atlas vault a\nPLACE atlas vault a\nPLACE atlas annex a")
      == "OK\nOK\nOK"
    expect ask("ann", "PLACE bible vault %61\nPLACE bible attic b\nPLACE codex vault c")
      == "ERR taken\nERR no_location\nERR no_work"
    expect ask("ann", "PLACE atlas vault a2\nPLACE bible vault a") == "OK\nOK"
    expect ask("ann", "WORK atlas")
      == "OK 2 aa independent=0 needed=2 intact=0\nannex a unverified\nvault a2 unverified"
    expect ask("ann", "UNPLACE bible vault\nUNPLACE bible vault") == "OK\nERR no_copy"
  })
}

test "a copy that can't be moved stays where it was, and the rest of its batch is saved" {
  with_library(() => {
    expect ask("ann", "DEPOSIT codex cc 1\nPLACE atlas vault b\nPLACE codex vault c")
      == "OK\nERR taken\nOK"
    expect copy_at("vault", "atlas") == "a unverified"
    expect copy_at("vault", "codex") == "c unverified"
  })
}

// This runs many times, with a crash, a power failure or a bad disk at each write in turn.
test "whatever fails, what a curator was told is saved stays saved" {
  set_time_limit(120s)
  with_library(() => {
    replies = simulate(() => ask("ann", "DEPOSIT codex cc 1\nPLACE codex vault c"))

    wait(15s)
    work = ask("ann", "WORK codex")
    if replies.starts_with("OK") { expect work != "ERR no_work" }
    if replies == "OK\nOK" { expect work.ends_with("\nvault c unverified") }
    expect copy_at("vault", "atlas") == "a unverified"
  })
}

// ## Sweeps

// Two works, each placed at three locations that share nothing.
fn with_library(scenario: fn()) {
  with_server(() => {
    apply(["DEPOSIT atlas aa 3", "DEPOSIT bible bb 2"])
    for location in ["vault", "annex", "cloud"] {
      apply(["LOCATION {location}", "PLACE atlas {location} a", "PLACE bible {location} b"])
    }

    scenario()
  })
}

test "a sweep goes on after a dropped connection, a power failure and some weeks" {
  with_library(() => {
    expect ask("vault", "BEGIN\nFILE 1 1 aa a\nSWEEP") == "OK 1\nOK 1 open 1"
    power_loss()
    move_clock(day * 20)
    start([])
    expect ask("ann", "LOCATION vault basement") == "OK"
    expect ask("vault", "SWEEP\nFILE 1 2 - b\nSWEEP") == "OK 1 open 1\nOK 1 open 2"
    expect ask("annex", "SWEEP") == "OK 0 idle 0"
  })
}

test "nothing that a scanner sends after an error is run" {
  with_library(() => {
    (line, reason) = each(
      ("FILE 1 1 bb b", "order"),
      ("FILE 1 3 bb b", "order"),
      ("FILE 2 2 bb b", "not_open"),
      ("FILE 1 2 bb 100%", "bad"),
      ("FILE 1 2 bb two words", "syntax"),
      ("BEGIN", "busy"),
    )
    expect ask("vault", "BEGIN\nFILE 1 1 aa a\n{line}\nFILE 1 2 bb b") == "OK 1\nERR {reason}"
    expect ask("vault", "SWEEP") == "OK 1 open 1"
  })
}

test "a report that's cut off in the middle of its line isn't counted" {
  with_library(() => {
    _ = write_bytes("a", "AUTH {token("vault")}\nBEGIN\nFILE 1 1 aa a\nFILE 1 2 bb b", 1s)
    close("a")
    expect ask("vault", "SWEEP") == "OK 1 open 1"
  })
}

test "a scanner may pause for hours in the middle of a line" {
  with_library(() => {
    _ = write_bytes("a", "AUTH {token("vault")}\nBEGIN\nFILE 1 1 a", 1s)
    wait(5h, jumps: 5)
    expect send("a", "a a\nSWEEP") == "OK 1 open 1"
  })
}

test "an abandoned sweep takes no more reports, even once another has begun" {
  with_library(() => {
    expect ask("vault", "BEGIN\nABANDON 1\nFILE 1 1 aa a") == "OK 1\nOK\nERR not_open"
    expect ask("vault", "BEGIN\nFILE 1 1 aa a") == "OK 2\nERR not_open"
  })
}

test "only the open sweep can be abandoned" {
  with_library(() => {
    expect ask("vault", "ABANDON 0") == "ERR not_open"
    expect ask("vault", "BEGIN\nEND 1 0\nABANDON 1") == "OK 1\nOK\nERR not_open"
    expect ask("vault", "BEGIN\nABANDON 1") == "OK 2\nERR not_open"
    expect ask("vault", "SWEEP") == "OK 2 open 0"
  })
}

test "a location that has its quota of files can only report on those" {
  with_library(() => {
    reports = List.filled_by(5, i => "FILE 1 {i + 1} cc c{i}").join("\n")
    expect ask("vault", "BEGIN\n{reports}\nFILE 1 6 cc c0\nFILE 1 7 aa a") == "OK 1\nERR quota"
    expect ask("vault", "SWEEP") == "OK 1 open 6"
    expect ask("annex", "BEGIN\nFILE 1 1 aa a\nSWEEP") == "OK 1\nOK 1 open 1"
  })
}

// ## The condition of a copy

// Returns a copy's name and condition, as WORK shows them.
fn copy_at(location: Str, work: Str) -> Text {
  reply = ask("ann", "WORK {work}")
  line = reply.lines().first_where(line => line.starts_with("{location} ")) else panic("no copy")
  line.words().list()[1..3].join(" ")
}

test "a copy's condition follows the latest report from its own location" {
  with_library(() => {
    _ = ask("vault", "BEGIN")
    for index, (checksum, condition) in [
      ("AA", "healthy"),
      ("ab", "damaged"),
      ("-", "unreadable"),
      ("aa", "healthy"),
    ] {
      expect ask("vault", "FILE 1 {index + 1} {checksum} a\nSWEEP") == "OK 1 open {index + 1}"
      expect copy_at("vault", "atlas") == "a {condition}"
    }

    expect copy_at("annex", "atlas") == "a unverified"
    expect copy_at("vault", "bible") == "b unverified"
  })
}

test "each copy goes stale 90 days after its own report" {
  with_library(() => {
    _ = ask("vault", "BEGIN\nFILE 1 1 aa a\nSWEEP")
    move_clock(day * 90 - 1m)
    _ = ask("vault", "FILE 1 2 bb b\nSWEEP")
    expect copy_at("vault", "atlas") == "a healthy"
    move_clock(2m)
    expect copy_at("vault", "atlas") == "a stale"
    expect copy_at("vault", "bible") == "b healthy"
  })
}

test "the operator can choose how long a report counts for" {
  with_settings(["--recent-days", "7"], () => {
    _ = ask("ann", "LOCATION vault\nDEPOSIT atlas aa 1\nPLACE atlas vault a")
    sweep("vault", ["aa a"])
    move_clock(day * 6)
    expect ask("ann", "RISKS") == "OK 0 0"
    move_clock(day * 2)
    expect ask("ann", "RISKS") == "OK 1 1\natlas independent=0 needed=1 intact=1"
  })
}

test "a report that was taken while the clock was years fast doesn't count for years" {
  with_library(() => {
    move_clock(day * 4_000)
    _ = ask("vault", "BEGIN\nFILE 1 1 aa a\nSWEEP")
    move_clock(-5m)
    expect copy_at("vault", "atlas") == "a healthy"
    move_clock(day * -4_000)
    expect copy_at("vault", "atlas") == "a stale"
  })
}

// ## Missing files

// Returns a sweep's first reports. Each file is a checksum and a name.
fn file_lines(sweep_number: Int, files: [Str]) -> Text {
  var lines = Text()
  for index, file in files { lines.add("FILE {sweep_number} {index + 1} {file}\n") }

  lines
}

// Runs a whole sweep.
fn sweep(location: Str, files: [Str]) {
  number = ask(location, "BEGIN").trim_prefix("OK ").to_int() else panic("it didn't begin")
  expect ask(location, "{file_lines(number, files)}END {number} {files.size}") == "OK"
}

test "a file is missing only once a sweep has ended with all of its reports" {
  with_library(() => {
    sweep("vault", ["aa a", "bb b"])
    expect ask("vault", "BEGIN\nFILE 2 1 aa a\nABANDON 2\nEND 2 1") == "OK 2\nOK\nERR not_open"
    expect ask("vault", "BEGIN\nFILE 3 1 aa a\nEND 3 2") == "OK 3\nERR incomplete"
    expect ask("vault", "END 2 1") == "ERR not_open"
    wait(1m)
    expect copy_at("vault", "bible") == "b healthy"

    expect ask("vault", "END 3 1\nEND 3 1\nSWEEP") == "OK\nOK\nOK 3 complete 1"
    expect copy_at("vault", "bible") == "b missing"
    expect copy_at("vault", "atlas") == "a healthy"
    expect copy_at("annex", "bible") == "b unverified"
  })
}

test "a missing file stays missing until it's reported again" {
  with_library(() => {
    sweep("vault", ["- a"])
    expect copy_at("vault", "atlas") == "a unreadable"
    expect ask("ann", "PLACE bible vault b") == "OK"
    expect ask("vault", "BEGIN") == "OK 2"
    expect copy_at("vault", "bible") == "b missing"
    _ = ask("vault", "FILE 2 1 bb b\nSWEEP")
    expect copy_at("vault", "bible") == "b healthy"
  })
}

test "a sweep can't miss a copy that was placed after it began" {
  with_library(() => {
    _ = ask("vault", "BEGIN")
    _ = ask("ann", "DEPOSIT codex cc 1\nPLACE codex vault c")
    expect ask("vault", "END 1 0") == "OK"
    expect copy_at("vault", "codex") == "c unverified"
    sweep("vault", [])
    expect copy_at("vault", "codex") == "c missing"
  })
}

test "a complete sweep frees the quota of the files that are gone" {
  with_library(() => {
    sweep("vault", ["cc c", "cc d", "cc e", "cc f", "cc g"])
    sweep("vault", ["cc c"])
    sweep("vault", ["cc c", "cc h", "cc i", "cc j", "cc k"])
  })
}

// This runs many times, with a crash, a power failure or a bad disk at each write in turn.
test "whatever fails, confirmed reports are kept, and a sweep that has ended is settled" {
  set_time_limit(120s)
  with_library(() => {
    sweep("vault", ["aa a", "bb b"])
    _ = ask("vault", "BEGIN")
    replies = simulate(() => ask("vault", "FILE 2 1 ab a\nSWEEP\nEND 2 1"))

    wait(15s)
    progress = ask("vault", "SWEEP")
    if replies.starts_with("OK 2 open 1") { expect progress != "OK 2 open 0" }
    if replies == "OK 2 open 1\nOK" { expect progress == "OK 2 complete 1" }
    expect (progress, copy_at("vault", "atlas"), copy_at("vault", "bible")) is (
      "OK 2 open 0",
      "a healthy",
      "b healthy",
    )
      | ("OK 2 open 1", "a damaged", "b healthy")
      | ("OK 2 complete 1", "a damaged", "b missing")
  })
}

// ## Renamed files

test "a renamed file is followed, and later damage is found under its new name" {
  with_library(() => {
    sweep("vault", ["aa a", "bb b"])
    sweep("vault", ["aa maps/new%20atlas", "bb b"])
    expect copy_at("vault", "atlas") == "maps/new%20atlas healthy"
    expect ask("ann", "WORK atlas").ends_with(" was=a")
    expect ask("ann", "STRAYS vault") == "OK 0 0"

    sweep("vault", ["ab maps/new%20atlas", "bb b"])
    expect copy_at("vault", "atlas") == "maps/new%20atlas damaged"
  })
}

test "a location that's within its quota can have all of its files renamed" {
  with_library(() => {
    sweep("vault", ["aa a", "bb b", "cc c"])
    sweep("vault", ["aa new/a", "bb new/b", "cc new/c"])
    expect copy_at("vault", "atlas") == "new/a healthy"
    expect ask("ann", "STRAYS vault") == "OK 1 1\nnew/c cc"
  })
}

test "two files that swap names are both followed" {
  with_library(() => {
    sweep("vault", ["bb a", "aa b"])
    expect copy_at("vault", "atlas") == "b healthy"
    expect copy_at("vault", "bible") == "a healthy"
  })
}

test "a file that's renamed over another isn't taken for damage" {
  with_library(() => {
    sweep("vault", ["aa b"])
    expect copy_at("vault", "atlas") == "b healthy"
    expect copy_at("vault", "bible") == "b misfiled"
  })
}

test "a spare file neither hides damage nor outlives its last report" {
  with_library(() => {
    sweep("vault", ["ab a", "aa a.bak", "- x"])
    expect copy_at("vault", "atlas") == "a damaged"
    expect ask("ann", "STRAYS vault") == "OK 2 2\na.bak aa matches=atlas\nx -"
    expect ask("ann", "STRAYS vault 1") == "OK 1 2\na.bak aa matches=atlas"
    expect ask("ann", "STRAYS vault 5 1") == "OK 1 2\nx -"
    expect ask("ann", "STRAYS vault 0\nSTRAYS attic") == "ERR bad\nERR no_location"

    sweep("annex", ["aa elsewhere"])
    sweep("vault", [])
    expect copy_at("vault", "atlas") == "a missing"
  })
}

// ## Works at risk

test "declaring a shared point of failure puts a work at risk at once" {
  with_library(() => {
    for location in ["vault", "annex", "cloud"] { sweep(location, ["aa a", "bb b"]) }

    expect ask("ann", "RISKS") == "OK 0 0"
    expect ask("ann", "LOCATION vault Main\nLOCATION annex main robot\nRISKS")
      == "OK\nOK\nOK 1 1\natlas independent=2 needed=3 intact=3"
    expect ask("ann", "LOCATION annex robot\nRISKS") == "OK\nOK 0 0"
  })
}

test "a building is one point of failure, however its name was typed" {
  with_library(() => {
    (one, other) = each(
      ("Dépôt", "De\u{301}po\u{302}t"),
      ("Hauptstraße", "HAUPTSTRASSE"),
      ("main", "main\u{200b}"),
    )
    for location in ["vault", "annex", "cloud"] { sweep(location, ["aa a", "bb b"]) }

    expect ask("ann", "LOCATION vault {one}\nLOCATION annex {other}\nRISKS")
      == "OK\nOK\nOK 1 1\natlas independent=2 needed=3 intact=3"
  })
}

test "the works that are nearest to being lost come first" {
  with_library(() => {
    sweep("vault", ["aa a", "bb b"])
    move_clock(day * 100)
    _ = ask("ann", "DEPOSIT codex cc 1\nDEPOSIT diary dd 2\nDEPOSIT essay ee 2\nDEPOSIT folio ff 1")
    _ = ask("ann", "PLACE folio annex f")
    sweep("annex", ["aa a", "ff f"])
    ranking = [
      "diary independent=0 needed=2 intact=0",
      "essay independent=0 needed=2 intact=0",
      "codex independent=0 needed=1 intact=0",
      "bible independent=0 needed=2 intact=1",
      "atlas independent=1 needed=3 intact=2",
    ]
    expect ask("ann", "RISKS") == "OK 5 5\n{ranking.join("\n")}"
    for skip, line in ranking { expect ask("ann", "RISKS 1 {skip}") == "OK 1 5\n{line}" }

    expect ask("ann", "RISKS 10000 72057594037927936") == "OK 0 5"
  })
}

// ## Repairs

test "each bad copy is repaired from the one that was verified last, the most urgent first" {
  with_library(() => {
    sweep("annex", ["aa a", "bb b"])
    sweep("cloud", ["aa moved"])
    sweep("vault", ["ab a", "- b"])
    proposals = [
      "bible cloud b missing from annex b healthy",
      "bible vault b unreadable from annex b healthy",
      "atlas vault a damaged from cloud moved healthy",
    ]
    expect ask("ann", "REPAIRS") == "OK 3 3\n{proposals.join("\n")}"
    for skip, line in proposals { expect ask("ann", "REPAIRS 1 {skip}") == "OK 1 3\n{line}" }
  })
}

test "copies that agree with each other, but not with the deposit record, aren't sources" {
  with_library(() => {
    for location in ["vault", "annex"] { sweep(location, ["ab a", "bb b"]) }

    expect ask("ann", "REPAIRS")
      == "OK 2 2\natlas annex a damaged no_source\natlas vault a damaged no_source"
  })
}

test "a stale source is a last resort, and one bad report rules it out before its sweep ends" {
  with_library(() => {
    sweep("annex", ["aa a", "bb b"])
    move_clock(day * 100)
    sweep("vault", ["bb b"])
    expect ask("ann", "REPAIRS") == "OK 1 1\natlas vault a missing from annex a stale"
    _ = ask("annex", "BEGIN\nFILE 2 1 ab a\nABANDON 2")
    expect ask("ann", "REPAIRS")
      == "OK 2 2\natlas annex a damaged no_source\natlas vault a missing no_source"
  })
}

// ## Copies that share a name

// At vault, atlas.tar has been renamed over bible.tar, so both works' copies there have that name.
fn with_shared_name(scenario: fn()) {
  with_server(() => {
    apply(["LOCATION vault", "LOCATION cloud"])
    for (work, checksum) in [("atlas", "aa"), ("bible", "bb"), ("codex", "cc")] {
      apply(["DEPOSIT {work} {checksum} 2"])
      apply(["vault", "cloud"].map(location => "PLACE {work} {location} {work}.tar"))
    }

    sweep("cloud", ["aa atlas.tar", "bb bible.tar", "cc codex.tar"])
    sweep("vault", ["aa bible.tar", "cc codex.tar"])
    scenario()
  })
}

fn expect_repairs(lines: [Str]) {
  expect ask("ann", "REPAIRS") == "OK {lines.size} {lines.size}\n{lines.join("\n")}".trim_end()
}

test "a copy isn't restored over another work's good copy, which still counts" {
  with_shared_name(() => {
    expect_repairs(["bible vault bible.tar misfiled shares_name atlas"])
    expect ask("ann", "WORK atlas").starts_with("OK 2 aa independent=2 needed=2 intact=2\n")
  })
}

test "two bad copies aren't restored to one name, before or after a restart" {
  with_shared_name(() => {
    condition = each("damaged", "unreadable", "missing")
    match condition {
      "damaged" => sweep("vault", ["ff bible.tar", "cc codex.tar"])
      "unreadable" => sweep("vault", ["- bible.tar", "cc codex.tar"])
      else => sweep("vault", ["cc codex.tar"])
    }

    atlas = "atlas vault bible.tar {condition} shares_name bible"
    bible = "bible vault bible.tar {condition} shares_name atlas"
    expect_repairs([atlas, bible])
    power_loss()
    start([])
    expect_repairs([atlas, bible])
  })
}

test "a source is proposed again once a curator leaves the name to one copy" {
  with_shared_name(() => {
    sweep("vault", ["ff bible.tar", "cc codex.tar"])
    request = each("PLACE atlas vault atlas.tar", "UNPLACE atlas vault", "WITHDRAW atlas")
    expect ask("ann", request) == "OK"
    expect_repairs(["bible vault bible.tar damaged from cloud bible.tar healthy"])
  })
}

test "a source is proposed again once a sweep follows the other copy to a new name" {
  with_shared_name(() => {
    sweep("vault", ["aa atlas.tar", "cc codex.tar"])
    expect_repairs(["bible vault bible.tar missing from cloud bible.tar healthy"])
  })
}

test "a work that has no source says so, even if its copy shares a name" {
  with_shared_name(() => {
    sweep("vault", ["ff bible.tar", "cc codex.tar"])
    expect ask("ann", "UNPLACE bible cloud") == "OK"
    expect_repairs([
      "bible vault bible.tar damaged no_source",
      "atlas vault bible.tar damaged shares_name bible",
    ])
  })
}

test "a repair that no complete sweep has seen yet isn't undone" {
  with_shared_name(() => {
    expect ask("vault", "BEGIN\nFILE 2 1 aa atlas.tar\nFILE 2 2 bb bible.tar\nABANDON 2")
      == "OK 2\nOK"
    expect_repairs(["atlas vault bible.tar misfiled shares_name bible"])
    sweep("vault", ["aa atlas.tar", "bb bible.tar", "cc codex.tar"])
    expect_repairs([])
  })
}

test "placing a copy elsewhere clears a shared name for good only if its file is moved too" {
  with_shared_name(() => {
    expect ask("ann", "PLACE atlas vault atlas.tar") == "OK"
    expect copy_at("vault", "atlas") == "atlas.tar unverified"
    expect_repairs(["bible vault bible.tar misfiled from cloud bible.tar healthy"])
    is_moved = each(false, true)
    if is_moved {
      sweep("vault", ["aa atlas.tar", "bb bible.tar", "cc codex.tar"])
      expect_repairs([])
    } else {
      sweep("vault", ["aa bible.tar", "cc codex.tar"])
      expect_repairs(["bible vault bible.tar misfiled shares_name atlas"])
    }
  })
}

test "of several other works that have the name, the first is given, on any page" {
  with_shared_name(() => {
    sweep("vault", ["cc bible.tar"])
    sweep("vault", ["ff bible.tar"])
    last = "codex vault bible.tar damaged shares_name atlas"
    expect_repairs([
      "atlas vault bible.tar damaged shares_name bible",
      "bible vault bible.tar damaged shares_name atlas",
      last,
    ])
    expect ask("ann", "REPAIRS 1 2") == "OK 1 3\n{last}"
  })
}

test "a good copy that shares its name is still a source" {
  with_shared_name(() => {
    expect ask("cloud", "BEGIN\nFILE 2 1 ff atlas.tar\nABANDON 2") == "OK 2\nOK"
    expect_repairs([
      "atlas cloud atlas.tar damaged from vault bible.tar healthy",
      "bible vault bible.tar misfiled shares_name atlas",
    ])
  })
}

// ## Works made of many files

// A curator sends the lines, and each has to get `OK`.
fn apply(lines: [Text]) {
  expect ask("ann", lines.join("\n")) == lines.map(_ => "OK").join("\n")
}

const files_of_books: [Str] = [
  "aa atlas/mets.xml", "c1 atlas/p1", "c0 atlas/p2", "c0 atlas/p3",
  "bb bible/mets.xml", "c2 bible/p1", "c0 bible/p2",
]

// Two books at two locations, which have both found all seven files good. The atlas got its parts
// before it was placed, and the bible after.
fn with_books(scenario: fn()) {
  with_settings([], () => {
    apply(["LOCATION vault", "LOCATION cloud", "DEPOSIT atlas aa 2", "DEPOSIT bible bb 2"])
    apply(["PART atlas p1 c1", "PART atlas p2 c0", "PART atlas p3 c0"])
    apply(["PLACE atlas vault atlas/mets.xml", "PLACE atlas cloud atlas/mets.xml"])
    apply(["PLACE bible vault bible/mets.xml", "PLACE bible cloud bible/mets.xml"])
    apply(["PART bible p1 c2", "PART bible p2 c0"])
    for location in ["vault", "cloud"] { sweep_books(location, [], []) }

    scenario()
  })
}

// Leaves out the files whose names begin with one of `left_out`.
fn without(files: [Str], left_out: [Str]) -> List<Str> {
  files.filter(file => not left_out.any(name => file.contains(" {name}")))
}

fn sweep_books(location: Str, left_out: [Str], added: [Str]) {
  sweep(location, without(files_of_books, left_out) + added)
}

test "PARTS lists a copy's main file, and then its parts by path" {
  with_books(() => {
    files = [
      "atlas/mets.xml aa healthy",
      "atlas/p1 c1 healthy",
      "atlas/p2 c0 healthy",
      "atlas/p3 c0 healthy",
    ]
    expect ask("ann", "PARTS atlas vault") == "OK 4 4\n{files.join("\n")}"
    expect ask("ann", "PARTS atlas vault 1 3") == "OK 1 4\n{files[3]}"
    expect ask("ann", "PARTS atlas annex\nPARTS codex vault\nPARTS atlas vault 0")
      == "ERR no_copy\nERR no_work\nERR bad"

    apply(["PART atlas a%2fb%20c c3"])
    expect ask("ann", "PARTS atlas vault 2") == "OK 2 5\n{files[0]}\natlas/a/b%20c c3 unverified"
  })
}

test "a part keeps its checksum, which other parts may share but no main file may" {
  with_books(() => {
    for (request, reply) in [
      ("PART atlas p1 c1", "OK"),
      ("PART atlas %701 C1", "OK"),
      ("PART atlas p1 c9", "ERR deposited"),
      ("PART atlas p1 bb", "ERR deposited"),
      ("PART atlas p4 bb", "ERR duplicate"),
      ("PART atlas p4 aa", "ERR duplicate"),
      ("DEPOSIT codex c0 1", "ERR duplicate"),
      ("PART atlas mets.xml c9", "ERR taken"),
      ("PLACE bible vault atlas/bible.xml", "ERR taken"),
      ("PART codex p1 c1", "ERR no_work"),
    ] {
      expect ask("ann", request) == reply
    }

    expect ask("ann", "RISKS") == "OK 0 0"
  })
}

test "a work's parts outlast a new DEPOSIT or an UNPLACE, and go when it's withdrawn" {
  with_books(() => {
    apply(["DEPOSIT atlas aa 1", "UNPLACE atlas vault", "UNPLACE atlas cloud"])
    expect ask("ann", "PART atlas p1 c9") == "ERR deposited"
    apply(["WITHDRAW atlas", "DEPOSIT codex c1 1", "DEPOSIT atlas aa 1", "PART atlas p1 c9"])
    expect ask("ann", "DEPOSIT diary c0 1") == "ERR duplicate"
  })
}

test "no PART or PLACE gives two files one name, wherever their folders end" {
  with_books(() => {
    apply(["DEPOSIT codex cc 1", "PLACE codex vault mets.xml", "PART codex atlas/ocr/p1 c3"])
    apply(["DEPOSIT diary dd 1", "PART diary mets.xml c4"])
    before = everything()
    for request in [
      "PART codex atlas/p1 c1",
      "PART codex bible/mets.xml c1",
      "PART atlas ocr/p1 c3",
      "PLACE codex cloud atlas/p2",
      "PLACE bible vault atlas/ocr/mets.xml",
      "PLACE atlas vault atlas/p1",
      "PLACE diary vault diary/mets.xml",
      "PLACE diary vault atlas/diary.xml",
    ] {
      expect ask("ann", request) == "ERR taken"
    }

    expect everything() == before
  })
}

test "books may share a folder, and a copy may take the names that it gives up" {
  with_books(() => {
    apply(["DEPOSIT codex cc 1", "PART codex p4 c0", "PLACE codex vault atlas/codex.xml"])
    apply(["PLACE atlas vault atlas/new.xml", "PLACE codex cloud bible/codex.xml"])
    apply(["PART atlas ocr/x c3", "PLACE atlas vault atlas/ocr/x", "PART codex p1/ c0"])
  })
}

test "a part can't be given a name that's too long to report" {
  with_books(() => {
    expect ask("ann", "PART atlas {"x".repeat(6_995)} c3") == "ERR bad"
    apply(["PART atlas {"x".repeat(6_994)} c3"])
    expect ask("ann", "PLACE atlas vault atlas2/mets.xml") == "ERR bad"
  })
}

test "a name may end in a slash" {
  with_books(() => {
    apply(["PLACE atlas vault atlas/"])
    sweep_books("vault", ["atlas/mets.xml"], ["ff atlas/", "ff bible/"])
    expect ask("ann", "STRAYS vault") == "OK 1 1\nbible/ ff"
    expect_repairs(["atlas vault atlas/ damaged from cloud atlas/mets.xml healthy"])
  })
}

test "a part isn't a stray where its work is placed" {
  with_books(() => {
    expect ask("ann", "STRAYS vault") == "OK 0 0"
    apply(["UNPLACE bible vault"])
    expect ask("ann", "STRAYS vault 9 1")
      == "OK 2 3\nbible/p1 c2 matches=bible\nbible/p2 c0 matches=atlas"
  })
}

test "a stray matches the first work that has a file with its checksum" {
  with_books(() => {
    sweep("vault", ["c0 x", "c2 y"])
    expect ask("ann", "STRAYS vault") == "OK 2 2\nx c0 matches=atlas\ny c2 matches=bible"
    apply(["WITHDRAW atlas"])
    expect ask("ann", "STRAYS vault 1") == "OK 1 2\nx c0 matches=bible"
  })
}

test "a file is misfiled if it has a part's checksum" {
  with_books(() => {
    sweep_books("vault", ["atlas/mets.xml"], [each("c1 atlas/mets.xml", "c2 atlas/mets.xml")])
    expect copy_at("vault", "atlas") == "atlas/mets.xml misfiled"
  })
}

test "two copies that each have a bad file don't count, but mend each other" {
  with_books(() => {
    sweep_books("vault", ["atlas/p1"], ["ff atlas/p1"])
    sweep_books("cloud", ["atlas/p3"], ["- atlas/p3"])
    expect ask("ann", "RISKS") == "OK 1 1\natlas independent=0 needed=2 intact=0"
    for _ in 0..2 {
      expect_repairs([
        "atlas cloud atlas/p3 unreadable from vault atlas/p3 healthy",
        "atlas vault atlas/p1 damaged from cloud atlas/p1 healthy",
      ])
      power_loss()
      start([])
    }
  })
}

test "an identical file neither excuses a bad one nor is its source" {
  with_books(() => {
    for location in ["vault", "cloud"] { sweep_books(location, ["atlas/p2"], ["ff atlas/p2"]) }

    expect_repairs([
      "atlas cloud atlas/p2 damaged no_source",
      "atlas vault atlas/p2 damaged no_source",
    ])
  })
}

test "a copy has the worst of its files' conditions" {
  with_books(() => {
    move_clock(day * 100)
    _ = ask("vault", "BEGIN\nFILE 2 1 aa atlas/mets.xml\nFILE 2 2 c1 atlas/p1\nSWEEP")
    expect copy_at("vault", "atlas") == "atlas/mets.xml stale"
    expect ask("ann", "WORK atlas").starts_with("OK 2 aa independent=0 needed=2 intact=2\n")
    apply(["PART atlas p0 c3"])
    expect copy_at("vault", "atlas") == "atlas/mets.xml unverified"
    for index, (file, condition) in [
      ("c0 atlas/p1", "misfiled"),
      ("- atlas/p3", "unreadable"),
      ("ff atlas/p2", "damaged"),
    ] {
      _ = ask("vault", "FILE 2 {index + 3} {file}\nSWEEP")
      expect copy_at("vault", "atlas") == "atlas/mets.xml {condition}"
    }
  })
}

test "a main file that's renamed over its own part shares that name" {
  with_books(() => {
    sweep_books("vault", ["atlas/mets.xml", "atlas/p1"], ["aa atlas/p1"])
    expect_repairs(["atlas vault atlas/p1 misfiled shares_name atlas"])
    sweep_books("vault", ["atlas/mets.xml"], [])
    expect_repairs(["atlas vault atlas/p1 misfiled shares_name atlas"])

    // Its name now holds a part, so it isn't followed back.
    sweep_books("vault", [], [])
    expect_repairs(["atlas vault atlas/p1 misfiled shares_name atlas"])
    apply(["PLACE atlas vault atlas/mets.xml"])
    expect_repairs([])
  })
}

test "of the works that share a part's name, its own is given only if it's the first" {
  with_books(() => {
    sweep("vault", ["aa bible/mets.xml", "bb bible/p1", "c0 bible/p2"])
    expect_repairs([
      "atlas vault bible/p1 misfiled shares_name bible",
      "atlas vault bible/p3 elsewhere from cloud atlas/p3 healthy",
      "bible vault bible/p1 misfiled shares_name atlas",
    ])
  })
}

test "a folder that replaces another isn't overwritten" {
  with_books(() => {
    sweep("vault", ["aa bible/mets.xml", "c1 bible/p1", "c0 bible/p2", "c0 bible/p3"])
    expect ask("ann", "WORK atlas").starts_with("OK 2 aa independent=2 needed=2 intact=2\n")
    expect_repairs([
      "bible vault bible/mets.xml misfiled shares_name atlas",
      "bible vault bible/p1 misfiled shares_name atlas",
    ])
  })
}

test "a part that goes astray is missing or elsewhere, and isn't followed" {
  with_books(() => {
    sweep_books("vault", ["atlas/p1", "atlas/p3", "bible/p1"], ["c2 tmp/x"])
    expect ask("ann", "WORK atlas").contains("\nvault atlas/mets.xml missing seen=")
    expect ask("ann", "STRAYS vault") == "OK 1 1\ntmp/x c2 matches=bible"
    for _ in 0..2 {
      expect_repairs([
        "atlas vault atlas/p1 missing from cloud atlas/p1 healthy",
        "atlas vault atlas/p3 elsewhere from cloud atlas/p3 healthy",
        "bible vault bible/p1 elsewhere from cloud bible/p1 healthy",
      ])
      power_loss()
      start([])
    }
  })
}

test "a sweep can't miss a part that was added after it began" {
  with_books(() => {
    expect ask("vault", "BEGIN") == "OK 2"
    apply(["PART atlas ocr/p1 c3"])
    expect ask("vault", "{file_lines(2, files_of_books)}END 2 7") == "OK"
    expect ask("ann", "RISKS") == "OK 1 1\natlas independent=0 needed=2 intact=0"
    for location in ["vault", "cloud"] {
      expect copy_at(location, "atlas") == "atlas/mets.xml unverified"
    }

    expect_repairs([])
    sweep_books("vault", [], [])
    expect_repairs(["atlas vault atlas/ocr/p1 missing no_source"])
  })
}

test "a part stays missing through a repeated PART or PLACE, but not in a new copy" {
  with_books(() => {
    sweep_books("vault", ["atlas/p1"], [])
    apply(["PART atlas p1 c1", "PLACE atlas vault atlas/mets.xml"])
    expect copy_at("vault", "atlas") == "atlas/mets.xml missing"
    requests = each(
      "PLACE atlas vault x/mets.xml",
      "UNPLACE atlas vault",
      "WITHDRAW atlas;DEPOSIT atlas aa 2;PART atlas p1 c1",
    )
    apply("{requests};PLACE atlas vault atlas/mets.xml".split(';').map(line => Text(line)))
    expect copy_at("vault", "atlas") == "atlas/mets.xml unverified"
  })
}

// ## Moved folders

const moved_parts: [Str] = ["c1 new/atlas/p1", "c0 new/atlas/p2", "c0 new/atlas/p3"]

test "a folder that moves is followed, and not the spare manifest that comes first by name" {
  with_books(() => {
    sweep_books("vault", ["atlas/"], moved_parts + ["aa new/atlas/mets.xml", "aa bak/mets.xml"])
    expect ask("ann", "RISKS") == "OK 0 0"
    expect copy_at("vault", "atlas") == "new/atlas/mets.xml healthy"
    expect ask("ann", "WORK atlas").ends_with(" was=atlas/mets.xml")
    expect ask("ann", "STRAYS vault") == "OK 1 1\nbak/mets.xml aa matches=atlas"
  })
}

test "a manifest that moves alone isn't followed" {
  with_books(() => {
    sweep_books("vault", ["atlas/mets.xml"], ["aa trash/mets.xml"])
    expect ask("ann", "STRAYS vault") == "OK 1 1\ntrash/mets.xml aa matches=atlas"
    expect_repairs(["atlas vault atlas/mets.xml elsewhere from cloud atlas/mets.xml healthy"])
    sweep_books("vault", ["atlas/mets.xml"], [])
    expect_repairs(["atlas vault atlas/mets.xml missing from cloud atlas/mets.xml healthy"])
  })
}

test "a copy moves if as many parts match, to the first of the names that tie" {
  with_books(() => {
    sweep("vault", ["c1 atlas/p1", "aa y/mets.xml", "c0 y/p2", "aa x/mets.xml", "c0 x/p3"])
    expect copy_at("vault", "atlas") == "x/mets.xml elsewhere"
  })
}

test "parts that were found only by an earlier sweep don't hold a copy back" {
  with_books(() => {
    sweep("vault", ["aa x/mets.xml", "c0 x/p2"])
    expect copy_at("vault", "atlas") == "x/mets.xml missing"
  })
}

test "a folder that moves with a damaged manifest has to be placed again" {
  with_books(() => {
    sweep_books("vault", ["atlas/"], moved_parts + ["ff new/atlas/mets.xml"])
    expect_repairs([
      "atlas vault atlas/mets.xml missing from cloud atlas/mets.xml healthy",
      "atlas vault atlas/p1 elsewhere from cloud atlas/p1 healthy",
      "atlas vault atlas/p2 elsewhere from cloud atlas/p2 healthy",
      "atlas vault atlas/p3 elsewhere from cloud atlas/p3 healthy",
    ])
    apply(["PLACE atlas vault new/atlas/mets.xml"])
    expect_repairs(["atlas vault new/atlas/mets.xml damaged from cloud atlas/mets.xml healthy"])
  })
}

test "a main file is followed to a folder that makes its parts' names too long to report" {
  with_books(() => {
    folder = "f".repeat(6_990)
    path = "p".repeat(6_990)
    apply(["PART bible {path} c3", "PART atlas {path} c3"])
    sweep_books("cloud", [], ["c3 atlas/{path}", "c3 bible/{path}"])
    sweep_books("vault", ["bible/"], ["c3 atlas/{path}", "bb {folder}/mets.xml", "c2 {folder}/p1"])
    expect_repairs([
      "bible vault {folder}/p2 elsewhere from cloud bible/p2 healthy",
      "bible vault {folder}/{path} elsewhere from cloud bible/{path} healthy",
    ])
  })
}

// This runs many times, with a crash, a power failure or a bad disk at each write in turn.
test "whatever fails, a folder's move and its lost parts are saved together" {
  set_time_limit(120s)
  with_books(() => {
    _ = ask("vault", "BEGIN\nFILE 2 1 aa x/mets.xml\nFILE 2 2 c0 x/p2\nSWEEP")
    reply = simulate(() => ask("vault", "END 2 2"))

    wait(15s)
    progress = ask("vault", "SWEEP")
    if reply == "OK" { expect progress == "OK 2 complete 2" }
    expect (progress, ask("ann", "PARTS atlas vault 3")) is (
      "OK 2 open 2",
      "OK 3 4\natlas/mets.xml aa healthy\natlas/p1 c1 healthy\natlas/p2 c0 healthy",
    ) | ("OK 2 complete 2", "OK 3 4\nx/mets.xml aa healthy\nx/p1 c1 missing\nx/p2 c0 healthy")
  })
}

// ## Ignored folders

// The atlas and the map, once vault has been told to ignore its trash and its snapshots.
fn with_ignored_folders(scenario: fn()) {
  with_atlas_and_map(() => {
    apply(["IGNORE vault .trash/ .snapshot/"])
    scenario()
  })
}

fn numbered_folders(count: Size) -> Text { List.filled_by(count, i => "d{i + 1}/").join(" ") }

test "ignored folders are saved, and only an IGNORE that's accepted replaces them" {
  with_ignored_folders(() => {
    expect ask("ann", "IGNORED cloud") == "OK 0"
    expect ask("ann", "IGNORED vault") == "OK 2\n.snapshot/\n.trash/"
    for (request, reply) in [
      ("IGNORE vault tmp/ .trash", "ERR bad"),
      ("IGNORE vault {numbered_folders(33)}", "ERR quota"),
      ("IGNORE annex tmp/", "ERR no_location"),
      ("IGNORE annex", "ERR no_location"),
      ("IGNORE annex {numbered_folders(33)}", "ERR no_location"),
      ("IGNORED annex", "ERR no_location"),
      ("LOCATION vault west-building", "OK"),
    ] {
      expect ask("ann", request) == reply
    }

    power_loss()
    start([])
    expect ask("ann", "IGNORED vault") == "OK 2\n.snapshot/\n.trash/"
    expect ask("ann", "IGNORE vault old%20bin/ old%20bin/\nIGNORED vault") == "OK\nOK 1\nold%20bin/"
    expect ask("ann", "IGNORE vault\nIGNORED vault") == "OK\nOK 0"
  })
}

test "a folder that's given twice counts once toward the quota, however it's escaped" {
  with_ignored_folders(() => {
    apply(["IGNORE vault {numbered_folders(32)} d1/ %642%2f"])
    expect ask("ann", "IGNORED vault").starts_with("OK 32\nd1/\nd10/\n")
  })
}

test "IGNORED lists folders in the order that STRAYS has for names" {
  with_ignored_folders(() => {
    given = [
      "é/",
      "a/b/",
      "a%20b/",
      "a/",
      "B/",
      "a!/",
      "%ff/",
      "a.b/",
      "/",
      "\u{10000}/",
      "\u{ff21}/",
    ]
    sweep("cloud", given.map(folder => "ee {folder}").map(file => file[..]))
    strays = ask("ann", "STRAYS cloud").lines()[1..].map(line => Text(line.trim_suffix(" ee")))
    apply(["IGNORE vault {given.join(" ")}"])
    expect ask("ann", "IGNORED vault") == "OK {given.size}\n{strays.join("\n")}"
  })
}

// This runs many times, with a crash, a power failure or a bad disk at each write in turn.
test "whatever fails, a location has all of its old ignored folders or all of its new ones" {
  set_time_limit(120s)
  with_ignored_folders(() => {
    reply = simulate(() => ask("ann", "IGNORE vault b/ a/"))

    wait(15s)
    ignored = ask("ann", "IGNORED vault")
    if reply == "OK" { expect ignored == "OK 2\na/\nb/" }
    expect ignored is "OK 2\na/\nb/" | "OK 2\n.snapshot/\n.trash/"
  })
}

test "STRAYS leaves out the files in a location's own ignored folders, for as long as they are" {
  with_ignored_folders(() => {
    others = ["bb .snapshot/mon/map.tar", "ee .trash/x", "ee .trashcan/x", "ee atlas/.trash/x"]
    for location in ["vault", "cloud"] { sweep_atlas_and_map(location, [], others) }

    expect ask("ann", "STRAYS vault") == "OK 2 2\n.trashcan/x ee\natlas/.trash/x ee"
    expect ask("ann", "STRAYS vault 1 1") == "OK 1 2\natlas/.trash/x ee"
    all_four = """
      OK 4 4
      .snapshot/mon/map.tar bb matches=map
      .trash/x ee
      .trashcan/x ee
      atlas/.trash/x ee
      """
    expect ask("ann", "STRAYS cloud") == all_four
    apply(["IGNORE vault"])
    expect ask("ann", "STRAYS vault") == all_four
  })
}

// Returns WORK's reply, with T for each time.
fn work_without_times(work: Str) -> Text {
  ask("ann", "WORK {work}")
    .lines()
    .map(line => {
      line.words().map(word => if word.starts_with("seen=") { "seen=T" } else { word }).join(" ")
    })
    .join("\n")
}

const map_moved: [Str] = ["bb .snapshot/mon/map.tar", "bb maps/map.tar"]

test "a sweep passes over the names in its own location's ignored folders" {
  with_ignored_folders(() => {
    for location in ["vault", "cloud"] { sweep_atlas_and_map(location, ["map.tar"], map_moved) }

    expect work_without_times("map") == """
      OK 2 bb independent=2 needed=2 intact=2
      cloud .snapshot/mon/map.tar healthy seen=T was=map.tar
      vault maps/map.tar healthy seen=T was=map.tar
      """
  })
}

test "a book that was damaged as it moved is followed, and not its good snapshot" {
  with_ignored_folders(() => {
    sweep("vault", [
      "aa .snapshot/mon/atlas/mets.xml",
      "e0 .snapshot/mon/atlas/blank.txt",
      "c1 .snapshot/mon/atlas/index.html",
      "aa new/atlas/mets.xml",
      "ff new/atlas/blank.txt",
      "c1 new/atlas/index.html",
      "bb map.tar",
    ])
    expect ask("ann", "STRAYS vault") == "OK 0 0"
    expect_repairs(["atlas vault new/atlas/blank.txt damaged from cloud atlas/blank.txt healthy"])
  })
}

test "IGNORE applies to a sweep that's open, even to what it has already reported" {
  with_ignored_folders(() => {
    reports = file_lines(2, without(files_of_atlas_and_map, ["map.tar"]) + map_moved)
    (before, after) = each(("", reports[..]), (reports[..], ""))
    expect ask("cloud", "BEGIN\n{before}SWEEP").starts_with("OK 2\nOK 2 open ")
    apply(["IGNORE cloud .snapshot/"])
    expect ask("cloud", "{after}END 2 5") == "OK"
    expect work_without_times("map").lines()[1] == "cloud maps/map.tar healthy seen=T was=map.tar"
  })
}

test "a copy that's in an ignored folder stays placed, and its reports count" {
  with_ignored_folders(() => {
    apply(["IGNORE vault atlas/"])
    expect ask("ann", "RISKS") == "OK 0 0"
    sweep_atlas_and_map("vault", ["atlas/blank.txt"], ["ff atlas/blank.txt"])
    expect_repairs(["atlas vault atlas/blank.txt damaged from cloud atlas/blank.txt healthy"])
  })
}

test "a curator may place a copy in an ignored folder, which a sweep follows only out of it" {
  with_ignored_folders(() => {
    apply(["PLACE map vault .trash/map.tar"])
    sweep_atlas_and_map("vault", [], ["bb .trash/map.tar"])
    expect copy_at("vault", "map") == ".trash/map.tar healthy"
    sweep_atlas_and_map("vault", ["map.tar"], ["bb .trash/old.tar"])
    expect copy_at("vault", "map") == ".trash/map.tar elsewhere"
    sweep_atlas_and_map("vault", [], ["bb .trash/old.tar"])
    expect copy_at("vault", "map") == "map.tar healthy"
  })
}

test "a file that's found only in an ignored folder needs repair, but isn't missing" {
  with_ignored_folders(() => {
    trashed = [
      "aa atlas/mets.xml",
      "e0 .trash/blank.txt",
      "c1 atlas/index.html",
      "bb .trash/map.tar",
    ]
    sweep("vault", trashed)
    part = "atlas vault atlas/blank.txt elsewhere from cloud atlas/blank.txt healthy"
    main_file = "map vault map.tar elsewhere from cloud map.tar healthy"
    expect_repairs([part, main_file])

    apply(["IGNORE vault"])
    expect_repairs([part, main_file])
    sweep("vault", trashed)
    expect copy_at("vault", "map") == ".trash/map.tar healthy"
  })
}

test "a misfiled main file stays so if its checksum is found only in an ignored folder" {
  with_ignored_folders(() => {
    sweep_atlas_and_map("vault", ["map.tar"], ["e0 map.tar", "bb .trash/map.tar"])
    expect_repairs(["map vault map.tar misfiled from cloud map.tar healthy"])
  })
}

test "parts in an ignored folder still count when a sweep weighs where their copy is" {
  with_ignored_folders(() => {
    apply(["IGNORE vault atlas/"])
    sweep("vault", ["aa new/mets.xml", "e0 atlas/blank.txt", "c1 atlas/index.html", "bb map.tar"])
    expect copy_at("vault", "atlas") == "atlas/mets.xml elsewhere"
  })
}

// ## Spares

const files_of_atlas_and_map: [Str] = [
  "aa atlas/mets.xml",
  "e0 atlas/blank.txt",
  "c1 atlas/index.html",
  "bb map.tar",
]

fn sweep_atlas_and_map(location: Str, left_out: [Str], added: [Str]) {
  sweep(location, without(files_of_atlas_and_map, left_out) + added)
}

// A book that has an empty part, and a map, at two locations that share nothing. Both have found
// all four files good.
fn with_atlas_and_map(scenario: fn()) {
  with_settings([], () => {
    apply(["LOCATION vault west", "LOCATION cloud east", "DEPOSIT atlas aa 2", "DEPOSIT map bb 2"])
    apply(["PART atlas blank.txt e0", "PART atlas index.html c1"])
    for location in ["vault", "cloud"] {
      apply(["PLACE atlas {location} atlas/mets.xml", "PLACE map {location} map.tar"])
      sweep_atlas_and_map(location, [], [])
    }

    scenario()
  })
}

test "a book whose folder is missed doesn't follow a spare manifest, and is whole when it returns" {
  with_atlas_and_map(() => {
    others = ["aa export/atlas.xml", "ee export/index.html"]
    sweep_atlas_and_map("vault", ["atlas/"], others)
    expect_repairs([
      "atlas vault atlas/mets.xml elsewhere from cloud atlas/mets.xml healthy",
      "atlas vault atlas/blank.txt missing from cloud atlas/blank.txt healthy",
      "atlas vault atlas/index.html missing from cloud atlas/index.html healthy",
    ])

    sweep_atlas_and_map("vault", [], others)
    expect ask("ann", "RISKS\nREPAIRS") == "OK 0 0\nOK 0 0"
    expect ask("ann", "STRAYS vault")
      == "OK 2 2\nexport/atlas.xml aa matches=atlas\nexport/index.html ee"
  })
}

test "a book that moves with no part that matches has to be placed again" {
  with_atlas_and_map(() => {
    sweep("vault", ["aa new/mets.xml", "ff new/blank.txt", "- new/index.html", "bb map.tar"])
    expect ask("ann", "PARTS atlas vault 1") == "OK 1 3\natlas/mets.xml aa elsewhere"
    apply(["PLACE atlas vault new/mets.xml"])
    expect_repairs([
      "atlas vault new/blank.txt damaged from cloud atlas/blank.txt healthy",
      "atlas vault new/index.html unreadable from cloud atlas/index.html healthy",
    ])
  })
}

test "a book is followed if one part matches, and a work that has no parts needs none" {
  with_atlas_and_map(() => {
    sweep("vault", ["aa new/mets.xml", "c1 new/index.html", "bb maps/map.tar"])
    expect_repairs(["atlas vault new/blank.txt missing from cloud atlas/blank.txt healthy"])
    expect work_without_times("map").lines()[2] == "vault maps/map.tar healthy seen=T was=map.tar"
  })
}

test "a main file that's cut to nothing needs repair, though it has a spare and a part is empty" {
  with_atlas_and_map(() => {
    sweep_atlas_and_map("vault", ["map.tar"], ["e0 map.tar", "bb tmp/map.tar"])
    expect_repairs(["map vault map.tar misfiled from cloud map.tar healthy"])
    expect ask("ann", "RISKS") == "OK 1 1\nmap independent=1 needed=2 intact=1"
    expect ask("ann", "STRAYS vault") == "OK 1 1\ntmp/map.tar bb matches=map"
  })
}

test "a main file is followed if its name holds another work's, even one that isn't placed" {
  with_atlas_and_map(() => {
    apply(["DEPOSIT codex dd 1"])
    sweep_atlas_and_map("vault", ["map.tar"], ["dd map.tar", "bb tmp/map.tar"])
    expect_repairs([])
    expect work_without_times("map").lines()[2] == "vault tmp/map.tar healthy seen=T was=map.tar"
  })
}

// ## A curator's slips

test "a point of failure that has a comma is refused, and the location is left as it was" {
  with_atlas_and_map(() => {
    before = ask("ann", "LOCATIONS")
    expect before.lines().map(line => line.words().filter(word => not word.contains(":")).join(" "))
      == ["OK 2", "cloud 1 complete 4 east", "vault 1 complete 4 west"]
    for request in [
      "LOCATION cloud west,robot-2",
      "LOCATION cloud west, robot-2",
      "LOCATION annex ,",
      "LOCATION cloud{" point".repeat(32)} west,",
    ] {
      expect ask("ann", request) == "ERR bad"
    }

    expect ask("ann", "LOCATIONS") == before
    apply(["LOCATION cloud west robot-2", "LOCATION annex,north"])
    expect ask("ann", "RISKS")
      == "OK 2 2\natlas independent=1 needed=2 intact=2\nmap independent=1 needed=2 intact=2"
  })
}

test "a part's path can't begin with a slash, or have a piece that's just one or two dots" {
  with_atlas_and_map(() => {
    for path in ["./p1", "%2E%2Fp1", "/p1", "../p1", "ocr/./p1", "ocr/.."] {
      expect ask("ann", "PART atlas {path} c2") == "ERR bad"
    }

    expect ask("ann", "PART codex ./p1 c2\nPART atlas ./p1 bb") == "ERR bad\nERR bad"
    expect ask("ann", "RISKS") == "OK 0 0"
    apply(["PART atlas .p1 c2", "PART atlas ocr../p1 c2", "PART atlas ocr/.../p1 c2"])
  })
}

test "the names in PLACE, FILE and IGNORE may have such slashes and dots" {
  with_atlas_and_map(() => {
    apply(["PLACE map vault /maps/./map.tar", "IGNORE vault ../ /tmp/"])
    sweep_atlas_and_map("vault", ["map.tar"], ["bb /maps/./map.tar", "ee ../x", "ee ./x"])
    expect ask("ann", "RISKS\nSTRAYS vault") == "OK 0 0\nOK 1 1\n./x ee"
  })
}

// ## Clients at the same time, and trouble with the machine

fn ask_at_once(name: Str, requests: [Str]) -> List<Text> {
  tasks.map_index(requests.size, i => {
    send("{name}-{i}", "AUTH {token(name)}\n{requests[i]}").trim_prefix("OK\n")
  })
}

test "of two scanners at one location, only one begins a sweep or makes its next report" {
  with_library(() => {
    (request, expected) = each(
      ("ABANDON 1\nBEGIN", ["ERR not_open", "OK\nOK 2"]),
      ("FILE 1 1 aa a\nSWEEP", ["ERR order", "OK 1 open 1"]),
    )
    _ = ask("vault", "BEGIN")
    expect simulate(only: [], () => ask_at_once("vault", [request, request])).sorted()
      == expected.map(reply => Text(reply))
  })
}

test "a report that races with the end of its sweep is either counted or refused" {
  with_library(() => {
    _ = ask("vault", "BEGIN")
    replies = simulate(only: [], () => ask_at_once("vault", ["FILE 1 1 aa a\nSWEEP", "END 1 0"]))
    expect (replies[0], replies[1], copy_at("vault", "atlas")) is (
      "OK 1 open 1",
      "ERR incomplete",
      "a healthy",
    ) | ("ERR not_open", "OK", "a missing")
  })
}

test "a copy that's placed while a sweep is being settled isn't declared missing" {
  with_library(() => {
    _ = ask("vault", "BEGIN")
    _ = simulate(
      only: [],
      () => tasks.all(
        () => ask("vault", "END 1 0"),
        () => ask("ann", "PLACE atlas vault a2\nWITHDRAW bible"),
      ),
    )
    expect ask("vault", "SWEEP") == "OK 1 complete 0"
    expect copy_at("vault", "atlas") == "a2 unverified"
  })
}

test "a part that's added while a sweep is being settled isn't declared missing" {
  with_library(() => {
    _ = ask("vault", "BEGIN\nFILE 1 1 aa a\nSWEEP")
    _ = simulate(
      only: [],
      () => tasks.all(() => ask("vault", "END 1 1"), () => ask("ann", "PART atlas p1 c1")),
    )
    expect ask("ann", "PARTS atlas vault") == "OK 2 2\na aa healthy\np1 c1 unverified"
  })
}

test "an IGNORE that races with the end of a sweep applies to all of a copy or to none" {
  with_ignored_folders(() => {
    _ = ask("cloud", "BEGIN\nFILE 2 1 aa .trash/mets.xml\nFILE 2 2 e0 .trash/blank.txt\nSWEEP")
    replies = simulate(
      only: [],
      () => tasks.all(() => ask("cloud", "END 2 2"), () => ask("ann", "IGNORE cloud .trash/")),
    )
    expect replies == ("OK", "OK")
    expect ask("ann", "IGNORED cloud\nSTRAYS cloud") == "OK 1\n.trash/\nOK 0 0"
    expect ask(
      "ann",
      "PARTS atlas cloud 2",
    ) is "OK 2 3\natlas/mets.xml aa elsewhere\natlas/blank.txt e0 elsewhere"
      | "OK 2 3\n.trash/mets.xml aa healthy\n.trash/blank.txt e0 healthy"
  })
}

test "of two curators who want the same checksum or the same name, only one gets it" {
  with_library(() => {
    (first, second, refusal) = each(
      ("DEPOSIT codex cc 1", "DEPOSIT diary cc 1", "ERR duplicate"),
      ("DEPOSIT codex cc 1", "PART atlas p1 cc", "ERR duplicate"),
      ("PART atlas p1 c1", "PART atlas p1 c2", "ERR deposited"),
      ("PLACE atlas vault c", "PLACE bible vault c", "ERR taken"),
      ("PART atlas c c1", "PLACE bible vault c", "ERR taken"),
    )
    expect simulate(only: [], () => ask_at_once("ann", [first, second])).sorted() == [refusal, "OK"]
  })
}

test "a report that can't be saved can be sent again, and reads go on meanwhile" {
  with_library(() => {
    _ = ask("vault", "BEGIN")
    set_disk_fault(:full)
    expect ask("vault", "FILE 1 1 aa a\nEND 1 1") == "ERR down"
    expect copy_at("vault", "atlas") == "a unverified"
    set_disk_fault(:ok)
    expect ask("vault", "SWEEP\nFILE 1 1 aa a\nEND 1 1") == "OK 1 open 0\nOK"
  })
}

test "a shutdown doesn't wait for a sweep, and keeps it open" {
  with_library(() => {
    _ = send("scanner", "AUTH {token("vault")}\nBEGIN\nFILE 1 1 aa a")
    since = checkpoint()
    send_sigterm()
    expect since.exit_codes() == [0]
    expect checkpoint().at - since.at < 1_000
    start([])
    expect ask("vault", "SWEEP") == "OK 1 open 1"
  })
}
