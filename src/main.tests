// These tests run the real main on a simulated network, disk and clock.
import server/scenarios { close, power_loss, start, wait, write_bytes }

with scenarios

fn token(name: Str) -> Text { "{name}-0123456789abcdef" }

fn with_server(scenario: fn()) {
  scanners = ["vault", "annex", "cloud"].map(name => "{name}:{token(name)}").join(",")
  settings: List<Text> = [
    "--listen",
    "127.0.0.1:8090",
    "CURATORS=ann:{token("ann")}",
    "SCANNERS={scanners}",
  ]
  scenarios.run(main, settings: settings.map(setting => setting[..]), scenario)
}

// Sends lines on the named connection, which stays open, and returns the replies.
fn send(connection: Str, lines: Str) -> Text {
  write_bytes(connection, "{lines}\n", 10s).bytes().utf8_lossy().trim_end()
}

// The same on a new connection, which signs in as `name` and is closed afterward.
fn ask(name: Str, lines: Str) -> Text {
  replies = send(name, "AUTH {token(name)}\n{lines}")
  close(name)
  replies.trim_prefix("OK").trim_start()
}

// ## Connections

test "only a curator's token lets a client change the catalog" {
  with_server(() => {
    (greeting, expected) = each(
      ("LOCATIONS", "ERR denied\n"),
      ("AUTH wrong", "ERR denied\n"),
      ("AUTH {token("vault")}", "OK\nERR syntax\n"),
    )
    reply = write_bytes("a", "{greeting}\nLOCATION vault\n", 1s)
    expect reply.bytes() == expected
    expect reply.is_closed()
    expect ask("ann", "LOCATIONS") == "OK 0"
  })
}

test "a client may be silent for hours, but only once it has signed in" {
  with_server(() => {
    expect send("curator", "AUTH {token("ann")}") == "OK"
    expect write_bytes("stranger", "", 1m).is_closed()
    wait(5h, jumps: 5)
    expect send("curator", "LOCATIONS") == "OK 0"
  })
}

test "a line that isn't a request closes the connection, and the lines after it aren't run" {
  with_server(() => {
    line = each("HELLO", "LOCATION", "x".repeat(20_000))
    reply = write_bytes("a", "AUTH {token("ann")}\n{line}\nLOCATION vault\n", 1s)
    expect reply.bytes() == "OK\nERR syntax\n"
    expect reply.is_closed()
    expect ask("ann", "LOCATIONS") == "OK 0"
  })
}

// ## The catalog

test "locations are declared, redeclared and kept" {
  with_server(() => {
    expect ask("ann", "LOCATION vault Main robot\nLOCATION annex\nLOCATION annex north")
      == "OK\nOK\nOK"
    expect ask("ann", "LOCATION annex{" point".repeat(33)}") == "ERR quota"
    expect ask("ann", "LOCATION {"x".repeat(201)}") == "ERR bad"

    power_loss()
    start([])
    expect ask("ann", "LOCATIONS") == "OK 2\nannex north\nvault main robot"
  })
}

test "a deposit record keeps its checksum, and no other work can have it" {
  with_server(() => {
    expect ask("ann", "DEPOSIT atlas AA 2\nDEPOSIT atlas aa 3") == "OK\nOK"
    expect ask("ann", "DEPOSIT atlas bb 2\nDEPOSIT bible aa 2") == "ERR deposited\nERR duplicate"
    expect ask("ann", "DEPOSIT bible bb 0\nDEPOSIT bible bb 65") == "ERR bad\nERR bad"
    expect ask("ann", "WORK atlas\nWORK bible") == "OK 0 aa needed=3\nERR no_work"
    expect ask("ann", "WITHDRAW atlas\nWITHDRAW atlas\nDEPOSIT bible aa 2") == "OK\nERR no_work\nOK"
  })
}

test "a work has one copy at each location, under a name of its own" {
  with_server(() => {
    _ = ask("ann", "LOCATION vault\nLOCATION annex\nDEPOSIT atlas aa 2\nDEPOSIT bible bb 2")
    expect ask("ann", "PLACE atlas vault a\nPLACE atlas vault a\nPLACE atlas annex a")
      == "OK\nOK\nOK"
    expect ask("ann", "PLACE bible vault %61\nPLACE bible attic b\nPLACE codex vault c")
      == "ERR taken\nERR no_location\nERR no_work"
    expect ask("ann", "PLACE atlas vault a2\nPLACE bible vault a") == "OK\nOK"
    expect ask("ann", "WORK atlas") == "OK 2 aa needed=2\nannex a\nvault a2"
    expect ask("ann", "UNPLACE bible vault\nUNPLACE bible vault") == "OK\nERR no_copy"
  })
}
