// These tests run the real main on a simulated network, disk and clock.
import server/scenarios { power_loss, start, write_bytes }

with scenarios

fn with_server(scenario: fn()) {
  scenarios.run(main, settings: ["--listen", "127.0.0.1:8090"], scenario)
}

// Sends lines on the named connection, which stays open, and returns the replies.
fn send(connection: Str, lines: Str) -> Text {
  write_bytes(connection, "{lines}\n", 10s).bytes().utf8_lossy().trim_end()
}

test "locations are declared, redeclared and kept" {
  with_server(() => {
    expect send("a", "LOCATION vault Main robot\nLOCATION annex\nLOCATION annex north")
      == "OK\nOK\nOK"
    expect send("a", "LOCATION annex{" point".repeat(33)}") == "ERR quota"
    expect send("a", "LOCATION {"x".repeat(201)}") == "ERR bad"

    power_loss()
    start([])
    expect send("b", "LOCATIONS") == "OK 2\nannex north\nvault main robot"
  })
}

test "a line that isn't a request closes the connection, and the lines after it aren't run" {
  with_server(() => {
    line = each("HELLO", "LOCATION", "x".repeat(20_000))
    reply = write_bytes("a", "{line}\nLOCATION vault\n", 1s)
    expect reply.bytes() == "ERR syntax\n"
    expect reply.is_closed()
    expect send("b", "LOCATIONS") == "OK 0"
  })
}
