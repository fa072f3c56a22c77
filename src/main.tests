// How a scene starts the real main, on a simulated network, disk and clock, and talks to it. The
// scenes themselves are in scenes/, by subject.
import server/scenarios { close, write_bytes }

// ## Starting the server

pub fn token(name: Str) -> Text { "{name}-0123456789abcdef" }

// Each setting is a flag, its value or a variable. A variable takes the place of the usual one.
pub fn with_settings(settings: [Str], scenario: fn()) {
  scanners = ["vault", "annex", "cloud"].map(name => "{name}:{token(name)}").join(",")
  usual: List<Text> = [
    "--listen",
    "127.0.0.1:8090",
    "CURATORS=ann:{token("ann")}",
    "SCANNERS={scanners}",
  ]
  scenarios.run(main, settings: usual.map(setting => setting[..]) + settings, scenario)
}

pub fn with_server(scenario: fn()) { with_settings(["--max-files", "5"], scenario) }

// ## Making requests

// Sends lines on the named connection, which stays open, and returns the replies.
pub fn send(connection: Str, lines: Str) -> Text {
  write_bytes(connection, "{lines}\n", 10s).bytes().utf8_lossy().trim_end()
}

// The same on a new connection, which signs in as `name` and is closed afterward.
pub fn ask(name: Str, lines: Str) -> Text {
  replies = send(name, "AUTH {token(name)}\n{lines}")
  close(name)
  replies.trim_prefix("OK").trim_start()
}

// A curator sends the lines, and each has to get `OK`.
pub fn apply(lines: [Text]) {
  expect ask("ann", lines.join("\n")) == lines.map(_ => "OK").join("\n")
}

// Returns a sweep's first reports. Each file is a checksum and a name.
pub fn file_lines(sweep_number: Int, files: [Str]) -> Text {
  var lines = Text()
  for index, file in files { lines.add("FILE {sweep_number} {index + 1} {file}\n") }

  lines
}

// Runs a whole sweep.
pub fn sweep(location: Str, files: [Str]) {
  number = ask(location, "BEGIN").trim_prefix("OK ").to_int() else panic("it didn't begin")
  expect ask(location, "{file_lines(number, files)}END {number} {files.size}") == "OK"
}

// ## Reading the census

// Returns a copy's name and condition, as WORK shows them.
pub fn copy_at(location: Str, work: Str) -> Text {
  reply = ask("ann", "WORK {work}")
  line = reply.lines().first_where(line => line.starts_with("{location} ")) else panic("no copy")
  line.words().list()[1..3].join(" ")
}

// Returns WORK's reply, with T for each time.
pub fn work_without_times(work: Str) -> Text {
  ask("ann", "WORK {work}")
    .lines()
    .map(line => {
      line.words().map(word => if word.starts_with("seen=") { "seen=T" } else { word }).join(" ")
    })
    .join("\n")
}

pub fn expect_repairs(lines: [Str]) {
  expect ask("ann", "REPAIRS") == "OK {lines.size} {lines.size}\n{lines.join("\n")}".trim_end()
}

// All that a curator can see, of any work or location that these tests have.
pub fn everything() -> Text {
  works = ["atlas", "bible", "codex", "diary", "map"]
  var requests: List<Text> = ["LOCATIONS", "RISKS", "REPAIRS"]
  for work in works { requests.push("WORK {work}") }

  for location in ["vault", "annex", "cloud"] {
    requests.append(["STRAYS {location}", "IGNORED {location}"])
    for work in works { requests.push("PARTS {work} {location}") }
  }

  ask("ann", requests.join("\n"))
}
