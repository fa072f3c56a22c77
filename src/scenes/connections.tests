// Signing in, what each role may ask, and lines that aren't requests.
import fake_net
import server/scenarios { checkpoint, close, send_sigterm, start, wait, write_bytes }
import ../main { apply, ask, copy_at, everything, send, token, with_server, with_settings }
import ./libraries { with_library }

with scenarios

// Only a public address is limited, and only a token of under 16 bytes is refused for it.
fn with_short_tokens(scenario: fn()) {
  curators = "CURATORS=ann:short,bob:{token("bob")}"
  scanners = "SCANNERS=vault:brief,annex:{token("annex")}"
  with_settings([curators, scanners], () => {
    fake_net.at(fake_net.nth_address(1))
    scenario()
  })
}

// The scene's named connections are all local, so this makes its own.
fn signs_in(with_token: Str) -> Bool {
  :ok(socket) = Net.connect("127.0.0.1", 8090) else panic("the server is listening")
  _ = Net.write(socket, "AUTH {with_token}\n")
  var reply = List<u8>()
  _ = Net.read(socket, edit reply, 99)
  reply == "OK\n"
}

// ## Signing in

test "only a curator's token lets a client change the catalog" {
  with_server(() => {
    (greeting, expected) = each(
      ("LOCATIONS", "ERR denied\n"),
      ("AUTH wrong", "ERR denied\n"),
      ("AUTH {token("vault")}", "OK\nERR syntax\n"),
    )
    reply = write_bytes("a", "{greeting}\nLOCATION vault\n", 1s)
    expect reply.bytes() == expected
    expect reply.is_closed()
    expect ask("ann", "LOCATIONS") == "OK 0"
  })
}

test "a token that's nearly right is refused like any other" {
  with_server(() => {
    good = token(each("ann", "vault"))
    for wrong in [Text(good[..good.size - 1]), "{good}0", good.upper_ascii(), "{good} {good}", ""] {
      reply = write_bytes("a", "AUTH {wrong}\nSWEEP\n", 1s)
      expect reply.bytes() == "ERR denied\n" and reply.is_closed()
      close("a")
    }
  })
}

test "a location that has a colon in its name gets its scanner by the JSON form of SCANNERS" {
  with_settings([`SCANNERS={"eu-0123456789abcdef":"s3:eu"}`], () => {
    apply(["LOCATION s3:eu"])
    expect send("scanner", "AUTH eu-0123456789abcdef\nBEGIN") == "OK\nOK 1"
    expect ask("ann", "LOCATIONS") == "OK 1\ns3:eu 1 open 0 never"
  })
}

test "a client that signs in often isn't locked out" {
  with_short_tokens(() => {
    good = each("short", "brief")
    for _ in 0..50 { expect signs_in(good) }
  })
}

test "after 30 wrong tries, an address has to wait, unless its token is too long to guess" {
  with_short_tokens(() => {
    good = each("short", "brief")
    for _ in 0..29 { expect not signs_in("wrong") }

    expect signs_in(good)
    expect not signs_in("wrong")
    expect not signs_in(good)
    expect signs_in(token("bob")) and signs_in(token("annex"))
    wait(3s)
    expect signs_in(good)
  })
}

test "the server won't start if a scanner has a curator's token" {
  with_server(() => {
    send_sigterm()
    since = checkpoint()
    start(["SCANNERS=vault:{token("ann")}"])
    expect since.exit_codes() == [2]
  })
}

test "a client may be silent for hours, but only once it has signed in" {
  with_server(() => {
    expect send("curator", "AUTH {token("ann")}") == "OK"
    expect write_bytes("stranger", "", 1m).is_closed()
    wait(5h, jumps: 5)
    expect send("curator", "LOCATIONS") == "OK 0"
  })
}

// ## Roles

test "neither role can make the other's requests, even in the middle of a batch of its own" {
  with_library(() => {
    _ = ask("vault", "BEGIN")
    before = everything()
    for line in [
      "LOCATION vault main",
      "IGNORE vault tmp/",
      "DEPOSIT atlas aa 1",
      "DEPOSIT codex cc 1",
      "PART atlas p1 c1",
      "WITHDRAW atlas",
      "PLACE atlas vault x",
      "UNPLACE atlas vault",
      "LOCATIONS",
      "IGNORED vault",
      "WORK atlas",
      "PARTS atlas vault",
      "RISKS",
      "REPAIRS",
      "STRAYS vault",
      "BEGIN annex",
      "SWEEP annex",
      "AUTH {token("ann")}",
      "AUTH {token("annex")}",
    ] {
      expect ask("vault", line) == "ERR syntax"
      expect everything() == before
    }

    for line in [
      "BEGIN",
      "FILE 1 1 aa a",
      "END 1 0",
      "ABANDON 1",
      "SWEEP",
      "AUTH {token("vault")}",
    ] {
      expect ask("ann", "DEPOSIT atlas aa 3\n{line}") == "OK\nERR syntax"
      expect everything() == before
    }

    expect ask("vault", "FILE 1 1 aa a\nWITHDRAW atlas") == "ERR syntax"
    expect copy_at("vault", "atlas") == "a healthy"
  })
}

test "a scanner can't add to, end or abandon another location's sweep" {
  with_library(() => {
    _ = ask("vault", "BEGIN")
    before = everything()
    expect ask("annex", each("FILE 1 1 aa a", "END 1 0", "ABANDON 1")) == "ERR not_open"
    expect everything() == before
  })
}

test "a scanner can't report on a location that hasn't been declared" {
  with_server(() => {
    expect ask("vault", each("BEGIN", "FILE 0 1 aa a", "END 0 0", "SWEEP")) == "ERR no_location"
    expect ask("ann", "LOCATIONS") == "OK 0"
  })
}

// ## Lines

test "a line that isn't a request closes the connection, and the lines after it aren't run" {
  with_server(() => {
    line = each("HELLO", "LOCATION", "IGNORE", "IGNORED vault tmp/", "x".repeat(20_000))
    reply = write_bytes("a", "AUTH {token("ann")}\n{line}\nLOCATION vault\n", 1s)
    expect reply.bytes() == "OK\nERR syntax\n"
    expect reply.is_closed()
    expect ask("ann", "LOCATIONS") == "OK 0"
  })
}

test "requests that arrive together are answered in order, whatever their line endings" {
  with_server(() => {
    lines = [
      "DEPOSIT a aa 1", "DEPOSIT b aa 1", "DEPOSIT c cc 1", "DEPOSIT d dd 0", "WITHDRAW a", "RISKS",
    ]
    expect ask("ann", lines.join(each("\n", "\r\n")))
      == "OK\nERR duplicate\nOK\nERR bad\nOK\nOK 1 1\nc independent=0 needed=1 intact=0"
  })
}

test "a malformed argument is rejected, and changes nothing" {
  with_library(() => {
    before = everything()
    for line in [
      "LOCATION vault main \u{1b}",
      "IGNORE vault tmp/ 100%/",
      "IGNORE vault {"x".repeat(7_000)}/",
      "DEPOSIT codex - 1",
      "DEPOSIT codex cc -1",
      "DEPOSIT codex cc 99999999999999999999",
      "PLACE atlas vault 100%",
      "PART atlas 100% c1",
      "PART atlas p1 -",
      "RISKS 10001",
    ] {
      expect ask("ann", line) == "ERR bad"
    }

    expect ask("ann", "RISKS 1 2 3") == "ERR syntax"
    reply = write_bytes("a", concat(["AUTH {token("ann")}\nLOCATION ", [0xff, '\n']]), 1s)
    expect reply.bytes() == "OK\nERR syntax\n"
    expect everything() == before
  })
}
