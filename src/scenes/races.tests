// Clients that act at the same time.
import tasks
import server/scenarios
import ../main { ask, copy_at, send, token }
import ./libraries { with_ignored_folders, with_library }

with scenarios

fn ask_at_once(name: Str, requests: [Str]) -> List<Text> {
  tasks.map_index(requests.size, i => {
    send("{name}-{i}", "AUTH {token(name)}\n{requests[i]}").trim_prefix("OK\n")
  })
}

test "of two scanners at one location, only one begins a sweep or makes its next report" {
  with_library(() => {
    (request, expected) = each(
      ("ABANDON 1\nBEGIN", ["ERR not_open", "OK\nOK 2"]),
      ("FILE 1 1 aa a\nSWEEP", ["ERR order", "OK 1 open 1"]),
    )
    _ = ask("vault", "BEGIN")
    expect simulate(only: [], () => ask_at_once("vault", [request, request])).sorted()
      == expected.map(reply => Text(reply))
  })
}

test "a report that races with the end of its sweep is either counted or refused" {
  with_library(() => {
    _ = ask("vault", "BEGIN")
    replies = simulate(only: [], () => ask_at_once("vault", ["FILE 1 1 aa a\nSWEEP", "END 1 0"]))
    expect (replies[0], replies[1], copy_at("vault", "atlas")) is (
      "OK 1 open 1",
      "ERR incomplete",
      "a healthy",
    ) | ("ERR not_open", "OK", "a missing")
  })
}

test "a copy that's placed while a sweep is being settled isn't declared missing" {
  with_library(() => {
    _ = ask("vault", "BEGIN")
    _ = simulate(
      only: [],
      () => tasks.all(
        () => ask("vault", "END 1 0"),
        () => ask("ann", "PLACE atlas vault a2\nWITHDRAW bible"),
      ),
    )
    expect ask("vault", "SWEEP") == "OK 1 complete 0"
    expect copy_at("vault", "atlas") == "a2 unverified"
  })
}

test "a part that's added while a sweep is being settled isn't declared missing" {
  with_library(() => {
    _ = ask("vault", "BEGIN\nFILE 1 1 aa a\nSWEEP")
    _ = simulate(
      only: [],
      () => tasks.all(() => ask("vault", "END 1 1"), () => ask("ann", "PART atlas p1 c1")),
    )
    expect ask("ann", "PARTS atlas vault") == "OK 2 2\na aa healthy\np1 c1 unverified"
  })
}

test "an IGNORE that races with the end of a sweep applies to all of a copy or to none" {
  with_ignored_folders(() => {
    _ = ask("cloud", "BEGIN\nFILE 2 1 aa .trash/mets.xml\nFILE 2 2 e0 .trash/blank.txt\nSWEEP")
    replies = simulate(
      only: [],
      () => tasks.all(() => ask("cloud", "END 2 2"), () => ask("ann", "IGNORE cloud .trash/")),
    )
    expect replies == ("OK", "OK")
    expect ask("ann", "IGNORED cloud\nSTRAYS cloud") == "OK 1\n.trash/\nOK 0 0"
    expect ask(
      "ann",
      "PARTS atlas cloud 2",
    ) is "OK 2 3\natlas/mets.xml aa elsewhere\natlas/blank.txt e0 elsewhere"
      | "OK 2 3\n.trash/mets.xml aa healthy\n.trash/blank.txt e0 healthy"
  })
}

test "of two curators who want the same checksum or the same name, only one gets it" {
  with_library(() => {
    (first, second, refusal) = each(
      ("DEPOSIT codex cc 1", "DEPOSIT diary cc 1", "ERR duplicate"),
      ("DEPOSIT codex cc 1", "PART atlas p1 cc", "ERR duplicate"),
      ("PART atlas p1 c1", "PART atlas p1 c2", "ERR deposited"),
      ("PLACE atlas vault c", "PLACE bible vault c", "ERR taken"),
      ("PART atlas c c1", "PLACE bible vault c", "ERR taken"),
    )
    expect simulate(only: [], () => ask_at_once("ann", [first, second])).sorted() == [refusal, "OK"]
  })
}
