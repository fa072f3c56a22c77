// The condition of each file and copy.
import server/scenarios { day, move_clock, power_loss, start, wait }
import ../main { apply, ask, copy_at, expect_repairs, file_lines, sweep, with_settings }
import ./libraries {
  files_of_books, sweep_atlas_and_map, sweep_books, with_atlas_and_map, with_books,
  with_ignored_folders, with_library,
}

with scenarios

// ## The latest report

test "a copy's condition follows the latest report from its own location" {
  with_library(() => {
    _ = ask("vault", "BEGIN")
    for index, (checksum, condition) in [
      ("AA", "healthy"),
      ("ab", "damaged"),
      ("-", "unreadable"),
      ("aa", "healthy"),
    ] {
      expect ask("vault", "FILE 1 {index + 1} {checksum} a\nSWEEP") == "OK 1 open {index + 1}"
      expect copy_at("vault", "atlas") == "a {condition}"
    }

    expect copy_at("annex", "atlas") == "a unverified"
    expect copy_at("vault", "bible") == "b unverified"
  })
}

test "case matters in a checksum that isn't hex" {
  with_atlas_and_map(() => {
    apply(["DEPOSIT film AB12-3 1", "PLACE film vault film.mkv"])
    apply(["DEPOSIT song md5:AB12 1", "PLACE song vault song.wav"])
    sweep_atlas_and_map("vault", [], ["ab12-3 film.mkv", "MD5:ab12 song.wav"])
    expect_repairs(["film vault film.mkv damaged no_source"])
    expect ask("ann", "RISKS") == "OK 1 1\nfilm independent=0 needed=1 intact=0"
  })
}

test "a file is misfiled if it has a part's checksum" {
  with_books(() => {
    sweep_books("vault", ["atlas/mets.xml"], [each("c1 atlas/mets.xml", "c2 atlas/mets.xml")])
    expect copy_at("vault", "atlas") == "atlas/mets.xml misfiled"
  })
}

test "a copy has the worst of its files' conditions" {
  with_books(() => {
    move_clock(day * 100)
    _ = ask("vault", "BEGIN\nFILE 2 1 aa atlas/mets.xml\nFILE 2 2 c1 atlas/p1\nSWEEP")
    expect copy_at("vault", "atlas") == "atlas/mets.xml stale"
    expect ask("ann", "WORK atlas").starts_with("OK 2 aa independent=0 needed=2 intact=2\n")
    apply(["PART atlas p0 c3"])
    expect copy_at("vault", "atlas") == "atlas/mets.xml unverified"
    for index, (file, condition) in [
      ("c0 atlas/p1", "misfiled"),
      ("- atlas/p3", "unreadable"),
      ("ff atlas/p2", "damaged"),
    ] {
      _ = ask("vault", "FILE 2 {index + 3} {file}\nSWEEP")
      expect copy_at("vault", "atlas") == "atlas/mets.xml {condition}"
    }
  })
}

test "PARTS lists a copy's main file, and then its parts by path" {
  with_books(() => {
    files = [
      "atlas/mets.xml aa healthy",
      "atlas/p1 c1 healthy",
      "atlas/p2 c0 healthy",
      "atlas/p3 c0 healthy",
    ]
    expect ask("ann", "PARTS atlas vault") == "OK 4 4\n{files.join("\n")}"
    expect ask("ann", "PARTS atlas vault 1 3") == "OK 1 4\n{files[3]}"
    expect ask("ann", "PARTS atlas annex\nPARTS codex vault\nPARTS atlas vault 0")
      == "ERR no_copy\nERR no_work\nERR bad"

    apply(["PART atlas a%2fb%20c c3"])
    expect ask("ann", "PARTS atlas vault 2") == "OK 2 5\n{files[0]}\natlas/a/b%20c c3 unverified"
  })
}

test "a copy that's in an ignored folder stays placed, and its reports count" {
  with_ignored_folders(() => {
    apply(["IGNORE vault atlas/"])
    expect ask("ann", "RISKS") == "OK 0 0"
    sweep_atlas_and_map("vault", ["atlas/blank.txt"], ["ff atlas/blank.txt"])
    expect_repairs(["atlas vault atlas/blank.txt damaged from cloud atlas/blank.txt healthy"])
  })
}

// ## Going stale

test "each copy goes stale 90 days after its own report" {
  with_library(() => {
    _ = ask("vault", "BEGIN\nFILE 1 1 aa a\nSWEEP")
    move_clock(day * 90 - 1m)
    _ = ask("vault", "FILE 1 2 bb b\nSWEEP")
    expect copy_at("vault", "atlas") == "a healthy"
    move_clock(2m)
    expect copy_at("vault", "atlas") == "a stale"
    expect copy_at("vault", "bible") == "b healthy"
  })
}

test "the operator can choose how long a report counts for" {
  with_settings(["--recent-days", "7"], () => {
    _ = ask("ann", "LOCATION vault\nDEPOSIT atlas aa 1\nPLACE atlas vault a")
    sweep("vault", ["aa a"])
    move_clock(day * 6)
    expect ask("ann", "RISKS") == "OK 0 0"
    move_clock(day * 2)
    expect ask("ann", "RISKS") == "OK 1 1\natlas independent=0 needed=1 intact=1"
  })
}

test "a report that was taken while the clock was years fast doesn't count for years" {
  with_library(() => {
    move_clock(day * 4_000)
    _ = ask("vault", "BEGIN\nFILE 1 1 aa a\nSWEEP")
    move_clock(-5m)
    expect copy_at("vault", "atlas") == "a healthy"
    move_clock(day * -4_000)
    expect copy_at("vault", "atlas") == "a stale"
  })
}

// ## Missing files

test "a file is missing only once a sweep has ended with all of its reports" {
  with_library(() => {
    sweep("vault", ["aa a", "bb b"])
    expect ask("vault", "BEGIN\nFILE 2 1 aa a\nABANDON 2\nEND 2 1") == "OK 2\nOK\nERR not_open"
    expect ask("vault", "BEGIN\nFILE 3 1 aa a\nEND 3 2") == "OK 3\nERR incomplete"
    expect ask("vault", "END 2 1") == "ERR not_open"
    wait(1m)
    expect copy_at("vault", "bible") == "b healthy"

    expect ask("vault", "END 3 1\nEND 3 1\nSWEEP") == "OK\nOK\nOK 3 complete 1"
    expect copy_at("vault", "bible") == "b missing"
    expect copy_at("vault", "atlas") == "a healthy"
    expect copy_at("annex", "bible") == "b unverified"
  })
}

test "a missing file stays missing until it's reported again" {
  with_library(() => {
    sweep("vault", ["- a"])
    expect copy_at("vault", "atlas") == "a unreadable"
    expect ask("ann", "PLACE bible vault b") == "OK"
    expect ask("vault", "BEGIN") == "OK 2"
    expect copy_at("vault", "bible") == "b missing"
    _ = ask("vault", "FILE 2 1 bb b\nSWEEP")
    expect copy_at("vault", "bible") == "b healthy"
  })
}

test "a sweep can't miss a copy that was placed after it began" {
  with_library(() => {
    _ = ask("vault", "BEGIN")
    _ = ask("ann", "DEPOSIT codex cc 1\nPLACE codex vault c")
    expect ask("vault", "END 1 0") == "OK"
    expect copy_at("vault", "codex") == "c unverified"
    sweep("vault", [])
    expect copy_at("vault", "codex") == "c missing"
  })
}

// ## Missing parts

test "a part that goes astray is missing or elsewhere, and isn't followed" {
  with_books(() => {
    sweep_books("vault", ["atlas/p1", "atlas/p3", "bible/p1"], ["c2 tmp/x"])
    expect ask("ann", "WORK atlas").contains("\nvault atlas/mets.xml missing seen=")
    expect ask("ann", "STRAYS vault") == "OK 1 1\ntmp/x c2 matches=bible"
    for _ in 0..2 {
      expect_repairs([
        "atlas vault atlas/p1 missing from cloud atlas/p1 healthy",
        "atlas vault atlas/p3 elsewhere from cloud atlas/p3 healthy",
        "bible vault bible/p1 elsewhere from cloud bible/p1 healthy",
      ])
      power_loss()
      start([])
    }
  })
}

test "a sweep can't miss a part that was added after it began" {
  with_books(() => {
    expect ask("vault", "BEGIN") == "OK 2"
    apply(["PART atlas ocr/p1 c3"])
    expect ask("vault", "{file_lines(2, files_of_books)}END 2 7") == "OK"
    expect ask("ann", "RISKS") == "OK 1 1\natlas independent=0 needed=2 intact=0"
    for location in ["vault", "cloud"] {
      expect copy_at(location, "atlas") == "atlas/mets.xml unverified"
    }

    expect_repairs([])
    sweep_books("vault", [], [])
    expect_repairs(["atlas vault atlas/ocr/p1 missing no_source"])
  })
}

test "a part stays missing through a repeated PART or PLACE, but not in a new copy" {
  with_books(() => {
    sweep_books("vault", ["atlas/p1"], [])
    apply(["PART atlas p1 c1", "PLACE atlas vault atlas/mets.xml"])
    expect copy_at("vault", "atlas") == "atlas/mets.xml missing"
    requests = each(
      "PLACE atlas vault x/mets.xml",
      "UNPLACE atlas vault",
      "WITHDRAW atlas;DEPOSIT atlas aa 2;PART atlas p1 c1",
    )
    apply("{requests};PLACE atlas vault atlas/mets.xml".split(';').map(line => Text(line)))
    expect copy_at("vault", "atlas") == "atlas/mets.xml unverified"
  })
}
