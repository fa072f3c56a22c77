// What a curator may declare, and what's refused.
import server/scenarios { power_loss, start }
import ../main { apply, ask, copy_at, everything, expect_repairs, sweep, with_server }
import ./libraries {
  sweep_atlas_and_map, sweep_books, with_atlas_and_map, with_books, with_ignored_folders,
  with_library,
}

with scenarios

fn numbered_folders(count: Size) -> Text { List.filled_by(count, i => "d{i + 1}/").join(" ") }

// ## Locations

test "locations are declared, redeclared and kept" {
  with_server(() => {
    expect ask("ann", "LOCATION vault Main robot\nLOCATION annex\nLOCATION annex north")
      == "OK\nOK\nOK"
    expect ask("ann", "LOCATION annex{" point".repeat(33)}") == "ERR quota"
    expect ask("ann", "LOCATION {"x".repeat(201)}") == "ERR bad"

    power_loss()
    start([])
    expect ask("ann", "LOCATIONS")
      == "OK 2\nannex 0 idle 0 never north\nvault 0 idle 0 never main robot"
  })
}

test "a point of failure that has a comma is refused, and the location is left as it was" {
  with_atlas_and_map(() => {
    before = ask("ann", "LOCATIONS")
    expect before.lines().map(line => line.words().filter(word => not word.contains(":")).join(" "))
      == ["OK 2", "cloud 1 complete 4 east", "vault 1 complete 4 west"]
    for request in [
      "LOCATION cloud west,robot-2",
      "LOCATION cloud west, robot-2",
      "LOCATION annex ,",
      "LOCATION cloud{" point".repeat(32)} west,",
    ] {
      expect ask("ann", request) == "ERR bad"
    }

    expect ask("ann", "LOCATIONS") == before
    apply(["LOCATION cloud west robot-2", "LOCATION annex,north"])
    expect ask("ann", "RISKS")
      == "OK 2 2\natlas independent=1 needed=2 intact=2\nmap independent=1 needed=2 intact=2"
  })
}

// ## Ignored folders

test "ignored folders are saved, and only an IGNORE that's accepted replaces them" {
  with_ignored_folders(() => {
    expect ask("ann", "IGNORED cloud") == "OK 0"
    expect ask("ann", "IGNORED vault") == "OK 2\n.snapshot/\n.trash/"
    for (request, reply) in [
      ("IGNORE vault tmp/ .trash", "ERR bad"),
      ("IGNORE vault {numbered_folders(33)}", "ERR quota"),
      ("IGNORE annex tmp/", "ERR no_location"),
      ("IGNORE annex", "ERR no_location"),
      ("IGNORE annex {numbered_folders(33)}", "ERR no_location"),
      ("IGNORED annex", "ERR no_location"),
      ("LOCATION vault west-building", "OK"),
    ] {
      expect ask("ann", request) == reply
    }

    power_loss()
    start([])
    expect ask("ann", "IGNORED vault") == "OK 2\n.snapshot/\n.trash/"
    expect ask("ann", "IGNORE vault old%20bin/ old%20bin/\nIGNORED vault") == "OK\nOK 1\nold%20bin/"
    expect ask("ann", "IGNORE vault\nIGNORED vault") == "OK\nOK 0"
  })
}

test "a folder that's given twice counts once toward the quota, however it's escaped" {
  with_ignored_folders(() => {
    apply(["IGNORE vault {numbered_folders(32)} d1/ %642%2f"])
    expect ask("ann", "IGNORED vault").starts_with("OK 32\nd1/\nd10/\n")
  })
}

test "IGNORED lists folders in the order that STRAYS has for names" {
  with_ignored_folders(() => {
    given = [
      "é/",
      "a/b/",
      "a%20b/",
      "a/",
      "B/",
      "a!/",
      "%ff/",
      "a.b/",
      "/",
      "\u{10000}/",
      "\u{ff21}/",
    ]
    sweep("cloud", given.map(folder => "ee {folder}").map(file => file[..]))
    strays = ask("ann", "STRAYS cloud").lines()[1..].map(line => Text(line.trim_suffix(" ee")))
    apply(["IGNORE vault {given.join(" ")}"])
    expect ask("ann", "IGNORED vault") == "OK {given.size}\n{strays.join("\n")}"
  })
}

// ## Works and copies

test "a deposit record keeps its checksum, and no other work can have it" {
  with_server(() => {
    expect ask("ann", "DEPOSIT atlas AA 2\nDEPOSIT atlas aa 3") == "OK\nOK"
    expect ask("ann", "DEPOSIT atlas bb 2\nDEPOSIT bible aa 2") == "ERR deposited\nERR duplicate"
    expect ask("ann", "DEPOSIT bible bb 0\nDEPOSIT bible bb 65") == "ERR bad\nERR bad"
    expect ask("ann", "WORK atlas\nWORK bible")
      == "OK 0 aa independent=0 needed=3 intact=0\nERR no_work"
    expect ask("ann", "WITHDRAW atlas\nWITHDRAW atlas\nDEPOSIT bible aa 2") == "OK\nERR no_work\nOK"
  })
}

test "a work has one copy at each location, under a name of its own" {
  with_server(() => {
    _ = ask("ann", "LOCATION vault\nLOCATION annex\nDEPOSIT atlas aa 2\nDEPOSIT bible bb 2")
    expect ask("ann", "PLACE atlas vault a\nPLACE atlas vault a\nPLACE atlas annex a")
      == "OK\nOK\nOK"
    expect ask("ann", "PLACE bible vault %61\nPLACE bible attic b\nPLACE codex vault c")
      == "ERR taken\nERR no_location\nERR no_work"
    expect ask("ann", "PLACE atlas vault a2\nPLACE bible vault a") == "OK\nOK"
    expect ask("ann", "WORK atlas")
      == "OK 2 aa independent=0 needed=2 intact=0\nannex a unverified\nvault a2 unverified"
    expect ask("ann", "UNPLACE bible vault\nUNPLACE bible vault") == "OK\nERR no_copy"
  })
}

test "a copy that can't be moved stays where it was, and the rest of its batch is saved" {
  with_library(() => {
    expect ask("ann", "DEPOSIT codex cc 1\nPLACE atlas vault b\nPLACE codex vault c")
      == "OK\nERR taken\nOK"
    expect copy_at("vault", "atlas") == "a unverified"
    expect copy_at("vault", "codex") == "c unverified"
  })
}

// ## Parts

test "a part keeps its checksum, which other parts may share but no main file may" {
  with_books(() => {
    for (request, reply) in [
      ("PART atlas p1 c1", "OK"),
      ("PART atlas %701 C1", "OK"),
      ("PART atlas p1 c9", "ERR deposited"),
      ("PART atlas p1 bb", "ERR deposited"),
      ("PART atlas p4 bb", "ERR duplicate"),
      ("PART atlas p4 aa", "ERR duplicate"),
      ("DEPOSIT codex c0 1", "ERR duplicate"),
      ("PART atlas mets.xml c9", "ERR taken"),
      ("PLACE bible vault atlas/bible.xml", "ERR taken"),
      ("PART codex p1 c1", "ERR no_work"),
    ] {
      expect ask("ann", request) == reply
    }

    expect ask("ann", "RISKS") == "OK 0 0"
  })
}

test "a work's parts outlast a new DEPOSIT or an UNPLACE, and go when it's withdrawn" {
  with_books(() => {
    apply(["DEPOSIT atlas aa 1", "UNPLACE atlas vault", "UNPLACE atlas cloud"])
    expect ask("ann", "PART atlas p1 c9") == "ERR deposited"
    apply(["WITHDRAW atlas", "DEPOSIT codex c1 1", "DEPOSIT atlas aa 1", "PART atlas p1 c9"])
    expect ask("ann", "DEPOSIT diary c0 1") == "ERR duplicate"
  })
}

test "no PART or PLACE gives two files one name, wherever their folders end" {
  with_books(() => {
    apply(["DEPOSIT codex cc 1", "PLACE codex vault mets.xml", "PART codex atlas/ocr/p1 c3"])
    apply(["DEPOSIT diary dd 1", "PART diary mets.xml c4"])
    before = everything()
    for request in [
      "PART codex atlas/p1 c1",
      "PART codex bible/mets.xml c1",
      "PART atlas ocr/p1 c3",
      "PLACE codex cloud atlas/p2",
      "PLACE bible vault atlas/ocr/mets.xml",
      "PLACE atlas vault atlas/p1",
      "PLACE diary vault diary/mets.xml",
      "PLACE diary vault atlas/diary.xml",
    ] {
      expect ask("ann", request) == "ERR taken"
    }

    expect everything() == before
  })
}

test "books may share a folder, and a copy may take the names that it gives up" {
  with_books(() => {
    apply(["DEPOSIT codex cc 1", "PART codex p4 c0", "PLACE codex vault atlas/codex.xml"])
    apply(["PLACE atlas vault atlas/new.xml", "PLACE codex cloud bible/codex.xml"])
    apply(["PART atlas ocr/x c3", "PLACE atlas vault atlas/ocr/x", "PART codex p1/ c0"])
  })
}

test "a part can't be given a name that's too long to report" {
  with_books(() => {
    expect ask("ann", "PART atlas {"x".repeat(6_995)} c3") == "ERR bad"
    apply(["PART atlas {"x".repeat(6_994)} c3"])
    expect ask("ann", "PLACE atlas vault atlas2/mets.xml") == "ERR bad"
  })
}

// ## Slashes and dots

test "a part's path can't begin with a slash, or have a piece that's just one or two dots" {
  with_atlas_and_map(() => {
    for path in ["./p1", "%2E%2Fp1", "/p1", "../p1", "ocr/./p1", "ocr/.."] {
      expect ask("ann", "PART atlas {path} c2") == "ERR bad"
    }

    expect ask("ann", "PART codex ./p1 c2\nPART atlas ./p1 bb") == "ERR bad\nERR bad"
    expect ask("ann", "RISKS") == "OK 0 0"
    apply(["PART atlas .p1 c2", "PART atlas ocr../p1 c2", "PART atlas ocr/.../p1 c2"])
  })
}

test "an empty piece of a path is kept as it's written" {
  with_atlas_and_map(() => {
    apply(["PART atlas ocr//p1 c2"])
    sweep_atlas_and_map("cloud", [], ["c2 atlas/ocr//p1"])
    sweep_atlas_and_map("vault", [], ["c2 atlas/ocr/p1"])
    expect_repairs(["atlas vault atlas/ocr//p1 elsewhere from cloud atlas/ocr//p1 healthy"])
    expect ask("ann", "STRAYS vault") == "OK 1 1\natlas/ocr/p1 c2 matches=atlas"
  })
}

test "the names in PLACE, FILE and IGNORE may have such slashes and dots" {
  with_atlas_and_map(() => {
    apply(["PLACE map vault /maps/./map.tar", "IGNORE vault ../ /tmp/"])
    sweep_atlas_and_map("vault", ["map.tar"], ["bb /maps/./map.tar", "ee ../x", "ee ./x"])
    expect ask("ann", "RISKS\nSTRAYS vault") == "OK 0 0\nOK 1 1\n./x ee"
  })
}

test "a name may end in a slash" {
  with_books(() => {
    apply(["PLACE atlas vault atlas/"])
    sweep_books("vault", ["atlas/mets.xml"], ["ff atlas/", "ff bible/"])
    expect ask("ann", "STRAYS vault") == "OK 1 1\nbible/ ff"
    expect_repairs(["atlas vault atlas/ damaged from cloud atlas/mets.xml healthy"])
  })
}
