// What RISKS, REPAIRS and STRAYS list, and in what order.
import server/scenarios { day, move_clock, power_loss, start }
import ../main { apply, ask, expect_repairs, sweep }
import ./libraries {
  sweep_atlas_and_map, sweep_books, with_atlas_and_map, with_books, with_ignored_folders,
  with_library,
}

with scenarios

// ## RISKS

test "declaring a shared point of failure puts a work at risk at once" {
  with_library(() => {
    for location in ["vault", "annex", "cloud"] { sweep(location, ["aa a", "bb b"]) }

    expect ask("ann", "RISKS") == "OK 0 0"
    expect ask("ann", "LOCATION vault Main\nLOCATION annex main robot\nRISKS")
      == "OK\nOK\nOK 1 1\natlas independent=2 needed=3 intact=3"
    expect ask("ann", "LOCATION annex robot\nRISKS") == "OK\nOK 0 0"
  })
}

test "a building is one point of failure, however its name was typed" {
  with_library(() => {
    (one, other) = each(
      ("Dépôt", "De\u{301}po\u{302}t"),
      ("Hauptstraße", "HAUPTSTRASSE"),
      ("main", "main\u{200b}"),
    )
    for location in ["vault", "annex", "cloud"] { sweep(location, ["aa a", "bb b"]) }

    expect ask("ann", "LOCATION vault {one}\nLOCATION annex {other}\nRISKS")
      == "OK\nOK\nOK 1 1\natlas independent=2 needed=3 intact=3"
  })
}

test "the works that are nearest to being lost come first" {
  with_library(() => {
    sweep("vault", ["aa a", "bb b"])
    move_clock(day * 100)
    _ = ask("ann", "DEPOSIT codex cc 1\nDEPOSIT diary dd 2\nDEPOSIT essay ee 2\nDEPOSIT folio ff 1")
    _ = ask("ann", "PLACE folio annex f")
    sweep("annex", ["aa a", "ff f"])
    ranking = [
      "diary independent=0 needed=2 intact=0",
      "essay independent=0 needed=2 intact=0",
      "codex independent=0 needed=1 intact=0",
      "bible independent=0 needed=2 intact=1",
      "atlas independent=1 needed=3 intact=2",
    ]
    expect ask("ann", "RISKS") == "OK 5 5\n{ranking.join("\n")}"
    for skip, line in ranking { expect ask("ann", "RISKS 1 {skip}") == "OK 1 5\n{line}" }

    expect ask("ann", "RISKS 10000 72057594037927936") == "OK 0 5"
  })
}

// ## REPAIRS

test "each bad copy is repaired from the one that was verified last, the most urgent first" {
  with_library(() => {
    sweep("annex", ["aa a", "bb b"])
    sweep("cloud", ["aa moved"])
    sweep("vault", ["ab a", "- b"])
    proposals = [
      "bible cloud b missing from annex b healthy",
      "bible vault b unreadable from annex b healthy",
      "atlas vault a damaged from cloud moved healthy",
    ]
    expect ask("ann", "REPAIRS") == "OK 3 3\n{proposals.join("\n")}"
    for skip, line in proposals { expect ask("ann", "REPAIRS 1 {skip}") == "OK 1 3\n{line}" }
  })
}

test "copies that agree with each other, but not with the deposit record, aren't sources" {
  with_library(() => {
    for location in ["vault", "annex"] { sweep(location, ["ab a", "bb b"]) }

    expect ask("ann", "REPAIRS")
      == "OK 2 2\natlas annex a damaged no_source\natlas vault a damaged no_source"
  })
}

test "a stale source is a last resort, and one bad report rules it out before its sweep ends" {
  with_library(() => {
    sweep("annex", ["aa a", "bb b"])
    move_clock(day * 100)
    sweep("vault", ["bb b"])
    expect ask("ann", "REPAIRS") == "OK 1 1\natlas vault a missing from annex a stale"
    _ = ask("annex", "BEGIN\nFILE 2 1 ab a\nABANDON 2")
    expect ask("ann", "REPAIRS")
      == "OK 2 2\natlas annex a damaged no_source\natlas vault a missing no_source"
  })
}

test "two copies that each have a bad file don't count, but mend each other" {
  with_books(() => {
    sweep_books("vault", ["atlas/p1"], ["ff atlas/p1"])
    sweep_books("cloud", ["atlas/p3"], ["- atlas/p3"])
    expect ask("ann", "RISKS") == "OK 1 1\natlas independent=0 needed=2 intact=0"
    for _ in 0..2 {
      expect_repairs([
        "atlas cloud atlas/p3 unreadable from vault atlas/p3 healthy",
        "atlas vault atlas/p1 damaged from cloud atlas/p1 healthy",
      ])
      power_loss()
      start([])
    }
  })
}

test "an identical file neither excuses a bad one nor is its source" {
  with_books(() => {
    for location in ["vault", "cloud"] { sweep_books(location, ["atlas/p2"], ["ff atlas/p2"]) }

    expect_repairs([
      "atlas cloud atlas/p2 damaged no_source",
      "atlas vault atlas/p2 damaged no_source",
    ])
  })
}

test "a spare is a source only once it's placed" {
  with_atlas_and_map(() => {
    sweep_atlas_and_map("cloud", ["map.tar"], ["ff map.tar"])
    sweep_atlas_and_map("vault", ["map.tar"], ["ff map.tar", "bb spare/map.tar"])
    expect_repairs(["map cloud map.tar damaged no_source", "map vault map.tar damaged no_source"])
    expect ask("ann", "STRAYS vault") == "OK 1 1\nspare/map.tar bb matches=map"

    apply(["PLACE map vault spare/map.tar"])
    expect_repairs(["map cloud map.tar damaged from vault spare/map.tar healthy"])
    expect ask("ann", "STRAYS vault") == "OK 1 1\nmap.tar ff"
  })
}

// ## STRAYS

test "a part isn't a stray where its work is placed" {
  with_books(() => {
    expect ask("ann", "STRAYS vault") == "OK 0 0"
    apply(["UNPLACE bible vault"])
    expect ask("ann", "STRAYS vault 9 1")
      == "OK 2 3\nbible/p1 c2 matches=bible\nbible/p2 c0 matches=atlas"
  })
}

test "a stray matches the first work that has a file with its checksum" {
  with_books(() => {
    sweep("vault", ["c0 x", "c2 y"])
    expect ask("ann", "STRAYS vault") == "OK 2 2\nx c0 matches=atlas\ny c2 matches=bible"
    apply(["WITHDRAW atlas"])
    expect ask("ann", "STRAYS vault 1") == "OK 1 2\nx c0 matches=bible"
  })
}

test "STRAYS leaves out the files in a location's own ignored folders, for as long as they are" {
  with_ignored_folders(() => {
    others = ["bb .snapshot/mon/map.tar", "ee .trash/x", "ee .trashcan/x", "ee atlas/.trash/x"]
    for location in ["vault", "cloud"] { sweep_atlas_and_map(location, [], others) }

    expect ask("ann", "STRAYS vault") == "OK 2 2\n.trashcan/x ee\natlas/.trash/x ee"
    expect ask("ann", "STRAYS vault 1 1") == "OK 1 2\natlas/.trash/x ee"
    all_four = """
      OK 4 4
      .snapshot/mon/map.tar bb matches=map
      .trash/x ee
      .trashcan/x ee
      atlas/.trash/x ee
      """
    expect ask("ann", "STRAYS cloud") == all_four
    apply(["IGNORE vault"])
    expect ask("ann", "STRAYS vault") == all_four
  })
}
