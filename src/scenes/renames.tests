// Whether a sweep follows a main file to a new name, and to which.
import server/scenarios
import ../main { apply, ask, copy_at, expect_repairs, file_lines, sweep, work_without_times }
import ./libraries {
  files_of_atlas_and_map, sweep_atlas_and_map, sweep_books, with_atlas_and_map, with_books,
  with_ignored_folders, with_library, without,
}

with scenarios

const moved_parts: [Str] = ["c1 new/atlas/p1", "c0 new/atlas/p2", "c0 new/atlas/p3"]

const map_moved: [Str] = ["bb .snapshot/mon/map.tar", "bb maps/map.tar"]

// ## A main file whose name has gone

test "a renamed file is followed, and later damage is found under its new name" {
  with_library(() => {
    sweep("vault", ["aa a", "bb b"])
    sweep("vault", ["aa maps/new%20atlas", "bb b"])
    expect copy_at("vault", "atlas") == "maps/new%20atlas healthy"
    expect ask("ann", "WORK atlas").ends_with(" was=a")
    expect ask("ann", "STRAYS vault") == "OK 0 0"

    sweep("vault", ["ab maps/new%20atlas", "bb b"])
    expect copy_at("vault", "atlas") == "maps/new%20atlas damaged"
  })
}

test "a book is followed if one part matches, and a work that has no parts needs none" {
  with_atlas_and_map(() => {
    sweep("vault", ["aa new/mets.xml", "c1 new/index.html", "bb maps/map.tar"])
    expect_repairs(["atlas vault new/blank.txt missing from cloud atlas/blank.txt healthy"])
    expect work_without_times("map").lines()[2] == "vault maps/map.tar healthy seen=T was=map.tar"
  })
}

test "a main file that's both moved and damaged is followed to its spare" {
  with_atlas_and_map(() => {
    sweep_atlas_and_map("vault", ["map.tar"], ["ff new/map.tar", "bb tmp/map.tar"])
    expect_repairs([])
    expect work_without_times("map").lines()[2] == "vault tmp/map.tar healthy seen=T was=map.tar"
    expect ask("ann", "STRAYS vault") == "OK 1 1\nnew/map.tar ff"
  })
}

// ## A main file whose name holds another file

test "two files that swap names are both followed" {
  with_library(() => {
    sweep("vault", ["bb a", "aa b"])
    expect copy_at("vault", "atlas") == "b healthy"
    expect copy_at("vault", "bible") == "a healthy"
  })
}

test "a file that's renamed over another isn't taken for damage" {
  with_library(() => {
    sweep("vault", ["aa b"])
    expect copy_at("vault", "atlas") == "b healthy"
    expect copy_at("vault", "bible") == "b misfiled"
  })
}

test "a main file is followed if its name holds another work's, even one that isn't placed" {
  with_atlas_and_map(() => {
    apply(["DEPOSIT codex dd 1"])
    sweep_atlas_and_map("vault", ["map.tar"], ["dd map.tar", "bb tmp/map.tar"])
    expect_repairs([])
    expect work_without_times("map").lines()[2] == "vault tmp/map.tar healthy seen=T was=map.tar"
  })
}

test "a spare file neither hides damage nor outlives its last report" {
  with_library(() => {
    sweep("vault", ["ab a", "aa a.bak", "- x"])
    expect copy_at("vault", "atlas") == "a damaged"
    expect ask("ann", "STRAYS vault") == "OK 2 2\na.bak aa matches=atlas\nx -"
    expect ask("ann", "STRAYS vault 1") == "OK 1 2\na.bak aa matches=atlas"
    expect ask("ann", "STRAYS vault 5 1") == "OK 1 2\nx -"
    expect ask("ann", "STRAYS vault 0\nSTRAYS attic") == "ERR bad\nERR no_location"

    sweep("annex", ["aa elsewhere"])
    sweep("vault", [])
    expect copy_at("vault", "atlas") == "a missing"
  })
}

test "a main file that's cut to nothing needs repair, though it has a spare and a part is empty" {
  with_atlas_and_map(() => {
    sweep_atlas_and_map("vault", ["map.tar"], ["e0 map.tar", "bb tmp/map.tar"])
    expect_repairs(["map vault map.tar misfiled from cloud map.tar healthy"])
    expect ask("ann", "RISKS") == "OK 1 1\nmap independent=1 needed=2 intact=1"
    expect ask("ann", "STRAYS vault") == "OK 1 1\ntmp/map.tar bb matches=map"
  })
}

// ## Weighing a book's parts

test "a folder that moves is followed, and not the spare manifest that comes first by name" {
  with_books(() => {
    sweep_books("vault", ["atlas/"], moved_parts + ["aa new/atlas/mets.xml", "aa bak/mets.xml"])
    expect ask("ann", "RISKS") == "OK 0 0"
    expect copy_at("vault", "atlas") == "new/atlas/mets.xml healthy"
    expect ask("ann", "WORK atlas").ends_with(" was=atlas/mets.xml")
    expect ask("ann", "STRAYS vault") == "OK 1 1\nbak/mets.xml aa matches=atlas"
  })
}

test "a manifest that moves alone isn't followed" {
  with_books(() => {
    sweep_books("vault", ["atlas/mets.xml"], ["aa trash/mets.xml"])
    expect ask("ann", "STRAYS vault") == "OK 1 1\ntrash/mets.xml aa matches=atlas"
    expect_repairs(["atlas vault atlas/mets.xml elsewhere from cloud atlas/mets.xml healthy"])
    sweep_books("vault", ["atlas/mets.xml"], [])
    expect_repairs(["atlas vault atlas/mets.xml missing from cloud atlas/mets.xml healthy"])
  })
}

test "a copy moves if as many parts match, to the first of the names that tie" {
  with_books(() => {
    sweep("vault", ["c1 atlas/p1", "aa y/mets.xml", "c0 y/p2", "aa x/mets.xml", "c0 x/p3"])
    expect copy_at("vault", "atlas") == "x/mets.xml elsewhere"
  })
}

test "parts that were found only by an earlier sweep don't hold a copy back" {
  with_books(() => {
    sweep("vault", ["aa x/mets.xml", "c0 x/p2"])
    expect copy_at("vault", "atlas") == "x/mets.xml missing"
  })
}

test "a book whose folder is missed doesn't follow a spare manifest, and is whole when it returns" {
  with_atlas_and_map(() => {
    others = ["aa export/atlas.xml", "ee export/index.html"]
    sweep_atlas_and_map("vault", ["atlas/"], others)
    expect_repairs([
      "atlas vault atlas/mets.xml elsewhere from cloud atlas/mets.xml healthy",
      "atlas vault atlas/blank.txt missing from cloud atlas/blank.txt healthy",
      "atlas vault atlas/index.html missing from cloud atlas/index.html healthy",
    ])

    sweep_atlas_and_map("vault", [], others)
    expect ask("ann", "RISKS\nREPAIRS") == "OK 0 0\nOK 0 0"
    expect ask("ann", "STRAYS vault")
      == "OK 2 2\nexport/atlas.xml aa matches=atlas\nexport/index.html ee"
  })
}

test "a book that moves with no part that matches has to be placed again" {
  with_atlas_and_map(() => {
    sweep("vault", ["aa new/mets.xml", "ff new/blank.txt", "- new/index.html", "bb map.tar"])
    expect ask("ann", "PARTS atlas vault 1") == "OK 1 3\natlas/mets.xml aa elsewhere"
    apply(["PLACE atlas vault new/mets.xml"])
    expect_repairs([
      "atlas vault new/blank.txt damaged from cloud atlas/blank.txt healthy",
      "atlas vault new/index.html unreadable from cloud atlas/index.html healthy",
    ])
  })
}

test "a folder that moves with a damaged manifest has to be placed again" {
  with_books(() => {
    sweep_books("vault", ["atlas/"], moved_parts + ["ff new/atlas/mets.xml"])
    expect_repairs([
      "atlas vault atlas/mets.xml missing from cloud atlas/mets.xml healthy",
      "atlas vault atlas/p1 elsewhere from cloud atlas/p1 healthy",
      "atlas vault atlas/p2 elsewhere from cloud atlas/p2 healthy",
      "atlas vault atlas/p3 elsewhere from cloud atlas/p3 healthy",
    ])
    apply(["PLACE atlas vault new/atlas/mets.xml"])
    expect_repairs(["atlas vault new/atlas/mets.xml damaged from cloud atlas/mets.xml healthy"])
  })
}

test "a copy that has moved doesn't go back when its old folder returns" {
  with_atlas_and_map(() => {
    exported = ["aa export/mets.xml", "e0 export/blank.txt"]
    sweep_atlas_and_map("vault", ["atlas/"], exported)
    sweep_atlas_and_map("vault", [], exported)
    expect_repairs(["atlas vault export/index.html elsewhere from cloud atlas/index.html healthy"])
    apply(["PLACE atlas vault atlas/mets.xml"])
    expect ask("ann", "RISKS\nREPAIRS") == "OK 0 0\nOK 0 0"
  })
}

test "a part that's added during a sweep counts toward a move" {
  with_atlas_and_map(() => {
    (added, expected) = each(
      (List<Str>(), "map.tar bb elsewhere\nnotes.txt c5 unverified"),
      (["c5 maps/notes.txt"], "maps/map.tar bb healthy\nmaps/notes.txt c5 healthy"),
    )
    expect ask("vault", "BEGIN") == "OK 2"
    apply(["PART map notes.txt c5"])
    files = without(files_of_atlas_and_map, ["map.tar"]) + ["bb maps/map.tar"] + added
    expect ask("vault", "{file_lines(2, files)}END 2 {files.size}") == "OK"
    expect ask("ann", "PARTS map vault") == "OK 2 2\n{expected}"
  })
}

test "a main file is followed to a folder that makes its parts' names too long to report" {
  with_books(() => {
    folder = "f".repeat(6_990)
    path = "p".repeat(6_990)
    apply(["PART bible {path} c3", "PART atlas {path} c3"])
    sweep_books("cloud", [], ["c3 atlas/{path}", "c3 bible/{path}"])
    sweep_books("vault", ["bible/"], ["c3 atlas/{path}", "bb {folder}/mets.xml", "c2 {folder}/p1"])
    expect_repairs([
      "bible vault {folder}/p2 elsewhere from cloud bible/p2 healthy",
      "bible vault {folder}/{path} elsewhere from cloud bible/{path} healthy",
    ])
  })
}

// ## Ignored folders

test "a sweep passes over the names in its own location's ignored folders" {
  with_ignored_folders(() => {
    for location in ["vault", "cloud"] { sweep_atlas_and_map(location, ["map.tar"], map_moved) }

    expect work_without_times("map") == """
      OK 2 bb independent=2 needed=2 intact=2
      cloud .snapshot/mon/map.tar healthy seen=T was=map.tar
      vault maps/map.tar healthy seen=T was=map.tar
      """
  })
}

test "a book that was damaged as it moved is followed, and not its good snapshot" {
  with_ignored_folders(() => {
    sweep("vault", [
      "aa .snapshot/mon/atlas/mets.xml",
      "e0 .snapshot/mon/atlas/blank.txt",
      "c1 .snapshot/mon/atlas/index.html",
      "aa new/atlas/mets.xml",
      "ff new/atlas/blank.txt",
      "c1 new/atlas/index.html",
      "bb map.tar",
    ])
    expect ask("ann", "STRAYS vault") == "OK 0 0"
    expect_repairs(["atlas vault new/atlas/blank.txt damaged from cloud atlas/blank.txt healthy"])
  })
}

test "IGNORE applies to a sweep that's open, even to what it has already reported" {
  with_ignored_folders(() => {
    reports = file_lines(2, without(files_of_atlas_and_map, ["map.tar"]) + map_moved)
    (before, after) = each(("", reports[..]), (reports[..], ""))
    expect ask("cloud", "BEGIN\n{before}SWEEP").starts_with("OK 2\nOK 2 open ")
    apply(["IGNORE cloud .snapshot/"])
    expect ask("cloud", "{after}END 2 5") == "OK"
    expect work_without_times("map").lines()[1] == "cloud maps/map.tar healthy seen=T was=map.tar"
  })
}

test "a curator may place a copy in an ignored folder, which a sweep follows only out of it" {
  with_ignored_folders(() => {
    apply(["PLACE map vault .trash/map.tar"])
    sweep_atlas_and_map("vault", [], ["bb .trash/map.tar"])
    expect copy_at("vault", "map") == ".trash/map.tar healthy"
    sweep_atlas_and_map("vault", ["map.tar"], ["bb .trash/old.tar"])
    expect copy_at("vault", "map") == ".trash/map.tar elsewhere"
    sweep_atlas_and_map("vault", [], ["bb .trash/old.tar"])
    expect copy_at("vault", "map") == "map.tar healthy"
  })
}

test "a file that's found only in an ignored folder needs repair, but isn't missing" {
  with_ignored_folders(() => {
    trashed = [
      "aa atlas/mets.xml",
      "e0 .trash/blank.txt",
      "c1 atlas/index.html",
      "bb .trash/map.tar",
    ]
    sweep("vault", trashed)
    part = "atlas vault atlas/blank.txt elsewhere from cloud atlas/blank.txt healthy"
    main_file = "map vault map.tar elsewhere from cloud map.tar healthy"
    expect_repairs([part, main_file])

    apply(["IGNORE vault"])
    expect_repairs([part, main_file])
    sweep("vault", trashed)
    expect copy_at("vault", "map") == ".trash/map.tar healthy"
  })
}

test "a misfiled main file stays so if its checksum is found only in an ignored folder" {
  with_ignored_folders(() => {
    sweep_atlas_and_map("vault", ["map.tar"], ["e0 map.tar", "bb .trash/map.tar"])
    expect_repairs(["map vault map.tar misfiled from cloud map.tar healthy"])
  })
}

test "parts in an ignored folder still count when a sweep weighs where their copy is" {
  with_ignored_folders(() => {
    apply(["IGNORE vault atlas/"])
    sweep("vault", ["aa new/mets.xml", "e0 atlas/blank.txt", "c1 atlas/index.html", "bb map.tar"])
    expect copy_at("vault", "atlas") == "atlas/mets.xml elsewhere"
  })
}
