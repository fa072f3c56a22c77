// What REPAIRS says when two files have one name at a location, and how that's cleared.
import server/scenarios { power_loss, start }
import ../main { apply, ask, copy_at, expect_repairs, sweep, with_server }
import ./libraries { sweep_books, with_books }

with scenarios

// At vault, atlas.tar has been renamed over bible.tar, so both works' copies there have that name.
fn with_shared_name(scenario: fn()) {
  with_server(() => {
    apply(["LOCATION vault", "LOCATION cloud"])
    for (work, checksum) in [("atlas", "aa"), ("bible", "bb"), ("codex", "cc")] {
      apply(["DEPOSIT {work} {checksum} 2"])
      apply(["vault", "cloud"].map(location => "PLACE {work} {location} {work}.tar"))
    }

    sweep("cloud", ["aa atlas.tar", "bb bible.tar", "cc codex.tar"])
    sweep("vault", ["aa bible.tar", "cc codex.tar"])
    scenario()
  })
}

// ## Works of one file

test "a copy isn't restored over another work's good copy, which still counts" {
  with_shared_name(() => {
    expect_repairs(["bible vault bible.tar misfiled shares_name atlas"])
    expect ask("ann", "WORK atlas").starts_with("OK 2 aa independent=2 needed=2 intact=2\n")
  })
}

test "two bad copies aren't restored to one name, before or after a restart" {
  with_shared_name(() => {
    condition = each("damaged", "unreadable", "missing")
    match condition {
      "damaged" => sweep("vault", ["ff bible.tar", "cc codex.tar"])
      "unreadable" => sweep("vault", ["- bible.tar", "cc codex.tar"])
      else => sweep("vault", ["cc codex.tar"])
    }

    atlas = "atlas vault bible.tar {condition} shares_name bible"
    bible = "bible vault bible.tar {condition} shares_name atlas"
    expect_repairs([atlas, bible])
    power_loss()
    start([])
    expect_repairs([atlas, bible])
  })
}

test "a source is proposed again once a curator leaves the name to one copy" {
  with_shared_name(() => {
    sweep("vault", ["ff bible.tar", "cc codex.tar"])
    request = each("PLACE atlas vault atlas.tar", "UNPLACE atlas vault", "WITHDRAW atlas")
    expect ask("ann", request) == "OK"
    expect_repairs(["bible vault bible.tar damaged from cloud bible.tar healthy"])
  })
}

test "a source is proposed again once a sweep follows the other copy to a new name" {
  with_shared_name(() => {
    sweep("vault", ["aa atlas.tar", "cc codex.tar"])
    expect_repairs(["bible vault bible.tar missing from cloud bible.tar healthy"])
  })
}

test "a work that has no source says so, even if its copy shares a name" {
  with_shared_name(() => {
    sweep("vault", ["ff bible.tar", "cc codex.tar"])
    expect ask("ann", "UNPLACE bible cloud") == "OK"
    expect_repairs([
      "bible vault bible.tar damaged no_source",
      "atlas vault bible.tar damaged shares_name bible",
    ])
  })
}

test "a repair that no complete sweep has seen yet isn't undone" {
  with_shared_name(() => {
    expect ask("vault", "BEGIN\nFILE 2 1 aa atlas.tar\nFILE 2 2 bb bible.tar\nABANDON 2")
      == "OK 2\nOK"
    expect_repairs(["atlas vault bible.tar misfiled shares_name bible"])
    sweep("vault", ["aa atlas.tar", "bb bible.tar", "cc codex.tar"])
    expect_repairs([])
  })
}

test "placing a copy elsewhere clears a shared name for good only if its file is moved too" {
  with_shared_name(() => {
    expect ask("ann", "PLACE atlas vault atlas.tar") == "OK"
    expect copy_at("vault", "atlas") == "atlas.tar unverified"
    expect_repairs(["bible vault bible.tar misfiled from cloud bible.tar healthy"])
    is_moved = each(false, true)
    if is_moved {
      sweep("vault", ["aa atlas.tar", "bb bible.tar", "cc codex.tar"])
      expect_repairs([])
    } else {
      sweep("vault", ["aa bible.tar", "cc codex.tar"])
      expect_repairs(["bible vault bible.tar misfiled shares_name atlas"])
    }
  })
}

test "of several other works that have the name, the first is given, on any page" {
  with_shared_name(() => {
    sweep("vault", ["cc bible.tar"])
    sweep("vault", ["ff bible.tar"])
    last = "codex vault bible.tar damaged shares_name atlas"
    expect_repairs([
      "atlas vault bible.tar damaged shares_name bible",
      "bible vault bible.tar damaged shares_name atlas",
      last,
    ])
    expect ask("ann", "REPAIRS 1 2") == "OK 1 3\n{last}"
  })
}

test "a good copy that shares its name is still a source" {
  with_shared_name(() => {
    expect ask("cloud", "BEGIN\nFILE 2 1 ff atlas.tar\nABANDON 2") == "OK 2\nOK"
    expect_repairs([
      "atlas cloud atlas.tar damaged from vault bible.tar healthy",
      "bible vault bible.tar misfiled shares_name atlas",
    ])
  })
}

// ## Books

test "a main file that's renamed over its own part shares that name" {
  with_books(() => {
    sweep_books("vault", ["atlas/mets.xml", "atlas/p1"], ["aa atlas/p1"])
    expect_repairs(["atlas vault atlas/p1 misfiled shares_name atlas"])
    sweep_books("vault", ["atlas/mets.xml"], [])
    expect_repairs(["atlas vault atlas/p1 misfiled shares_name atlas"])

    // Its name now holds a part, so it isn't followed back.
    sweep_books("vault", [], [])
    expect_repairs(["atlas vault atlas/p1 misfiled shares_name atlas"])
    apply(["PLACE atlas vault atlas/mets.xml"])
    expect_repairs([])
  })
}

test "of the works that share a part's name, its own is given only if it's the first" {
  with_books(() => {
    sweep("vault", ["aa bible/mets.xml", "bb bible/p1", "c0 bible/p2"])
    expect_repairs([
      "atlas vault bible/p1 misfiled shares_name bible",
      "atlas vault bible/p3 elsewhere from cloud atlas/p3 healthy",
      "bible vault bible/p1 misfiled shares_name atlas",
    ])
  })
}

test "a folder that replaces another isn't overwritten" {
  with_books(() => {
    sweep("vault", ["aa bible/mets.xml", "c1 bible/p1", "c0 bible/p2", "c0 bible/p3"])
    expect ask("ann", "WORK atlas").starts_with("OK 2 aa independent=2 needed=2 intact=2\n")
    expect_repairs([
      "bible vault bible/mets.xml misfiled shares_name atlas",
      "bible vault bible/p1 misfiled shares_name atlas",
    ])
  })
}
