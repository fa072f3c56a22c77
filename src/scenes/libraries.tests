// The libraries that scenes start from.
import ../main { apply, sweep, with_server, with_settings }

// ## Works of one file

// Two works, each placed at three locations that share nothing.
pub fn with_library(scenario: fn()) {
  with_server(() => {
    apply(["DEPOSIT atlas aa 3", "DEPOSIT bible bb 2"])
    for location in ["vault", "annex", "cloud"] {
      apply(["LOCATION {location}", "PLACE atlas {location} a", "PLACE bible {location} b"])
    }

    scenario()
  })
}

// ## Two books

pub const files_of_books: [Str] = [
  "aa atlas/mets.xml", "c1 atlas/p1", "c0 atlas/p2", "c0 atlas/p3",
  "bb bible/mets.xml", "c2 bible/p1", "c0 bible/p2",
]

// Two books at two locations, which have both found all seven files good. The atlas got its parts
// before it was placed, and the bible after.
pub fn with_books(scenario: fn()) {
  with_settings([], () => {
    apply(["LOCATION vault", "LOCATION cloud", "DEPOSIT atlas aa 2", "DEPOSIT bible bb 2"])
    apply(["PART atlas p1 c1", "PART atlas p2 c0", "PART atlas p3 c0"])
    apply(["PLACE atlas vault atlas/mets.xml", "PLACE atlas cloud atlas/mets.xml"])
    apply(["PLACE bible vault bible/mets.xml", "PLACE bible cloud bible/mets.xml"])
    apply(["PART bible p1 c2", "PART bible p2 c0"])
    for location in ["vault", "cloud"] { sweep_books(location, [], []) }

    scenario()
  })
}

pub fn sweep_books(location: Str, left_out: [Str], added: [Str]) {
  sweep(location, without(files_of_books, left_out) + added)
}

// ## A book and a map

pub const files_of_atlas_and_map: [Str] = [
  "aa atlas/mets.xml",
  "e0 atlas/blank.txt",
  "c1 atlas/index.html",
  "bb map.tar",
]

// A book that has an empty part, and a map, at two locations that share nothing. Both have found
// all four files good.
pub fn add_atlas_and_map() {
  apply(["LOCATION vault west", "LOCATION cloud east", "DEPOSIT atlas aa 2", "DEPOSIT map bb 2"])
  apply(["PART atlas blank.txt e0", "PART atlas index.html c1"])
  for location in ["vault", "cloud"] {
    apply(["PLACE atlas {location} atlas/mets.xml", "PLACE map {location} map.tar"])
    sweep_atlas_and_map(location, [], [])
  }
}

pub fn with_atlas_and_map(scenario: fn()) {
  with_settings([], () => {
    add_atlas_and_map()
    scenario()
  })
}

// The atlas and the map, once vault has been told to ignore its trash and its snapshots.
pub fn with_ignored_folders(scenario: fn()) {
  with_atlas_and_map(() => {
    apply(["IGNORE vault .trash/ .snapshot/"])
    scenario()
  })
}

pub fn sweep_atlas_and_map(location: Str, left_out: [Str], added: [Str]) {
  sweep(location, without(files_of_atlas_and_map, left_out) + added)
}

// Leaves out the files whose names begin with one of `left_out`.
pub fn without(files: [Str], left_out: [Str]) -> List<Str> {
  files.filter(file => not left_out.any(name => file.contains(" {name}")))
}
