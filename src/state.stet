// The stored tables, and their indexes. state/ has the rules for changing them, and the lookups.
part state/holders, state/lookups, state/rules

import server/saved_state
import server/store
import ./copies { Absence, DepositedFile, Part, Replica, Work }
import ./folders
import ./health { Evidence }
import ./names { FileName, FolderName, Label, PointKey }
import ./rejection { Rejection }
import ./sightings { Sightings }
import ./sweeps { Sweep }

// How far the settling of a sweep has got: the last work's id, or the last file's name.
pub type Bookmark = copies(after: Text) | files(after: Text)

pub data Location {
  points_of_failure: List<Label> = [],
  sweep: Sweep = Sweep(),
  bookmark: Bookmark = :copies(""),
  last_ended: Moment? = none,  // when a sweep last reported all of its files
}

pub fn Location.point_keys(self) -> List<PointKey> { @points_of_failure.map(names.point_key) }

pub data WorkIndexes {
  checksum: store.Index<Text>,
  location: store.Index<Text>,
  file: store.Index<(Text, Text)>,    // each copy's location and name
  folder: store.Index<(Text, Text)>,  // each copy's location and folder, if the work has parts
}

pub WorkIndexes is store.Indexes<Text, Work> {
  fn add_keys(edit self, _id: Text, work: Work) {
    claim every key: Text {
      @checksum.has(key) == ((old @checksum).has(key) or key == work.checksum)
    }

    claim every key: (Text, Text) {
      @file.has(key)
        == ((old @file).has(key)
          or any replica in work.copies { key == (replica.location, replica.name) })
    }

    claim every key: (Text, Text) {
      @folder.has(key) == ((old @folder).has(key) or work.has_parts_in(key.0, key.1))
    }

    @checksum.add_unique(work.checksum)
    for replica in work.copies {
      @location.add(replica.location)
      @file.add((replica.location, replica.name))
      if work.has_parts {
        @folder.add((replica.location, folders.folder_of(replica.name)))
      }
    }
  }
}

pub data PartIndexes { checksum: store.Index<Text>, path: store.Index<Text> }

pub PartIndexes is store.Indexes<(Text, FileName), Part> {
  fn add_keys(edit self, key: (Text, FileName), part: Part) {
    @checksum.add(part.checksum)
    @path.add(path_key(key.1))
  }
}

// An index's key and its row's have 8,192 bytes between them, so a long path can't be in both.
fn path_key(path: Str) -> Str { path.last_bytes(500) }

pub data State {
  locations: store.Table<Text, Location> = store.Table(),
  works: store.Table<Text, Work, store.InMemory, WorkIndexes> = store.Table(),

  // By work and path. They're kept apart from the work, so that adding one doesn't rewrite the
  // rest.
  parts: store.Table<(Text, FileName), Part, store.InMemory, PartIndexes> = store.Table(),

  // The parts whose names the last complete sweep didn't find, by work, location and path.
  absences: store.Table<(Text, Text, FileName), Absence> = store.Table(),

  // Each file that scanners have reported, by location and name, whether or not it's a work's.
  files: Sightings = store.Table(),

  // The folders of each location that ignores any, in order. They're kept apart from the location,
  // which each report rewrites.
  ignored: store.Table<Text, List<FolderName>> = store.Table(),
}

pub State is store.Tables

pub const database = saved_state.Database<State>.new()
