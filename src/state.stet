// The stored data, and the rules that every change to it has to follow.
import server/saved_state
import server/store
import ./copies { Replica, Sighting, Work }
import ./health { Evidence }
import ./names { Label }
import ./rejection { Rejection }
import ./sweeps { Sweep }

pub data Location { points_of_failure: List<Label> = [], sweep: Sweep = Sweep() }

pub data WorkIndexes {
  checksum: store.Index<Text>,
  file: store.Index<(Text, Text)>,  // each copy's location and name
}

pub WorkIndexes is store.Indexes<Text, Work> {
  fn add_keys(edit self, _id: Text, work: Work) {
    @checksum.add_unique(work.checksum)
    for replica in work.copies { @file.add((replica.location, replica.name)) }
  }
}

pub data State {
  locations: store.Table<Text, Location> = store.Table(),
  works: store.Table<Text, Work, store.InMemory, WorkIndexes> = store.Table(),

  // Each file that scanners have reported, by location and name, whether or not it's a work's.
  files: store.Table<(Text, Text), Sighting> = store.Table(),
}

pub State is store.Tables

pub const database = saved_state.Database<State>.new()

pub State is saved_state.Stored {
  fn rules(_before: State, _after: State, edit _tx: saved_state.Tx) {}
}

pub fn State.location(self, name: Str) -> Location {
  @locations.get(name) else fail Rejection.no_location
}

pub fn State.work(self, id: Str) -> Work { @works.get(id) else fail Rejection.no_work }

// Returns the id of the work that was deposited with this checksum.
pub fn State.work_with(self, checksum: Str) -> Text? {
  (id, _) = try @works.find(it => it.checksum, checksum)
  id
}

// Whether some work's copy goes by this name.
pub fn State.is_claimed(self, location: Str, name: Str) -> Bool {
  @works.count_by(it => it.file, (location, name)) > 0
}

pub fn State.evidence(self, replica: Replica) -> Evidence {
  Evidence { replica, sighting: @files.get((replica.location, replica.name)) }
}
