// A work, and its copies.
import server/store
import ./folders
import ./names { Checksum, FileName, Label }
import ./sweeps { Sweep }

pub const max_copies = 64
pub const max_parts = 10_000

pub type Needed = Int where 1 <= it <= max_copies

// A work's deposit record, and where its copies should be. A location has one of them at most.
// The checksum is the main file's.
pub data Work {
  checksum: Checksum,
  needed: Needed,
  copies: List<Replica> = [],
  has_parts: Bool = false,  // so that a work of one file costs nothing in the index of folders
}

// One of a work's files, besides its main file.
pub data Part {
  checksum: Checksum,

  // For each location that had a copy when the part was added, the last sweep that had begun there.
  added_after: List<(Label, Size)>,
}

// What a complete sweep says of a file whose name it didn't find, by whether it found its checksum.
pub type Absence = missing | elsewhere

// Any one of a work's files, as it was deposited. The main file has no path.
pub data DepositedFile { path: FileName?, checksum: Checksum }

pub fn Work.main_file(self) -> DepositedFile { DepositedFile { path: none, checksum: @checksum } }

// One copy of a work. (`Copy` is a trait of the language.)
pub type Replica {
  pub location: Label,
  pub name: FileName,  // its main file's
  pub placed_after: Size,  // the number of the last sweep that began before the copy was placed
  pub former_name: FileName? = none,  // its name before a sweep last found it renamed

  // This is only how `absence` is saved. To save an `Absence?` would take a new version of the row,
  // which slows each start on older data, and which earlier builds won't open.
  is_missing: Bool = false,
  is_elsewhere: Bool = false,
}

pub Replica is store.Row

pub fn Replica.new(location: Label, name: FileName, placed_after: Size) -> Replica {
  Replica { location, name, placed_after }
}

// What the last complete sweep said of the main file, if it didn't find its name.
pub fn Replica.absence(self) -> Absence? {
  if @is_missing { :missing } else if @is_elsewhere { :elsewhere } else { none }
}

pub fn Replica.with_absence(self, absence: Absence?) -> Replica {
  claim result.absence() == absence

  Replica {
    ..self,
    is_missing: absence is some(:missing),
    is_elsewhere: absence is some(:elsewhere),
  }
}

// Returns the copy once a sweep has followed its main file to another name.
pub fn Replica.moved_to(self, name: FileName) -> Replica {
  Replica { ..@with_absence(none), name, former_name: @name }
}

pub fn Replica.name_of(self, file: DepositedFile) -> Text {
  if file.path is some(path) { folders.part_name(@name, path) } else { Text(@name) }
}

pub fn Work.position_at(self, location: Str) -> Int? {
  @copies.find_where(replica => replica.location == location)
}

pub fn Work.copy_at(self, location: Str) -> Replica? { @copies[try @position_at(location)] }

pub fn Work.has_parts_in(self, location: Str, folder: Str) -> Bool {
  @has_parts
    and @copies.any(
      replica => replica.location == location and folders.folder_of(replica.name) == folder
    )
}

pub fn Work.is_missing_at(self, location: Str) -> Bool {
  @copies.any(replica => replica.location == location and replica.absence() is some(:missing))
}

// Whether the sweep has ended, and began after both the PLACE and the PART.
pub fn Part.is_covered(self, replica: Replica, sweep: Sweep) -> Bool {
  sweep.phase is :settling
    and sweep.number > replica.placed_after
    and @added_after.all(((location, last)) => location != replica.location or sweep.number > last)
}
