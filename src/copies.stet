// A work, and its copies.
import server/store
import ./folders
import ./names { Checksum, FileName, Label }
import ./sweeps { Sweep }

pub const max_copies = 64
pub const max_parts = 10_000

pub type Needed = Int where 1 <= it <= max_copies

// A work's deposit record, and where its copies should be. A location has one of them at most.
// The checksum is the main file's.
pub data Work {
  checksum: Checksum,
  needed: Needed,
  copies: List<Replica> = [],
  has_parts: Bool = false,  // so that a work of one file costs nothing in the index of folders
}

// One of a work's files, besides its main file.
pub data Part {
  checksum: Checksum,

  // For each location that had a copy when the part was added, the last sweep that had begun there.
  added_after: List<(Label, Size)>,
}

// What a complete sweep says of a file whose name it didn't find, by whether it found its checksum.
pub type Absence = missing | elsewhere

// What any one of a work's files was deposited as. The main file has no path.
pub data Record { path: FileName?, checksum: Checksum }

pub fn Work.main_file(self) -> Record { Record { path: none, checksum: @checksum } }

// One copy of a work. (`Copy` is a trait of the language.)
pub type Replica {
  pub location: Label,
  pub name: FileName,  // its main file's
  pub placed_after: Size,  // the number of the last sweep that began before the copy was placed
  pub former_name: FileName? = none,  // its name before a sweep last found it renamed

  // This is only how `absence` is saved. To save an `Absence?` would take a new version of the row,
  // which slows each start on older data, and which earlier builds won't open.
  is_missing: Bool = false,
  is_elsewhere: Bool = false,
}

pub Replica is store.Row

pub fn Replica.new(location: Label, name: FileName, placed_after: Size) -> Replica {
  Replica { location, name, placed_after }
}

// What the last complete sweep said of the main file, if it didn't find its name.
pub fn Replica.absence(self) -> Absence? {
  if @is_missing { :missing } else if @is_elsewhere { :elsewhere } else { none }
}

pub fn Replica.with_absence(self, absence: Absence?) -> Replica {
  claim result.absence() == absence

  Replica {
    ..self,
    is_missing: absence is some(:missing),
    is_elsewhere: absence is some(:elsewhere),
  }
}

pub fn Replica.name_of(self, file: Record) -> Text {
  if file.path is some(path) { folders.part_name(@name, path) } else { Text(@name) }
}

// A scanner's latest report on a file. It has no checksum if the file couldn't be read.
pub data Sighting {
  checksum: Checksum?,
  sweep: Size,
  at: Moment,
  is_among_few: Bool = false,  // which only chooses its index in `FileIndexes`
}

pub Sighting is store.Row { removed = ["is_common"] }

pub fn Work.position_at(self, location: Str) -> Int? {
  @copies.find_where(replica => replica.location == location)
}

pub fn Work.copy_at(self, location: Str) -> Replica? { @copies[try @position_at(location)] }

pub fn Work.has_parts_in(self, location: Str, folder: Str) -> Bool {
  @has_parts
    and @copies.any(
      replica => replica.location == location and folders.folder_of(replica.name) == folder
    )
}

pub fn Work.is_missing_at(self, location: Str) -> Bool {
  @copies.any(replica => replica.location == location and replica.absence() is some(:missing))
}

// What's known of one copy's main file when a sweep has ended.
pub data Search {
  at_name: Sighting?,         // the latest report on the file that has the copy's name
  is_other_main: Bool,        // whether that file has the checksum of another work's main file
  is_found: Bool,             // whether this sweep found the work's checksum, in any folder
  matching_name: FileName?,   // such a file, where the copy may go
  has_more_parts_here: Bool,  // whether more parts match where the copy is than beside that file
}

// Returns the copy as a sweep leaves it.
pub fn Replica.after_sweep(self, sweep: Sweep, search: Search) -> Replica {
  proved require search.is_found or search.matching_name is none

  spec is_covered = sweep.phase is :settling and sweep.number > @placed_after
  spec was_at_name = search.at_name is some(seen) and seen.sweep == sweep.number

  // **Missing.** Only a whole sweep that began after the copy was placed can say that it's missing,
  // and it does so exactly when it found neither its name nor its checksum.
  claim if not is_covered { result == self }
  claim if is_covered {
    (result.absence() is some(:missing)) == (not was_at_name and not search.is_found)
      and (result.absence() is some(:elsewhere))
        == (not was_at_name
          and search.is_found
          and (search.matching_name is none or search.has_more_parts_here))
  }

  // **Renaming.** A copy takes only the name of a file that matches, and never to hide damage. It
  // always does if its own name has gone, or another work's main file has taken it, unless fewer
  // of its parts would match.
  claim result.name == @name or search.matching_name == some(result.name)
  claim if (was_at_name and not search.is_other_main) or search.has_more_parts_here {
    result.name == @name
  }

  claim if is_covered
      and (not was_at_name or search.is_other_main)
      and not search.has_more_parts_here {
    if search.matching_name is some(name) {
      result.name == name and result.former_name == some(@name)
    }
  }

  claim result.former_name == @former_name or search.matching_name == some(result.name)
  claim result.location == @location and result.placed_after == @placed_after

  // A sweep that was under way may have passed the folder before the file was put there.
  if sweep.phase is not :settling or sweep.number <= @placed_after { return self }

  is_name_found = search.at_name?.sweep == some(sweep.number)
  if not search.is_found {
    return @with_absence(if is_name_found { none } else { :missing })
  }

  if search.matching_name is some(name)
      and (not is_name_found or search.is_other_main)
      and not search.has_more_parts_here {
    return Replica { ..@with_absence(none), name, former_name: @name }
  }

  @with_absence(if is_name_found { none } else { :elsewhere })
}

// Whether the sweep has ended, and began after both the PLACE and the PART.
pub fn Part.is_covered(self, replica: Replica, sweep: Sweep) -> Bool {
  sweep.phase is :settling
    and sweep.number > replica.placed_after
    and @added_after.all(((location, last)) => location != replica.location or sweep.number > last)
}
