// A work, and its copies.
import ./names { Checksum, FileName, Label }
import ./sweeps { Sweep }

pub const max_copies = 64

pub type Needed = Int where 1 <= it <= max_copies

// A work's deposit record, and where its copies should be. A location has one of them at most.
pub data Work { checksum: Checksum, needed: Needed, copies: List<Replica> = [] }

// One copy of a work. (`Copy` is a trait of the language.)
pub data Replica {
  location: Label,
  name: FileName,
  placed_after: Size,        // the number of the last sweep that began before the copy was placed
  is_missing: Bool = false,  // whether the last complete sweep failed to find it
}

// A scanner's latest report on a file. It has no checksum if the file couldn't be read.
pub data Sighting { checksum: Checksum?, sweep: Size, at: Moment }

pub fn Work.position_at(self, location: Str) -> Int? {
  @copies.find_where(replica => replica.location == location)
}

pub fn Work.is_missing_at(self, location: Str) -> Bool {
  @copies.any(replica => replica.location == location and replica.is_missing)
}

// Returns the copy as a sweep leaves it. `at_name` is the latest report on the file with its name.
pub fn Replica.after_sweep(self, sweep: Sweep, at_name: Sighting?) -> Replica {
  spec is_covered = sweep.phase is :settling and sweep.number > @placed_after
  spec was_found = at_name is some(seen) and seen.sweep == sweep.number

  // **Missing.** Only a whole sweep that began after the copy was placed can say that it's missing,
  // and it does so exactly when it didn't find the file.
  claim if is_covered { result.is_missing == not was_found } else { result == self }

  // A sweep that was under way may have passed the folder before the file was put there.
  if sweep.phase is not :settling or sweep.number <= @placed_after { return self }
  Replica { ..self, is_missing: at_name?.sweep != some(sweep.number) }
}
