// A work, and its copies.
import ./names { Checksum, FileName, Label }

pub const max_copies = 64

pub type Needed = Int where 1 <= it <= max_copies

// A work's deposit record, and where its copies should be. A location has one of them at most.
pub data Work { checksum: Checksum, needed: Needed, copies: List<Replica> = [] }

// One copy of a work. (`Copy` is a trait of the language.)
pub data Replica { location: Label, name: FileName }

// A scanner's latest report on a file. It has no checksum if the file couldn't be read.
pub data Sighting { checksum: Checksum?, sweep: Size, at: Moment }

pub fn Work.position_at(self, location: Str) -> Int? {
  @copies.find_where(replica => replica.location == location)
}
