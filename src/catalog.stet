// What curators declare. Each function makes all of its checks before its first edit.
import ./copies { max_copies, max_parts, Needed, Part, Replica, Work }
import ./folders
import ./names { Checksum, FileName, FolderName, Label }
import ./rejection { Rejection }
import ./state { Location, State }

const max_locations = 1_000
const max_points_of_failure = 32
const max_ignored_folders = 32

// Adds a location, or replaces the points of failure of one that exists.
pub fn declare_location(edit state: State, name: Label, points_of_failure: List<Label>) {
  // The points that count are the ones last declared, and declaring them disturbs no sweep.
  claim if succeeds {
    state.locations.row(name)
      == some(Location { ..(old state).locations.row(name) else Location {}, points_of_failure })
  }

  if points_of_failure.size > max_points_of_failure { fail Rejection.quota }
  if state.locations.size() >= max_locations and not state.locations.has(name) {
    fail Rejection.quota
  }

  var location = state.locations.get(name) else Location {}
  location.points_of_failure = points_of_failure
  state.locations.put(name, location)
}

// Replaces a location's ignored folders.
pub fn ignore(edit state: State, location: Label, given: List<FolderName>) {
  // The folders that count are just the ones last given, each once and in order.
  claim if succeeds {
    saved = state.ignored_at(location)
    (every folder: FolderName { saved.has(folder) == given.has(folder) })
      and every i in 1..saved.size { saved[i - 1] < saved[i] }
  }

  _ = state.location(location)
  var ignored = given.sorted()
  ignored.dedup()
  if ignored.size > max_ignored_folders { fail Rejection.quota }
  if ignored.is_empty() {
    state.ignored.remove(location)
  } else {
    state.ignored.put(location, ignored)
  }
}

// Adds a deposit record. A repeat can change how many copies are needed, but never the checksum.
pub fn deposit(edit state: State, id: Label, checksum: Checksum, needed: Needed) {
  // **Deposits.** A record keeps its checksum and its copies, and a new work never gets a checksum
  // that any file has.
  claim if (old state).works.row(id) is some(was) {
    if succeeds {
      was.checksum == checksum and state.works.row(id) == some(Work { ..was, needed })
    }
  } else {
    if (old state).is_deposited(checksum) {
      fails
    } else {
      succeeds and state.works.row(id) == some(Work { checksum, needed })
    }
  }

  var work = state.works.get(id) else Work { checksum, needed }
  if work.checksum != checksum { fail Rejection.deposited }
  if not state.works.has(id) and state.work_with(checksum) is not none { fail Rejection.duplicate }
  work.needed = needed
  state.works.put(id, work)
}

// Adds a file to a work, and so to each of its copies. A repeat changes nothing.
pub fn add_part(edit state: State, id: Label, path: FileName, checksum: Checksum) {
  // **Parts.** A part keeps its checksum, and never gets a main file's.
  claim if succeeds { state.parts.row((id, path))?.checksum == some(checksum) }
  claim if (old state).parts.has((id, path)) {
    identical(state, old state)
  } else {
    fails or not (old state).is_main_checksum(checksum)
  }

  // **Names.** A new part never gets a name that a file has at any of the work's locations.
  claim if succeeds
      and not (old state).parts.has((id, path))
      and state.works.row(id) is some(work) {
    every replica in work.copies {
      every other: Text {
        not (old state).has_file_at(other, replica.location, folders.part_name(replica.name, path))
      }
    }
  }

  // No sweep that has already begun can say that a new part is missing.
  claim if succeeds and not (old state).parts.has((id, path)) {
    state.parts.row((id, path)) is some(part)
      and state.works.row(id) is some(work)
      and every replica in work.copies {
        state.locations.row(replica.location) is some(site)
          and part.added_after.has((replica.location, site.sweep.number))
      }
  }

  work = state.work(id)
  if state.parts.get((id, path)) is some(part) {
    if part.checksum != checksum { fail Rejection.deposited }
    return
  }

  if state.has_main_with(checksum) { fail Rejection.duplicate }
  for replica in work.copies {
    if state.is_claimed(replica.location, reportable_name(replica.name, path)) {
      fail Rejection.taken
    }
  }

  if state.parts.count_under(id) >= max_parts { fail Rejection.quota }
  added_after =
    work.copies.map(replica => (replica.location, state.location(replica.location).sweep.number))
  state.parts.insert((id, path), Part { checksum, added_after })
  if not work.has_parts { state.works.put(id, Work { ..work, has_parts: true }) }
}

// A part's name has to be one that a scanner can report.
fn reportable_name(main: FileName, path: FileName) -> FileName {
  FileName.of(folders.part_name(main, path)) else fail Rejection.bad
}

pub fn withdraw(edit state: State, id: Label) {
  claim succeeds == (old state).works.has(id)
  claim state.works.row(id) is none
  claim if succeeds {
    every path: FileName { state.parts.row((id, path)) is none }
  }

  if not state.works.has(id) { fail Rejection.no_work }
  state.works.remove(id)
  _ = state.parts.remove_range(:under(id))
  _ = state.absences.remove_range(:under(id))
}

// Says that a location should have a copy by this name, in place of any that it had by another.
pub fn place(edit state: State, id: Label, location: Label, name: FileName) {
  // A new copy isn't missing, and no sweep that has already begun can say that it is.
  claim if succeeds {
    state.works.row(id) is some(work)
      and any replica in work.copies { replica.location == location and replica.name == name }
  }

  claim if succeeds
      and (old state).works.row(id) is some(was)
      and state.works.row(id) is some(work) {
    every replica in work.copies {
      was.copies.has(replica)
        or (replica.absence() is none
          and some(replica.placed_after) == state.locations.row(replica.location)?.sweep.number)
    }
  }

  claim if succeeds {
    keeps_the_rest(state.works.row(id), (old state).works.row(id), location)
  }

  // Unless nothing changes, the copy's names were free, and none of its parts is absent.
  claim if succeeds and not (old state).has_main_at(id, location, name) {
    are_names_free(old state, id, location, name)
      and every path: FileName { state.absences.row((id, location, path)) is none }
  }

  var work = state.work(id)
  placed_after = state.location(location).sweep.number
  if work.position_at(location) is some(position) {
    if work.copies[position].name == name { return }
    _ = work.copies.remove(position)
  }

  check_names_are_free(state, id, location, name)
  if work.copies.size >= max_copies { fail Rejection.quota }
  work.copies.push(Replica(location, name, placed_after))
  work.copies.sort_by(replica => replica.location[..])
  state.works.put(id, work)
  _ = state.absences.remove_range(:under((id, location)))
}

// The work's earlier copy at this location is to be replaced, so its names count as free.
spec fn are_names_free(state: State, id: Str, location: Str, main: FileName) -> Bool {
  is_free(state, id, location, main) and every path: FileName {
    name = folders.part_name(main, path)
    state.parts.row((id, path)) is none or (name != main and is_free(state, id, location, name))
  }
}

spec fn is_free(state: State, id: Str, location: Str, name: Str) -> Bool {
  every other: Text { other == id or not state.has_file_at(other, location, name) }
}

fn check_names_are_free(state: State, id: Str, location: Str, main: FileName) {
  claim if succeeds { are_names_free(state, id, location, main) }
  claim if fails Rejection.taken { not are_names_free(state, id, location, main) }

  if state.first_other_holder(id, location, main) is not none { fail Rejection.taken }
  for (path, _) in state.parts_of(id) {
    name = reportable_name(main, path)
    if name == main or state.first_other_holder(id, location, name) is not none {
      fail Rejection.taken
    }
  }
}

pub fn unplace(edit state: State, id: Label, location: Label) {
  claim if succeeds {
    keeps_the_rest(state.works.row(id), (old state).works.row(id), location)
  }

  var work = state.work(id)
  _ = work.copies.remove(work.position_at(location) else fail Rejection.no_copy)
  state.works.put(id, work)
  _ = state.absences.remove_range(:under((id, location)))
}

// The work has the same deposit record, and the same copies at every other location.
spec fn keeps_the_rest(after: Work?, before: Work?, location: Str) -> Bool {
  was = before else return false
  work = after else return false
  work.checksum == was.checksum
    and work.needed == was.needed
    and work.has_parts == was.has_parts
    and (every replica in was.copies { replica.location == location or work.copies.has(replica) })
    and every replica in work.copies { replica.location == location or was.copies.has(replica) }
}
