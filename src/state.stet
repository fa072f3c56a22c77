// The stored data, and the rules that every change to it has to follow.
part holders

import server/saved_state
import server/store
import ./copies { Absence, Part, Record, Replica, Work }
import ./folders
import ./health { Evidence }
import ./names { FileName, FolderName, Label, PointKey }
import ./rejection { Rejection }
import ./sightings { Sightings }
import ./sweeps { Sweep }

// How far the settling of a sweep has got: the last work's id, or the last file's name.
pub type Bookmark = copies(after: Text) | files(after: Text)

pub data Location {
  points_of_failure: List<Label> = [],
  sweep: Sweep = Sweep(),
  bookmark: Bookmark = :copies(""),
  last_ended: Moment? = none,  // when a sweep last reported all of its files
}

pub fn Location.point_keys(self) -> List<PointKey> { @points_of_failure.map(names.point_key) }

pub data WorkIndexes {
  checksum: store.Index<Text>,
  location: store.Index<Text>,
  file: store.Index<(Text, Text)>,    // each copy's location and name
  folder: store.Index<(Text, Text)>,  // each copy's location and folder, if the work has parts
}

pub WorkIndexes is store.Indexes<Text, Work> {
  fn add_keys(edit self, _id: Text, work: Work) {
    claim every key: Text {
      @checksum.has(key) == ((old @checksum).has(key) or key == work.checksum)
    }

    claim every key: (Text, Text) {
      @file.has(key)
        == ((old @file).has(key)
          or any replica in work.copies { key == (replica.location, replica.name) })
    }

    claim every key: (Text, Text) {
      @folder.has(key) == ((old @folder).has(key) or work.has_parts_in(key.0, key.1))
    }

    @checksum.add_unique(work.checksum)
    for replica in work.copies {
      @location.add(replica.location)
      @file.add((replica.location, replica.name))
      if work.has_parts {
        @folder.add((replica.location, folders.folder_of(replica.name)))
      }
    }
  }
}

pub data PartIndexes { checksum: store.Index<Text>, path: store.Index<Text> }

pub PartIndexes is store.Indexes<(Text, FileName), Part> {
  fn add_keys(edit self, key: (Text, FileName), part: Part) {
    @checksum.add(part.checksum)
    @path.add(path_key(key.1))
  }
}

// An index's key and its row's have 8,192 bytes between them, so a long path can't be in both.
fn path_key(path: Str) -> Str { path.last_bytes(500) }

pub data State {
  locations: store.Table<Text, Location> = store.Table(),
  works: store.Table<Text, Work, store.InMemory, WorkIndexes> = store.Table(),

  // By work and path. They're kept apart from the work, so that adding one doesn't rewrite the
  // rest.
  parts: store.Table<(Text, FileName), Part, store.InMemory, PartIndexes> = store.Table(),

  // The parts whose names the last complete sweep didn't find, by work, location and path.
  absences: store.Table<(Text, Text, FileName), Absence> = store.Table(),

  // Each file that scanners have reported, by location and name, whether or not it's a work's.
  files: Sightings = store.Table(),

  // The folders of each location that ignores any, in order. They're kept apart from the location,
  // which each report rewrites.
  ignored: store.Table<Text, List<FolderName>> = store.Table(),
}

pub State is store.Tables

pub const database = saved_state.Database<State>.new()

pub State is saved_state.Stored {
  // This runs after every change, and nothing is saved if a rule is broken.
  fn rules(before: State, after: State, edit tx: saved_state.Tx) {
    kept_losses_shown = tx.keeps_rule(
      "only a complete sweep that didn't find a file declares it missing",
      are_losses_shown(before, after),
    )
    proved require kept_losses_shown

    kept_absences_shown = tx.keeps_rule(
      "only a complete sweep that didn't find a part's name declares it missing or elsewhere",
      are_absences_shown(before, after),
    )
    proved require kept_absences_shown

    // These are proved of every change, including any that's added later, and never run.
    if not tx.skips_proof {
      proved require after.has_only_shown_losses(before)
      proved require after.has_only_shown_absences(before)
      proved require after.keeps_sweeps(before)
      proved require after.keeps_reports(before)
      proved require if before.marks_books() { after.marks_books() }
    }
  }
}

// **Books.** Each part belongs to a work that's marked as having parts, so its folders are indexed.
pub spec fn State.marks_books(self) -> Bool {
  every key: (Text, FileName) {
    @parts.row(key) is none or (@works.row(key.0) is some(work) and work.has_parts)
  }
}

pub proof fn new_state_marks_books() { claim State {}.marks_books() }

// **Progress.** No location is removed, and no sweep goes back or loses count of a report.
pub spec fn State.keeps_sweeps(self, before: State) -> Bool {
  every location: Text {
    if before.locations.row(location) is some(was) {
      @locations.row(location) is some(site)
        and (was.sweep.number, was.sweep.reports) <= (site.sweep.number, site.sweep.reports)
    }
  }
}

// A report is forgotten only when another sweep has ended without finding its file.
pub spec fn State.keeps_reports(self, before: State) -> Bool {
  every location: Text {
    every name: Text {
      if before.files.row((location, name)) is some(seen) and @files.row((location, name)) is none {
        before.locations.row(location) is some(site)
          and site.sweep.phase is :settling
          and site.sweep.number != seen.sweep
      }
    }
  }
}

// **Missing.** A copy becomes missing only if it's lost, as `is_lost` has it.
pub spec fn State.has_only_shown_losses(self, before: State) -> Bool {
  every id: Text {
    if @works.row(id) is some(work) {
      every replica in work.copies {
        if replica.absence() is some(:missing) {
          (before.works.row(id) is some(earlier) and earlier.is_missing_at(replica.location))
            or before.is_lost(replica, work.checksum)
        }
      }
    }
  }
}

// Every missing copy, and every part's absence, was there before, just as it is.
pub spec fn State.has_no_new_losses(self, before: State) -> Bool {
  (every key: (Text, Text, FileName) {
    @absences.row(key) is none or @absences.row(key) == before.absences.row(key)
  })
    and every id: Text {
      if @works.row(id) is some(work) {
        every replica in work.copies {
          if replica.absence() is some(:missing) {
            before.works.row(id) is some(earlier) and earlier.copies.has(replica)
          }
        }
      }
    }
}

// A sweep that began after the copy was placed has ended, and found neither its name nor its
// checksum.
pub spec fn State.is_lost(self, replica: Replica, deposited: Str) -> Bool {
  sweep = @locations.row(replica.location)?.sweep else return false
  sweep.phase is :settling
    and sweep.number > replica.placed_after
    and @files.row((replica.location, replica.name))?.sweep != some(sweep.number)
    and every name: Text {
      not sightings.was_found(@files, replica.location, name, deposited, sweep.number)
    }
}

fn are_losses_shown(before: State, after: State) -> Bool {
  claim if after.has_only_shown_losses(before) { result }

  after.works.all_changes(before.works, (_, old_work, new_work) => {
    work = new_work else return true
    work.copies.all(replica => {
      was_missing = old_work is some(earlier) and earlier.is_missing_at(replica.location)
      replica.absence() is not some(:missing)
        or was_missing
        or before.sweep_missed(replica, work.checksum)
    })
  })
}

// This says again when `settling.after_sweep` declares a main file missing, so as to check it.
fn State.sweep_missed(self, replica: Replica, deposited: Str) -> Bool {
  claim result == @is_lost(replica, deposited)

  sweep = (@locations.get(replica.location) else return false).sweep
  sweep.phase is :settling
    and sweep.number > replica.placed_after
    and @files.get((replica.location, replica.name))?.sweep != some(sweep.number)
    and not sightings.has_found(@files, replica.location, deposited, sweep.number)
}

// **Absent parts.** A part becomes missing or elsewhere only as `is_absent` has it.
pub spec fn State.has_only_shown_absences(self, before: State) -> Bool {
  every key: (Text, Text, FileName) {
    if @absences.row(key) is some(absence) and before.absences.row(key) != some(absence) {
      @works.row(key.0) is some(work)
        and work.copy_at(key.1) is some(replica)
        and before.parts.row((key.0, key.2)) is some(part)
        and before.is_absent(absence, replica, key.2, part)
    }
  }
}

// A sweep that began after both the PLACE and the PART has ended, and didn't find the part's name.
// The part is elsewhere if that sweep found its checksum, and otherwise missing.
pub spec fn State.is_absent(
  self,
  absence: Absence,
  replica: Replica,
  path: FileName,
  part: Part,
) -> Bool {
  sweep = @locations.row(replica.location)?.sweep else return false
  sweep.phase is :settling
    and sweep.number > replica.placed_after
    and (every (location, last) in part.added_after {
      location != replica.location or sweep.number > last
    })
    and @files.row((replica.location, folders.part_name(replica.name, path)))?.sweep
      != some(sweep.number)
    and (absence is :elsewhere) == any name: Text {
      sightings.was_found(@files, replica.location, name, part.checksum, sweep.number)
    }
}

fn are_absences_shown(before: State, after: State) -> Bool {
  claim if after.has_only_shown_absences(before) { result }

  after.absences.all_changes(before.absences, ((id, location, path), was, now) => {
    if now is none or now == was { return true }
    work = after.works.get(id) else return false
    replica = work.copy_at(location) else return false
    part = before.parts.get((id, path)) else return false
    before.absence_shown(replica, path, part) == now
  })
}

// Returns what the sweep that's being settled says of a part, if it didn't find its name.
pub fn State.absence_shown(self, replica: Replica, path: FileName, part: Part) -> Absence? {
  claim every absence: Absence {
    (result == some(absence)) == @is_absent(absence, replica, path, part)
  }

  sweep = (try @locations.get(replica.location)).sweep
  if not part.is_covered(replica, sweep) { return none }
  name = folders.part_name(replica.name, path)
  if @files.get((replica.location, name))?.sweep == some(sweep.number) { return none }
  if sightings.has_found(@files, replica.location, part.checksum, sweep.number) {
    :elsewhere
  } else {
    :missing
  }
}

pub spec fn State.has_same_catalog(self, before: State) -> Bool {
  identical(@works, before.works)
    and identical(@parts, before.parts)
    and identical(@absences, before.absences)
    and identical(@ignored, before.ignored)
}

// Whether this is `before`, apart from one location's sweep and its reports on files.
pub spec fn State.differs_only_in_scans(self, before: State, location: Str) -> Bool {
  every name: Text {
    if name == location {
      @locations.row(name)?.points_of_failure == before.locations.row(name)?.points_of_failure
    } else {
      @locations.row(name) == before.locations.row(name)
        and every file: Text { @files.row((name, file)) == before.files.row((name, file)) }
    }
  }
}

pub fn State.location(self, name: Str) -> Location {
  @locations.get(name) else fail Rejection.no_location
}

// **Ignored folders.** Only a location's own count there.
pub spec fn State.is_ignored(self, location: Str, name: Str) -> Bool {
  @ignored.row(location) is some(ignored)
    and any folder in ignored { name.bytes.starts_with(folder.bytes) }
}

pub fn State.ignored_at(self, location: Str) -> List<FolderName> { @ignored.get(location) else [] }

pub fn State.work(self, id: Str) -> Work { @works.get(id) else fail Rejection.no_work }

pub spec fn State.are_parts_of(self, id: Str, parts: [(FileName, Part)]) -> Bool {
  (every (path, part) in parts { @parts.row((id, path)) == some(part) }) and every path: FileName {
    if @parts.row((id, path)) is some(part) { parts.has((path, part)) }
  }
}

// Returns a work's parts, in the order of their paths.
pub fn State.parts_of(self, id: Str) -> List<(FileName, Part)> {
  claim @are_parts_of(id, result)
  claim every i in 1..result.size { result[i - 1].0 < result[i].0 }

  @parts.all().under(id).to_list().map(((key, part)) => (key.1, part))
}

// **Files.** A work's files are its main file, and then each of its parts, by path.
pub fn State.files_of(self, id: Str, work: Work) -> List<Record> {
  claim result.first() == some(work.main_file())
  claim every file in result[1..] {
    file.path is some(path) and @parts.row((id, path))?.checksum == some(file.checksum)
  }

  claim every path: FileName {
    if @parts.row((id, path)) is some(part) { result.has(Record { path, checksum: part.checksum }) }
  }

  claim every i in 2..result.size {
    result[i - 1].path is some(earlier) and result[i].path is some(later) and earlier < later
  }

  [work.main_file()] + @parts_of(id).map(((path, part)) => Record { path, checksum: part.checksum })
}

pub spec fn State.is_main_checksum(self, checksum: Str) -> Bool {
  any id: Text { @works.row(id) is some(work) and work.checksum == checksum }
}

pub fn State.has_main_with(self, checksum: Str) -> Bool {
  claim result == @is_main_checksum(checksum)

  @works.find(it => it.checksum, checksum) is not none
}

pub spec fn State.is_deposited(self, checksum: Str) -> Bool {
  @is_main_checksum(checksum)
    or any key: (Text, FileName) { @parts.row(key) is some(part) and part.checksum == checksum }
}

// Returns the work whose main file has this checksum, or else the first that has such a part.
pub fn State.work_with(self, checksum: Str) -> Text? {
  claim (result is not none) == @is_deposited(checksum)
  claim if result is some(id) {
    (@works.row(id) is some(work) and work.checksum == checksum) or any path: FileName {
      @parts.row((id, path)) is some(part) and part.checksum == checksum
    }
  }

  if @works.find(it => it.checksum, checksum) is some((id, _)) { return id }
  if @parts.size() == 0 { return none }
  for row in @parts.all_with_key(it => it.checksum, checksum) { return row.key().0 }

  none
}

// **Reports.** A file is judged by the report on its own name, from its own location.
pub spec fn State.known_of(self, id: Str, replica: Replica, file: Record) -> Evidence {
  sighting = @files.row((replica.location, replica.name_of(file)))
  Evidence {
    absence: if file.path is some(path) {
      @absences.row((id, replica.location, path))
    } else {
      replica.absence()
    },
    sighting,
    is_name_reused: sighting?.checksum is some(found)
      and found != file.checksum
      and @is_deposited(found),
  }
}

pub fn State.evidence(self, id: Str, replica: Replica, file: Record) -> Evidence {
  claim result == @known_of(id, replica, file)

  sighting = @files.get((replica.location, replica.name_of(file)))
  is_name_reused = sighting is some(seen)
    and seen.checksum is some(checksum)
    and checksum != file.checksum
    and @work_with(checksum) is not none
  absence = if file.path is some(path) {
    @absences.get((id, replica.location, path))
  } else {
    replica.absence()
  }

  Evidence { absence, sighting, is_name_reused }
}

// How many of the parts a sweep found good beside a main file of this name.
pub fn State.matching_parts(
  self,
  location: Str,
  main: FileName,
  parts: [(FileName, Part)],
  sweep: Int,
) -> Int {
  claim result == parts.count(
    ((path, part)) => sightings.was_found(
      @files,
      location,
      folders.part_name(main, path),
      part.checksum,
      sweep,
    )
  )

  parts.count(((path, part)) => {
    seen = @files.get((location, folders.part_name(main, path))) else return false
    seen.sweep == sweep and seen.checksum == some(part.checksum)
  })
}

pub fn State.is_settling(self, location: Str) -> Bool {
  @locations.get(location) is some(site) and site.sweep.phase is :settling
}
