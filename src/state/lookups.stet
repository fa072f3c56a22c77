// What the other modules ask of the tables.
part of state

pub fn State.location(self, name: Str) -> Location {
  @locations.get(name) else fail Rejection.no_location
}

// **Ignored folders.** Only a location's own count there.
pub spec fn State.is_ignored(self, location: Str, name: Str) -> Bool {
  @ignored.row(location) is some(ignored)
    and any folder in ignored { name.bytes.starts_with(folder.bytes) }
}

pub fn State.ignored_at(self, location: Str) -> List<FolderName> { @ignored.get(location) else [] }

pub fn State.work(self, id: Str) -> Work { @works.get(id) else fail Rejection.no_work }

pub spec fn State.are_parts_of(self, id: Str, parts: [(FileName, Part)]) -> Bool {
  (every (path, part) in parts { @parts.row((id, path)) == some(part) }) and every path: FileName {
    if @parts.row((id, path)) is some(part) { parts.has((path, part)) }
  }
}

// Returns a work's parts, in the order of their paths.
pub fn State.parts_of(self, id: Str) -> List<(FileName, Part)> {
  claim @are_parts_of(id, result)
  claim every i in 1..result.size { result[i - 1].0 < result[i].0 }

  @parts.all().under(id).to_list().map(((key, part)) => (key.1, part))
}

// **Files.** A work's files are its main file, and then each of its parts, by path.
pub fn State.files_of(self, id: Str, work: Work) -> List<DepositedFile> {
  claim result.first() == some(work.main_file())
  claim every file in result[1..] {
    file.path is some(path) and @parts.row((id, path))?.checksum == some(file.checksum)
  }

  claim every path: FileName {
    if @parts.row((id, path)) is some(part) {
      result.has(DepositedFile { path, checksum: part.checksum })
    }
  }

  claim every i in 2..result.size {
    result[i - 1].path is some(earlier) and result[i].path is some(later) and earlier < later
  }

  [work.main_file()]
    + @parts_of(id).map(((path, part)) => DepositedFile { path, checksum: part.checksum })
}

pub spec fn State.is_main_checksum(self, checksum: Str) -> Bool {
  any id: Text { @works.row(id) is some(work) and work.checksum == checksum }
}

pub fn State.has_main_with(self, checksum: Str) -> Bool {
  claim result == @is_main_checksum(checksum)

  @works.find(it => it.checksum, checksum) is not none
}

pub spec fn State.is_deposited(self, checksum: Str) -> Bool {
  @is_main_checksum(checksum)
    or any key: (Text, FileName) { @parts.row(key) is some(part) and part.checksum == checksum }
}

// Returns the work whose main file has this checksum, or else the first that has such a part.
pub fn State.work_with(self, checksum: Str) -> Text? {
  claim (result is not none) == @is_deposited(checksum)
  claim if result is some(id) {
    (@works.row(id) is some(work) and work.checksum == checksum) or any path: FileName {
      @parts.row((id, path)) is some(part) and part.checksum == checksum
    }
  }

  if @works.find(it => it.checksum, checksum) is some((id, _)) { return id }
  if @parts.size() == 0 { return none }
  for row in @parts.all_with_key(it => it.checksum, checksum) { return row.key().0 }

  none
}

// **Reports.** A file is judged by the report on its own name, from its own location.
pub spec fn State.known_of(self, id: Str, replica: Replica, file: DepositedFile) -> Evidence {
  sighting = @files.row((replica.location, replica.name_of(file)))
  Evidence {
    absence: if file.path is some(path) {
      @absences.row((id, replica.location, path))
    } else {
      replica.absence()
    },
    sighting,
    matches_another_file: sighting?.checksum is some(found)
      and found != file.checksum
      and @is_deposited(found),
  }
}

pub fn State.evidence(self, id: Str, replica: Replica, file: DepositedFile) -> Evidence {
  claim result == @known_of(id, replica, file)

  sighting = @files.get((replica.location, replica.name_of(file)))
  matches_another_file = sighting is some(seen)
    and seen.checksum is some(checksum)
    and checksum != file.checksum
    and @work_with(checksum) is not none
  absence = if file.path is some(path) {
    @absences.get((id, replica.location, path))
  } else {
    replica.absence()
  }

  Evidence { absence, sighting, matches_another_file }
}

// How many of the parts a sweep found good beside a main file of this name.
pub fn State.matching_parts(
  self,
  location: Str,
  main: FileName,
  parts: [(FileName, Part)],
  sweep: Int,
) -> Int {
  claim result == parts.count(
    ((path, part)) => sightings.was_found(
      @files,
      location,
      folders.part_name(main, path),
      part.checksum,
      sweep,
    )
  )

  parts.count(((path, part)) => {
    seen = @files.get((location, folders.part_name(main, path))) else return false
    seen.sweep == sweep and seen.checksum == some(part.checksum)
  })
}

// Returns what the sweep that's being settled says of a part, if it didn't find its name.
pub fn State.absence_shown(self, replica: Replica, path: FileName, part: Part) -> Absence? {
  claim every absence: Absence {
    (result == some(absence)) == @is_absent(absence, replica, path, part)
  }

  sweep = (try @locations.get(replica.location)).sweep
  if not part.is_covered(replica, sweep) { return none }
  name = folders.part_name(replica.name, path)
  if @files.get((replica.location, name))?.sweep == some(sweep.number) { return none }
  if sightings.has_found(@files, replica.location, part.checksum, sweep.number) {
    :elsewhere
  } else {
    :missing
  }
}

pub fn State.is_settling(self, location: Str) -> Bool {
  @locations.get(location) is some(site) and site.sweep.phase is :settling
}
