// What settling has to do, in terms of the tables. Only claims use this, and it's written apart
// from the code, so that one slip can't change both.
part of settling

spec fn differs_only_in_copy(after: Work?, before: Work?, location: Str) -> Bool {
  was = before else return after is none
  work = after else return false
  work.checksum == was.checksum
    and work.needed == was.needed
    and work.has_parts == was.has_parts
    and work.copies.size == was.copies.size
    and every position, replica in was.copies {
      if replica.location == location {
        work.copies[position].location == location
      } else {
        work.copies[position] == replica
      }
    }
}

// **Ignored folders.** A copy whose main file is in one had that name before.
spec fn stays_out_of_ignored(after: State, before: State, id: Str) -> Bool {
  was = before.works.row(id) else return true
  work = after.works.row(id) else return true
  every position, replica in work.copies {
    not before.is_ignored(replica.location, replica.name)
      or was.copies.get(position)?.name == some(replica.name)
  }
}

// **Spares.** A work that has parts takes a new name only where the sweep found one of them good.
spec fn moves_only_to_a_part(after: State, before: State, id: Str) -> Bool {
  was = before.works.row(id) else return true
  work = after.works.row(id) else return true
  (every path: FileName { before.parts.row((id, path)) is none })
    or every position, replica in work.copies {
      was.copies.get(position)?.name == some(replica.name) or has_good_part(before, id, replica)
    }
}

spec fn has_good_part(state: State, id: Str, replica: Replica) -> Bool {
  sweep = state.locations.row(replica.location)?.sweep.number else return false
  any path: FileName {
    state.parts.row((id, path)) is some(part)
      and sightings.was_found(
        state.files,
        replica.location,
        folders.part_name(replica.name, path),
        part.checksum,
        sweep,
      )
  }
}

// **Ruined files.** A copy moves only if the sweep didn't find its name, or found another work's
// main file there. So damage at that name is never left behind.
spec fn moves_only_if_gone_or_replaced(after: State, before: State, id: Str) -> Bool {
  was = before.works.row(id) else return true
  work = after.works.row(id) else return true
  every position, replica in was.copies {
    work.copies.get(position)?.name == some(replica.name)
      or may_leave(before, replica, was.checksum)
  }
}

spec fn may_leave(state: State, replica: Replica, deposited: Str) -> Bool {
  seen = state.files.row((replica.location, replica.name)) else return true
  state.locations.row(replica.location)?.sweep.number != some(seen.sweep)
    or (seen.checksum is some(found) and found != deposited and state.is_main_checksum(found))
}

// The reports are all as they were, but for some from earlier sweeps of this location.
spec fn only_forgets(after: State, before: State, location: Str, sweep: Sweep) -> Bool {
  every key: (Text, Text) {
    after.files.row(key) == before.files.row(key)
      or (after.files.row(key) is none
        and key.0 == location
        and before.files.row(key)?.sweep != some(sweep.number))
  }
}

// The sweep found the copy's main file under this name, which isn't in an ignored folder. If the
// work has parts, one of them matches there.
spec fn may_move_to(
  state: State,
  location: Str,
  name: FileName,
  deposited: Str,
  parts: [(FileName, Part)],
  sweep: Sweep,
) -> Bool {
  sightings.was_found(state.files, location, name, deposited, sweep.number)
    and not state.is_ignored(location, name)
    and (parts.is_empty() or state.matching_parts(location, name, parts, sweep.number) > 0)
}

// **Verdicts.** A copy that's lost shows as missing at once, and one that has moved is followed.
spec fn is_settled(
  id: Str,
  settled: Replica,
  replica: Replica,
  main: DepositedFile,
  after: State,
  before: State,
  sweep: Sweep,
) -> Bool {
  deposited = main.checksum
  if sweep.number <= replica.placed_after { return settled == replica }
  if (settled.location, settled.placed_after) != (replica.location, replica.placed_after) {
    return false
  }

  if before.is_lost(replica, deposited) {
    return has_stayed(settled, replica)
      and settled.absence() is some(:missing)
      and after.known_of(id, settled, main).sighting is none
  }

  was_at_name = before.known_of(id, replica, main).sighting?.sweep == some(sweep.number)
  if settled.absence() is some(:missing) { return false }
  if not may_leave(before, replica, deposited) {
    return has_stayed(settled, replica) and settled.absence() is none
  }

  // It stays only if every name that it may move to would match fewer parts.
  parts = before.parts_of(id)
  here = before.matching_parts(replica.location, replica.name, parts, sweep.number)
  stays = every name: FileName {
    if may_move_to(before, replica.location, name, deposited, parts, sweep) {
      before.matching_parts(replica.location, name, parts, sweep.number) < here
    }
  }

  if stays {
    return has_stayed(settled, replica)
      and (settled.absence() is some(:elsewhere)) == not was_at_name
      and (was_at_name or after.known_of(id, settled, main).sighting is none)
  }

  there = before.matching_parts(replica.location, settled.name, parts, sweep.number)
  settled.absence() is none
    and settled.former_name == some(replica.name)
    and may_move_to(before, replica.location, settled.name, deposited, parts, sweep)
    and every name: FileName {
      if may_move_to(before, replica.location, name, deposited, parts, sweep) {
        before.matching_parts(replica.location, name, parts, sweep.number) <= there
      }
    }
}

spec fn has_stayed(settled: Replica, replica: Replica) -> Bool {
  settled.name == replica.name and settled.former_name == replica.former_name
}

// **Parts.** Each is missing or elsewhere exactly when the sweep shows that, and shows so at once.
spec fn is_part_settled(
  after: State,
  before: State,
  id: Str,
  replica: Replica,
  path: FileName,
  part: Part,
) -> Bool {
  absence = after.absences.row((id, replica.location, path))
  (absence is some(:missing)) == before.is_absent(:missing, replica, path, part)
    and (absence is some(:elsewhere)) == before.is_absent(:elsewhere, replica, path, part)
    and (absence is none
      or after.files.row((replica.location, folders.part_name(replica.name, path))) is none)
}

spec fn are_parts_settled(after: State, before: State, id: Str, replica: Replica) -> Bool {
  (every path: FileName {
    if before.parts.row((id, path)) is some(part) {
      is_part_settled(after, before, id, replica, path, part)
    }
  }) and keeps_other_absences(after, before, id, replica.location)
}

spec fn keeps_other_absences(after: State, before: State, id: Str, location: Str) -> Bool {
  every key: (Text, Text, FileName) {
    after.absences.row(key) == before.absences.row(key)
      or (key.0 == id and key.1 == location and before.parts.row((id, key.2)) is not none)
  }
}
