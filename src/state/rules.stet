// The rules that every change to the tables has to follow, and the terms for saying what a change
// leaves alone.
part of state

pub State is saved_state.Stored {
  // This runs after every change, and nothing is saved if a rule is broken.
  fn rules(before: State, after: State, edit tx: saved_state.Tx) {
    kept_losses_shown = tx.keeps_rule(
      "only a complete sweep that didn't find a file declares it missing",
      are_losses_shown(before, after),
    )
    proved require kept_losses_shown

    kept_absences_shown = tx.keeps_rule(
      "only a complete sweep that didn't find a part's name declares it missing or elsewhere",
      are_absences_shown(before, after),
    )
    proved require kept_absences_shown

    // These are proved of every change, including any that's added later, and never run.
    if not tx.skips_proof {
      proved require after.has_only_shown_losses(before)
      proved require after.has_only_shown_absences(before)
      proved require after.keeps_sweeps(before)
      proved require after.keeps_reports(before)
      proved require if before.marks_books() { after.marks_books() }
    }
  }
}

// **Books.** Each part belongs to a work that's marked as having parts, so its folders are indexed.
pub spec fn State.marks_books(self) -> Bool {
  every key: (Text, FileName) {
    @parts.row(key) is none or (@works.row(key.0) is some(work) and work.has_parts)
  }
}

pub proof fn new_state_marks_books() { claim State {}.marks_books() }

// **Progress.** No location is removed, and no sweep goes back or loses count of a report.
pub spec fn State.keeps_sweeps(self, before: State) -> Bool {
  every location: Text {
    if before.locations.row(location) is some(was) {
      @locations.row(location) is some(site)
        and (was.sweep.number, was.sweep.reports) <= (site.sweep.number, site.sweep.reports)
    }
  }
}

// A report is forgotten only when another sweep has ended without finding its file.
pub spec fn State.keeps_reports(self, before: State) -> Bool {
  every location: Text {
    every name: Text {
      if before.files.row((location, name)) is some(seen) and @files.row((location, name)) is none {
        before.locations.row(location) is some(site)
          and site.sweep.phase is :settling
          and site.sweep.number != seen.sweep
      }
    }
  }
}

// **Missing.** A copy becomes missing only if it's lost, as `is_lost` has it.
pub spec fn State.has_only_shown_losses(self, before: State) -> Bool {
  every id: Text {
    if @works.row(id) is some(work) {
      every replica in work.copies {
        if replica.absence() is some(:missing) {
          (before.works.row(id) is some(earlier) and earlier.is_missing_at(replica.location))
            or before.is_lost(replica, work.checksum)
        }
      }
    }
  }
}

// Every missing copy, and every part's absence, was there before, just as it is.
pub spec fn State.has_no_new_losses(self, before: State) -> Bool {
  (every key: (Text, Text, FileName) {
    @absences.row(key) is none or @absences.row(key) == before.absences.row(key)
  })
    and every id: Text {
      if @works.row(id) is some(work) {
        every replica in work.copies {
          if replica.absence() is some(:missing) {
            before.works.row(id) is some(earlier) and earlier.copies.has(replica)
          }
        }
      }
    }
}

// A sweep that began after the copy was placed has ended, and found neither its name nor its
// checksum.
pub spec fn State.is_lost(self, replica: Replica, deposited: Str) -> Bool {
  sweep = @locations.row(replica.location)?.sweep else return false
  sweep.phase is :settling
    and sweep.number > replica.placed_after
    and @files.row((replica.location, replica.name))?.sweep != some(sweep.number)
    and every name: Text {
      not sightings.was_found(@files, replica.location, name, deposited, sweep.number)
    }
}

fn are_losses_shown(before: State, after: State) -> Bool {
  claim if after.has_only_shown_losses(before) { result }

  after.works.all_changes(before.works, (_, old_work, new_work) => {
    work = new_work else return true
    work.copies.all(replica => {
      was_missing = old_work is some(earlier) and earlier.is_missing_at(replica.location)
      replica.absence() is not some(:missing)
        or was_missing
        or before.sweep_missed(replica, work.checksum)
    })
  })
}

// This says again when `settling.after_sweep` declares a main file missing, so as to check it.
fn State.sweep_missed(self, replica: Replica, deposited: Str) -> Bool {
  claim result == @is_lost(replica, deposited)

  sweep = (@locations.get(replica.location) else return false).sweep
  sweep.phase is :settling
    and sweep.number > replica.placed_after
    and @files.get((replica.location, replica.name))?.sweep != some(sweep.number)
    and not sightings.has_found(@files, replica.location, deposited, sweep.number)
}

// **Absent parts.** A part becomes missing or elsewhere only as `is_absent` has it.
pub spec fn State.has_only_shown_absences(self, before: State) -> Bool {
  every key: (Text, Text, FileName) {
    if @absences.row(key) is some(absence) and before.absences.row(key) != some(absence) {
      @works.row(key.0) is some(work)
        and work.copy_at(key.1) is some(replica)
        and before.parts.row((key.0, key.2)) is some(part)
        and before.is_absent(absence, replica, key.2, part)
    }
  }
}

// A sweep that began after both the PLACE and the PART has ended, and didn't find the part's name.
// The part is elsewhere if that sweep found its checksum, and otherwise missing.
pub spec fn State.is_absent(
  self,
  absence: Absence,
  replica: Replica,
  path: FileName,
  part: Part,
) -> Bool {
  sweep = @locations.row(replica.location)?.sweep else return false
  sweep.phase is :settling
    and sweep.number > replica.placed_after
    and (every (location, last) in part.added_after {
      location != replica.location or sweep.number > last
    })
    and @files.row((replica.location, folders.part_name(replica.name, path)))?.sweep
      != some(sweep.number)
    and (absence is :elsewhere) == any name: Text {
      sightings.was_found(@files, replica.location, name, part.checksum, sweep.number)
    }
}

fn are_absences_shown(before: State, after: State) -> Bool {
  claim if after.has_only_shown_absences(before) { result }

  after.absences.all_changes(before.absences, ((id, location, path), was, now) => {
    if now is none or now == was { return true }
    work = after.works.get(id) else return false
    replica = work.copy_at(location) else return false
    part = before.parts.get((id, path)) else return false
    before.absence_shown(replica, path, part) == now
  })
}

pub spec fn State.has_same_catalog(self, before: State) -> Bool {
  identical(@works, before.works)
    and identical(@parts, before.parts)
    and identical(@absences, before.absences)
    and identical(@ignored, before.ignored)
}

// Whether this is `before`, apart from one location's sweep and its reports on files.
pub spec fn State.differs_only_in_scans(self, before: State, location: Str) -> Bool {
  every name: Text {
    if name == location {
      @locations.row(name)?.points_of_failure == before.locations.row(name)?.points_of_failure
    } else {
      @locations.row(name) == before.locations.row(name)
        and every file: Text { @files.row((name, file)) == before.files.row((name, file)) }
    }
  }
}
