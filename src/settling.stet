// Draws the conclusions from a complete sweep. A location may have millions of files, so this goes
// in steps, each a change of its own that saves where it got to. Anyone may take the next step.
part proofs/settling, specs/settling

import ./copies { Absence, DepositedFile, Part, Replica, Work }
import ./folders
import ./names { FileName }
import ./sightings
import ./state { State }
import ./sweeps { Sweep }

// Looks at about `size` rows: first the location's copies, and then its files.
pub fn step(edit state: State, location: Str, size: Size) {
  // Settling changes no deposit record, and nothing at another location.
  claim state.differs_only_in_scans(old state, location)
  claim identical(state.parts, (old state).parts) and identical(state.ignored, (old state).ignored)
  claim every id: Text {
    differs_only_in_copy(state.works.row(id), (old state).works.row(id), location)
  }

  claim every id: Text { stays_out_of_ignored(state, old state, id) }
  claim every id: Text { moves_only_to_a_part(state, old state, id) }
  claim every id: Text { moves_only_if_gone_or_replaced(state, old state, id) }

  claim every key: (Text, Text, FileName) {
    key.1 == location or state.absences.row(key) == (old state).absences.row(key)
  }

  // It may forget a report, but never writes one, so it can't make a copy look freshly verified.
  claim every key: (Text, Text) {
    state.files.row(key) is none or state.files.row(key) == (old state).files.row(key)
  }

  claim state.has_only_shown_losses(old state) and state.has_only_shown_absences(old state)
  claim if (old state).marks_books() { state.marks_books() }
  claim state.keeps_sweeps(old state) and state.keeps_reports(old state)

  var site = state.location(location)
  if site.sweep.phase is not :settling { return }
  match copy site.bookmark {
    :copies(after) => {
      ids = next_works(state, location, after, size)
      for id in ids {
        invariant state.has_only_shown_losses(old state)
        invariant every other: Text { moves_only_to_a_part(state, old state, other) }
        invariant every other: Text { moves_only_if_gone_or_replaced(state, old state, other) }

        spec unsettled = state
        settle_copy(edit state, id, location, site.sweep)
        proof absences_stay_shown(old state, unsettled, state, id, location, site.sweep)
        proof moves_stay_allowed(old state, unsettled, state, id, location, site.sweep)
      }

      site.bookmark = if ids.last() is some(last) { :copies(last) } else { :files("") }
    }
    :files(after) => {
      keys = state.files.all().under(location).after((location, after)).limit(size).keys()
      for (_, name) in keys {
        invariant only_forgets(state, old state, location, site.sweep)

        forget_if_gone(edit state, location, name, site.sweep)
      }

      if keys.last() is some((_, last)) {
        site.bookmark = :files(last)
      } else {
        site.sweep.finish()
      }
    }
  }

  state.locations.put(location, site)
}

// Returns the works to settle next, until they have `size` files. A copy is settled all at once.
fn next_works(state: State, location: Str, after: Str, size: Size) -> List<Text> {
  var ids = List<Text>(), files = 0
  for row in state.works.all_with_key(it => it.location, location).after(after) {
    if files >= size { break }
    id = row.key()
    files += 1 + state.parts.count_under(id)
    ids.push(id)
  }

  ids
}

fn settle_copy(edit state: State, id: Str, location: Str, sweep: Sweep) {
  proved require state.locations.row(location)?.sweep == some(sweep) and sweep.phase is :settling
  claim (old state).works.row(id) is some(was)
    and state.works.row(id) is some(now)
    and was.position_at(location) is some(at)
    and now.copies.get(at) is some(after)
    and is_settled(id, after, was.copies[at], was.main_file(), state, old state, sweep)

  claim state.works.row(id)?.copy_at(location) is some(replica)
    and are_parts_settled(state, old state, id, replica)
  claim state.has_only_shown_losses(old state) and only_forgets(state, old state, location, sweep)
  claim identical(state.parts, (old state).parts)
    and identical(state.locations, (old state).locations)
    and identical(state.ignored, (old state).ignored)
  claim stays_out_of_ignored(state, old state, id)
  claim moves_only_to_a_part(state, old state, id)
  claim moves_only_if_gone_or_replaced(state, old state, id)
  claim every other: Text {
    other == id or state.works.row(other) == (old state).works.row(other)
  }

  claim differs_only_in_copy(state.works.row(id), (old state).works.row(id), location)

  var work = state.works.get(id) else panic("the index has only works that exist")
  position = work.position_at(location) else panic("the index has only works that are placed here")
  replica = work.copies[position]
  parts = state.parts_of(id)
  settled = after_sweep(state, replica, work.checksum, parts, sweep.number)
  prove settled.name == replica.name
    or parts.is_empty()
    or state.matching_parts(location, settled.name, parts, sweep.number) > 0
  proof a_match_is_a_good_part(state, id, settled, parts, sweep.number)

  settle_parts(edit state, id, settled, parts, sweep)

  // An older report mustn't outlast the verdict, even until the step that reaches its file.
  if settled.absence() is not none { forget_if_gone(edit state, location, replica.name, sweep) }
  if settled != replica {
    work.copies[position] = settled
    state.works.put(id, work)
  }
}

// Returns the copy as a complete sweep leaves it. This is the whole rule on whether it moves, and
// on whether its main file is missing or elsewhere.
fn after_sweep(
  state: State,
  replica: Replica,
  deposited: Str,
  parts: [(FileName, Part)],
  sweep: Int,
) -> Replica {
  // A sweep that was under way may have passed the folder before the file was put there.
  if sweep <= replica.placed_after { return replica }

  // A copy keeps a name that the sweep found, unless another work's main file has it. A part's
  // checksum is no sign of a rename, since a file that's cut to nothing has an empty one's.
  location = replica.location
  at_name = state.files.get((location, replica.name))
  is_name_found = at_name?.sweep == some(sweep)
  is_replaced =
    at_name?.checksum is some(checksum) and checksum != deposited and state.has_main_with(checksum)
  if is_name_found and not is_replaced { return replica.with_absence(none) }

  // If the copy stays, a main file whose name has gone is missing or elsewhere, by whether the
  // sweep found its checksum in any folder.
  found = sightings.names_found_with(state.files, location, deposited, sweep)
  absence: Absence? = if is_name_found {
    none
  } else if found.is_empty() {
    :missing
  } else {
    :elsewhere
  }

  if found.is_empty() { return replica.with_absence(absence) }

  // Of the names outside the ignored folders, the best is the first where the most parts match.
  ignored = state.ignored_at(location)
  names = found.filter(name => not folders.is_in_any(name, ignored))
  best = names.max_by(name => state.matching_parts(location, name, parts, sweep))
    else return replica.with_absence(absence)

  // A main file that has none of its parts beside it, or fewer than are here, is only a spare.
  there = state.matching_parts(location, best, parts, sweep)
  is_spare = (there == 0 and not parts.is_empty())
    or there < state.matching_parts(location, replica.name, parts, sweep)
  if is_spare { replica.with_absence(absence) } else { replica.moved_to(best) }
}

fn settle_parts(
  edit state: State,
  id: Str,
  replica: Replica,
  parts: [(FileName, Part)],
  sweep: Sweep,
) {
  proved require state.locations.row(replica.location)?.sweep == some(sweep)
    and state.are_parts_of(id, parts)
  claim are_parts_settled(state, old state, id, replica)
  claim only_forgets(state, old state, replica.location, sweep)
  claim identical(state, State { ..old state, absences: state.absences, files: state.files })

  for done, (path, part) in parts {
    invariant only_forgets(state, old state, replica.location, sweep)
    invariant every at in 0..done {
      is_part_settled(state, old state, id, replica, parts[at].0, parts[at].1)
    }

    settle_part(edit state, id, replica, path, part, sweep)
  }
}

fn settle_part(
  edit state: State,
  id: Str,
  replica: Replica,
  path: FileName,
  part: Part,
  sweep: Sweep,
) {
  proved require state.locations.row(replica.location)?.sweep == some(sweep)
  claim is_part_settled(state, old state, id, replica, path, part)
  claim only_forgets(state, old state, replica.location, sweep)
  claim every key: (Text, Text, FileName) {
    key == (id, replica.location, path) or state.absences.row(key) == (old state).absences.row(key)
  }

  key = (id, replica.location, path)
  absence = state.absence_shown(replica, path, part) else return state.absences.remove(key)
  forget_if_gone(edit state, replica.location, folders.part_name(replica.name, path), sweep)
  if state.absences.get(key) != some(absence) { state.absences.put(key, absence) }
}

fn forget_if_gone(edit state: State, location: Str, name: Str, sweep: Sweep) {
  if state.files.get((location, name)) is some(seen) and seen.sweep != sweep.number {
    state.files.remove((location, name))
  }
}
