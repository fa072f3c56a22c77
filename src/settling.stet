// Draws the conclusions from a complete sweep. A location may have millions of files, so this goes
// in steps, each a change of its own that saves where it got to. Anyone may take the next step.
import ./copies { Search }
import ./state { State }
import ./sweeps { Sweep }

// Looks at up to `size` rows: first the location's copies, and then its files.
pub fn step(edit state: State, location: Str, size: Size) {
  var site = state.location(location)
  if site.sweep.phase is not :settling { return }
  match copy site.bookmark {
    :copies(after) => {
      ids = state.works.all_with_key(it => it.location, location).after(after).limit(size).keys()
      for id in ids { settle_copy(edit state, id, location, site.sweep) }

      site.bookmark = if ids.last() is some(last) { :copies(last) } else { :files("") }
    }
    :files(after) => {
      keys = state.files.all().under(location).after((location, after)).limit(size).keys()
      for (_, name) in keys { forget_if_gone(edit state, location, name, site.sweep) }

      if keys.last() is some((_, last)) {
        site.bookmark = :files(last)
      } else {
        site.sweep.finish()
      }
    }
  }

  state.locations.put(location, site)
}

fn settle_copy(edit state: State, id: Str, location: Str, sweep: Sweep) {
  var work = state.works.get(id) else panic("the index has only works that exist")
  position = work.position_at(location) else panic("the index has only works that are placed here")
  replica = work.copies[position]
  evidence = state.evidence(replica, work.checksum)
  settled = replica.after_sweep(sweep, Search {
    at_name: evidence.sighting,
    is_name_reused: evidence.is_name_reused,
    matching_name: state.name_found_with(location, work.checksum, sweep.number),
  })

  // An older report mustn't outlast the verdict, even until the step that reaches its file.
  if settled.is_missing { forget_if_gone(edit state, location, replica.name, sweep) }
  if settled != replica {
    work.copies[position] = settled
    state.works.put(id, work)
  }
}

fn forget_if_gone(edit state: State, location: Str, name: Str, sweep: Sweep) {
  if state.files.get((location, name)) is some(seen) and seen.sweep != sweep.number {
    state.files.remove((location, name))
  }
}
