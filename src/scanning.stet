// What scanners report. Each function makes all of its checks before its first edit.
import ./protocol { FileReport }
import ./rejection { Rejection }
import ./sightings
import ./state { State }

// Returns the new sweep's number.
pub fn begin(edit state: State, location: Str) -> Size {
  claim succeeds == ((old state).locations.row(location) is some(site) and site.sweep.is_over())
  claim if succeeds {
    state.locations.row(location) is some(site)
      and site.sweep.number == result
      and site.sweep.phase is :open
  }

  var site = state.location(location)
  site.sweep.begin()
  state.locations.put(location, site)
  site.sweep.number
}

// The report replaces any earlier one on that file. `max_files` is the location's quota.
pub fn record(edit state: State, location: Str, report: FileReport, now: Moment, max_files: Size) {
  // The next report of the open sweep is always taken, quota permitting, and saved as it was sent.
  claim succeeds
    == ((old state).locations.row(location) is some(site)
      and site.sweep.phase is :open
      and report.sweep == site.sweep.number
      and report.position == site.sweep.reports + 1
      and ((old state).files.has((location, report.name))
        or has_room((old state).files.count_under(location), report.position, max_files)))
  claim if succeeds {
    state.files.row((location, report.name)) is some(seen)
      and (seen.checksum, seen.sweep, seen.at) == (report.checksum, report.sweep, now)
      and state.files.differs_only_at((old state).files, (location, report.name))
      and state.locations.row(location)?.sweep.reports == some(report.position)
  }

  var site = state.location(location)
  site.sweep.count_report(report.sweep, report.position)
  earlier = state.files.get((location, report.name))
  if earlier is none
      and not has_room(state.files.count_under(location), report.position, max_files) {
    fail Rejection.quota
  }

  sighting = sightings.new_row(state.files, location, report, now, earlier)
  state.files.put((location, report.name), sighting)
  state.locations.put(location, site)
}

// Whether a location that has `kept` names may add one, by its sweep's report at `position`. A name
// that has gone is kept until a sweep ends, so a sweep that's within the quota gets room of its
// own.
fn has_room(kept: Size, position: Size, max_files: Size) -> Bool {
  // A sweep that began within the quota, and has added a name with each report, can fill it again.
  claim if kept < max_files + position and position <= max_files { result }
  claim if kept < max_files { result }
  claim if result { kept < 2 * max_files }

  kept < max_files or (position <= max_files and kept < 2 * max_files)
}

// What the sweep has reported still stands.
pub fn abandon(edit state: State, location: Str, number: Int) {
  var site = state.location(location)
  site.sweep.abandon(number)
  state.locations.put(location, site)
}

// The sweep then has to be settled. A scanner that lost the reply may say this again.
pub fn end(edit state: State, location: Str, number: Int, total: Int, now: Moment) {
  // END is confirmed exactly when it names the latest sweep, which wasn't given up, and its total
  // is the number of reports that were saved.
  claim succeeds
    == ((old state).locations.row(location) is some(site)
      and site.sweep.phase is :open | :settling | :complete
      and (number, total) == (site.sweep.number, site.sweep.reports))
  claim if succeeds {
    state.locations.row(location)?.sweep.phase is some(:settling | :complete)
  }

  claim if fails { identical(state, old state) }
  claim identical(state.files, (old state).files)
  claim state.has_same_catalog(old state) and state.differs_only_in_scans(old state, location)

  var site = state.location(location)
  if site.sweep.has_ended_as(number, total) { return }
  site.sweep.end(number, total)
  site.bookmark = :copies("")
  site.last_ended = now
  state.locations.put(location, site)
}
