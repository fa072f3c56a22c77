// What curators declare. Each function makes all of its checks before its first edit.
import ./names { Label }
import ./rejection { Rejection }
import ./state { Location, State }

const max_locations = 1_000
const max_points_of_failure = 32

// Adds a location, or replaces the points of failure of one that exists.
pub fn declare_location(edit state: State, name: Label, points_of_failure: List<Label>) {
  if points_of_failure.size > max_points_of_failure { fail Rejection.quota }
  if state.locations.size() >= max_locations and not state.locations.has(name) {
    fail Rejection.quota
  }

  var location = state.locations.get(name) else Location {}
  location.points_of_failure = points_of_failure
  state.locations.put(name, location)
}
