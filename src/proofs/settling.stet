// The lemmas that settling's claims need.
part of settling

// Each copy that a step settles is judged as it would have been when the step began.
proof fn absences_stay_shown(
  first: State,
  before: State,
  after: State,
  id: Str,
  location: Str,
  sweep: Sweep,
) {
  require only_forgets(before, first, location, sweep), identical(before.locations, first.locations)
  require first.locations.row(location)?.sweep == some(sweep), identical(before.parts, first.parts)
  require before.has_only_shown_absences(first)
  require after.works.row(id)?.copy_at(location) is some(replica)
    and are_parts_settled(after, before, id, replica)
  require every other: Text {
    other == id or after.works.row(other) == before.works.row(other)
  }

  require every key: (Text, Text, FileName) {
    key.1 == location or before.absences.row(key) == first.absences.row(key)
  }

  claim after.has_only_shown_absences(first)
}

// A move that's allowed partway through a step would have been allowed when the step began.
proof fn moves_stay_allowed(
  first: State,
  before: State,
  after: State,
  id: Str,
  location: Str,
  sweep: Sweep,
) {
  require only_forgets(before, first, location, sweep), identical(before.locations, first.locations)
  require first.locations.row(location)?.sweep == some(sweep), identical(before.parts, first.parts)
  require every other: Text {
    differs_only_in_copy(before.works.row(other), first.works.row(other), location)
  }

  require every other: Text { moves_only_to_a_part(before, first, other) }
  require every other: Text { moves_only_if_gone_or_replaced(before, first, other) }
  require differs_only_in_copy(after.works.row(id), before.works.row(id), location)
  require moves_only_to_a_part(after, before, id), moves_only_if_gone_or_replaced(after, before, id)
  require every other: Text {
    other == id or after.works.row(other) == before.works.row(other)
  }

  claim every other: Text { moves_only_to_a_part(after, first, other) }
  claim every other: Text { moves_only_if_gone_or_replaced(after, first, other) }
}

proof fn a_match_is_a_good_part(
  state: State,
  id: Str,
  replica: Replica,
  parts: [(FileName, Part)],
  sweep: Int,
) {
  require state.are_parts_of(id, parts)
  require state.locations.row(replica.location) is some(site) and site.sweep.number == sweep
  claim if state.matching_parts(replica.location, replica.name, parts, sweep) > 0 {
    has_good_part(state, id, replica)
  }
}
