// Assesses works, and ranks them by how near they are to being lost.
part proofs/ranking

import ./copies { DepositedFile, Replica, Work }
import ./health { agrees, Condition, Window }
import ./independence { Holding }
import ./names { PointKey }
import ./repairs
import ./state { State }

// What it takes to assess works at one moment.
pub type Census {
  pub readonly state: read State,
  pub readonly recent: Window,
  points_of_failure: Map<Text, List<PointKey>>,
}
  // The points that are kept here for speed are the table's own.
  claim every name, points in @points_of_failure {
    @state.locations.row(name) is some(site) and site.point_keys() == points
  }

pub fn Census.new(state: State, recent: Window) -> Census {
  claim identical(result.state, state) and result.recent == recent

  sites = state.locations.all().to_list()
  Census {
    state,
    recent,
    points_of_failure: Map.of(sites, ((name, site)) => (name, site.point_keys())),
  }
}

// One file of one copy, by their positions among the work's copies and files.
pub data Slot { position: Int, file: Int }

pub data Assessment {
  conditions: List<Condition>,  // of each copy
  faults: List<Slot>,  // the files that need repair
  independent: Size,  // healthy copies, counting those that share a point of failure as one
  intact: Size,  // copies whose files matched when they were last reported, however long ago
  needed: Size,
}

// What the tables say of a copy: whether all of its files are healthy, and what its location was
// declared to depend on.
spec fn holding(state: State, replica: Replica, files: [DepositedFile], recent: Window) -> Holding {
  Holding {
    points_of_failure: state.locations.row(replica.location)?.point_keys() else [],
    is_healthy: is_verified(state, replica, files, recent),
  }
}

// **Counting.** Every one of the files recently matched at the copy's location.
spec fn is_verified(
  state: State,
  replica: Replica,
  files: [DepositedFile],
  recent: Window,
) -> Bool {
  opaque

  every file in files {
    state.files.row((replica.location, replica.name_of(file))) is some(seen)
      and seen.checksum is some(found)
      and found == file.checksum
      and recent.earliest <= seen.at <= recent.latest
  }
}

pub spec fn independent_copies(state: State, id: Str, work: Work, recent: Window) -> Int {
  independence.independent_count(
    work.copies.map(replica => holding(state, replica, state.files_of(id, work), recent))
  )
}

pub spec fn intact_copies(state: State, id: Str, work: Work) -> Int {
  work.copies.count(replica => is_intact(state, id, work, replica))
}

spec fn is_intact(state: State, id: Str, work: Work, replica: Replica) -> Bool {
  opaque

  every file in state.files_of(id, work) {
    agrees(state.known_of(id, replica, file), file.checksum)
  }
}

// One of the copy's files has this condition, and none has a worse one.
spec fn is_worst(
  condition: Condition,
  state: State,
  id: Str,
  work: Work,
  replica: Replica,
  recent: Window,
) -> Bool {
  opaque

  of_files = state.files_of(id, work)
    .map(file => state.known_of(id, replica, file).condition(file.checksum, recent))
  of_files.has(condition) and every other in of_files { Int(condition) <= Int(other) }
}

pub spec fn is_bad_file(state: State, id: Str, work: Work, position: Int, at: Int) -> Bool {
  work.copies.get(position) is some(replica)
    and state.files_of(id, work).get(at) is some(file)
    and repairs.is_bad(state.known_of(id, replica, file), file.checksum)
}

// The work's bad files, by copy and then by file.
pub spec fn bad_slots(state: State, id: Str, work: Work) -> [Slot] {
  range_list(0, work.copies.size).flat_map(position => bad_slots_at(state, id, work, position))
}

spec fn bad_slots_at(state: State, id: Str, work: Work, position: Int) -> [Slot] {
  bad_among(state, id, work, position, state.files_of(id, work).size)
}

// The bad ones among a copy's first `count` files.
spec fn bad_among(state: State, id: Str, work: Work, position: Int, count: Int) -> [Slot] {
  range_list(0, count)
    .filter(file => is_bad_file(state, id, work, position, file))
    .map(file => Slot { position, file })
}

// **Faults.** Every bad file is listed, whatever any other file is like.
pub proof fn just_bad_files_are_listed(state: State, id: Str, work: Work, slot: Slot) {
  claim bad_slots(state, id, work).has(slot)
    == is_bad_file(state, id, work, slot.position, slot.file)

  if is_bad_file(state, id, work, slot.position, slot.file) {
    spec count = state.files_of(id, work).size
    prove range_list(0, count)[slot.file] == slot.file
    prove range_list(0, count)
      .filter(file => is_bad_file(state, id, work, slot.position, file))
      .has(slot.file)
    prove range_list(0, work.copies.size)[slot.position] == slot.position
  }
}

pub fn Census.condition(self, id: Str, replica: Replica, file: DepositedFile) -> Condition {
  claim result == @state.known_of(id, replica, file).condition(file.checksum, @recent)

  @state.evidence(id, replica, file).condition(file.checksum, @recent)
}

pub fn Census.assess(self, id: Str, work: Work) -> Assessment {
  // **Assessment.** Each copy is judged by its own files' reports, and by its own location's
  // points.
  claim result.faults == bad_slots(@state, id, work)
  claim result.independent == independent_copies(@state, id, work, @recent)
  claim result.intact == intact_copies(@state, id, work)
  claim result.needed == work.needed
  claim result.conditions.size == work.copies.size
  claim every at, condition in result.conditions {
    is_worst(condition, @state, id, work, work.copies[at], @recent)
  }

  files = @state.files_of(id, work)
  var conditions = List<Condition>(), faults = List<Slot>()
  for position, replica in work.copies {
    invariant conditions.size == position
    invariant every at, condition in conditions {
      is_worst(condition, @state, id, work, work.copies[at], @recent)
    }

    invariant every at, condition in conditions {
      (condition is :healthy) == is_verified(@state, work.copies[at], files, @recent)
        and (condition is :healthy | :stale) == is_intact(@state, id, work, work.copies[at])
    }

    invariant faults == range_list(0, position).flat_map(at => bad_slots_at(@state, id, work, at))

    of_files = files.map(file => @condition(id, replica, file))
    prove of_files.all(one => one is :healthy) == is_verified(@state, replica, files, @recent)
    prove of_files.all(one => one is :healthy | :stale) == is_intact(@state, id, work, replica)
    conditions.push(health.worst(of_files))
    spec earlier = faults
    for file, condition in of_files {
      invariant faults == earlier + bad_among(@state, id, work, position, file)

      prove repairs.needs_repair(condition) == is_bad_file(@state, id, work, position, file)
      if repairs.needs_repair(condition) { faults.push(Slot { position, file }) }
    }
  }

  var holdings = List<Holding>()
  for position, replica in work.copies {
    invariant holdings.size == position
    invariant every at, held in holdings {
      held == holding(@state, work.copies[at], files, @recent)
    }

    points = @points_of_failure.get(replica.location) else panic("a location is never removed")
    holdings.push(Holding {
      points_of_failure: points,
      is_healthy: conditions[position] is :healthy,
    })
  }

  prove holdings == work.copies.map(replica => holding(@state, replica, files, @recent))
  Assessment {
    independent: independence.counted_copies(holdings).size,
    intact: conditions.count(condition => condition is :healthy | :stale),
    needed: work.needed,
    faults,
    conditions,
  }
}

// Which list the works are ranked for.
pub type Concern = risks | repairs

fn Assessment.line_count(self, concern: Concern) -> Int {
  match concern {
    :risks => if @independent < @needed { 1 } else { 0 }
    :repairs => @faults.size
  }
}

// A lower rank is more urgent. The fields are compared in order.
data Rank { independent: Size, intact: Size, minus_needed: Int, id: Text }

Rank is Ordered

// The most urgent works in a list, and how many lines the whole list has.
pub data Ranking { ids: List<Text>, total: Int }

// RISKS has a line for a work that's short of copies, and REPAIRS has one for each bad file.
pub spec fn lines_owed(state: State, id: Str, work: Work, concern: Concern, recent: Window) -> Int {
  match concern {
    :risks => Int(independent_copies(state, id, work, recent) < work.needed)
    :repairs => bad_slots(state, id, work).size
  }
}

// How many lines the whole list has.
pub spec fn total_owed(state: State, concern: Concern, recent: Window) -> Int {
  lines_for(state.works.contents(), state, concern, recent)
}

spec fn lines_for(
  works: SpecMap<Text, Work>,
  state: State,
  concern: Concern,
  recent: Window,
) -> Int {
  works.entry_list().sum(entry => lines_owed(state, entry.key, entry.value, concern, recent))
}

pub spec fn is_listed(state: State, id: Str, concern: Concern, recent: Window) -> Bool {
  state.works.row(id) is some(work) and lines_owed(state, id, work, concern, recent) > 0
}

pub spec fn is_more_urgent(state: State, id: Str, other_id: Str, recent: Window) -> Bool {
  work = state.works.row(id) else return false
  other = state.works.row(other_id) else return false
  (independent_copies(state, id, work, recent), intact_copies(state, id, work), other.needed, id)
    < (
      independent_copies(state, other_id, other, recent),
      intact_copies(state, other_id, other),
      work.needed,
      other_id,
    )
}

// **Ranking.** These are the `wanted` most urgent works of the list, in order, or all that it has.
pub spec fn is_ranking(
  ids: [Text],
  state: State,
  concern: Concern,
  wanted: Int,
  recent: Window,
) -> Bool {
  ids.size <= wanted
    and (every id in ids { is_listed(state, id, concern, recent) })
    and (every i in 0..ids.size {
      every j in 0..i { is_more_urgent(state, ids[j], ids[i], recent) }
    })
    and every id: Text {
      if is_listed(state, id, concern, recent) and not ids.has(id) {
        ids.size == wanted and every ranked in ids { is_more_urgent(state, ranked, id, recent) }
      }
    }
}

// Returns up to `wanted` works, from those that the list has any lines for.
pub fn Census.rank(self, wanted: Int, concern: Concern) -> Ranking {
  require wanted >= 0

  claim is_ranking(result.ids, @state, concern, wanted, @recent)
  claim result.total == total_owed(@state, concern, @recent)

  var ranks = List<Rank>(), total = 0
  spec var uncounted = @state.works.contents()
  for row in @state.works.all() {
    invariant every id: Text { uncounted.get(id) == _rest.rows_left().get(id) }
    invariant total + lines_for(uncounted, @state, concern, @recent)
      == total_owed(@state, concern, @recent)

    invariant every rank in ranks {
      is_listed(@state, rank.id, concern, @recent)
        and rank == rank_of(@state, rank.id, @recent)
        and not _rest.rows_left().has(rank.id)
    }

    invariant are_distinct(ranks)

    invariant every id: Text {
      if is_listed(@state, id, concern, @recent) and not _rest.rows_left().has(id) {
        is_kept_or_beaten(ranks, rank_of(@state, id, @recent), wanted)
      }
    }

    id = row.key()
    assessment = @assess(id, row.value())
    lines = assessment.line_count(concern)
    prove lines == lines_owed(@state, id, row.value(), concern, @recent)
    proof one_work_less(uncounted, id, @state, concern, @recent)
    spec uncounted = uncounted.without(id)
    if lines == 0 { continue }
    total += lines
    ranks.push(Rank {
      independent: assessment.independent,
      intact: assessment.intact,
      minus_needed: -assessment.needed,
      id,
    })

    // Memory stays in proportion to the pages so far, and not to the whole library.
    if ranks.size >= 2 * wanted { keep_first(edit ranks, wanted) }
  }

  proof no_works_left(uncounted, @state, concern, @recent)
  keep_first(edit ranks, wanted)
  Ranking { ids: ranks.map(rank => rank.id), total }
}

fn keep_first(edit ranks: List<Rank>, count: Int) {
  require count >= 0
  claim ranks.size == min((old ranks).size, count)
  claim every rank in ranks { (old ranks).has(rank) }
  claim every i in 0..ranks.size {
    every j in 0..i { ranks[j] <= ranks[i] }
  }

  claim if are_distinct(old ranks) { are_distinct(ranks) }
  claim every rank: Rank {
    if is_kept_or_beaten(old ranks, rank, count) and not ranks.has(rank) {
      ranks.size == count and every kept in ranks { kept < rank }
    }
  }

  claim every rank: Rank {
    if is_kept_or_beaten(old ranks, rank, count) { is_kept_or_beaten(ranks, rank, count) }
  }

  ranks.sort()
  prove every rank: Rank {
    if is_kept_or_beaten(old ranks, rank, count)
        and every at in 0..min(count, ranks.size) { ranks[at] != rank } {
      ranks.size >= count and every at in 0..count { ranks[at] < rank }
    }
  } by {
    cut_keeps_the_best(ranks, rank, count)
  }

  ranks.truncate(count)
}
