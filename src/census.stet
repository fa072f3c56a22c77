// Assesses works, and ranks them by how near they are to being lost.
part proofs/ranking

import ./copies { Replica, Work }
import ./health { agrees, Condition, Evidence, Window }
import ./independence { Holding }
import ./names { PointKey }
import ./repairs
import ./state { State }

// What it takes to assess works at one moment.
pub type Census {
  pub readonly state: read State,
  pub readonly recent: Window,
  points_of_failure: Map<Text, List<PointKey>>,
}
  // The points that are kept here for speed are the table's own.
  claim every name, points in @points_of_failure {
    @state.locations.row(name) is some(site) and site.point_keys() == points
  }

pub fn Census.new(state: State, recent: Window) -> Census {
  claim identical(result.state, state) and result.recent == recent

  sites = state.locations.all().to_list()
  Census {
    state,
    recent,
    points_of_failure: Map.of(sites, ((name, site)) => (name, site.point_keys())),
  }
}

// `evidence` and `conditions` are in the order of the work's copies.
pub data Assessment {
  evidence: List<Evidence>,
  conditions: List<Condition>,
  independent: Size,  // healthy copies, counting those that share a point of failure as one
  intact: Size,       // copies that matched when they were last reported, however long ago
  needed: Size,
}

// What the tables say of a copy: whether it's healthy, and what its location was declared to depend
// on.
spec fn holding(state: State, replica: Replica, deposited: Str, recent: Window) -> Holding {
  Holding {
    points_of_failure: state.locations.row(replica.location)?.point_keys() else [],
    is_healthy: state.files.row((replica.location, replica.name)) is some(seen)
      and seen.checksum is some(found)
      and found == deposited
      and recent.earliest <= seen.at <= recent.latest,
  }
}

pub spec fn all_known(state: State, work: Work) -> [Evidence] {
  work.copies.map(replica => state.known_of(replica, work.checksum))
}

pub spec fn independent_copies(state: State, work: Work, recent: Window) -> Int {
  independence.independent_count(
    work.copies.map(replica => holding(state, replica, work.checksum, recent))
  )
}

pub spec fn intact_copies(state: State, work: Work) -> Int {
  all_known(state, work).count(known => agrees(known, work.checksum))
}

pub fn Census.assess(self, work: Work) -> Assessment {
  // **Assessment.** Each copy is judged by its own report, and by its own location's points.
  claim result.evidence == all_known(@state, work)
  claim result.conditions == result.evidence.map(known => known.condition(work.checksum, @recent))
  claim result.independent == independent_copies(@state, work, @recent)
  claim result.intact == intact_copies(@state, work)
  claim result.needed == work.needed

  evidence = work.copies.map(replica => @state.evidence(replica, work.checksum))
  conditions = evidence.map(known => known.condition(work.checksum, @recent))
  var holdings = List<Holding>()
  for position, replica in work.copies {
    invariant holdings.size == position

    points = @points_of_failure.get(replica.location) else panic("a location is never removed")
    holdings.push(Holding {
      points_of_failure: points,
      is_healthy: conditions[position] is :healthy,
    })
  }

  prove holdings == work.copies.map(replica => holding(@state, replica, work.checksum, @recent))
  Assessment {
    independent: independence.counted_copies(holdings).size,
    intact: conditions.count(condition => condition is :healthy | :stale),
    needed: work.needed,
    evidence,
    conditions,
  }
}

// Which list the works are ranked for.
pub type Concern = risks | repairs

fn Assessment.line_count(self, concern: Concern) -> Int {
  match concern {
    :risks => if @independent < @needed { 1 } else { 0 }
    :repairs => @conditions.count(condition => repairs.needs_repair(condition))
  }
}

// A lower rank is more urgent. The fields are compared in order.
data Rank { independent: Size, intact: Size, minus_needed: Int, id: Text }

Rank is Ordered

// The most urgent works in a list, and how many lines the whole list has.
pub data Ranking { ids: List<Text>, total: Int }

// RISKS has a line for a work that's short of copies, and REPAIRS has one for each bad copy.
pub spec fn lines_owed(state: State, work: Work, concern: Concern, recent: Window) -> Int {
  match concern {
    :risks => Int(independent_copies(state, work, recent) < work.needed)
    :repairs => all_known(state, work).count(known => repairs.is_bad(known, work.checksum))
  }
}

// How many lines the whole list has.
pub spec fn total_owed(state: State, concern: Concern, recent: Window) -> Int {
  lines_for(state.works.contents(), state, concern, recent)
}

spec fn lines_for(
  works: SpecMap<Text, Work>,
  state: State,
  concern: Concern,
  recent: Window,
) -> Int {
  works.entry_list().sum(entry => lines_owed(state, entry.value, concern, recent))
}

pub spec fn is_listed(state: State, id: Str, concern: Concern, recent: Window) -> Bool {
  state.works.row(id) is some(work) and lines_owed(state, work, concern, recent) > 0
}

pub spec fn is_more_urgent(state: State, id: Str, other_id: Str, recent: Window) -> Bool {
  work = state.works.row(id) else return false
  other = state.works.row(other_id) else return false
  (independent_copies(state, work, recent), intact_copies(state, work), other.needed, id)
    < (independent_copies(state, other, recent), intact_copies(state, other), work.needed, other_id)
}

// **Ranking.** These are the `wanted` most urgent works of the list, in order, or all that it has.
pub spec fn is_ranking(
  ids: [Text],
  state: State,
  concern: Concern,
  wanted: Int,
  recent: Window,
) -> Bool {
  ids.size <= wanted
    and (every id in ids { is_listed(state, id, concern, recent) })
    and (every i in 0..ids.size {
      every j in 0..i { is_more_urgent(state, ids[j], ids[i], recent) }
    })
    and every id: Text {
      if is_listed(state, id, concern, recent) and not ids.has(id) {
        ids.size == wanted and every ranked in ids { is_more_urgent(state, ranked, id, recent) }
      }
    }
}

// Returns up to `wanted` works, from those that the list has any lines for.
pub fn Census.rank(self, wanted: Int, concern: Concern) -> Ranking {
  require wanted >= 0

  claim is_ranking(result.ids, @state, concern, wanted, @recent)
  claim result.total == total_owed(@state, concern, @recent)

  var ranks = List<Rank>(), total = 0
  spec var uncounted = @state.works.contents()
  for row in @state.works.all() {
    invariant every id: Text { uncounted.get(id) == _rest.rows_left().get(id) }
    invariant total + lines_for(uncounted, @state, concern, @recent)
      == total_owed(@state, concern, @recent)

    invariant every rank in ranks {
      is_listed(@state, rank.id, concern, @recent)
        and rank == rank_of(@state, rank.id, @recent)
        and not _rest.rows_left().has(rank.id)
    }

    invariant are_distinct(ranks)

    invariant every id: Text {
      if is_listed(@state, id, concern, @recent) and not _rest.rows_left().has(id) {
        is_kept_or_beaten(ranks, rank_of(@state, id, @recent), wanted)
      }
    }

    assessment = @assess(row.value())
    lines = assessment.line_count(concern)
    prove lines == lines_owed(@state, row.value(), concern, @recent)
    proof one_work_less(uncounted, row.key(), @state, concern, @recent)
    spec uncounted = uncounted.without(row.key())
    if lines == 0 { continue }
    total += lines
    ranks.push(Rank {
      independent: assessment.independent,
      intact: assessment.intact,
      minus_needed: -assessment.needed,
      id: row.key(),
    })

    // Memory stays in proportion to the pages so far, and not to the whole library.
    if ranks.size >= 2 * wanted { keep_first(edit ranks, wanted) }
  }

  proof no_works_left(uncounted, @state, concern, @recent)
  keep_first(edit ranks, wanted)
  Ranking { ids: ranks.map(rank => rank.id), total }
}

fn keep_first(edit ranks: List<Rank>, count: Int) {
  require count >= 0
  claim ranks.size == min((old ranks).size, count)
  claim every rank in ranks { (old ranks).has(rank) }
  claim every i in 0..ranks.size {
    every j in 0..i { ranks[j] <= ranks[i] }
  }

  claim if are_distinct(old ranks) { are_distinct(ranks) }
  claim every rank: Rank {
    if is_kept_or_beaten(old ranks, rank, count) and not ranks.has(rank) {
      ranks.size == count and every kept in ranks { kept < rank }
    }
  }

  claim every rank: Rank {
    if is_kept_or_beaten(old ranks, rank, count) { is_kept_or_beaten(ranks, rank, count) }
  }

  ranks.sort()
  prove every rank: Rank {
    if is_kept_or_beaten(old ranks, rank, count)
        and every at in 0..min(count, ranks.size) { ranks[at] != rank } {
      ranks.size >= count and every at in 0..count { ranks[at] < rank }
    }
  } by {
    cut_keeps_the_best(ranks, rank, count)
  }

  ranks.truncate(count)
}
