// Assesses works, and ranks them by how near they are to being lost.
import ./copies { Replica, Work }
import ./health { agrees, Condition, Evidence, Window }
import ./independence { Holding }
import ./names { Label }
import ./repairs
import ./state { State }

// What it takes to assess works at one moment.
pub type Census {
  pub readonly state: read State,
  pub readonly recent: Window,
  points_of_failure: Map<Text, List<Label>>,
}
  claim every name, points in @points_of_failure {
    @state.locations.row(name) is some(site) and site.points_of_failure == points
  }

pub fn Census.new(state: State, recent: Window) -> Census {
  claim identical(result.state, state) and result.recent == recent

  sites = state.locations.all().to_list()
  Census {
    state,
    recent,
    points_of_failure: Map.of(sites, ((name, site)) => (name, site.points_of_failure)),
  }
}

// `evidence` and `conditions` are in the order of the work's copies.
pub data Assessment {
  evidence: List<Evidence>,
  conditions: List<Condition>,
  independent: Size,  // healthy copies, counting those that share a point of failure as one
  intact: Size,       // copies that matched when they were last reported, however long ago
  needed: Size,
}

// What the tables say of a copy: whether it's healthy, and what its location was declared to depend
// on.
spec fn holding(state: State, replica: Replica, deposited: Str, recent: Window) -> Holding {
  Holding {
    points_of_failure: state.locations.row(replica.location)?.points_of_failure else [],
    is_healthy: state.files.row((replica.location, replica.name)) is some(seen)
      and seen.checksum is some(found)
      and found == deposited
      and recent.earliest <= seen.at <= recent.latest,
  }
}

pub spec fn all_known(state: State, work: Work) -> [Evidence] {
  work.copies.map(replica => state.known_of(replica, work.checksum))
}

pub spec fn independent_copies(state: State, work: Work, recent: Window) -> Int {
  independence.independent_count(
    work.copies.map(replica => holding(state, replica, work.checksum, recent))
  )
}

pub spec fn intact_copies(state: State, work: Work) -> Int {
  all_known(state, work).count(known => agrees(known, work.checksum))
}

pub fn Census.assess(self, work: Work) -> Assessment {
  claim result.evidence == all_known(@state, work)
  claim result.conditions == result.evidence.map(known => known.condition(work.checksum, @recent))
  claim result.independent == independent_copies(@state, work, @recent)
  claim result.intact == intact_copies(@state, work)
  claim result.needed == work.needed

  evidence = work.copies.map(replica => @state.evidence(replica, work.checksum))
  conditions = evidence.map(known => known.condition(work.checksum, @recent))
  var holdings = List<Holding>()
  for position, replica in work.copies {
    invariant holdings.size == position
    invariant every at in 0..position {
      holdings[at] == holding(@state, work.copies[at], work.checksum, @recent)
    }

    points = @points_of_failure.get(replica.location) else panic("a location is never removed")
    holdings.push(Holding {
      points_of_failure: points,
      is_healthy: conditions[position] is :healthy,
    })
  }

  prove holdings == work.copies.map(replica => holding(@state, replica, work.checksum, @recent))
  Assessment {
    independent: independence.counted_copies(holdings).size,
    intact: conditions.count(condition => condition is :healthy | :stale),
    needed: work.needed,
    evidence,
    conditions,
  }
}

pub fn Assessment.is_at_risk(self) -> Bool { @independent < @needed }

pub fn Assessment.repair_count(self) -> Int {
  @conditions.count(condition => repairs.needs_repair(condition))
}

// A lower rank is more urgent. The fields are compared in order.
data Rank { independent: Size, intact: Size, minus_needed: Int, id: Text }

Rank is Ordered

// The most urgent works in a list, and how many lines the whole list has.
pub data Ranking { ids: List<Text>, total: Int }

// Returns up to `wanted` works, from those to which `count_lines` gives any lines.
pub fn Census.rank(self, wanted: Int, count_lines: fn(Assessment) -> Int) -> Ranking {
  var ranks = List<Rank>(), total = 0
  for row in @state.works.all() {
    assessment = @assess(row.value())
    lines = count_lines(assessment)
    if lines == 0 { continue }
    total += lines
    ranks.push(Rank {
      independent: assessment.independent,
      intact: assessment.intact,
      minus_needed: -assessment.needed,
      id: row.key(),
    })

    // Memory stays in proportion to the pages so far, and not to the whole library.
    if ranks.size >= 2 * wanted { keep_first(edit ranks, wanted) }
  }

  keep_first(edit ranks, wanted)
  Ranking { ids: ranks.map(rank => rank.id), total }
}

fn keep_first(edit ranks: List<Rank>, count: Int) {
  ranks.sort()
  ranks.truncate(count)
}
