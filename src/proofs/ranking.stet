// The terms in which the ranking's loop is described.
part of census

spec fn rank_of(state: State, id: Text, recent: Window) -> Rank {
  work = state.works.row(id) else return Rank { independent: 0, intact: 0, minus_needed: 0, id }
  Rank {
    independent: independent_copies(state, id, work, recent),
    intact: intact_copies(state, id, work),
    minus_needed: -work.needed,
    id,
  }
}

// A rank may be dropped only once `count` others come before it.
spec fn is_kept_or_beaten(ranks: [Rank], rank: Rank, count: Int) -> Bool {
  ranks.has(rank) or ranks.count(other => other < rank) >= count
}

spec fn are_distinct(ranks: [Rank]) -> Bool {
  every i in 0..ranks.size {
    every j in 0..i { ranks[i].id != ranks[j].id }
  }
}

// In a sorted list, the ranks that come before `rank` are at the front.
proof fn cut_keeps_the_best(sorted: [Rank], rank: Rank, count: Int) {
  require count >= 0, is_kept_or_beaten(sorted, rank, count)
  require every i in 0..sorted.size {
    every j in 0..i { sorted[j] <= sorted[i] }
  }

  require every at in 0..min(count, sorted.size) { sorted[at] != rank }
  claim sorted.size >= count and every at in 0..count { sorted[at] < rank }
}

proof fn one_work_less(
  works: SpecMap<Text, Work>,
  id: Text,
  state: State,
  concern: Concern,
  recent: Window,
) {
  claim if works.get(id) is some(work) {
    lines_for(works, state, concern, recent)
      == lines_for(works.without(id), state, concern, recent)
        + lines_owed(state, id, work, concern, recent)
  }
}

proof fn no_works_left(works: SpecMap<Text, Work>, state: State, concern: Concern, recent: Window) {
  require every id: Text { works.get(id) is none }
  claim lines_for(works, state, concern, recent) == 0
}
