// Which copies need repair, and which copy to repair them from.
import ./health { agrees, is_recent, Condition, Evidence, Window }

// A copy that's only stale or unverified needs a sweep, and not a repair.
pub table needs_repair(condition: Condition) -> Bool {
  :missing or :damaged or :misfiled or :unreadable => true
  :healthy or :stale or :unverified                => false
}

// Returns the position of the copy that was verified last, among the healthy ones if there are any.
pub fn source(copies: [Evidence], deposited: Str, recent: Window) -> Int? {
  // **Sources.** A copy that disagrees with the deposit record is never proposed.
  claim if result is some(chosen) {
    0 <= chosen < copies.size and agrees(copies[chosen], deposited)
  }

  // There's a proposal whenever a copy agrees, and it's stale only if all of those are.
  claim if result is none {
    every other in copies { not agrees(other, deposited) }
  }

  claim if result is some(chosen) and not is_recent(copies[chosen], recent) {
    every other in copies { not (agrees(other, deposited) and is_recent(other, recent)) }
  }

  latest_in(:healthy, copies, deposited, recent) else latest_in(:stale, copies, deposited, recent)
}

fn latest_in(wanted: Condition, copies: [Evidence], deposited: Str, recent: Window) -> Int? {
  var best: (Int, Moment)? = none
  for position, evidence in copies {
    if evidence.condition(deposited, recent) != wanted { continue }
    seen = evidence.sighting else continue
    if best is some((_, latest)) and latest >= seen.at { continue }
    best = (position, seen.at)
  }

  best.map(((position, _)) => position)
}
