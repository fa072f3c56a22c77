// Which files need repair, and which copy to repair them from.
import ./health { agrees, is_recent, Condition, Evidence, Window }

// A file that's only stale or unverified needs a sweep, and not a repair.
pub table needs_repair(condition: Condition) -> Bool {
  :missing or :damaged or :misfiled or :unreadable or :elsewhere => true
  :healthy or :stale or :unverified                              => false
}

// A scanner has reported something other than the deposit record, or a sweep didn't find the file.
pub spec fn is_bad(evidence: Evidence, deposited: Str) -> Bool {
  if evidence.sighting is none {
    evidence.absence is not none
  } else {
    not agrees(evidence, deposited)
  }
}

// **Repairs.** No bad file is overlooked, and none that may be good is listed to be overwritten.
pub proof fn just_bad_files_need_repair(evidence: Evidence, deposited: Str, recent: Window) {
  claim needs_repair(evidence.condition(deposited, recent)) == is_bad(evidence, deposited)
}

// Given one file in each of a work's copies, returns the position of the one that was verified
// last, among the healthy ones if there are any.
pub fn source(copies: [Evidence], deposited: Str, recent: Window) -> Int? {
  // **Sources.** A file that disagrees with its deposit record is never proposed.
  claim if result is some(chosen) {
    0 <= chosen < copies.size and agrees(copies[chosen], deposited)
  }

  // There's a proposal whenever a copy agrees, and it's stale only if all of those are.
  claim if result is none {
    every other in copies { not agrees(other, deposited) }
  }

  claim if result is some(chosen) and not is_recent(copies[chosen], recent) {
    every other in copies { not (agrees(other, deposited) and is_recent(other, recent)) }
  }

  // No copy that's as good was verified later.
  claim if result is some(chosen) {
    every other in copies {
      if agrees(other, deposited)
          and is_recent(other, recent) == is_recent(copies[chosen], recent) {
        not is_later(other, copies[chosen])
      }
    }
  }

  latest_in(:healthy, copies, deposited, recent) else latest_in(:stale, copies, deposited, recent)
}

spec fn is_later(one: Evidence, other: Evidence) -> Bool {
  one.sighting is some(first) and other.sighting is some(second) and first.at > second.at
}

fn latest_in(wanted: Condition, copies: [Evidence], deposited: Str, recent: Window) -> Int? {
  claim if result is some(chosen) {
    0 <= chosen < copies.size and copies[chosen].condition(deposited, recent) == wanted
  }

  claim every other in copies {
    if other.condition(deposited, recent) == wanted and other.sighting is not none {
      result is some(chosen) and not is_later(other, copies[chosen])
    }
  }

  var best: (Int, Moment)? = none
  for position, evidence in copies {
    invariant if best is some((chosen, at)) {
      0 <= chosen < position
        and copies[chosen].sighting?.at == some(at)
        and copies[chosen].condition(deposited, recent) == wanted
    }

    if evidence.condition(deposited, recent) != wanted { continue }
    seen = evidence.sighting else continue
    if best is some((_, latest)) and latest >= seen.at { continue }
    best = (position, seen.at)
  }

  best.map(((position, _)) => position)
}
