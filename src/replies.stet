// What the reports have to say, in terms of the tables. Only claims use this, and it's written
// apart from the code that builds the replies, so that one slip can't change both.
import ./census
import ./copies { Work }
import ./health { agrees, Evidence, Window }
import ./listing { Page }
import ./repairs
import ./state { State }

// ## RISKS

// The line names a work that's short of independent copies, and has its numbers right.
pub spec fn is_risk(line: Str, id: Str, state: State, recent: Window) -> Bool {
  state.works.row(id) is some(work)
    and census.independent_copies(state, work, recent) < work.needed
    and line.bytes == "{id} ".bytes + summary_text(state, work, recent)
}

// The page has each work that falls on it, in its place in the ranking.
pub spec fn is_risks_page(reply: Str, state: State, page: Page, recent: Window) -> Bool {
  any ids: List<Text> {
    any lines: List<Text> {
      census.is_ranking(ids, state, :risks, page.skip + page.size, recent)
        and reply.bytes == listing.page_text(lines, census.total_owed(state, :risks, recent))
        and listing.is_filled(page, lines, ids.size)
        and every at, line in lines { is_risk(line, ids[page.skip + at], state, recent) }
    }
  }
}

spec fn summary_text(state: State, work: Work, recent: Window) -> [u8] {
  independent = census.independent_copies(state, work, recent)
  "independent={independent} needed={work.needed} intact={census.intact_copies(state, work)}".bytes
}

// ## REPAIRS

// One of a work's bad copies.
pub spec data Fault { id: Text, position: Int }

// The bad ones among the work's first `count` copies.
pub spec fn faults_among(copies: [Evidence], count: Int, id: Text, deposited: Str) -> [Fault] {
  bad = range_list(0, count)
    .filter(at => copies.get(at) is some(known) and repairs.is_bad(known, deposited))
  bad.map(position => Fault { id, position })
}

pub spec fn faults_of(state: State, id: Text) -> [Fault] {
  work = state.works.row(id) else return []
  faults_among(census.all_known(state, work), work.copies.size, id, work.checksum)
}

// The page has each bad copy that falls on it, in its work's place in the ranking. Every ranked
// work has a line, so it takes no more works than lines to reach the end of the page.
pub spec fn is_repairs_page(reply: Str, state: State, page: Page, recent: Window) -> Bool {
  any ids: List<Text> {
    any lines: List<Text> {
      census.is_ranking(ids, state, :repairs, page.skip + page.size, recent)
        and reply.bytes == listing.page_text(lines, census.total_owed(state, :repairs, recent))
        and shows_faults(lines, ids.flat_map(id => faults_of(state, id)), page, state, recent)
    }
  }
}

pub spec fn shows_faults(
  lines: [Text],
  faults: [Fault],
  page: Page,
  state: State,
  recent: Window,
) -> Bool {
  listing.is_filled(page, lines, faults.size)
    and every at, line in lines { is_proposal(line, faults[page.skip + at], state, recent) }
}

// The line names a bad copy, and then says what to do about it.
spec fn is_proposal(line: Str, fault: Fault, state: State, recent: Window) -> Bool {
  work = state.works.row(fault.id) else return false
  copies = census.all_known(state, work)
  bad = copies.get(fault.position) else return false
  if not repairs.is_bad(bad, work.checksum) { return false }

  start = "{fault.id} ".bytes + copy_text(bad, work.checksum, recent)
  chosen = repairs.source(copies, work.checksum, recent)
    else return line.bytes == start + " no_source".bytes
  if state.is_name_shared(fault.id, bad.replica) {
    return any other: Text {
      state.is_first_sharer(other, fault.id, bad.replica)
        and line.bytes == start + " shares_name {other}".bytes
    }
  }

  good = copies.get(chosen) else return false
  agrees(good, work.checksum)
    and line.bytes == start + " from ".bytes + copy_text(good, work.checksum, recent)
}

// **Overwriting.** A line that has `from` after its bad copy is about no other work's file.
pub proof fn no_repair_overwrites_another_work(
  line: Str,
  fault: Fault,
  state: State,
  recent: Window,
  rest: [u8],
) {
  require is_proposal(line, fault, state, recent)
  claim if state.works.row(fault.id) is some(work)
      and census.all_known(state, work).get(fault.position) is some(bad)
      and line.bytes
        == "{fault.id} ".bytes + copy_text(bad, work.checksum, recent) + " from ".bytes + rest {
    every id: Text {
      if id != fault.id and state.works.row(id) is some(other) {
        every replica in other.copies {
          replica.location != bad.replica.location or replica.name != bad.replica.name
        }
      }
    }
  }
}

spec fn copy_text(known: Evidence, deposited: Str, recent: Window) -> [u8] {
  "{known.replica.location} {known.replica.name} {known.condition(deposited, recent).name}".bytes
}
