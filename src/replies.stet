// What the reports have to say, in terms of the tables. Only claims use this, and it's written
// apart from the code that builds the replies, so that one slip can't change both.
import ./census { Concern }
import ./copies { Work }
import ./health { agrees, Evidence, Window }
import ./listing { Page }
import ./repairs
import ./state { State }

// The reply is a page that has the list's total, and each of its lines is true.
pub spec fn is_true_page(reply: Str, state: State, concern: Concern, recent: Window) -> Bool {
  any lines: List<Text> {
    reply.bytes == listing.page_text(lines, census.total_owed(state, concern, recent))
      and every line in lines {
        match concern {
          :risks => is_risk(line, state, recent)
          :repairs => is_proposal(line, state, recent)
        }
      }
  }
}

// ## RISKS

// The line names a work that's short of independent copies, and has its numbers right.
pub spec fn is_risk(line: Str, state: State, recent: Window) -> Bool {
  any id: Text { is_risk_of(line, id, state, recent) }
}

pub spec fn is_risk_of(line: Str, id: Str, state: State, recent: Window) -> Bool {
  state.works.row(id) is some(work)
    and census.independent_copies(state, work, recent) < work.needed
    and line.bytes == "{id} ".bytes + summary_text(state, work, recent)
}

// The page has each work that falls on it, in its place in the ranking.
pub spec fn is_risks_page(reply: Str, state: State, page: Page, recent: Window) -> Bool {
  any ids: List<Text> {
    any lines: List<Text> {
      census.is_ranking(ids, state, :risks, page.skip + page.size, recent)
        and reply.bytes == listing.page_text(lines, census.total_owed(state, :risks, recent))
        and listing.is_filled(page, lines, ids.size)
        and every at, line in lines { is_risk_of(line, ids[page.skip + at], state, recent) }
    }
  }
}

spec fn summary_text(state: State, work: Work, recent: Window) -> [u8] {
  independent = census.independent_copies(state, work, recent)
  "independent={independent} needed={work.needed} intact={census.intact_copies(state, work)}".bytes
}

// ## REPAIRS

pub spec fn is_proposal(line: Str, state: State, recent: Window) -> Bool {
  any id: Text {
    state.works.row(id) is some(work) and any position in 0..work.copies.size {
      proposes(line, id, census.all_known(state, work), position, work.checksum, recent)
    }
  }
}

// The line names a bad copy, and then the source that's chosen from among the same work's copies.
pub spec fn proposes(
  line: Str,
  id: Str,
  copies: [Evidence],
  position: Int,
  deposited: Str,
  recent: Window,
) -> Bool {
  bad = copies.get(position) else return false
  if not repairs.is_bad(bad, deposited) { return false }

  start = "{id} ".bytes + copy_text(bad, deposited, recent)
  chosen =
    repairs.source(copies, deposited, recent) else return line.bytes == start + " no_source".bytes
  good = copies.get(chosen) else return false
  agrees(good, deposited)
    and line.bytes == start + " from ".bytes + copy_text(good, deposited, recent)
}

spec fn copy_text(known: Evidence, deposited: Str, recent: Window) -> [u8] {
  "{known.replica.location} {known.replica.name} {known.condition(deposited, recent).name}".bytes
}
