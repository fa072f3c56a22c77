// What RISKS and REPAIRS have to say, in terms of the tables. Only claims use this, and it's
// written apart from the code that builds the replies, so that one slip can't change both.
part of queries

// ## RISKS

// The line names a work that's short of independent copies, and has its numbers right.
spec fn is_risk(line: Str, id: Str, state: State, recent: Window) -> Bool {
  state.works.row(id) is some(work)
    and census.independent_copies(state, id, work, recent) < work.needed
    and line.bytes == "{id} ".bytes + summary_text(state, id, work, recent)
}

// The page has each work that falls on it, in its place in the ranking.
spec fn is_risks_page(reply: Str, state: State, page: Page, recent: Window) -> Bool {
  any ids: List<Text> {
    any lines: List<Text> {
      census.is_ranking(ids, state, :risks, page.skip + page.size, recent)
        and reply.bytes == listing.page_text(lines, census.total_owed(state, :risks, recent))
        and listing.is_filled(page, lines, ids.size)
        and every at, line in lines { is_risk(line, ids[page.skip + at], state, recent) }
    }
  }
}

spec fn summary_text(state: State, id: Str, work: Work, recent: Window) -> [u8] {
  independent = census.independent_copies(state, id, work, recent)
  "independent={independent} needed={work.needed} intact={census.intact_copies(state, id, work)}".bytes
}

// ## REPAIRS

// One of a work's bad files.
spec data Fault { id: Text, slot: Slot }

spec fn faults_of(state: State, id: Text) -> [Fault] {
  work = state.works.row(id) else return []
  census.bad_slots(state, id, work).map(slot => Fault { id, slot })
}

// The page has each bad file that falls on it, in its work's place in the ranking. Every ranked
// work has a line, so it takes no more works than lines to reach the end of the page.
spec fn is_repairs_page(reply: Str, state: State, page: Page, recent: Window) -> Bool {
  any ids: List<Text> {
    any lines: List<Text> {
      census.is_ranking(ids, state, :repairs, page.skip + page.size, recent)
        and reply.bytes == listing.page_text(lines, census.total_owed(state, :repairs, recent))
        and shows_faults(lines, ids.flat_map(id => faults_of(state, id)), page, state, recent)
    }
  }
}

spec fn shows_faults(
  lines: [Text],
  faults: [Fault],
  page: Page,
  state: State,
  recent: Window,
) -> Bool {
  listing.is_filled(page, lines, faults.size)
    and every at, line in lines { is_proposal(line, faults[page.skip + at], state, recent) }
}

// The line names a bad file, and then says what to do about it.
spec fn is_proposal(line: Str, fault: Fault, state: State, recent: Window) -> Bool {
  work = state.works.row(fault.id) else return false
  file = state.files_of(fault.id, work).get(fault.slot.file) else return false
  bad = work.copies.get(fault.slot.position) else return false
  repairs.is_bad(state.known_of(fault.id, bad, file), file.checksum)
    and is_advice(line, fault.id, work, bad, file, state, recent)
}

spec fn is_advice(
  line: Str,
  id: Str,
  work: Work,
  bad: Replica,
  file: DepositedFile,
  state: State,
  recent: Window,
) -> Bool {
  opaque

  start = "{id} ".bytes + file_text(state, id, bad, file, recent)
  in_each_copy = work.copies.map(replica => state.known_of(id, replica, file))
  chosen = repairs.source(in_each_copy, file.checksum, recent)
    else return line.bytes == start + " no_source".bytes
  if state.is_name_shared(id, bad, file) {
    return any other: Text {
      state.is_first_sharer(other, id, bad, file)
        and line.bytes == start + " shares_name {other}".bytes
    }
  }

  good = work.copies.get(chosen) else return false
  agrees(state.known_of(id, good, file), file.checksum)
    and line.bytes == start + " from ".bytes + file_text(state, id, good, file, recent)
}

// **Overwriting.** A line that has `from` after its bad file is about no other file.
pub proof fn no_repair_overwrites_another_file(
  line: Str,
  fault: Fault,
  state: State,
  recent: Window,
  rest: [u8],
) {
  require fault.id.size <= Size.max_items(),
    is_proposal(line, fault, state, recent),
    state.marks_books()
  claim if state.works.row(fault.id) is some(work)
      and state.files_of(fault.id, work).get(fault.slot.file) is some(file)
      and work.copies.get(fault.slot.position) is some(bad)
      and line.bytes
        == "{fault.id} ".bytes
          + file_text(state, fault.id, bad, file, recent)
          + " from ".bytes
          + rest {
    (every theirs in state.files_of(fault.id, work) {
      theirs.path == file.path or bad.name_of(theirs) != bad.name_of(file)
    })
      and every id: Text {
        if id != fault.id and state.works.row(id) is some(other) {
          every replica in other.copies {
            every theirs in state.files_of(id, other) {
              replica.location != bad.location or replica.name_of(theirs) != bad.name_of(file)
            }
          }
        }
      }
  }
}

spec fn file_text(
  state: State,
  id: Str,
  replica: Replica,
  file: DepositedFile,
  recent: Window,
) -> [u8] {
  condition = state.known_of(id, replica, file).condition(file.checksum, recent)
  "{replica.location} {replica.name_of(file)} {condition.name}".bytes
}
