// Carries out the requests that write.
import ./access { Role }
import ./catalog
import ./names { FileName }
import ./protocol { may_give, Command }
import ./rejection { Rejection }
import ./scanning
import ./state { State }

// The replies to some requests, and whether the connection has to be closed after them.
pub data Replies { text: Text = "", is_last: Bool = false }

// After a line that isn't a request, the client may be speaking another protocol. After any error,
// a scanner's later lines mustn't be run, since they could complete a sweep that has a hole in it.
pub fn Replies.reject(edit self, reason: Rejection, role: Role) {
  @text.add("ERR {reason.name}\n")
  @is_last = reason is :syntax or role is :scanner(_)
}

// The batch is one change to the store, so nothing undoes the edits of a command that's rejected.
// Each command has to make all of its checks first, which the claim on `run` sees to.
pub fn run_batch(
  edit state: State,
  batch: [Command],
  role: Role,
  now: Moment,
  max_files: Size,
) -> Replies {
  proved require every command in batch { may_give(role, command) }

  // **Scanners.** A scanner can't change a deposit record, or anything at another location.
  claim if role is :scanner(location) {
    state.has_same_catalog(old state) and state.differs_only_in_scans(old state, location)
  }

  claim loses_nothing(state, old state)
  claim if (old state).marks_books() { state.marks_books() }

  // A curator's commands are all tried, and a scanner's only up to the first that's rejected.
  claim before run { role is :curator or run never failed }
  claim if role is :curator { run.calls.size == batch.size }

  var replies = Replies {}
  for command in batch {
    reply = run(edit state, command, now, max_files) catch reason {
      replies.reject(reason, role)
      if replies.is_last { break }
      continue
    }

    replies.text.add(reply)
  }

  replies
}

// No command declares a file missing, sets a sweep back or forgets a report.
spec fn loses_nothing(after: State, before: State) -> Bool {
  after.has_no_new_losses(before) and after.keeps_sweeps(before) and every key: (Text, Text) {
    before.files.row(key) is none or after.files.row(key) is not none
  }
}

// **Reach.** Only FILE writes a report, and a command changes only the rows that it names.
spec fn changes_only_its_rows(command: Command, after: State, before: State) -> Bool {
  match command {
    :deposit(id, _, _) | :place(id, _, _) | :unplace(id, _) =>
      changes_only_work(after, before, id) and identical(after.parts, before.parts)
    :part(id, path, _) =>
      changes_only_work(after, before, id) and after.parts.differs_only_at(before.parts, (id, path))
    :withdraw(id) => changes_only_work(after, before, id)
    :location(name, _) => changes_only_location(after, before, name)
    :ignore(location, _) => identical(after, State { ..before, ignored: after.ignored })
      and after.ignored.differs_only_at(before.ignored, location)
    :begin(location) | :abandon(location, _) => changes_only_location(after, before, location)
    :file(location, report) => after.has_same_catalog(before)
      and after.locations.differs_only_at(before.locations, location)
      and after.files.differs_only_at(before.files, (location, report.name))
  }
}

spec fn changes_only_work(after: State, before: State, id: Str) -> Bool {
  identical(after.locations, before.locations)
    and identical(after.files, before.files)
    and identical(after.ignored, before.ignored)
    and after.works.differs_only_at(before.works, id)
    and (every key: (Text, Text, FileName) {
      key.0 == id or after.absences.row(key) == before.absences.row(key)
    })
    and every key: (Text, FileName) { key.0 == id or after.parts.row(key) == before.parts.row(key) }
}

spec fn changes_only_location(after: State, before: State, location: Str) -> Bool {
  identical(after, State { ..before, locations: after.locations })
    and after.locations.differs_only_at(before.locations, location)
}

// Returns the reply. A report on a file has none, so that a scanner can stream without reading.
fn run(edit state: State, command: Command, now: Moment, max_files: Size) -> Text {
  // **Rejections.** A command that's rejected changes nothing.
  claim if fails { identical(state, old state) }
  claim loses_nothing(state, old state)
  claim if (old state).marks_books() { state.marks_books() }
  claim never fails Rejection.syntax
  claim changes_only_its_rows(command, state, old state)
  claim if command is :begin(location) | :file(location, _) | :abandon(location, _) {
    state.has_same_catalog(old state) and state.differs_only_in_scans(old state, location)
  }

  match command {
    :location(name, points) => catalog.declare_location(edit state, name, points)
    :ignore(location, folders) => catalog.ignore(edit state, location, folders)
    :deposit(id, checksum, needed) => catalog.deposit(edit state, id, checksum, needed)
    :part(id, path, checksum) => catalog.add_part(edit state, id, path, checksum)
    :withdraw(id) => catalog.withdraw(edit state, id)
    :place(id, location, name) => catalog.place(edit state, id, location, name)
    :unplace(id, location) => catalog.unplace(edit state, id, location)
    :begin(location) => return "OK {scanning.begin(edit state, location)}\n"
    :file(location, report) => {
      scanning.record(edit state, location, report, now, max_files)
      return ""
    }
    :abandon(location, sweep) => scanning.abandon(edit state, location, sweep)
  }

  "OK\n"
}
