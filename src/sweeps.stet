// The progress of a location's sweeps. A sweep outlives its connections, and its reports are
// numbered, so that none can be lost or counted twice unnoticed.
import server/store
import ./rejection { Rejection }

pub type Phase =
  | idle  // There hasn't been a sweep yet.
  | open
  | abandoned
  // It has reported all of its files, and the server is working out what it didn't find.
  | settling
  | complete

// The latest sweep at a location. The first is number 1.
pub type Sweep {
  pub readonly number: Size = 0,
  pub readonly phase: Phase = :idle,
  pub readonly reports: Size = 0,
}
  // **Phases.** No method, even one that's added later, can take a sweep out of its order.
  claim every method { may_follow(old self, self) }

spec fn may_follow(before: Sweep, after: Sweep) -> Bool {
  if after == before { return true }
  if before.is_over() {
    return after.number == before.number + 1 and after.phase is :open and after.reports == 0
  }

  after.number == before.number and match (before.phase, after.phase) {
    (:open, :open) => after.reports == before.reports + 1
    (:open, :abandoned | :settling) | (:settling, :complete) => after.reports == before.reports
    else => false
  }
}

pub spec fn Sweep.is_over(self) -> Bool { @phase is :idle | :abandoned | :complete }

pub Sweep is store.Row

pub fn Sweep.new() -> Sweep { Sweep {} }

pub fn Sweep.begin(edit self) {
  // A sweep begins exactly when the last one is over, so two never overlap.
  claim succeeds == (old self).is_over()
  claim if succeeds {
    @number == old @number + 1 and @reports == 0 and @phase is :open
  }

  claim if fails { self == old self }

  if @phase is :open | :settling { fail Rejection.busy }
  @number += 1
  @phase = :open
  @reports = 0
}

// A repeat is refused like a gap. A scanner that started over might list its files in another
// order, and skipping the repeats would then skip files.
pub fn Sweep.count_report(edit self, number: Int, position: Int) {
  claim succeeds == (old @phase is :open and number == old @number and position == old @reports + 1)
  claim if succeeds { @reports == position } else { @reports == old @reports }
  claim @number == old @number and @phase == old @phase

  @check_open(number)
  if position != @reports + 1 { fail Rejection.order }
  @reports = position
}

pub fn Sweep.abandon(edit self, number: Int) {
  // Only the open sweep can be given up. One that has ended has to be settled.
  claim succeeds == (old @phase is :open and number == old @number)
  claim if succeeds { @phase is :abandoned } else { self == old self }

  @check_open(number)
  @phase = :abandoned
}

// `total` is how many reports the scanner says that it made.
pub fn Sweep.end(edit self, number: Int, total: Int) {
  // **Completion.** A sweep ends exactly when it's the open one, and all its reports have arrived.
  claim succeeds == (old @phase is :open and number == old @number and total == old @reports)
  claim if succeeds { @phase is :settling } else { @phase == old @phase }
  claim @number == old @number and @reports == old @reports

  @check_open(number)
  if total != @reports { fail Rejection.incomplete }
  @phase = :settling
}

pub fn Sweep.finish(edit self) {
  require @phase is :settling
  claim @phase is :complete

  @phase = :complete
}

pub fn Sweep.has_ended_as(self, number: Int, total: Int) -> Bool {
  // END is confirmed again only for the sweep that it ended, and never for an abandoned one.
  claim result
    == (@phase is not :idle | :open | :abandoned and (number, total) == (@number, @reports))

  @phase is :settling | :complete and number == @number and total == @reports
}

fn Sweep.check_open(self, number: Int) {
  if @phase is not :open or number != @number { fail Rejection.not_open }
}
