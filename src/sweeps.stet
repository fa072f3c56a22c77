// The progress of a location's sweeps. A sweep outlives its connections, and its reports are
// numbered, so that none can be lost or counted twice unnoticed.
import server/store
import ./rejection { Rejection }

pub type Phase =
  | idle  // There hasn't been a sweep yet.
  | open
  | abandoned
  // It has reported all of its files, and the server is working out what it didn't find.
  | settling
  | complete

// The latest sweep at a location. The first is number 1.
pub type Sweep {
  pub readonly number: Size = 0,
  pub readonly phase: Phase = :idle,
  pub readonly reports: Size = 0,
}

pub Sweep is store.Row

pub fn Sweep.new() -> Sweep { Sweep {} }

pub fn Sweep.begin(edit self) {
  claim if succeeds {
    @number == old @number + 1 and @reports == 0 and @phase is :open
  }

  if @phase is :open | :settling { fail Rejection.busy }
  @number += 1
  @phase = :open
  @reports = 0
}

// A repeat is refused like a gap. A scanner that started over might list its files in another
// order, and skipping the repeats would then skip files.
pub fn Sweep.count_report(edit self, number: Int, position: Int) {
  claim succeeds == (old @phase is :open and number == old @number and position == old @reports + 1)
  claim if succeeds { @reports == position } else { @reports == old @reports }
  claim @number == old @number and @phase == old @phase

  @check_open(number)
  if position != @reports + 1 { fail Rejection.order }
  @reports = position
}

pub fn Sweep.abandon(edit self, number: Int) {
  claim if succeeds { @phase is :abandoned }

  @check_open(number)
  @phase = :abandoned
}

// `total` is how many reports the scanner says that it made.
pub fn Sweep.end(edit self, number: Int, total: Int) {
  // **Completion.** A sweep ends exactly when it's the open one, and all its reports have arrived.
  claim succeeds == (old @phase is :open and number == old @number and total == old @reports)
  claim if succeeds { @phase is :settling } else { @phase == old @phase }
  claim @number == old @number and @reports == old @reports

  @check_open(number)
  if total != @reports { fail Rejection.incomplete }
  @phase = :settling
}

pub fn Sweep.finish(edit self) {
  require @phase is :settling

  @phase = :complete
}

pub fn Sweep.has_ended_as(self, number: Int, total: Int) -> Bool {
  @phase is :settling | :complete and number == @number and total == @reports
}

fn Sweep.check_open(self, number: Int) {
  if @phase is not :open or number != @number { fail Rejection.not_open }
}
