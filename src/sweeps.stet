// The progress of a location's sweeps. A sweep outlives its connections, and its reports are
// numbered, so that none can be lost or counted twice unnoticed.
import server/store
import ./rejection { Rejection }

pub type Phase = idle | open | abandoned

// The latest sweep at a location. The first is number 1.
pub type Sweep {
  pub readonly number: Size = 0,
  pub readonly phase: Phase = :idle,
  pub readonly reports: Size = 0,
}

pub Sweep is store.Row

pub fn Sweep.new() -> Sweep { Sweep {} }

pub fn Sweep.begin(edit self) {
  claim if succeeds {
    @number == old @number + 1 and @reports == 0 and @phase is :open
  }

  if @phase is :open { fail Rejection.busy }
  @number += 1
  @phase = :open
  @reports = 0
}

// A repeat is refused like a gap. A scanner that started over might list its files in another
// order, and skipping the repeats would then skip files.
pub fn Sweep.count_report(edit self, number: Int, position: Int) {
  claim succeeds == (old @phase is :open and number == old @number and position == old @reports + 1)
  claim if succeeds { @reports == position } else { @reports == old @reports }
  claim @number == old @number and @phase == old @phase

  @check_open(number)
  if position != @reports + 1 { fail Rejection.order }
  @reports = position
}

pub fn Sweep.abandon(edit self, number: Int) {
  claim if succeeds { @phase is :abandoned }

  @check_open(number)
  @phase = :abandoned
}

fn Sweep.check_open(self, number: Int) {
  if @phase is not :open or number != @number { fail Rejection.not_open }
}
