// What the latest report says about a file. This is worked out whenever it's asked for, and never
// stored, so it can't fall behind the clock or the catalog.
import ./copies { Absence }
import ./sightings { Sighting }

// The server's clock may be set back this far without making the latest reports stale.
const clock_slack = 1h

// The times that count as recent.
pub data Window { earliest: Moment, latest: Moment }

// A report that's dated in the future was taken by a wrong clock, and can't be trusted to be
// recent.
pub fn recent_window(now: Moment, period: Duration) -> Window {
  claim result.earliest == now - period and result.latest == now + 1h

  Window { earliest: now - period, latest: now + clock_slack }
}

// These are in order, from the worst.
pub type Condition =
  | missing     // A complete sweep didn't find it, and it hasn't been reported since.
  | damaged     // Its checksum isn't the deposit record's.
  | unreadable  // It's there, but the scanner couldn't read it.
  | misfiled    // Another deposited file has its name, and mustn't be overwritten.
  | elsewhere   // The same as missing, but that sweep found its checksum under another name.
  | unverified  // No scanner has reported on it yet.
  | stale       // It matched when it was last reported, but that wasn't recently.
  | healthy     // It matched the deposit record recently.

// Returns a copy's condition, given those of its files.
pub fn worst(conditions: [Condition]) -> Condition {
  require not conditions.is_empty()

  claim conditions.has(result) and every other in conditions { Int(result) <= Int(other) }

  // **Whole copies.** No file's trouble is hidden by the others.
  claim (result is :healthy) == conditions.all(other => other is :healthy)
  claim (result is :healthy | :stale) == conditions.all(other => other is :healthy | :stale)

  conditions.min_by(condition => Int(condition)) else panic("a copy has its main file")
}

// What's known of one file of a copy, including the latest report on its name.
pub data Evidence {
  absence: Absence?,  // if the last complete sweep didn't find its name
  sighting: Sighting?,

  // Whether the report has another deposited file's checksum, which tells misfiled from damaged.
  matches_another_file: Bool,
}

pub spec fn agrees(evidence: Evidence, deposited: Str) -> Bool {
  evidence.sighting is some(seen) and seen.checksum is some(checksum) and checksum == deposited
}

// The file was read, and isn't what was deposited.
pub spec fn differs(evidence: Evidence, deposited: Str) -> Bool {
  evidence.sighting is some(seen) and seen.checksum is some(checksum) and checksum != deposited
}

pub spec fn is_recent(evidence: Evidence, recent: Window) -> Bool {
  evidence.sighting is some(seen) and recent.earliest <= seen.at <= recent.latest
}

pub fn Evidence.condition(self, deposited: Str, recent: Window) -> Condition {
  // **Health.** A file is healthy exactly when its latest report is recent and matches.
  claim (result is :healthy) == (agrees(self, deposited) and is_recent(self, recent))
  claim (result is :stale) == (agrees(self, deposited) and not is_recent(self, recent))

  // **Faults.** Another deposited file is never called damaged, which would have it overwritten.
  claim (result is :damaged) == (differs(self, deposited) and not @matches_another_file)
  claim (result is :misfiled) == (differs(self, deposited) and @matches_another_file)
  claim (result is :unreadable) == (@sighting is some(seen) and seen.checksum is none)
  claim (result is :missing) == (@sighting is none and @absence is some(:missing))
  claim (result is :elsewhere) == (@sighting is none and @absence is some(:elsewhere))
  claim (result is :unverified) == (@sighting is none and @absence is none)

  seen = @sighting else return match @absence {
    some(:missing) => :missing
    some(:elsewhere) => :elsewhere
    none => :unverified
  }

  checksum = seen.checksum else return :unreadable
  if checksum != deposited {
    return if @matches_another_file { :misfiled } else { :damaged }
  }

  if recent.earliest <= seen.at <= recent.latest { :healthy } else { :stale }
}
