// Decides whether some attempts show that a connection is failing, that it's working, or neither.
// A strike is a fault or a stuck result, and no verdict depends on which.
import ./tally { Tally }
import ./usual { Level }

pub const min_attempts = 20

// How far above the usual level the strikes are, in each 10,000 attempts. Nothing is decided in the
// gap between the two, which keeps a borderline connection from flapping.
const failing_margin = 1_000
const working_margin = 500

pub type Verdict = failing | working | unclear

pub fn judge(counted: Tally, usual: Level) -> Verdict {
  claim (result == :failing) == shows_trouble(counted, usual)
  claim (result == :working) == shows_health(counted, usual)

  // Nobody is blamed for a handful of strikes, and nobody is cleared without real successes.
  claim if result == :failing { counted.faults + counted.stuck >= 9 }
  claim if result == :working {
    counted.succeeded >= 14 and counted.succeeded > 2 * (counted.faults + counted.pending)
  }

  if counted.evidence() < min_attempts { return :unclear }
  if looks_bad(counted, usual) and is_beyond_chance(counted, usual) { return :failing }
  if looks_fine(counted, usual) { :working } else { :unclear }
}

// There are too many strikes even if every waiting attempt succeeds.
pub fn looks_bad(counted: Tally, usual: Level) -> Bool {
  counted.strikes() > 0 and above(counted.strikes(), counted, usual + failing_margin) >= 0
}

// There are few enough strikes even if every waiting attempt turns into one.
pub fn looks_fine(counted: Tally, usual: Level) -> Bool {
  counted.succeeded > 0
    and above(counted.strikes() + counted.waiting(), counted, usual + working_margin) <= 0
}

// The extra strikes are at least twice the square root of the attempts, which is four standard
// deviations or more at any usual level.
fn is_beyond_chance(counted: Tally, usual: Level) -> Bool {
  extra = above(counted.strikes(), counted, usual)
  extra * extra >= i128(counted.evidence()) * 400_000_000
}

// Returns how many more strikes there are than `level` predicts, in ten-thousandths of one.
fn above(strikes: Int, counted: Tally, level: Int) -> i128 {
  i128(strikes) * 10_000 - i128(level) * counted.evidence()
}

pub spec fn shows_trouble(counted: Tally, usual: Int) -> Bool {
  attempts = counted.succeeded + counted.faults + counted.pending
  extra = (counted.faults + counted.stuck) * 10_000 - usual * attempts
  attempts >= 20 and extra >= attempts * 1_000 and extra * extra >= 4 * attempts * 10_000 * 10_000
}

pub spec fn shows_health(counted: Tally, usual: Int) -> Bool {
  attempts = counted.succeeded + counted.faults + counted.pending
  attempts >= 20 and (counted.faults + counted.pending) * 10_000 <= (usual + 500) * attempts
}

pub proof fn mistakes_change_nothing(counted: Tally, mistakes: Size, usual: Level) {
  claim judge(Tally { ..counted, mistakes }, usual) == judge(counted, usual)
}

// Revising any number of stuck results to faults leaves the verdict as it was.
pub proof fn stuck_results_are_as_bad_as_faults(before: Tally, after: Tally, usual: Level) {
  require after.succeeded == before.succeeded
  require after.faults - before.faults == before.stuck - after.stuck
  require after.faults - before.faults == before.pending - after.pending

  claim judge(after, usual) == judge(before, usual)
}

// A verdict stands whichever of the waiting attempts go on to succeed, to be faults or to be stuck.
pub proof fn waiting_results_overturn_nothing(before: Tally, after: Tally, usual: Level) {
  require after.evidence() == before.evidence()
  require after.succeeded >= before.succeeded, after.strikes() >= before.strikes()

  claim judge(before, usual) == :unclear or judge(after, usual) == judge(before, usual)

  attempts = before.succeeded + before.faults + before.pending
  extra_before = before.strikes() * 10_000 - usual * attempts
  if extra_before >= 0 {
    squares_grow(extra_before, after.strikes() * 10_000 - usual * attempts)
  }

  prove if shows_trouble(before, usual) { shows_trouble(after, usual) }
}

proof fn squares_grow(low: Int, high: Int) {
  require 0 <= low <= high
  claim low * low <= high * high
}
