// Puts counts into words. A stuck payment may still go through, so it's always shown apart from the
// faults, and isn't called failed.
import ./tally { Tally }

// An incident has a failing minute, so it has attempts to divide by.
pub fn figures_text(counted: Tally) -> Text {
  share = percent(counted.strikes(), counted.evidence())
  waiting = if counted.waiting() > 0 { ", {counted.waiting().with_commas()} waiting" } else { "" }
  "{strikes_text(counted)} ({share}){waiting}"
}

pub fn strikes_text(counted: Tally) -> Text {
  stuck = if counted.stuck > 0 { " and {counted.stuck.with_commas()} stuck" } else { "" }
  "{counted.faults.with_commas()} faults{stuck} in {counted.evidence().with_commas()} attempts"
}

pub fn shares_text(counted: Tally) -> Text {
  [(counted.faults, "failed"), (counted.stuck, "stuck")]
    .filter(((count, _)) => count > 0)
    .map(((count, word)) => "{percent(count, counted.evidence())} {word}")
    .join(", ")
}

pub fn percent(part: Int, whole: Int) -> Text { "{(F64(part) * 100.0 / F64(whole)).to_fixed(1)}%" }
