// A connection's usual share of faults and stuck results, from the day before the period.
import ./tally { Tally }

pub const history_minutes = 24 * 60

const min_hour_results = 20
const min_hours = 3
const assumed_level = 500

// Without a ceiling, a connection that had been down all day would pass for healthy.
const max_level = 2_500

// Strikes in each 10,000 attempts.
pub type Level = Int where 0 <= it <= max_level

pub type Basis = measured | capped | assumed
pub data Usual { level: Level, basis: Basis }

// Takes the median of the hours, so that an outage in the history doesn't raise the level.
// `history` has a tally for each minute.
pub fn Usual.of(history: [Tally]) -> Usual {
  claim result.is_true_to(history)

  levels = hourly_levels(history).sorted()
  if levels.size < min_hours { return Usual { level: assumed_level, basis: :assumed } }

  median = levels[(levels.size - 1) / 2]
  level = Level.of(median) else return Usual { level: max_level, basis: :capped }
  Usual { level, basis: :measured }
}

fn hourly_levels(history: [Tally]) -> List<Int> {
  claim result == levels_in(history.chunks(60).remaining())
  claim every level in result { level >= 0 }

  history.chunks(60).filter_map(hour => level_of(tally.total(hour)))
}

fn level_of(hour: Tally) -> Int? {
  results = hour.succeeded + hour.strikes()
  if results < min_hour_results { return none }
  hour.strikes() * 10_000 / results
}

// The level is the hours' lower median, up to 25%. With fewer than three hours to go on, it's 5%.
pub spec fn Usual.is_true_to(self, history: [Tally]) -> Bool {
  levels = levels_in(history.chunks(60).remaining()).sorted()
  @level == if levels.size < 3 { 500 } else { min(levels[(levels.size - 1) / 2], 2_500) }
}

// The share of strikes in each hour that has at least 20 successes and strikes.
spec fn levels_in(hours: [[Tally]]) -> [Int] {
  claim result.size <= hours.size
  claim every level in result { 0 <= level <= 10_000 }

  hour = hours.last() else return []
  earlier = levels_in(hours[..hours.size - 1])
  strikes = hour.sum(minute => minute.faults) + hour.sum(minute => minute.stuck)
  results = strikes + hour.sum(minute => minute.succeeded)
  if results < 20 { earlier } else { earlier + [strikes * 10_000 / results] }
}
