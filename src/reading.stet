// Reads one connection minute by minute. A busy minute is judged by itself, and a thin one in a
// pool with the minutes before it.
import ./spell
import ./tally { Tally }
import ./usual { Level }
import ./verdict { Verdict }

pub const max_pool_minutes = 10

// The minutes `from..to`, which were judged together, and their total.
pub data Pool { from: Size, to: Size, counted: Tally }

pub type Reading =
  | failing(Pool)
  | working(Pool)
  | suspect  // too thin to judge, but at least half of its attempts were strikes
  | unclear

// Returns a reading for each minute. Trouble is looked for first, so that no pool of good minutes
// can hide it, and the successes from before an outage can't be used to show that it's over.
//
// Pools of good minutes overlap, so that it doesn't matter where the first one began. They don't
// while the connection is on trial, so that no success counts twice towards a recovery. A trial
// lasts from a failing minute until five of the latest ten minutes since then are working.
//
// That isn't `Connection.is_down`, which is worked out from the finished readings and looks ahead.
// It dates a recovery from the first of the five minutes, and allows none if a failure follows
// within ten. A trial can only look back, and has to last until the fifth, or the other four could
// reuse the first one's successes.
pub fn read_minutes(minutes: [Tally], usual: Level) -> List<Reading> {
  claim result.size == minutes.size
  claim every at, reading in result { is_backed(reading, at, minutes, usual) }
  claim every at, reading in result { is_faithful(reading, minutes[at], usual) }
  claim every reading in result { spans_no_failure(reading, result) }
  claim misses_no_trouble(result, minutes, usual)

  var readings = find_trouble(minutes, usual), earliest: Size = 0, on_trial_since: Size? = none
  spec troubled = readings
  for last in 0..minutes.size {
    invariant readings.size == minutes.size and earliest <= last

    // Pooling the good minutes leaves the failing ones as they were.
    invariant every at, reading in readings {
      if reading is :failing(_) or troubled[at] is :failing(_) { reading == troubled[at] }
    }

    // No later pool changes the verdict of a minute that decided by itself.
    invariant every at in 0..last { is_faithful(readings[at], minutes[at], usual) }
    invariant every at in earliest..last { troubled[at] is not :failing(_) }

    if readings[last] is :failing(_) {
      earliest = last + 1
      on_trial_since = last
    } else if shortest_with(:working, minutes, earliest, last + 1, usual) is some(pool)
        and not was_full_sooner(pool, minutes, usual) {
      for at in pool.from..pool.to {
        if verdict.looks_fine(minutes[at], usual) { readings[at] = :working(pool) }
      }

      if on_trial_since is some(failed) and passes_trial(readings[failed..last + 1]) {
        on_trial_since = none
      }

      if on_trial_since is not none { earliest = last + 1 }
    }
  }

  readings
}

// A pool closes as soon as it shows health, so successes to spare can't carry the minutes after it.
fn was_full_sooner(pool: Pool, minutes: [Tally], usual: Level) -> Bool {
  any to in pool.from + 1..pool.to {
    verdict.judge(tally.total(minutes[pool.from..to]), usual) == :working
  }
}

// The latest of these readings have enough working minutes for a recovery.
fn passes_trial(readings: [Reading]) -> Bool {
  readings.last_items(spell.hold_minutes).count(each => each is :working(_))
    >= spell.min_working_minutes
}

// A minute only takes its pool's verdict if its own attempts agree. That dates an outage from
// its first strikes, and leaves a silent minute unclear.
fn find_trouble(minutes: [Tally], usual: Level) -> List<Reading> {
  claim result.size == minutes.size
  claim every at, reading in result {
    reading is not :working(_) and is_backed(reading, at, minutes, usual)
  }

  claim every at, reading in result {
    if verdict.shows_trouble(minutes[at], usual) { fails_alone(reading) }
  }

  claim every at, reading in result {
    if verdict.shows_health(minutes[at], usual) { reading is not :failing(_) }
  }

  claim misses_no_trouble(result, minutes, usual)

  var readings = minutes.map(minute => unjudged(minute)), earliest: Size = 0
  for last in 0..minutes.size {
    // A pool begins after the latest failing minute, so any that reached further back would have
    // one.
    invariant earliest <= last and (earliest == 0 or readings[earliest - 1] is :failing(_))
    invariant every at in 0..last {
      fails_alone(readings[at]) or not verdict.shows_trouble(minutes[at], usual)
    }

    invariant every at in earliest..last { not verdict.shows_trouble(minutes[at], usual) }
    invariant misses_no_trouble(readings[..last], minutes, usual)

    pool = shortest_with(:failing, minutes, earliest, last + 1, usual) else continue
    spec before = earliest
    proof trouble_has_a_bad_minute(minutes, pool.from, pool.to, usual)
    for at in pool.from..pool.to {
      invariant readings.size == minutes.size and every done, reading in readings {
        reading is not :working(_) and is_backed(reading, done, minutes, usual)
      }

      // A last minute that shows trouble by itself is marked, so it can't be pooled later.
      invariant earliest >= before
        and (at <= last or earliest == at or not verdict.shows_trouble(minutes[last], usual))

      if verdict.looks_bad(minutes[at], usual) {
        readings[at] = :failing(pool)
        earliest = at + 1
      }
    }
  }

  readings
}

fn unjudged(minute: Tally) -> Reading {
  if minute.strikes() > 0 and minute.strikes() * 2 >= minute.evidence() {
    :suspect
  } else {
    :unclear
  }
}

// Returns the shortest pool that ends at `to` and has this verdict.
fn shortest_with(
  wanted: Verdict,
  minutes: [Tally],
  earliest: Size,
  to: Size,
  usual: Level,
) -> Pool? {
  require to <= minutes.size
  claim if result is some(pool) {
    pool.from >= earliest
      and pool.to == to
      and is_true_to(pool, minutes)
      and verdict.judge(pool.counted, usual) == wanted
  }

  claim every other: Pool {
    if other.from >= earliest
        and other.to == to
        and is_true_to(other, minutes)
        and wanted == :failing
        and verdict.shows_trouble(other.counted, usual) {
      result is some(pool) and pool.from >= other.from
    }
  }

  // A last minute that has the verdict by itself isn't pooled.
  claim if earliest < to and verdict.judge(minutes[to - 1], usual) == wanted {
    result is some(pool) and pool.from == to - 1
  }

  for from in reverse max(earliest, to - max_pool_minutes)..to {
    counted = tally.total(minutes[from..to])
    if verdict.judge(counted, usual) == wanted { return Pool { from, to, counted } }
  }

  none
}

// Failing needs a strike in that very minute, and working a success. Each also needs enough
// attempts in a pool around it.
pub spec fn is_backed(reading: Reading, at: Int, minutes: [Tally], usual: Int) -> Bool {
  match reading {
    :failing(pool) => is_true_to(pool, minutes)
      and pool.from <= at < pool.to
      and minutes[at].faults + minutes[at].stuck > 0
      and verdict.shows_trouble(pool.counted, usual)
    :working(pool) => is_true_to(pool, minutes)
      and pool.from <= at < pool.to
      and minutes[at].succeeded > 0
      and verdict.shows_health(pool.counted, usual)
    :suspect | :unclear => true
  }
}

spec fn is_true_to(pool: Pool, minutes: [Tally]) -> Bool {
  pool.from < pool.to <= minutes.size
    and pool.to - pool.from <= 10
    and pool.counted.succeeded == minutes[pool.from..pool.to].sum(minute => minute.succeeded)
    and pool.counted.faults == minutes[pool.from..pool.to].sum(minute => minute.faults)
    and pool.counted.pending == minutes[pool.from..pool.to].sum(minute => minute.pending)
    and pool.counted.stuck == minutes[pool.from..pool.to].sum(minute => minute.stuck)
}

// A minute that shows trouble or health by itself is never drowned out by those around it, and one
// that shows trouble isn't pooled.
pub spec fn is_faithful(reading: Reading, minute: Tally, usual: Int) -> Bool {
  (not verdict.shows_trouble(minute, usual) or fails_alone(reading))
    and (not verdict.shows_health(minute, usual) or reading is :working(_))
}

spec fn fails_alone(reading: Reading) -> Bool {
  reading is :failing(pool) and pool.to == pool.from + 1
}

// Any pool of up to ten minutes that shows trouble has a failing minute, wherever it begins.
pub spec fn misses_no_trouble(readings: [Reading], minutes: [Tally], usual: Int) -> Bool {
  every pool: Pool {
    if pool.to <= readings.size
        and is_true_to(pool, minutes)
        and verdict.shows_trouble(pool.counted, usual) {
      any at in pool.from..pool.to { readings[at] is :failing(_) }
    }
  }
}

spec fn spans_no_failure(reading: Reading, readings: [Reading]) -> Bool {
  :working(pool) = reading else return true
  every at in pool.from..pool.to { readings.get(at) is not some(:failing(_)) }
}

// If no minute has too large a share of strikes, nor does their total.
proof fn trouble_has_a_bad_minute(minutes: [Tally], from: Int, to: Int, usual: Level) {
  require 0 <= from <= to <= minutes.size
  decreases to - from

  spec faults = minutes[from..to].sum(minute => minute.faults)
  spec strikes = faults + minutes[from..to].sum(minute => minute.stuck)
  spec attempts = faults
    + minutes[from..to].sum(minute => minute.succeeded)
    + minutes[from..to].sum(minute => minute.pending)
  claim attempts == 0
    or strikes * 10_000 < (usual + 1_000) * attempts
    or any at in from..to { verdict.looks_bad(minutes[at], usual) }

  if from < to { trouble_has_a_bad_minute(minutes, from, to - 1, usual) }
}
