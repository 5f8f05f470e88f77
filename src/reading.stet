// Reads one connection minute by minute. A busy minute is judged by itself, and a thin one together
// with the minutes before it.
import ./tally { Tally }
import ./usual { Level }
import ./verdict

pub const max_stretch = 10

// The minutes `from..to`, which were judged together, and their total.
pub data Stretch { from: Size, to: Size, counted: Tally }

pub type Reading =
  | failing(Stretch)
  | working(Stretch)
  | suspect  // too thin to judge, but at least half of its attempts were faults
  | unclear

// Returns a reading for each minute. No minute is in two stretches, so the successes from before an
// outage can't be used to show that it's over.
pub fn read_minutes(minutes: [Tally], usual: Level) -> List<Reading> {
  claim result.size == minutes.size
  claim every at, reading in result { is_backed(reading, at, minutes, usual) }
  claim every at, reading in result { is_faithful(reading, minutes[at], usual) }
  claim every reading in result { spans_no_failure(reading, result) }
  claim misses_no_trouble(result, minutes, usual)

  var readings = List<Reading>(), first_unjudged: Size = 0
  for at, minute in minutes {
    // Pooling only rewrites the minutes that had no verdict of their own.
    invariant every done, reading in readings { is_faithful(reading, minutes[done], usual) }
    invariant every reading in readings { spans_no_failure(reading, readings) }
    invariant every reading in readings {
      if reading is :working(judged) { judged.to <= first_unjudged }
    }

    invariant every waiting in first_unjudged..at { is_faithful(:unclear, minutes[waiting], usual) }

    is_suspect = minute.faults > 0 and minute.faults * 2 >= minute.evidence()
    readings.push(if is_suspect { :suspect } else { :unclear })

    stretch = shortest_decisive(minutes, first_unjudged, at + 1, usual) else continue
    for each_minute in stretch.from..stretch.to {
      // A minute that has its own verdict is alone in its stretch.
      invariant every done in 0..each_minute { is_faithful(readings[done], minutes[done], usual) }

      readings[each_minute] = reading_in(stretch, minutes[each_minute], usual)
    }

    first_unjudged = at + 1
  }

  readings
}

// Returns the shortest stretch that ends at `to` and has a verdict.
fn shortest_decisive(minutes: [Tally], earliest: Size, to: Size, usual: Level) -> Stretch? {
  require to <= minutes.size
  claim if result is some(stretch) {
    stretch.from >= earliest and stretch.to == to and is_true_to(stretch, minutes)
  }

  // A last minute that has a verdict by itself isn't pooled.
  claim if earliest < to and not is_faithful(:unclear, minutes[to - 1], usual) {
    result is some(stretch) and stretch.from == to - 1
  }

  for from in reverse max(earliest, to - max_stretch)..to {
    counted = tally.total(minutes[from..to])
    if verdict.judge(counted, usual) != :unclear { return Stretch { from, to, counted } }
  }

  none
}

// A minute only takes its stretch's verdict if its own attempts agree. That dates an outage from
// its first faults, and leaves a silent minute unclear.
fn reading_in(stretch: Stretch, minute: Tally, usual: Level) -> Reading {
  claim if stretch.counted.succeeded == minute.succeeded
      and stretch.counted.faults == minute.faults
      and stretch.counted.pending == minute.pending {
    is_faithful(result, minute, usual)
  }

  match verdict.judge(stretch.counted, usual) {
    :failing if verdict.looks_bad(minute, usual) => :failing(stretch)
    :working if verdict.looks_fine(minute, usual) => :working(stretch)
    else => :unclear
  }
}

// Failing needs a fault in that very minute, and working a success. Each also needs enough attempts
// in a stretch around it.
pub spec fn is_backed(reading: Reading, at: Int, minutes: [Tally], usual: Int) -> Bool {
  match reading {
    :failing(stretch) => is_true_to(stretch, minutes)
      and stretch.from <= at < stretch.to
      and minutes[at].faults > 0
      and verdict.shows_trouble(stretch.counted, usual)
    :working(stretch) => is_true_to(stretch, minutes)
      and stretch.from <= at < stretch.to
      and minutes[at].succeeded > 0
      and verdict.shows_health(stretch.counted, usual)
    :suspect | :unclear => true
  }
}

spec fn is_true_to(stretch: Stretch, minutes: [Tally]) -> Bool {
  stretch.from < stretch.to <= minutes.size
    and stretch.to - stretch.from <= 10
    and stretch.counted.succeeded
      == minutes[stretch.from..stretch.to].sum(minute => minute.succeeded)
    and stretch.counted.faults == minutes[stretch.from..stretch.to].sum(minute => minute.faults)
    and stretch.counted.pending == minutes[stretch.from..stretch.to].sum(minute => minute.pending)
}

// A minute that shows trouble or health by itself is never drowned out by those around it.
pub spec fn is_faithful(reading: Reading, minute: Tally, usual: Int) -> Bool {
  (not verdict.shows_trouble(minute, usual) or reading is :failing(_))
    and (not verdict.shows_health(minute, usual) or reading is :working(_))
}

// Any run of up to ten minutes that shows trouble has a failing minute, wherever it begins.
pub spec fn misses_no_trouble(readings: [Reading], minutes: [Tally], usual: Int) -> Bool {
  every run: Stretch {
    if run.to <= readings.size
        and is_true_to(run, minutes)
        and verdict.shows_trouble(run.counted, usual) {
      any at in run.from..run.to { readings[at] is :failing(_) }
    }
  }
}

spec fn spans_no_failure(reading: Reading, readings: [Reading]) -> Bool {
  :working(stretch) = reading else return true
  every at in stretch.from..stretch.to { readings.get(at) is not some(:failing(_)) }
}
