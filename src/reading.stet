// Reads one connection minute by minute. A busy minute is judged by itself, and a thin one together
// with the minutes before it.
import ./tally { Tally }
import ./usual { Level }
import ./verdict

pub const max_stretch = 10

// The minutes `from..to`, which were judged together, and their total.
pub data Stretch { from: Size, to: Size, counted: Tally }

pub type Reading =
  | failing(Stretch)
  | working(Stretch)
  | suspect  // too thin to judge, but at least half of its attempts were faults
  | unclear

// Returns a reading for each minute. No minute is in two stretches, so the successes from before an
// outage can't be used to show that it's over.
pub fn read_minutes(minutes: [Tally], usual: Level) -> List<Reading> {
  claim result.size == minutes.size
  claim every at, reading in result { is_backed(reading, at, minutes, usual) }

  var readings = List<Reading>(), first_unjudged: Size = 0
  for at, minute in minutes {
    is_suspect = minute.faults > 0 and minute.faults * 2 >= minute.evidence()
    readings.push(if is_suspect { :suspect } else { :unclear })

    stretch = shortest_decisive(minutes, first_unjudged, at + 1, usual) else continue
    for each_minute in stretch.from..stretch.to {
      readings[each_minute] = reading_in(stretch, minutes[each_minute], usual)
    }

    first_unjudged = at + 1
  }

  readings
}

// Returns the shortest stretch that ends at `to` and has a verdict.
fn shortest_decisive(minutes: [Tally], earliest: Size, to: Size, usual: Level) -> Stretch? {
  require to <= minutes.size
  claim if result is some(stretch) {
    stretch.from >= earliest and stretch.to == to and is_true_to(stretch, minutes)
  }

  for from in reverse max(earliest, to - max_stretch)..to {
    counted = tally.total(minutes[from..to])
    if verdict.judge(counted, usual) != :unclear { return Stretch { from, to, counted } }
  }

  none
}

// A minute only takes its stretch's verdict if its own attempts agree. That dates an outage from
// its first faults, and leaves a silent minute unclear.
fn reading_in(stretch: Stretch, minute: Tally, usual: Level) -> Reading {
  match verdict.judge(stretch.counted, usual) {
    :failing if verdict.looks_bad(minute, usual) => :failing(stretch)
    :working if verdict.looks_fine(minute, usual) => :working(stretch)
    else => :unclear
  }
}

// Failing needs a fault in that very minute, and working a success. Each also needs enough attempts
// in a stretch around it.
pub spec fn is_backed(reading: Reading, at: Int, minutes: [Tally], usual: Int) -> Bool {
  match reading {
    :failing(stretch) => is_true_to(stretch, minutes)
      and stretch.from <= at < stretch.to
      and minutes[at].faults > 0
      and verdict.shows_trouble(stretch.counted, usual)
    :working(stretch) => is_true_to(stretch, minutes)
      and stretch.from <= at < stretch.to
      and minutes[at].succeeded > 0
      and verdict.shows_health(stretch.counted, usual)
    :suspect | :unclear => true
  }
}

spec fn is_true_to(stretch: Stretch, minutes: [Tally]) -> Bool {
  stretch.from < stretch.to <= minutes.size
    and stretch.to - stretch.from <= 10
    and stretch.counted.succeeded
      == minutes[stretch.from..stretch.to].sum(minute => minute.succeeded)
    and stretch.counted.faults == minutes[stretch.from..stretch.to].sum(minute => minute.faults)
    and stretch.counted.pending == minutes[stretch.from..stretch.to].sum(minute => minute.pending)
}
