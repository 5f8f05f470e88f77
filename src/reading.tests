import random
import ./sketch { Traffic }

table letter(reading: Reading) -> Str {
  :failing(_) => "F"
  :working(_) => "W"
  :suspect    => "s"
  :unclear    => "?"
}

fn letters(traffic: Str) -> Text { letters_of(sketch.minutes(traffic)) }

fn letters_of(minutes: [Tally]) -> Text {
  read_minutes(minutes, 200).map(reading => letter(reading)).join("")
}

test "a busy connection is read a minute at a time" {
  expect letters("==X=MP_X") == "WWFWW??F"
  expect letters("") == ""
}

test "thin minutes are pooled, and an outage is dated from its first faults" {
  expect letters("-------xxx") == "WWWWWWWFFF"
  expect letters("--_--_-") == "WW?WW?W"
}

test "good minutes don't hide the faults between them" {
  minutes = [Tally { faults: 19 }, Tally { succeeded: 20 }, Tally { faults: 19 }]
  expect letters_of(minutes) == "FWF"
  expect letters("-----xxxx") == "WWWWWFFFs"
}

test "a trickle is never judged" {
  expect letters(".".repeat(40)) == "?".repeat(40)
  expect letters(",".repeat(40)) == "s".repeat(40)
}

test "two attempts a minute are just enough" {
  expect letters_of(List.filled(10, Tally { faults: 2 })) == "F".repeat(10)
  expect letters_of(List.filled(10, Tally { succeeded: 2 })) == "W".repeat(10)
}

test "a thin minute is suspect once half of its attempts are faults" {
  expect letters_of([Tally { succeeded: 3, faults: 3 }, Tally { succeeded: 4, faults: 3 }]) == "s?"
}

test "stuck results are read as faults are, busy or thin" {
  expect letters("==S=MP_S") == "WWFWW??F"
  expect letters("-------sxs") == "WWWWWWWFFF"
  expect letters("====ss") == "WWWWss"
}

test "a minute that disagrees with its pool takes no verdict" {
  expect letters_of([Tally { succeeded: 3, faults: 1 }, Tally { succeeded: 19 }]) == "?W"
  expect letters_of([Tally { succeeded: 15, faults: 1 }, Tally { faults: 19 }]) == "?F"
}

test "successes aren't borrowed from before an outage, or from a later busy minute" {
  expect letters("====X----") == "WWWWF????"
  expect letters("====xx") == "WWWWss"
  expect letters("X....=") == "F????W"
}

test "pools only overlap once a connection has recovered" {
  steady = List.filled(5, Tally { succeeded: 10 })
  expect letters_of(steady) == "WWWWW"
  expect letters_of(sketch.minutes("X") + steady) == "FWWWW?"
  expect letters("X-------") == "FWWWWWWW"
}

test "successes to spare carry neither a later trickle nor the faults before it" {
  plenty = List.filled(5, Tally { succeeded: 19 })
  expect letters_of(plenty + sketch.minutes("....")) == "WWWWWW???"
  expect letters_of(plenty + sketch.minutes(",,.")) == "WWWWWss?"
  expect letters_of(sketch.minutes("X") + plenty[..1] + sketch.minutes("....")) == "FWW???"
}

test "a minute that decides by itself is never drowned out" (traffic: List<Traffic>) {
  readings = read_minutes(traffic.map(minute => minute.counted), 200)
  for at, minute in traffic {
    if minute is :busy_faults | :busy_stuck { expect readings[at] is :failing(_) }
    if minute is :busy | :busy_mistakes { expect readings[at] is :working(_) }
  }
}

test "no pool of successes spans a failing minute" (traffic: List<Traffic>) {
  readings = read_minutes(traffic.map(minute => minute.counted), 200)
  for reading in readings {
    :working(pool) = reading else continue
    expect not readings[pool.from..pool.to].any(other => other is :failing(_))
  }
}

// --last moves the start of the history. A pool has up to ten minutes, so the first nine may
// differ.
test "a healthy connection is read the same, wherever its history begins" (seed: Int) {
  var rng = random.new(seed)
  most = 1 + rng.below(25)
  minutes = List.filled_by(60, _ => Tally {
    succeeded: rng.below(most + 1),
    faults: if rng.chance(0.1) { 1 } else { 0 },
  })

  start = rng.below(20)
  expect letters_of(minutes[start..])[9..] == letters_of(minutes)[start + 9..]
}
