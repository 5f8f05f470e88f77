// Each hour has 100 results a minute, of which this many are faults.
fn hours(faults: [Size]) -> List<Tally> {
  faults.flat_map(count => List.filled(60, Tally { succeeded: 100 - count, faults: count }))
}

test "an outage in the history doesn't raise the usual level" {
  expect Usual.of(hours([2, 100, 3, 100, 1])) == Usual { level: 300, basis: :measured }
  expect Usual.of(hours([100, 2, 100, 2])) == Usual { level: 200, basis: :measured }
}

test "being down all day doesn't become usual" {
  expect Usual.of(hours([100, 100, 100])) == Usual { level: 2_500, basis: :capped }
}

test "with too little history, 5% is assumed" {
  quiet_hour = List.filled_by(60, at => Tally { faults: if at < 19 { 1 } else { 0 } })
  expect Usual.of([]) == Usual { level: 500, basis: :assumed }
  expect Usual.of(hours([1, 1]) + quiet_hour) == Usual { level: 500, basis: :assumed }
}

test "mistakes and waiting results are left out of the level" {
  minute = Tally { succeeded: 96, faults: 4, mistakes: 50, pending: 30 }
  expect Usual.of(List.filled(180, minute)).level == 400
}

test "stuck results count toward the level, and toward an hour's 20 results" {
  minute = Tally { succeeded: 92, faults: 3, pending: 35, stuck: 5 }
  expect Usual.of(List.filled(180, minute)).level == 800
  expect Usual.of(List.filled(180, Tally { pending: 1, stuck: 1 })).basis == :capped
}
