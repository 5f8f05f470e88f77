// Decides whether one minute's failures are most simply explained by a gateway being down.
import ./board { Board }
import ./feed { Gateway }
import ./spell { Spell }

// How many connections are failing through each gateway, how many speak for it, and how many banks
// are failing through either. `moved_a` counts those that fail through A alone, but are down
// anyway.
pub data Census {
  failing_a: Size,
  failing_b: Size,
  failing_banks: Size,
  working_a: Size,
  working_b: Size,
  moved_a: Size = 0,
  moved_b: Size = 0,
} where failing_banks <= failing_a + failing_b

pub fn census_by_minute(state: Board) -> List<Census> {
  claim are_true_to(result, state)

  working_a = count_witnesses(state, :a)
  working_b = count_witnesses(state, :b)
  List.filled_by(state.size, at => Census {
    failing_a: state.banks.count(bank => bank.a.is_failing(at)),
    failing_b: state.banks.count(bank => bank.b.is_failing(at)),
    failing_banks: state.banks.count(bank => bank.a.is_failing(at) or bank.b.is_failing(at)),
    working_a: working_a[at],
    working_b: working_b[at],
  })
}

// Returns how many of a gateway's connections speak for it in each minute.
fn count_witnesses(state: Board, gateway: Gateway) -> List<Size> {
  claim result.size == state.size
  claim every at, count in result {
    count >= state.banks.count(bank => bank.through(gateway).is_untroubled(at))
  }

  var counts = List.filled(state.size, Size(0))
  for bank in state.banks {
    testimony = bank.through(gateway).testimony()
    counts =
      List.filled_by(state.size, at => if testimony[at] { counts[at] + 1 } else { counts[at] })
  }

  counts
}

// `outages` has the spells in which each bank is down, whatever the gateways are doing.
pub fn allowing_for(outages: [List<Spell>], censuses: [Census], state: Board) -> List<Census> {
  proved require are_true_to(censuses, state)
  claim are_true_to(result, state)

  List.filled_by(state.size, at => Census {
    ..censuses[at],
    moved_a: count_moved(state, outages, :a, at),
    moved_b: count_moved(state, outages, :b, at),
  })
}

fn count_moved(state: Board, outages: [List<Spell>], gateway: Gateway, at: Size) -> Size {
  var moved: Size = 0
  for position, spells in outages {
    bank = state.banks[position]
    fails_alone =
      bank.through(gateway).is_failing(at) and not bank.through(feed.other(gateway)).is_failing(at)
    if fails_alone and spells.any(down => down.has(at)) { moved += 1 }
  }

  moved
}

// Which gateways are down.
pub type Explanation = neither | only_a | only_b | both

pub table blames(explanation: Explanation, gateway: Gateway) -> Bool {
  :both   | _  => true
  :only_a | :a => true
  :only_b | :b => true
  _       | _  => false
}

// Counts what has to be assumed: each gateway that's down, each connection that works in spite of
// that, and a fault for each bank whose failures are left over, now or from before it was moved.
fn Census.assumptions(self, explanation: Explanation) -> Int {
  match explanation {
    :neither => @failing_banks
    :only_a => 1 + @working_a + @moved_a + @failing_b
    :only_b => 1 + @working_b + @moved_b + @failing_a
    :both => 2 + @working_a + @working_b + @moved_a + @moved_b
  }
}

// A tie goes to the explanation that blames fewer gateways.
pub fn Census.simplest(self) -> Explanation {
  claim every other: Explanation { @assumptions(result) <= @assumptions(other) }

  // One bank's trouble is never put down to a gateway, and nor is trouble that spares most banks,
  // or that came to it with their traffic.
  claim if blames(result, :a) { @failing_a - @moved_a >= @working_a + 2 }
  claim if blames(result, :b) { @failing_b - @moved_b >= @working_b + 2 }

  var best = Explanation.neither
  if @assumptions(:only_a) < @assumptions(best) { best = :only_a }
  if @assumptions(:only_b) < @assumptions(best) { best = :only_b }
  if @assumptions(:both) < @assumptions(best) { best = :both }
  best
}

// Each minute's census has just the failing connections, and at least the untroubled ones.
pub spec fn are_true_to(censuses: [Census], state: Board) -> Bool {
  censuses.size == state.size and every at, census in censuses {
    census.failing_a == state.banks.count(bank => bank.a.readings.get(at) is some(:failing(_)))
      and census.failing_b
        == state.banks.count(bank => bank.b.readings.get(at) is some(:failing(_)))
      and census.working_a >= state.banks.count(bank => bank.a.is_untroubled(at))
      and census.working_b >= state.banks.count(bank => bank.b.is_untroubled(at))
  }
}
