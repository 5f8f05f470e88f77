// Decides whether one minute's failures are most simply explained by a gateway being down.
import ./board { Board }
import ./feed { Gateway }

// How many connections are failing through each gateway, how many speak for it, and how many banks
// are failing through either.
pub data Census {
  failing_a: Size,
  failing_b: Size,
  failing_banks: Size,
  speaking_for_a: Size,
  speaking_for_b: Size,
} where failing_banks <= failing_a + failing_b

// How many banks fail through each gateway alone, but were moved to it and are down anyway.
pub data Moved { to_a: Size, to_b: Size }

pub const none_moved = Moved { to_a: 0, to_b: 0 }

pub fn census_by_minute(state: Board) -> List<Census> {
  claim are_true_to(result, state)

  speaking_for_a = count_speaking_for(state, :a)
  speaking_for_b = count_speaking_for(state, :b)
  List.filled_by(state.size, at => Census {
    failing_a: state.banks.count(bank => bank.a.is_failing(at)),
    failing_b: state.banks.count(bank => bank.b.is_failing(at)),
    failing_banks: state.banks.count(bank => bank.a.is_failing(at) or bank.b.is_failing(at)),
    speaking_for_a: speaking_for_a[at],
    speaking_for_b: speaking_for_b[at],
  })
}

// Returns how many of a gateway's connections speak for it in each minute.
fn count_speaking_for(state: Board, gateway: Gateway) -> List<Size> {
  claim result.size == state.size
  claim every at, count in result {
    count >= state.banks.count(bank => bank.through(gateway).is_untroubled(at))
  }

  var counts = List.filled(state.size, Size(0))
  for bank in state.banks {
    speaks = bank.through(gateway).speaks_for_gateway_by_minute()
    counts = List.filled_by(state.size, at => if speaks[at] { counts[at] + 1 } else { counts[at] })
  }

  counts
}

// Which gateways are down.
pub type Explanation = neither | only_a | only_b | both

pub table blames(explanation: Explanation, gateway: Gateway) -> Bool {
  :both   | _  => true
  :only_a | :a => true
  :only_b | :b => true
  _       | _  => false
}

// Counts what has to be assumed: each gateway that's down, each connection that speaks for it
// anyway, and a fault for each bank whose failures are left over, now or from before it was moved.
fn Census.assumptions(self, moved: Moved, explanation: Explanation) -> Int {
  match explanation {
    :neither => @failing_banks
    :only_a => 1 + @speaking_for_a + moved.to_a + @failing_b
    :only_b => 1 + @speaking_for_b + moved.to_b + @failing_a
    :both => 2 + @speaking_for_a + @speaking_for_b + moved.to_a + moved.to_b
  }
}

// A tie goes to the explanation that blames fewer gateways.
pub fn Census.simplest(self, moved: Moved) -> Explanation {
  claim every other: Explanation { @assumptions(moved, result) <= @assumptions(moved, other) }

  // One bank's trouble is never put down to a gateway, and nor is trouble that spares most banks,
  // or that came to it with their traffic.
  claim if blames(result, :a) { @failing_a - moved.to_a >= @speaking_for_a + 2 }
  claim if blames(result, :b) { @failing_b - moved.to_b >= @speaking_for_b + 2 }

  var best = Explanation.neither
  if @assumptions(moved, :only_a) < @assumptions(moved, best) { best = :only_a }
  if @assumptions(moved, :only_b) < @assumptions(moved, best) { best = :only_b }
  if @assumptions(moved, :both) < @assumptions(moved, best) { best = :both }
  best
}

// Each minute's census has just the failing connections, and at least the untroubled ones.
pub spec fn are_true_to(censuses: [Census], state: Board) -> Bool {
  censuses.size == state.size and every at, census in censuses {
    census.failing_a == state.banks.count(bank => bank.a.readings.get(at) is some(:failing(_)))
      and census.failing_b
        == state.banks.count(bank => bank.b.readings.get(at) is some(:failing(_)))
      and census.speaking_for_a >= state.banks.count(bank => bank.a.is_untroubled(at))
      and census.speaking_for_b >= state.banks.count(bank => bank.b.is_untroubled(at))
  }
}
