// Decides whether one minute's failures are most simply explained by a gateway being down.
import ./board { Board }
import ./feed { Gateway }

// How many connections are failing and working through each gateway, and how many banks are failing
// through either.
pub data Census {
  failing_a: Size,
  failing_b: Size,
  failing_banks: Size,
  working_a: Size,
  working_b: Size,
} where failing_banks <= failing_a + failing_b

pub fn Census.of(state: Board, at: Size) -> Census {
  Census {
    failing_a: state.banks.count(bank => bank.a.is_failing(at)),
    failing_b: state.banks.count(bank => bank.b.is_failing(at)),
    failing_banks: state.banks.count(bank => bank.a.is_failing(at) or bank.b.is_failing(at)),

    // The newest minutes are often mostly pending. If only this minute's readings counted, nothing
    // would speak for the gateway then, and two bad connections would be enough to blame it.
    working_a: state.banks.count(bank => bank.a.last_worked(at) is not none),
    working_b: state.banks.count(bank => bank.b.last_worked(at) is not none),
  }
}

// Which gateways are down.
pub type Explanation = neither | only_a | only_b | both

pub table blames(explanation: Explanation, gateway: Gateway) -> Bool {
  :both   | _  => true
  :only_a | :a => true
  :only_b | :b => true
  _       | _  => false
}

// Counts what has to be assumed: each gateway that's down, each connection that works in spite of
// that, and a fault for each bank whose failures are left over.
fn Census.assumptions(self, explanation: Explanation) -> Int {
  match explanation {
    :neither => @failing_banks
    :only_a => 1 + @working_a + @failing_b
    :only_b => 1 + @working_b + @failing_a
    :both => 2 + @working_a + @working_b
  }
}

// A tie goes to the explanation that blames fewer gateways.
pub fn Census.simplest(self) -> Explanation {
  claim every other: Explanation { @assumptions(result) <= @assumptions(other) }

  // One bank's trouble is never put down to a gateway, and nor is trouble that spares most banks.
  claim if blames(result, :a) { @failing_a >= @working_a + 2 }
  claim if blames(result, :b) { @failing_b >= @working_b + 2 }

  var best = Explanation.neither
  if @assumptions(:only_a) < @assumptions(best) { best = :only_a }
  if @assumptions(:only_b) < @assumptions(best) { best = :only_b }
  if @assumptions(:both) < @assumptions(best) { best = :both }
  best
}
