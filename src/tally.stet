// Sorts a gateway's response codes into the four kinds of outcome, and adds them up.

pub type Outcome = succeeded | mistake | fault | pending

// The codes are those of ISO 8583, which NIBSS Instant Payment uses too.
table known_outcome(code: Str) -> Outcome? {
  "00" => :succeeded
  "09" => :pending  // request in progress
  "07" => :mistake  // invalid account
  "08" => :mistake  // account name mismatch
  "13" => :mistake  // invalid amount
  "14" => :mistake  // invalid card number
  "26" => :mistake  // duplicate record
  "51" => :mistake  // insufficient funds
  "54" => :mistake  // expired card
  "55" => :mistake  // incorrect PIN
  "57" => :mistake  // not permitted to the sender
  "61" => :mistake  // over the transfer limit
  "65" => :mistake  // too many withdrawals
  "75" => :mistake  // too many PIN tries
  "94" => :mistake  // duplicate transaction
  "06" => :fault    // error
  "68" => :fault    // response came too late
  "91" => :fault    // bank not available
  "92" => :fault    // routing error
  "96" => :fault    // system malfunction
  "97" => :fault    // timed out waiting for the bank
  else => none
}

pub fn is_known(code: Str) -> Bool { known_outcome(code) is not none }

// An unknown code is a fault, so that an outage can't hide behind a new code.
pub fn outcome_of(code: Str) -> Outcome { known_outcome(code) else :fault }

// A failed attempt is either a customer's mistake or a fault in the systems that carry it.
pub data Tally {
  succeeded: Size = 0,
  mistakes: Size = 0,
  faults: Size = 0,
  pending: Size = 0,
  stuck: Size = 0,  // those of the pending attempts that are known to be past their limit
} where stuck <= pending

// `counts` has the number of attempts for each response code.
pub fn Tally.of(counts: [(Text, u32)]) -> Tally {
  // Each attempt is counted once, and under its own outcome.
  claim result.attempts() == counts.sum(((_, count)) => count)
  claim result.succeeded == count_of(counts, :succeeded)
  claim result.mistakes == count_of(counts, :mistake)
  claim result.faults == count_of(counts, :fault)
  claim result.pending == count_of(counts, :pending)

  var tally = Tally {}
  for (code, count) in counts {
    match outcome_of(code) {
      :succeeded => tally.succeeded += count
      :mistake => tally.mistakes += count
      :fault => tally.faults += count
      :pending => tally.pending += count
    }
  }

  tally
}

spec fn count_of(counts: [(Text, u32)], outcome: Outcome) -> Int {
  counts.sum(((code, count)) => if outcome_of(code) == outcome { Int(count) } else { 0 })
}

pub spec fn Tally.under(self, outcome: Outcome) -> Int {
  match outcome {
    :succeeded => @succeeded
    :mistake => @mistakes
    :fault => @faults
    :pending => @pending
  }
}

pub fn Tally.failed(self) -> Int { @mistakes + @faults }

pub fn Tally.attempts(self) -> Int { @succeeded + @failed() + @pending }

// The attempts that say something about a connection. A customer's mistake doesn't, since the
// gateway may have refused it without asking the bank.
pub fn Tally.evidence(self) -> Int { @succeeded + @faults + @pending }

// The attempts that are held against a connection.
pub fn Tally.strikes(self) -> Int { @faults + @stuck }

pub fn Tally.waiting(self) -> Size { @pending - @stuck }

// What it would be if all of its waiting results succeeded.
pub fn Tally.at_best(self) -> Tally {
  Tally { ..self, succeeded: @succeeded + @waiting(), pending: @stuck }
}

pub fn total(tallies: [Tally]) -> Tally {
  claim result.succeeded == tallies.sum(tally => tally.succeeded)
  claim result.mistakes == tallies.sum(tally => tally.mistakes)
  claim result.faults == tallies.sum(tally => tally.faults)
  claim result.pending == tallies.sum(tally => tally.pending)
  claim result.stuck == tallies.sum(tally => tally.stuck)

  Tally {
    succeeded: tallies.sum(tally => tally.succeeded),
    mistakes: tallies.sum(tally => tally.mistakes),
    faults: tallies.sum(tally => tally.faults),
    pending: tallies.sum(tally => tally.pending),
    stuck: tallies.sum(tally => tally.stuck),
  }
}

test "codes are sorted into outcomes" {
  counts: List<(Text, u32)> = [("00", 90), ("51", 4), ("07", 1), ("91", 2), ("97", 1), ("09", 7)]
  expect Tally.of(counts) == Tally { succeeded: 90, mistakes: 5, faults: 3, pending: 7 }
}

// The claims take the table on trust, so this spells it out again.
test "every two-digit code has the outcome that it should" {
  known = List.filled_by(100, number => number.zero_pad(2)).filter(code => is_known(code))
  listed = Outcome.all.map(outcome => known.filter(code => outcome_of(code) == outcome).join(" "))
  expect listed == ["00", "07 08 13 14 26 51 54 55 57 61 65 75 94", "06 68 91 92 96 97", "09"]
}

test "an unknown code is a fault" {
  expect not is_known("X1") and not is_known("0")
  expect Tally.of([("X1", 3)]) == Tally { faults: 3 }
}
