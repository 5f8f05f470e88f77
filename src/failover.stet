// Links a bank's failures through the two gateways. They needn't come in the same minute, since an
// outage's first remedy is to move the traffic from one gateway to the other.

const max_gap = 30

// What one minute says about a bank: whether a failure through each gateway is held against it, and
// whether either route had a working minute.
pub data Sign { fails_a: Bool, fails_b: Bool, works: Bool }

pub fn Sign.has_failure(self) -> Bool { @fails_a or @fails_b }

// One route fails `now`, in the minute `at`, the other did lately, and nothing has worked since.
pub fn blames_bank(signs: [Sign], now: Sign, at: Size) -> Bool {
  require at < signs.size
  claim result == any then in max(at - 30, 0)..at + 1 {
    ((now.fails_a and signs[then].fails_b) or (now.fails_b and signs[then].fails_a))
      and nothing_works(signs, then, at)
  }

  if not now.has_failure() { return false }
  for then in reverse max(at - max_gap, 0)..at + 1 {
    if signs[then].works { return false }
    if (now.fails_a and signs[then].fails_b) or (now.fails_b and signs[then].fails_a) {
      return true
    }
  }

  false
}

// Returns the earliest failure since the last working minute before `blamed`, however long ago.
pub fn first_failure(signs: [Sign], blamed: Size) -> Size {
  require blamed < signs.size and signs[blamed].has_failure() and not signs[blamed].works
  claim result <= blamed and signs[result].has_failure() and nothing_works(signs, result, blamed)
  claim every at in 0..result {
    not (signs[at].has_failure() and nothing_works(signs, at, blamed))
  }

  var first = blamed
  for at in reverse 0..blamed {
    if signs[at].works { break }
    if signs[at].has_failure() { first = at }
  }

  first
}

pub spec fn nothing_works(signs: [Sign], first: Int, last: Int) -> Bool {
  every at in first..last + 1 { not signs[at].works }
}
