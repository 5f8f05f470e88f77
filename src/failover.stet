// Links a bank's failures through the two gateways. They needn't come in the same minute, since an
// outage's first remedy is to move the traffic from one gateway to the other.
import ./board { Bank, Board, Connection }
import ./feed { Gateway }
import ./incident { Incident }
import ./justification { has_working_minute, is_failing_beside, strikes_beside }

const max_gap = 30

// What one minute says about a bank: whether a failure through each gateway is held against it, and
// whether either route had a working minute.
pub data Sign { fails_a: Bool, fails_b: Bool, works: Bool }

pub fn Sign.has_failure(self) -> Bool { @fails_a or @fails_b }

fn Sign.fails_through(self, gateway: Gateway) -> Bool {
  match gateway {
    :a => @fails_a
    :b => @fails_b
  }
}

// Returns a sign for each minute. `gateways` has the gateways' incidents.
pub fn signs_of(state: Board, bank: Size, gateways: [Incident]) -> List<Sign> {
  require bank < state.banks.size
  claim are_signs_of(result, state, bank)

  List.filled_by(state.size, at => sign_of(state, bank, gateways, at))
}

fn sign_of(state: Board, bank: Size, gateways: [Incident], at: Size) -> Sign {
  require bank < state.banks.size and at < state.size
  claim is_sign_of(result, state.banks[bank], at)

  Sign {
    fails_a: is_held_against_bank(state, :a, bank, gateways, at),
    fails_b: is_held_against_bank(state, :b, bank, gateways, at),
    works: state.banks[bank].has_working_minute(at),
  }
}

// Failures through a gateway that's down say nothing about the bank.
fn is_held_against_bank(
  state: Board,
  gateway: Gateway,
  bank: Size,
  gateways: [Incident],
  at: Size,
) -> Bool {
  require bank < state.banks.size and at < state.size
  claim if result {
    is_failing_beside(
      state.banks[bank].through(gateway),
      state.banks[bank].through(feed.other(gateway)),
      at,
    )
  }

  routes = state.banks[bank]
  route = routes.through(gateway)
  other = routes.through(feed.other(gateway))
  prove if route.readings.get(at) is some(:failing(pool)) {
    range_list(pool.from, pool.to).sum(minute => {
      if incident.is_explained(gateways, state, gateway, bank, minute)
          or is_cleared(routes, other, at, minute) {
        0
      } else {
        route.minutes[minute].strikes()
      }
    }) <= range_list(pool.from, pool.to).sum(minute => strikes_beside(route, other, minute))
  }

  route.fails_apart_from(at, minute => {
    incident.is_explained(gateways, state, gateway, bank, minute)
      or is_cleared(routes, other, at, minute)
  })
}

// For a minute that's pooled with `at`. Unless the other route was failing in it too, its strikes
// say nothing about the bank at `at` if either route worked then, or in between.
fn is_cleared(routes: Bank, other: Connection, at: Size, minute: Size) -> Bool {
  not other.is_failing(minute)
    and any between in min(at, minute)..max(at, minute) + 1 { routes.has_working_minute(between) }
}

// The failure would be held against the bank if its gateway weren't down.
pub fn would_be_held_against_bank(routes: Bank, gateway: Gateway, at: Size) -> Bool {
  require at < routes.a.minutes.size == routes.b.minutes.size
  claim if result {
    is_failing_beside(routes.through(gateway), routes.through(feed.other(gateway)), at)
  }

  route = routes.through(gateway)
  other = routes.through(feed.other(gateway))
  prove if route.readings.get(at) is some(:failing(pool)) {
    range_list(pool.from, pool.to).sum(minute => {
      if is_cleared(routes, other, at, minute) { 0 } else { route.minutes[minute].strikes() }
    }) <= range_list(pool.from, pool.to).sum(minute => strikes_beside(route, other, minute))
  }

  route.fails_apart_from(at, minute => is_cleared(routes, other, at, minute))
}

// One route fails in the minute `at`, the other did lately, and nothing has worked since.
pub fn blames_bank(signs: [Sign], at: Size) -> Bool {
  require at < signs.size
  claim result == any then in max(at - 30, 0)..at + 1 {
    ((signs[at].fails_a and signs[then].fails_b) or (signs[at].fails_b and signs[then].fails_a))
      and nothing_works(signs, then, at)
  }

  (signs[at].fails_a and failed_lately(signs, :b, at))
    or (signs[at].fails_b and failed_lately(signs, :a, at))
}

// This route failed at most 30 minutes before `at`, and nothing has worked since.
pub fn failed_lately(signs: [Sign], gateway: Gateway, at: Size) -> Bool {
  require at < signs.size
  claim result == any then in max(at - 30, 0)..at + 1 {
    (if gateway == :a { signs[then].fails_a } else { signs[then].fails_b })
      and nothing_works(signs, then, at)
  }

  for then in reverse max(at - max_gap, 0)..at + 1 {
    if signs[then].works { return false }
    if signs[then].fails_through(gateway) { return true }
  }

  false
}

// Returns the earliest failure since the last working minute before `blamed`, however long ago.
pub fn first_failure(signs: [Sign], blamed: Size) -> Size {
  require blamed < signs.size and signs[blamed].has_failure() and not signs[blamed].works
  claim result <= blamed and signs[result].has_failure() and nothing_works(signs, result, blamed)
  claim every at in 0..result {
    not (signs[at].has_failure() and nothing_works(signs, at, blamed))
  }

  var first = blamed
  for at in reverse 0..blamed {
    if signs[at].works { break }
    if signs[at].has_failure() { first = at }
  }

  first
}

pub spec fn nothing_works(signs: [Sign], first: Int, last: Int) -> Bool {
  every at in first..last + 1 { not signs[at].works }
}

pub spec fn are_signs_of(signs: [Sign], state: Board, bank: Size) -> Bool {
  bank < state.banks.size
    and signs.size == state.size
    and every at, sign in signs { is_sign_of(sign, state.banks[bank], at) }
}

spec fn is_sign_of(sign: Sign, routes: Bank, at: Int) -> Bool {
  (not sign.fails_a or is_failing_beside(routes.a, routes.b, at))
    and (not sign.fails_b or is_failing_beside(routes.b, routes.a, at))
    and sign.works == has_working_minute(routes, at)
}
