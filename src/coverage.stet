// Says what it means for a list of incidents to leave out no connection's trouble. These specs are
// only for claims.
import ./board { Board }
import ./feed { Gateway }
import ./incident { Incident }
import ./justification { is_down, is_failing }

// From the minute `first` on, each minute in which a connection is failing is covered, and each in
// which it's down is accounted for.
pub spec fn leaves_nothing_out(incidents: [Incident], state: Board, first: Size) -> Bool {
  every gateway: Gateway {
    every bank in 0..state.banks.size {
      every at in first..state.size { is_shown(incidents, state, gateway, bank, at) }
    }
  }
}

pub spec fn is_shown(
  incidents: [Incident],
  state: Board,
  gateway: Gateway,
  bank: Int,
  at: Int,
) -> Bool {
  route = state.banks[bank].through(gateway)
  is_accounted_for = incidents.any(each => each.accounts_for(state, gateway, bank, at))
  is_covered(incidents, state, gateway, bank, at) and (is_accounted_for or not is_down(route, at))
}

pub spec fn is_on_timeline(
  incidents: [Incident],
  state: Board,
  gateway: Gateway,
  bank: Int,
) -> Bool {
  every at in 0..state.size { is_covered(incidents, state, gateway, bank, at) }
}

// If this minute is failing, then it or another failing minute of its pool is in the reach of an
// incident that covers the connection.
pub spec fn is_covered(
  incidents: [Incident],
  state: Board,
  gateway: Gateway,
  bank: Int,
  at: Int,
) -> Bool {
  route = state.banks[bank].through(gateway)
  some(:failing(pool)) = route.readings.get(at) else return true
  any minute in pool.from..pool.to {
    is_failing(route, minute)
      and incidents.any(each => each.cause.covers(gateway, bank) and each.reach.has(minute))
  }
}

// A connection that's down began by failing, and the incident that explains that is kept.
pub proof fn lingering_is_enough(
  all: [Incident],
  kept: [Incident],
  state: Board,
  gateway: Gateway,
  bank: Int,
  at: Int,
) {
  require 0 <= bank < state.banks.size and 0 <= at < state.size
  require is_on_timeline(all, state, gateway, bank)
  require every each in all {
    if each.accounts_for(state, gateway, bank, at) { kept.has(each) }
  }

  claim is_shown(kept, state, gateway, bank, at)

  route = state.banks[bank].through(gateway)
  if route.spells.first_where(each => each.has(at)) is some(down) {
    prove is_covered(all, state, gateway, bank, down.start)
    prove is_covered(all, state, gateway, bank, at)
    board.near_failures_share_a_spell(route, down, down.start)
    if is_failing(route, at) { board.near_failures_share_a_spell(route, down, at) }
    prove all.any(each => each.accounts_for(state, gateway, bank, at))
  }
}
