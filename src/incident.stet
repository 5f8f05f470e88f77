// One outage: whose it is, when it was, and which of the connections' failures it explains.
import ./board { Board }
import ./feed { Gateway }
import ./spell { Spell }

// The connections that one outage hits don't all fail, or recover, in the same minute.
pub const max_lag = 5

// A bank is given by its position on the board.
pub type Cause = gateway(Gateway) | bank(Size) | connection(Gateway, Size)

pub fn Cause.covers(self, gateway: Gateway, bank: Int) -> Bool {
  match self {
    :gateway(blamed) => blamed == gateway
    :bank(blamed) => blamed == bank
    :connection(through, to) => through == gateway and to == bank
  }
}

// `spell` is when the cause itself was seen to be down. `reach` adds the few minutes on either side
// in which it still explains a failure. `sightings` has the spell's failing minutes, in order.
pub data Incident { cause: Cause, spell: Spell, reach: Spell, sightings: List<Size> }

pub fn Incident.is_open(self) -> Bool { @spell.recovered is none }

// Silence can keep an incident open for hours. That doesn't explain a new failure on a connection
// that has worked well after the cause was last seen failing.
pub fn Incident.explains(self, state: Board, gateway: Gateway, bank: Size, at: Size) -> Bool {
  if not (@cause.covers(gateway, bank) and @reach.has(at)) { return false }

  seen = @sightings[@sightings.partition_point(minute => minute <= at + max_lag) - 1]
  route = state.banks[bank].through(gateway)
  not any since in seen + max_lag + 1..at { route.is_working(since) }
}

pub fn is_explained(
  incidents: [Incident],
  state: Board,
  gateway: Gateway,
  bank: Size,
  at: Size,
) -> Bool {
  incidents.any(incident => incident.explains(state, gateway, bank, at))
}

// Returns true unless the incident, and the trouble on every connection that it left down, was over
// by this minute.
pub fn Incident.lingers_at(self, state: Board, at: Size) -> Bool {
  claim if any later in at..state.size { @reach.has(later) } { result }
  claim every gateway: Gateway {
    every bank in 0..state.banks.size {
      every later in at..state.size {
        if @accounts_for(state, gateway, bank, later) { result }
      }
    }
  }

  end = @reach.recovered else return true
  end > at or any bank in 0..state.banks.size {
    Gateway.all.any(gateway => @left_down(state, gateway, bank) is some(down) and down.has(at))
  }
}

// Returns the spell of a connection that this incident covered, and that was still down at the end
// of its reach. One that only failed within the reach has no incident of its own to show it.
pub fn Incident.left_down(self, state: Board, gateway: Gateway, bank: Size) -> Spell? {
  require bank < state.banks.size
  claim every down: Spell {
    (result == down)
      == (@cause.covers(gateway, bank)
        and state.banks[bank].through(gateway).spells.has(down)
        and @reach.recovered is some(end)
        and down.start < end
        and down.has(end))
  }

  end = try @reach.recovered
  if not @cause.covers(gateway, bank) { return none }
  state.banks[bank].through(gateway).spells.first_where(down => down.start < end and down.has(end))
}

// This minute of a connection is in the incident's reach, or in a spell that overlaps it.
pub spec fn Incident.accounts_for(
  self,
  state: Board,
  gateway: Gateway,
  bank: Int,
  at: Int,
) -> Bool {
  0 <= bank < state.banks.size
    and @cause.covers(gateway, bank)
    and (@reach.has(at)
      or state.banks[bank].through(gateway).spells
        .any(down => down.has(at) and down.overlaps(@reach)))
}

// Widens a gateway's or a bank's spell over the spells of its connections that began a little
// sooner, or went on failing a little longer. They would otherwise be incidents of their own.
pub fn widened(found: Spell, routes: [Spell]) -> Spell {
  claim is_near(result, found)

  // A connection that was already down well before has some other trouble.
  related = routes.filter(route => route.start >= found.start - max_lag)
  earliest = related.filter(route => route.has(found.start)).min_by(route => route.start)
  start = earliest?.start else found.start

  end = found.recovered else return Spell { ..found, start }
  var latest = end
  for route in related {
    if route.start < end <= route.last_failing and route.recovered is some(later) {
      if latest < later <= end + max_lag { latest = later }
    }
  }

  Spell { ..found, start, recovered: latest }
}

pub spec fn is_near(reach: Spell, spell: Spell) -> Bool {
  spell.start - 5 <= reach.start <= spell.start and match spell.recovered {
    some(end) => reach.recovered is some(later) and end <= later <= end + 5
    none => reach.recovered is none
  }
}
