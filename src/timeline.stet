// Turns the board into incidents. Gateways are judged first, then banks on the failures that no
// gateway explains, and then single connections on what's left.
import ./bank_incidents
import ./board { Board }
import ./connection_incidents
import ./coverage { is_on_timeline, is_shown, leaves_nothing_out, lingering_is_enough }
import ./feed { Gateway }
import ./gateway_incidents
import ./incident { Incident }
import ./justification { is_justified }

// Returns the incidents that still mattered in the minute `first`, or began later.
pub fn incidents_from(state: Board, first: Size) -> List<Incident> {
  claim every incident in result { is_justified(incident, state) }
  claim leaves_nothing_out(result, state, first)

  all = find_incidents(state)
  kept = all.filter(incident => incident.lingers_at(state, first))
  prove every gateway: Gateway {
    every bank in 0..state.banks.size {
      every at in first..state.size { is_shown(kept, state, gateway, bank, at) }
    }
  } by {
    lingering_is_enough(all, kept, state, gateway, bank, at)
  }

  kept
}

// Returns the incidents in the order that they began.
fn find_incidents(state: Board) -> List<Incident> {
  claim every incident in result { is_justified(incident, state) }
  claim every bank in 0..state.banks.size {
    is_on_timeline(result, state, :a, bank) and is_on_timeline(result, state, :b, bank)
  }

  gateways = gateway_incidents.find(state)

  var wide = copy gateways
  for bank in 0..state.banks.size { wide += bank_incidents.find(state, bank, gateways) }

  var incidents = copy wide
  for bank in 0..state.banks.size {
    invariant every incident in incidents { is_justified(incident, state) }
    invariant every done in 0..bank {
      is_on_timeline(incidents, state, :a, done) and is_on_timeline(incidents, state, :b, done)
    }

    incidents += connection_incidents.find(state, :a, bank, wide)
    incidents += connection_incidents.find(state, :b, bank, wide)
  }

  incidents.sort_by(incident => incident.spell.start)
  incidents
}
