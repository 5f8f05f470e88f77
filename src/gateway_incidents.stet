// Finds the incidents in which a whole gateway was down.
import ./blame { Census }
import ./board { Board }
import ./feed { Gateway }
import ./incident { Incident }
import ./justification { is_justified, is_seen_failing, is_seen_working, recoveries_are_seen }
import ./spell
import ./standby
import ./verdict { Verdict }

// A standby gateway looks down if it's only sent the banks that were failing already. So a first
// look finds the gateways that might be down, and a second allows for those banks.
pub fn find(state: Board) -> List<Incident> {
  claim every incident in result { is_justified(incident, state) }

  first = blame.census_by_minute(state)
  suspects = incidents_of(state, first, :a) + incidents_of(state, first, :b)
  if suspects.is_empty() { return [] }

  outages = List.filled_by(state.banks.size, bank => standby.outages_of(state, bank, suspects))
  second = blame.allowing_for(outages, first, state)
  incidents_of(state, second, :a) + incidents_of(state, second, :b)
}

fn incidents_of(state: Board, censuses: [Census], gateway: Gateway) -> List<Incident> {
  proved require blame.are_true_to(censuses, state)
  claim every incident in result { is_justified(incident, state) }

  verdicts = List.filled_by(state.size, at => gateway_verdict(state, censuses, gateway, at))
  proof recoveries_are_seen(:gateway(gateway), state, verdicts)
  routes = state.banks.flat_map(bank => bank.through(gateway).spells)
  spell.find_all(verdicts).map(found => Incident {
    cause: :gateway(gateway),
    spell: found,
    reach: incident.widened(found, routes),
    sightings: found.failing_minutes(verdicts),
  })
}

// Connections that went silent while they were down still count against the gateway, so moving
// traffic away from it doesn't clear it.
fn gateway_verdict(state: Board, censuses: [Census], gateway: Gateway, at: Size) -> Verdict {
  proved require blame.are_true_to(censuses, state)
  claim if result == :failing { is_seen_failing(:gateway(gateway), state, at) }
  claim if result == :working { is_seen_working(:gateway(gateway), state, at) }

  if blame.blames(censuses[at].simplest(), gateway) { return :failing }

  working = state.banks.count(bank => bank.through(gateway).is_working(at))
  down = state.banks.count(bank => bank.through(gateway).is_down(at))
  if working > 0 and working >= down { :working } else { :unclear }
}
