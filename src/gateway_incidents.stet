// Finds the incidents in which a whole gateway was down.
import ./blame { Census, Moved }
import ./board { Board }
import ./feed { Gateway }
import ./incident { Incident }
import ./justification { is_justified, is_seen_failing, is_seen_working, recoveries_are_seen }
import ./spell
import ./standby
import ./verdict { Verdict }

// This takes two looks, since a bank only counts as moved if the gateway that it left didn't look
// down. The first finds the gateways that look down, and the second allows for the moved banks.
pub fn find(state: Board) -> List<Incident> {
  claim every incident in result { is_justified(incident, state) }

  censuses = blame.census_by_minute(state)
  suspects = look_at_both(state, censuses, List.filled(state.size, blame.none_moved))
  if suspects.is_empty() { return [] }
  look_at_both(state, censuses, standby.moved_by_minute(state, suspects))
}

fn look_at_both(state: Board, censuses: [Census], moved: [Moved]) -> List<Incident> {
  proved require blame.are_true_to(censuses, state)
  claim every incident in result { is_justified(incident, state) }

  look_at(state, censuses, moved, :a) + look_at(state, censuses, moved, :b)
}

fn look_at(state: Board, censuses: [Census], moved: [Moved], gateway: Gateway) -> List<Incident> {
  proved require blame.are_true_to(censuses, state)
  claim every incident in result { is_justified(incident, state) }

  verdicts =
    List.filled_by(state.size, at => gateway_verdict(state, censuses, moved[at], gateway, at))
  proof recoveries_are_seen(:gateway(gateway), state, verdicts)
  routes = state.banks.flat_map(bank => bank.through(gateway).spells)
  spell.find_all(verdicts).map(found => Incident {
    cause: :gateway(gateway),
    spell: found,
    reach: incident.widened(found, routes),
    sightings: found.failing_minutes(verdicts),
  })
}

// Connections that went silent while they were down still count against the gateway, so moving
// traffic away from it doesn't clear it.
fn gateway_verdict(
  state: Board,
  censuses: [Census],
  moved: Moved,
  gateway: Gateway,
  at: Size,
) -> Verdict {
  proved require blame.are_true_to(censuses, state)
  claim if result == :failing { is_seen_failing(:gateway(gateway), state, at) }
  claim if result == :working { is_seen_working(:gateway(gateway), state, at) }

  if blame.blames(censuses[at].simplest(moved), gateway) { return :failing }

  working = state.banks.count(bank => bank.through(gateway).is_working(at))
  down = state.banks.count(bank => bank.through(gateway).is_down(at))
  if working > 0 and working >= down { :working } else { :unclear }
}
