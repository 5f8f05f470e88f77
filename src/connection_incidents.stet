// Finds one connection's own incidents, from the failures that no wider incident explains.
import ./board { Board }
import ./coverage { is_covered, is_on_timeline }
import ./feed { Gateway }
import ./incident { Incident }
import ./justification { is_justified, is_seen_failing, is_seen_working, recoveries_are_seen }
import ./spell
import ./verdict { Verdict }

pub fn find(state: Board, gateway: Gateway, bank: Size, wide: [Incident]) -> List<Incident> {
  require bank < state.banks.size
  claim every incident in result { is_justified(incident, state) }
  claim is_on_timeline(wide + result, state, gateway, bank)

  verdicts = List.filled_by(state.size, at => connection_verdict(state, gateway, bank, wide, at))
  proof recoveries_are_seen(:connection(gateway, bank), state, verdicts)
  spell.find_all(verdicts).map(found => Incident {
    cause: :connection(gateway, bank),
    spell: found,
    reach: found,
    sightings: found.failing_minutes(verdicts),
  })
}

// A failure only counts if none of the `known` incidents explains it.
fn connection_verdict(
  state: Board,
  gateway: Gateway,
  bank: Size,
  known: [Incident],
  at: Size,
) -> Verdict {
  claim if result == :failing {
    is_seen_failing(:connection(gateway, bank), state, at)
  } else {
    is_covered(known, state, gateway, bank, at)
  }

  claim if result == :working { is_seen_working(:connection(gateway, bank), state, at) }

  route = state.banks[bank].through(gateway)
  is_unexplained = route.fails_apart_from(at, minute => {
    route.is_failing(minute) and incident.is_explained(known, state, gateway, bank, minute)
  })

  if is_unexplained { return :failing }
  if route.is_working(at) { :working } else { :unclear }
}
