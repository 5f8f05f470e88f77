// Finds the incidents in which a bank was down, from the failures that no gateway's incident
// explains.
import ./board { Bank, Board }
import ./failover { Sign, are_signs_of }
import ./incident { Incident, is_near }
import ./justification {
  is_justified, is_seen_failing, is_seen_to_begin, is_seen_working, recoveries_are_seen,
}
import ./spell { Spell }
import ./verdict { Verdict }

pub fn find(state: Board, bank: Size, gateways: [Incident]) -> List<Incident> {
  require bank < state.banks.size
  claim every incident in result { is_justified(incident, state) }

  signs = failover.signs_of(state, bank, gateways)
  verdicts = List.filled_by(state.size, at => bank_verdict(state, bank, signs, at))
  prove every at, verdict in verdicts {
    verdict != :failing or is_seen_failing(:bank(bank), state, at)
  }

  proof recoveries_are_seen(:bank(bank), state, verdicts)
  spell.find_all(verdicts).map(found => bank_incident(state, bank, signs, found))
}

// `blamed` begins when the second route failed, and the incident is dated back to the first.
fn bank_incident(state: Board, bank: Size, signs: [Sign], blamed: Spell) -> Incident {
  proved require are_signs_of(signs, state, bank)
  proved require blamed.start <= blamed.last_failing < state.size
  proved require signs[blamed.start].has_failure() and not signs[blamed.start].works
  claim result.cause == :bank(bank) and is_near(result.reach, result.spell)
  claim result.spell == Spell { ..blamed, start: result.spell.start }
  claim result.spell.start <= blamed.start
  claim if is_seen_failing(:bank(bank), state, blamed.start) {
    is_seen_to_begin(:bank(bank), state, result.spell.start)
  }

  dated = Spell { ..blamed, start: failover.first_failure(signs, blamed.start) }
  var sightings = List<Size>()
  for at in dated.start..=dated.last_failing {
    if signs[at].has_failure() { sightings.push(at) }
  }

  reach = bank_reach(state.banks[bank], dated, blamed.start)
  Incident { cause: :bank(bank), spell: dated, reach, sightings }
}

// A connection that failed while the other route worked keeps its own incident, unless it was just
// a few minutes ahead of both failing together.
fn bank_reach(routes: Bank, dated: Spell, blamed: Size) -> Spell {
  claim is_near(result, dated)

  reach = incident.widened(dated, routes.a.spells + routes.b.spells)
  failed_alone = any at in reach.start..dated.start {
    (routes.a.is_failing(at) or routes.b.is_failing(at)) and routes.has_working_minute(at)
  }

  was_just_ahead = routes.a.is_failing(blamed)
    and routes.b.is_failing(blamed)
    and reach.start >= blamed - incident.max_lag
  if failed_alone and not was_just_ahead { Spell { ..reach, start: dated.start } } else { reach }
}

fn bank_verdict(state: Board, bank: Size, signs: [Sign], at: Size) -> Verdict {
  proved require are_signs_of(signs, state, bank)
  claim if result == :failing { signs[at].has_failure() and not signs[at].works }
  claim if result == :failing { is_seen_failing(:bank(bank), state, at) }
  claim if result == :working { is_seen_working(:bank(bank), state, at) }

  if failover.blames_bank(signs, at) { return :failing }
  if state.banks[bank].is_working(at) { :working } else { :unclear }
}
