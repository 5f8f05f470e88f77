// Finds the incidents in which a bank was down, from the failures that no gateway's incident
// explains.
import ./board { Bank, Board, Connection }
import ./failover { Sign }
import ./feed { Gateway }
import ./incident { Incident, is_near }
import ./justification {
  has_working_minute, is_failing_beside, is_justified, is_seen_failing, is_seen_to_begin,
  is_seen_working, recoveries_are_seen, strikes_beside,
}
import ./spell { Spell }
import ./verdict { Verdict }

pub fn find(state: Board, bank: Size, gateways: [Incident]) -> List<Incident> {
  require bank < state.banks.size
  claim every incident in result { is_justified(incident, state) }

  signs = List.filled_by(state.size, at => sign_of(state, bank, gateways, at))
  verdicts = List.filled_by(state.size, at => bank_verdict(state, bank, signs, signs[at], at))
  prove every at, verdict in verdicts {
    verdict != :failing or is_seen_failing(:bank(bank), state, at)
  }

  proof recoveries_are_seen(:bank(bank), state, verdicts)
  spell.find_all(verdicts).map(found => bank_incident(state, bank, signs, found))
}

// These begin when a bank fails through its second route, whether or not that gateway is suspected,
// so long as no suspected gateway explains its failure through the first.
pub fn outages_of(state: Board, bank: Size, suspected: [Incident]) -> List<Spell> {
  require bank < state.banks.size

  signs = List.filled_by(state.size, at => sign_of(state, bank, suspected, at))
  spell.find_all(
    List.filled_by(
      state.size,
      at => bank_verdict(state, bank, signs, sign_of(state, bank, [], at), at),
    )
  )
}

// `blamed` begins when the second route failed, and the incident is dated back to the first.
fn bank_incident(state: Board, bank: Size, signs: [Sign], blamed: Spell) -> Incident {
  proved require are_signs_of(signs, state, bank)
  proved require blamed.start <= blamed.last_failing < state.size
  proved require signs[blamed.start].has_failure() and not signs[blamed.start].works
  claim result.cause == :bank(bank) and is_near(result.reach, result.spell)
  claim result.spell == Spell { ..blamed, start: result.spell.start }
  claim result.spell.start <= blamed.start
  claim if is_seen_failing(:bank(bank), state, blamed.start) {
    is_seen_to_begin(:bank(bank), state, result.spell.start)
  }

  dated = Spell { ..blamed, start: failover.first_failure(signs, blamed.start) }
  var sightings = List<Size>()
  for at in dated.start..=dated.last_failing {
    if signs[at].has_failure() { sightings.push(at) }
  }

  reach = bank_reach(state.banks[bank], dated, blamed.start)
  Incident { cause: :bank(bank), spell: dated, reach, sightings }
}

// A connection that failed while the other route worked keeps its own incident, unless it was just
// a few minutes ahead of both failing together.
fn bank_reach(routes: Bank, dated: Spell, blamed: Size) -> Spell {
  claim is_near(result, dated)

  reach = incident.widened(dated, routes.a.spells + routes.b.spells)
  failed_alone = any at in reach.start..dated.start {
    (routes.a.is_failing(at) or routes.b.is_failing(at)) and routes.has_working_minute(at)
  }

  was_just_ahead = routes.a.is_failing(blamed)
    and routes.b.is_failing(blamed)
    and reach.start >= blamed - incident.max_lag
  if failed_alone and not was_just_ahead { Spell { ..reach, start: dated.start } } else { reach }
}

// One working route clears the bank.
fn bank_verdict(state: Board, bank: Size, signs: [Sign], now: Sign, at: Size) -> Verdict {
  proved require are_signs_of(signs, state, bank) and is_sign_of(now, state.banks[bank], at)
  claim if result == :failing { now.has_failure() and not now.works }
  claim if result == :failing { is_seen_failing(:bank(bank), state, at) }
  claim if result == :working { is_seen_working(:bank(bank), state, at) }

  if failover.blames_bank(signs, now, at) { return :failing }

  routes = state.banks[bank]
  if routes.a.is_working(at) or routes.b.is_working(at) { :working } else { :unclear }
}

fn sign_of(state: Board, bank: Size, gateways: [Incident], at: Size) -> Sign {
  require bank < state.banks.size and at < state.size
  claim is_sign_of(result, state.banks[bank], at)

  Sign {
    fails_a: speaks_against_bank(state, :a, bank, gateways, at),
    fails_b: speaks_against_bank(state, :b, bank, gateways, at),
    works: state.banks[bank].has_working_minute(at),
  }
}

// Failures through a gateway that's down say nothing about the bank.
fn speaks_against_bank(
  state: Board,
  gateway: Gateway,
  bank: Size,
  gateways: [Incident],
  at: Size,
) -> Bool {
  require bank < state.banks.size and at < state.size
  claim if result {
    is_failing_beside(
      state.banks[bank].through(gateway),
      state.banks[bank].through(feed.other(gateway)),
      at,
    )
  }

  routes = state.banks[bank]
  route = routes.through(gateway)
  other = routes.through(feed.other(gateway))
  prove if route.readings.get(at) is some(:failing(pool)) {
    range_list(pool.from, pool.to).sum(minute => {
      if incident.is_explained(gateways, state, gateway, bank, minute)
          or is_cleared(routes, other, at, minute) {
        0
      } else {
        route.minutes[minute].strikes()
      }
    }) <= range_list(pool.from, pool.to).sum(minute => strikes_beside(route, other, minute))
  }

  route.fails_apart_from(at, minute => {
    incident.is_explained(gateways, state, gateway, bank, minute)
      or is_cleared(routes, other, at, minute)
  })
}

// For a minute that's pooled with `at`. Unless the other route was failing in it too, its strikes
// say nothing about the bank at `at` if either route worked then, or in between.
fn is_cleared(routes: Bank, other: Connection, at: Size, minute: Size) -> Bool {
  not other.is_failing(minute)
    and any between in min(at, minute)..max(at, minute) + 1 { routes.has_working_minute(between) }
}

spec fn are_signs_of(signs: [Sign], state: Board, bank: Size) -> Bool {
  bank < state.banks.size
    and signs.size == state.size
    and every at, sign in signs { is_sign_of(sign, state.banks[bank], at) }
}

spec fn is_sign_of(sign: Sign, routes: Bank, at: Int) -> Bool {
  (not sign.fails_a or is_failing_beside(routes.a, routes.b, at))
    and (not sign.fails_b or is_failing_beside(routes.b, routes.a, at))
    and sign.works == has_working_minute(routes, at)
}
