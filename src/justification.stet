// Says what has to be on the board for an incident to begin and to end. These specs are only for
// claims, and they repeat the code's rules on purpose, so that one slip can't change both.
import ./board { Bank, Board, Connection }
import ./incident { Cause, Incident, is_near }
import ./spell
import ./verdict { Verdict }

// An incident begins with a failure, and its cause was seen failing. It ends only in a minute when
// its cause was seen working, as it was in five of the ten minutes from then.
pub spec fn is_justified(incident: Incident, state: Board) -> Bool {
  incident.spell.last_failing < state.size
    and is_near(incident.reach, incident.spell)
    and incident.spell.has(incident.spell.last_failing)
    and is_seen_to_begin(incident.cause, state, incident.spell.start)
    and is_seen_failing(incident.cause, state, incident.spell.last_failing)
    and if incident.spell.recovered is some(end) {
      is_seen_to_recover(incident.cause, state, end)
    } else {
      true
    }
}

pub spec fn is_seen_failing(cause: Cause, state: Board, at: Int) -> Bool {
  match cause {
    :gateway(gateway) => state.banks.count(bank => is_failing(bank.through(gateway), at))
      >= 2 + state.banks.count(bank => bank.through(gateway).is_untroubled(at))
    :bank(bank) => bank < state.banks.size
      and any then in at - 30..at + 1 { fails_both_ways(state.banks[bank], then, at) }
    :connection(gateway, bank) =>
      bank < state.banks.size and is_failing(state.banks[bank].through(gateway), at)
  }
}

// One connection is failing at `then` and the other at `at`, and neither works in between.
spec fn fails_both_ways(routes: Bank, then: Int, at: Int) -> Bool {
  ((is_failing_beside(routes.a, routes.b, then) and is_failing_beside(routes.b, routes.a, at))
      or (is_failing_beside(routes.b, routes.a, then)
        and is_failing_beside(routes.a, routes.b, at)))
    and neither_works(routes, then, at)
}

spec fn neither_works(routes: Bank, first: Int, last: Int) -> Bool {
  every at in first..last + 1 { not has_working_minute(routes, at) }
}

pub spec fn has_working_minute(routes: Bank, at: Int) -> Bool {
  routes.a.readings.get(at) is some(:working(_)) or routes.b.readings.get(at) is some(:working(_))
}

// A bank's incident may begin with one connection's failure, if nothing works until it's blamed.
pub spec fn is_seen_to_begin(cause: Cause, state: Board, start: Int) -> Bool {
  :bank(bank) = cause else return is_seen_failing(cause, state, start)
  some(routes) = state.banks.get(bank) else return false
  (is_failing_beside(routes.a, routes.b, start) or is_failing_beside(routes.b, routes.a, start))
    and any blamed in start..state.size {
      is_seen_failing(cause, state, blamed) and neither_works(routes, start, blamed)
    }
}

spec fn is_seen_to_recover(cause: Cause, state: Board, end: Int) -> Bool {
  is_seen_working(cause, state, end)
    and range_list(end, min(end + 10, state.size)).count(at => is_seen_working(cause, state, at))
      >= 5
}

// A gateway needs at least as many connections that work as are still down, even in silence.
pub spec fn is_seen_working(cause: Cause, state: Board, at: Int) -> Bool {
  match cause {
    :gateway(gateway) => state.banks.count(bank => is_working(bank.through(gateway), at))
      >= max(1, state.banks.count(bank => is_down(bank.through(gateway), at)))
    :bank(bank) => bank < state.banks.size
      and (is_working(state.banks[bank].a, at) or is_working(state.banks[bank].b, at))
    :connection(gateway, bank) =>
      bank < state.banks.size and is_working(state.banks[bank].through(gateway), at)
  }
}

pub spec fn is_failing(route: Connection, at: Int) -> Bool {
  route.readings.get(at) is some(:failing(_))
}

// It's failing, and at least nine of the strikes that show it came while `other` wasn't working.
pub spec fn is_failing_beside(route: Connection, other: Connection, at: Int) -> Bool {
  some(:failing(pool)) = route.readings.get(at) else return false
  range_list(pool.from, pool.to).sum(minute => strikes_beside(route, other, minute)) >= 9
}

pub spec fn strikes_beside(route: Connection, other: Connection, at: Int) -> Int {
  minute = route.minutes.get(at) else return 0
  if other.readings.get(at) is some(:working(_)) { 0 } else { minute.faults + minute.stuck }
}

spec fn is_working(route: Connection, at: Int) -> Bool {
  route.readings.get(at) is some(:working(_)) and not is_down(route, at)
}

pub spec fn is_down(route: Connection, at: Int) -> Bool { route.spells.any(down => down.has(at)) }

// A recovery in a cause's verdicts is one that can be seen on the board.
pub proof fn recoveries_are_seen(cause: Cause, state: Board, verdicts: [Verdict]) {
  require verdicts.size == state.size
  require every at, verdict in verdicts { verdict != :working or is_seen_working(cause, state, at) }

  claim every end in 0..state.size {
    if spell.is_recovery(verdicts, end) { is_seen_to_recover(cause, state, end) }
  } by {
    working_minutes_are_seen(cause, state, verdicts, end, min(end + 10, state.size))
  }
}

proof fn working_minutes_are_seen(
  cause: Cause,
  state: Board,
  verdicts: [Verdict],
  from: Int,
  to: Int,
) {
  require 0 <= from <= to <= verdicts.size
  require every at, verdict in verdicts { verdict != :working or is_seen_working(cause, state, at) }
  decreases to - from

  claim verdicts[from..to].count(verdict => verdict == :working)
    <= range_list(from, to).count(at => is_seen_working(cause, state, at))

  if from < to {
    working_minutes_are_seen(cause, state, verdicts, from, to - 1)
  }
}
