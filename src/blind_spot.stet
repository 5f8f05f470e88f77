// Warns of what can hide an outage from the timeline. Silence blames nobody, and nor do faults or
// stuck results that are too thin to judge, but they aren't good news either. Each function returns
// the words that follow the gateway's name, or none if there's nothing to warn of.
import ./board { Board }
import ./feed { Gateway }
import ./period { Minute, Period }
import ./reading
import ./tally { Tally }
import ./verdict
import ./wording { strikes_text }

// It's normal for a gateway to have no rows for this long.
const grace_minutes = 5

// How far back a gateway's thin connections are added up.
const recent_minutes = 15

// A gateway with no attempts at all gets no warning, since it counts as not read in full.
pub fn silence(state: Board, gateway: Gateway, watched: Period) -> Text? {
  for at in reverse 0..state.size {
    if state.banks.any(bank => bank.through(gateway).minutes[at].attempts() > 0) {
      if at >= state.size - grace_minutes { return none }
      return "has reported no attempts after {watched.label(watched.start + at)}."
    }
  }

  none
}

// Looks for the minutes in which most of a connection's results are stuck, unless it was down,
// since an incident tells of that. A short period has few or no minutes past the limit, so it goes
// back far enough to have a pool's worth.
pub fn backlog(
  state: Board,
  gateway: Gateway,
  limit: Size,
  watched: Period,
  span: Period,
) -> Text? {
  start = (span.end - limit - reading.max_pool_minutes).clamp(watched.start, span.start)
  var stuck_minutes = List<Minute>(), names = List<Text>(), total = 0
  for bank in state.banks {
    route = bank.through(gateway)
    stuck = List
      .filled_by(span.end - start, at => start - watched.start + at)
      .filter(
        at => route.minutes[at].stuck * 2 > route.minutes[at].evidence() and not route.is_down(at)
      )
    count = stuck.sum(at => route.minutes[at].stuck)
    if count < verdict.min_attempts { continue }

    total += count
    names.push(bank.name)
    for at in stuck { stuck_minutes.push(watched.start + at) }
  }

  first = span.label(try stuck_minutes.min())
  last = span.label(try stuck_minutes.max())
  "has {total.with_commas()} results stuck pending from {first} to {last}, for {names.join(", ")}."
}

// A gateway can fail every payment with no connection busy enough to judge. The minutes in which
// one was down are left out, since an incident tells of those.
pub fn thin_failures(state: Board, gateway: Gateway) -> Text? {
  var minutes = List<Tally>()
  for bank in state.banks {
    route = bank.through(gateway)
    for at in max(state.size - recent_minutes, 0)..state.size {
      if not route.is_down(at) { minutes.push(route.minutes[at]) }
    }
  }

  recent = tally.total(minutes)
  if recent.strikes() < verdict.min_attempts or recent.strikes() * 2 <= recent.evidence() {
    return none
  }

  "has {strikes_text(recent)} in the last {recent_minutes} minutes, outside any incident."
}
