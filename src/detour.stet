// Decides whether a bank's other connection was a way around an incident.
import ./board { Connection }
import ./spell { Spell }

// `works` has the latest minute that shows it.
pub type Detour = works(Size) | troubled | unknown

// For an open incident, the question is whether to move traffic now. For one that's over, it's
// whether the route held up all the way through.
pub fn judge(route: Connection, incident: Spell) -> Detour {
  require incident.start < route.minutes.size

  // A route only works if payments succeeded on it.
  claim if result is :works(at) {
    route.readings[at] is :working(_) and route.minutes[at].succeeded > 0
  }

  claim if result is :works(at) and incident.recovered is none {
    at >= route.minutes.size - 5 and not route.is_down(route.minutes.size - 1)
  }

  // Nobody is sent into a hang that began after the route's last working minute.
  claim if result is :works(at) and incident.recovered is none {
    not route.hangs_after(at)
      and every since in at + 1..route.minutes.size { not route.is_working(since) }
  }

  claim if result is :works(at) and incident.recovered is some(end) {
    incident.has(at) and every minute in incident.start..end { not route.is_down(minute) }
  }

  match incident.recovered {
    some(end) => throughout(route, incident.start, end)
    none => at_present(route)
  }
}

fn at_present(route: Connection) -> Detour {
  if route.last_usable() is some(at) { return :works(at) }
  if route.is_down(route.minutes.size - 1) { :troubled } else { :unknown }
}

fn throughout(route: Connection, start: Size, end: Size) -> Detour {
  if any at in start..end { route.is_down(at) } { return :troubled }

  var working = List<Size>()
  for at in start..end {
    if route.is_working(at) { working.push(at) }
  }

  latest = working.last() else return :unknown
  if working.size * 2 >= end - start { :works(latest) } else { :unknown }
}
