// Describes one incident: when it was, whose it is and what shows that.
import ./board { Bank, Board, Connection }
import ./detour { Detour }
import ./feed { Feeds, Gateway }
import ./incident { Incident, max_lag }
import ./period { Period }
import ./tally { Tally }
import ./wording { figures_text, percent, shares_text }

pub type Account { incident: read Incident, watched: Period, feeds: read Feeds, state: read Board }

pub fn Account.new(incident: Incident, watched: Period, feeds: Feeds, state: Board) -> Account {
  Account { incident, watched, feeds, state }
}

pub fn Account.whom_to_call(self) -> Text {
  match @incident.cause {
    :gateway(gateway) => @name(gateway)
    :bank(bank) => @state.banks[bank].name
    :connection(gateway, bank) => "{@name(gateway)}, about {@state.banks[bank].name}"
  }
}

// For an open incident.
pub fn Account.short_call(self) -> Text {
  "Call {@whom_to_call()} (since {@start_text()}, {shares_text(@total())})."
}

pub fn Account.title(self) -> Text {
  start = @incident.spell.start
  until = match @incident.spell.recovered {
    some(end) => " to {@time(end)} ({(end - start).with_noun("minute", "minutes")})"
    none => ", OPEN"
  }

  what = match @incident.cause {
    :gateway(gateway) => "gateway {@name(gateway)}"
    :bank(bank) => "bank {@state.banks[bank].name}"
    :connection(gateway, bank) => "connection from {@name(gateway)} to {@state.banks[bank].name}"
  }

  "{@start_text()}{until}: {what}"
}

fn Account.start_text(self) -> Text {
  start = @incident.spell.start
  if start == 0 { "{@time(start)} or earlier" } else { @time(start) }
}

pub fn Account.details(self) -> List<Text> { @evidence() + @recovery() + @routes() + @caution() }

fn Account.evidence(self) -> List<Text> {
  match @incident.cause {
    :gateway(gateway) => {
      hit = @banks_hit(gateway)
      [
        "{hit.size} of {@state.banks.size} banks failed through it: {names(hit)}.",
        "Through {@name(gateway)}: {figures_text(@total())}.",
      ]
    }
    :bank(bank) => ["It failed through both gateways.", @figures(:a, bank), @figures(:b, bank)]
    :connection(gateway, bank) => [@figures(gateway, bank)] + @doubts(feed.other(gateway), bank)
  }
}

// Only a route that works clears the bank.
fn Account.doubts(self, other: Gateway, bank: Size) -> List<Text> {
  if detour.judge(@state.banks[bank].through(other), @incident.spell) is :works(_) { return [] }
  ["It could be the bank, but the attempts through {@name(other)} don't settle that."]
}

fn Account.figures(self, gateway: Gateway, bank: Size) -> Text {
  route = @state.banks[bank].through(gateway)
  level = percent(route.usual.level, 10_000)
  usually = match route.usual.basis {
    :measured => "Usually {level}"
    :capped => "Usually over {level}"
    :assumed => "Usually {level} (assumed)"
  }

  "Through {@name(gateway)}: {figures_text(@tally_of(route))}. {usually}."
}

fn Account.recovery(self) -> List<Text> {
  if @incident.spell.recovered is some(end) { return @stragglers(end) }

  last = @last_failing()
  if last >= @state.size - board.fresh_minutes { return ["Still failing as of {@time(last)}."] }
  ["Last seen failing at {@time(last)}. Nothing since is enough to show a recovery."]
}

// For an open incident. A bank's or a connection's own failures may be hidden by a wider incident,
// and a gateway's may have dwindled to one connection.
fn Account.last_failing(self) -> Size {
  for at in reverse @incident.spell.last_failing + 1..@state.size {
    is_failing = match @incident.cause {
      :gateway(gateway) => any bank in 0..@state.banks.size { @is_hit(gateway, bank, at) }
      :bank(bank) => @state.banks[bank].a.is_failing(at) or @state.banks[bank].b.is_failing(at)
      :connection(gateway, bank) => @state.banks[bank].through(gateway).is_failing(at)
    }

    if is_failing { return at }
  }

  @incident.spell.last_failing
}

// An incident can be over while some of the connections that it hit are still down, or silent.
fn Account.stragglers(self, end: Size) -> List<Text> {
  var lines = List<Text>()
  for position, bank in @state.banks {
    for gateway in Gateway.all {
      down = @incident.left_down(@state, gateway, position) else continue
      route = "{@name(gateway)} to {bank.name}"
      match down.recovered {
        none => lines.push("{route} hasn't been seen to recover.")
        some(later) if later > end + max_lag =>
          lines.push("{route} wasn't seen to recover until {@time(later)}.")
        some(_) => {}
      }
    }
  }

  lines
}

fn Account.routes(self) -> List<Text> {
  match @incident.cause {
    :gateway(gateway) => @detours(feed.other(gateway), @banks_hit(gateway))
    :bank(_) => ["No route {if @incident.is_open() { "is" } else { "was" }} known to work."]
    :connection(gateway, bank) => @detours(feed.other(gateway), [@state.banks[bank]])
  }
}

// Sorts the banks by how they fared through the other gateway.
fn Account.detours(self, other: Gateway, banks: [read Bank]) -> List<Text> {
  var works = List<Text>(), troubled = List<Text>(), unknown = List<Text>()
  for bank in banks {
    match detour.judge(bank.through(other), @incident.spell) {
      :works(_) => works.push(bank.name)
      :troubled => troubled.push(bank.name)
      :unknown => unknown.push(bank.name)
    }
  }

  name = @name(other)
  groups = [
    (
      if @incident.is_open() { "Route: {name} works for" } else { "Route: {name} worked for" },
      works,
    ),
    ("No route: {name} also had trouble with", troubled),
    ("Can't tell: the results through {name} are too few or too mixed for", unknown),
  ]
  groups
    .filter(((_, group)) => not group.is_empty())
    .map(((lead, group)) => "{lead} {group.join(", ")}.")
}

// Sending a pending payment again by another route can pay twice.
fn Account.caution(self) -> List<Text> {
  pending = @total().pending
  if not @incident.is_open() or pending == 0 { return [] }
  ["Don't resend what's pending ({pending.with_commas()}): it may still go through."]
}

// Returns the banks that had a failure through this gateway that the incident explains.
fn Account.banks_hit(self, gateway: Gateway) -> List<read Bank> {
  end = @incident.reach.recovered else @state.size
  var hit = List<read Bank>()
  for position, bank in @state.banks {
    if any at in @incident.reach.start..end { @is_hit(gateway, position, at) } { hit.push(bank) }
  }

  hit
}

fn Account.is_hit(self, gateway: Gateway, bank: Size, at: Size) -> Bool {
  @state.banks[bank].through(gateway).is_failing(at)
    and @incident.explains(@state, gateway, bank, at)
}

fn Account.end(self) -> Size { @incident.spell.recovered else @state.size }

fn Account.tally_of(self, route: Connection) -> Tally {
  tally.total(route.minutes[@incident.spell.start..@end()])
}

// Adds up all of the incident's figures.
fn Account.total(self) -> Tally {
  tally.total(match @incident.cause {
    :gateway(gateway) => @state.banks.map(bank => @tally_of(bank.through(gateway)))
    :bank(bank) => Gateway.all.map(gateway => @tally_of(@state.banks[bank].through(gateway)))
    :connection(gateway, bank) => [@tally_of(@state.banks[bank].through(gateway))]
  })
}

fn Account.name(self, gateway: Gateway) -> Text { @feeds.of(gateway).name }

fn Account.time(self, at: Size) -> Text { @watched.label(@watched.start + at) }

fn names(banks: [read Bank]) -> Text { banks.map(bank => bank.name).join(", ") }
