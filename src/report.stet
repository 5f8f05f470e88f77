// Puts what was found into words.
import printf
import unicode
import ./account { Account }
import ./blind_spot
import ./board { Board, Connection }
import ./coverage
import ./feed { Feeds, Gateway }
import ./incident { Cause, Incident }
import ./justification
import ./period { Period }
import ./timeline

// `span` is the period that was asked for, and `watched` is that together with its history.
pub type Report {
  pub readonly span: Period,
  pub readonly watched: Period,
  pub readonly feeds: read Feeds,
  state: Board,
  incidents: List<Incident>,
}
  claim @watched.start <= @span.start < @span.end and @span.end == @watched.end
  claim @state.is_true_to(@feeds, @watched)
  claim @state.has_levels_from(@span.start - @watched.start)
  claim every incident in @incidents { justification.is_justified(incident, @state) }
  claim coverage.leaves_nothing_out(@incidents, @state, @span.start - @watched.start)

// The history is judged too. Otherwise an outage that had ended in silence would pass for over as
// soon as its last failure slid out of the period.
pub fn Report.new(feeds: Feeds, history: Period, span: Period) -> Report {
  require span.size() > 0 and history.end == span.start
  claim identical(result.feeds, feeds)
  claim result.span == span and result.watched.start == history.start

  watched = Period { start: history.start, end: span.end }
  state = Board.of(feeds, watched, history.size())
  incidents = timeline.incidents_from(state, history.size())
  Report { span, watched, feeds, state, incidents }
}

pub fn Report.has_open_trouble(self) -> Bool {
  claim result != @is_all_over()

  @incidents.any(incident => incident.is_open()) or @count_now((route, at) => route.is_down(at)) > 0
}

// Every incident has ended, and every connection that failed has since recovered.
pub spec fn Report.is_all_over(self) -> Bool {
  (every incident in @incidents { incident.spell.recovered is not none })
    and every bank in @state.banks { bank.a.is_clear() and bank.b.is_clear() }
}

// Counts the connections that pass a test in the period's last minute.
fn Report.count_now(self, passes: fn(Connection, Size) -> Bool) -> Int {
  last = @state.size - 1
  @state.banks.count(bank => passes(bank.a, last))
    + @state.banks.count(bank => passes(bank.b, last))
}

fn Report.account_of(self, incident: Incident) -> Account {
  Account(incident, @watched, @feeds, @state)
}

pub fn Report.text(self) -> Text {
  var sections: List<List<Text>> = [@heading(), @summary()]
  for at, incident in @incidents {
    story = @account_of(incident)
    sections.push(["{at + 1}. {story.title()}"] + story.details().map(line => "   {line}"))
  }

  sections += [@totals(), @notes()]
  sections.retain(lines => not lines.is_empty())

  // Names and codes come from the gateways, so they mustn't be able to steer the terminal.
  sections
    .map(lines => lines.map(line => "{printf.replace_control_chars(line)}\n").join(""))
    .join("\n")
}

// The short form, without a newline at its end.
pub fn Report.short_line(self) -> Text {
  // No name can break the line.
  claim every byte in result.bytes { byte >= ' ' }

  sentences = @bad_news()
  news: Text = if sentences.is_empty() { "All clear." } else { sentences.join(" ") }
  printf.replace_control_chars("{period.time_text(@span.end)} WAT: {news}")
}

// Returns the short form's sentences. Having nobody to call isn't enough for an all-clear.
fn Report.bad_news(self) -> List<Text> {
  claim if result.is_empty() {
    @feeds.a.problem is none and @feeds.b.problem is none and @is_all_over()
  }

  // Whatever else there is to say, it has each of the report's warnings.
  claim every warning in @warnings(:a) { result.has(warning) }
  claim every warning in @warnings(:b) { result.has(warning) }

  var sentences = List<Text>()
  if not @feeds.is_complete() {
    sentences.push("INCOMPLETE: couldn't read all of {@unread()}.")
  }

  sentences += @short_calls()
  routes = @down_without_a_call()
  if not routes.is_empty() { sentences.push("Not seen to recover: {routes.join(", ")}.") }
  sentences + @warnings(:a) + @warnings(:b)
}

fn Report.short_calls(self) -> List<Text> {
  @incidents
    .filter(incident => incident.is_open())
    .map(incident => @account_of(incident).short_call())
}

fn Report.unread(self) -> Text {
  Gateway.all
    .filter(gateway => @feeds.of(gateway).problem is not none)
    .map(gateway => "{@feeds.of(gateway).name}'s counts")
    .join(" or ")
}

// Names the connections that haven't recovered, unless an open incident's cause covers them.
fn Report.down_without_a_call(self) -> List<Text> {
  claim if result.is_empty() and not @is_calling(_ => true) { @is_all_over() }

  var routes = List<Text>()
  for position, bank in @state.banks {
    for gateway in Gateway.all {
      is_called = @is_calling(cause => cause.covers(gateway, position))
      if bank.through(gateway).is_down(@state.size - 1) and not is_called {
        routes.push("{@feeds.of(gateway).name} to {bank.name}")
      }
    }
  }

  routes
}

fn Report.is_calling(self, matches: fn(Cause) -> Bool) -> Bool {
  @incidents.any(incident => incident.is_open() and matches(incident.cause))
}

fn Report.heading(self) -> List<Text> {
  start = "{period.date_text(@span.start)} {period.time_text(@span.start)}"
  end = "{period.date_text(@span.end)} {period.time_text(@span.end)}"
  var lines: List<Text> = ["Payments from {start} to {end} WAT"]
  for gateway in Gateway.all {
    source = @feeds.of(gateway)
    if source.problem is some(problem) {
      lines.push("INCOMPLETE: couldn't read all of {source.name}'s counts: {problem}")
    }

    lines += @warnings(gateway)
  }

  lines
}

// A gateway that couldn't be read may only look silent, and one that's being called is already
// known to be failing.
fn Report.warnings(self, gateway: Gateway) -> List<Text> {
  source = @feeds.of(gateway)
  is_called = @is_calling(cause => cause == :gateway(gateway))
  blind_spots = [
    if source.problem is none { blind_spot.silence(@state, gateway, @watched) } else { none },
    blind_spot.backlog(@state, gateway, source.stuck_after, @watched, @span),
    if is_called { none } else { blind_spot.thin_failures(@state, gateway) },
  ]
  blind_spots.filter_map(words => "Warning: {source.name} {try words}")
}

fn Report.summary(self) -> List<Text> {
  var lines = List<Text>()
  for at, incident in @incidents {
    if incident.is_open() {
      lines.push("Call {@account_of(incident).whom_to_call()} (incident {at + 1}).")
    }
  }

  if lines.is_empty() { lines.push("No open incident was found.") }

  working = @count_now((route, _) => route.last_usable() is not none)
  down = @count_now((route, at) => route.is_down(at))
  unknown = 2 * @state.banks.size - working - down
  lines.push(
    "Connections at {@span.label(@span.end)}: {working} working, {down} not recovered, {unknown} unclear."
  )
  lines
}

fn Report.totals(self) -> List<Text> {
  var rows: List<List<Text>> = [
    [
      "", "attempts", "succeeded", "failed: customer", "failed: fault", "pending: waiting",
      "pending: stuck",
    ],
  ]
  for gateway in Gateway.all {
    source = @feeds.of(gateway)
    total = source.ledger.total(@span, source.stuck_after)
    counts = [
      total.attempts(),
      total.succeeded,
      total.mistakes,
      total.faults,
      total.waiting(),
      total.stuck,
    ]
    var row: List<Text> = [source.name]
    for count in counts { row.push(count.with_commas()) }
    rows.push(row)
  }

  unicode.format_table(rows, [:left, :right, :right, :right, :right, :right, :right])
    .lines()
    .map(line => Text(line))
}

fn Report.notes(self) -> List<Text> {
  var notes = List<Text>()
  for gateway in Gateway.all {
    source = @feeds.of(gateway)
    if not source.unknown_codes.is_empty() {
      codes = source.unknown_codes.keys().sorted().join(", ")
      notes.push("{source.name} sent unknown codes, which count as faults: {codes}.")
    }
  }

  notes.map(note => "Note: {note}")
}
