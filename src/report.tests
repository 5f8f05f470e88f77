import random
import ./feed { Feed }
import ./random_feeds { Kind, as_of_the_end, codes, draw, revised, span }
import ./tally { Tally }

// Adds up the gateway's own rows for the minutes `from..to`.
fn raw(source: Feed, bank: Size, from: Int, to: Int, field: fn(Tally) -> Int) -> Int {
  source.ledger.entries.entry_list().sum(row => {
    if row.key.bank == codes[bank] and from <= row.key.minute < to {
      field(as_of_the_end(row.value.tally, row.key.minute, source.stuck_after))
    } else {
      0
    }
  })
}

test "whatever the traffic, the gateways' own rows bear the report out" (seed: Int) {
  var rng = random.new(seed)
  feeds = draw(:varied, :varied, edit rng)
  findings = Report(feeds, Period { start: 0, end: span.start }, span)
  expect findings.text().count("OPEN") == findings.text().count("Call ")

  for incident in findings.incidents {
    last = incident.spell.last_failing
    if incident.cause is :bank(bank) {
      // The two pools may be 30 minutes apart.
      for gateway in Gateway.all {
        expect raw(feeds.of(gateway), bank, last - 39, last + 10, row => row.faults + row.stuck)
          >= 9
        expect raw(feeds.of(gateway), bank, last - 39, last + 10, row => row.evidence()) >= 20
      }
    }

    end = incident.spell.recovered else continue
    expect any bank in 0..codes.size {
      Gateway.all.any(gateway => {
        incident.cause.covers(gateway, bank)
          and raw(feeds.of(gateway), bank, last + 1, end + 10, row => row.succeeded) >= 18
      })
    }
  }

  // A connection that ends in a minute of faults is never an all-clear.
  for gateway in Gateway.all {
    for bank in 0..codes.size {
      if raw(feeds.of(gateway), bank, span.end - 1, span.end, row => row.faults) >= 20 {
        expect findings.has_open_trouble()
      }
    }
  }
}

fn report_from(feeds: Feeds, start: period.Minute) -> Report {
  Report(feeds, Period { start: 0, end: start }, Period { start, end: span.end })
}

// Returns the positions of the banks that the text names.
fn banks_in(text: Str) -> List<Int> {
  text.words().filter_map(word => codes.find(word.trim_chars(ascii_set(",."))))
}

test "the printed timeline names each bank that failed in the period, or is silent since" (
  seed: Int,
) {
  var rng = random.new(seed)
  feeds = draw(:ragged, :varied, edit rng)
  start = rng.below(span.end)
  text = report_from(feeds, start).text()
  for source in [feeds.a, feeds.b] {
    stories = text.split_text("\n\n").filter(story => story.contains("Through {source.name}:"))
    named = stories.flat_map(story => banks_in(story))
    for bank, code in codes {
      minutes = source.ledger.minutes(code, Period { start: 0, end: span.end }, source.stuck_after)
      failed = minutes.find_last_where(minute => minute.strikes() >= 20) else continue
      if failed >= start or minutes[failed + 1..].all(minute => minute.succeeded == 0) {
        expect named.has(bank)
      }
    }
  }
}

test "a route that's printed as working has fresh successes, and no fresh outage or hang" (
  seed: Int,
) {
  var rng = random.new(seed)
  feeds = draw(:ragged, :varied, edit rng)
  text = report_from(feeds, span.start).text()
  for source in [feeds.a, feeds.b] {
    for line in text.lines().filter(line => line.contains("Route: {source.name} works")) {
      for bank in banks_in(line) {
        expect raw(source, bank, span.end - 5, span.end, row => row.succeeded) > 0
        expect raw(source, bank, span.end - 5, span.end, row => row.faults + row.stuck) < 95

        // Nor has it hung, with nothing to show since.
        waiting = raw(source, bank, span.end - 2, span.end - 1, row => row.pending - row.stuck)
        expect waiting < 95 or raw(source, bank, span.end - 1, span.end, row => row.succeeded) >= 20
      }
    }
  }
}

test "an open incident is dated no earlier than a failure that it has had no break from" (
  seed: Int,
) {
  var rng = random.new(seed)
  feeds = draw(:ragged, :varied, edit rng)
  findings = report_from(feeds, span.start)
  for incident in findings.incidents.filter(incident => incident.spell.recovered is none) {
    story = findings.account_of(incident).details().join("\n")
    dated = List
        .filled_by(span.end, at => "{period.time_text(at)}.")
        .find_where(time => story.contains(time))
      else panic("an open incident has a time")
    for gateway in Gateway.all {
      for bank, code in codes {
        source = feeds.of(gateway)
        minutes = source.ledger.minutes(code, findings.watched, source.stuck_after)
        later = minutes[dated + 1..]
        before = minutes[incident.spell.last_failing..dated + 1]
        if incident.cause.covers(gateway, bank) and before.all(minute => minute.strikes() >= 20) {
          expect (later.first()?.strikes() else 0) < 20
        }
      }
    }
  }
}

test "customers' mistakes change no incident" (seed: Int) {
  var rng = random.new(seed)
  feeds = draw(:ragged, :varied, edit rng)
  careless = revised(feeds, was => Tally { ..was, mistakes: rng.below(200) })
  expect report_from(careless, span.start).incidents == report_from(feeds, span.start).incidents
}

test "revising stuck results to faults changes no incident, no route and no exit code" (seed: Int) {
  var rng = random.new(seed)
  feeds = draw(:varied, :varied, edit rng)
  failed = revised(feeds, was => {
    moved = rng.choice([0, rng.below(was.stuck + 1), was.stuck]) else panic("there are choices")
    Tally { ..was, faults: was.faults + moved, pending: was.pending - moved, stuck: 0 }
  })

  start = rng.below(span.end)
  before = report_from(feeds, start)
  after = report_from(failed, start)
  expect after.incidents == before.incidents
  expect after.has_open_trouble() == before.has_open_trouble()
  expect conclusions(after.text()) == conclusions(before.text())
}

// Leaves out the lines that tell faults from stuck results.
fn conclusions(text: Str) -> List<Text> {
  counting: [Str] = ["Warning:", "Through ", "Don't resend", "attempts ", "Alpha  ", "Beta  "]
  text.lines()
    .filter(line => not counting.any(lead => line.trim().starts_with(lead)))
    .map(line => Text(line))
}

test "nobody is blamed for waiting results, however many there are" (seed: Int) {
  var rng = random.new(seed)
  feeds = draw(:only_waiting, :only_waiting, edit rng)
  findings = report_from(feeds, span.start)
  expect findings.incidents.is_empty() and not findings.has_open_trouble()
  expect not findings.text().contains("stuck pending")
}

test "it doesn't matter which gateway is A" (seed: Int) {
  var rng = random.new(seed)
  feeds = draw(:ragged, :varied, edit rng)
  swapped = Feeds { a: feeds.b, b: feeds.a }
  text = report_from(feeds, span.start).text()
  swapped_text = report_from(swapped, span.start).text()
  expect unnumbered_lines(swapped_text) == unnumbered_lines(text)
}

// Incidents that begin in the same minute may be numbered either way round.
fn unnumbered_lines(text: Str) -> List<Text> {
  text.lines()
    .map(line => Text(line.cut_text(" (incident").0.trim_chars(ascii_set("0123456789"))))
    .sorted()
}

// Returns whom the text says to call. `ending` is what follows each name.
fn calls_in(text: Str, ending: Str) -> List<Text> {
  text.split_text("Call ").list()[1..].map(call => Text(call.cut_text(ending).0))
}

test "the short form makes the report's calls, in the same order" (seed: Int) {
  var rng = random.new(seed)
  feeds = draw(:ragged, each(Kind.varied, :ragged, :only_waiting), edit rng)
  findings = report_from(feeds, rng.below(span.end))
  expect calls_in(findings.short_line(), " (since ") == calls_in(findings.text(), " (incident ")
}

test "the short form is all clear just when the report has nothing to worry about" (seed: Int) {
  var rng = random.new(seed)
  var feeds = draw(:ragged, each(Kind.varied, :ragged, :only_waiting), edit rng)
  if rng.chance(0.1) { feeds.a.problem = "it's down" }
  if rng.chance(0.1) { feeds.b.problem = "it's down" }
  findings = report_from(feeds, rng.below(span.end))
  text = findings.text()
  worries: [Str] = ["Call ", "INCOMPLETE", "Warning", "hasn't been seen to recover"]
  expect findings.short_line().contains("All clear")
    == not worries.any(worry => text.contains(worry))
}

test "the short form accounts for each connection that's down, and ends with each warning" (
  seed: Int,
) {
  var rng = random.new(seed)
  feeds = draw(:ragged, each(Kind.varied, :ragged, :only_waiting), edit rng)
  findings = report_from(feeds, rng.below(span.end))
  line = findings.short_line()
  warnings = findings.text().lines().filter(each => each.starts_with("Warning"))
  expect line.ends_with(warnings.join(" ")) and line.count("Warning") == warnings.size

  calls = calls_in(line, " (since ")
  for bank in findings.state.banks {
    for gateway in Gateway.all {
      name = feeds.of(gateway).name
      is_called =
        calls.any(whom => whom == name or whom == bank.name or whom == "{name}, about {bank.name}")
      is_down = bank.through(gateway).is_down(span.end - 1)
      expect line.contains("{name} to {bank.name}") == (is_down and not is_called)
    }
  }
}

// Adds up a gateway's own rows for the last 15 minutes, apart from those of a connection that's
// down.
fn lately(findings: Report, gateway: Gateway, field: fn(Tally) -> Int) -> Int {
  var sum = 0
  for bank in 0..codes.size {
    for at in span.end - 15..span.end {
      if not findings.state.banks[bank].through(gateway).is_down(at) {
        sum += raw(findings.feeds.of(gateway), bank, at, at + 1, field)
      }
    }
  }

  sum
}

test "a gateway that mostly fails outside its incidents is either called or warned of" (seed: Int) {
  var rng = random.new(seed)
  feeds = draw(:thin, :thin, edit rng)
  findings = report_from(feeds, rng.below(span.end))
  line = findings.short_line()
  var warned = 0
  for gateway in Gateway.all {
    name = feeds.of(gateway).name
    faults = lately(findings, gateway, row => row.faults)
    stuck = lately(findings, gateway, row => row.stuck)
    attempts = lately(findings, gateway, row => row.succeeded + row.faults + row.pending)
    if faults + stuck < 20 or 2 * (faults + stuck) <= attempts or line.contains("Call {name} (") {
      continue
    }

    strikes = if stuck == 0 { "{faults} faults" } else { "{faults} faults and {stuck} stuck" }
    warning = "Warning: {name} has {strikes} in {attempts} attempts in the last 15 minutes, outside any incident."
    expect line.contains(warning) and findings.text().contains(warning)
    warned += 1
  }

  expect line.count("outside any incident") == warned
}

test "a gateway is only blamed if it still would be once its waiting results succeed" (seed: Int) {
  var rng = random.new(seed)
  feeds = draw(:slow, :slow, edit rng)
  settled = revised(feeds, was => Tally {
    ..was,
    succeeded: was.succeeded + was.waiting(),
    pending: was.stuck,
  })

  later = report_from(settled, span.start).incidents
  for incident in report_from(feeds, span.start).incidents
      .filter(each => each.cause is :gateway(_)) {
    for at in incident.sightings {
      expect later.any(each => each.cause == incident.cause and each.sightings.has(at))
    }
  }
}
