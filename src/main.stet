// outage [--last 3h] [--until TIME] [--stuck-after 5m] [--timeout 1m] [--short]
//
// Reads two payment gateways' counts, and says whose fault the failures are.
import cli
import client
import io
import tasks
import time
import ./feed { Feed, Feeds }
import ./fetch
import ./period { Minute, Period, WholeMinutes }
import ./report { Report }
import ./usual

// Works out whether failed payments belong to a gateway, a bank or one connection between them.
// Set GATEWAY_A_URL, GATEWAY_A_TOKEN, GATEWAY_B_URL and GATEWAY_B_TOKEN first.
data Options is cli.Cli {
  last: WholeMinutes = 3h,  // how far back to look
  // look back from this time and not from now, as in 2027-01-08T14:00:00+01:00
  until: time.Timestamp?,
  // how long a result may be pending, in place of each gateway's STUCK_AFTER (5m by default)
  stuck_after: List<WholeMinutes>,
  timeout: TimeLimit = 1m,  // how long to spend reading the gateways
  short: Bool,              // print one line, for a chat channel, in place of the report
}

type TimeLimit = Duration where it > 0s, "must be more than 0s"

table Exit    | code: u8 {
  all_clear   | 0
  trouble     | 1
  bad_setting | 2
  incomplete  | 3
}

table exit_for(is_complete: Bool, has_open_trouble: Bool) -> Exit {
  false | _     => :incomplete
  true  | true  => :trouble
  true  | false => :all_clear
}

// Returns the history, and then the period to report on. The minute that's still running is left
// out.
fn Options.periods(self, now: Moment) -> (Period, Period) {
  claim if succeeds {
    result.0.size() == 24 * 60 and result.0.end == result.1.start
  }

  claim if succeeds { result.1.size() * 60 == @last.seconds() }
  claim if succeeds {
    0 <= (@until?.moment() else now).seconds() - result.1.end * 60 < 60
  }

  until = @until?.moment() else now
  if until > now { fail cli.invalid("outage", "--until is in the future") }
  too_early = cli.invalid("outage", "the period begins too early")
  end = period.minute_of(until) else fail too_early
  start = Minute.of(end - @last.seconds() / 60) else fail too_early
  history_start = Minute.of(start - usual.history_minutes) else fail too_early
  (Period { start: history_start, end: start }, Period { start, end })
}

fn main() -> u8 {
  // The report is made from each gateway's own answers, for the period and its history.
  claim before Report.new(given, before, during) {
    any fetch.configured_sources returned sources {
      was_read(sources.0, [during, before], given.a)
        and was_read(sources.1, [during, before], given.b)
    }
  }

  // It only exits with 0 if both gateways were read in full and all trouble is over, or for --help.
  claim Report.new returned _ or cli.read failed _ or result == 2
  claim every Report.new(given, _, _) returned made {
    result
      == if given.a.problem is not none or given.b.problem is not none {
        3
      } else if made.is_all_over() {
        0
      } else {
        1
      }
  }

  // Nor does it ever exit with 0 or 1 unless both gateways reported attempts.
  claim every Report.new(given, _, _) returned made {
    result == 3
      or (given.a.ledger.has_an_attempt_in(made.watched)
        and given.b.ledger.has_an_attempt_in(made.watched))
  }

  options = cli.read<Options>("outage") catch e { return cli.report(e) }
  (history, span) = options.periods(Clock.now()) catch e { return cli.report(e) }

  // --stuck-after is read as a list so that each use of it is checked, and not just the last.
  stuck_after = options.stuck_after.last()
  (source_a, source_b) = fetch.configured_sources(options.timeout, stuck_after) catch e {
    return io.report(Exit.bad_setting.code, "outage: {e}")
  }

  // The report says what went wrong with a call, so the client needn't log it. The history comes
  // last, since it matters less if a gateway stops answering.
  (a, b) = with Http = client.new_pool(quiet: true) {
    tasks.all(
      () => source_a.read([span, history], options.timeout),
      () => source_b.read([span, history], options.timeout),
    )
  }

  prove a.problem is not none
    or a.ledger.has_an_attempt_in(span)
    or a.ledger.has_an_attempt_in(history)
  prove b.problem is not none
    or b.ledger.has_an_attempt_in(span)
    or b.ledger.has_an_attempt_in(history)
  feeds = Feeds { a, b }
  findings = Report(feeds, history, span)
  if options.short {
    Console.print(findings.short_line())
  } else {
    for line in findings.text().lines() { Console.print(line) }
  }

  exit_for(feeds.is_complete(), findings.has_open_trouble()).code
}

spec fn was_read(source: fetch.Source, spans: [Period], fetched: Feed) -> Bool {
  any fetch.Source.read(asked, asked_for, _) returned answer {
    identical(asked, source) and asked_for == spans and identical(answer, fetched)
  }
}
