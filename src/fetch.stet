// Asks the gateways for their counts. This is the only module that uses the network.
import error
import settings
import tasks
import time
import web
import ./feed { Feed, Page, Row }
import ./ledger { Entry, Slot }
import ./period { Period, WholeMinutes }

const max_tries = 3
const min_try_time = 10s

pub type Source { name: Text, stuck_after: Size, api: web.Client }

// `stuck_after` overrides both gateways' own limits.
pub fn configured_sources(time_limit: Duration, stuck_after: WholeMinutes?) -> (Source, Source) {
  a = web.from_env(url: "GATEWAY_A_URL", bearer: "GATEWAY_A_TOKEN")
  b = web.from_env(url: "GATEWAY_B_URL", bearer: "GATEWAY_B_TOKEN")

  // Reading one gateway twice would let its word alone blame a bank.
  url_a = settings.url("GATEWAY_A_URL") else panic("from_env has read it")
  url_b = settings.url("GATEWAY_B_URL") else panic("from_env has read it")
  if without_trailing_slashes(url_a) == without_trailing_slashes(url_b) and have_one_token(a, b) {
    fail error.other(
      "GATEWAY_A_URL and GATEWAY_A_TOKEN are the same as GATEWAY_B_URL and GATEWAY_B_TOKEN, so one gateway would be read twice"
    )
  }

  limit_a = stuck_limit("GATEWAY_A_STUCK_AFTER", stuck_after)
  limit_b = stuck_limit("GATEWAY_B_STUCK_AFTER", stuck_after)
  (
    Source.new(name_or(Env.get("GATEWAY_A_NAME") else "", "Gateway A"), limit_a, a, time_limit),
    Source.new(name_or(Env.get("GATEWAY_B_NAME") else "", "Gateway B"), limit_b, b, time_limit),
  )
}

// Returns the limit in minutes. A bad setting is refused even if it's overridden.
fn stuck_limit(setting: Literal, override: WholeMinutes?) -> Size {
  own = own_limit(setting)
  limit = override else own else return feed.default_stuck_after
  limit.seconds() / 60
}

fn own_limit(setting: Literal) -> WholeMinutes? {
  if (try settings.text(setting)).is_blank() { return none }
  WholeMinutes.of(try settings.duration(setting))
    else fail settings.invalid(setting, "must be one or more whole minutes")
}

fn without_trailing_slashes(url: Str) -> Str {
  var rest = url
  while rest.strip_suffix("/") is some(shorter) { rest = shorter }
  rest
}

// A token can only be compared by way of this opt-out. Nothing but the answer leaves here.
fn have_one_token(a: web.Client, b: web.Client) -> Bool {
  a.auth is some(auth_a) and b.auth is some(auth_b) and auth_a.any_secrets() == auth_b.any_secrets()
}

fn name_or(name: Str, fallback: Str) -> Text {
  if name.is_blank() { fallback } else { name }
}

fn Source.new(name: Str, stuck_after: Size, api: web.Client, time_limit: Duration) -> Source {
  retry = web.Retry { max_attempts: max_tries, statuses: [429, 500, 502, 503, 504] }
  timeout = max(time_limit / max_tries, min_try_time)
  Source { name, stuck_after, api: web.Client { ..api, retry, timeout } }
}

// Reads the periods in order. A gateway that's down may well not answer here either, so this
// doesn't fail. It keeps the pages that came, and notes the problem.
pub fn Source.read(self, spans: [Period], time_limit: Duration) -> Feed {
  claim result.stuck_after == @stuck_after

  // No fetched row is lost, except to a revision that's at least as high.
  claim has_every_row(result)

  // Each minute that's counted has the attempts of just one fetched row.
  claim every slot, entry in result.ledger.entries { was_fetched(slot, entry) }

  // There's a problem unless every period was read to its end, and only if a call went wrong or
  // there were no attempts.
  claim (result.problem is none)
    == (Source.read_pages never failed
      and any span in spans { result.ledger.has_an_attempt_in(span) })
  claim if result.problem is none {
    every span in spans { Source.read_pages(span: span) returned _ }
  }

  var fetched = Feed { name: @name, stuck_after: @stuck_after }
  _ = tasks.within(time_limit, () => {
    @read_spans(spans, edit fetched) catch e {
      fetched.problem = if tasks.is_canceled() {
        "it took over {time_limit}"
      } else {
        e.operator_message()
      }
    }
  })

  // The wrong account's token may well get empty lists, and not an error.
  if fetched.problem is none and not spans.any(span => fetched.ledger.has_attempts(span)) {
    fetched.problem = "it reported no attempts in this period, or in the day before"
  }

  fetched
}

fn Source.read_spans(self, spans: [Period], edit fetched: Feed) {
  claim adds_the_pages(old fetched, fetched)

  for span in spans {
    invariant adds_the_pages(old fetched, fetched)

    @read_pages(span, edit fetched)
  }
}

fn Source.read_pages(self, span: Period, edit fetched: Feed) {
  claim adds_the_pages(old fetched, fetched)

  // It starts at the first page and skips none.
  claim before Source.page(_, asked, cursor) {
    asked == span
      and if cursor is none {
        Source.page never called
      } else {
        last Source.page returned previous and previous.next == cursor
      }
  }

  // It only succeeds if every page came, and the last one said that it was the last.
  claim if succeeds { web.Client.get_json never failed }
  claim if succeeds {
    last web.Client.get_json<Page> returned final and (final.next else "") == ""
  }

  var next: Text? = none, followed = Set<Text>()
  loop {
    invariant adds_the_pages(old fetched, fetched)

    page = @page(span, next)
    fetched.add_page(page)

    cursor = page.next else return
    if cursor.is_empty() { return }
    if followed.has(cursor) { fail error.new(502, "its pages go round in a circle") }
    followed.add(cursor)
    next = cursor
  }
}

fn Source.page(self, span: Period, next: Text?) -> Page {
  from = time.Timestamp.of(period.start_of(span.start))
  to = time.Timestamp.of(period.start_of(span.end))
  match next {
    some(cursor) => @api.get_json<Page>("/outcomes?from={from}&to={to}&cursor={cursor}")
    none => @api.get_json<Page>("/outcomes?from={from}&to={to}")
  }
}

// The feed has gained the rows of the pages that came, and nothing else.
spec fn adds_the_pages(before: Feed, after: Feed) -> Bool {
  has_every_row(after)
    and (every row: Row {
      if before.has_seen(row) { after.has_seen(row) }
    })
    and every slot, entry in after.ledger.entries {
      before.ledger.entries.get(slot) == entry or was_fetched(slot, entry)
    }
}

spec fn has_every_row(fetched: Feed) -> Bool {
  every web.Client.get_json<Page> returned page {
    every row in page.rows { fetched.has_seen(row) }
  }
}

spec fn was_fetched(slot: Slot, entry: Entry) -> Bool {
  any web.Client.get_json<Page> returned page { page.has(slot, entry) }
}
