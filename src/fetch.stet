// Asks the gateways for their counts. This is the only module that uses the network.
import error
import tasks
import time
import web
import ./feed { Feed, Page }
import ./period { Period }

pub type Source { name: Text, api: web.Client }

pub fn configured_sources() -> (Source, Source) {
  a = web.from_env(url: "GATEWAY_A_URL", bearer: "GATEWAY_A_TOKEN")
  b = web.from_env(url: "GATEWAY_B_URL", bearer: "GATEWAY_B_TOKEN")
  (
    Source.new(Env.get("GATEWAY_A_NAME") else "Gateway A", a),
    Source.new(Env.get("GATEWAY_B_NAME") else "Gateway B", b),
  )
}

fn Source.new(name: Str, api: web.Client) -> Source {
  retry = web.Retry { max_attempts: 3, statuses: [429, 500, 502, 503, 504] }
  Source { name, api: web.Client { ..api, retry } }
}

// Reads the periods in order. A gateway that's down may well not answer here either, so this
// doesn't fail. It keeps the pages that came, and notes the problem.
pub fn Source.read(self, spans: [Period], time_limit: Duration) -> Feed {
  var fetched = Feed { name: @name }
  _ = tasks.within(time_limit, () => {
    for span in spans {
      @read_pages(span, edit fetched) catch e {
        fetched.problem = if tasks.is_canceled() {
          "it took over {time_limit}"
        } else {
          e.operator_message()
        }

        break
      }
    }
  })

  fetched
}

fn Source.read_pages(self, span: Period, edit fetched: Feed) {
  from = time.Timestamp.of(period.start_of(span.start))
  to = time.Timestamp.of(period.start_of(span.end))
  var page = @api.get_json<Page>("/outcomes?from={from}&to={to}"), followed = Set<Text>()
  loop {
    for row in page.rows { fetched.add(row) }

    cursor = page.next else return
    if cursor.is_empty() { return }
    if followed.has(cursor) { fail error.new(502, "its pages go round in a circle") }
    followed.add(cursor)
    page = @api.get_json<Page>("/outcomes?from={from}&to={to}&cursor={cursor}")
  }
}
