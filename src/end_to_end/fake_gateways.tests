// Two fake gateways, Alpha and Beta. Their clock begins on 2027-03-01 at 09:00 UTC, which is 10:00
// in Lagos.
import time
import server/scenarios { Behavior, FakeResponse, PeerRequest, Peers, set_peer_behavior }
import /src/sketch

// The texts go in as they are, so a test can give any JSON for `outcomes`, and escapes in `name`.
pub fn row_json(
  minute: Str,
  bank: Str,
  outcomes: Str,
  revision: Int = 1,
  name: Str? = none,
) -> Text {
  naming = name.map(given => "\"bank_name\":\"{given}\",") else ""
  "\{\"minute\":\"{minute}\",\"bank\":\"{bank}\",{naming}\"revision\":{revision},\"outcomes\":{outcomes}\}"
}

// `next` is JSON, and none leaves that field out.
fn page_json(rows: [Text], next: Str? = none) -> Text {
  ending = next.map(cursor => ",\"next\":{cursor}") else ""
  "\{\"rows\":[{rows.join(",")}]{ending}\}"
}

// The gateway sends this page for every call, whatever was asked for.
pub fn always_serve(gateway: Str, rows: [Text], next: Str? = none) {
  set_peer_behavior(gateway, Behavior { body: page_json(rows, next) })
}

data Served { gateway: Text, at: Moment, json: Text }

// Serves its rows in the order that they were added, a page at a time. `alpha_script` replaces
// Alpha's answers to some of its calls, which are numbered from 1.
pub shared type Gateways {
  rows: List<Served> = [],
  page_size: Int = 2,
  pub alpha_calls: Int = 0,
  alpha_script: Map<Int, FakeResponse> = Map(),
  has_many_accounts: Bool = false,  // so it takes any token, under any path
}

pub fn Gateways.new() -> Gateways { Gateways {} }

pub Gateways is Peers {
  fn respond(edit self, request: PeerRequest) -> FakeResponse {
    // A gateway never gets the other's token.
    if not @has_many_accounts {
      expect request.header("authorization") == "Bearer {request.peer}-token"
      expect request.route == ["GET", "outcomes"]
    }

    if request.peer == "alpha" {
      @alpha_calls += 1
      if @alpha_script.get(@alpha_calls) is some(response) { return response }
    }

    from = time.parse(request.query["from"]) else panic("from is a time")
    to = time.parse(request.query["to"]) else panic("to is a time")
    rows = @rows.filter(row => row.gateway == request.peer and from <= row.at < to)

    // The cursor has characters that only survive if they're escaped.
    first = request.query.get("cursor")?.trim_prefix("&+=").to_int() else 0
    end = min(first + @page_size, rows.size)
    next = if end < rows.size { "\"&+={end}\"" } else { "null" }
    FakeResponse { body: page_json(rows[first..end].map(row => row.json), next) }
  }
}

pub fn Gateways.serve_many_accounts(edit self) { @has_many_accounts = true }

pub fn Gateways.answer_call(edit self, number: Int, response: FakeResponse) {
  @alpha_script[number] = response
}

pub fn Gateways.add(
  edit self,
  gateway: Str,
  bank: Str,
  minutes_ago: Int,
  outcomes: Str,
  revision: Int = 1,
) {
  at = (time.parse("2027-03-01T09:00:00Z") else panic("it's a time")) - 1m * minutes_ago
  name = if bank == "057" { "Zenith" } else if bank == "058" { "GTBank" } else { "" }
  @rows.push(Served { gateway, at, json: row_json("{at}", bank, outcomes, revision, name) })
}

// Adds a bank's traffic through each gateway, with its last minute at 09:59 in Lagos.
pub fn Gateways.draw(edit self, bank: Str, alpha: Str, beta: Str) {
  @page_size = 100
  for (gateway, traffic) in [("alpha", alpha), ("beta", beta)] {
    for at, minute in sketch.minutes(traffic) {
      if minute.attempts() == 0 { continue }
      outcomes = "\{\"00\":{minute.succeeded},\"51\":{minute.mistakes},\"91\":{minute.faults},\"09\":{minute.pending}\}"
      @add(gateway, bank, traffic.size - at, outcomes)
    }
  }
}

// Gives a gateway one attempt, 20 hours ago and to another bank, so that it isn't empty.
pub fn Gateways.add_old_attempt(edit self, gateway: Str) {
  @add(gateway, "999", 20 * 60, `{"00":1}`)
}

with Peers = Gateways()

// Minute 3 is revised on a later page, and a stale copy of it comes after that.
pub fn add_revised_minutes() {
  Peers.add("alpha", "058", 3, `{"00":6,"09":4}`)
  Peers.add("alpha", "058", 2, `{"00":7,"51":2,"09":1}`)
  Peers.add("alpha", "058", 3, `{"00":9,"91":1}`, revision: 2)
  Peers.add("alpha", "058", 2, `{"00":7,"51":2,"09":1}`)
  Peers.add("alpha", "058", 3, `{"00":6,"09":4}`)
  Peers.add("beta", "058", 3, `{"00":5}`)
}
