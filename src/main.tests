// These tests run the real main against two fake gateways, on a simulated network and clock. Each
// begins on 2027-03-01 at 09:00 UTC, which is 10:00 in Lagos.
import server/scenarios {
  Behavior, CommandResult, FakeResponse, PeerRequest, Peers, checkpoint, peer_address, run_command,
  set_peer, set_peer_behavior,
}
import ./sketch

with scenarios

// ## The fake gateways

// The texts go in as they are, so a test can give any JSON for `outcomes`, and escapes in `name`.
fn row_json(minute: Str, bank: Str, outcomes: Str, revision: Int = 1, name: Str? = none) -> Text {
  naming = name.map(given => "\"bank_name\":\"{given}\",") else ""
  "\{\"minute\":\"{minute}\",\"bank\":\"{bank}\",{naming}\"revision\":{revision},\"outcomes\":{outcomes}\}"
}

// `next` is JSON, and none leaves that field out.
fn page_json(rows: [Text], next: Str? = none) -> Text {
  ending = next.map(cursor => ",\"next\":{cursor}") else ""
  "\{\"rows\":[{rows.join(",")}]{ending}\}"
}

// The gateway sends this page for every call, whatever was asked for.
fn always_serve(gateway: Str, rows: [Text], next: Str? = none) {
  set_peer_behavior(gateway, Behavior { body: page_json(rows, next) })
}

data Served { gateway: Text, at: Moment, json: Text }

// Serves its rows in the order that they were added, a page at a time. `alpha_script` replaces
// Alpha's answers to some of its calls, which are numbered from 1.
shared type Gateways {
  rows: List<Served> = [],
  page_size: Int = 2,
  alpha_calls: Int = 0,
  alpha_script: Map<Int, FakeResponse> = Map(),
  has_many_accounts: Bool = false,  // so it takes any token, under any path
}

Gateways is Peers {
  fn respond(edit self, request: PeerRequest) -> FakeResponse {
    // A gateway never gets the other's token.
    if not @has_many_accounts {
      expect request.header("authorization") == "Bearer {request.peer}-token"
      expect request.route == ["GET", "outcomes"]
    }

    if request.peer == "alpha" {
      @alpha_calls += 1
      if @alpha_script.get(@alpha_calls) is some(response) { return response }
    }

    from = time.parse(request.query["from"]) else panic("from is a time")
    to = time.parse(request.query["to"]) else panic("to is a time")
    rows = @rows.filter(row => row.gateway == request.peer and from <= row.at < to)

    // The cursor has characters that only survive if they're escaped.
    first = request.query.get("cursor")?.trim_prefix("&+=").to_int() else 0
    end = min(first + @page_size, rows.size)
    next = if end < rows.size { "\"&+={end}\"" } else { "null" }
    FakeResponse { body: page_json(rows[first..end].map(row => row.json), next) }
  }
}

fn Gateways.serve_many_accounts(edit self) { @has_many_accounts = true }

fn Gateways.answer_call(edit self, number: Int, response: FakeResponse) {
  @alpha_script[number] = response
}

fn Gateways.add(
  edit self,
  gateway: Str,
  bank: Str,
  minutes_ago: Int,
  outcomes: Str,
  revision: Int = 1,
) {
  at = (time.parse("2027-03-01T09:00:00Z") else panic("it's a time")) - 1m * minutes_ago
  name = if bank == "057" { "Zenith" } else if bank == "058" { "GTBank" } else { "" }
  @rows.push(Served { gateway, at, json: row_json("{at}", bank, outcomes, revision, name) })
}

// Adds a bank's traffic through each gateway, with its last minute at 09:59 in Lagos.
fn Gateways.draw(edit self, bank: Str, alpha: Str, beta: Str) {
  @page_size = 100
  for (gateway, traffic) in [("alpha", alpha), ("beta", beta)] {
    for at, minute in sketch.minutes(traffic) {
      if minute.attempts() == 0 { continue }
      outcomes = "\{\"00\":{minute.succeeded},\"51\":{minute.mistakes},\"91\":{minute.faults},\"09\":{minute.pending}\}"
      @add(gateway, bank, traffic.size - at, outcomes)
    }
  }
}

// Gives a gateway one attempt, 20 hours ago and to another bank, so that it isn't empty.
fn Gateways.add_old_attempt(edit self, gateway: Str) { @add(gateway, "999", 20 * 60, `{"00":1}`) }

with Peers = Gateways {}

fn with_gateways(scene: fn()) {
  with_gateways_named(["GATEWAY_A_NAME=Alpha", "GATEWAY_B_NAME=Beta"], scene)
}

fn with_gateways_named(name_settings: [Str], scene: fn()) {
  required: [Str] = [
    "GATEWAY_A_URL={peer_address("alpha")}",
    "GATEWAY_A_TOKEN=alpha-token",
    "GATEWAY_B_URL={peer_address("beta")}",
    "GATEWAY_B_TOKEN=beta-token",
  ]
  scenarios.run(main, autostart: false, settings: required + name_settings, scene)
}

// Runs a command that has to be refused before any call, and returns how it ended.
fn run_refused(command: Str) -> CommandResult {
  since = checkpoint()
  run = run_command(command)
  expect run.exit_code == 2 and run.stdout == "" and since.outgoing_calls("GET").is_empty()
  run
}

// Returns the words of a gateway's row in the table of totals.
fn totals(run: CommandResult, gateway: Str) -> Text {
  row = run.stdout.lines().last_where(line => line.starts_with("{gateway}  ")) else ""
  row.words().list()[1..].join(" ")
}

// ## Reading the gateways

// Minute 3 is revised on a later page, and a stale copy of it comes after that.
fn add_revised_minutes() {
  Peers.add("alpha", "058", 3, `{"00":6,"09":4}`)
  Peers.add("alpha", "058", 2, `{"00":7,"51":2,"09":1}`)
  Peers.add("alpha", "058", 3, `{"00":9,"91":1}`, revision: 2)
  Peers.add("alpha", "058", 2, `{"00":7,"51":2,"09":1}`)
  Peers.add("alpha", "058", 3, `{"00":6,"09":4}`)
  Peers.add("beta", "058", 3, `{"00":5}`)
}

test "each attempt is counted once, across pages and revisions" {
  with_gateways(() => {
    add_revised_minutes()
    run = run_command("")
    expect run.exit_code == 0 and run.stderr == ""
    expect run.stdout.starts_with("Payments from 2027-03-01 07:00 to 2027-03-01 10:00 WAT\n")
    expect totals(run, "Alpha") == "20 16 2 1 1 0"
    expect totals(run, "Beta") == "5 5 0 0 0 0"
  })
}

test "each pending attempt is counted as waiting or as stuck, by its latest revision" {
  with_gateways(() => {
    Peers.add("alpha", "058", 5, `{"09":1}`)
    Peers.add("alpha", "058", 6, `{"09":2}`)
    Peers.add("alpha", "058", 7, `{"00":4,"09":4}`, revision: 2)
    Peers.add("alpha", "058", 7, `{"09":8}`)
    expect totals(run_command(""), "Alpha") == "11 4 0 0 1 6"
    expect totals(run_command("--until 2027-03-01T08:59:59Z"), "Alpha") == "11 4 0 0 3 4"
  })
}

test "whatever fails, the counts are exact or the report says that it's incomplete" {
  with_gateways(() => {
    add_revised_minutes()
    set_peer("alpha", :flaky(30))
    run = simulate(() => run_command(""))
    if run.exit_code is 137 | 143 {
      expect run.stdout == ""  // The simulation sent it SIGKILL or SIGTERM.
    } else if run.stdout.contains("INCOMPLETE") {
      expect run.exit_code == 3
    } else {
      expect run.exit_code == 0
      expect totals(run, "Alpha") == "20 16 2 1 1 0" and totals(run, "Beta") == "5 5 0 0 0 0"
    }
  })
}

test "a gateway that can't be read is named, and the other is still counted" {
  with_gateways(() => {
    add_revised_minutes()
    set_peer("alpha", each(:down, :stall, :drop, :status(401), :status(503)))
    run = run_command("")
    expect run.exit_code == 3 and totals(run, "Beta") == "5 5 0 0 0 0"
    expect run.stdout.contains("INCOMPLETE: couldn't read all of Alpha's counts")
    expect not run.stdout.contains("it reported no attempts")
    expect not (run.stdout + run.stderr).contains("-token")
  })
}

test "a gateway that answers with no rows isn't good news" {
  with_gateways(() => {
    Peers.draw("058", "=====", "")
    run = run_command("")
    expect run.exit_code == 3 and totals(run, "Alpha") == "525 490 25 10 0 0"
    expect run.stdout.contains(
      "INCOMPLETE: couldn't read all of Beta's counts: it reported no attempts in this period, or in the day before\n"
    )
    expect run.stdout.count("INCOMPLETE") == 1 and not run.stdout.contains("Warning")
  })
}

// Each row is sent for every call, whether it was asked for or not.
test "it takes one attempt of any kind, in the period or the day before, to have read a gateway" {
  (empty, other) = each(("alpha", "beta"), ("beta", "alpha"))
  (minute, outcomes, exit_code) = each(
    ("03-01T08:59", `{"00":1}`, 0),
    ("03-01T06:00", `{"51":1}`, 0),
    ("03-01T05:59", `{"91":1}`, 0),
    ("02-28T06:00", `{"09":1}`, 0),
    ("02-28T05:59", `{"00":1}`, 3),
    ("03-01T09:00", `{"00":1}`, 3),
    ("03-01T08:59", `{"00":0}`, 3),
    ("03-01T08:59", `{}`, 3),
  )
  row = row_json("2027-{minute}:00Z", "058", outcomes)
  with_gateways(() => {
    Peers.add(other, "058", 1, `{"00":5}`)
    always_serve(empty, [row])
    run = run_command("")
    expect run.exit_code == exit_code and run.stdout.contains("INCOMPLETE") == (exit_code == 3)
  })
}

test "attempts that were revised away don't count as having been reported" {
  with_gateways(() => {
    Peers.draw("058", "=", "=")
    Peers.add("beta", "058", 1, `{}`, revision: 2)
    expect run_command("").exit_code == 3
  })
}

test "a page that makes no sense is refused" {
  row = row_json("2027-03-01T08:00:00Z", "058", `{"00":5}`)
  (good, bad) = each(
    (":00Z", ":30Z"),
    ("2027", "1969"),
    ("058", " 058"),
    (":5", ":-5"),
    (":5", ":4294967296"),
    (":5", `:4294967295,"91":1`),
    (":5", `:5,"00":5`),
    (`"revision":1,`, ""),
    ("}}", "}"),
  )
  with_gateways(() => {
    Peers.add_old_attempt("alpha")
    always_serve("beta", [row])
    expect run_command("").exit_code == 0
    always_serve("beta", [row.replace(good, bad)])
    run = run_command("")
    expect run.exit_code == 3 and totals(run, "Beta") == "0 0 0 0 0 0"
    expect not run.stdout.contains("it reported no attempts")
  })
}

// Alpha has three pages for the period, and then one for the history.
test "whichever page is bad, the report is incomplete and keeps the pages before it" {
  (call, kept) =
    each((1, "0 0 0 0 0 0"), (2, "20 13 2 0 5 0"), (3, "20 16 2 1 1 0"), (4, "20 16 2 1 1 0"))
  with_gateways(() => {
    add_revised_minutes()
    Peers.answer_call(call, FakeResponse { body: `{"error":"try later"}` })
    run = run_command("")
    expect run.exit_code == 3 and totals(run, "Alpha") == kept and Peers.alpha_calls == call
  })
}

test "a call is tried three times, and no more" {
  status = each(429, 500, 502, 503, 504)
  (failures, exit_code, counted) = each((2, 0, "20 16 2 1 1 0"), (3, 3, "20 13 2 0 5 0"))
  with_gateways(() => {
    add_revised_minutes()
    for call in 2..2 + failures { Peers.answer_call(call, FakeResponse { status }) }
    run = run_command("")
    expect run.exit_code == exit_code and totals(run, "Alpha") == counted
  })
}

test "rows that weren't asked for, or are sent for both periods, aren't counted twice" {
  rows = ["09:00", "08:59", "08:50", "08:49"].map(
    minute => row_json("2027-03-01T{minute}:00Z", "058", `{"00":5}`)
  )
  with_gateways(() => {
    Peers.add_old_attempt("alpha")
    always_serve("beta", rows, next: `""`)
    run = run_command("--last 10m")
    expect run.exit_code == 0 and totals(run, "Beta") == "10 10 0 0 0 0"
  })
}

test "pages that never end don't hang the command" {
  with_gateways(() => {
    always_serve("alpha", [], next: `"again"`)
    expect run_command("").stdout.contains("its pages go round in a circle")
  })
}

test "a slow gateway is given up on, and the pages that came are kept" {
  with_gateways(() => {
    add_revised_minutes()
    set_peer("alpha", :slow(4s))
    run = run_command("--timeout 6s")
    expect run.exit_code == 3 and run.stdout.contains("it took over 6s")
    expect totals(run, "Alpha") == "20 13 2 0 5 0"
  })
}

test "a gateway that takes 12 seconds to answer is read with --timeout 5m" {
  with_gateways(() => {
    add_revised_minutes()
    set_peer("alpha", :slow(12s))
    run = run_command("--timeout 5m")
    expect run.exit_code == 0 and totals(run, "Alpha") == "20 16 2 1 1 0"
  })
}

test "whatever the time limit, a slow call is waited for and a stalled one is tried again" {
  (limit, patience) = each((15s, 10s), (1m, 20s), (5m, 100s), (30m, 10m))
  (delay, calls) = each((patience - 1s, 2), (patience + 1s, 3))
  with_gateways(() => {
    Peers.add_old_attempt("alpha")
    Peers.add_old_attempt("beta")
    Peers.answer_call(1, FakeResponse { body: `{"rows":[]}`, delay_ms: delay.ms() })
    expect run_command("--timeout {limit}").exit_code == 0 and Peers.alpha_calls == calls
  })
}

test "unknown codes are listed, without their control characters" {
  with_gateways(() => {
    Peers.add("beta", "058", 1, `{"X1":2,"\u001b[2J":1,"X2":0}`)
    run = run_command("")
    expect totals(run, "Beta") == "3 0 0 3 0 0"
    expect run.stdout.contains("Beta sent unknown codes, which count as faults: \u{fffd}[2J, X1.")
  })
}

// ## The timeline

test "the whole report is right for a morning with each kind of incident" {
  with_gateways(() => {
    Peers.draw("057", "==XXX=====================XXXX", "==XXX=========================")
    Peers.draw("058", "==========XX==============XXXX", "==============================")
    Peers.draw("011", "==========================XXXX", "==============================")
    Peers.draw("033", "=====MMMMM================XXXX", "..............................")
    run = run_command("--last 30m")
    expect run.exit_code == 1
    expect run.stdout == """
      Payments from 2027-03-01 09:30 to 2027-03-01 10:00 WAT

      Call Alpha (incident 3).
      Connections at 10:00: 3 working, 4 not recovered, 1 unclear.

      1. 09:32 to 09:35 (3 minutes): bank Zenith (057)
         It failed through both gateways.
         Through Alpha: 285 faults in 300 attempts (95.0%). Usually 5.0% (assumed).
         Through Beta: 285 faults in 300 attempts (95.0%). Usually 5.0% (assumed).
         No route was known to work.

      2. 09:40 to 09:42 (2 minutes): connection from Alpha to GTBank (058)
         Through Alpha: 190 faults in 200 attempts (95.0%). Usually 5.0% (assumed).
         Route: Beta worked for GTBank (058).

      3. 09:56, OPEN: gateway Alpha
         4 of 4 banks failed through it: 011, 033, Zenith (057), GTBank (058).
         Through Alpha: 1,520 faults in 1,600 attempts (95.0%).
         Still failing as of 09:59.
         Route: Beta works for 011, Zenith (057), GTBank (058).
         Can't tell: the results through Beta are too few or too mixed for 033.

             attempts  succeeded  failed: customer  failed: fault  pending: waiting  pending: stuck
      Alpha    14,595      9,442             2,970          2,183                 0               0
      Beta      9,465      8,571               435            459                 0               0

      """
  })
}

test "a bank that goes on failing after its traffic is moved is the one to call" {
  with_gateways(() => {
    Peers.draw("058", "==XXX_____", "_____XXXXX")
    run = run_command("")
    expect run.exit_code == 1
    expect run.stdout.contains("""
      Call GTBank (058) (incident 1).
      Connections at 10:00: 0 working, 2 not recovered, 0 unclear.

      1. 09:52, OPEN: bank GTBank (058)
         It failed through both gateways.
         Through Alpha: 285 faults in 300 attempts (95.0%). Usually 5.0% (assumed).
         Through Beta: 475 faults in 500 attempts (95.0%). Usually 5.0% (assumed).
         Still failing as of 09:59.
         No route is known to work.
      """)
    expect run.stdout.count("Call ") == 1
  })
}

test "the usual level comes from the day before" {
  with_gateways(() => {
    Peers.add_old_attempt("beta")
    Peers.add("alpha", "058", 1, `{"00":800,"91":200}`)
    expect run_command("").stdout.contains("(20.0%). Usually 5.0% (assumed).")

    for hours in [10, 20, 27] { Peers.add("alpha", "058", hours * 60, `{"00":82,"91":18}`) }
    expect run_command("").exit_code == 0

    Peers.add("alpha", "058", 1, `{"00":600,"91":400}`, revision: 2)
    expect run_command("").stdout.contains("400 faults in 1,000 attempts (40.0%). Usually 18.0%.")
  })
}

test "waiting results become an incident when they're revised to faults" {
  with_gateways(() => {
    Peers.draw("058", "====P", "====P")
    run = run_command("")
    expect run.exit_code == 0 and run.stdout.contains("2 working, 0 not recovered, 0 unclear")

    for gateway in ["alpha", "beta"] {
      Peers.add(gateway, "058", 1, `{"00":5,"97":95}`, revision: 2)
    }

    expect run_command("").stdout.contains("Call GTBank (058) (incident 1).")
  })
}

test "a bank that leaves results stuck is blamed, until they're revised to successes" {
  with_gateways(() => {
    Peers.draw("058", "==XPPPPPPP", "===PPPPPP_")
    run = run_command("")
    expect run.exit_code == 1 and not run.stdout.contains("Warning")
    expect run.stdout.contains("""
      1. 09:53, OPEN: bank GTBank (058)
         It failed through both gateways.
         Through Alpha: 0 faults and 190 stuck in 700 attempts (27.1%), 475 waiting. Usually 5.0% (assumed).
         Through Beta: 0 faults and 190 stuck in 600 attempts (31.7%), 380 waiting. Usually 5.0% (assumed).
      """)

    for minutes_ago in 1..=8 {
      for gateway in ["alpha", "beta"] {
        Peers.add(gateway, "058", minutes_ago, `{"00":100}`, revision: 2)
      }
    }

    expect run_command("").exit_code == 0
  })
}

test "an incident's figures only have the stuck and the waiting results if there are some" {
  (alpha, figures) = each(
    ("XP____X", "190 faults and 95 stuck in 300 attempts (95.0%)."),
    ("X_____P", "95 faults in 200 attempts (47.5%), 95 waiting."),
    ("XP____P", "95 faults and 95 stuck in 300 attempts (63.3%), 95 waiting."),
  )
  with_gateways(() => {
    Peers.draw("058", alpha, "=======")
    expect run_command("").stdout.contains("Through Alpha: {figures} Usually")
  })
}

test "an open incident ends by saying not to resend what's pending in its figures" {
  (beta, other_alpha, cause, pending) = each(
    ("=========P", "=========P", "connection", 190),
    ("==X______P", "=========P", "bank", 285),
    ("=========P", "==X______P", "gateway", 380),
  )
  with_gateways(() => {
    Peers.draw("058", "==XP_____P", beta)
    for bank in ["011", "033"] { Peers.draw(bank, other_alpha, "==========") }
    run = run_command("")
    expect run.stdout.contains("1. 09:52, OPEN: {cause}") and run.stdout.count("resend") == 1
    expect run.stdout.contains(
      ".\n   Don't resend what's pending ({pending}): it may still go through.\n\n"
    )
  })
}

test "nothing is said of resending if the incident is over, or its figures have nothing pending" {
  (alpha, exit_code) = each(("PP========", 0), ("========XX", 1))
  with_gateways(() => {
    Peers.draw("058", alpha, "=========P")
    run = run_command("")
    expect run.exit_code == exit_code and run.stdout.contains("connection from Alpha")
    expect not run.stdout.contains("resend")
  })
}

test "a connection's usual level includes the results that it always leaves stuck" {
  with_gateways(() => {
    Peers.add_old_attempt("beta")
    Peers.add("alpha", "058", 6, `{"00":800,"09":200}`)
    expect run_command("").exit_code == 1

    for hours in [10, 20, 27] { Peers.add("alpha", "058", hours * 60, `{"00":82,"09":18}`) }
    expect run_command("").exit_code == 0
  })
}

test "an outage that ends in silence stays open" {
  with_gateways(() => {
    Peers.draw("058", "XX________", "==========")
    run = run_command("--last 10m")
    expect run.exit_code == 1
    expect run.stdout.contains("1. 09:50, OPEN: connection from Alpha to GTBank (058)")
    expect run.stdout.contains(
      "Last seen failing at 09:51. Nothing since is enough to show a recovery."
    )
  })
}

test "an outage from before the period is shown only if it wasn't seen to end" {
  with_gateways(() => {
    Peers.draw("057", "XX========", "==========")
    Peers.add("beta", "011", 27 * 60, `{"91":50}`)
    Peers.add("alpha", "058", 11 * 60, `{"91":50}`)
    run = run_command("--last 8m")
    expect run.exit_code == 1 and not run.stdout.contains("Zenith")
    expect run.stdout.contains("1. 2027-02-28 23:00, OPEN: connection from Alpha to GTBank (058)")
    expect run_command("--last 9m").stdout.contains("2. 09:50 to 09:52 (2 minutes)")
    expect run_command("").stdout.contains("1. 2027-02-28 07:00 or earlier, OPEN")
  })
}

test "a connection is still failing when its gateway goes down too" {
  with_gateways(() => {
    Peers.draw("057", "XXXXXXXXXXXXXXXX", "================")
    for bank in ["011", "033"] { Peers.draw(bank, "========XXXXXXXX", "================") }
    run = run_command("")
    expect run.stdout.contains(
      "Call Alpha, about Zenith (057) (incident 1).\nCall Alpha (incident 2)."
    )
    expect run.stdout.count("Still failing as of 09:59.") == 2
  })
}

test "a gateway's incident that's only open for want of traffic doesn't hide a bank's" {
  with_gateways(() => {
    for bank in ["011", "033", "044"] {
      Peers.draw(bank, "XX__________________", "====================")
    }

    Peers.draw("057", "XX===============XXX", "=================XXX")
    run = run_command("")
    expect run.stdout.contains("Call Alpha (incident 1).\nCall Zenith (057) (incident 2).\n")
    expect run.stdout.contains("Last seen failing at 09:41.")
  })
}

test "a gateway's recovery doesn't clear its silent connections" {
  with_gateways(() => {
    fine = "=".repeat(16)
    for bank in ["011", "033"] { Peers.draw(bank, "=XX=============", fine) }
    Peers.draw("057", "=XX_____________", fine)
    Peers.draw("058", "=XX________=====", fine)
    run = run_command("")
    expect run.exit_code == 1 and run.stdout.contains("7 working, 1 not recovered, 0 unclear")
    expect run.stdout.contains("1. 09:45 to 09:47 (2 minutes): gateway Alpha")
    expect run.stdout.contains("Alpha to Zenith (057) hasn't been seen to recover.")
    expect run.stdout.contains("Alpha to GTBank (058) wasn't seen to recover until 09:55.")
    expect run_command("--last 1m").stdout.contains("Zenith (057) hasn't been seen to recover.")
  })
}

test "a connection that goes down just after its gateway's recovery is named" {
  with_gateways(() => {
    fine = "=".repeat(16)
    for bank in ["011", "033", "044"] { Peers.draw(bank, "=XX=============", fine) }
    Peers.draw("058", "=XXXXX==========", fine)
    Peers.draw("057", "====X___________", fine)
    run = run_command(each("", "--last 1m"))
    expect run.exit_code == 1
      and run.stdout.contains("1. 09:45 to 09:47 (2 minutes): gateway Alpha")
    expect run.stdout.contains("Alpha to Zenith (057) hasn't been seen to recover.")
  })
}

test "a connection that failed just before its gateway is named, and gets a route" {
  with_gateways(() => {
    Peers.draw("057", "=X______", "========")
    for bank in ["011", "033", "044"] { Peers.draw(bank, "====XXXX", "========") }
    run = run_command("")
    expect run.stdout.contains("4 of 4 banks failed through it: 011, 033, 044, Zenith (057).")
    expect run.stdout.contains("Route: Beta works for 011, 033, 044, Zenith (057).")
  })
}

test "with one gateway unread, no bank is blamed and no route is offered" {
  with_gateways(() => {
    Peers.draw("058", "==XXX", "==XXX")
    expect run_command("").stdout.contains("No route is known to work.")

    set_peer("beta", :down)
    run = run_command("")
    expect run.exit_code == 3
    expect run.stdout.contains("1. 09:57, OPEN: connection from Alpha to GTBank (058)")
    expect run.stdout.contains(
      "It could be the bank, but the attempts through Beta don't settle that."
    )
    expect not run.stdout.contains("Route:")
  })
}

test "a route that has just hung is unclear, but still speaks for its gateway" {
  with_gateways(() => {
    for bank in ["011", "033"] { Peers.draw(bank, "=======XXX", "======PPPP") }
    for bank in ["044", "057"] { Peers.draw(bank, "======PPPP", "=========P") }
    run = run_command("")
    expect run.stdout.contains("""
      Call Alpha, about 011 (incident 1).
      Call Alpha, about 033 (incident 2).
      Connections at 10:00: 2 working, 2 not recovered, 4 unclear.
      """)
    expect run.stdout.count("Can't tell: the results through Beta") == 2
    expect not run.stdout.contains("Route:")
  })
}

test "a healthy bank's waiting results don't get its gateways blamed" {
  outcomes = each(`{"00":90,"09":10}`, `{"00":88,"91":2,"09":10}`, `{"09":100}`)
  with_gateways(() => {
    for bank in ["011", "033", "044"] { Peers.draw(bank, "XXX", "XXX") }
    for minutes_ago in 1..=15 {
      for gateway in ["alpha", "beta"] { Peers.add(gateway, "058", minutes_ago, outcomes) }
    }

    calls = ["011", "033", "044"].map(bank => "Call {bank} (since 09:57, 95.0% failed).")
    expect run_command("--short --stuck-after 15m") == short_form(1, calls.join(" "))
  })
}

test "when both gateways are down, neither is offered as a route" {
  with_gateways(() => {
    for bank in ["011", "033", "044"] { Peers.draw(bank, "==XXX", "==XXX") }
    run = run_command("")
    expect run.stdout.contains("Call Alpha (incident 1).\nCall Beta (incident 2).")
    expect run.stdout.contains("No route: Beta also had trouble with 011, 033, 044.")
    expect not run.stdout.contains("Route:")
  })
}

test "a past outage's other route isn't said to have worked if it was silent or in trouble" {
  (beta, verdict) = each(
    (
      "_______________",
      "Can't tell: the results through Beta are too few or too mixed for GTBank (058).",
    ),
    ("====X==========", "No route: Beta also had trouble with GTBank (058)."),
  )
  with_gateways(() => {
    Peers.add_old_attempt("beta")
    Peers.draw("058", "XXX____========", beta)
    run = run_command("")
    expect run.exit_code == 0 and not run.stdout.contains("Route:")
    expect run.stdout.contains("the attempts through Beta don't settle that.\n   {verdict}")
  })
}

test "a busy route that can't be judged isn't just said to have too few results" {
  outcomes = each(`{"00":880,"91":120}`, `{"00":880,"09":120}`)
  with_gateways(() => {
    Peers.draw("058", each("=====XXXXX", "XXXXX====="), "")
    for minutes_ago in 1..=10 { Peers.add("beta", "058", minutes_ago, outcomes) }
    expect run_command("").stdout
      .contains("the results through Beta are too few or too mixed for GTBank (058).")
  })
}

test "a busy route that's waiting on a slow gateway isn't just said to have too few results" {
  with_gateways(() => {
    Peers.draw("058", each("=====XXXXX", "XXXXX====="), "")
    for minutes_ago in 1..=10 { Peers.add("beta", "058", minutes_ago, `{"00":800,"09":200}`) }
    expect run_command("GATEWAY_B_STUCK_AFTER=10m").stdout
      .contains("the results through Beta are too few or too mixed for GTBank (058).")
  })
}

test "a connection is listed as lagging only if it's over five minutes behind its gateway" {
  with_gateways(() => {
    fine = "=".repeat(14)
    for bank in ["011", "033", "044"] { Peers.draw(bank, "XX============", fine) }
    Peers.draw("050", "XX_____=======", fine)
    Peers.draw("057", each("XXXXXX========", "XXXXXXX======="), fine)
    Peers.draw("058", "XX______======", fine)
    Peers.draw("070", "====X=========", fine)
    run = run_command("")
    expect run.stdout.contains("7 of 7 banks failed through it")
    expect run.stdout.contains("Alpha to GTBank (058) wasn't seen to recover until 09:54.")
    expect run.stdout.count("seen to recover") == 1
  })
}

test "a bank is still failing if either route failed in the last five minutes" {
  (alpha, words) = each(
    ("XXXXXX____", "Still failing as of 09:55."),
    ("XXXXX_____", "Last seen failing at 09:54."),
  )
  with_gateways(() => {
    Peers.draw("058", alpha, "X_________")
    run = run_command("")
    expect run.stdout.contains("OPEN: bank GTBank (058)") and run.stdout.contains(words)
  })
}

test "a gateway is still failing if the one bank that was left on it is" {
  with_gateways(() => {
    for bank in ["011", "033"] { Peers.draw(bank, "XX__________", "============") }
    Peers.draw("057", "XXXXXXXXXXXX", "============")
    run = run_command("")
    expect run.stdout.contains("OPEN: gateway Alpha")
    expect run.stdout.contains("Still failing as of 09:59.")
  })
}

test "a connection that has been down all day is still an incident" {
  with_gateways(() => {
    Peers.add_old_attempt("beta")
    for hours in 0..27 { Peers.add("alpha", "058", hours * 60 + 1, `{"91":50}`) }
    run = run_command("")
    expect run.exit_code == 1 and run.stdout.contains("(100.0%). Usually over 25.0%.")
  })
}

test "a thin connection's outage is found, wherever it falls among the pools" {
  fine = "-".repeat(each(5..10))
  with_gateways(() => {
    Peers.draw("058", "XXXX{fine}xxxx", "=====")
    run = run_command("")
    expect run.exit_code == 1 and run.stdout.contains("Call Alpha, about GTBank (058)")
  })
}

// ## The short form

fn short_form(exit_code: Int, news: Str) -> CommandResult {
  CommandResult { exit_code, stdout: "10:00 WAT: {news}\n" }
}

test "the short form is all clear on a quiet run, and when each incident is over" {
  traffic = each("==========", "=XX=======")
  with_gateways(() => {
    Peers.draw("058", traffic, traffic)
    expect run_command("--short") == short_form(0, "All clear.")
  })
}

test "the short form has a sentence for each open incident, with all of its figures" {
  with_gateways(() => {
    for bank in ["011", "033", "044"] { Peers.draw(bank, "=".repeat(20), "=".repeat(20)) }
    Peers.draw("057", "=XXXXXXXXXXXXXXXXXXX", "====================")
    Peers.draw("058", "==========XXXXXX____", "==========XXXX=XXXXX")
    expect run_command("--short") == short_form(
      1,
      "Call Alpha, about Zenith (057) (since 09:41, 95.0% failed). Call GTBank (058) (since 09:50, 89.2% failed).",
    )
  })
}

test "a gateway's share in the short form has its working banks too" {
  with_gateways(() => {
    for bank in ["011", "033", "044"] { Peers.draw(bank, "===XX", "=====") }
    Peers.draw("058", "=====", "=====")
    expect run_command("--short") == short_form(1, "Call Alpha (since 09:58, 71.8% failed).")
  })
}

test "the short form never shows a stuck or a waiting payment as failed" {
  (alpha, shares) = each(
    ("XP____X", "63.3% failed, 31.7% stuck"),
    ("X_____P", "47.5% failed"),
    ("PPPPPPP", "27.1% stuck"),
  )
  with_gateways(() => {
    Peers.draw("011", alpha, "=======")
    Peers.draw("033", "=======", "=======")
    expect run_command("--short") == short_form(1, "Call Alpha, about 011 (since 09:53, {shares}).")
  })
}

test "the short form writes a time as the report does" {
  (hours_ago, since) = each((11, "2027-02-28 23:00"), (27, "2027-02-28 07:00 or earlier"))
  with_gateways(() => {
    Peers.draw("033", "=", "=")
    Peers.add("beta", "011", hours_ago * 60, `{"91":50}`)
    expect run_command("--short")
      == short_form(1, "Call Beta, about 011 (since {since}, 100.0% failed).")
  })
}

test "the short form is one line, whatever a bank is called" {
  escape = each(`\n`, `\r`, `\u000b`, `\f`, `\u001b`, `\u0085`, `\u2028`, `\u2029`)
  row = row_json("2027-03-01T08:59:00Z", "058", `{"91":50}`, name: "GT{escape}Bank")
  with_gateways(() => {
    Peers.draw("033", "=", "=")
    always_serve("beta", [row])
    expect run_command("--short")
      == short_form(1, "Call Beta, about GT\u{fffd}Bank (058) (since 09:59, 100.0% failed).")
  })
}

test "the short form names a gateway that couldn't be read, before any call" {
  (alpha, call) = each(("==", ""), ("=X", " Call Alpha, about 011 (since 09:59, 95.0% failed)."))
  with_gateways(() => {
    Peers.draw("011", alpha, "")
    expected = short_form(3, "INCOMPLETE: couldn't read all of Beta's counts.{call}")
    expect run_command("--short") == expected

    Peers.draw("011", "", "==")
    set_peer("beta", each(:down, :stall, :status(401)))
    expect run_command("--short") == expected

    set_peer("alpha", :down)
    expect run_command("--short --until 2027-03-01T09:00:00Z")
      == short_form(3, "INCOMPLETE: couldn't read all of Alpha's counts or Beta's counts.")
  })
}

test "the short form names the connections that haven't recovered, and that no call covers" {
  with_gateways(() => {
    fine = "=".repeat(16)
    for bank in ["011", "033"] { Peers.draw(bank, "=XX=============", fine) }
    for bank in ["044", "057"] { Peers.draw(bank, "=XX_____________", fine) }
    expect run_command("--short")
      == short_form(1, "Not seen to recover: Alpha to 044, Alpha to Zenith (057).")

    Peers.draw("058", "=", "X")
    expect run_command("--short") == short_form(
      1,
      "Call Beta, about GTBank (058) (since 09:59, 95.0% failed). Not seen to recover: Alpha to 044, Alpha to Zenith (057).",
    )
  })
}

test "the short form gives the report's warnings, with or without a call" {
  with_gateways(() => {
    Peers.draw("033", "=====_____", "==========")
    for minutes_ago in 6..=25 { Peers.add("beta", "011", minutes_ago, `{"09":1}`) }
    warnings = "Warning: Alpha has reported no attempts after 09:54. Warning: Beta has 20 results stuck pending from 09:35 to 09:54, for 011."
    expect run_command("--short") == short_form(0, warnings)

    Peers.draw("044", "", "X")
    expect run_command("--short")
      == short_form(1, "Call Beta, about 044 (since 09:59, 95.0% failed). {warnings}")
  })
}

test "--short works with the other options" {
  with_gateways(() => {
    Peers.draw("011", "=PP=======", "==========")
    options = "--last 1m --short --until 2027-03-01T08:53:59Z --timeout 5m"
    expect run_command(options).stdout == "09:53 WAT: All clear.\n"
    expect run_command("{options} --stuck-after 1m").stdout
      == "09:53 WAT: Call Alpha, about 011 (since 09:51, 47.5% stuck).\n"
  })
}

test "--short takes no value, and a bad option or setting is refused as it is without it" {
  bad = each("--last 0m", "--until 2027-03-02T00:00:00Z", "GATEWAY_A_TOKEN=", "--short=true", "yes")
  with_gateways(() => { expect run_refused("{bad} --short") == run_command(bad) })
}

// ## Blind spots

test "a gateway isn't called quiet if it has only mistakes, or couldn't be read" {
  with_gateways(() => {
    Peers.add("alpha", "058", 1, `{"51":1}`)
    set_peer("beta", :down)
    run = run_command("")
    expect run.stdout.contains("INCOMPLETE: couldn't read all of Beta's counts")
    expect not run.stdout.contains("Warning")
  })
}

test "it takes 20 stuck results to get a warning" {
  pending = each(19, 20)
  with_gateways(() => {
    for at in 0..pending { Peers.add("beta", "058", 6 + at, `{"09":1}`) }
    expect run_command("").stdout.contains("stuck pending") == (pending == 20)
  })
}

test "a gateway that has gone quiet is pointed out" {
  with_gateways(() => {
    Peers.draw("058", "=====_____", "======____")
    run = run_command("")
    expect run.stdout.contains("Warning: Alpha has reported no attempts after 09:54.")
    expect run.stdout.count("Warning") == 1
    expect run_command("--until 2027-03-01T08:00:00Z").stdout
        .count("counts: it reported no attempts")
      == 2
  })
}

test "stuck results that are too thin to judge are pointed out, but blame nobody" {
  with_gateways(() => {
    for minutes_ago in 1..=25 { Peers.add("alpha", "057", minutes_ago, `{"09":1}`) }
    for minutes_ago in 8..=30 { Peers.add("alpha", "058", minutes_ago, `{"09":1}`) }
    Peers.draw("057", "", "=====PPPPP")
    run = run_command("")
    expect run.stdout.contains(
      "Warning: Alpha has 43 results stuck pending from 09:30 to 09:54, for Zenith (057), GTBank (058)."
    )
    expect run.stdout.count("Warning") == 1 and run.stdout.contains("No open incident was found.")
  })
}

test "the warning about stuck results leaves out the minutes when a connection was down" {
  with_gateways(() => {
    for minutes_ago in 41..=60 { Peers.add("alpha", "057", minutes_ago, `{"09":1}`) }
    Peers.draw("057", "=P" + "_".repeat(30), "=")
    for minutes_ago in 1..=30 { Peers.add("alpha", "057", minutes_ago, `{"09":1}`) }
    run = run_command("")
    expect run.stdout.contains("1. 09:29, OPEN: connection from Alpha to Zenith (057)")
    expect run.stdout.contains("Alpha has 20 results stuck pending from 09:00 to 09:19, for")
  })
}

test "results that have been stuck for an hour are an incident with --last 5m" {
  with_gateways(() => {
    Peers.draw("057", "P".repeat(60), "=====")
    expect run_command("--last 5m").stdout.contains("1. 09:00, OPEN: connection from Alpha")
  })
}

test "however short the period, each blind spot that lasts until now gets its warning" {
  last = each(1..=16)
  with_gateways(() => {
    // The good minutes keep the stuck ones from being judged.
    for minutes_ago in 1..=20 {
      is_stuck = minutes_ago is 6 | 8 | 10 | 12 | 15
      Peers.add("alpha", "057", minutes_ago, if is_stuck { `{"09":4}` } else { `{"00":100}` })
    }

    for minutes_ago in 1..=20 { Peers.add("alpha", "058", minutes_ago, `{"09":2}`) }
    Peers.draw("057", "", "=" + "_".repeat(20))
    run = run_command("--last {last}m")
    expect run.stdout.contains("Warning: Beta has reported no attempts after 09:39.")
    expect run.stdout.contains("20 results stuck pending from 09:45 to 09:54, for Zenith (057).")
    expect run.stdout.contains("1. 09:40, OPEN: connection from Alpha to GTBank (058)")
  })
}

test "the warning about stuck results uses the gateway's limit, and the one about silence doesn't" {
  with_gateways(() => {
    for minutes_ago in 6..=90 {
      is_stuck = minutes_ago % 2 == 0
      Peers.add("alpha", "057", minutes_ago, if is_stuck { `{"09":4}` } else { `{"00":100}` })
    }

    run = run_command("GATEWAY_A_STUCK_AFTER=1h --last 5m")
    expect run.stdout.contains(
      "Warning: Alpha has 20 results stuck pending from 08:50 to 08:58, for"
    )
    expect run.stdout.contains("Warning: Alpha has reported no attempts after 09:54.")
  })
}

test "a gateway that fails every payment is pointed out, though no connection can be judged" {
  last = each("3h", "1m")
  warning =
    "Warning: Alpha has 30 faults in 30 attempts in the last 15 minutes, outside any incident."
  with_gateways(() => {
    for bank in ["011", "033"] { Peers.draw(bank, ",".repeat(20), ".".repeat(20)) }
    expect run_command("--last {last} --short") == short_form(0, warning)
    run = run_command("--last {last}")
    expect run.exit_code == 0 and run.stdout.contains("WAT\n{warning}\n")
  })
}

test "a warning about the last 15 minutes takes 20 faults and stuck results, and over half" {
  (faults, succeeded, is_warned) = each((9, 0, false), (10, 19, true), (10, 20, false))
  with_gateways(() => {
    Peers.draw("011", ",".repeat(faults), ".")
    Peers.draw("033", "," + "_".repeat(15), ".")
    for minutes_ago in 6..=15 { Peers.add("alpha", "044", minutes_ago, `{"09":1,"51":9}`) }
    Peers.add("alpha", "057", 1, "\{\"00\":{succeeded}\}")
    expect run_command("--short") == short_form(
      0,
      if is_warned {
        "Warning: Alpha has 10 faults and 10 stuck in 39 attempts in the last 15 minutes, outside any incident."
      } else {
        "All clear."
      },
    )
  })
}

// ## Options and settings

test "each gateway has its own limit, and --stuck-after overrides both" {
  (given, stuck_a, stuck_b) = each(
    ("", 65, 65),
    ("GATEWAY_A_STUCK_AFTER=1m", 69, 65),
    ("GATEWAY_A_STUCK_AFTER=120s GATEWAY_B_STUCK_AFTER=1h5m", 68, 5),
    ("GATEWAY_A_STUCK_AFTER= GATEWAY_B_STUCK_AFTER='  '", 65, 65),
    ("GATEWAY_A_STUCK_AFTER=1m GATEWAY_B_STUCK_AFTER=1h --stuck-after 15m", 55, 55),
    ("--stuck-after 1m --stuck-after 15m", 55, 55),
    ("--stuck-after 9000000h", 0, 0),
  )
  with_gateways(() => {
    for minutes_ago in 1..=70 {
      for gateway in ["alpha", "beta"] { Peers.add(gateway, "058", minutes_ago, `{"09":1}`) }
    }

    run = run_command(given)
    expect totals(run, "Alpha") == "70 0 0 0 {70 - stuck_a} {stuck_a}"
    expect totals(run, "Beta") == "70 0 0 0 {70 - stuck_b} {stuck_b}"
  })
}

test "a bad limit is named and refused before any call, even if it's overridden" {
  name = each("--stuck-after", "GATEWAY_A_STUCK_AFTER", "GATEWAY_B_STUCK_AFTER")
  limit = each("0m", "90s", "-5m", "5", "soon", "99999999999999h")
  override = each("", "--stuck-after 5m")
  with_gateways(() => {
    expect run_refused("{name}={limit} {override}").stderr.contains(name)
  })
}

test "--last and --until choose the minutes" {
  with_gateways(() => {
    add_revised_minutes()
    expect totals(run_command("--last 2m"), "Alpha") == "10 7 2 0 1 0"
    expect totals(run_command("--until 2027-03-01T09:58:59+01:00"), "Alpha") == "10 9 0 1 0 0"
  })
}

test "the gateways' names and the time limit have defaults" {
  with_gateways_named([], () => {
    Peers.add_old_attempt("alpha")
    for minutes_ago in 1..40 { Peers.add("beta", "058", minutes_ago, `{"00":1}`) }
    set_peer("beta", :slow(4s))
    run = run_command("")
    expect run.stdout.contains("couldn't read all of Gateway B's counts: it took over 60s\n")
    expect run.stdout.contains("Warning: Gateway A has reported no attempts")
  })
}

test "a gateway whose name is blank gets the default name" {
  with_gateways(() => {
    Peers.draw("058", "X", "=")
    Peers.draw("057", "=", "X")
    run = run_command("GATEWAY_A_NAME= GATEWAY_B_NAME=")
    expect run.stdout.contains("Call Gateway A, about GTBank (058)")
    expect run.stdout.contains("Call Gateway B, about Zenith (057)")
  })
}

test "a bad option or setting exits with 2 before any call" {
  bad = each(
    "--last 90s",
    "--last 0m",
    "--last 900000h",
    "--timeout 0s",
    "--until 2027-03-02T00:00:00Z",
    "--until noon",
    "GATEWAY_B_URL=nonsense",
    "GATEWAY_A_TOKEN=",
  )
  with_gateways(() => { _ = run_refused(bad) })
}

test "one gateway's URL and token in both settings are refused" {
  url = peer_address("alpha") + each("", "/")
  with_gateways(() => {
    Peers.draw("058", "==XXX", "=====")
    run = run_refused("GATEWAY_B_URL={url} GATEWAY_B_TOKEN=alpha-token")
    expect ["A_URL", "B_URL", "A_TOKEN", "B_TOKEN"].all(
      name => run.stderr.contains("GATEWAY_{name}")
    )
    expect not run.stderr.contains("alpha-token")
  })
}

test "settings are refused just when their URLs and their tokens both match" {
  (path_a, path_b, is_same_url) = each(
    ("", "", true),
    ("//", "", true),
    ("/api", "/api/", true),
    ("/api/", "/api///", true),
    ("/api", "", false),
    ("/api", "/API", false),
    ("/api/a", "/api/b/", false),
  )
  token_b = each("secret", "Secret", "secret/", "secre")
  url = peer_address("alpha")
  given = "GATEWAY_A_URL={url}{path_a} GATEWAY_A_TOKEN=secret GATEWAY_B_URL={url}{path_b} GATEWAY_B_TOKEN={token_b}"
  with_gateways(() => {
    Peers.serve_many_accounts()
    Peers.add("alpha", "058", 1, `{"00":5}`)
    if is_same_url and token_b == "secret" {
      expect not run_refused(given).stderr.contains("ecre")
    } else {
      since = checkpoint()
      run = run_command(given)
      expect not (run.stdout + run.stderr).contains("ecre")
      expect run.exit_code == 0 and since.outgoing_calls("GET").size == 4
      expect totals(run, "Alpha") == "5 5 0 0 0 0" and totals(run, "Beta") == "5 5 0 0 0 0"
    }
  })
}
