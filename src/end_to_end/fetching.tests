// Reading the gateways' pages, and what happens when that goes wrong.
import server/scenarios { FakeResponse, Peers, run_command, set_peer }
import /src/main { with_gateways }
import ./fake_gateways { Gateways, add_revised_minutes, always_serve, row_json }
import ./results { totals }

with scenarios
with Peers = Gateways()

test "each attempt is counted once, across pages and revisions" {
  with_gateways(() => {
    add_revised_minutes()
    run = run_command("")
    expect run.exit_code == 0 and run.stderr == ""
    expect run.stdout.starts_with("Payments from 2027-03-01 07:00 to 2027-03-01 10:00 WAT\n")
    expect totals(run, "Alpha") == "20 16 2 1 1 0"
    expect totals(run, "Beta") == "5 5 0 0 0 0"
  })
}

test "each pending attempt is counted as waiting or as stuck, by its latest revision" {
  with_gateways(() => {
    Peers.add("alpha", "058", 5, `{"09":1}`)
    Peers.add("alpha", "058", 6, `{"09":2}`)
    Peers.add("alpha", "058", 7, `{"00":4,"09":4}`, revision: 2)
    Peers.add("alpha", "058", 7, `{"09":8}`)
    expect totals(run_command(""), "Alpha") == "11 4 0 0 1 6"
    expect totals(run_command("--until 2027-03-01T08:59:59Z"), "Alpha") == "11 4 0 0 3 4"
  })
}

test "whatever fails, the counts are exact or the report says that it's incomplete" {
  with_gateways(() => {
    add_revised_minutes()
    set_peer("alpha", :flaky(30))
    run = simulate(() => run_command(""))
    if run.exit_code is 137 | 143 {
      expect run.stdout == ""  // The simulation sent it SIGKILL or SIGTERM.
    } else if run.stdout.contains("INCOMPLETE") {
      expect run.exit_code == 3
    } else {
      expect run.exit_code == 0
      expect totals(run, "Alpha") == "20 16 2 1 1 0" and totals(run, "Beta") == "5 5 0 0 0 0"
    }
  })
}

test "a gateway that can't be read is named, and the other is still counted" {
  with_gateways(() => {
    add_revised_minutes()
    set_peer("alpha", each(:down, :stall, :drop, :status(401), :status(503)))
    run = run_command("")
    expect run.exit_code == 3 and totals(run, "Beta") == "5 5 0 0 0 0"
    expect run.stdout.contains("INCOMPLETE: couldn't read all of Alpha's counts")
    expect not run.stdout.contains("it reported no attempts")
    expect not (run.stdout + run.stderr).contains("-token")
  })
}

test "a gateway that answers with no rows isn't good news" {
  with_gateways(() => {
    Peers.draw("058", "=====", "")
    run = run_command("")
    expect run.exit_code == 3 and totals(run, "Alpha") == "525 490 25 10 0 0"
    expect run.stdout.contains(
      "INCOMPLETE: couldn't read all of Beta's counts: it reported no attempts in this period, or in the day before\n"
    )
    expect run.stdout.count("INCOMPLETE") == 1 and not run.stdout.contains("Warning")
  })
}

// Each row is sent for every call, whether it was asked for or not.
test "it takes one attempt of any kind, in the period or the day before, to have read a gateway" {
  (empty, other) = each(("alpha", "beta"), ("beta", "alpha"))
  (minute, outcomes, exit_code) = each(
    ("03-01T08:59", `{"00":1}`, 0),
    ("03-01T06:00", `{"51":1}`, 0),
    ("03-01T05:59", `{"91":1}`, 0),
    ("02-28T06:00", `{"09":1}`, 0),
    ("02-28T05:59", `{"00":1}`, 3),
    ("03-01T09:00", `{"00":1}`, 3),
    ("03-01T08:59", `{"00":0}`, 3),
    ("03-01T08:59", `{}`, 3),
  )
  row = row_json("2027-{minute}:00Z", "058", outcomes)
  with_gateways(() => {
    Peers.add(other, "058", 1, `{"00":5}`)
    always_serve(empty, [row])
    run = run_command("")
    expect run.exit_code == exit_code and run.stdout.contains("INCOMPLETE") == (exit_code == 3)
  })
}

test "attempts that were revised away don't count as having been reported" {
  with_gateways(() => {
    Peers.draw("058", "=", "=")
    Peers.add("beta", "058", 1, `{}`, revision: 2)
    expect run_command("").exit_code == 3
  })
}

test "a page that makes no sense is refused" {
  row = row_json("2027-03-01T08:00:00Z", "058", `{"00":5}`)
  (good, bad) = each(
    (":00Z", ":30Z"),
    ("2027", "1969"),
    ("058", " 058"),
    (":5", ":-5"),
    (":5", ":4294967296"),
    (":5", `:4294967295,"91":1`),
    (":5", `:5,"00":5`),
    (`"revision":1,`, ""),
    ("}}", "}"),
  )
  with_gateways(() => {
    Peers.add_old_attempt("alpha")
    always_serve("beta", [row])
    expect run_command("").exit_code == 0
    always_serve("beta", [row.replace(good, bad)])
    run = run_command("")
    expect run.exit_code == 3 and totals(run, "Beta") == "0 0 0 0 0 0"
    expect not run.stdout.contains("it reported no attempts")
  })
}

// Alpha has three pages for the period, and then one for the history.
test "whichever page is bad, the report is incomplete and keeps the pages before it" {
  (call, kept) =
    each((1, "0 0 0 0 0 0"), (2, "20 13 2 0 5 0"), (3, "20 16 2 1 1 0"), (4, "20 16 2 1 1 0"))
  with_gateways(() => {
    add_revised_minutes()
    Peers.answer_call(call, FakeResponse { body: `{"error":"try later"}` })
    run = run_command("")
    expect run.exit_code == 3 and totals(run, "Alpha") == kept and Peers.alpha_calls == call
  })
}

test "a call is tried three times, and no more" {
  status = each(429, 500, 502, 503, 504)
  (failures, exit_code, counted) = each((2, 0, "20 16 2 1 1 0"), (3, 3, "20 13 2 0 5 0"))
  with_gateways(() => {
    add_revised_minutes()
    for call in 2..2 + failures { Peers.answer_call(call, FakeResponse { status }) }
    run = run_command("")
    expect run.exit_code == exit_code and totals(run, "Alpha") == counted
  })
}

test "rows that weren't asked for, or are sent for both periods, aren't counted twice" {
  rows = ["09:00", "08:59", "08:50", "08:49"].map(
    minute => row_json("2027-03-01T{minute}:00Z", "058", `{"00":5}`)
  )
  with_gateways(() => {
    Peers.add_old_attempt("alpha")
    always_serve("beta", rows, next: `""`)
    run = run_command("--last 10m")
    expect run.exit_code == 0 and totals(run, "Beta") == "10 10 0 0 0 0"
  })
}

test "pages that never end don't hang the command" {
  with_gateways(() => {
    always_serve("alpha", [], next: `"again"`)
    expect run_command("").stdout.contains("its pages go round in a circle")
  })
}

test "a slow gateway is given up on, and the pages that came are kept" {
  with_gateways(() => {
    add_revised_minutes()
    set_peer("alpha", :slow(4s))
    run = run_command("--timeout 6s")
    expect run.exit_code == 3 and run.stdout.contains("it took over 6s")
    expect totals(run, "Alpha") == "20 13 2 0 5 0"
  })
}

test "a gateway that takes 12 seconds to answer is read with --timeout 5m" {
  with_gateways(() => {
    add_revised_minutes()
    set_peer("alpha", :slow(12s))
    run = run_command("--timeout 5m")
    expect run.exit_code == 0 and totals(run, "Alpha") == "20 16 2 1 1 0"
  })
}

test "whatever the time limit, a slow call is waited for and a stalled one is tried again" {
  (limit, patience) = each((15s, 10s), (1m, 20s), (5m, 100s), (30m, 10m))
  (delay, calls) = each((patience - 1s, 2), (patience + 1s, 3))
  with_gateways(() => {
    Peers.add_old_attempt("alpha")
    Peers.add_old_attempt("beta")
    Peers.answer_call(1, FakeResponse { body: `{"rows":[]}`, delay_ms: delay.ms() })
    expect run_command("--timeout {limit}").exit_code == 0 and Peers.alpha_calls == calls
  })
}

test "unknown codes are listed, without their control characters" {
  with_gateways(() => {
    Peers.add("beta", "058", 1, `{"X1":2,"\u001b[2J":1,"X2":0}`)
    run = run_command("")
    expect totals(run, "Beta") == "3 0 0 3 0 0"
    expect run.stdout.contains("Beta sent unknown codes, which count as faults: \u{fffd}[2J, X1.")
  })
}
