// The timeline: which incidents it has, and what it says of their times and recoveries.
import server/scenarios { Peers, run_command }
import /src/main { with_gateways }
import ./fake_gateways { Gateways }

with scenarios
with Peers = Gateways()

test "the whole report is right for a morning with each kind of incident" {
  with_gateways(() => {
    Peers.draw("057", "==XXX=====================XXXX", "==XXX=========================")
    Peers.draw("058", "==========XX==============XXXX", "==============================")
    Peers.draw("011", "==========================XXXX", "==============================")
    Peers.draw("033", "=====MMMMM================XXXX", "..............................")
    run = run_command("--last 30m")
    expect run.exit_code == 1
    expect run.stdout == """
      Payments from 2027-03-01 09:30 to 2027-03-01 10:00 WAT

      Call Alpha (incident 3).
      Connections at 10:00: 3 working, 4 not recovered, 1 unclear.

      1. 09:32 to 09:35 (3 minutes): bank Zenith (057)
         It failed through both gateways.
         Through Alpha: 285 faults in 300 attempts (95.0%). Usually 5.0% (assumed).
         Through Beta: 285 faults in 300 attempts (95.0%). Usually 5.0% (assumed).
         No route was known to work.

      2. 09:40 to 09:42 (2 minutes): connection from Alpha to GTBank (058)
         Through Alpha: 190 faults in 200 attempts (95.0%). Usually 5.0% (assumed).
         Route: Beta worked for GTBank (058).

      3. 09:56, OPEN: gateway Alpha
         4 of 4 banks failed through it: 011, 033, Zenith (057), GTBank (058).
         Through Alpha: 1,520 faults in 1,600 attempts (95.0%).
         Still failing as of 09:59.
         Route: Beta works for 011, Zenith (057), GTBank (058).
         Can't tell: the results through Beta are too few or too mixed for 033.

             attempts  succeeded  failed: customer  failed: fault  pending: waiting  pending: stuck
      Alpha    14,595      9,442             2,970          2,183                 0               0
      Beta      9,465      8,571               435            459                 0               0

      """
  })
}

test "a bank that goes on failing after its traffic is moved is the one to call" {
  with_gateways(() => {
    Peers.draw("058", "==XXX_____", "_____XXXXX")
    run = run_command("")
    expect run.exit_code == 1
    expect run.stdout.contains("""
      Call GTBank (058) (incident 1).
      Connections at 10:00: 0 working, 2 not recovered, 0 unclear.

      1. 09:52, OPEN: bank GTBank (058)
         It failed through both gateways.
         Through Alpha: 285 faults in 300 attempts (95.0%). Usually 5.0% (assumed).
         Through Beta: 475 faults in 500 attempts (95.0%). Usually 5.0% (assumed).
         Still failing as of 09:59.
         No route is known to work.
      """)
    expect run.stdout.count("Call ") == 1
  })
}

test "the usual level comes from the day before" {
  with_gateways(() => {
    Peers.add_old_attempt("beta")
    Peers.add("alpha", "058", 1, `{"00":800,"91":200}`)
    expect run_command("").stdout.contains("(20.0%). Usually 5.0% (assumed).")

    for hours in [10, 20, 27] { Peers.add("alpha", "058", hours * 60, `{"00":82,"91":18}`) }
    expect run_command("").exit_code == 0

    Peers.add("alpha", "058", 1, `{"00":600,"91":400}`, revision: 2)
    expect run_command("").stdout.contains("400 faults in 1,000 attempts (40.0%). Usually 18.0%.")
  })
}

test "an outage that ends in silence stays open" {
  with_gateways(() => {
    Peers.draw("058", "XX________", "==========")
    run = run_command("--last 10m")
    expect run.exit_code == 1
    expect run.stdout.contains("1. 09:50, OPEN: connection from Alpha to GTBank (058)")
    expect run.stdout.contains(
      "Last seen failing at 09:51. Nothing since is enough to show a recovery."
    )
  })
}

test "an outage from before the period is shown only if it wasn't seen to end" {
  with_gateways(() => {
    Peers.draw("057", "XX========", "==========")
    Peers.add("beta", "011", 27 * 60, `{"91":50}`)
    Peers.add("alpha", "058", 11 * 60, `{"91":50}`)
    run = run_command("--last 8m")
    expect run.exit_code == 1 and not run.stdout.contains("Zenith")
    expect run.stdout.contains("1. 2027-02-28 23:00, OPEN: connection from Alpha to GTBank (058)")
    expect run_command("--last 9m").stdout.contains("2. 09:50 to 09:52 (2 minutes)")
    expect run_command("").stdout.contains("1. 2027-02-28 07:00 or earlier, OPEN")
  })
}

test "a connection is still failing when its gateway goes down too" {
  with_gateways(() => {
    Peers.draw("057", "XXXXXXXXXXXXXXXX", "================")
    for bank in ["011", "033"] { Peers.draw(bank, "========XXXXXXXX", "================") }
    run = run_command("")
    expect run.stdout.contains(
      "Call Alpha, about Zenith (057) (incident 1).\nCall Alpha (incident 2)."
    )
    expect run.stdout.count("Still failing as of 09:59.") == 2
  })
}

test "a gateway's incident that's only open for want of traffic doesn't hide a bank's" {
  with_gateways(() => {
    for bank in ["011", "033", "044"] {
      Peers.draw(bank, "XX__________________", "====================")
    }

    Peers.draw("057", "XX===============XXX", "=================XXX")
    run = run_command("")
    expect run.stdout.contains("Call Alpha (incident 1).\nCall Zenith (057) (incident 2).\n")
    expect run.stdout.contains("Last seen failing at 09:41.")
  })
}

test "a gateway's recovery doesn't clear its silent connections" {
  with_gateways(() => {
    fine = "=".repeat(16)
    for bank in ["011", "033"] { Peers.draw(bank, "=XX=============", fine) }
    Peers.draw("057", "=XX_____________", fine)
    Peers.draw("058", "=XX________=====", fine)
    run = run_command("")
    expect run.exit_code == 1 and run.stdout.contains("7 working, 1 not recovered, 0 unclear")
    expect run.stdout.contains("1. 09:45 to 09:47 (2 minutes): gateway Alpha")
    expect run.stdout.contains("Alpha to Zenith (057) hasn't been seen to recover.")
    expect run.stdout.contains("Alpha to GTBank (058) wasn't seen to recover until 09:55.")
    expect run_command("--last 1m").stdout.contains("Zenith (057) hasn't been seen to recover.")
  })
}

test "a connection that goes down just after its gateway's recovery is named" {
  with_gateways(() => {
    fine = "=".repeat(16)
    for bank in ["011", "033", "044"] { Peers.draw(bank, "=XX=============", fine) }
    Peers.draw("058", "=XXXXX==========", fine)
    Peers.draw("057", "====X___________", fine)
    run = run_command(each("", "--last 1m"))
    expect run.exit_code == 1
      and run.stdout.contains("1. 09:45 to 09:47 (2 minutes): gateway Alpha")
    expect run.stdout.contains("Alpha to Zenith (057) hasn't been seen to recover.")
  })
}

test "a connection is listed as lagging only if it's over five minutes behind its gateway" {
  with_gateways(() => {
    fine = "=".repeat(14)
    for bank in ["011", "033", "044"] { Peers.draw(bank, "XX============", fine) }
    Peers.draw("050", "XX_____=======", fine)
    Peers.draw("057", each("XXXXXX========", "XXXXXXX======="), fine)
    Peers.draw("058", "XX______======", fine)
    Peers.draw("070", "====X=========", fine)
    run = run_command("")
    expect run.stdout.contains("7 of 7 banks failed through it")
    expect run.stdout.contains("Alpha to GTBank (058) wasn't seen to recover until 09:54.")
    expect run.stdout.count("seen to recover") == 1
  })
}

test "a bank is still failing if either route failed in the last five minutes" {
  (alpha, words) = each(
    ("XXXXXX____", "Still failing as of 09:55."),
    ("XXXXX_____", "Last seen failing at 09:54."),
  )
  with_gateways(() => {
    Peers.draw("058", alpha, "X_________")
    run = run_command("")
    expect run.stdout.contains("OPEN: bank GTBank (058)") and run.stdout.contains(words)
  })
}

test "a gateway is still failing if the one bank that was left on it is" {
  with_gateways(() => {
    for bank in ["011", "033"] { Peers.draw(bank, "XX__________", "============") }
    Peers.draw("057", "XXXXXXXXXXXX", "============")
    run = run_command("")
    expect run.stdout.contains("OPEN: gateway Alpha")
    expect run.stdout.contains("Still failing as of 09:59.")
  })
}

test "a connection that has been down all day is still an incident" {
  with_gateways(() => {
    Peers.add_old_attempt("beta")
    for hours in 0..27 { Peers.add("alpha", "058", hours * 60 + 1, `{"91":50}`) }
    run = run_command("")
    expect run.exit_code == 1 and run.stdout.contains("(100.0%). Usually over 25.0%.")
  })
}

test "a thin connection's outage is found, wherever it falls among the pools" {
  fine = "-".repeat(each(5..10))
  with_gateways(() => {
    Peers.draw("058", "XXXX{fine}xxxx", "=====")
    run = run_command("")
    expect run.exit_code == 1 and run.stdout.contains("Call Alpha, about GTBank (058)")
  })
}
