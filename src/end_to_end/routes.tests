// What the report says of the other route around an incident.
import server/scenarios { Peers, run_command, set_peer }
import /src/main { with_gateways }
import ./fake_gateways { Gateways }

with scenarios
with Peers = Gateways()

test "a connection that failed just before its gateway is named, and gets a route" {
  with_gateways(() => {
    Peers.draw("057", "=X______", "========")
    for bank in ["011", "033", "044"] { Peers.draw(bank, "====XXXX", "========") }
    run = run_command("")
    expect run.stdout.contains("4 of 4 banks failed through it: 011, 033, 044, Zenith (057).")
    expect run.stdout.contains("Route: Beta works for 011, 033, 044, Zenith (057).")
  })
}

test "with one gateway unread, no bank is blamed and no route is offered" {
  with_gateways(() => {
    Peers.draw("058", "==XXX", "==XXX")
    expect run_command("").stdout.contains("No route is known to work.")

    set_peer("beta", :down)
    run = run_command("")
    expect run.exit_code == 3
    expect run.stdout.contains("1. 09:57, OPEN: connection from Alpha to GTBank (058)")
    expect run.stdout.contains(
      "It could be the bank, but the attempts through Beta don't settle that."
    )
    expect not run.stdout.contains("Route:")
  })
}

test "a route that has just hung is unclear, but still speaks for its gateway" {
  with_gateways(() => {
    for bank in ["011", "033"] { Peers.draw(bank, "=======XXX", "======PPPP") }
    for bank in ["044", "057"] { Peers.draw(bank, "======PPPP", "=========P") }
    run = run_command("")
    expect run.stdout.contains("""
      Call Alpha, about 011 (incident 1).
      Call Alpha, about 033 (incident 2).
      Connections at 10:00: 2 working, 2 not recovered, 4 unclear.
      """)
    expect run.stdout.count("Can't tell: the results through Beta") == 2
    expect not run.stdout.contains("Route:")
  })
}

test "when both gateways are down, neither is offered as a route" {
  with_gateways(() => {
    for bank in ["011", "033", "044"] { Peers.draw(bank, "==XXX", "==XXX") }
    run = run_command("")
    expect run.stdout.contains("Call Alpha (incident 1).\nCall Beta (incident 2).")
    expect run.stdout.contains("No route: Beta also had trouble with 011, 033, 044.")
    expect not run.stdout.contains("Route:")
  })
}

test "a past outage's other route isn't said to have worked if it was silent or in trouble" {
  (beta, verdict) = each(
    (
      "_______________",
      "Can't tell: the results through Beta are too few or too mixed for GTBank (058).",
    ),
    ("====X==========", "No route: Beta also had trouble with GTBank (058)."),
  )
  with_gateways(() => {
    Peers.add_old_attempt("beta")
    Peers.draw("058", "XXX____========", beta)
    run = run_command("")
    expect run.exit_code == 0 and not run.stdout.contains("Route:")
    expect run.stdout.contains("the attempts through Beta don't settle that.\n   {verdict}")
  })
}

test "a busy route that can't be judged isn't just said to have too few results" {
  outcomes = each(`{"00":880,"91":120}`, `{"00":880,"09":120}`)
  with_gateways(() => {
    Peers.draw("058", each("=====XXXXX", "XXXXX====="), "")
    for minutes_ago in 1..=10 { Peers.add("beta", "058", minutes_ago, outcomes) }
    expect run_command("").stdout
      .contains("the results through Beta are too few or too mixed for GTBank (058).")
  })
}

test "a busy route that's waiting on a slow gateway isn't just said to have too few results" {
  with_gateways(() => {
    Peers.draw("058", each("=====XXXXX", "XXXXX====="), "")
    for minutes_ago in 1..=10 { Peers.add("beta", "058", minutes_ago, `{"00":800,"09":200}`) }
    expect run_command("GATEWAY_B_STUCK_AFTER=10m").stdout
      .contains("the results through Beta are too few or too mixed for GTBank (058).")
  })
}
