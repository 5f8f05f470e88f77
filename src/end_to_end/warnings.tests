// The warnings about what the timeline can't see.
import server/scenarios { Peers, run_command, set_peer }
import /src/main { with_gateways }
import ./fake_gateways { Gateways }
import ./results { short_form }

with scenarios
with Peers = Gateways()

test "a gateway isn't called quiet if it has only mistakes, or couldn't be read" {
  with_gateways(() => {
    Peers.add("alpha", "058", 1, `{"51":1}`)
    set_peer("beta", :down)
    run = run_command("")
    expect run.stdout.contains("INCOMPLETE: couldn't read all of Beta's counts")
    expect not run.stdout.contains("Warning")
  })
}

test "it takes 20 stuck results to get a warning" {
  pending = each(19, 20)
  with_gateways(() => {
    for at in 0..pending { Peers.add("beta", "058", 6 + at, `{"09":1}`) }
    expect run_command("").stdout.contains("stuck pending") == (pending == 20)
  })
}

test "a gateway that has gone quiet is pointed out" {
  with_gateways(() => {
    Peers.draw("058", "=====_____", "======____")
    run = run_command("")
    expect run.stdout.contains("Warning: Alpha has reported no attempts after 09:54.")
    expect run.stdout.count("Warning") == 1
    expect run_command("--until 2027-03-01T08:00:00Z").stdout
        .count("counts: it reported no attempts")
      == 2
  })
}

test "stuck results that are too thin to judge are pointed out, but blame nobody" {
  with_gateways(() => {
    for minutes_ago in 1..=25 { Peers.add("alpha", "057", minutes_ago, `{"09":1}`) }
    for minutes_ago in 8..=30 { Peers.add("alpha", "058", minutes_ago, `{"09":1}`) }
    Peers.draw("057", "", "=====PPPPP")
    run = run_command("")
    expect run.stdout.contains(
      "Warning: Alpha has 43 results stuck pending from 09:30 to 09:54, for Zenith (057), GTBank (058)."
    )
    expect run.stdout.count("Warning") == 1 and run.stdout.contains("No open incident was found.")
  })
}

test "the warning about stuck results leaves out the minutes when a connection was down" {
  with_gateways(() => {
    for minutes_ago in 41..=60 { Peers.add("alpha", "057", minutes_ago, `{"09":1}`) }
    Peers.draw("057", "=P" + "_".repeat(30), "=")
    for minutes_ago in 1..=30 { Peers.add("alpha", "057", minutes_ago, `{"09":1}`) }
    run = run_command("")
    expect run.stdout.contains("1. 09:29, OPEN: connection from Alpha to Zenith (057)")
    expect run.stdout.contains("Alpha has 20 results stuck pending from 09:00 to 09:19, for")
  })
}

test "results that have been stuck for an hour are an incident with --last 5m" {
  with_gateways(() => {
    Peers.draw("057", "P".repeat(60), "=====")
    expect run_command("--last 5m").stdout.contains("1. 09:00, OPEN: connection from Alpha")
  })
}

test "however short the period, each blind spot that lasts until now gets its warning" {
  last = each(1..=16)
  with_gateways(() => {
    // The good minutes keep the stuck ones from being judged.
    for minutes_ago in 1..=20 {
      is_stuck = minutes_ago is 6 | 8 | 10 | 12 | 15
      Peers.add("alpha", "057", minutes_ago, if is_stuck { `{"09":4}` } else { `{"00":100}` })
    }

    for minutes_ago in 1..=20 { Peers.add("alpha", "058", minutes_ago, `{"09":2}`) }
    Peers.draw("057", "", "=" + "_".repeat(20))
    run = run_command("--last {last}m")
    expect run.stdout.contains("Warning: Beta has reported no attempts after 09:39.")
    expect run.stdout.contains("20 results stuck pending from 09:45 to 09:54, for Zenith (057).")
    expect run.stdout.contains("1. 09:40, OPEN: connection from Alpha to GTBank (058)")
  })
}

test "the warning about stuck results uses the gateway's limit, and the one about silence doesn't" {
  with_gateways(() => {
    for minutes_ago in 6..=90 {
      is_stuck = minutes_ago % 2 == 0
      Peers.add("alpha", "057", minutes_ago, if is_stuck { `{"09":4}` } else { `{"00":100}` })
    }

    run = run_command("GATEWAY_A_STUCK_AFTER=1h --last 5m")
    expect run.stdout.contains(
      "Warning: Alpha has 20 results stuck pending from 08:50 to 08:58, for"
    )
    expect run.stdout.contains("Warning: Alpha has reported no attempts after 09:54.")
  })
}

test "a gateway that fails every payment is pointed out, though no connection can be judged" {
  last = each("3h", "1m")
  warning =
    "Warning: Alpha has 30 faults in 30 attempts in the last 15 minutes, outside any incident."
  with_gateways(() => {
    for bank in ["011", "033"] { Peers.draw(bank, ",".repeat(20), ".".repeat(20)) }
    expect run_command("--last {last} --short") == short_form(0, warning)
    run = run_command("--last {last}")
    expect run.exit_code == 0 and run.stdout.contains("WAT\n{warning}\n")
  })
}

test "a warning about the last 15 minutes takes 20 faults and stuck results, and over half" {
  (faults, succeeded, is_warned) = each((9, 0, false), (10, 19, true), (10, 20, false))
  with_gateways(() => {
    Peers.draw("011", ",".repeat(faults), ".")
    Peers.draw("033", "," + "_".repeat(15), ".")
    for minutes_ago in 6..=15 { Peers.add("alpha", "044", minutes_ago, `{"09":1,"51":9}`) }
    Peers.add("alpha", "057", 1, "\{\"00\":{succeeded}\}")
    expect run_command("--short") == short_form(
      0,
      if is_warned {
        "Warning: Alpha has 10 faults and 10 stuck in 39 attempts in the last 15 minutes, outside any incident."
      } else {
        "All clear."
      },
    )
  })
}
