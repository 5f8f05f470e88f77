// Incidents with results that are waiting or stuck.
import server/scenarios { Peers, run_command }
import /src/main { with_gateways }
import ./fake_gateways { Gateways }
import ./results { short_form }

with scenarios
with Peers = Gateways()

test "waiting results become an incident when they're revised to faults" {
  with_gateways(() => {
    Peers.draw("058", "====P", "====P")
    run = run_command("")
    expect run.exit_code == 0 and run.stdout.contains("2 working, 0 not recovered, 0 unclear")

    for gateway in ["alpha", "beta"] {
      Peers.add(gateway, "058", 1, `{"00":5,"97":95}`, revision: 2)
    }

    expect run_command("").stdout.contains("Call GTBank (058) (incident 1).")
  })
}

test "a bank that leaves results stuck is blamed, until they're revised to successes" {
  with_gateways(() => {
    Peers.draw("058", "==XPPPPPPP", "===PPPPPP_")
    run = run_command("")
    expect run.exit_code == 1 and not run.stdout.contains("Warning")
    expect run.stdout.contains("""
      1. 09:53, OPEN: bank GTBank (058)
         It failed through both gateways.
         Through Alpha: 0 faults and 190 stuck in 700 attempts (27.1%), 475 waiting. Usually 5.0% (assumed).
         Through Beta: 0 faults and 190 stuck in 600 attempts (31.7%), 380 waiting. Usually 5.0% (assumed).
      """)

    for minutes_ago in 1..=8 {
      for gateway in ["alpha", "beta"] {
        Peers.add(gateway, "058", minutes_ago, `{"00":100}`, revision: 2)
      }
    }

    expect run_command("").exit_code == 0
  })
}

test "an incident's figures only have the stuck and the waiting results if there are some" {
  (alpha, figures) = each(
    ("XP____X", "190 faults and 95 stuck in 300 attempts (95.0%)."),
    ("X_____P", "95 faults in 200 attempts (47.5%), 95 waiting."),
    ("XP____P", "95 faults and 95 stuck in 300 attempts (63.3%), 95 waiting."),
  )
  with_gateways(() => {
    Peers.draw("058", alpha, "=======")
    expect run_command("").stdout.contains("Through Alpha: {figures} Usually")
  })
}

test "an open incident ends by saying not to resend what's pending in its figures" {
  (beta, other_alpha, cause, pending) = each(
    ("=========P", "=========P", "connection", 190),
    ("==X______P", "=========P", "bank", 285),
    ("=========P", "==X______P", "gateway", 380),
  )
  with_gateways(() => {
    Peers.draw("058", "==XP_____P", beta)
    for bank in ["011", "033"] { Peers.draw(bank, other_alpha, "==========") }
    run = run_command("")
    expect run.stdout.contains("1. 09:52, OPEN: {cause}") and run.stdout.count("resend") == 1
    expect run.stdout.contains(
      ".\n   Don't resend what's pending ({pending}): it may still go through.\n\n"
    )
  })
}

test "nothing is said of resending if the incident is over, or its figures have nothing pending" {
  (alpha, exit_code) = each(("PP========", 0), ("========XX", 1))
  with_gateways(() => {
    Peers.draw("058", alpha, "=========P")
    run = run_command("")
    expect run.exit_code == exit_code and run.stdout.contains("connection from Alpha")
    expect not run.stdout.contains("resend")
  })
}

test "a connection's usual level includes the results that it always leaves stuck" {
  with_gateways(() => {
    Peers.add_old_attempt("beta")
    Peers.add("alpha", "058", 6, `{"00":800,"09":200}`)
    expect run_command("").exit_code == 1

    for hours in [10, 20, 27] { Peers.add("alpha", "058", hours * 60, `{"00":82,"09":18}`) }
    expect run_command("").exit_code == 0
  })
}

test "a healthy bank's waiting results don't get its gateways blamed" {
  outcomes = each(`{"00":90,"09":10}`, `{"00":88,"91":2,"09":10}`, `{"09":100}`)
  with_gateways(() => {
    for bank in ["011", "033", "044"] { Peers.draw(bank, "XXX", "XXX") }
    for minutes_ago in 1..=15 {
      for gateway in ["alpha", "beta"] { Peers.add(gateway, "058", minutes_ago, outcomes) }
    }

    calls = ["011", "033", "044"].map(bank => "Call {bank} (since 09:57, 95.0% failed).")
    expect run_command("--short --stuck-after 15m") == short_form(1, calls.join(" "))
  })
}
