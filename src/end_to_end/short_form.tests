// The one line that --short prints.
import server/scenarios { Peers, run_command, set_peer }
import /src/main { with_gateways }
import ./fake_gateways { Gateways, always_serve, row_json }
import ./results { run_refused, short_form }

with scenarios
with Peers = Gateways()

test "the short form is all clear on a quiet run, and when each incident is over" {
  traffic = each("==========", "=XX=======")
  with_gateways(() => {
    Peers.draw("058", traffic, traffic)
    expect run_command("--short") == short_form(0, "All clear.")
  })
}

test "the short form has a sentence for each open incident, with all of its figures" {
  with_gateways(() => {
    for bank in ["011", "033", "044"] { Peers.draw(bank, "=".repeat(20), "=".repeat(20)) }
    Peers.draw("057", "=XXXXXXXXXXXXXXXXXXX", "====================")
    Peers.draw("058", "==========XXXXXX____", "==========XXXX=XXXXX")
    expect run_command("--short") == short_form(
      1,
      "Call Alpha, about Zenith (057) (since 09:41, 95.0% failed). Call GTBank (058) (since 09:50, 89.2% failed).",
    )
  })
}

test "a gateway's share in the short form has its working banks too" {
  with_gateways(() => {
    for bank in ["011", "033", "044"] { Peers.draw(bank, "===XX", "=====") }
    Peers.draw("058", "=====", "=====")
    expect run_command("--short") == short_form(1, "Call Alpha (since 09:58, 71.8% failed).")
  })
}

test "the short form never shows a stuck or a waiting payment as failed" {
  (alpha, shares) = each(
    ("XP____X", "63.3% failed, 31.7% stuck"),
    ("X_____P", "47.5% failed"),
    ("PPPPPPP", "27.1% stuck"),
  )
  with_gateways(() => {
    Peers.draw("011", alpha, "=======")
    Peers.draw("033", "=======", "=======")
    expect run_command("--short") == short_form(1, "Call Alpha, about 011 (since 09:53, {shares}).")
  })
}

test "the short form writes a time as the report does" {
  (hours_ago, since) = each((11, "2027-02-28 23:00"), (27, "2027-02-28 07:00 or earlier"))
  with_gateways(() => {
    Peers.draw("033", "=", "=")
    Peers.add("beta", "011", hours_ago * 60, `{"91":50}`)
    expect run_command("--short")
      == short_form(1, "Call Beta, about 011 (since {since}, 100.0% failed).")
  })
}

test "the short form is one line, whatever a bank is called" {
  escape = each(`\n`, `\r`, `\u000b`, `\f`, `\u001b`, `\u0085`, `\u2028`, `\u2029`)
  row = row_json("2027-03-01T08:59:00Z", "058", `{"91":50}`, name: "GT{escape}Bank")
  with_gateways(() => {
    Peers.draw("033", "=", "=")
    always_serve("beta", [row])
    expect run_command("--short")
      == short_form(1, "Call Beta, about GT\u{fffd}Bank (058) (since 09:59, 100.0% failed).")
  })
}

test "the short form names a gateway that couldn't be read, before any call" {
  (alpha, call) = each(("==", ""), ("=X", " Call Alpha, about 011 (since 09:59, 95.0% failed)."))
  with_gateways(() => {
    Peers.draw("011", alpha, "")
    expected = short_form(3, "INCOMPLETE: couldn't read all of Beta's counts.{call}")
    expect run_command("--short") == expected

    Peers.draw("011", "", "==")
    set_peer("beta", each(:down, :stall, :status(401)))
    expect run_command("--short") == expected

    set_peer("alpha", :down)
    expect run_command("--short --until 2027-03-01T09:00:00Z")
      == short_form(3, "INCOMPLETE: couldn't read all of Alpha's counts or Beta's counts.")
  })
}

test "the short form names the connections that haven't recovered, and that no call covers" {
  with_gateways(() => {
    fine = "=".repeat(16)
    for bank in ["011", "033"] { Peers.draw(bank, "=XX=============", fine) }
    for bank in ["044", "057"] { Peers.draw(bank, "=XX_____________", fine) }
    expect run_command("--short")
      == short_form(1, "Not seen to recover: Alpha to 044, Alpha to Zenith (057).")

    Peers.draw("058", "=", "X")
    expect run_command("--short") == short_form(
      1,
      "Call Beta, about GTBank (058) (since 09:59, 95.0% failed). Not seen to recover: Alpha to 044, Alpha to Zenith (057).",
    )
  })
}

test "the short form gives the report's warnings, with or without a call" {
  with_gateways(() => {
    Peers.draw("033", "=====_____", "==========")
    for minutes_ago in 6..=25 { Peers.add("beta", "011", minutes_ago, `{"09":1}`) }
    warnings = "Warning: Alpha has reported no attempts after 09:54. Warning: Beta has 20 results stuck pending from 09:35 to 09:54, for 011."
    expect run_command("--short") == short_form(0, warnings)

    Peers.draw("044", "", "X")
    expect run_command("--short")
      == short_form(1, "Call Beta, about 044 (since 09:59, 95.0% failed). {warnings}")
  })
}

test "--short works with the other options" {
  with_gateways(() => {
    Peers.draw("011", "=PP=======", "==========")
    options = "--last 1m --short --until 2027-03-01T08:53:59Z --timeout 5m"
    expect run_command(options).stdout == "09:53 WAT: All clear.\n"
    expect run_command("{options} --stuck-after 1m").stdout
      == "09:53 WAT: Call Alpha, about 011 (since 09:51, 47.5% stuck).\n"
  })
}

test "--short takes no value, and a bad option or setting is refused as it is without it" {
  bad = each("--last 0m", "--until 2027-03-02T00:00:00Z", "GATEWAY_A_TOKEN=", "--short=true", "yes")
  with_gateways(() => { expect run_refused("{bad} --short") == run_command(bad) })
}
