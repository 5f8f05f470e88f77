// Runs the real main against two fake gateways, on a simulated network and clock. The tests here
// are of its options and settings, and the rest are in end_to_end/.
import server/scenarios { Peers, checkpoint, peer_address, run_command, set_peer }
import ./end_to_end/fake_gateways { Gateways, add_revised_minutes }
import ./end_to_end/results { run_refused, totals }

with scenarios
with Peers = Gateways()

pub fn with_gateways(scene: fn()) {
  with_gateways_named(["GATEWAY_A_NAME=Alpha", "GATEWAY_B_NAME=Beta"], scene)
}

fn with_gateways_named(name_settings: [Str], scene: fn()) {
  required: [Str] = [
    "GATEWAY_A_URL={peer_address("alpha")}",
    "GATEWAY_A_TOKEN=alpha-token",
    "GATEWAY_B_URL={peer_address("beta")}",
    "GATEWAY_B_TOKEN=beta-token",
  ]
  scenarios.run(main, autostart: false, settings: required + name_settings, scene)
}

test "each gateway has its own limit, and --stuck-after overrides both" {
  (given, stuck_a, stuck_b) = each(
    ("", 65, 65),
    ("GATEWAY_A_STUCK_AFTER=1m", 69, 65),
    ("GATEWAY_A_STUCK_AFTER=120s GATEWAY_B_STUCK_AFTER=1h5m", 68, 5),
    ("GATEWAY_A_STUCK_AFTER= GATEWAY_B_STUCK_AFTER='  '", 65, 65),
    ("GATEWAY_A_STUCK_AFTER=1m GATEWAY_B_STUCK_AFTER=1h --stuck-after 15m", 55, 55),
    ("--stuck-after 1m --stuck-after 15m", 55, 55),
    ("--stuck-after 9000000h", 0, 0),
  )
  with_gateways(() => {
    for minutes_ago in 1..=70 {
      for gateway in ["alpha", "beta"] { Peers.add(gateway, "058", minutes_ago, `{"09":1}`) }
    }

    run = run_command(given)
    expect totals(run, "Alpha") == "70 0 0 0 {70 - stuck_a} {stuck_a}"
    expect totals(run, "Beta") == "70 0 0 0 {70 - stuck_b} {stuck_b}"
  })
}

test "a bad limit is named and refused before any call, even if it's overridden" {
  name = each("--stuck-after", "GATEWAY_A_STUCK_AFTER", "GATEWAY_B_STUCK_AFTER")
  limit = each("0m", "90s", "-5m", "5", "soon", "99999999999999h")
  override = each("", "--stuck-after 5m")
  with_gateways(() => {
    expect run_refused("{name}={limit} {override}").stderr.contains(name)
  })
}

test "--last and --until choose the minutes" {
  with_gateways(() => {
    add_revised_minutes()
    expect totals(run_command("--last 2m"), "Alpha") == "10 7 2 0 1 0"
    expect totals(run_command("--until 2027-03-01T09:58:59+01:00"), "Alpha") == "10 9 0 1 0 0"
  })
}

test "the gateways' names and the time limit have defaults" {
  with_gateways_named([], () => {
    Peers.add_old_attempt("alpha")
    for minutes_ago in 1..40 { Peers.add("beta", "058", minutes_ago, `{"00":1}`) }
    set_peer("beta", :slow(4s))
    run = run_command("")
    expect run.stdout.contains("couldn't read all of Gateway B's counts: it took over 60s\n")
    expect run.stdout.contains("Warning: Gateway A has reported no attempts")
  })
}

test "a gateway whose name is blank gets the default name" {
  with_gateways(() => {
    Peers.draw("058", "X", "=")
    Peers.draw("057", "=", "X")
    run = run_command("GATEWAY_A_NAME= GATEWAY_B_NAME=")
    expect run.stdout.contains("Call Gateway A, about GTBank (058)")
    expect run.stdout.contains("Call Gateway B, about Zenith (057)")
  })
}

test "a bad option or setting exits with 2 before any call" {
  bad = each(
    "--last 90s",
    "--last 0m",
    "--last 900000h",
    "--timeout 0s",
    "--until 2027-03-02T00:00:00Z",
    "--until noon",
    "GATEWAY_B_URL=nonsense",
    "GATEWAY_A_TOKEN=",
  )
  with_gateways(() => { _ = run_refused(bad) })
}

test "one gateway's URL and token in both settings are refused" {
  url = peer_address("alpha") + each("", "/")
  with_gateways(() => {
    Peers.draw("058", "==XXX", "=====")
    run = run_refused("GATEWAY_B_URL={url} GATEWAY_B_TOKEN=alpha-token")
    expect ["A_URL", "B_URL", "A_TOKEN", "B_TOKEN"].all(
      name => run.stderr.contains("GATEWAY_{name}")
    )
    expect not run.stderr.contains("alpha-token")
  })
}

test "settings are refused just when their URLs and their tokens both match" {
  (path_a, path_b, is_same_url) = each(
    ("", "", true),
    ("//", "", true),
    ("/api", "/api/", true),
    ("/api/", "/api///", true),
    ("/api", "", false),
    ("/api", "/API", false),
    ("/api/a", "/api/b/", false),
  )
  token_b = each("secret", "Secret", "secret/", "secre")
  url = peer_address("alpha")
  given = "GATEWAY_A_URL={url}{path_a} GATEWAY_A_TOKEN=secret GATEWAY_B_URL={url}{path_b} GATEWAY_B_TOKEN={token_b}"
  with_gateways(() => {
    Peers.serve_many_accounts()
    Peers.add("alpha", "058", 1, `{"00":5}`)
    if is_same_url and token_b == "secret" {
      expect not run_refused(given).stderr.contains("ecre")
    } else {
      since = checkpoint()
      run = run_command(given)
      expect not (run.stdout + run.stderr).contains("ecre")
      expect run.exit_code == 0 and since.outgoing_calls("GET").size == 4
      expect totals(run, "Alpha") == "5 5 0 0 0 0" and totals(run, "Beta") == "5 5 0 0 0 0"
    }
  })
}
