import random
import ./sketch

// Describes each incident as "cause start..end". An open one has no end.
fn incidents_in(rows: [Str]) -> Text {
  descriptions = find_incidents(sketch.board_of(rows)).map(incident => {
    cause = match incident.cause {
      :gateway(gateway) => "gateway {gateway.name}"
      :bank(bank) => "bank {bank}"
      :connection(gateway, bank) => "{gateway.name} to {bank}"
    }

    end = incident.spell.recovered.map(at => "{at}") else ""
    "{cause} {incident.spell.start}..{end}"
  })

  descriptions.join(", ")
}

test "each kind of outage is one incident" {
  fine = "=========="
  down = "==XXX====="
  expect incidents_in(["{fine} {fine}", "{fine} {fine}"]) == ""
  expect incidents_in(["{down} {down}", "{fine} {fine}"]) == "bank 0 2..5"
  expect incidents_in(["{fine} {down}", "{fine} {down}"]) == "gateway b 2..5"
  expect incidents_in(["{fine} {fine}", "{down} {fine}"]) == "a to 1 2..5"
  expect incidents_in(["{down} {down}", "{down} {down}", "{down} {down}"])
    == "gateway a 2..5, gateway b 2..5"
}

test "a bank isn't blamed on one gateway's word" {
  for other in ["__________", ",,,,,,,,,,", "xxxx______", "PPPPPPPPPP", "MMMMMMMMMM"] {
    expect incidents_in(["XXXXXXXXXX {other}"]) == "a to 0 0.."
  }

  expect incidents_in(["XXXXXXXXXX xxxxx_____"]) == "bank 0 0.."
}

test "a bank isn't blamed for two outages at different times" {
  expect incidents_in(["X=========== ======X====="]) == "a to 0 0..1, b to 0 6..7"
}

test "a stray fault doesn't pin a later outage through one gateway on the bank" {
  expect incidents_in(["X============ ,...xxxx====="]) == "a to 0 0..1, b to 0 0..8"
  expect incidents_in(["X=====_________ ,.._.-xxx======"]) == "a to 0 0..1, b to 0 0..9"

  // The successes from before a bank's outage still make up the pool's 20 attempts.
  expect incidents_in(["==XXX===== --xxx-----"]) == "bank 0 2..5"
}

test "silence, a trickle and pending results end no incident" {
  down = "=XX" + each("_", ".", "P").repeat(30)
  fine = "=".repeat(33)
  expect incidents_in(["{down} {fine}"]) == "a to 0 1.."
  expect incidents_in(["{down} {down}"]) == "bank 0 1.."
  expect incidents_in(["{down} {fine}", "{down} {fine}", "{down} {fine}", "{fine} {fine}"])
    == "gateway a 1.."
}

test "a gateway recovers only once as many of its connections work as are still down" {
  back = "XX====== ========"
  silent = "XX______ ========"
  expect incidents_in([back, back, silent, silent]) == "gateway a 0..2"
  expect incidents_in([back, back, silent, silent, silent]) == "gateway a 0.."
}

test "connections that fail and recover a few minutes apart are one incident" {
  expect incidents_in(["=XXXXX========== ====XXXXX======="]) == "bank 0 4..6"
  fine = "============="
  expect incidents_in(["=XXXXX======= {fine}", "===XXXXX===== {fine}", "===XXX======= {fine}"])
    == "gateway a 3..6"
}

test "a thin connection's stray fault doesn't move a gateway's outage earlier" {
  fine = "=".repeat(20)
  busy = "========XXXXX======= {fine}"
  expect incidents_in([busy, busy, busy, "-----,--xxxxx------- {fine}"]) == "gateway a 8..13"
}

test "a stray fault that's pooled with a gateway's outage isn't an incident" {
  fine = "=".repeat(25)
  busy = "======XXXX=============== {fine}"
  thin = each(",__...xxxx---------------", "______xxxx...,______-----")
  expect incidents_in([busy, busy, busy, "{thin} {fine}"]) == "gateway a 6..10"
}

// Thin traffic that fails from `start` to `end`. At other times it only has stray faults, which are
// too few to be trouble.
fn thin_outage(start: Int, end: Int, edit rng: random.Rng) -> Text {
  var traffic = ""
  for minute in 0..40 {
    symbols = if start <= minute < end { "xx,_" } else if minute % 2 == 0 { ",.-_" } else { ".-_" }
    traffic.push_char(rng.choice(symbols.char_list()) else panic("there are symbols"))
  }

  traffic
}

test "a gateway's outage is one incident, whatever its thin connections' stray faults" (seed: Int) {
  var rng = random.new(seed)
  start = rng.below(15)
  end = start + 1 + rng.below(15)
  fine = "=".repeat(40)
  busy = "=".repeat(start) + "X".repeat(end - start) + "=".repeat(40 - end)
  var rows = List.filled(5, "{busy} {fine}")
  for _ in 0..3 { rows.push("{thin_outage(start, end, edit rng)} {fine}") }
  expect incidents_in(rows.map(row => row[..])) == "gateway a {start}..{end}"
}

test "a connection that fails long before or after a wider outage has its own incident" {
  expect incidents_in(["XXXXXXXXX===== ======XXX====="]) == "a to 0 0..9, bank 0 6..9"
  expect incidents_in(["XXXXXXXXXXXXXX XXX==========="]) == "bank 0 0..3, a to 0 3.."
}

test "a wider outage explains five minutes on either side, and no more" {
  fine = "=========="
  expect incidents_in(["XXXXXX{fine} =====X{fine}"]) == "bank 0 5..6"
  expect incidents_in(["XXXXXX{fine} X====={fine}"]) == "bank 0 0..1"
  expect incidents_in(["XXXXXXX{fine} ======X{fine}"]) == "a to 0 0..7, bank 0 6..7"
  expect incidents_in(["XXXXXXX{fine} X======{fine}"]) == "bank 0 0..1, a to 0 1..7"
}

test "a connection that's only silent after an outage doesn't stretch it over new failures" {
  rows = ["XX========", "XX========", "XX========", "XX___=====", "===X======"]
  expect incidents_in(rows.map(row => "{row} ==========").map(row => row[..]))
    == "gateway a 0..2, a to 4 3..4"
}

test "failures through a gateway that's down aren't held against a bank" {
  rest = "XXXX======== ============"
  expect incidents_in(["XXXX======== =XX=========", rest, rest, rest])
    == "gateway a 0..4, b to 0 1..3"
}

test "a bank's outage goes on through a gateway's" {
  rest = "======XX======= ==============="
  expect incidents_in(["XXXXXXXXXX===== XXXXXXXXXX=====", rest, rest, rest])
    == "bank 0 0..10, gateway a 6..8"
}

// Gateway A fails, and three of its connections stay silent until they're tried again at minute 55.
test "a new outage on a working connection is its own, whatever the gateway did at other times" {
  fine = "=".repeat(60)
  moved = "XX" + "_".repeat(53) + each("_____", "XXXXX", "=====")
  start = each(12, 25, 40)
  end = start + each(1, 8)
  outage = "=".repeat(start) + "X".repeat(end - start) + "=".repeat(60 - end)
  kept = each("XX", "==", "__") + outage[2..]
  (other, cause) = each((outage, "bank 0"), (fine, "a to 0"))

  found = incidents_in(["{kept} {other}", "{moved} {fine}", "{moved} {fine}", "{moved} {fine}"])
  gateway_end = if moved.ends_with("=") { "55" } else { "" }
  expect found == "gateway a 0..{gateway_end}, {cause} {start}..{end}"
}

test "a gateway still explains a connection that hasn't worked since it was last seen failing" {
  fine = "=".repeat(12)
  moved = "XX__________ {fine}"
  (traffic, own) =
    each(("_________XXX", ""), ("=======XXXXX", ""), ("========XXXX", ", a to 0 8.."))
  expect incidents_in(["{traffic} {fine}", moved, moved, moved]) == "gateway a 0..{own}"
}
