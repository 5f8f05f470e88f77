import random
import ./sketch

// Describes each incident as "cause start..end". An open one has no end.
fn incidents_in(rows: [Str]) -> Text {
  descriptions = find_incidents(sketch.board_of(rows)).map(incident => {
    cause = match incident.cause {
      :gateway(gateway) => "gateway {gateway.name}"
      :bank(bank) => "bank {bank}"
      :connection(gateway, bank) => "{gateway.name} to {bank}"
    }

    end = incident.spell.recovered.map(at => "{at}") else ""
    "{cause} {incident.spell.start}..{end}"
  })

  descriptions.join(", ")
}

test "each kind of outage is one incident" {
  fine = "=========="
  down = "==XXX====="
  expect incidents_in(["{fine} {fine}", "{fine} {fine}"]) == ""
  expect incidents_in(["{down} {down}", "{fine} {fine}"]) == "bank 0 2..5"
  expect incidents_in(["{fine} {down}", "{fine} {down}"]) == "gateway b 2..5"
  expect incidents_in(["{fine} {fine}", "{down} {fine}"]) == "a to 1 2..5"
  expect incidents_in(["{down} {down}", "{down} {down}", "{down} {down}"])
    == "gateway a 2..5, gateway b 2..5"
}

test "faults through one gateway and stuck results through the other blame a bank" {
  expect incidents_in(["==XXX===== ==SSS====="]) == "bank 0 2..5"
  expect incidents_in(["XXX______ ____sssss"]) == "bank 0 0.."

  // A thin pool's stuck results are excused as its faults are.
  expect incidents_in(["ssss_s__ ____=__X"]) == "a to 0 0.., b to 0 7.."
}

test "a bank isn't blamed on one gateway's word" {
  for other in ["__________", ",,,,,,,,,,", "xxxx______", "PPPPPPPPPP", "MMMMMMMMMM"] {
    expect incidents_in(["XXXXXXXXXX {other}"]) == "a to 0 0.."
  }

  expect incidents_in(["XXXXXXXXXX xxxxx_____"]) == "bank 0 0.."
}

test "a bank isn't blamed for two outages at different times" {
  expect incidents_in(["X=========== ======X====="]) == "a to 0 0..1, b to 0 6..7"
}

test "a failover links failures up to 30 minutes apart, unless a minute works in between" {
  gap = "_".repeat(29)
  expect incidents_in(["X{gap}_ _{gap}X"]) == "bank 0 0.."
  expect incidents_in(["X{gap}__ _{gap}_X"]) == "a to 0 0.., b to 0 31.."
  expect incidents_in([each("X=_ __X", "X__ _=X")]) == "a to 0 0.., b to 0 2.."

  // Neither a trickle nor waiting results make a working minute.
  expect incidents_in(["X.P_ _P.X"]) == "bank 0 0.."
}

test "a bank's incident begins with the first failure since either route worked" {
  gap = "_".repeat(40)
  expect incidents_in(["X{gap}X_ _{gap}_X"]) == "bank 0 0.."
  expect incidents_in(["XXXXXXXXXX ________XX"]) == "bank 0 0.."
  expect incidents_in(["XXXXXX=XX_ _________X"]) == "a to 0 0.., bank 0 7.."
  expect incidents_in(["XX=XX_ _____X"]) == "bank 0 3.."
}

test "a connection that failed while the other route worked keeps its incident after a failover" {
  expect incidents_in(["XXX_ =__X"]) == "a to 0 0.., bank 0 1.."
  expect incidents_in(["XXXXXXX =_____X"]) == "a to 0 0.., bank 0 1.."
  expect incidents_in(["XXXXXX =____X"]) == "bank 0 1.."
  expect incidents_in(["XXX_ ===X"]) == "a to 0 0.., b to 0 3.."
}

test "dating a bank's incident back doesn't undo the recovery before it" {
  expect incidents_in(["X=====________X X______X_______"]) == "bank 0 0..1, bank 0 7.."
}

test "a thin pool doesn't link failures across a working minute" {
  expect incidents_in(["___X=____ ,..._xxxx"]) == "b to 0 0.., a to 0 3.."
  expect incidents_in(["xxxx_x__ ____=__X"]) == "a to 0 0.., b to 0 7.."

  // Here each fault came while the other route was failing.
  expect incidents_in(["X=X=X=X=X x_x_x_x_x"]) == "bank 0 0.."
}

test "the 30 minutes run from a thin route's last failing minute, and not from its last fault" {
  gap = "_".repeat(25)
  expect incidents_in(["xxxxxxxxx{gap}_ _________{gap}X"]) == "bank 0 0.."
  expect incidents_in(["xxxxxxxxx{gap}__ _________{gap}_X"]) == "a to 0 0.., b to 0 35.."
}

// Its traffic, busy or thin, is on one gateway at a time, with a pause at each move. Thin minutes
// before a move that don't fill a pool aren't failing, so they're part of the pause.
test "a bank's outage is one incident, however its traffic is moved about" (seed: Int) {
  var rng = random.new(seed)
  start = rng.below(10)
  var carrying = "=".repeat(start), idle = each("_", "=").repeat(start), unpooled = 0
  for move in 0..2 + rng.below(3) {
    if move > 0 {
      pause = "_".repeat(rng.below(30 - unpooled))
      carrying += pause
      idle += pause
      swap(edit carrying, edit idle)
    }

    faults = if rng.chance(0.5) {
      "X".repeat(1 + rng.below(40))
    } else {
      "x".repeat(5 + rng.below(20))
    }

    unpooled = if faults.starts_with("x") { faults.size % 5 } else { 0 }
    carrying += faults
    idle += "_".repeat(faults.size)
  }

  expect incidents_in(["{carrying} {idle}"]) == "bank 0 {start}.."
  expect incidents_in(["{idle}_____ {carrying}====="]) == "bank 0 {start}..{carrying.size}"
}

test "two banks that are moved to an idle gateway are still the cause" {
  fine = "============ ____________"
  (beta, end) = each(("____XXXXXXXX", ""), ("____XXX=====", "7"))
  moved = "==XX________ {beta}"
  expect incidents_in([moved, moved, fine, fine]) == "bank 0 2..{end}, bank 1 2..{end}"
}

test "a standby gateway is still blamed for failures that the moved banks don't explain" {
  fine = "======== ________"
  moved = "XX______ __XXXXXX"
  other = "======== __XXXXXX"
  expect incidents_in([moved, moved, other, other]) == "a to 0 0.., a to 1 0.., gateway b 2.."
  expect incidents_in([moved, moved, other, fine]) == "bank 0 0.., bank 1 0.., b to 2 2.."

  // These worked after the move.
  later = "XX______ __=XXXXX"
  expect incidents_in([later, later, fine, fine]) == "a to 0 0.., a to 1 0.., gateway b 3.."

  // These were moved from a gateway that was down.
  expect incidents_in([moved, moved, "XX______ ________"]) == "gateway a 0.., gateway b 2.."
}

test "swapping all the traffic over, after moving two failing banks, blames neither gateway" {
  moved = "XX____XXXXXXXX __XXXX________"
  fine = "======________ ______========"
  expect incidents_in([moved, moved, fine, fine]) == "bank 0 0.., bank 1 0.."
}

// Returns 100 minutes of a bank's traffic through its main gateway and through a standby. It fails,
// busy or thin, and is moved to and fro. Once it has failed both ways it may work for a minute, or
// for good.
fn moved_outage(edit rng: random.Rng) -> (Text, Text) {
  var main = "=".repeat(rng.below(30))
  var standby = "_".repeat(main.size)
  for leg in 0..2 + rng.below(3) {
    faults = if rng.chance(0.7) { "X".repeat(1 + rng.below(20)) } else { "x".repeat(10) }
    ending = if leg == 0 { "" } else { rng.choice(["", "", "=X"]) else panic("there are endings") }
    traffic = "_".repeat(rng.below(3)) + faults + ending
    silence = "_".repeat(traffic.size)
    main += if leg % 2 == 0 { traffic } else { silence }
    standby += if leg % 2 == 0 { silence } else { traffic }
  }

  rest = (rng.choice(["X", "=", "_"]) else panic("there are kinds")).repeat(100)
  is_on_main = not main.ends_with("_")
  main += if is_on_main { rest } else { "_".repeat(100) }
  standby += if is_on_main { "_".repeat(100) } else { rest }
  (main[..100], standby[..100])
}

// The main gateway is seen to work throughout, and the standby has little or no other traffic.
test "banks that are down together each get the incidents that they'd get alone" (seed: Int) {
  var rng = random.new(seed)
  fine = "=".repeat(100)
  idle = "_".repeat(100)
  var routes = List.filled_by(2 + rng.below(4), _ => moved_outage(edit rng))
  for _ in 0..routes.size { routes.push((fine, idle)) }
  if rng.chance(0.3) { routes.push((fine, fine)) }

  main_is_a = rng.chance(0.5)
  rows =
    routes.map(((main, standby)) => if main_is_a { "{main} {standby}" } else { "{standby} {main}" })
  var alone = List<Text>()
  for bank, row in rows {
    found = incidents_in([row]).replace(" 0 ", " {bank} ")
    if not found.is_empty() { alone += found.split_text(", ").map(each => Text(each)) }
  }

  together = incidents_in(rows.map(row => row[..])).split_text(", ").map(each => Text(each))
  expect together.sorted() == alone.sorted()
}

// Runs of busy minutes that work, fail, are stuck or are waiting, and longer ones of silence.
fn busy_traffic(edit rng: random.Rng) -> Text {
  var traffic = ""
  while traffic.size < 120 {
    (symbol, longest) = rng.choice([
      ("=", 7),
      ("X", 8),
      ("X", 2),
      ("S", 4),
      ("P", 3),
      ("_", 5),
      ("_", 45),
    ]) else panic("there are kinds")
    traffic += symbol.repeat(1 + rng.below(longest))
  }

  traffic[..120]
}

// A slow model of the owner's rule, for one bank whose minutes are each judged by themselves.
fn bank_outages(a: Str, b: Str) -> List<Text> {
  var outages = List<Text>(), at = 0
  while at < a.size {
    if not (follows(a, b, at) or follows(b, a, at)) {
      at += 1
      continue
    }

    start = List
        .filled_by(at + 1, then => then)
        .find_where(then => (a[then] == 'X' or b[then] == 'X') and not worked(a, b, then, at))
      else panic("it failed")
    while at < a.size and not recovers(a[at..]) and not recovers(b[at..]) { at += 1 }
    outages.push(if at < a.size { "bank 0 {start}..{at}" } else { "bank 0 {start}.." })
  }

  outages
}

fn follows(one: Str, other: Str, at: Int) -> Bool {
  one[at] == 'X' and any then in 0..at + 1 {
    other[then] == 'X' and at - then <= 30 and not worked(one, other, then, at)
  }
}

fn worked(a: Str, b: Str, first: Int, last: Int) -> Bool {
  a[first..last + 1].has('=') or b[first..last + 1].has('=')
}

fn recovers(rest: Str) -> Bool {
  rest[0] == '=' and not rest.first_bytes(10).has('X') and rest.first_bytes(10).count("=") >= 5
}

test "a bank's incidents are those of a slow model, and replace its connections'" (seed: Int) {
  var rng = random.new(seed)
  a = busy_traffic(edit rng)
  b = busy_traffic(edit rng)
  found = incidents_in(["{a} {b}"])
  expect found.split_text(", ").filter(each => each.starts_with("bank")).join(", ")
    == bank_outages(a.replace("S", "X"), b.replace("S", "X")).join(", ")

  incidents = find_incidents(sketch.board_of(["{a} {b}"]))
  for incident in incidents.filter(each => each.cause is :bank(_)) {
    expect incidents.count(each => incident.spell.has(each.spell.start)) == 1
  }
}

test "a stray fault doesn't pin a later outage through one gateway on the bank" {
  expect incidents_in(["X============ ,...xxxx====="]) == "a to 0 0..1, b to 0 0..8"
  expect incidents_in(["X=====_________ ,.._.-xxx======"]) == "a to 0 0..1, b to 0 0..9"

  // The successes from before a bank's outage still make up the pool's 20 attempts.
  expect incidents_in(["==XXX===== --xxx-----"]) == "bank 0 2..5"
}

test "silence, a trickle and waiting results end no incident" {
  down = "=XX" + each("_", ".", "P").repeat(30)
  fine = "=".repeat(33)
  expect incidents_in(["{down} {fine}"]) == "a to 0 1.."
  expect incidents_in(["{down} {down}"]) == "bank 0 1.."
  expect incidents_in(["{down} {fine}", "{down} {fine}", "{down} {fine}", "{fine} {fine}"])
    == "gateway a 1.."
}

test "a gateway recovers only once as many of its connections work as are still down" {
  back = "XX====== ========"
  silent = "XX______ ========"
  expect incidents_in([back, back, silent, silent]) == "gateway a 0..2"
  expect incidents_in([back, back, silent, silent, silent]) == "gateway a 0.."
}

test "connections that fail and recover a few minutes apart are one incident" {
  expect incidents_in(["=XXXXX========== ====XXXXX======="]) == "bank 0 4..6"
  fine = "============="
  expect incidents_in(["=XXXXX======= {fine}", "===XXXXX===== {fine}", "===XXX======= {fine}"])
    == "gateway a 3..6"
}

test "a thin connection's stray fault doesn't move a gateway's outage earlier" {
  fine = "=".repeat(20)
  busy = "========XXXXX======= {fine}"
  expect incidents_in([busy, busy, busy, "-----,--xxxxx------- {fine}"]) == "gateway a 8..13"
}

test "a stray fault that's pooled with a gateway's outage isn't an incident" {
  fine = "=".repeat(25)
  busy = "======XXXX=============== {fine}"
  thin = each(",__...xxxx---------------", "______xxxx...,______-----")
  expect incidents_in([busy, busy, busy, "{thin} {fine}"]) == "gateway a 6..10"
}

// Thin traffic that fails from `start` to `end`. At other times it only has stray faults, which are
// too few to be trouble.
fn thin_outage(start: Int, end: Int, edit rng: random.Rng) -> Text {
  var traffic = ""
  for minute in 0..40 {
    symbols = if start <= minute < end { "xx,_" } else if minute % 2 == 0 { ",.-_" } else { ".-_" }
    traffic.push_char(rng.choice(symbols.char_list()) else panic("there are symbols"))
  }

  traffic
}

test "a gateway's outage is one incident, whatever its thin connections' stray faults" (seed: Int) {
  var rng = random.new(seed)
  start = rng.below(15)
  end = start + 1 + rng.below(15)
  fine = "=".repeat(40)
  busy = "=".repeat(start) + "X".repeat(end - start) + "=".repeat(40 - end)
  var rows = List.filled(5, "{busy} {fine}")
  for _ in 0..3 { rows.push("{thin_outage(start, end, edit rng)} {fine}") }
  expect incidents_in(rows.map(row => row[..])) == "gateway a {start}..{end}"
}

test "a connection that fails long before or after a wider outage has its own incident" {
  expect incidents_in(["XXXXXXXXX===== ======XXX====="]) == "a to 0 0..9, bank 0 6..9"
  expect incidents_in(["XXXXXXXXXXXXXX XXX==========="]) == "bank 0 0..3, a to 0 3.."
}

test "a wider outage explains five minutes on either side, and no more" {
  fine = "=========="
  expect incidents_in(["XXXXXX{fine} =====X{fine}"]) == "bank 0 5..6"
  expect incidents_in(["XXXXXX{fine} X====={fine}"]) == "bank 0 0..1"
  expect incidents_in(["XXXXXXX{fine} ======X{fine}"]) == "a to 0 0..7, bank 0 6..7"
  expect incidents_in(["XXXXXXX{fine} X======{fine}"]) == "bank 0 0..1, a to 0 1..7"
}

test "a connection that's only silent after an outage doesn't stretch it over new failures" {
  rows = ["XX========", "XX========", "XX========", "XX___=====", "===X======"]
  expect incidents_in(rows.map(row => "{row} ==========").map(row => row[..]))
    == "gateway a 0..2, a to 4 3..4"
}

test "failures through a gateway that's down aren't held against a bank" {
  rest = "XXXX======== ============"
  expect incidents_in(["XXXX======== =XX=========", rest, rest, rest])
    == "gateway a 0..4, b to 0 1..3"
}

test "failures through a gateway that was down neither blame a bank later, nor date its incident" {
  rest = "XX============ =============="
  expect incidents_in(["XX____________ __________XXXX", rest, rest, rest])
    == "gateway a 0..2, b to 0 10.."
  expect incidents_in(["XX__________XX __________XX__", rest, rest, rest])
    == "gateway a 0..2, bank 0 10.."
}

test "a bank's outage goes on through a gateway's" {
  rest = "======XX======= ==============="
  expect incidents_in(["XXXXXXXXXX===== XXXXXXXXXX=====", rest, rest, rest])
    == "bank 0 0..10, gateway a 6..8"
}

// Gateway A fails, and three of its connections stay silent until they're tried again at minute 55.
test "a new outage on a working connection is its own, whatever the gateway did at other times" {
  fine = "=".repeat(60)
  moved = "XX" + "_".repeat(53) + each("_____", "XXXXX", "=====")
  start = each(12, 25, 40)
  end = start + each(1, 8)
  outage = "=".repeat(start) + "X".repeat(end - start) + "=".repeat(60 - end)
  kept = each("XX", "==", "__") + outage[2..]
  (other, cause) = each((outage, "bank 0"), (fine, "a to 0"))

  found = incidents_in(["{kept} {other}", "{moved} {fine}", "{moved} {fine}", "{moved} {fine}"])
  gateway_end = if moved.ends_with("=") { "55" } else { "" }
  expect found == "gateway a 0..{gateway_end}, {cause} {start}..{end}"
}

test "a gateway still explains a connection that hasn't worked since it was last seen failing" {
  fine = "=".repeat(12)
  moved = "XX__________ {fine}"
  (traffic, own) =
    each(("_________XXX", ""), ("=======XXXXX", ""), ("========XXXX", ", a to 0 8.."))
  expect incidents_in(["{traffic} {fine}", moved, moved, moved]) == "gateway a 0..{own}"
}

test "one success a minute speaks for a gateway, until it turns into a fault" {
  down = "======XXXX"
  quiet = ".........."
  expect incidents_in(["{down} {down}", "{down} {down}", "{down} {down}", "{quiet} {quiet}"])
    == "bank 0 6.., bank 1 6.., bank 2 6.."

  fine = "=========="
  expect incidents_in(["{down} {fine}", "{down} {fine}", "......,,,, {quiet}"]) == "gateway a 6.."
}

test "banks whose results are waiting speak for their gateway, until those are stuck" {
  down = "======XXXX ======XXXX"
  expect incidents_in([down, down, down, "=PPPPPPPPP =PPPPPPPPP"])
    == "bank 0 6.., bank 1 6.., bank 2 6.."
  expect incidents_in([down, down, down, "======SSPP ======SSPP"]) == "gateway a 6.., gateway b 6.."
}
