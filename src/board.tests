import ./ledger { Entry, Slot }
import ./sketch

test "a connection is down until its recovery has held" {
  route = sketch.connection("=X==X__=====")
  expect List.filled_by(12, at => at).filter(at => route.is_down(at)) == [1, 2, 3, 4, 5, 6]
  expect List.filled_by(12, at => at).filter(at => route.is_working(at)) == [0, 7, 8, 9, 10, 11]
}

test "a working minute goes stale, or is overtaken by faults" {
  expect sketch.connection("==PPPP").last_worked(5) == 1
  expect sketch.connection("=PPPPP").last_worked(5) is none
  expect sketch.connection("=====x").last_worked(5) is none
  expect sketch.connection("====X=").last_worked(5) is none
}

test "the board has both gateways' banks, each with its own usual level" {
  var feeds = Feeds { a: Feed { name: "Alpha" }, b: Feed { name: "Beta" } }
  entry = Entry { revision: 1, tally: Tally { succeeded: 80, faults: 20 } }
  for minute in 0..=180 { feeds.a.ledger.record(Slot { bank: "058", minute }, entry) }
  feeds.a.ledger.record(Slot { bank: "011", minute: 179 }, entry)
  feeds.b.ledger.record(Slot { bank: "057", minute: 180 }, entry)
  feeds.b.bank_names["058"] = "GTBank"

  banks = Board.of(feeds, Period { start: 0, end: 181 }, 180).banks
  expect banks.map(bank => bank.name) == ["011", "057", "GTBank (058)"]
  expect banks[2].a.usual.level == 2_000 and banks[2].a.is_working(180)
  expect banks[1].b.usual.basis == :assumed and banks[1].a.minutes == List.filled(181, Tally {})
}

test "a single success speaks for a gateway for five minutes, unless there was trouble too" {
  (traffic, speaks) = each(
    ("_.____", true),
    ("._____", false),
    (",.....", true),
    (".,....", false),
    (".s....", false),
    ("=====x", false),
    ("X.....", false),
  )
  expect sketch.connection(traffic).speaks_for_gateway_as_is(5) == speaks
}
