import ./sketch

fn during_open(traffic: Str) -> Detour {
  judge(sketch.connection(traffic), Spell { start: 2, last_failing: 2, recovered: none })
}

fn during_closed(traffic: Str) -> Detour {
  judge(sketch.connection(traffic), Spell { start: 2, last_failing: 5, recovered: 6 })
}

test "an open incident needs a route that works now" {
  expect during_open("=========P") == :works(8)
  expect during_open("==XXX=====") == :works(9)
  expect during_open("=======X==") == :troubled
  expect during_open("=====_____") == :unknown
  expect during_open("=========x") == :unknown
  expect during_open("..........") == :unknown
}

test "a past incident needs a route that held up" {
  expect during_closed("======XXXX") == :works(5)
  expect during_closed("====__====") == :works(3)
  expect during_closed("===___====") == :unknown
  expect during_closed("===X======") == :troubled
}
