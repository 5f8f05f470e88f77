import ./sketch
import ./tally { Tally }

fn during_open(traffic: Str) -> Detour {
  judge(sketch.connection(traffic), Spell { start: 2, last_failing: 2, recovered: none })
}

fn during_closed(traffic: Str) -> Detour {
  judge(sketch.connection(traffic), Spell { start: 2, last_failing: 5, recovered: 6 })
}

test "an open incident needs a route that works now" {
  expect during_open("=========P") == :works(8)
  expect during_open("==XXX=====") == :works(9)
  expect during_open("=======X==") == :troubled
  expect during_open("=====_____") == :unknown
  expect during_open("=========x") == :unknown
  expect during_open("..........") == :unknown
}

test "a route isn't offered if it has hung since it last worked" {
  expect during_open("========PP") == :unknown
  expect during_open("======P___") == :unknown
  expect during_open("======PPP=") == :works(9)
  expect during_open("======PP=P") == :works(8)
}

test "a hang takes 20 waiting results, and over half, apart from mistakes and the last minute" {
  (first, second, is_offered) = each(
    (Tally { pending: 10 }, Tally { pending: 9 }, true),
    (Tally { pending: 10 }, Tally { pending: 10, mistakes: 500 }, false),
    (Tally { pending: 10, succeeded: 10 }, Tally { pending: 10, succeeded: 9 }, false),
    (Tally { pending: 10, succeeded: 10 }, Tally { pending: 10, succeeded: 9, faults: 1 }, true),
    (Tally { pending: 1, stuck: 1, succeeded: 9 }, Tally { pending: 20, succeeded: 10 }, true),
    (Tally { pending: 1, stuck: 1, succeeded: 2 }, Tally { pending: 19 }, true),
  )
  last = each(Tally { pending: 500 }, Tally { succeeded: 15 }, Tally {})
  route = Connection(sketch.minutes("===") + [first, second, last], sketch.two_percent)
  found = judge(route, Spell { start: 2, last_failing: 2, recovered: none })
  expect found == if is_offered { :works(2) } else { :unknown }
}

test "a past incident needs a route that held up" {
  expect during_closed("======XXXX") == :works(5)
  expect during_closed("====__====") == :works(3)
  expect during_closed("===___====") == :unknown
  expect during_closed("===X======") == :troubled
}

test "two successes a minute are a route, whenever they began" {
  minutes = List.filled(each(10..20), Tally { succeeded: 2 })
  incident = Spell { start: 2, last_failing: 2, recovered: none }
  expect judge(Connection(minutes, sketch.two_percent), incident) == :works(minutes.size - 1)
}
