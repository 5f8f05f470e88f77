test "nineteen attempts decide nothing, however many mistakes come with them" {
  expect judge(Tally { faults: 19, mistakes: 500 }, 0) == :unclear
  expect judge(Tally { succeeded: 19, mistakes: 500 }, 0) == :unclear
  expect judge(Tally { faults: 20, mistakes: 500 }, 0) == :failing
  expect judge(Tally { succeeded: 20, mistakes: 500 }, 0) == :working
}

test "the same faults are trouble on one connection and usual on another" {
  counted = Tally { succeeded: 850, faults: 150 }
  expect judge(counted, 500) == :failing
  expect judge(counted, 501) == :unclear
  expect judge(counted, 999) == :unclear
  expect judge(counted, 1_000) == :working
}

test "a few unlucky attempts aren't trouble" {
  expect judge(Tally { succeeded: 12, faults: 8 }, 0) == :unclear
  expect judge(Tally { succeeded: 11, faults: 9 }, 0) == :failing
}

test "waiting results count for neither side" {
  expect judge(Tally { pending: 1_000 }, 200) == :unclear
  expect judge(Tally { succeeded: 50, pending: 50 }, 200) == :unclear
  expect judge(Tally { faults: 50, pending: 950 }, 200) == :unclear
  expect judge(Tally { faults: 50, pending: 50 }, 200) == :failing
}

test "stuck results add to the faults" {
  expect judge(Tally { pending: 20, stuck: 20 }, 0) == :failing
  expect judge(Tally { pending: 19, stuck: 19 }, 0) == :unclear
  expect judge(Tally { succeeded: 11, faults: 4, pending: 5, stuck: 5 }, 0) == :failing
  expect judge(Tally { succeeded: 11, faults: 4, pending: 5, stuck: 4 }, 0) == :unclear
  expect judge(Tally { succeeded: 92, pending: 8, stuck: 8 }, 800) == :working
}

test "ten minutes of the largest counts don't overflow" {
  expect judge(Tally { faults: 10 * 21 * 4_294_967_295 }, 0) == :failing
}
