import ./sketch

fn simplest_at_end(rows: [Str]) -> Explanation {
  state = sketch.board_of(rows)
  census_by_minute(state)[state.size - 1].simplest(none_moved)
}

test "a gateway is blamed when most of its banks fail" {
  expect simplest_at_end(["X =", "X =", "X =", "= ="]) == :only_a
  expect simplest_at_end(["= X", "_ X", "= _"]) == :only_b
  expect simplest_at_end(["X X", "X X", "X X"]) == :both
}

test "a gateway isn't blamed for one bank, or when it's no simpler" {
  expect simplest_at_end(["X _", "_ _"]) == :neither
  expect simplest_at_end(["X =", "X =", "= ="]) == :neither
  expect simplest_at_end(["X X", "X X"]) == :neither
  expect simplest_at_end(["X X", "X X", "X X", "X X", "= =", "= ="]) == :neither
}

test "a last minute that's still pending doesn't turn two connections into a gateway" {
  expect simplest_at_end(["XX =P", "XX =P", "=P =P", "=P =P"]) == :neither
}
