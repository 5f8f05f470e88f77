table verdict_of(letter: Char) -> Verdict {
  'F'  => :failing
  'W'  => :working
  else => :unclear
}

fn spells(letters: Str) -> List<Spell> {
  find_all(letters.char_list().map(letter => verdict_of(letter)))
}

test "a spell ends at the first of five working minutes" {
  expect spells("WFFWWWWW") == [Spell { start: 1, last_failing: 2, recovered: 3 }]
  expect spells("WFFWWWW") == [Spell { start: 1, last_failing: 2, recovered: none }]
  expect spells("F??W?W?W?W?W") == [Spell { start: 0, last_failing: 0, recovered: 3 }]
}

test "silence and stray good minutes end nothing" {
  expect spells("F" + "?".repeat(500)) == [Spell { start: 0, last_failing: 0, recovered: none }]
  expect spells("F" + "W??".repeat(50)) == [Spell { start: 0, last_failing: 0, recovered: none }]
}

test "a relapse within ten minutes is the same spell" {
  expect spells("FWWWWWWWWWF") == [Spell { start: 0, last_failing: 10, recovered: none }]
  expect spells("FWWWWWWWWWWF") == [
    Spell { start: 0, last_failing: 0, recovered: 1 },
    Spell { start: 11, last_failing: 11, recovered: none },
  ]
}

expect spells("") == [] and spells("WW??W") == []
