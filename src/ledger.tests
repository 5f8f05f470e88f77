const first_minutes = Period { start: 0, end: 3 }

test "a revision replaces its minute, in whichever order the two arrive" {
  early = Entry { revision: 1, tally: Tally { succeeded: 6, pending: 4 } }
  late = Entry { revision: 2, tally: Tally { succeeded: 9, faults: 1 } }
  var book = Ledger.new()
  for entry in each([early, late, late], [late, early, early]) {
    book.record(Slot { bank: "058", minute: 1 }, entry)
  }

  expect book.total(first_minutes, 5) == late.tally
  expect book.minutes("058", first_minutes, 5) == [Tally {}, late.tally, Tally {}]
}

test "a result is stuck once its minute ended the limit before the period did" {
  var book = Ledger.new()
  for minute in 0..=3 {
    book.record(Slot { bank: "058", minute }, Entry { revision: 1, tally: Tally { pending: 10 } })
  }

  (limit, stuck) = each((1, 20), (2, 10), (3, 0), (1_000_000, 0))
  expect book.total(first_minutes, limit) == Tally { pending: 30, stuck }
}

type FewMinutes = Int where 0 <= it <= 3
data Fetched { is_zenith: Bool, minute: FewMinutes, revision: FewMinutes, pending: u8, faults: u8 }

test "the total is that of the rows that nothing replaced" (rows: List<Fetched>) {
  var book = Ledger.new(), expected = Tally {}
  for at, row in rows {
    counted = Tally { pending: row.pending, faults: row.faults }
    slot = Slot { bank: if row.is_zenith { "057" } else { "058" }, minute: row.minute }
    book.record(slot, Entry { revision: row.revision, tally: counted })

    var is_replaced = false
    for other_at, other in rows {
      is_same_slot = other.is_zenith == row.is_zenith and other.minute == row.minute
      if is_same_slot and (other.revision, other_at) > (row.revision, at) { is_replaced = true }
    }

    if not is_replaced and row.minute < 3 {
      expected.pending += row.pending
      expected.faults += row.faults
    }
  }

  expect book.total(first_minutes, 5) == expected
  by_bank = book.banks(first_minutes).map(bank => tally.total(book.minutes(bank, first_minutes, 5)))
  expect tally.total(by_bank) == expected
}
