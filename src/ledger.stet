// One gateway's counts, by bank and minute. A gateway revises a minute as its pending results come
// in, and each revision holds the whole minute, so it replaces the ones before it.
import ./period { Minute, Period }
import ./tally { Outcome, Tally }

pub data Slot { bank: Text, minute: Minute }
pub data Entry { revision: Size, tally: Tally }

pub type Ledger { pub readonly entries: Map<Slot, Entry> = Map() }

pub fn Ledger.new() -> Ledger { Ledger {} }

pub fn Ledger.record(edit self, slot: Slot, entry: Entry) {
  // The slot holds its latest revision alone, and no other slot changes.
  claim @entries.get(slot) == match (old @entries).get(slot) {
    some(held) if held.revision > entry.revision => held
    else => entry
  }

  claim every other: Slot {
    other == slot or @entries.get(other) == (old @entries).get(other)
  }

  if @entries.get(slot) is some(held) and held.revision > entry.revision { return }
  @entries[slot] = entry
}

// Returns a tally for each minute of the period. A minute with no entry had no attempts.
// `limit` is how many minutes a result may be pending for, as of the period's end.
pub fn Ledger.minutes(self, bank: Str, span: Period, limit: Size) -> List<Tally> {
  claim result.size == span.size()
  claim every at, counted in result {
    is_aged(counted, @tally_at(bank, span.start + at), span.start + at, span, limit)
  }

  List.filled_by(
    span.size(),
    at => aged(@tally_at(bank, span.start + at), span.start + at, span, limit),
  )
}

pub fn Ledger.tally_at(self, bank: Str, minute: Minute) -> Tally {
  claim result == match @entries.get(Slot { bank, minute }) {
    some(entry) => entry.tally
    none => Tally {}
  }

  @entries.get(Slot { bank, minute })?.tally else Tally {}
}

// Returns the codes of the banks that have an entry in the period.
pub fn Ledger.banks(self, span: Period) -> Set<Text> {
  claim every slot, _ in @entries {
    if span.has(slot.minute) { result.has(slot.bank) }
  }

  var banks = Set<Text>()
  for slot, _ in @entries {
    if span.has(slot.minute) { banks.add(slot.bank) }
  }

  banks
}

pub fn Ledger.has_attempts(self, span: Period) -> Bool {
  claim result == @has_an_attempt_in(span)

  @entries.any((slot, entry) => span.has(slot.minute) and entry.tally.attempts() > 0)
}

pub fn Ledger.total(self, span: Period, limit: Size) -> Tally {
  // Each attempt in the period is counted once, and under its own outcome.
  claim result.attempts() == @entries.entry_list().sum(each => {
    if span.has(each.key.minute) { each.value.tally.attempts() } else { 0 }
  })

  claim result.succeeded == @count_of(span, :succeeded)
  claim result.mistakes == @count_of(span, :mistake)
  claim result.faults == @count_of(span, :fault)
  claim result.pending == @count_of(span, :pending)
  claim result.stuck == @entries.entry_list().sum(each => {
    if span.has(each.key.minute) {
      stuck_in(each.value.tally, each.key.minute, span, limit)
    } else {
      0
    }
  })

  tally.total(@entries.entry_list().map(each => {
    if span.has(each.key.minute) {
      aged(each.value.tally, each.key.minute, span, limit)
    } else {
      Tally {}
    }
  }))
}

fn aged(counted: Tally, minute: Minute, span: Period, limit: Size) -> Tally {
  Tally { ..counted, stuck: if minute < span.end - limit { counted.pending } else { 0 } }
}

// It has the fetched minute's attempts, and the right number of them are stuck.
pub spec fn is_aged(counted: Tally, fetched: Tally, minute: Int, span: Period, limit: Int) -> Bool {
  Tally { ..counted, stuck: 0 } == Tally { ..fetched, stuck: 0 }
    and counted.stuck == stuck_in(fetched, minute, span, limit)
}

// A pending result is stuck if its minute ended at least the limit before the period's end.
spec fn stuck_in(counted: Tally, minute: Int, span: Period, limit: Int) -> Int {
  if span.end - (minute + 1) >= limit { counted.pending } else { 0 }
}

pub spec fn Ledger.count_of(self, span: Period, outcome: Outcome) -> Int {
  @entries.entry_list().sum(each => {
    if span.has(each.key.minute) { each.value.tally.under(outcome) } else { 0 }
  })
}

pub spec fn Ledger.has_an_attempt_in(self, span: Period) -> Bool {
  any slot, entry in @entries {
    span.start <= slot.minute < span.end and entry.tally != Tally {}
  }
}
