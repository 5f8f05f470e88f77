// What was read from one gateway, and how a page of its answer is added to that.
import json { Json }
import time
import ./ledger { Entry, Ledger, Slot }
import ./period
import ./tally { Outcome, Tally }

pub type Gateway = a | b

pub table other(gateway: Gateway) -> Gateway {
  :a => :b
  :b => :a
}

type BankCode = Text where is_code(it), "must be letters and digits"

fn is_code(text: Str) -> Bool {
  not text.is_empty() and text.bytes.all(byte => byte.is_digit() or byte.is_letter())
}

// Two rows in one minute would pass for revisions of each other, so seconds aren't rounded away.
fn is_whole_minute(stamp: time.Timestamp) -> Bool {
  (seconds, nanos) = stamp.to_parts()
  nanos == 0 and seconds % 60 == 0 and period.minute_of(stamp.moment()) is not none
}

// The total is limited as each count is, so that a pool's arithmetic can't overflow.
type Outcomes = Map<Text, u32>
  where it.values().sum(count => Int(count)) <= u32.max_value(),
    "has too many attempts for one minute"

// All of the attempts that began in one minute, to one bank, by response code.
pub data Row is Json {
  minute: time.Timestamp,
  bank: BankCode,
  bank_name: Text? = none,
  revision: Size,
  outcomes: Outcomes,
} where is_whole_minute(minute), "minute must be a whole minute, in 1970 or later"

pub spec fn Row.is_for(self, slot: Slot) -> Bool {
  slot.bank == @bank and slot.minute * 60 == @minute.to_parts().0
}

// The entry has this row's revision, and each of its attempts under the right outcome.
pub spec fn Row.is_counted_as(self, entry: Entry) -> Bool {
  entry.revision == @revision
    and entry.tally.succeeded == @count_of(:succeeded)
    and entry.tally.mistakes == @count_of(:mistake)
    and entry.tally.faults == @count_of(:fault)
    and entry.tally.pending == @count_of(:pending)
}

spec fn Row.count_of(self, outcome: Outcome) -> Int {
  @outcomes.entry_list().sum(each => {
    if tally.outcome_of(each.key) == outcome { Int(each.value) } else { 0 }
  })
}

pub fn Row.slot(self) -> Slot {
  claim @is_for(result)

  minute = period.minute_of(@minute.moment()) else panic("a Row's minute is in range")
  Slot { bank: @bank, minute }
}

pub data Page is Json { rows: List<Row>, next: Text? = none }

pub spec fn Page.has(self, slot: Slot, entry: Entry) -> Bool {
  any row in @rows { row.is_for(slot) and row.is_counted_as(entry) }
}

pub const default_stuck_after = 5

pub data Feed {
  name: Text,
  stuck_after: Size = default_stuck_after,  // how many minutes a result may be pending for
  ledger: Ledger = Ledger.new(),
  bank_names: Map<Text, Text> = Map(),
  unknown_codes: Set<Text> = Set(),
  problem: Text? = none,  // why the gateway couldn't be read in full
}

pub fn Feed.add_page(edit self, page: Page) {
  claim every row in page.rows { @has_seen(row) }
  claim every row: Row {
    if (old self).has_seen(row) { @has_seen(row) }
  }

  claim every slot, entry in @ledger.entries {
    (old @ledger).entries.get(slot) == entry or page.has(slot, entry)
  }

  claim @problem == old @problem

  for row in page.rows { @add(row) }
}

fn Feed.add(edit self, row: Row) {
  // The row replaces its own bank's minute, unless that has a higher revision, and no other.
  claim @ledger.entries.get(row.slot()) is some(now)
    and match (old @ledger).entries.get(row.slot()) {
      some(held) if held.revision > row.revision => now == held
      else => row.is_counted_as(now)
    }

  claim every slot: Slot {
    row.is_for(slot) or @ledger.entries.get(slot) == (old @ledger).entries.get(slot)
  }

  claim @problem == old @problem

  counts = row.outcomes.map((code, count) => (code, count))
  @ledger.record(row.slot(), Entry { revision: row.revision, tally: Tally.of(counts) })

  if row.bank_name is some(name) and not name.is_blank() { @bank_names[row.bank] = name }
  for (code, count) in counts {
    if count > 0 and not tally.is_known(code) { @unknown_codes.add(code) }
  }
}

// This row's minute is in the ledger, at its revision or a higher one.
pub spec fn Feed.has_seen(self, row: Row) -> Bool {
  any slot, entry in @ledger.entries { row.is_for(slot) and entry.revision >= row.revision }
}

pub data Feeds { a: Feed, b: Feed }

pub fn Feeds.of(self, gateway: Gateway) -> read Feed {
  match gateway {
    :a => @a
    :b => @b
  }
}

pub fn Feeds.is_complete(self) -> Bool { @a.problem is none and @b.problem is none }
