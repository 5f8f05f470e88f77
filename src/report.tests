import random
import ./feed { Feed }
import ./ledger { Entry, Slot }
import ./sketch { Traffic }
import ./tally { Tally }

const codes = ["011", "033", "044", "057"]
const span = Period { start: 5, end: 45 }

// Each connection has runs of every kind of traffic, and now and then all of them go down together.
fn random_feed(name: Str, edit rng: random.Rng) -> Feed {
  var source = Feed { name }
  outage_start = rng.below(80)
  for bank in codes {
    var traffic = Traffic.busy
    for minute in 0..span.end {
      if rng.chance(0.15) {
        traffic = rng.choice(Traffic.all) else panic("there are kinds")
      }

      is_out = outage_start <= minute < outage_start + 4
      counted = if is_out { Traffic.busy_faults.counted } else { traffic.counted }
      source.ledger.record(Slot { bank, minute }, Entry { revision: 1, tally: counted })
    }
  }

  source
}

// Adds up the gateway's own rows for the minutes `from..to`.
fn raw(source: Feed, bank: Size, from: Int, to: Int, field: fn(Tally) -> Int) -> Int {
  source.ledger.entries.entry_list().sum(row => {
    if row.key.bank == codes[bank] and from <= row.key.minute < to {
      field(row.value.tally)
    } else {
      0
    }
  })
}

test "whatever the traffic, the gateways' own rows bear the report out" (seed: Int) {
  var rng = random.new(seed)
  feeds = Feeds { a: random_feed("Alpha", edit rng), b: random_feed("Beta", edit rng) }
  findings = Report(feeds, Period { start: 0, end: span.start }, span)
  expect findings.text().count("OPEN") == findings.text().count("Call ")

  for incident in findings.incidents {
    last = incident.spell.last_failing
    if incident.cause is :bank(bank) {
      for gateway in Gateway.all {
        expect raw(feeds.of(gateway), bank, last - 9, last + 10, row => row.faults) >= 9
        expect raw(feeds.of(gateway), bank, last - 9, last + 10, row => row.evidence()) >= 20
      }
    }

    end = incident.spell.recovered else continue
    expect any bank in 0..codes.size {
      Gateway.all.any(gateway => {
        incident.cause.covers(gateway, bank)
          and raw(feeds.of(gateway), bank, last + 1, end + 10, row => row.succeeded) >= 18
      })
    }
  }

  // A connection that ends in a minute of faults is never an all-clear.
  for gateway in Gateway.all {
    for bank in 0..codes.size {
      if raw(feeds.of(gateway), bank, span.end - 1, span.end, row => row.faults) >= 20 {
        expect findings.has_open_trouble()
      }
    }
  }
}
