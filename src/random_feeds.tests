// Draws gateways' rows at random, and revises them, for the tests of whole reports.
import random
import ./feed { Feed, Feeds }
import ./ledger { Entry, Slot }
import ./period { Period }
import ./sketch { Traffic }
import ./tally { Tally }

pub const codes: List<Text> = ["011", "033", "044", "057"]

// Each bank has a row for every minute from 0 to the end of this.
pub const span = Period { start: 5, end: 45 }

// What a gateway's traffic is like. The function that draws each kind says more.
pub type Kind = varied | ragged | only_waiting | thin | slow

pub fn draw(alpha: Kind, beta: Kind, edit rng: random.Rng) -> Feeds {
  Feeds { a: draw_one(alpha, "Alpha", edit rng), b: draw_one(beta, "Beta", edit rng) }
}

fn draw_one(kind: Kind, name: Str, edit rng: random.Rng) -> Feed {
  match kind {
    :varied => varied_feed(name, edit rng)
    :ragged => ragged_feed(name, edit rng)
    :only_waiting => only_waiting_feed(name, edit rng)
    :thin => thin_feed(name, edit rng)
    :slow => slow_feed(name, edit rng)
  }
}

// `minutes_of` is given a bank's position, and returns a tally for each of its minutes.
fn feed_of(name: Str, limit: Size, banks: [Text], minutes_of: fn(Size) -> List<Tally>) -> Feed {
  var source = Feed { name, stuck_after: limit }
  for position, bank in banks {
    for minute, counted in minutes_of(position) {
      source.ledger.record(Slot { bank, minute }, Entry { revision: 1, tally: counted })
    }
  }

  source
}

fn random_limit(edit rng: random.Rng) -> Size {
  rng.choice([1, 2, 3, 5, 5, 12, 60]) else panic("there are limits")
}

// Each connection has runs of every kind of traffic, and now and then all of them go down together.
fn varied_feed(name: Str, edit rng: random.Rng) -> Feed {
  limit = random_limit(edit rng)
  outage_start = rng.below(80)
  feed_of(name, limit, codes, _ => {
    var traffic = Traffic.busy
    List.filled_by(span.end, minute => {
      if rng.chance(0.15) {
        traffic = rng.choice(Traffic.all) else panic("there are kinds")
      }

      is_out = outage_start <= minute < outage_start + 4
      if is_out { Traffic.busy_faults.counted } else { traffic.counted }
    })
  })
}

// One outage hits each connection a few minutes apart, and some of them stay silent after it.
fn ragged_feed(name: Str, edit rng: random.Rng) -> Feed {
  outage_start = rng.below(40)
  feed_of(name, feed.default_stuck_after, codes, _ => {
    start = outage_start + rng.below(6)
    end = start + 1 + rng.below(5)
    afterward = if rng.chance(0.3) { Traffic.silent } else { Traffic.busy }
    List.filled_by(span.end, minute => {
      if minute < start {
        Traffic.busy.counted
      } else if minute < end {
        Traffic.busy_faults.counted
      } else {
        afterward.counted
      }
    })
  })
}

// Every attempt succeeds, except that any number are pending in the minutes within the limit.
fn only_waiting_feed(name: Str, edit rng: random.Rng) -> Feed {
  limit = random_limit(edit rng)
  feed_of(name, limit, codes, _ => List.filled_by(span.end, minute => {
    pending = if minute >= span.end - limit { rng.below(200) } else { 0 }
    Tally { succeeded: rng.below(30), pending }
  }))
}

// Most connections are too thin to judge, and some are busy. Any share of the attempts goes wrong.
fn thin_feed(name: Str, edit rng: random.Rng) -> Feed {
  limit = random_limit(edit rng)
  bad_share = rng.float().sqrt()
  feed_of(name, limit, codes, _ => {
    busy_from = if rng.chance(0.3) { 25 + rng.below(20) } else { span.end }
    List.filled_by(span.end, minute => {
      attempts = if minute >= busy_from { 30 } else { 1 }
      if not rng.chance(bad_share) {
        Tally { succeeded: attempts, mistakes: rng.below(9) }
      } else if rng.chance(0.7) {
        Tally { faults: attempts }
      } else {
        Tally { pending: attempts }
      }
    })
  })
}

// Three of five banks go down at some point. The other two are healthy, busy or thin, but may have
// had a bad minute. Within the limit, some or all of what will succeed is still waiting.
fn slow_feed(name: Str, edit rng: random.Rng) -> Feed {
  limit = 5 + rng.below(20)
  outage_start = 20 + rng.below(25)
  feed_of(name, limit, ["0", "1", "2", "3", "4"], position => {
    busiest = rng.choice([1, 4, 100]) else panic("there are rates")
    waiting_share = rng.choice([0.1, 0.5, 1.0]) else panic("there are shares")
    bad_minute = rng.below(2 * span.end)
    List.filled_by(span.end, minute => {
      is_bad = if position < 3 { minute >= outage_start } else { minute == bad_minute }
      var counted = if is_bad { Traffic.busy_faults.counted } else { Tally {} }
      for _ in 0..busiest {
        if rng.chance(0.02) {
          counted.faults += 1
        } else if minute >= span.end - limit and rng.chance(waiting_share) {
          counted.pending += 1
        } else {
          counted.succeeded += 1
        }
      }

      counted
    })
  })
}

// Works out which of a row's pending results are stuck, without the ledger's help.
pub fn as_of_the_end(counted: Tally, minute: Int, limit: Int) -> Tally {
  Tally { ..counted, stuck: if minute + 1 + limit <= span.end { counted.pending } else { 0 } }
}

// Revises every row. `change` is told which of the row's pending results are stuck.
pub fn revised(feeds: Feeds, change: fn(Tally) -> Tally) -> Feeds {
  Feeds { a: revised_feed(feeds.a, change), b: revised_feed(feeds.b, change) }
}

fn revised_feed(source: Feed, change: fn(Tally) -> Tally) -> Feed {
  var changed = Feed { name: source.name, stuck_after: source.stuck_after }
  for slot, entry in source.ledger.entries {
    counted = change(as_of_the_end(entry.tally, slot.minute, source.stuck_after))
    changed.ledger.record(slot, Entry { revision: 2, tally: counted })
  }

  changed
}
