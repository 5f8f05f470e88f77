// Lets a test draw a connection's traffic, with a character for each minute.
import ./board { Bank, Board, Connection }
import ./tally { Tally }
import ./usual { Usual }

pub table Traffic | symbol: Char | counted: Tally {
  busy            | '='          | Tally { succeeded: 98, faults: 2, mistakes: 5 }
  busy_faults     | 'X'          | Tally { succeeded: 5, faults: 95 }
  busy_mistakes   | 'M'          | Tally { succeeded: 25, mistakes: 500 }
  busy_pending    | 'P'          | Tally { succeeded: 5, pending: 95 }
  busy_stuck      | 'S'          | Tally { succeeded: 5, pending: 95, stuck: 95 }
  thin            | '-'          | Tally { succeeded: 4 }
  thin_faults     | 'x'          | Tally { faults: 4 }
  thin_stuck      | 's'          | Tally { pending: 4, stuck: 4 }
  trickle         | '.'          | Tally { succeeded: 1 }
  trickle_faults  | ','          | Tally { faults: 1 }
  silent          | '_'          | Tally {}
}

pub fn minutes(sketch: Str) -> List<Tally> {
  sketch.char_list().map(symbol => {
    traffic = Traffic.all.first_where(each => each.symbol == symbol) else panic("unknown symbol")
    traffic.counted
  })
}

pub const two_percent = Usual { level: 200, basis: :measured }

pub fn connection(sketch: Str) -> Connection { Connection(minutes(sketch), two_percent) }

// Each row is a bank: its traffic through gateway A, a space, and its traffic through gateway B.
pub fn board_of(rows: [Str]) -> Board {
  banks = List.filled_by(rows.size, at => {
    (a, some(b)) = rows[at].cut(' ') else panic("a row has two sketches")
    Bank { code: "{at}", name: "Bank {at}", a: connection(a), b: connection(b) }
  })

  Board { size: banks[0].a.minutes.size, banks }
}
