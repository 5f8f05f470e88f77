// What's known of every connection, which is the path through one gateway to one bank. Minutes are
// counted from the first one that's watched.
import ./feed { Feed, Feeds, Gateway }
import ./ledger
import ./period { Period }
import ./reading { Reading }
import ./spell { Spell }
import ./tally { Tally }
import ./usual { Usual }
import ./verdict { Verdict }

// How long a working minute still shows that its connection works.
pub const fresh_minutes = 5

pub type Connection {
  pub readonly minutes: List<Tally>,
  pub readonly usual: Usual,
  pub readonly readings: List<Reading>,
  pub readonly spells: List<Spell>,
}
  claim @readings.size == @minutes.size
  claim every at, each in @readings { reading.is_backed(each, at, @minutes, @usual.level) }
  claim every at, each in @readings { reading.is_faithful(each, @minutes[at], @usual.level) }
  claim reading.misses_no_trouble(@readings, @minutes, @usual.level)
  claim every each in @spells {
    if each.recovered is some(end) { end < @readings.size and @readings[end] is :working(_) }
  }
  claim spell.are_spells_of(@spells, verdicts_of(@readings))

pub fn Connection.new(minutes: [Tally], level: Usual) -> Connection {
  claim result.minutes == minutes and result.usual == level

  readings = reading.read_minutes(minutes, level.level)
  spells = spell.find_all(readings.map(each => verdict_of(each)))
  Connection { minutes, usual: level, readings, spells }
}

table verdict_of(each: Reading) -> Verdict {
  :failing(_)          => :failing
  :working(_)          => :working
  :suspect or :unclear => :unclear
}

pub spec fn verdicts_of(readings: [Reading]) -> [Verdict] {
  claim result.size == readings.size
  claim every at, each in readings {
    (result[at] == :failing) == (each is :failing(_))
      and (result[at] == :working) == (each is :working(_))
  }

  readings.map(each => verdict_of(each))
}

pub fn Connection.is_failing(self, at: Size) -> Bool { @readings[at] is :failing(_) }

// This minute is failing, and would be even if its pool's strikes in the excused minutes had been
// successes. So a stray fault can't take the blame for an outage that it was pooled with.
pub fn Connection.fails_apart_from(self, at: Size, is_excused: fn(Size) -> Bool) -> Bool {
  require at < @minutes.size
  claim if result {
    @readings[at] is :failing(pool)
      and range_list(pool.from, pool.to)
          .sum(minute => if is_excused(minute) { 0 } else { @minutes[minute].strikes() })
        >= 9
  }

  claim if @readings[at] is :failing(pool) {
    result or any minute in pool.from..pool.to { is_excused(minute) }
  }

  :failing(pool) = @readings[at] else return false
  if is_excused(at) { return false }

  var strikes: Size = 0
  for minute in pool.from..pool.to {
    invariant strikes == range_list(pool.from, minute)
      .sum(done => if is_excused(done) { 0 } else { @minutes[done].strikes() })
    invariant strikes
        == @minutes[pool.from..minute].sum(done => done.faults)
          + @minutes[pool.from..minute].sum(done => done.stuck)
      or any done in pool.from..minute { is_excused(done) }

    if not is_excused(minute) { strikes += @minutes[minute].strikes() }
  }

  succeeded = pool.counted.succeeded + pool.counted.strikes() - strikes
  unexcused = Tally { succeeded, faults: strikes, pending: pool.counted.waiting() }
  prove if strikes == pool.counted.strikes() { verdict.shows_trouble(unexcused, @usual.level) }
  verdict.judge(unexcused, @usual.level) == :failing
}

// It has failed, and hasn't yet been seen to recover.
pub fn Connection.is_down(self, at: Size) -> Bool {
  claim if at < @minutes.size { result == spell.is_unrecovered(verdicts_of(@readings), at) }

  @spells.any(each => each.has(at))
}

// Each of its failing minutes has been followed by a recovery.
pub spec fn Connection.is_clear(self) -> Bool {
  not spell.is_unrecovered(verdicts_of(@readings), @minutes.size - 1)
}

pub fn Connection.is_working(self, at: Size) -> Bool {
  @readings[at] is :working(_) and not @is_down(at)
}

// Returns the latest working minute up to `at`, if it's fresh and nothing since has looked wrong.
pub fn Connection.last_worked(self, at: Size) -> Size? {
  claim if result is some(then) {
    at - 5 < then <= at and @is_working(then) and not @is_down(at)
  }

  claim if result is some(then) {
    every since in then + 1..at + 1 { not @is_working(since) }
  }

  if @is_down(at) { return none }
  for then in reverse max(at + 1 - fresh_minutes, 0)..at + 1 {
    if @readings[then] is :suspect { return none }
    if @is_working(then) { return then }
  }

  none
}

// It speaks for its gateway if it does as it is, or would if its waiting results succeeded.
pub fn Connection.speaks_for_gateway_by_minute(self) -> List<Bool> {
  claim result.size == @minutes.size
  claim every at in 0..@minutes.size { result[at] or not @is_untroubled(at) }

  as_is = List.filled_by(@minutes.size, at => @speaks_for_gateway_as_is(at))
  if @minutes.all(minute => minute.waiting() == 0) { return as_is }

  at_best = Connection(@minutes.map(minute => minute.at_best()), @usual)
  List.filled_by(@minutes.size, at => as_is[at] or at_best.speaks_for_gateway_as_is(at))
}

// It takes far less to speak for a gateway than to be a route, or to recover.
fn Connection.speaks_for_gateway_as_is(self, at: Size) -> Bool {
  require at < @minutes.size
  claim result or not @is_untroubled(at)

  if @last_worked(at) is not none { return true }

  recent = tally.total(@minutes[max(at + 1 - fresh_minutes, 0)..at + 1])
  recent.evidence() > 0 and recent.strikes() == 0 and not @is_down(at)
}

// It isn't down, and its last five minutes have a success or a waiting result, and no strike.
pub spec fn Connection.is_untroubled(self, at: Int) -> Bool {
  if not (0 <= at < @minutes.size) { return false }

  recent = @minutes[max(at - 4, 0)..at + 1]
  not @spells.any(down => down.has(at))
    and recent.sum(minute => minute.succeeded) + recent.sum(minute => minute.pending) > 0
    and recent.sum(minute => minute.faults) + recent.sum(minute => minute.stuck) == 0
}

// Returns its latest working minute, if traffic could be sent this way now. A hang that's too new
// to be stuck blames nobody, but rules that out. It's normal for the last minute to be waiting.
pub fn Connection.last_usable(self) -> Size? {
  require @minutes.size > 0
  claim result == match @last_worked(@minutes.size - 1) {
    some(then) if not @hangs_after(then) => then
    else => none
  }

  now = @minutes.size - 1
  then = try @last_worked(now)
  if then == now { return then }

  since = tally.total(@minutes[then + 1..now])
  is_hung = since.waiting() >= verdict.min_attempts and since.waiting() * 2 > since.evidence()
  if is_hung { none } else { then }
}

// Of its attempts after this minute, apart from mistakes and the last minute's, 20 or more are
// waiting, and that's over half.
pub spec fn Connection.hangs_after(self, then: Int) -> Bool {
  if not (0 <= then < @minutes.size - 1) { return false }

  since = @minutes[then + 1..@minutes.size - 1]
  stuck = since.sum(minute => minute.stuck)
  waiting = since.sum(minute => minute.pending) - stuck
  others = stuck + since.sum(minute => minute.succeeded) + since.sum(minute => minute.faults)
  waiting >= 20 and waiting > others
}

pub data Bank { code: Text, name: Text, a: Connection, b: Connection }

pub fn Bank.through(self, gateway: Gateway) -> read Connection {
  match gateway {
    :a => @a
    :b => @b
  }
}

// One working route clears the bank.
pub fn Bank.is_working(self, at: Size) -> Bool { @a.is_working(at) or @b.is_working(at) }

// Either connection's minute is a working one, whether or not that makes a recovery.
pub fn Bank.has_working_minute(self, at: Size) -> Bool {
  @a.readings[at] is :working(_) or @b.readings[at] is :working(_)
}

pub data Board { size: Size, banks: List<Bank> }
  where every bank in banks { bank.a.minutes.size == size and bank.b.minutes.size == size }

// Has each bank that either gateway has a row for in `watched`, in the order of their codes. The
// first `history_size` minutes give the usual levels.
pub fn Board.of(feeds: Feeds, watched: Period, history_size: Size) -> Board {
  require history_size <= watched.size()
  claim result.is_true_to(feeds, watched)
  claim result.has_levels_from(history_size)

  codes = in_order(feeds.a.ledger.banks(watched).union(feeds.b.ledger.banks(watched)))
  var banks = List<Bank>()
  for at, code in codes {
    // The banks so far match their codes one for one.
    invariant banks.size == at and every done in 0..at { banks[done].code == codes[done] }

    banks.push(Bank.of(feeds, code, watched, history_size))
  }

  Board { size: watched.size(), banks }
}

fn Bank.of(feeds: Feeds, code: Str, watched: Period, history_size: Size) -> Bank {
  require history_size <= watched.size()
  claim result.code == code
  claim result.a.holds(feeds.a, code, watched) and result.b.holds(feeds.b, code, watched)
  claim result.a.usual.is_true_to(result.a.minutes[..history_size])
  claim result.b.usual.is_true_to(result.b.minutes[..history_size])

  Bank {
    code,
    name: bank_name(feeds, code),
    a: connection_of(feeds.a.ledger.minutes(code, watched, feeds.a.stuck_after), history_size),
    b: connection_of(feeds.b.ledger.minutes(code, watched, feeds.b.stuck_after), history_size),
  }
}

fn in_order(codes: Set<Text>) -> List<Text> {
  claim every code in codes { result.has(code) }
  claim every later, code in result {
    every earlier in 0..later { result[earlier] != code }
  }

  codes.keys().sorted()
}

fn connection_of(minutes: [Tally], history_size: Size) -> Connection {
  Connection(minutes, Usual.of(minutes[..history_size]))
}

fn bank_name(feeds: Feeds, code: Str) -> Text {
  name = feeds.a.bank_names.get(code) else feeds.b.bank_names.get(code) else return code
  "{name} ({code})"
}

// Every bank that has a row is on the board once, and its two connections hold its own minutes from
// the two different gateways, with the stuck results that each one's limit gives.
pub spec fn Board.is_true_to(self, feeds: Feeds, watched: Period) -> Bool {
  @size == watched.size()
    and @has_banks_of(feeds.a, watched)
    and @has_banks_of(feeds.b, watched)
    and (every later, bank in @banks {
      every earlier in 0..later { @banks[earlier].code != bank.code }
    })
    and every bank in @banks {
      bank.a.holds(feeds.a, bank.code, watched) and bank.b.holds(feeds.b, bank.code, watched)
    }
}

pub spec fn Board.has_levels_from(self, history_size: Int) -> Bool {
  0 <= history_size <= @size and every bank in @banks {
    bank.a.usual.is_true_to(bank.a.minutes[..history_size])
      and bank.b.usual.is_true_to(bank.b.minutes[..history_size])
  }
}

spec fn Board.has_banks_of(self, source: Feed, watched: Period) -> Bool {
  every slot, _ in source.ledger.entries {
    if watched.start <= slot.minute < watched.end { @banks.any(bank => bank.code == slot.bank) }
  }
}

spec fn Connection.holds(self, source: Feed, code: Str, watched: Period) -> Bool {
  @minutes.size == watched.size() and every at, counted in @minutes {
    minute = watched.start + at
    ledger.is_aged(
      counted,
      source.ledger.tally_at(code, minute),
      minute,
      watched,
      source.stuck_after,
    )
  }
}

// However long a connection that's down goes without a success, it stays down.
pub proof fn silence_ends_nothing(route: Connection, from: Size, to: Size) {
  require from <= to < route.minutes.size and route.is_down(from)
  require every at in from + 1..to + 1 { route.minutes[at].succeeded == 0 }

  claim route.is_down(to)
}

// A recovery takes ten minutes with no failure, so the failing minutes of a pool are in one spell.
pub proof fn near_failures_share_a_spell(route: Connection, down: Spell, at: Int) {
  require 0 <= at < route.minutes.size and route.readings[at] is :failing(_)
  require route.spells.has(down) and down.has(at)

  claim every near, each in route.readings {
    if each is :failing(_) and at - 10 < near < at + 10 { down.has(near) }
  } by {
    verdicts = verdicts_of(route.readings)
    prove every end in 0..verdicts.size {
      every later in end..min(end + 10, verdicts.size) {
        verdicts[end..min(end + 10, verdicts.size)][later - end] == verdicts[later]
          and (verdicts[later] != :failing or not spell.is_recovery(verdicts, end))
      }
    }
  }
}
