// Joins a verdict for each minute into spells of trouble. The same rule serves for a connection, a
// bank and a gateway. Minutes are positions in the list of verdicts.
import ./verdict { Verdict }

pub const hold_minutes = 10
pub const min_working_minutes = 5

// `recovered` is the first minute after the spell, or none if no recovery was seen.
pub data Spell { start: Size, last_failing: Size, recovered: Size? }

pub fn Spell.has(self, at: Int) -> Bool {
  @start <= at and if @recovered is some(end) { at < end } else { true }
}

pub fn Spell.failing_minutes(self, verdicts: [Verdict]) -> List<Size> {
  var failing = List<Size>()
  for at in @start..=@last_failing {
    if verdicts[at] == :failing { failing.push(at) }
  }

  failing
}

pub spec fn Spell.overlaps(self, other: Spell) -> Bool {
  @has(max(@start, other.start)) and other.has(max(@start, other.start))
}

pub fn find_all(verdicts: [Verdict]) -> List<Spell> {
  claim are_spells_of(result, verdicts)

  var spells = List<Spell>(), from: Size = 0
  while from < verdicts.size {
    if verdicts[from] == :failing {
      found = spell_from(verdicts, from)
      spells.push(found)
      from = found.recovered else verdicts.size
    } else {
      from += 1
    }
  }

  spells
}

fn spell_from(verdicts: [Verdict], start: Size) -> Spell {
  require start < verdicts.size and verdicts[start] == :failing
  claim result.start == start and is_sound(result, verdicts)

  var last_failing = start
  for at in start + 1..verdicts.size {
    if recovers_at(verdicts, at) { return Spell { start, last_failing, recovered: at } }
    if verdicts[at] == :failing { last_failing = at }
  }

  Spell { start, last_failing, recovered: none }
}

// One good minute isn't a recovery. It has to hold, so that a flapping outage is one spell.
fn recovers_at(verdicts: [Verdict], at: Size) -> Bool {
  claim result == is_recovery(verdicts, at)

  hold = verdicts[at..min(at + hold_minutes, verdicts.size)]
  verdicts[at] == :working
    and not hold.has(:failing)
    and hold.count(verdict => verdict == :working) >= min_working_minutes
}

// No failing minute is left out, and the spells come one after another.
pub spec fn are_spells_of(spells: [Spell], verdicts: [Verdict]) -> Bool {
  (every spell in spells { is_sound(spell, verdicts) })
    and (every at, verdict in verdicts {
      if verdict == :failing { spells.any(spell => spell.has(at)) }
    })
    and every later, spell in spells {
      every earlier in 0..later {
        spells[earlier].recovered is some(end) and end <= spell.start
      }
    }
}

// A spell begins with trouble, and ends in the first recovery after that.
pub spec fn is_sound(spell: Spell, verdicts: [Verdict]) -> Bool {
  spell.start <= spell.last_failing < verdicts.size
    and verdicts[spell.start] == :failing
    and verdicts[spell.last_failing] == :failing
    and (every at in spell.start..(spell.recovered else verdicts.size) {
      not is_recovery(verdicts, at) and (at <= spell.last_failing or verdicts[at] != :failing)
    })
    and if spell.recovered is some(end) {
      spell.last_failing < end and is_recovery(verdicts, end)
    } else {
      true
    }
}

pub spec fn is_recovery(verdicts: [Verdict], at: Int) -> Bool {
  0 <= at < verdicts.size
    and verdicts[at] == :working
    and not verdicts[at..min(at + 10, verdicts.size)].has(:failing)
    and verdicts[at..min(at + 10, verdicts.size)].count(verdict => verdict == :working) >= 5
}

// There was a failing minute, and no recovery from then up to `at`.
pub spec fn is_unrecovered(verdicts: [Verdict], at: Int) -> Bool {
  any failed, verdict in verdicts {
    failed <= at
      and verdict == :failing
      and every since in failed..at + 1 { not is_recovery(verdicts, since) }
  }
}
