// A standby gateway looks down if it's only sent the banks that were failing already. This finds
// those banks, so that they needn't count against it.
import ./blame { Moved }
import ./board { Bank, Board }
import ./failover { Sign, are_signs_of }
import ./feed { Gateway }
import ./incident { Incident }
import ./justification { is_seen_failing, is_seen_working }
import ./spell { Spell }
import ./verdict { Verdict }

// `suspects` has the incidents that the gateways would have if no bank had been moved.
pub fn moved_by_minute(state: Board, suspects: [Incident]) -> List<Moved> {
  outages = List.filled_by(state.banks.size, bank => outages_of(state, bank, suspects))
  List.filled_by(state.size, at => Moved {
    to_a: count_moved(state, outages, :a, at),
    to_b: count_moved(state, outages, :b, at),
  })
}

fn count_moved(state: Board, outages: [List<Spell>], gateway: Gateway, at: Size) -> Size {
  var moved: Size = 0
  for position, spells in outages {
    bank = state.banks[position]
    fails_alone =
      bank.through(gateway).is_failing(at) and not bank.through(feed.other(gateway)).is_failing(at)
    if fails_alone and spells.any(down => down.has(at)) { moved += 1 }
  }

  moved
}

// Returns the spells in which a bank is down, whatever the gateway that it was moved to is doing.
fn outages_of(state: Board, bank: Size, suspects: [Incident]) -> List<Spell> {
  require bank < state.banks.size

  signs = failover.signs_of(state, bank, suspects)
  spell.find_all(List.filled_by(state.size, at => verdict_at(state, bank, signs, at)))
}

fn verdict_at(state: Board, bank: Size, signs: [Sign], at: Size) -> Verdict {
  proved require are_signs_of(signs, state, bank)
  claim if result == :failing { is_seen_failing(:bank(bank), state, at) }
  claim if result == :working { is_seen_working(:bank(bank), state, at) }

  routes = state.banks[bank]
  if fails_after_move(routes, signs, :a, at) or fails_after_move(routes, signs, :b, at) {
    return :failing
  }

  if routes.is_working(at) { :working } else { :unclear }
}

// This is the link that blames a bank, with one difference. The gateway that it was moved `to` may
// be a suspect just because of the move, so that doesn't excuse a failure there. The earlier
// failure is still excused if its gateway is a suspect, which `signs` allows for.
fn fails_after_move(routes: Bank, signs: [Sign], to: Gateway, at: Size) -> Bool {
  failover.would_be_held_against_bank(routes, to, at)
    and failover.failed_lately(signs, feed.other(to), at)
}
