// A standby gateway looks down if it's only sent the banks that were failing already. This finds
// those banks, so that they needn't count against it.
import ./board { Bank, Board }
import ./failover { Sign, are_signs_of }
import ./feed { Gateway }
import ./incident { Incident }
import ./justification { is_seen_failing, is_seen_working }
import ./spell { Spell }
import ./verdict { Verdict }

// Returns the spells in which a bank is down, whatever the gateway that it was moved to is doing.
pub fn outages_of(state: Board, bank: Size, suspects: [Incident]) -> List<Spell> {
  require bank < state.banks.size

  signs = failover.signs_of(state, bank, suspects)
  spell.find_all(List.filled_by(state.size, at => verdict_at(state, bank, signs, at)))
}

fn verdict_at(state: Board, bank: Size, signs: [Sign], at: Size) -> Verdict {
  proved require are_signs_of(signs, state, bank)
  claim if result == :failing { is_seen_failing(:bank(bank), state, at) }
  claim if result == :working { is_seen_working(:bank(bank), state, at) }

  routes = state.banks[bank]
  if fails_after_move(routes, signs, :a, at) or fails_after_move(routes, signs, :b, at) {
    return :failing
  }

  if routes.is_working(at) { :working } else { :unclear }
}

// This is the link that blames a bank, with one difference. The gateway that it was moved `to` may
// be a suspect just because of the move, so that doesn't excuse a failure there. The earlier
// failure is still excused if its gateway is a suspect, which `signs` allows for.
fn fails_after_move(routes: Bank, signs: [Sign], to: Gateway, at: Size) -> Bool {
  failover.would_be_held_against_bank(routes, to, at)
    and failover.failed_lately(signs, feed.other(to), at)
}
