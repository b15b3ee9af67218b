// Whether two meshes give the same results, closely enough for the finer one to be trusted.
import ./states { State }

// Two meshes agree if they differ by no more than these fractions. The finer one's own error is
// about a third of their difference.
pub const temperature_tolerance = 3e-4
const yield_tolerance = 3e-3

// Compares one curve, or one loop, as two meshes have it. They have to agree on where it turns, and
// on its states in gas at each of the `samples`.
pub fn meshes_agree(these: [State], those: [State], samples: [F64]) -> Bool {
  all_match(states.turning_points(these), states.turning_points(those), is_same_turn)
    and samples.all(gas_k => all_match(in_gas(these, gas_k), in_gas(those, gas_k), is_same_state))
}

// States are paired by their order along the curve. Those that use up the reactant all have the
// same peak, so sorting by that would pair them differently on each mesh.
fn in_gas(among: [State], gas_k: F64) -> List<State> { among.filter(state => state.gas_k == gas_k) }

fn all_match(these: [State], those: [State], matches: fn(State, State) -> Bool) -> Bool {
  if these.size != those.size { return false }
  for at, state in these {
    if not matches(state, those[at]) { return false }
  }

  true
}

// The margin goes by the hotter of the gas and the pellet, since either may be a tiny fraction of
// the other.
fn is_same_turn(a: State, b: State) -> Bool {
  a.gas_k.is_near(b.gas_k, temperature_tolerance * max(a.gas_k, a.peak_k))
}

// A yield that's next to nothing beside the reactant used only has to be next to nothing on both.
fn is_same_state(a: State, b: State) -> Bool {
  negligible = 1e-7 * a.consumption + F64.smallest_normal()
  a.peak_k.is_near(b.peak_k, temperature_tolerance * a.peak_k)
    and a.yield.is_near(b.yield, yield_tolerance * a.yield + negligible)
}
