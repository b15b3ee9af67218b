// What's reported of one steady state.

pub data State {
  gas_k: F64,
  surface_k: F64,
  peak_k: F64,
  consumption: F64,  // The reactant that's used, in mol per m³ of pellet per second.
  yield: F64,        // The product that leaves the pellet, in the same units.
}

// This is none if the pellet is so cold that the rate is too small to represent.
pub fn State.selectivity(self) -> F64? {
  if @consumption >= F64.smallest_normal() { @yield / @consumption } else { none }
}
