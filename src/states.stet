// What's reported of one steady state.

// Whether the gas is getting hotter or colder as the curve passes a state on its way from the cold
// end to the hot one, or else which kind of turning point the state is. A loop is gone round in the
// direction that makes its `backward` states unstable, as the curve's are.
pub type Course = forward | ignition | backward | extinction

// The reports couldn't tell a colder turning point from 0 K.
pub const coldest_turn_k = 0.1

pub data State {
  course: Course,
  gas_k: F64,
  surface_k: F64,
  peak_k: F64,
  coldest_k: F64,
  consumption: F64,          // The reactant that's used, in mol per m³ of pellet per second.
  yield: F64,                // The product that leaves the pellet, in the same units.
  loop_number: Int? = none,  // Which closed loop it's on, if it isn't on the connected curve.
}

pub fn State.is_turning_point(self) -> Bool { @course is :ignition | :extinction }

// The same state in very slightly different gas. Each temperature keeps its rise above the gas, so
// one that was at the gas's, or below it, still is.
pub fn State.shifted_to(self, gas_k: F64) -> State {
  State {
    ..self,
    gas_k,
    surface_k: gas_k + (@surface_k - @gas_k),
    peak_k: gas_k + (@peak_k - @gas_k),
    coldest_k: gas_k + (@coldest_k - @gas_k),
  }
}

pub fn State.is_finite(self) -> Bool {
  @gas_k.is_finite()
    and @surface_k.is_finite()
    and @peak_k.is_finite()
    and @coldest_k.is_finite()
    and @consumption.is_finite()
    and @yield.is_finite()
}

// This is none if the pellet is so cold that the rate is too small to represent.
pub fn State.selectivity(self) -> F64? {
  if @consumption >= F64.smallest_normal() { @yield / @consumption } else { none }
}

// Those that are turning points in gas above absolute zero, in the same order.
pub fn turning_points(among: [State]) -> List<State> {
  among.filter(state => state.is_turning_point() and state.gas_k > 0.0)
}

// The coldest and the hottest gas that some states are in.
pub fn gas_span(among: [State]) -> (F64, F64) {
  sorted = among.map(state => state.gas_k).sorted()
  (sorted[0], sorted[sorted.size - 1])
}
