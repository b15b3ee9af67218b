// One placement's curve of steady states, or else the reason that it has none.
import ./states { State }

pub type Untraceable =
  | stalled(gas_k: F64)
  | lost_loop(gas_k: F64)
  | unresolved
  | overflow
  | below_absolute_zero

pub Untraceable is Shown {
  fn text(self) -> LogLine {
    match self {
      :stalled(gas_k) => "the curve couldn't be followed beyond gas at {gas_k.round_to(1)} K"
      :lost_loop(gas_k) => "a closed loop couldn't be followed beyond gas at {gas_k.round_to(1)} K"
      :unresolved => "the results were still changing on the finest mesh"
      :overflow => "the study's numbers are too extreme to compute with"
      :below_absolute_zero => "part of the pellet would be below absolute zero"
    }
  }
}

// The states are in the order that the curve passes them, from its cold end to its hot one. Any
// closed loops apart from it come next, coolest first and each once round.
pub type Curve { pub readonly states: List<State> }
  // A NaN would slip through every comparison of temperatures or yields.
  claim every state in @states { state.is_finite() }

pub fn Curve.new(take found: List<State>) -> Curve {
  claim if succeeds { identical(result.states, found) }
  claim fails == any state in found { not state.is_finite() }

  check_finite(found)
  Curve { states: found }
}

pub fn check_finite(found: [State]) {
  if found.any(state => not state.is_finite()) { fail Untraceable.overflow }
}

// Every state at a gas temperature that the curve was traced for, from the coolest peak up.
pub fn Curve.states_at(self, gas_k: F64) -> List<State> {
  claim is_permutation(result, @states.filter(state => state.gas_k == gas_k))
  claim every later in 0..result.size {
    every earlier in 0..later { result[earlier].peak_k <= result[later].peak_k }
  }

  @states.filter(state => state.gas_k == gas_k).sorted_by(state => state.peak_k)
}

// The states of the connected curve alone.
fn Curve.connected(self) -> List<State> { @states.filter(state => state.loop_number is none) }

// The states of each closed loop.
pub fn Curve.loops(self) -> List<[State]> {
  @states.chunks_by(state => state.loop_number).filter(run => run[0].loop_number is not none)
}

// Each pair of states that the curve or a loop passes one after the other.
pub fn Curve.legs(self) -> List<(State, State)> {
  var legs = List<(State, State)>()
  for run in @states.chunks_by(state => state.loop_number) {
    for at in 1..run.size { legs.push((run[at - 1], run[at])) }
    if run[0].loop_number is not none { legs.push((run[run.size - 1], run[0])) }
  }

  legs
}

// The connected curve's turning points above absolute zero, in the order that it passes them.
pub fn Curve.turning_points(self) -> List<State> { states.turning_points(@connected()) }

// Whether the connected curve has a hot state that keeps itself alight however cold the gas is.
pub fn Curve.survives_any_cooling(self) -> Bool {
  @connected().any(state => state.course == :extinction and state.gas_k <= 0.0)
}
