// Finds one placement's curve and its loops, on meshes that are fine enough to trust.
import ./agreement { meshes_agree }
import ./balances { Model }
import ./continuation { Stalled }
import ./curves { Curve, Untraceable }
import ./loops { Lap }
import ./placements { Placement }
import ./profiles { Profile }
import ./states { State, coldest_turn_k }
import ./studies { Gas, Positive, Study }

const coarsest_growth = 0.2
const finest_growth = coarsest_growth / 64.0

const range_divisions = 10

// The connected curve gets to gas that's hotter than this.
spec fn passes(found: [State], gas_k: F64) -> Bool {
  any state in found { state.gas_k > gas_k and state.loop_number is none }
}

spec fn is_never_below_zero(found: [State], gas: Gas, asked_k: Positive?) -> Bool {
  every state in found {
    if gas.low_temperature_k <= state.gas_k <= gas.high_temperature_k or state.gas_k == asked_k {
      state.coldest_k >= 0.0
    }
  }
}

// The connected curve, and the closed loops that a search at `sample_temperatures` finds. They have
// exact states at those temperatures, and at `asked_k`, which is the one that `states` was asked
// about. Within the operating range, that affects neither the meshes nor the search, so asking
// about one temperature can't change what's found.
pub fn trace_curve(study: Study, placement: Placement, asked_k: Positive? = none) -> Curve {
  proved require placement.spends(study.metal)

  // The curve was followed all the way to its hot end, which is never inside the operating range or
  // short of the temperature that's asked about.
  claim if succeeds {
    passes(result.states, study.gas.high_temperature_k) and match asked_k {
      some(gas_k) => passes(result.states, balances.hot_end_k(study.reaching(gas_k)))
        and passes(result.states, gas_k)
      none => passes(result.states, balances.hot_end_k(study))
    }
  }

  // A curve that was followed is refused just if part of the pellet is below absolute zero, in the
  // operating range or at the temperature that's asked about.
  claim if succeeds { is_never_below_zero(result.states, study.gas, asked_k) }
  claim if Survey(study, placement, asked_k).trace() returns found {
    succeeds == is_never_below_zero(found.states, study.gas, asked_k)
  }

  curve = Survey(study, placement, asked_k).trace()
  if is_too_cold_to_exist(curve, study.gas, asked_k) { fail Untraceable.below_absolute_zero }
  curve
}

// A reaction that absorbs heat and never slows can take a pellet below 0 K, on paper. The curve may
// begin in far colder gas than the user's, so only the states in the user's gas count.
fn is_too_cold_to_exist(curve: Curve, gas: Gas, asked_k: Positive?) -> Bool {
  curve.states.any(state => {
    state.coldest_k < 0.0 and (gas.operates_at(state.gas_k) or state.gas_k == asked_k)
  })
}

// What to trace. The study's range reaches to any temperature that's asked about. Two meshes have
// to agree at the `samples`, loops are looked for at the `searched` temperatures, and the `marks`
// are all those where exact states are needed.
data Survey {
  study: Study,
  placement: Placement,
  samples: List<F64>,
  searched: List<F64>,
  marks: List<F64>,
}

fn Survey.new(study: Study, placement: Placement, asked_k: Positive?) -> Survey {
  // Within the operating range, every command has the same study and searches in the same places.
  claim if asked_k is none or (asked_k is some(gas_k) and study.gas.operates_at(gas_k)) {
    identical(result.study, study)
      and identical(result.samples, sample_temperatures(study.gas))
      and identical(result.searched, sample_temperatures(study.gas))
  }

  stretched = asked_k.map(gas_k => study.reaching(gas_k)) else study
  samples = sample_temperatures(stretched.gas)
  var searched = sample_temperatures(study.gas), marks = copy samples
  for gas_k in searched { marks.push_unique(gas_k) }
  if asked_k is some(gas_k) {
    marks.push_unique(gas_k)
    if not study.gas.operates_at(gas_k) { searched.push(gas_k) }
  }

  Survey { study: stretched, placement, samples, searched, marks }
}

// Halves the cells until two meshes agree on the connected curve. Then it searches for closed
// loops, and returns the finer mesh's curve together with those.
fn Survey.trace(self) -> Curve {
  claim if succeeds { passes(result.states, balances.hot_end_k(@study)) }

  var growth = coarsest_growth, coarse = @follow_curve(growth)
  while growth > finest_growth {
    fine = @follow_curve(growth / 2.0)
    if meshes_agree(fine.curve.states, coarse.curve.states, @samples) {
      on_loops = @find_loops(coarse.marked, growth) catch Stalled(stall) {
        fail Untraceable.lost_loop(stall.gas_k)
      }

      return Curve(fine.curve.states + on_loops)
    }

    coarse = fine
    growth /= 2.0
  }

  fail Untraceable.unresolved
}

fn Survey.model(self, growth: F64) -> Model {
  Model(@study, @placement, growth) catch _ { fail Untraceable.overflow }
}

// The connected curve on one mesh, and its states at the marks in full.
data Tracing { curve: Curve, marked: List<Profile> }

fn Survey.follow_curve(self, growth: F64) -> Tracing {
  claim if succeeds { passes(result.curve.states, balances.hot_end_k(@study)) }

  model = @model(growth)
  trail = continuation.follow(model, balances.hot_end_k(@study), @marks) catch Stalled(stall) {
    if stall.gas_k.is_nan() { fail Untraceable.overflow }
    fail Untraceable.stalled(stall.gas_k)
  }

  Tracing { curve: Curve(without_cold_ignitions(trail.states)), marked: trail.marked }
}

// The states of each loop, coolest first. The search is on the coarser of the two meshes that
// agreed on the curve. Each loop is then refined by itself, so it never changes the curve's own
// figures.
fn Survey.find_loops(self, on_curve: [Profile], growth: F64) -> List<State> {
  rounds =
    loops.search(@model(growth), on_curve, @searched, @marks).map(lap => @refine_loop(lap, growth))
  var found = List<State>()
  for loop_number, round in rounds.sorted_by(round => states.gas_span(round).0) {
    found.append(round.map(state => State { ..state, loop_number }))
  }

  found
}

// Halves the cells until two meshes agree on one loop, and returns the finer one's states.
fn Survey.refine_loop(self, take found: Lap, found_growth: F64) -> List<State> {
  var growth = found_growth, coarse = found
  while growth > finest_growth {
    growth /= 2.0
    fine = coarse.moved_to(@model(growth), @marks)

    // No mesh can mend an overflow, so it's reported as that and not as a disagreement.
    curves.check_finite(coarse.states)
    curves.check_finite(fine.states)
    if meshes_agree(fine.states, coarse.states, @samples) { return fine.states }
    coarse = fine
  }

  fail Untraceable.unresolved
}

// An ignition in gas colder than `coldest_turn_k` becomes an ordinary state, and so does the
// extinction that follows it.
fn without_cold_ignitions(take found: List<State>) -> List<State> {
  var kept = found, is_cold = false
  for edit state in kept {
    if state.course == :ignition { is_cold = state.gas_k < coldest_turn_k }
    if is_cold and state.is_turning_point() { state.course = :forward }
  }

  kept
}

// Evenly spaced gas temperatures, which include both ends of the operating range exactly.
pub fn sample_temperatures(gas: Gas) -> List<F64> {
  spacing = (gas.high_temperature_k - gas.low_temperature_k) / F64(range_divisions)
  var samples = List.filled_by(range_divisions, at => gas.low_temperature_k + F64(at) * spacing)
  samples.push(gas.high_temperature_k)
  samples.dedup()
  samples
}
