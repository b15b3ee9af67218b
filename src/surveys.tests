import ./inward_shooting
import ./relaxation { Reference }
import ./samples { is_within, oxidation, placement_of, reaction, sketch, textbook }
import ./shooting
import ./states { Course }
import ./studies { Film, Reaction, Shape }

test "Weisz and Hicks's hot pellet has the three states that shooting finds" {
  shape = each(Shape.all)
  portions = each([1, 1, 1], [0, 3, 0], [1, 0, 2])
  thiele = 0.07 * F64(shape.dimensions).sqrt()
  study = Study {
    ..textbook(shape, reaction(thiele, 20.0, 0.8)),
    metal: samples.budget_of(portions),
  }

  found = trace_curve(study, placement_of(portions)).states_at(500.0)
  expected = shooting.Problem { shape, portions, thiele, arrhenius: 20.0, prater: 0.8 }.solutions()
  expect found.map(state => state.course) == [Course.forward, Course.backward, Course.forward]
  expect expected.size == 3
  for at, state in found {
    expect state.peak_k.is_near(expected[at].peak_k, 0.1)
    expect is_within(state.yield, expected[at].consumption, 1e-3)
  }
}

// With equal activation energies, and a product that decays at once, these three act as one
// reaction whose Thiele modulus is 0.1 and whose Prater number is 0.8.
test "three reactions with no film have the three states that shooting finds for their sum" {
  var study = textbook(:sphere, reaction(0.08, 20.0, 0.25))
  study.reactions.side = reaction(0.06, 20.0, 1.2)
  study.reactions.decay = reaction(100.0, 20.0, 0.325)
  study.metal = samples.budget_of([1, 0, 2])

  found = trace_curve(study, placement_of([1, 0, 2])).states_at(500.0)
  sum = shooting.Problem {
    shape: :sphere,
    portions: [1, 0, 2],
    thiele: 0.1,
    arrhenius: 20.0,
    prater: 0.8,
  }

  expected = sum.solutions()
  expect found.size == 3 and expected.size == 3
  for at, state in found {
    expect is_within(state.peak_k, expected[at].peak_k, 3e-4)
    expect is_within(state.consumption, expected[at].consumption, 3e-3)
  }
}

// The tolerances are those that README.md tells the user to allow.
fn expect_balanced(state: State, reference: Reference) {
  expected = reference.with_surface_at(state.surface_k)
  expect state.gas_k.is_near(expected.gas_k, 3e-4 * state.peak_k)
  expect is_within(state.peak_k - state.surface_k, expected.peak_k - state.surface_k, 3e-3)
  expect is_within(state.consumption, expected.consumption, 3e-3)
  expect is_within(state.yield, expected.yield, 3e-3)
}

test "the example's cool, unstable and hot states are those that relaxation finds" {
  (portions, count) =
    each(([6, 6, 0, 0, 0, 0], 3), ([2, 2, 2, 2, 2, 2], 3), ([0, 6, 6, 0, 0, 0], 1))
  curve = trace_curve(oxidation(), placement_of(portions))
  reference = Reference(oxidation(), portions)
  expect curve.states_at(490.0).size == count
  for state in curve.states_at(490.0) + curve.states_at(520.0) { expect_balanced(state, reference) }

  // The reference looks for states by itself, with the surface anywhere from 480 K to 3,500 K.
  var sides =
    List.filled_by(50, at => reference.with_surface_at(480.0 * 1.0415.powi(at)).gas_k > 490.0)
  sides.dedup()
  expect sides.size - 1 == count
}

test "the example ignites and goes out where relaxation's curve turns" {
  reference = Reference(oxidation(), [6, 6, 0, 0, 0, 0])
  turns = trace_curve(oxidation(), placement_of([6, 6, 0, 0, 0, 0])).turning_points()
  expect turns.map(turn => turn.course) == [Course.ignition, Course.extinction]
  for turn in turns {
    expect_balanced(turn, reference)
    gas_k = reference.with_surface_at(turn.surface_k).gas_k
    for factor in [0.999, 1.001] {
      beside_k = reference.with_surface_at(factor * turn.surface_k).gas_k
      expect (beside_k < gas_k) == (turn.course == :ignition)
    }
  }
}

test "with a film and all three reactions, each shape's states are those that relaxation finds" {
  var study = oxidation()
  study.pellet.shape = each(Shape.all)
  study.metal = samples.budget_of([2, 0, 3])
  study.reactions.side = Reaction {
    rate_per_portion_per_s: 0.001,
    activation_kj_per_mol: 115.0,
    heat_kj_per_mol: each(400.0, -20.0),
  }

  found = trace_curve(study, placement_of([2, 0, 3])).states_at(470.0)
  expect found.size == 3
  reference = Reference(study, [2, 0, 3])
  for state in found { expect_balanced(state, reference) }
}

type Role = main | side | decay
type Smallness = Int where 2 <= it <= 14
type OneOfFour = Int where 0 <= it <= 3

// The other reactions are as steep as in the example, so the curve may still turn.
test "any reaction is traced when its activation energy is 0, or next to it" (
  role: Role,
  smallness: Smallness?,
  speed: OneOfFour,
  heat: OneOfFour,
) {
  set_time_limit(120s)
  gentle = Reaction {
    rate_per_portion_per_s: 0.003 * 5.0.powi(speed),
    activation_kj_per_mol: smallness.map(power => 0.1.powi(power)) else 0.0,
    heat_kj_per_mol: [200.0, 20.0, 0.0, -20.0][heat],
  }

  var study = oxidation()
  match role {
    :main => study.reactions.main = gentle
    :side => study.reactions.side = gentle
    :decay => study.reactions.decay = gentle
  }

  curve = trace_curve(study, placement_of([0, 6, 6, 0, 0, 0]))
  reference = Reference(study, [0, 6, 6, 0, 0, 0])
  expect not curve.states_at(520.0).is_empty()
  for state in curve.states_at(520.0) { expect_balanced(state, reference) }

  // Each ignition is in gas of 0.1 K or more, and has one extinction or else a "never".
  ignitions = curve.states.filter(state => state.course == :ignition)
  expect ignitions.all(ignition => ignition.gas_k >= 0.1)
  expect curve.turning_points().size + (if curve.survives_any_cooling() { 1 } else { 0 })
    == 2 * ignitions.size
}

test "an ignition in gas below 0.1 K isn't reported, nor is what follows from it" {
  set_time_limit(120s)
  (activation, turns, survives) = each((0.003, 0, false), (0.01, 1, true))
  var study = oxidation()
  study.reactions.main.activation_kj_per_mol = activation
  curve = trace_curve(study, placement_of([0, 6, 6, 0, 0, 0]))
  expect curve.states.any(state => state.gas_k < 0.0)
  expect curve.turning_points().size == turns and curve.survives_any_cooling() == survives
}

test "only the turns that go with a cold ignition are left out" {
  turns_k = [0.09, 0.05, 0.1, -9.0, -5.0, -7.0, 500.0, 0.02]
  var found = copy sketch(turns_k.map(gas_k => (gas_k, 600.0, 1.0))).states
  for at, edit state in found {
    state.course = if at % 2 == 0 { :ignition } else { :extinction }
  }

  curve = Curve(without_cold_ignitions(found))
  expect curve.states.size == 8
  expect curve.turning_points().map(turn => turn.gas_k) == [0.1, 500.0, 0.02]
  expect curve.survives_any_cooling()
  expect not Curve(without_cold_ignitions(found[4..])).survives_any_cooling()
}

// The main reaction alone warms the pellet by 600 K, so its product is cool only in very cold gas.
test "a cool state is found when a steady reaction's heat is what ignites another" {
  film = Film { mass_transfer_m_per_s: 1e-11, heat_transfer_w_per_m2_k: 1e-8 }
  var study = Study { ..textbook(:slab, reaction(0.01, 0.0, 1.2)), film }
  study.reactions.decay = reaction(1e-6, 20.0, 2.0)
  study.gas = Gas { ..study.gas, low_temperature_k: 10.0, high_temperature_k: 10.0 }
  [cool, _, hot] =
    trace_curve(study, placement_of([1])).states_at(10.0) else panic("expected three states")

  // By a stirred tank's closed form, 0.4% of the product decays in one, and 98.9% in the other.
  expect cool.peak_k.is_near(614.0, 0.5) and hot.peak_k.is_near(1599.3, 0.5)
}

test "a steady reaction that would cool the whole pellet below 0 K has no curve" {
  var study = oxidation()
  study.reactions.main.activation_kj_per_mol = 0.0
  study.reactions.main.heat_kj_per_mol = -200.0
  placement = placement_of([0, 6, 6, 0, 0, 0])

  // Making 2.69 mol/m³ a second draws 538 W/m² through the film, which takes 5.38 K.
  expect trace_curve(study, placement).states_at(470.0)[0].peak_k.is_near(470.0 - 5.38, 0.01)
  expect trace_curve(study.reaching(4.0), placement) fails Untraceable.stalled(_)
}

// With a steady rate, Thiele's formula gives the reactant that's left at the center, and Prater's
// says how cold that makes it. The heat leaves it to one side of 0 K by 0.3% of the cooling, which
// is the margin that the meshes keep for a yield.
test "a pellet is refused just when its center is below 0 K, by Thiele's and Prater's formulas" (
  is_slab: Bool,
  speed: OneOfFour,
  warmth: u8,
  is_below: Bool,
) {
  thiele = 0.5 * 3.0.powi(speed)
  left = if is_slab { 1.0 / thiele.cosh() } else { thiele / thiele.sinh() }
  gas_k = 300.0 + F64(warmth)
  center_k = gas_k * if is_below { -3e-3 } else { 3e-3 }
  main = reaction(thiele, 0.0, (center_k - gas_k) / (1.0 - left) / 500.0)
  var study = textbook(if is_slab { :slab } else { :sphere }, main)

  // That gas is either the cold end of the range, or outside it and asked about.
  (low_k, asked_k) = each<(F64, Positive?)>((gas_k, none), (600.0, Positive.of(gas_k)))
  study.gas = Gas { ..study.gas, low_temperature_k: low_k, high_temperature_k: 700.0 }
  if is_below {
    expect trace_curve(study, placement_of([1]), asked_k) fails Untraceable.below_absolute_zero
  } else {
    [state] = trace_curve(study, placement_of([1]), asked_k).states_at(gas_k)
      else panic("expected one state")
    expect state.coldest_k.is_near(center_k, 3e-3 * gas_k)
  }
}

// The decay slows as it cools, so the curve has to begin in far colder gas than the range's.
test "a state that's below 0 K in other gas doesn't count" {
  var study = textbook(:slab, reaction(3.0, 0.0, -1.0))
  study.reactions.decay = reaction(10.0, 20.0, 0.01)
  curve = trace_curve(study, placement_of([1]))
  expect curve.states.any(state => state.gas_k > 0.0 and state.coldest_k < 0.0)
  expect curve.states_at(500.0).size == 1
}

// A little metal deep below a heavy shell, which is where closed loops are common.
data CoreAndShell { base: OneOfFour, shell: OneOfFour, conductivity: OneOfFour, warmth: OneOfFour }

fn CoreAndShell.portions(self) -> List<Int> {
  [[100, 30, 60, 200][@shell]] + List.filled([1, 4, 3, 1][@base], 0) + [1]
}

fn CoreAndShell.study(self) -> Study {
  var study = [
    samples.closed_loop(),
    samples.loop_at_cold_end(),
    samples.loop_at_hot_end(),
    samples.loop_beside_ignition(),
  ][@base]
  study.metal = samples.budget_of(@portions())
  study.pellet.conductivity_w_per_m_k *= [1.0, 0.8, 0.9, 1.15][@conductivity]
  gas_k = study.gas.low_temperature_k + 13.0 * F64(@warmth)
  study.gas = Gas { ..study.gas, low_temperature_k: gas_k, high_temperature_k: gas_k }
  study
}

test "every steady state is found once, whether or not it's connected to the rest" (
  drawn: CoreAndShell,
) {
  set_time_limit(120s)
  (study, portions) = (drawn.study(), drawn.portions())
  gas_k = study.gas.low_temperature_k
  found = trace_curve(study, placement_of(portions)).states_at(gas_k)
  expected = inward_shooting.Problem { study, portions, gas_k }.solutions()
  expect found.size == expected.size
  for at, state in found {
    expect is_within(state.peak_k, expected[at].peak_k, 3e-4)
    expect is_within(state.consumption, expected[at].consumption, 3e-3)
  }
}

// The metal is in three tiers, and each of the inner two can burn without the one outside it.
test "two loops at one temperature are each found once, and the cooler comes first" {
  portions = [6816, 0, 0, 0, 161, 0, 0, 1]
  var study = samples.loop_beside_ignition()
  study.metal = samples.budget_of(portions)
  study.pellet.conductivity_w_per_m_k = 0.0444
  study.film = Film { mass_transfer_m_per_s: 0.0178, heat_transfer_w_per_m2_k: 790.0 }
  study.reactions.main.rate_per_portion_per_s = 3e-4
  study.reactions.main.activation_kj_per_mol = 145.0
  study.gas.high_temperature_k = 500.0

  curve = trace_curve(study, placement_of(portions))
  [cooler, warmer] = curve.loops() else panic("expected two loops")
  expect states.gas_span(cooler).0 < states.gas_span(warmer).0

  found = curve.states_at(500.0)
  expected = inward_shooting.Problem { study, portions, gas_k: 500.0 }.solutions()
  expect found.size == expected.size
  for at, state in found { expect is_within(state.peak_k, expected[at].peak_k, 3e-4) }
}

test "asking about a temperature in the range changes neither the curve nor its loops" (
  drawn: CoreAndShell,
  position: u8,
) {
  set_time_limit(120s)
  var study = drawn.study()
  study.gas.high_temperature_k += 300.0  // It's so wide that the search may pass over a loop.
  gas_k = study.gas.low_temperature_k + 0.01 + 0.23 * F64(position)
  placement = placement_of(drawn.portions())
  asked = trace_curve(study, placement, asked_k: gas_k)
  expect asked.states.filter(state => state.gas_k != gas_k) == trace_curve(study, placement).states
}

// Its loop reaches from 591.6 K to 679.1 K, and this range is sampled at 580 K and then at 690 K.
test "a loop that lies between two of the range's samples is missed by every command alike" {
  var study = samples.closed_loop()
  study.gas = Gas { ..study.gas, low_temperature_k: 580.0, high_temperature_k: 1680.0 }
  asked_k: Positive? = each(none, some(640.0))
  expect trace_curve(study, placement_of([100, 0, 1]), asked_k).loops().is_empty()
}

test "a hot state is found when both turning points are outside the operating range" {
  curve = trace_curve(textbook(:sphere, reaction(0.3, 20.0, 0.8)), placement_of([1]))
  [ignition, extinction] = curve.turning_points() else panic("expected two turning points")
  expect extinction.gas_k < 490.0 and ignition.gas_k > 510.0
  expect curve.states_at(500.0).size == 3
  expect not curve.survives_any_cooling()
}

test "a hot state is found even if no cooling puts it out" {
  var study = oxidation()
  study.gas.reactant_mol_per_m3 = 30.0
  study.gas.low_temperature_k = 300.0
  curve = trace_curve(study, placement_of([6, 6, 0, 0, 0, 0]))
  expect curve.survives_any_cooling()
  expect curve.turning_points().map(turn => turn.course) == [Course.ignition]
  expect curve.states_at(300.0).size == 3
}

test "the ends of the operating range are sampled exactly, and once" {
  gas = Gas { reactant_mol_per_m3: 1.0, low_temperature_k: 300.1, high_temperature_k: 700.7 }
  sampled = sample_temperatures(gas)
  expect sampled.size == 11 and sampled[0] == 300.1 and sampled[10] == 700.7
  expect sample_temperatures(Gas { ..gas, high_temperature_k: 300.1 }) == [300.1]
}

// Random studies found these two, and each once stalled.
const rounding_noise: Str = embed "../test/studies/rounding_noise.json"
const singular_turn: Str = embed "../test/studies/singular_turn.json"

test "the curve is followed where the balances are singular, or nearly so" {
  expect trace_curve(studies.parse(rounding_noise), placement_of([2, 1])).survives_any_cooling()
  expect trace_curve(studies.parse(singular_turn), placement_of([2])).turning_points().size == 2
}

const tied_peaks: Str = embed "../test/studies/tied_peaks.json"

// Every state that uses up the reactant peaks at Prater's limit, whether its shell is alight or
// only its core.
test "a curve is traced when several of its states have the same peak" {
  curve = trace_curve(studies.parse(tied_peaks), placement_of([11, 0, 0, 0, 0, 0, 0, 1]))
  found = curve.states_at(476.0)
  limit_k = 476.0 + 513e3 * 170.0 * 6.86e-7 / 0.0737
  expect found.size == 5 and found[2..].all(state => state.peak_k.is_near(limit_k, 1e-3))
}

const distant_ignition: Str = embed "../test/studies/distant_ignition.json"

// The main reaction absorbs heat, and keeps the pellet far cooler than the gas until its product
// ignites. The hot state that follows reaches back into the operating range.
test "a curve is traced when it turns in gas that's far hotter than the pellet" {
  set_time_limit(120s)
  curve = trace_curve(studies.parse(distant_ignition), placement_of([1]))
  ignition = curve.turning_points()[0]
  expect ignition.gas_k > 100.0 * ignition.peak_k
  expect curve.states_at(500.0).size == 3
}

test "numbers that overflow are reported, and don't panic" {
  var study = oxidation()
  if each(true, false) {
    study.pellet.radius_mm = 5e-324
  } else {
    study.reactions.main.activation_kj_per_mol = 1.7e308
  }

  expect trace_curve(study, placement_of([6, 6, 0, 0, 0, 0])) fails Untraceable.overflow
}

test "a cold end that overflows is reported as that, and not as a stall at NaN K" {
  film = Film { mass_transfer_m_per_s: 5e-324, heat_transfer_w_per_m2_k: 100.0 }
  expect trace_curve(Study { ..oxidation(), film }, placement_of([
    6, 6, 0, 0, 0, 0,
  ])) fails Untraceable.overflow
}
