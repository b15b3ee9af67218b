import ./samples { Dial, is_within, placement_of, reaction, textbook }
import ./studies { Film, Reaction, Shape, Study }

fn curve_of(study: Study, marks: [F64] = []) -> List<State> {
  follow(Model(study, placement_of([1]), 0.1), balances.hot_end_k(study), marks).states
}

fn turns_of(study: Study) -> List<State> {
  curve_of(study).filter(state => state.is_turning_point())
}

// With so much heat that hardly any reactant is used, and a very steep rate, ignition is a thermal
// explosion. The published values are for an infinitely steep rate, and are 0.6% lower for that.
test "each shape ignites at Frank-Kamenetskii's critical number" {
  (shape, critical) = each((Shape.slab, 0.8785), (Shape.cylinder, 2.0), (Shape.sphere, 3.322))
  model = Model(textbook(shape, reaction(0.01, 200.0, 100.0)), placement_of([1]), 0.1)
  var point = first_point(model)
  while point.course() == :forward {
    point = advance(model, point, 0.1) else panic("a short step")
  }

  warmth = point.profile.setting_k / 500.0
  number = 2.0 * (200.0 - 200.0 / warmth).exp() / (warmth * warmth)
  expect is_within(number, 1.006 * critical, 0.002)
}

// The film holds back all the matter and heat, so this pellet acts as one stirred tank.
fn stirred_tank(rise_k: F64) -> Study {
  film = Film { mass_transfer_m_per_s: 1e-11, heat_transfer_w_per_m2_k: 1e-8 }
  Study { ..textbook(:slab, reaction(1e-4, 20.0, rise_k / 500.0)), film }
}

fn tank_conversion(kelvin: F64) -> F64 { 1.0 / (1.0 + (10_000.0 / kelvin - 20.0).exp()) }

// The slope of the tank's conversion. The curve turns where this times the greatest rise is 1.
fn tank_feedback(kelvin: F64) -> F64 {
  tank_conversion(kelvin) * (1.0 - tank_conversion(kelvin)) * 10_000.0 / (kelvin * kelvin)
}

test "a stirred tank's whole curve and its turning points match the closed form" {
  rise_k = each(150.0, 2000.0)
  curve = curve_of(stirred_tank(rise_k))
  for state in curve {
    expect state.gas_k.is_near(state.peak_k - rise_k * tank_conversion(state.peak_k), 1e-3)
  }

  turns = curve.filter(state => state.is_turning_point())
  expect turns.map(turn => turn.course) == [Course.ignition, Course.extinction]
  for turn in turns {
    expect (rise_k * tank_feedback(turn.peak_k)).is_near(1.0, 1e-5)
  }
}

test "turning points are found even when they're much closer than a step" {
  steepest = List.filled_by(2000, at => tank_feedback(485.0 + F64(at) / 100.0)).max() else 0.0
  expect turns_of(stirred_tank(1.00001 / steepest)).size == 2
  expect turns_of(stirred_tank(0.99999 / steepest)).size == 0
}

test "a mark just inside a turning point has three states, and one just outside has one" {
  study = stirred_tank(150.0)
  turn = turns_of(study)[each(0, 1)]
  inward = if turn.course == :ignition { -1e-6 } else { 1e-6 }
  curve = curve_of(study, [turn.gas_k + inward, turn.gas_k - inward])
  expect curve.count(state => state.gas_k == turn.gas_k + inward) == 3
  expect curve.count(state => state.gas_k == turn.gas_k - inward) == 1
}

test "a heater leads from a pellet's cool state to the others that its curve has" {
  study = each(stirred_tank(2000.0), textbook(:sphere, reaction(0.3, 20.0, 0.8)))
  gas_k = if study.film is none { 500.0 } else { 300.0 }
  model = Model(study.reaching(gas_k), placement_of([1]), 0.2)
  on_curve = follow(model, balances.hot_end_k(study), [gas_k]).marked
  found = heat_from(model, on_curve[0], gas_k + balances.greatest_rise_k(study))
  expect on_curve.size == 3 and found.size == 2
  for at, profile in found {
    expect profile.minus(on_curve[at + 1]).largest(temperature) < 1e-3
  }
}

// In these pellets the peak has a maximum on an unstable branch, as the center runs out of
// reactant.
test "no state between two that the steps find is hotter than both" {
  (shape, arrhenius) = each((Shape.cylinder, 30.0), (Shape.sphere, 20.0), (Shape.sphere, 30.0))
  study = textbook(shape, reaction(0.3, arrhenius, 0.8))
  marks = List.filled_by(800, at => 300.13 + F64(at) / 4.0)
  curve = curve_of(study, marks)
  stepped = List.filled_by(curve.size, at => at).filter(at => not marks.has(curve[at].gas_k))
  var summits = 0
  for step in 1..stepped.size - 1 {
    (before, here, after) = (stepped[step - 1], stepped[step], stepped[step + 1])
    hotter_end_k = max(curve[before].peak_k, curve[here].peak_k)
    expect curve[before..here].all(state => state.peak_k <= hotter_end_k)
    if curve[before].peak_k < curve[here].peak_k and curve[after].peak_k < curve[here].peak_k {
      summits += 1
    }
  }

  expect summits == 1
}

test "a reaction that absorbs heat has no turning points, and is hottest at the surface" {
  for state in curve_of(textbook(:sphere, reaction(3.0, 20.0, -0.3))) {
    expect state.course == :forward and state.peak_k.is_near(state.gas_k, 1e-9)
  }
}

test "a reaction that hardly depends on temperature still has its ignition found" {
  var study = textbook(:slab, reaction(0.09, 0.02, 20.0))
  [ignition, extinction] = turns_of(study) else panic("expected two turning points")
  expect ignition.gas_k.is_near(1.9, 0.05) and extinction.gas_k < 0.0

  // An activation energy that stands in for 0 doesn't send the search down toward 0 K.
  study.reactions.main.activation_kj_per_mol = 1e-100
  expect curve_of(study)[0].gas_k == 500.0
}

// The main reaction absorbs so much heat that the gas is near 20,000 K before its product ignites.
test "an ignition is found even at nearly the greatest rise above the pellet's temperature" {
  var study = stirred_tank(0.0)
  study.reactions.main = reaction(0.1, 2.0, -40.0)
  study.reactions.decay = reaction(1e-4, 20.0, 0.6)
  [ignition, extinction] = turns_of(study) else panic("expected two turning points")
  expect ignition.gas_k.is_near(20_421.7, 0.5) and extinction.gas_k.is_near(20_291.3, 0.5)
}

// This is the margin that the hot end rests on, whether the reaction warms the pellet or cools it.
test "in gas at the hot end, a tank's own heat can't change its rate by more than a factor of e" {
  rise_k = each(150.0, 2000.0, 50_000.0)
  var study = stirred_tank(rise_k)

  // It's the steepest that counts.
  if each(false, true) { study.reactions.side = reaction(1e-4, 2.0) }
  end_k = balances.hot_end_k(study)
  expect 10_000.0 * (1.0 / end_k - 1.0 / (end_k + rise_k)) <= 1.0
  expect end_k > rise_k and 10_000.0 * (1.0 / (end_k - rise_k) - 1.0 / end_k) <= 1.0
}

data Setting { speed: Dial, steepness: Dial, heat: Dial }

// From hardly depending on temperature to steep, and from absorbing much heat to releasing it.
fn Setting.reaction(self) -> Reaction {
  prater = [-20.0, -2.0, -0.3, 0.0, 0.05, 0.2, 0.5, 1.0, 2.0, 5.0, 20.0][@heat]
  reaction(3e-4 * 2.5.powi(@speed), 30.0 / 2.0.powi(@steepness), prater)
}

test "the curve doesn't turn beyond either of its ends" (
  shape: Shape,
  is_buried: Bool,
  main: Setting,
  decay: Setting?,
  insulation: Dial?,
) {
  set_time_limit(120s)
  var study = textbook(shape, main.reaction(), layers: 2)
  study.reactions.decay = decay.map(setting => setting.reaction())
  study.film = insulation.map(dial => {
    Film { mass_transfer_m_per_s: 0.002, heat_transfer_w_per_m2_k: 8.0 / F64(1 + dial) }
  })

  placement = placement_of(if is_buried { [0, 1] } else { [1, 0] })
  cold_k = Model(study, placement, 0.4).cold_end_k()
  hot_k = balances.hot_end_k(study)
  colder_k = min(0.8 * cold_k, 10_000.0 / 2.0.powi(main.steepness) / 30.0)
  curve = follow(Model(study.reaching(colder_k), placement, 0.4), 3.0 * hot_k, []).states

  start = curve.find_where(state => state.gas_k >= cold_k) else panic("it passes the cold end")
  end = curve.find_where(state => state.gas_k > hot_k) else panic("it passes the hot end")
  expect (curve[..=start] + curve[end..]).all(state => state.course == :forward)
}

// The generated test found this one, which once ran out of steps.
test "the curve is followed through gas far below 0 K, around a core that's barely above it" {
  set_time_limit(120s)
  var study = textbook(:slab, reaction(2.861, 0.0293, 20.0), layers: 2)
  study.reactions.decay = reaction(3e-4, 30.0, -20.0)
  curve = follow(Model(study, placement_of([1, 0]), 0.4), 500.0, [500.0]).states
  expect curve.any(state => state.gas_k < -1000.0)
  expect curve.count(state => state.gas_k == 500.0) == 1
}

fn looped_model(growth: F64) -> Model {
  Model(samples.closed_loop(), placement_of([100, 0, 1]), growth)
}

// The two states on the example's loop in gas at 640 K.
fn loop_seeds(model: Model) -> List<Profile> {
  heat_from(model, follow(model, 641.0, [640.0]).marked[0], 1300.0)
}

test "a loop is gone round just once, from either of its sides" {
  model = looped_model(0.4)
  seed = loop_seeds(model)[each(0, 1)]
  lap = go_round(model, seed, 700.0, [500.0, 600.0, 640.0])
  for course in [Course.ignition, Course.extinction] {
    expect lap.states.count(state => state.course == course) == 1
  }

  expect lap.marked.map(profile => profile.setting_k).sorted() == [600.0, 600.0, 640.0, 640.0]
  expect lap.marked.count(profile => is_same_place(model, profile, seed)) == 1
}

test "a curve that doesn't close is never passed off as a loop" {
  model = Model(stirred_tank(150.0), placement_of([1]), 0.4)
  seed = follow(model, 501.0, [400.0]).marked[0]
  expect go_round(model, seed, 700.0, []) fails Stalled { .. }
}

test "a state on a loop is found again on a finer mesh" {
  (coarse, fine) = (looped_model(0.4), looped_model(0.2))
  side = each(0, 1)
  carried = settle(fine, fine.interpolate(loop_seeds(coarse)[side], from: coarse))
  expect carried.setting_k.is_near(640.0, 1.0)
  expect carried.peak_k().is_near([1124.8, 1024.5][side], 2.0)
}
