import ./samples { is_within, oxidation, placement_of, reaction, sketch, textbook }
import ./shooting
import ./states { Course }
import ./studies { Film, Shape }

test "Weisz and Hicks's hot pellet has the three states that shooting finds" {
  shape = each(Shape.all)
  portions = each([1, 1, 1], [0, 3, 0], [1, 0, 2])
  thiele = 0.07 * F64(shape.dimensions).sqrt()
  study = Study {
    ..textbook(shape, reaction(thiele, 20.0, 0.8)),
    metal: samples.budget_of(portions),
  }

  found = trace_curve(study, placement_of(portions)).states_at(500.0)
  expected = shooting.Problem { shape, portions, thiele, arrhenius: 20.0, prater: 0.8 }.solutions()
  expect found.map(state => state.course) == [Course.forward, Course.backward, Course.forward]
  expect expected.size == 3
  for at, state in found {
    expect state.peak_k.is_near(expected[at].peak_k, 0.1)
    expect is_within(state.yield, expected[at].consumption, 1e-3)
  }
}

test "a hot state is found when both turning points are outside the operating range" {
  curve = trace_curve(textbook(:sphere, reaction(0.3, 20.0, 0.8)), placement_of([1]))
  [ignition, extinction] = curve.turning_points() else panic("expected two turning points")
  expect extinction.gas_k < 490.0 and ignition.gas_k > 510.0
  expect curve.states_at(500.0).size == 3
  expect not curve.survives_any_cooling()
}

test "a hot state is found even if no cooling puts it out" {
  var study = oxidation()
  study.gas.reactant_mol_per_m3 = 30.0
  study.gas.low_temperature_k = 300.0
  curve = trace_curve(study, placement_of([6, 6, 0, 0, 0, 0]))
  expect curve.survives_any_cooling()
  expect curve.turning_points().map(turn => turn.course) == [Course.ignition]
  expect curve.states_at(300.0).size == 3
}

test "the ends of the operating range are sampled exactly, and once" {
  gas = Gas { reactant_mol_per_m3: 1.0, low_temperature_k: 300.1, high_temperature_k: 700.7 }
  sampled = sample_temperatures(gas)
  expect sampled.size == 11 and sampled[0] == 300.1 and sampled[10] == 700.7
  expect sample_temperatures(Gas { ..gas, high_temperature_k: 300.1 }) == [300.1]
}

// Random studies found these two, and each once stalled.
const rounding_noise: Str = embed "../test/studies/rounding_noise.json"
const singular_turn: Str = embed "../test/studies/singular_turn.json"

test "the curve is followed where the balances are singular, or nearly so" {
  expect trace_curve(studies.parse(rounding_noise), placement_of([2, 1])).survives_any_cooling()
  expect trace_curve(studies.parse(singular_turn), placement_of([2])).turning_points().size == 2
}

test "numbers that overflow are reported, and don't panic" {
  var study = oxidation()
  if each(true, false) {
    study.pellet.radius_mm = 5e-324
  } else {
    study.reactions.main.activation_kj_per_mol = 1.7e308
  }

  expect trace_curve(study, placement_of([6, 6, 0, 0, 0, 0])) fails Untraceable.overflow
}

test "a curve can't hold a temperature or a yield that isn't finite" {
  broken = each(F64.nan(), F64.infinity())
  point = each((broken, 600.0, 1.0), (500.0, broken, 1.0), (500.0, 600.0, broken))
  expect sketch([(470.0, 480.0, 1.0), point]) fails Untraceable.overflow
}
