// Without heat the balances are linear, and the textbooks have their exact solutions.
import ./samples { is_within, placement_of, reaction, textbook }
import ./studies { Film, Shape }

fn first_solution(study: Study, portions: [Int]) -> State {
  model = Model(study, placement_of(portions), 0.04)
  model.summarize(model.solve_near(model.empty_profile(500.0)).through, :forward)
}

// The ratio of the Bessel functions I₁ and I₀, as a continued fraction.
fn bessel_ratio(x: F64) -> F64 {
  var ratio = 0.0
  for order in reverse 1..5000 { ratio = 1.0 / (2.0 * F64(order) / x + ratio) }
  ratio
}

test "evenly spread metal has Thiele's effectiveness factor" {
  shape = each(Shape.all)
  thiele = each(0.01, 1.0, 5.0, 100.0, 10_000.0)
  effectiveness = match shape {
    :slab => thiele.tanh() / thiele
    :cylinder => 2.0 * bessel_ratio(thiele) / thiele
    :sphere => 3.0 * (1.0 / thiele.tanh() - 1.0 / thiele) / thiele
  }

  state = first_solution(textbook(shape, reaction(thiele)), [1])
  expect is_within(state.consumption, effectiveness * thiele * thiele, 3e-4)
  expect is_within(state.yield, state.consumption, 1e-9)
  expect state.peak_k.is_near(500.0, 1e-9)
}

test "the film, an empty layer and the metal resist in series" {
  film = Film { mass_transfer_m_per_s: 0.005, heat_transfer_w_per_m2_k: 1.0 }
  state = first_solution(Study { ..textbook(:slab, reaction(2.0), layers: 4), film }, [0, 1, 0, 0])
  expect is_within(1.0 / state.yield, 0.2 + 0.25 + 1.0 / (4.0 * 1.0.tanh()), 1e-4)
}

test "a product that decays has Wheeler's selectivity" {
  var study = textbook(:slab, reaction(4.0))
  study.reactions.decay = reaction(2.0)
  expected = 16.0 / (16.0 - 4.0) * (1.0 - 2.0 * 2.0.tanh() / (4.0 * 4.0.tanh()))
  expect first_solution(study, [1]).selectivity() is some(share) and share.is_near(expected, 1e-4)
}

test "a side reaction takes its share of the reactant" {
  var study = textbook(:sphere, reaction(4.0))
  study.reactions.side = reaction(2.0)
  expect first_solution(study, [1]).selectivity() is some(share) and share.is_near(0.8, 1e-9)
}

test "all the heat that's released leaves through the film" {
  model = Model(samples.oxidation(), placement_of([0, 6, 6, 0, 0, 0]), 0.2)
  var profile = model.empty_profile(500.0)
  for _ in 0..10 { profile = model.solve_near(profile).through }

  state = model.summarize(profile, :forward)
  watts_per_m3 = 200e3 * state.consumption + 150e3 * (state.consumption - state.yield)
  expect is_within(100.0 * (state.surface_k - 500.0) * 3.0 / 0.003, watts_per_m3, 1e-9)
}

test "with no reaction, a heater brings the center to its setting, and leaves the gas alone" {
  film = Film { mass_transfer_m_per_s: 0.005, heat_transfer_w_per_m2_k: 1.0 }
  study = Study { ..textbook(:slab, reaction(1.0), layers: 2), film }
  heated = Model(study, placement_of([0, 1]), 0.04).heated(500.0)
  profile = heated.solve_near(heated.empty_profile(600.0)).through

  // The heater fills the inner quarter, so the slab resists 7/8 as much as the film does.
  state = heated.summarize(profile, :forward)
  expect state.gas_k == 500.0 and state.peak_k.is_near(600.0, 1e-9)
  expect state.surface_k.is_near(500.0 + 100.0 * 8.0 / 15.0, 0.2)
}

test "a heated pellet's line says how it answers a change in the setting" {
  heated = Model(samples.oxidation(), placement_of([6, 0, 0, 0, 0, 6]), 0.2).heated(480.0)
  [before, after] = [520.0, 520.001].map(setting_k => {
    var line = heated.solve_near(heated.empty_profile(setting_k))
    for _ in 0..10 { line = heated.solve_near(line.through) }
    line
  }) else panic("there are two settings")

  predicted = before.through.moved(before.per_kelvin, 0.001)
  expect after.through.minus(predicted).largest(temperature) < 1e-7
}
