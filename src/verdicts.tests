// The example operates from 470 K to 520 K, and overheats above 700 K.
import ./relaxation { Reference, Solution }
import ./samples { Dial, is_within, oxidation, placement_of, reaction, sketch, textbook }
import ./studies { Film, Reaction, Shape }
import ./surveys { trace_curve }

test "a state may reach the limit, but not pass it, anywhere in the range" {
  gas_k = each(470.0, 500.0, 520.0)
  (peak_k, is_rejected) = each((700.0, false), (700.001, true))
  curve = sketch([(470.0, 480.0, 1.0), (gas_k, peak_k, 1.0), (520.0, 530.0, 1.0)])
  expect judge(curve, oxidation()).is_rejected == is_rejected
}

test "overheating outside the range doesn't count" {
  curve =
    sketch([(469.9, 900.0, 1.0), (470.0, 480.0, 1.0), (520.0, 530.0, 1.0), (520.1, 900.0, 1.0)])
  verdict = judge(curve, oxidation())
  expect not verdict.is_rejected and verdict.hottest.peak_k == 530.0
}

fn verdict_under(limit_k: F64, peak_k: F64) -> Verdict {
  var study = oxidation()
  study.pellet.max_temperature_k = limit_k
  judge(sketch([(470.0, 480.0, 1.0), (520.0, peak_k, 1.0), (521.0, 2000.0, 1.0)]), study)
}

test "the worst case has the least unrounded margin, and not the hottest peak" {
  (hot, close) = (verdict_under(900.0, 850.0), verdict_under(600.0, 590.0))
  expect hot.margin_k == 50.0 and verdict_under(600.0, 625.0).margin_k == -25.0
  expect find_worst([hot, close]) == 1
  expect find_worst([hot, close, verdict_under(600.0, 590.001)]) == 2
}

test "a tie in margin goes to the earlier case" {
  tied = [verdict_under(700.0, 690.0), verdict_under(800.0, 790.0), verdict_under(600.0, 590.0)]
  expect find_worst(tied) == 0
}

test "the mean yields jump at the turning points" {
  curve =
    sketch([(470.0, 480.0, 1.0), (510.0, 530.0, 1.0), (480.0, 600.0, 6.0), (520.0, 650.0, 6.0)])
  mean = judge(curve, oxidation()).mean_yields
  expect mean.lowest.is_near(0.8 * 1.0 + 0.2 * 6.0, 1e-12)
  expect mean.highest.is_near(0.2 * 1.0 + 0.8 * 6.0, 1e-12)
}

// The loop is a triangle, whose lowest side runs from its last state back to its first.
test "a loop counts for both mean yields, all the way round and only where it lies" {
  connected = sketch([(470.0, 480.0, 3.0), (520.0, 530.0, 3.0)]).states
  round = sketch([(480.0, 600.0, 1.0), (490.0, 650.0, 9.0), (500.0, 600.0, 1.0)]).states
  curve = Curve(connected + round.map(state => State { ..state, loop_number: 0 }))
  mean = judge(curve, oxidation()).mean_yields
  expect mean.lowest.is_near(0.6 * 3.0 + 0.4 * 1.0, 1e-12)
  expect mean.highest.is_near(0.6 * 3.0 + 0.4 * 5.0, 1e-12)
}

test "a mean yield that overflows gives no verdict" {
  curve = sketch([(470.0, 480.0, -1e308), (520.0, 530.0, 1e308)])
  expect judge(curve, oxidation()) fails Untraceable.overflow
}

test "a hot state rejects a placement that never ignites in the range" {
  var study = textbook(:sphere, reaction(0.3, 20.0, 0.8))
  study.pellet.max_temperature_k = 800.0
  curve = trace_curve(study, placement_of([1]))
  [cool, _, hot] = curve.states_at(500.0) else panic("expected three states")
  verdict = judge(curve, study)
  expect cool.peak_k < 510.0 and verdict.is_rejected and verdict.hottest == hot
  expect verdict.mean_yields == Yields { lowest: cool.yield, highest: hot.yield }
}

// As the gas warms, the shell starves the core that was alight, so the peak rises and then falls.
test "a placement is rejected if it only overheats between two steps" {
  film = Film { mass_transfer_m_per_s: 1e-3, heat_transfer_w_per_m2_k: 1e3 }
  placement = placement_of([1, 0, 0, 9])
  var study = Study { ..textbook(:slab, reaction(0.1, 20.0, 1.6)), film }
  study.metal = samples.budget_of(placement.portions)
  study.gas = Gas { ..study.gas, low_temperature_k: 540.0, high_temperature_k: 580.0 }

  curve = trace_curve(study, placement)
  expect judge(curve, study).hottest.gas_k.is_near(558.68, 0.05)

  gas_k = each(558.6, 558.8)
  [nearby] =
    trace_curve(study, placement, asked_k: gas_k).states_at(gas_k) else panic("expected one state")
  study.pellet.max_temperature_k = nearby.peak_k
  expect judge(curve, study).is_rejected
}

test "the mean yield of a slab with no heat is the mean of Thiele's formula" {
  var study = textbook(:slab, reaction(each(0.001, 1.0)))
  study.gas.high_temperature_k = 700.0
  exact = List.filled_by(2000, at => {
    speedup = (20.0 - 10_000.0 / (500.05 + F64(at) / 10.0)).exp()
    thiele = (study.reactions.main.rate_per_portion_per_s * speedup).sqrt()
    thiele * thiele.tanh() / 2000.0
  })

  mean = judge(trace_curve(study, placement_of([1])), study).mean_yields
  expect is_within(mean.lowest, exact.sum(), 1e-3) and mean.lowest == mean.highest
}

// The area under a branch's yield, between two gas temperatures, by the trapezoid rule.
fn area_under(branch: [Solution], from_k: F64, to_k: F64) -> F64 {
  var area = 0.0
  for at in 1..branch.size {
    (before, after) = (branch[at - 1], branch[at])
    width = min(after.gas_k, to_k) - max(before.gas_k, from_k)
    if width > 0.0 { area += width * (before.yield + after.yield) / 2.0 }
  }

  area
}

// The cool state yields the least until it ignites, and after that the hot one is the only state.
test "the example's low yield is the mean along relaxation's cool and hot branches" {
  reference = Reference(oxidation(), [6, 6, 0, 0, 0, 0])
  cool = List.filled_by(70, at => reference.with_surface_at(470.0 + F64(at)))
  hot = List.filled_by(20, at => reference.with_surface_at(1855.0 + F64(at)))
  ignition_k = cool.map(state => state.gas_k).max() else panic("it has states")
  area = area_under(cool, 470.0, ignition_k) + area_under(hot, ignition_k, 520.0)

  curve = trace_curve(oxidation(), placement_of([6, 6, 0, 0, 0, 0]))
  expect is_within(judge(curve, oxidation()).mean_yields.lowest, area / 50.0, 3e-3)
}

type Loading = Int where 0 <= it <= 2

data Trial {
  shape: Shape,
  layers: [Loading; 2],
  speed: Dial,
  heat: Dial,
  decay_speed: Dial?,
  side_heat: Dial?,
  film_insulation: Dial?,
}

fn Trial.portions(self) -> List<Int> { [@layers[0], 1, @layers[1]] }

// The operating range is from 400 K to 600 K.
fn Trial.study(self) -> Study {
  var study = textbook(@shape, reaction(0.02 * 2.0.powi(@speed), 20.0, F64(@heat) / 12.0))
  study.metal = samples.budget_of(@portions())
  study.gas.low_temperature_k = 400.0
  study.gas.high_temperature_k = 600.0
  study.reactions.decay = @decay_speed.map(dial => reaction(0.001 * 2.0.powi(dial), 25.0, 0.3))
  study.reactions.side = @side_heat.map(dial => reaction(0.01, 30.0, F64(dial - 5) / 10.0))
  study.film = @film_insulation.map(dial => {
    Film { mass_transfer_m_per_s: 0.02, heat_transfer_w_per_m2_k: 20.0 / F64(1 + dial) }
  })

  study
}

// This looks where the judging didn't, with the limit as tight as the verdict allows.
test "no state of a safe placement overheats, anywhere in the range" (trial: Trial, position: u8) {
  set_time_limit(120s)
  var study = trial.study()
  gas_k = 400.31 + 0.78 * F64(position)
  traced = trace_curve(study, placement_of(trial.portions()), asked_k: gas_k)
  curve = Curve(traced.states.filter(state => state.gas_k != gas_k))
  study.pellet.max_temperature_k = judge(curve, study).hottest.peak_k
  expect not judge(curve, study).is_rejected

  found = traced.states_at(gas_k)
  expect found.all(state => state.peak_k <= study.pellet.max_temperature_k)

  // On its way from cold to hot, the curve comes forward once more than it goes back.
  expect found.size == 2 * found.count(state => state.course == :backward) + 1
  expect found.all(state => 0.0 < state.yield <= state.consumption * (1.0 + 1e-9))
}

// The generated test above found this one.
test "a state at an exact temperature yields no more than the reactant that it uses" {
  var study = textbook(:sphere, reaction(0.08, 20.0, 1.0 / 12.0), layers: 3)
  study.gas = Gas { ..study.gas, low_temperature_k: 400.0, high_temperature_k: 600.0 }
  for state in trace_curve(study, placement_of([0, 1, 0]), asked_k: 400.31).states {
    expect state.yield <= state.consumption * (1.0 + 1e-9)
  }
}

// A reaction that absorbs heat: none, less than a float can show, or up to 75 K of it.
data Absorber { speed: Dial, is_steady: Bool, cooling: Dial }

fn Absorber.reaction(self) -> Reaction {
  prater = if @cooling == 10 { 0.0 } else { -0.15 * 0.01.powi(@cooling) }
  reaction(0.002 * 4.0.powi(@speed), if @is_steady { 0.0 } else { 20.0 }, prater)
}

test "a pellet that only absorbs heat is never hotter than its gas, or rejected at its limit" (
  trial: Trial,
  main: Absorber,
  side: Absorber?,
  decay: Absorber?,
  width_k: u8,
) {
  set_time_limit(120s)
  var study = trial.study()
  study.reactions.main = main.reaction()
  study.reactions.side = side.map(absorber => absorber.reaction())
  study.reactions.decay = decay.map(absorber => absorber.reaction())
  study.film = trial.film_insulation.map(dial => {
    Film { mass_transfer_m_per_s: 0.02, heat_transfer_w_per_m2_k: 200.0 / F64(10 + dial) }
  })

  study.gas.high_temperature_k = 400.0 + F64(width_k)
  study.pellet.max_temperature_k = study.gas.high_temperature_k
  curve = trace_curve(study, placement_of(trial.portions()))
  for state in curve.states {
    expect state.peak_k <= state.gas_k
    if study.film is none { expect state.surface_k == state.gas_k }
  }

  verdict = judge(curve, study)
  expect not verdict.is_rejected
  if study.film is none { expect verdict.margin_k == 0.0 }
}

// This is the other side of the limit. The least of these heats is worth under 1e-9 K.
test "a pellet that releases any heat is rejected in gas at its limit" (
  trial: Trial,
  smallness: Dial,
  width_k: u8,
) {
  set_time_limit(120s)
  var study = trial.study()
  main = reaction(1.0 + F64(trial.speed), 2.0, 0.1.powi(2 + smallness))
  study.reactions = studies.Reactions { reference_temperature_k: 500.0, main }
  study.gas.high_temperature_k = 400.0 + F64(width_k)
  study.pellet.max_temperature_k = study.gas.high_temperature_k
  expect judge(trace_curve(study, placement_of(trial.portions())), study).is_rejected
}
