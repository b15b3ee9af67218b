// The example operates from 470 K to 520 K, and overheats above 700 K.
import ./samples { is_within, oxidation, placement_of, reaction, sketch, textbook }

test "a state may reach the limit, but not pass it, anywhere in the range" {
  gas_k = each(470.0, 500.0, 520.0)
  (peak_k, is_rejected) = each((700.0, false), (700.001, true), (F64.nan(), true))
  curve = sketch([(470.0, 480.0, 1.0), (gas_k, peak_k, 1.0), (520.0, 530.0, 1.0)])
  expect judge(curve, oxidation()).is_rejected == is_rejected
}

test "overheating outside the range doesn't count" {
  curve =
    sketch([(469.9, 900.0, 1.0), (470.0, 480.0, 1.0), (520.0, 530.0, 1.0), (520.1, 900.0, 1.0)])
  verdict = judge(curve, oxidation())
  expect not verdict.is_rejected and verdict.hottest.peak_k == 530.0
}

test "the mean yields jump at the turning points" {
  curve =
    sketch([(470.0, 480.0, 1.0), (510.0, 530.0, 1.0), (480.0, 600.0, 6.0), (520.0, 650.0, 6.0)])
  mean = judge(curve, oxidation()).mean_yields
  expect mean.lowest.is_near(0.8 * 1.0 + 0.2 * 6.0, 1e-12)
  expect mean.highest.is_near(0.2 * 1.0 + 0.8 * 6.0, 1e-12)
}

test "a hot state rejects a placement that never ignites in the range" {
  var study = textbook(:sphere, reaction(0.3, 20.0, 0.8))
  study.pellet.max_temperature_k = 800.0
  curve = curves.trace_curve(study, placement_of([1]))
  [cool, _, hot] = curve.states_at(500.0) else panic("expected three states")
  verdict = judge(curve, study)
  expect cool.peak_k < 510.0 and verdict.is_rejected and verdict.hottest == hot
  expect verdict.mean_yields == Yields { lowest: cool.yield, highest: hot.yield }
}

test "the mean yield of a slab with no heat is the mean of Thiele's formula" {
  var study = textbook(:slab, reaction(each(0.001, 1.0)))
  study.gas.high_temperature_k = 700.0
  exact = List.filled_by(2000, at => {
    speedup = (20.0 - 10_000.0 / (500.05 + F64(at) / 10.0)).exp()
    thiele = (study.reactions.main.rate_per_portion_per_s * speedup).sqrt()
    thiele * thiele.tanh() / 2000.0
  })

  mean = judge(curves.trace_curve(study, placement_of([1])), study).mean_yields
  expect is_within(mean.lowest, exact.sum(), 1e-3) and mean.lowest == mean.highest
}
