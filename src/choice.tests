import ./samples { oxidation, placement_of, reaction, sketch, textbook }
import ./studies { Gas }

// A candidate, known by its number, with a cool and a hot state all through the example's range.
fn candidate(number: Int, cool_yield: F64, hot_yield: F64, hot_peak_k: F64 = 650.0) -> Candidate {
  curve = sketch([
    (470.0, 480.0, cool_yield),
    (520.0, 530.0, cool_yield),
    (470.0, 600.0, hot_yield),
    (520.0, hot_peak_k, hot_yield),
  ])
  verdict = verdicts.judge(curve, oxidation())
  findings = Findings { verdict, ignition_k: [], extinction_k: [], survives_any_cooling: false }
  Candidate { placement: placement_of([number]), by_case: [findings] }
}

fn untraced(number: Int) -> Candidate {
  blamed = UntracedCase { name: none, reason: :unresolved }
  Candidate { placement: placement_of([number]), by_case: [], untraced: blamed }
}

fn winner(candidates: [Candidate]) -> Int? {
  choose(candidates).map(chosen => chosen.placement.portions[0])
}

test "the least productive state counts, whether it's the cool one or the hot one" {
  expect winner([candidate(1, 1.0, 90.0), candidate(2, 2.0, 3.0), candidate(3, 90.0, 1.0)]) == 2
}

test "a tie goes to the earlier placement" {
  expect winner([candidate(1, 2.0, 3.0), candidate(2, 2.0, 3.0)]) == 1
}

test "a placement that overheats or wasn't traced is never chosen" {
  overheated = candidate(1, 50.0, 90.0, hot_peak_k: 701.0)
  expect winner([overheated, untraced(2), candidate(3, 1.0, 1.0)]) == 3
  expect winner([overheated, untraced(2)]) is none
  expect winner([]) is none
}

// The same candidate, which in one more case fares as `upset` does.
fn Candidate.and_then(self, upset: Candidate) -> Candidate {
  if @untraced is not none { return self }
  Candidate { placement: @placement, by_case: @by_case + upset.by_case, untraced: upset.untraced }
}

test "the normal case's yield decides, among the placements that survive every upset" {
  (rich, poor) = (candidate(9, 80.0, 80.0), candidate(9, 0.1, 0.1))
  fatal = if each(false, true) { untraced(9) } else { candidate(9, 5.0, 5.0, hot_peak_k: 701.0) }
  candidates = [
    candidate(1, 2.0, 2.0).and_then(rich).and_then(rich),
    candidate(2, 5.0, 5.0).and_then(fatal).and_then(rich),
    candidate(3, 3.0, 3.0).and_then(poor).and_then(poor),
    candidate(4, 4.0, 4.0).and_then(rich).and_then(fatal),
    fatal.and_then(rich).and_then(rich),
  ]
  expect winner(candidates) == 3
  expect choose_without_upsets(candidates)?.placement == placement_of([2])
}

// The outer layer's mean yield was once NaN, which no other yield could beat.
test "a placement whose yield overflows between two samples isn't chosen" {
  var study = textbook(:slab, reaction(3.0), layers: 2)
  study.reactions.decay = reaction(0.3, 60.0)
  study.gas = Gas {
    reactant_mol_per_m3: 3e307,
    low_temperature_k: 300.0,
    high_temperature_k: 1300.0,
  }

  study.pellet.max_temperature_k = 2000.0

  candidates = assess_all(Cases(study), placements.bands(study.metal))
  expect candidates[0].by_case.is_empty() and candidates[0].untraced?.reason == :overflow
  expect choose(candidates)?.placement == placement_of([0, 1])
}
