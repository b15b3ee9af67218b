import ./samples { oxidation, placement_of, reaction, sketch, textbook }
import ./studies { Gas }

// A candidate, known by its number, with a cool and a hot state all through the example's range.
fn candidate(number: Int, cool_yield: F64, hot_yield: F64, hot_peak_k: F64 = 650.0) -> Candidate {
  curve = sketch([
    (470.0, 480.0, cool_yield),
    (520.0, 530.0, cool_yield),
    (470.0, 600.0, hot_yield),
    (520.0, hot_peak_k, hot_yield),
  ])
  verdict = verdicts.judge(curve, oxidation())
  findings = Findings { verdict, ignition_k: [], extinction_k: [], survives_any_cooling: false }
  Candidate { placement: placement_of([number]), outcome: :judged(findings) }
}

fn winner(candidates: [Candidate]) -> Int? {
  choose(candidates).map(chosen => chosen.placement.portions[0])
}

test "the least productive state counts, whether it's the cool one or the hot one" {
  expect winner([candidate(1, 1.0, 90.0), candidate(2, 2.0, 3.0), candidate(3, 90.0, 1.0)]) == 2
}

test "a tie goes to the earlier placement" {
  expect winner([candidate(1, 2.0, 3.0), candidate(2, 2.0, 3.0)]) == 1
}

test "a placement that overheats or wasn't traced is never chosen" {
  overheated = candidate(1, 50.0, 90.0, hot_peak_k: 701.0)
  untraced = Candidate { placement: placement_of([2]), outcome: :untraced(:unresolved) }
  expect winner([overheated, untraced, candidate(3, 1.0, 1.0)]) == 3
  expect winner([overheated, untraced]) is none
  expect winner([]) is none
}

// The outer layer's mean yield was once NaN, which no other yield could beat.
test "a placement whose yield overflows between two samples isn't chosen" {
  var study = textbook(:slab, reaction(3.0), layers: 2)
  study.reactions.decay = reaction(0.3, 60.0)
  study.gas = Gas {
    reactant_mol_per_m3: 3e307,
    low_temperature_k: 300.0,
    high_temperature_k: 1300.0,
  }

  study.pellet.max_temperature_k = 2000.0

  candidates = assess_all(study, placements.bands(study.metal))
  expect candidates[0].outcome is :untraced(:overflow)
  expect choose(candidates)?.placement == placement_of([0, 1])
}
