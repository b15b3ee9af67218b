import ./samples { oxidation, placement_of, sketch }

// A candidate, known by its number, with a cool and a hot state all through the example's range.
fn candidate(number: Int, cool_yield: F64, hot_yield: F64, hot_peak_k: F64 = 650.0) -> Candidate {
  curve = sketch([
    (470.0, 480.0, cool_yield),
    (520.0, 530.0, cool_yield),
    (470.0, 600.0, hot_yield),
    (520.0, hot_peak_k, hot_yield),
  ])
  verdict = verdicts.judge(curve, oxidation())
  findings = Findings { verdict, ignition_k: [], extinction_k: [], survives_any_cooling: false }
  Candidate { placement: placement_of([number]), outcome: :judged(findings) }
}

fn winner(candidates: [Candidate]) -> Int? {
  choose(candidates).map(chosen => chosen.placement.portions[0])
}

test "the least productive state counts, whether it's the cool one or the hot one" {
  expect winner([candidate(1, 1.0, 90.0), candidate(2, 2.0, 3.0), candidate(3, 90.0, 1.0)]) == 2
}

test "a tie goes to the earlier placement" {
  expect winner([candidate(1, 2.0, 3.0), candidate(2, 2.0, 3.0)]) == 1
}

test "a placement that overheats or wasn't traced is never chosen" {
  overheated = candidate(1, 50.0, 90.0, hot_peak_k: 701.0)
  untraced = Candidate { placement: placement_of([2]), outcome: :untraced(:unresolved) }
  expect winner([overheated, untraced, candidate(3, 1.0, 1.0)]) == 3
  expect winner([overheated, untraced]) is none
  expect winner([]) is none
}
