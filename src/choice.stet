// Compares placements, and chooses the safe one that yields the most.
import parallel
import ./curves { Untraceable, trace_curve }
import ./placements { Placement }
import ./studies { Study }
import ./verdicts { Verdict }

pub type Outcome = judged(Findings) | untraced(Untraceable)

// `ignition_k` and `extinction_k` are the gas temperatures of the turning points.
pub data Findings {
  verdict: Verdict,
  ignition_k: List<F64>,
  extinction_k: List<F64>,
  survives_any_cooling: Bool,
}

pub data Candidate { placement: Placement, outcome: Outcome }
pub data Choice { placement: Placement, verdict: Verdict }

// It has the verdict on its placement's own curve, and is untraced only if there's no such verdict.
pub spec fn Candidate.is_true_to(self, study: Study) -> Bool {
  match @outcome {
    :judged(findings) => trace_curve(study, @placement) returns curve
      and verdicts.judge(curve, study) returns verdict
      and identical(findings.verdict, verdict)
    :untraced(_) =>
      not (trace_curve(study, @placement) returns curve and verdicts.judge(curve, study) returns _)
  }
}

pub fn assess_all(study: Study, compared: [Placement]) -> List<Candidate> {
  proved require every placement in compared { placement.spends(study.metal) }

  // Each placement has one candidate, in the same order, with that placement's own outcome.
  claim result.size == compared.size
  claim every at, candidate in result {
    candidate.placement == compared[at] and candidate.is_true_to(study)
  }

  parallel.map(compared, placement => Candidate { placement, outcome: assess(study, placement) })
}

fn assess(study: Study, placement: Placement) -> Outcome {
  proved require placement.spends(study.metal)
  claim Candidate { placement, outcome: result }.is_true_to(study)

  curve = trace_curve(study, placement) catch reason { return :untraced(reason) }
  verdict = verdicts.judge(curve, study) catch reason { return :untraced(reason) }
  turns = curve.turning_points()
  :judged(Findings {
    verdict,
    ignition_k: turns.filter(turn => turn.course == :ignition).map(turn => turn.gas_k),
    extinction_k: turns.filter(turn => turn.course == :extinction).map(turn => turn.gas_k),
    survives_any_cooling: curve.survives_any_cooling(),
  })
}

// Ranks by the least productive state at each temperature, since a pellet's history decides which
// state it's in. A tie goes to the earlier candidate.
pub fn choose(candidates: [Candidate]) -> Choice? {
  // What's chosen was traced, and wasn't rejected.
  claim if result is some(chosen) {
    not chosen.verdict.is_rejected and any candidate in candidates {
      candidate.placement == chosen.placement
        and candidate.outcome is :judged(findings)
        and identical(findings.verdict, chosen.verdict)
    }
  }

  // If any placement is safe then one is chosen, and none that's safe yields more.
  claim every candidate in candidates {
    if candidate.outcome is :judged(findings) and not findings.verdict.is_rejected {
      result is some(chosen)
        and findings.verdict.mean_yields.lowest <= chosen.verdict.mean_yields.lowest
    }
  }

  var best: Choice? = none
  for candidate in candidates {
    :judged(Findings { verdict, .. }) = candidate.outcome else continue
    if verdict.is_rejected { continue }
    if best is some(rival) and not yields_more(verdict, rival.verdict) { continue }
    best = Choice { placement: candidate.placement, verdict }
  }

  best
}

fn yields_more(a: Verdict, b: Verdict) -> Bool { a.mean_yields.lowest > b.mean_yields.lowest }
