// Compares placements, and chooses the safe one that yields the most.
import parallel
import ./cases { Cases }
import ./curves { Curve, Untraceable, trace_curve }
import ./placements { Placement }
import ./studies { Study }
import ./verdicts { Verdict }

pub type Outcome = judged(Findings) | untraced(Untraceable)

// `ignition_k` and `extinction_k` are the gas temperatures of the turning points.
pub data Findings {
  verdict: Verdict,
  ignition_k: List<F64>,
  extinction_k: List<F64>,
  survives_any_cooling: Bool,
}

pub fn Findings.new(curve: Curve, verdict: Verdict) -> Findings {
  turns = curve.turning_points()
  Findings {
    verdict,
    ignition_k: turns.filter(turn => turn.course == :ignition).map(turn => turn.gas_k),
    extinction_k: turns.filter(turn => turn.course == :extinction).map(turn => turn.gas_k),
    survives_any_cooling: curve.survives_any_cooling(),
  }
}

// It has an outcome for each case, in order. The first is the normal one, unless one was picked.
pub data Candidate { placement: Placement, outcomes: List<Outcome> }

// The verdict is the first case's.
pub data Choice { placement: Placement, verdict: Verdict }

// It has the verdict on the placement's own curve, and is untraced only if there's no such verdict.
pub spec fn Outcome.is_true_to(self, study: Study, placement: Placement) -> Bool {
  match self {
    :judged(findings) => trace_curve(study, placement) returns curve
      and verdicts.judge(curve, study) returns verdict
      and identical(findings.verdict, verdict)
    :untraced(_) =>
      not (trace_curve(study, placement) returns curve and verdicts.judge(curve, study) returns _)
  }
}

pub spec fn Candidate.is_true_to(self, cases: Cases) -> Bool {
  @outcomes.size == cases.all.size
    and every at, case in cases.all { @outcomes[at].is_true_to(case.study, @placement) }
}

pub spec fn Candidate.survives_every_case(self) -> Bool {
  every outcome in @outcomes {
    outcome is :judged(findings) and not findings.verdict.is_rejected
  }
}

pub fn Candidate.is_safe(self) -> Bool {
  claim result == @survives_every_case()

  @outcomes.all(outcome => outcome is :judged(findings) and not findings.verdict.is_rejected)
}

pub fn Candidate.is_untraced(self) -> Bool {
  claim result == any outcome in @outcomes { outcome is :untraced(_) }

  @outcomes.any(outcome => outcome is :untraced(_))
}

// Each case's findings, unless one of them couldn't be traced.
pub fn Candidate.findings(self) -> List<Findings>? {
  claim (result is none) == any outcome in @outcomes { outcome is :untraced(_) }
  claim if result is some(by_case) {
    by_case.size == @outcomes.size and every at, outcome in @outcomes {
      outcome is :judged(findings) and identical(by_case[at], findings)
    }
  }

  var found = List<Findings>()
  for outcome in @outcomes {
    :judged(findings) = outcome else return none
    found.push(findings)
  }

  found
}

pub fn assess_all(cases: Cases, compared: [Placement]) -> List<Candidate> {
  proved require every placement in compared { placement.spends(cases.metal) }

  // Each placement has one candidate, in the same order, with its own outcome in every case.
  claim result.size == compared.size
  claim every at, candidate in result {
    candidate.placement == compared[at] and candidate.is_true_to(cases)
  }

  parallel.map(compared, placement => assess_in_each(cases, placement))
}

fn assess_in_each(cases: Cases, placement: Placement) -> Candidate {
  proved require placement.spends(cases.metal)
  claim result.placement == placement and result.is_true_to(cases)

  Candidate { placement, outcomes: cases.all.map(case => assess(case.study, placement)) }
}

fn assess(study: Study, placement: Placement) -> Outcome {
  proved require placement.spends(study.metal)
  claim result.is_true_to(study, placement)

  curve = trace_curve(study, placement) catch reason { return :untraced(reason) }
  verdict = verdicts.judge(curve, study) catch reason { return :untraced(reason) }
  :judged(Findings(curve, verdict))
}

// Ranks by the normal case's least productive state at each temperature, since a pellet's history
// decides which state it's in. A tie goes to the earlier candidate.
pub fn choose(candidates: [Candidate]) -> Choice? {
  // What's chosen was traced in every case, and wasn't rejected in any.
  claim if result is some(chosen) {
    any candidate in candidates {
      candidate.placement == chosen.placement
        and candidate.survives_every_case()
        and candidate.outcomes[0] is :judged(normal)
        and identical(normal.verdict, chosen.verdict)
    }
  }

  // If any placement is safe then one is chosen, and none that's safe yields more.
  claim every candidate in candidates {
    if candidate.survives_every_case() and candidate.outcomes[0] is :judged(normal) {
      result is some(chosen)
        and normal.verdict.mean_yields.lowest <= chosen.verdict.mean_yields.lowest
    }
  }

  var best: Choice? = none
  for candidate in candidates {
    :judged(Findings { verdict, .. }) = candidate.outcomes[0] else continue
    if not candidate.is_safe() { continue }
    if best is some(rival) and not yields_more(verdict, rival.verdict) { continue }
    best = Choice { placement: candidate.placement, verdict }
  }

  best
}

// What the normal case alone would choose.
pub fn choose_without_upsets(candidates: [Candidate]) -> Choice? {
  choose(candidates.map(candidate => {
    Candidate { placement: candidate.placement, outcomes: [candidate.outcomes[0]] }
  }))
}

fn yields_more(a: Verdict, b: Verdict) -> Bool { a.mean_yields.lowest > b.mean_yields.lowest }
