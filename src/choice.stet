// Compares placements, and chooses the safe one that yields the most.
import parallel
import ./cases { Cases }
import ./curves { Curve }
import ./each_case { UntracedCase }
import ./placements { Placement }
import ./surveys { trace_curve }
import ./verdicts { Verdict }

// `ignition_k` and `extinction_k` are the gas temperatures of the turning points.
pub data Findings {
  verdict: Verdict,
  ignition_k: List<F64>,
  extinction_k: List<F64>,
  survives_any_cooling: Bool,
}

pub fn Findings.new(curve: Curve, verdict: Verdict) -> Findings {
  turns = curve.turning_points()
  Findings {
    verdict,
    ignition_k: turns.filter(turn => turn.course == :ignition).map(turn => turn.gas_k),
    extinction_k: turns.filter(turn => turn.course == :extinction).map(turn => turn.gas_k),
    survives_any_cooling: curve.survives_any_cooling(),
  }
}

// It has the findings in each case, in order, up to the first that can't be traced. They begin with
// the normal case, unless one was picked.
pub data Candidate { placement: Placement, by_case: List<Findings>, untraced: UntracedCase? = none }

// The verdict is the first case's.
pub data Choice { placement: Placement, verdict: Verdict }

// It has the verdicts on the placement's own curves, and is untraced just if they stop short, at a
// case that has no such verdict.
pub spec fn Candidate.is_true_to(self, cases: Cases) -> Bool {
  @by_case.size <= cases.all.size
    and (@untraced is none) == (@by_case.size == cases.all.size)
    and (if cases.all.get(@by_case.size) is some(next) {
      not each_case.gets_verdict(next.study, @placement)
    })
    and every at, findings in @by_case {
      trace_curve(cases.all[at].study, @placement) returns curve
        and verdicts.judge(curve, cases.all[at].study) returns verdict
        and identical(findings.verdict, verdict)
    }
}

pub spec fn Candidate.survives_every_case(self) -> Bool {
  @untraced is none and every findings in @by_case { not findings.verdict.is_rejected }
}

pub fn Candidate.is_safe(self) -> Bool {
  claim result == @survives_every_case()

  @untraced is none and @by_case.all(findings => not findings.verdict.is_rejected)
}

pub fn assess_all(cases: Cases, compared: [Placement]) -> List<Candidate> {
  proved require every placement in compared { placement.spends(cases.metal) }

  // Each placement has one candidate, in the same order, with its own verdicts.
  claim result.size == compared.size
  claim every at, candidate in result {
    candidate.placement == compared[at] and candidate.is_true_to(cases)
  }

  parallel.map(compared, placement => assess(cases, placement))
}

fn assess(cases: Cases, placement: Placement) -> Candidate {
  proved require placement.spends(cases.metal)
  claim result.placement == placement and result.is_true_to(cases)

  outcome = each_case.judge(cases, placement)
  by_case = outcome.by_case.map(judged => Findings(judged.curve, judged.verdict))
  Candidate { placement, by_case, untraced: outcome.untraced }
}

// Ranks by the normal case's least productive state at each temperature, since a pellet's history
// decides which state it's in. A tie goes to the earlier candidate.
pub fn choose(candidates: [Candidate]) -> Choice? {
  // What's chosen was traced in every case, and wasn't rejected in any.
  claim if result is some(chosen) {
    any candidate in candidates {
      candidate.placement == chosen.placement
        and candidate.survives_every_case()
        and candidate.by_case.first() is some(normal)
        and identical(normal.verdict, chosen.verdict)
    }
  }

  // If any placement is safe then one is chosen, and none that's safe yields more.
  claim every candidate in candidates {
    if candidate.survives_every_case() and candidate.by_case.first() is some(normal) {
      result is some(chosen)
        and normal.verdict.mean_yields.lowest <= chosen.verdict.mean_yields.lowest
    }
  }

  var best: Choice? = none
  for candidate in candidates {
    if not candidate.is_safe() { continue }
    verdict = candidate.by_case[0].verdict
    if best is some(rival) and not yields_more(verdict, rival.verdict) { continue }
    best = Choice { placement: candidate.placement, verdict }
  }

  best
}

// What the normal case alone would choose.
pub fn choose_without_upsets(candidates: [Candidate]) -> Choice? {
  choose(candidates.filter_map(candidate => {
    Candidate { placement: candidate.placement, by_case: [try candidate.by_case.first()] }
  }))
}

fn yields_more(a: Verdict, b: Verdict) -> Bool { a.mean_yields.lowest > b.mean_yields.lowest }
