// Traces one placement in each of a study's cases. Every command comes through here, so they all
// blame the same case when a placement is untraced.
import system
import ./cases { Case, Cases }
import ./curves { Curve, Untraceable }
import ./placements { Placement }
import ./studies { Positive, Study }
import ./surveys { trace_curve }
import ./verdicts { Verdict }

// The case is only named if there are others.
pub data UntracedCase { name: Text?, reason: Untraceable }

pub UntracedCase is Shown {
  fn text(self) -> LogLine {
    name = @name else return "{@reason}"
    "in case {system.unquoted_line(name)}, {@reason}"
  }
}

// What was found in each case, in order, up to the first that can't be traced.
pub data Outcome<T> { by_case: List<T>, untraced: UntracedCase? = none }

// What was found in every case. It fails if one couldn't be traced.
pub fn Outcome.complete(take self) -> List<T> {
  claim succeeds == (old @untraced is none)
  claim if succeeds { identical(result, old @by_case) }

  if @untraced is some(blamed) { fail blamed }
  @by_case
}

// The first case that can't be traced gets the blame. No later one could make the placement safe,
// so they aren't tried.
fn try_in_order<T>(cases: Cases, work: fn(Case) -> T fails Untraceable) -> Outcome<T> {
  var by_case = List<T>()
  for case in cases.all {
    found = work(case) catch reason {
      name: Text? = if cases.has_upsets() { case.name } else { none }
      return Outcome { by_case, untraced: UntracedCase { name, reason } }
    }

    by_case.push(found)
  }

  Outcome { by_case }
}

pub data TracedCase { case: Case, curve: Curve }

// Each case's curve, with exact states at `gas_k`. It fails if one can't be traced.
pub fn trace(cases: Cases, placement: Placement, gas_k: Positive) -> List<TracedCase> {
  proved require placement.spends(cases.metal)
  claim if succeeds {
    result.size == cases.all.size and every at, case in cases.all {
      identical(result[at].case, case)
        and trace_curve(case.study, placement, asked_k: gas_k) returns curve
        and identical(result[at].curve, curve)
    }
  }

  try_in_order(cases, case => {
    TracedCase { case, curve: trace_curve(case.study, placement, asked_k: gas_k) }
  }).complete()
}

pub data JudgedCase { case: Case, curve: Curve, verdict: Verdict }

pub spec fn gets_verdict(study: Study, placement: Placement) -> Bool {
  trace_curve(study, placement) returns curve and verdicts.judge(curve, study) returns _
}

// Each case's curve and verdict. A case may be untraced for its verdict alone, so it's judged
// before the next one is traced.
pub fn judge(cases: Cases, placement: Placement) -> Outcome<JudgedCase> {
  proved require placement.spends(cases.metal)

  // Each case has its own study's curve and verdict, in order.
  claim result.by_case.size <= cases.all.size and every at, judged in result.by_case {
    identical(judged.case, cases.all[at])
      and trace_curve(cases.all[at].study, placement) returns curve
      and identical(judged.curve, curve)
      and verdicts.judge(curve, cases.all[at].study) returns verdict
      and identical(judged.verdict, verdict)
  }

  // They only stop short at a case that has no verdict.
  claim (result.untraced is none) == (result.by_case.size == cases.all.size)
  claim if cases.all.get(result.by_case.size) is some(next) {
    not gets_verdict(next.study, placement)
  }

  try_in_order(cases, case => {
    curve = trace_curve(case.study, placement)
    JudgedCase { case, curve, verdict: verdicts.judge(curve, case.study) }
  })
}
