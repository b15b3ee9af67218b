// What `states` prints.
part of reports

pub fn states_report(cases: Cases, placement: Placement, traced: [TracedCase], gas_k: F64) -> Text {
  // Each case has a section, in order, and nothing else comes before the legend.
  claim result
    == "{traced.map(one => case_states(cases, placement, one, gas_k)).join("\n")}\n{yield_legend}"

  sections = traced.map(one => case_states(cases, placement, one, gas_k))
  "{sections.join("\n")}\n{yield_legend}"
}

// One case's states in gas at `gas_k`, under its name if there are other cases.
fn case_states(cases: Cases, placement: Placement, traced: TracedCase, gas_k: F64) -> Text {
  claim result.ends_with(state_table(traced.curve.states_at(gas_k), traced.case.study))

  (study, found) = (traced.case.study, traced.curve.states_at(gas_k))
  title = if cases.has_upsets() { case_line(traced.case) } else { "" }
  aside = if study.gas.operates_at(gas_k) { "" } else { ", which is outside the operating range" }
  count = found.size.with_noun("steady state")
  summary = "Placement {placement}: found {count} in gas at {gas_k} K{aside}."
  "{title}{summary}\n\n{state_table(found, study)}"
}
