// What `trace` prints.
part of reports

// One case has just its own report. Several have the verdict over them all, a table, and the worst
// one's report.
pub fn trace_report(cases: Cases, placement: Placement, judged: [JudgedCase]) -> Text {
  require not judged.is_empty()
  claim if any one in judged { one.verdict.is_rejected } {
    result.starts_with("Placement {placement} is rejected ")
  } else {
    result.starts_with("Placement {placement} is safe ")
  }

  claim if worst_of(judged) returns worst {
    result.ends_with(case_report(worst.case.study, placement, worst.curve, worst.verdict))
  }

  worst = worst_of(judged)
  report = case_report(worst.case.study, placement, worst.curve, worst.verdict)
  if not cases.has_upsets() { return report }

  overall = overall_verdict(placement, judged)
  "{overall}\n\n{case_table(judged)}\nWorst case: {worst.case.name}\n{report}"
}

fn worst_of(judged: [JudgedCase]) -> read JudgedCase {
  require not judged.is_empty()

  judged[verdicts.find_worst(judged.map(one => one.verdict))]
}

fn overall_verdict(placement: Placement, judged: [JudgedCase]) -> Text {
  rejections = judged.count(one => one.verdict.is_rejected)
  if rejections == 0 {
    return "Placement {placement} is safe in all {judged.size} cases."
  }

  "Placement {placement} is rejected in {rejections} of {judged.size} cases."
}

fn case_table(judged: [JudgedCase]) -> Text {
  columns: List<Column> = [
    ("case", :left),
    ("verdict", :left),
    ("limit K", :right),
    ("margin K", :right),
  ]
  table_of(columns + figure_columns, judged.map(case_row))
}

fn case_row(judged: JudgedCase) -> List<Text> {
  row: List<Text> = [
    judged.case.name,
    verdict_word(judged.verdict),
    kelvin(judged.case.study.pellet.max_temperature_k),
    kelvin(judged.verdict.margin_k),
  ]
  row + figure_cells(Findings(judged.curve, judged.verdict))
}

// One case's verdict, turning points, loops and states.
fn case_report(study: Study, placement: Placement, curve: Curve, verdict: Verdict) -> Text {
  claim result.starts_with(verdict_summary(study, placement, verdict))

  // It ends with all the states at each sampled temperature, in the order of their peaks.
  claim {
    listed = surveys.sample_temperatures(study.gas).flat_map(gas_k => curve.states_at(gas_k))
    result.ends_with("{state_table(listed, study)}\n{yield_legend}")
  }

  sampled = surveys.sample_temperatures(study.gas).flat_map(gas_k => curve.states_at(gas_k))
  var sections: List<Text> = [turning_point_section(curve, study)]
  if not curve.loops().is_empty() { sections.push(curve.loops().map(loop_line).join("\n")) }
  sections.push("States across the operating range:")
  middle = paragraphs(sections)
  "{verdict_summary(study, placement, verdict)}\n\n{middle}\n{state_table(sampled, study)}\n{yield_legend}"
}

fn verdict_summary(study: Study, placement: Placement, verdict: Verdict) -> Text {
  claim if verdict.is_rejected {
    result.starts_with("Placement {placement} is rejected ")
  } else {
    result.starts_with("Placement {placement} is safe ")
  }

  (hottest, mean) = (verdict.hottest, verdict.mean_yields)
  limit_k = study.pellet.max_temperature_k
  """
    Placement {placement} is {verdict_word(verdict)} in {operating_range(study)}.
    Hottest state: {kelvin(hottest.peak_k)} K, in gas at {kelvin(hottest.gas_k)} K. The limit is {limit_k} K.
    Mean yield: {amount(mean.lowest)} in the least productive states, {amount(mean.highest)} in the most.
    """
}

fn turning_point_section(curve: Curve, study: Study) -> Text {
  turns = curve.turning_points()
  if turns.is_empty() { return "The curve has no ignition or extinction." }

  var section = "Turning points:\n{state_table(turns, study)}"
  if curve.survives_any_cooling() {
    section.add("A hot state survives however cold the gas is, so cooling won't put it out.")
  }

  section
}

fn loop_line(round: [State]) -> Text {
  (coldest_k, hottest_k) = states.gas_span(round)
  span = "from {kelvin(max(coldest_k, 0.0))} K to {kelvin(hottest_k)} K"
  "A closed loop of states lies apart from the curve, in gas {span}."
}
