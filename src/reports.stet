// The text that each command prints.
import printf
import unicode
import ./cases { Case, Cases }
import ./choice { Candidate, Choice, Findings }
import ./curves { Curve }
import ./each_case { JudgedCase, TracedCase }
import ./mesh
import ./placements { Placement }
import ./states { State }
import ./studies { Positive, Study }
import ./surveys
import ./verdicts { Verdict }

const yield_legend = "Yield is the product that leaves, in mol per m³ of pellet per second."

// What goes above a report, which is nothing unless its case was picked by name.
pub fn heading(cases: Cases) -> Text {
  if cases.is_picked { case_line(cases.all[0]) } else { "" }
}

fn case_line(case: Case) -> Text { "Case: {case.name}\n" }

pub fn states_report(cases: Cases, placement: Placement, traced: [TracedCase], gas_k: F64) -> Text {
  // Each case has a section, in order, and nothing else comes before the legend.
  claim result
    == "{traced.map(one => case_states(cases, placement, one, gas_k)).join("\n")}\n{yield_legend}"

  sections = traced.map(one => case_states(cases, placement, one, gas_k))
  "{sections.join("\n")}\n{yield_legend}"
}

// One case's states in gas at `gas_k`, under its name if there are other cases.
fn case_states(cases: Cases, placement: Placement, traced: TracedCase, gas_k: F64) -> Text {
  claim result.ends_with(state_table(traced.curve.states_at(gas_k), traced.case.study))

  (study, found) = (traced.case.study, traced.curve.states_at(gas_k))
  title = if cases.has_upsets() { case_line(traced.case) } else { "" }
  aside = if study.gas.operates_at(gas_k) { "" } else { ", which is outside the operating range" }
  count = found.size.with_noun("steady state")
  summary = "Placement {placement}: found {count} in gas at {gas_k} K{aside}."
  "{title}{summary}\n\n{state_table(found, study)}"
}

// One case has just its own report. Several have the verdict over them all, a table, and the worst
// one's report.
pub fn trace_report(cases: Cases, placement: Placement, judged: [JudgedCase]) -> Text {
  require not judged.is_empty()
  claim if any one in judged { one.verdict.is_rejected } {
    result.starts_with("Placement {placement} is rejected ")
  } else {
    result.starts_with("Placement {placement} is safe ")
  }

  claim if worst_of(judged) returns worst {
    result.ends_with(case_report(worst.case.study, placement, worst.curve, worst.verdict))
  }

  worst = worst_of(judged)
  report = case_report(worst.case.study, placement, worst.curve, worst.verdict)
  if not cases.has_upsets() { return report }

  overall = overall_verdict(placement, judged)
  "{overall}\n\n{case_table(judged)}\nWorst case: {worst.case.name}\n{report}"
}

fn worst_of(judged: [JudgedCase]) -> read JudgedCase {
  require not judged.is_empty()

  judged[verdicts.find_worst(judged.map(one => one.verdict))]
}

fn overall_verdict(placement: Placement, judged: [JudgedCase]) -> Text {
  rejections = judged.count(one => one.verdict.is_rejected)
  if rejections == 0 {
    return "Placement {placement} is safe in all {judged.size} cases."
  }

  "Placement {placement} is rejected in {rejections} of {judged.size} cases."
}

fn case_table(judged: [JudgedCase]) -> Text {
  columns: List<Column> = [
    ("case", :left),
    ("verdict", :left),
    ("limit K", :right),
    ("margin K", :right),
  ]
  table_of(columns + figure_columns, judged.map(case_row))
}

fn case_row(judged: JudgedCase) -> List<Text> {
  row: List<Text> = [
    judged.case.name,
    verdict_word(judged.verdict),
    kelvin(judged.case.study.pellet.max_temperature_k),
    kelvin(judged.verdict.margin_k),
  ]
  row + figure_cells(Findings(judged.curve, judged.verdict))
}

// One case's verdict, turning points, loops and states.
fn case_report(study: Study, placement: Placement, curve: Curve, verdict: Verdict) -> Text {
  claim result.starts_with(verdict_summary(study, placement, verdict))

  // It ends with all the states at each sampled temperature, in the order of their peaks.
  claim {
    listed = surveys.sample_temperatures(study.gas).flat_map(gas_k => curve.states_at(gas_k))
    result.ends_with("{state_table(listed, study)}\n{yield_legend}")
  }

  sampled = surveys.sample_temperatures(study.gas).flat_map(gas_k => curve.states_at(gas_k))
  var sections: List<Text> = [turning_point_section(curve, study)]
  if not curve.loops().is_empty() { sections.push(curve.loops().map(loop_line).join("\n")) }
  sections.push("States across the operating range:")
  middle = paragraphs(sections)
  "{verdict_summary(study, placement, verdict)}\n\n{middle}\n{state_table(sampled, study)}\n{yield_legend}"
}

fn verdict_summary(study: Study, placement: Placement, verdict: Verdict) -> Text {
  claim if verdict.is_rejected {
    result.starts_with("Placement {placement} is rejected ")
  } else {
    result.starts_with("Placement {placement} is safe ")
  }

  (hottest, mean) = (verdict.hottest, verdict.mean_yields)
  limit_k = study.pellet.max_temperature_k
  """
    Placement {placement} is {verdict_word(verdict)} in {operating_range(study)}.
    Hottest state: {kelvin(hottest.peak_k)} K, in gas at {kelvin(hottest.gas_k)} K. The limit is {limit_k} K.
    Mean yield: {amount(mean.lowest)} in the least productive states, {amount(mean.highest)} in the most.
    """
}

fn verdict_word(verdict: Verdict) -> Text {
  if verdict.is_rejected { "rejected" } else { "safe" }
}

fn operating_range(study: Study) -> Text {
  "gas from {study.gas.low_temperature_k} K to {study.gas.high_temperature_k} K"
}

fn turning_point_section(curve: Curve, study: Study) -> Text {
  turns = curve.turning_points()
  if turns.is_empty() { return "The curve has no ignition or extinction." }

  var section = "Turning points:\n{state_table(turns, study)}"
  if curve.survives_any_cooling() {
    section.add("A hot state survives however cold the gas is, so cooling won't put it out.")
  }

  section
}

fn loop_line(round: [State]) -> Text {
  (coldest_k, hottest_k) = states.gas_span(round)
  span = "from {kelvin(max(coldest_k, 0.0))} K to {kelvin(hottest_k)} K"
  "A closed loop of states lies apart from the curve, in gas {span}."
}

const csv_headings = "gas_k,surface_k,peak_k,yield_mol_per_m3_s,consumption_mol_per_m3_s,course"

// Each case's rows in turn. If there are several cases, a last column names them.
pub fn trace_csv(cases: Cases, judged: [JudgedCase]) -> Text {
  if not cases.has_upsets() { return curve_csv(judged[0].curve) }

  var text = "{csv_headings},case"
  for one in judged { text.add(csv_rows(one.curve, ending: ",{one.case.name}")) }
  text
}

fn curve_csv(curve: Curve) -> Text { csv_headings + csv_rows(curve, ending: "") }

// The curve's states in order and then each loop's, apart from any in gas below absolute zero.
fn csv_rows(curve: Curve, ending: Str) -> Text {
  var text = ""
  for state in curve.states {
    if state.gas_k <= 0.0 { continue }
    course = if state.loop_number is none { state.course.name } else { "loop" }
    text.add("\n{state.gas_k},{state.surface_k},{state.peak_k},")
    text.add("{state.yield},{state.consumption},{course}{ending}")
  }

  text
}

pub fn choice_report(cases: Cases, candidates: [Candidate], chosen: Choice?) -> Text {
  claim result.starts_with(comparison(candidates, cases))
  claim result.ends_with("{conclusion(chosen, cases.first())}{cost_of_upsets(candidates, chosen)}")

  var parts: List<Text> = [
    """
      {yield_legend}
      Low and high yield take the least and the most productive state at each gas temperature,
      averaged over the operating range.
      """,
  ]

  for candidate in candidates {
    why = candidate.untraced else continue
    parts.push("Placement {candidate.placement} is left out of the choice: {why}.")
  }

  ending = "{conclusion(chosen, cases.first())}{cost_of_upsets(candidates, chosen)}"
  "{comparison(candidates, cases)}\n{paragraphs(parts)}\n\n{ending}"
}

fn comparison(candidates: [Candidate], cases: Cases) -> Text {
  claim result.ends_with(candidate_table(candidates, cases))

  study = cases.first()
  """
    Compared {candidates.size.with_noun("placement")} of {study.metal.portions.with_noun("portion")} in {operating_range(study)}.
    The pellet overheats above {study.pellet.max_temperature_k} K.
    {upset_lines(cases)}
    {candidate_table(candidates, cases)}
    """
}

fn upset_lines(cases: Cases) -> Text {
  if not cases.has_upsets() { return "" }

  names = cases.all[1..].map(case => case.name)
  """
    Verdicts also cover {names.size.with_noun("upset")}: {names.join(", ")}.
    Yields, peaks, ignition and extinction are those of the normal case.

    """
}

// A further line, if the upsets ruled out the placement that would have been chosen.
fn cost_of_upsets(candidates: [Candidate], chosen: Choice?) -> Text {
  best = choice.choose_without_upsets(candidates) else return ""
  if chosen?.placement == best.placement { return "" }

  low_yield = amount(best.verdict.mean_yields.lowest)
  "\nWithout the upsets, {best.placement} would be chosen, with a low yield of {low_yield}."
}

fn conclusion(chosen: Choice?, study: Study) -> Text {
  claim match chosen {
    some(best) => result.starts_with("Chosen: {best.placement}, ")
    none => result == "No placement was found to be safe."
  }

  best = chosen else return "No placement was found to be safe."
  """
    Chosen: {best.placement}, with its metal {depths(best.placement, study)} mm below the surface.
    It has the greatest low yield of the safe placements.
    """
}

fn candidate_table(candidates: [Candidate], cases: Cases) -> Text {
  // Below the headings, each candidate has a row of its own, in the order given.
  claim any unicode.format_table(rows, _) returned text {
    result == text
      and rows.size == candidates.size + 1
      and every at, candidate in candidates { rows[at + 1] == candidate_row(candidate, cases) }
  }

  var columns: List<Column> = [("placement", :left), ("depth mm", :left), ("verdict", :left)]
  if cases.has_upsets() {
    columns.append([("worst case", :left), ("margin K", :right)])
  }

  table_of(columns + figure_columns, candidates.map(candidate => candidate_row(candidate, cases)))
}

fn candidate_row(candidate: Candidate, cases: Cases) -> List<Text> {
  // A placement is only called safe if it was traced in every case, and wasn't rejected in any.
  claim result.size >= 3 and (result[2] == "safe") == candidate.survives_every_case()

  var row: List<Text> = ["{candidate.placement}", depths(candidate.placement, cases.first())]
  if candidate.untraced is not none { return row + ["untraced"] }

  by_case = candidate.by_case
  worst_at = verdicts.find_worst(by_case.map(findings => findings.verdict))
  worst = by_case[worst_at].verdict
  row.push(verdict_word(worst))
  if cases.has_upsets() {
    row.append([cases.all[worst_at].name, kelvin(worst.margin_k)])
  }

  row + figure_cells(by_case[0])
}

// A heading, and how the cells below it are aligned.
type Column = (Text, unicode.Align)

fn table_of(columns: [Column], take rows: List<List<Text>>) -> Text {
  headings = columns.map(((heading, _)) => heading)
  unicode.format_table([headings] + rows, columns.map(((_, alignment)) => alignment))
}

const figure_columns: List<Column> = [
  ("low yield", :right),
  ("high yield", :right),
  ("peak K", :right),
  ("ignition K", :right),
  ("extinction K", :right),
]

fn figure_cells(findings: Findings) -> List<Text> {
  var extinctions = findings.extinction_k.map(kelvin)
  if findings.survives_any_cooling { extinctions.push("never") }

  verdict = findings.verdict
  [
    amount(verdict.mean_yields.lowest),
    amount(verdict.mean_yields.highest),
    kelvin(verdict.hottest.peak_k),
    list_or_dash(findings.ignition_k.map(kelvin)),
    list_or_dash(extinctions),
  ]
}

fn list_or_dash(items: [Text]) -> Text {
  if items.is_empty() { "-" } else { items.join(",") }
}

fn depths(placement: Placement, study: Study) -> Text {
  (top, bottom) = mesh.metal_depths(study.pellet.shape, placement)
  radius_mm = study.pellet.radius_mm
  decimals = depth_decimals(radius_mm)
  "{fixed(top * radius_mm, decimals)}-{fixed(bottom * radius_mm, decimals)}"
}

// Enough to show a thousandth of the radius. The powers of ten are read from text, as the radius
// was, since a computed 0.001 may not equal a written one.
fn depth_decimals(radius_mm: Positive) -> Int {
  var zeros = 0
  while radius_mm < ("1e-{zeros}".to_float() else panic("it's a number")) { zeros += 1 }
  3 + zeros
}

// `to_fixed` stops at 100 decimals. printf doesn't, but it would round 0.0625 down.
fn fixed(number: F64, decimals: Int) -> Text {
  if decimals <= 100 { return number.to_fixed(decimals) }
  printf.format("%.*f", [:int(decimals), :float(number)]) catch _ { panic("the format is fixed") }
}

fn state_table(listed: [State], study: Study) -> Text {
  // Below the headings, each state has a row of its own, in the order given.
  claim any unicode.format_table(rows, _) returned text {
    result == text
      and rows.size == listed.size + 1
      and every at, state in listed { rows[at + 1] == state_row(state, study) }
  }

  table_of(state_columns, listed.map(state => state_row(state, study)))
}

// The remarks come after these, with no heading.
const state_columns: List<Column> = [
  ("gas K", :right),
  ("surface K", :right),
  ("peak K", :right),
  ("yield", :right),
  ("selectivity", :right),
]

fn state_row(state: State, study: Study) -> List<Text> {
  [
    kelvin(state.gas_k),
    kelvin(state.surface_k),
    kelvin(state.peak_k),
    amount(state.yield),
    state.selectivity().map(share => "{(100.0 * share).to_fixed(1)}%") else "-",
    remarks(state, study).join(", "),
  ]
}

fn remarks(state: State, study: Study) -> List<Text> {
  var words: List<Text> = match state.course {
    :forward => []
    :backward => ["unstable"]
    :ignition | :extinction => if state.loop_number is none { [state.course.name] } else { [] }
  }

  if verdicts.overheats(state, study) { words.push("overheats") }
  if state.loop_number is not none { words.push("loop") }
  words
}

fn kelvin(temperature: F64) -> Text { temperature.to_fixed(1) }

// Four significant digits.
fn amount(number: F64) -> Text {
  digits = printf.format("%#.4g", [:float(number)]) catch _ { panic("the format is fixed") }
  digits.trim_suffix(".")
}

fn paragraphs(parts: [Text]) -> Text { parts.map(part => part.trim_end()).join("\n\n") }
