// The text that each command prints. Each has a part of its own, and this file has what they share.
part reports/choose, reports/trace, reports/states, reports/csv

import printf
import unicode
import ./cases { Case, Cases }
import ./choice { Candidate, Choice, Findings }
import ./curves { Curve }
import ./each_case { JudgedCase, TracedCase }
import ./mesh
import ./placements { Placement }
import ./states { State }
import ./studies { Positive, Study }
import ./surveys
import ./verdicts { Verdict }

const yield_legend = "Yield is the product that leaves, in mol per m³ of pellet per second."

// What goes above a report, which is nothing unless its case was picked by name.
pub fn heading(cases: Cases) -> Text {
  if cases.is_picked { case_line(cases.all[0]) } else { "" }
}

fn case_line(case: Case) -> Text { "Case: {case.name}\n" }

// A heading, and how the cells below it are aligned.
type Column = (Text, unicode.Align)

fn table_of(columns: [Column], take rows: List<List<Text>>) -> Text {
  headings = columns.map(((heading, _)) => heading)
  unicode.format_table([headings] + rows, columns.map(((_, alignment)) => alignment))
}

const figure_columns: List<Column> = [
  ("low yield", :right),
  ("high yield", :right),
  ("peak K", :right),
  ("ignition K", :right),
  ("extinction K", :right),
]

fn figure_cells(findings: Findings) -> List<Text> {
  var extinctions = findings.extinction_k.map(kelvin)
  if findings.survives_any_cooling { extinctions.push("never") }

  verdict = findings.verdict
  [
    amount(verdict.mean_yields.lowest),
    amount(verdict.mean_yields.highest),
    kelvin(verdict.hottest.peak_k),
    list_or_dash(findings.ignition_k.map(kelvin)),
    list_or_dash(extinctions),
  ]
}

fn list_or_dash(items: [Text]) -> Text {
  if items.is_empty() { "-" } else { items.join(",") }
}

fn state_table(listed: [State], study: Study) -> Text {
  // Below the headings, each state has a row of its own, in the order given.
  claim any unicode.format_table(rows, _) returned text {
    result == text
      and rows.size == listed.size + 1
      and every at, state in listed { rows[at + 1] == state_row(state, study) }
  }

  table_of(state_columns, listed.map(state => state_row(state, study)))
}

// The remarks come after these, with no heading.
const state_columns: List<Column> = [
  ("gas K", :right),
  ("surface K", :right),
  ("peak K", :right),
  ("yield", :right),
  ("selectivity", :right),
]

fn state_row(state: State, study: Study) -> List<Text> {
  [
    kelvin(state.gas_k),
    kelvin(state.surface_k),
    kelvin(state.peak_k),
    amount(state.yield),
    state.selectivity().map(share => "{(100.0 * share).to_fixed(1)}%") else "-",
    remarks(state, study).join(", "),
  ]
}

fn remarks(state: State, study: Study) -> List<Text> {
  var words: List<Text> = match state.course {
    :forward => []
    :backward => ["unstable"]
    :ignition | :extinction => if state.loop_number is none { [state.course.name] } else { [] }
  }

  if verdicts.overheats(state, study) { words.push("overheats") }
  if state.loop_number is not none { words.push("loop") }
  words
}

fn verdict_word(verdict: Verdict) -> Text {
  if verdict.is_rejected { "rejected" } else { "safe" }
}

fn operating_range(study: Study) -> Text {
  "gas from {study.gas.low_temperature_k} K to {study.gas.high_temperature_k} K"
}

fn kelvin(temperature: F64) -> Text { temperature.to_fixed(1) }

// Four significant digits.
fn amount(number: F64) -> Text {
  digits = printf.format("%#.4g", [:float(number)]) catch _ { panic("the format is fixed") }
  digits.trim_suffix(".")
}

fn paragraphs(parts: [Text]) -> Text { parts.map(part => part.trim_end()).join("\n\n") }
