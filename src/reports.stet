// The text that each command prints.
import printf
import unicode
import ./curves { Curve }
import ./placements { Placement }
import ./states { State }
import ./studies { Study }
import ./verdicts

const yield_legend = "Yield is the product that leaves, in mol per m³ of pellet per second."

pub fn states_report(study: Study, placement: Placement, curve: Curve, gas_k: F64) -> Text {
  found = curve.states_at(gas_k)
  aside = if study.gas.operates_at(gas_k) { "" } else { ", which is outside the operating range" }
  paragraphs([
    "Placement {placement}: found {found.size.with_noun("steady state")} in gas at {gas_k} K{aside}.",
    state_table(found, study),
    yield_legend,
  ])
}

fn state_table(listed: [State], study: Study) -> Text {
  var rows: List<List<Text>> = [["gas K", "surface K", "peak K", "yield", "selectivity"]]
  for state in listed {
    rows.push([
      kelvin(state.gas_k),
      kelvin(state.surface_k),
      kelvin(state.peak_k),
      amount(state.yield),
      state.selectivity().map(share => "{(100.0 * share).to_fixed(1)}%") else "-",
      remarks(state, study).join(", "),
    ])
  }

  unicode.format_table(rows, [:right, :right, :right, :right, :right])
}

fn remarks(state: State, study: Study) -> List<Text> {
  var words: List<Text> = match state.course {
    :forward => []
    :backward => ["unstable"]
    :ignition | :extinction => [state.course.name]
  }

  if verdicts.overheats(state, study) { words.push("overheats") }
  words
}

fn kelvin(temperature: F64) -> Text { temperature.to_fixed(1) }

// Four significant digits.
fn amount(number: F64) -> Text {
  digits = printf.format("%#.4g", [:float(number)]) catch _ { panic("the format is fixed") }
  digits.trim_suffix(".")
}

fn paragraphs(parts: [Text]) -> Text { parts.map(part => part.trim_end()).join("\n\n") }
