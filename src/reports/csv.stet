// What `trace --csv` prints.
part of reports

const csv_headings = "gas_k,surface_k,peak_k,yield_mol_per_m3_s,consumption_mol_per_m3_s,course"

// Each case's rows in turn. If there are several cases, a last column names them.
pub fn trace_csv(cases: Cases, judged: [JudgedCase]) -> Text {
  if not cases.has_upsets() { return curve_csv(judged[0].curve) }

  var text = "{csv_headings},case"
  for one in judged { text.add(csv_rows(one.curve, ending: ",{one.case.name}")) }
  text
}

fn curve_csv(curve: Curve) -> Text { csv_headings + csv_rows(curve, ending: "") }

// The curve's states in order and then each loop's, apart from any in gas below absolute zero.
fn csv_rows(curve: Curve, ending: Str) -> Text {
  var text = ""
  for state in curve.states {
    if state.gas_k <= 0.0 { continue }
    course = if state.loop_number is none { state.course.name } else { "loop" }
    text.add("\n{state.gas_k},{state.surface_k},{state.peak_k},")
    text.add("{state.yield},{state.consumption},{course}{ending}")
  }

  text
}
