// What `choose` prints.
part of reports

pub fn choice_report(cases: Cases, candidates: [Candidate], chosen: Choice?) -> Text {
  claim result.starts_with(comparison(candidates, cases))
  claim result.ends_with("{conclusion(chosen, cases.first())}{cost_of_upsets(candidates, chosen)}")

  var parts: List<Text> = [
    """
      {yield_legend}
      Low and high yield take the least and the most productive state at each gas temperature,
      averaged over the operating range.
      """,
  ]

  for candidate in candidates {
    why = candidate.untraced else continue
    parts.push("Placement {candidate.placement} is left out of the choice: {why}.")
  }

  ending = "{conclusion(chosen, cases.first())}{cost_of_upsets(candidates, chosen)}"
  "{comparison(candidates, cases)}\n{paragraphs(parts)}\n\n{ending}"
}

fn comparison(candidates: [Candidate], cases: Cases) -> Text {
  claim result.ends_with(candidate_table(candidates, cases))

  study = cases.first()
  """
    Compared {candidates.size.with_noun("placement")} of {study.metal.portions.with_noun("portion")} in {operating_range(study)}.
    The pellet overheats above {study.pellet.max_temperature_k} K.
    {upset_lines(cases)}
    {candidate_table(candidates, cases)}
    """
}

fn upset_lines(cases: Cases) -> Text {
  if not cases.has_upsets() { return "" }

  names = cases.all[1..].map(case => case.name)
  """
    Verdicts also cover {names.size.with_noun("upset")}: {names.join(", ")}.
    Yields, peaks, ignition and extinction are those of the normal case.

    """
}

// A further line, if the upsets ruled out the placement that would have been chosen.
fn cost_of_upsets(candidates: [Candidate], chosen: Choice?) -> Text {
  best = choice.choose_without_upsets(candidates) else return ""
  if chosen?.placement == best.placement { return "" }

  low_yield = amount(best.verdict.mean_yields.lowest)
  "\nWithout the upsets, {best.placement} would be chosen, with a low yield of {low_yield}."
}

fn conclusion(chosen: Choice?, study: Study) -> Text {
  claim match chosen {
    some(best) => result.starts_with("Chosen: {best.placement}, ")
    none => result == "No placement was found to be safe."
  }

  best = chosen else return "No placement was found to be safe."
  """
    Chosen: {best.placement}, with its metal {depths(best.placement, study)} mm below the surface.
    It has the greatest low yield of the safe placements.
    """
}

fn candidate_table(candidates: [Candidate], cases: Cases) -> Text {
  // Below the headings, each candidate has a row of its own, in the order given.
  claim any unicode.format_table(rows, _) returned text {
    result == text
      and rows.size == candidates.size + 1
      and every at, candidate in candidates { rows[at + 1] == candidate_row(candidate, cases) }
  }

  var columns: List<Column> = [("placement", :left), ("depth mm", :left), ("verdict", :left)]
  if cases.has_upsets() {
    columns.append([("worst case", :left), ("margin K", :right)])
  }

  table_of(columns + figure_columns, candidates.map(candidate => candidate_row(candidate, cases)))
}

fn candidate_row(candidate: Candidate, cases: Cases) -> List<Text> {
  // A placement is only called safe if it was traced in every case, and wasn't rejected in any.
  claim result.size >= 3 and (result[2] == "safe") == candidate.survives_every_case()

  var row: List<Text> = ["{candidate.placement}", depths(candidate.placement, cases.first())]
  if candidate.untraced is not none { return row + ["untraced"] }

  by_case = candidate.by_case
  worst_at = verdicts.find_worst(by_case.map(findings => findings.verdict))
  worst = by_case[worst_at].verdict
  row.push(verdict_word(worst))
  if cases.has_upsets() {
    row.append([cases.all[worst_at].name, kelvin(worst.margin_k)])
  }

  row + figure_cells(by_case[0])
}

fn depths(placement: Placement, study: Study) -> Text {
  (top, bottom) = mesh.metal_depths(study.pellet.shape, placement)
  radius_mm = study.pellet.radius_mm
  decimals = depth_decimals(radius_mm)
  "{fixed(top * radius_mm, decimals)}-{fixed(bottom * radius_mm, decimals)}"
}

// Enough to show a thousandth of the radius. The powers of ten are read from text, as the radius
// was, since a computed 0.001 may not equal a written one.
fn depth_decimals(radius_mm: Positive) -> Int {
  var zeros = 0
  while radius_mm < ("1e-{zeros}".to_float() else panic("it's a number")) { zeros += 1 }
  3 + zeros
}

// `to_fixed` stops at 100 decimals. printf doesn't, but it would round 0.0625 down.
fn fixed(number: F64, decimals: Int) -> Text {
  if decimals <= 100 { return number.to_fixed(decimals) }
  printf.format("%.*f", [:int(decimals), :float(number)]) catch _ { panic("the format is fixed") }
}
