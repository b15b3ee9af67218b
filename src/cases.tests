import ./samples { oxidation, oxidation_json }

// A study's text, with these JSON objects as its upsets.
fn with_upsets(own: Study, upsets: [Str]) -> Text {
  json.encode(own).replace(`"upsets":[]`, "\"upsets\": [{upsets.join(", ")}]")
}

fn complaint(upsets: [Str], own: Study = oxidation()) -> Text {
  _ = parse(with_upsets(own, upsets)) catch e { return "{e}" }
  "accepted"
}

test "a study with no upsets, or an empty list, has just its normal case" {
  source = if each(false, true) { with_upsets(oxidation(), []) } else { copy oxidation_json }
  expect parse(source).all == [Case { name: "normal", study: oxidation() }]
}

test "an upset changes what it gives, and takes the rest from the study and not another upset" {
  (own, given) = each(
    (`"reactant_mol_per_m3": 8`, `"reactant_mol_per_m3": 11`),
    (`"low_temperature_k": 470`, `"low_temperature_k": 520`),
    (`"high_temperature_k": 520`, `"high_temperature_k": 600`),
    (`"mass_transfer_m_per_s": 0.05`, `"mass_transfer_m_per_s": 0.035`),
    (`"heat_transfer_w_per_m2_k": 100`, `"heat_transfer_w_per_m2_k": 60`),
    (`"max_temperature_k": 700`, `"max_temperature_k": 780`),
  )
  everything = `{"name": "z", "reactant_mol_per_m3": 1, "low_temperature_k": 2,`
    + `"high_temperature_k": 3, "mass_transfer_m_per_s": 4, "heat_transfer_w_per_m2_k": 5,`
    + `"max_temperature_k": 6, "activity_factor": 7}`
  found = parse(with_upsets(oxidation(), [everything, `{"name": "a", ` + given + "}"])).all
  expect found.map(case => case.name) == ["normal", "z", "a"]
  expect found[0].study == oxidation()
  expect found[2].study == studies.parse(oxidation_json.replace(own, given))
}

// The example, with these rates per portion. It has a side reaction only if that's given a rate.
fn with_rates(main: Positive, decay: Positive, side: Positive? = none) -> Study {
  var study = oxidation()
  study.reactions.main.rate_per_portion_per_s = main
  study.reactions.decay =
    study.reactions.decay.map(own => Reaction { ..own, rate_per_portion_per_s: decay })
  study.reactions.side = side.map(rate => {
    Reaction { rate_per_portion_per_s: rate, activation_kj_per_mol: 1.0, heat_kj_per_mol: 1.0 }
  })

  study
}

test "activity multiplies the rate of each of the three reactions" {
  own = with_rates(main: 0.03, decay: 0.00002, side: 25.0)
  expect parse(with_upsets(own, [`{"name": "fresh", "activity_factor": 4}`])).all[1].study
    == with_rates(main: 0.12, decay: 0.00008, side: 100.0)
}

test "a study with no film gets one from both coefficients, but not from one" {
  bare = Study { ..oxidation(), film: none }
  both = `{"name": "a", "mass_transfer_m_per_s": 0.05, "heat_transfer_w_per_m2_k": 100}`
  expect parse(with_upsets(bare, [both, `{"name": "b"}`])).all.map(case => case.study)
    == [bare, oxidation(), bare]

  one = each("mass_transfer_m_per_s", "heat_transfer_w_per_m2_k")
  expect complaint([both, "\{\"name\": \"b\", \"{one}\": 1}"], bare)
    == "upset b: the study has no film, so it needs both film coefficients or neither"
}

test "a name is made of a-z, 0-9 and hyphens, and is no other case's" {
  expect complaint([`{"name": "az-09"}`, `{"name": "-"}`, `{"name": "7"}`]) == "accepted"
  expect complaint([`{"name": "normal"}`])
    == "upset normal: that's the name of the study's own conditions"
  expect complaint([`{"name": "a"}`, `{"name": "b"}`, `{"name": "a"}`])
    == "upset a: an earlier upset has that name"

  for name in ["", "Rich", "low_flow", "low flow", "a,b", "é", "a/", "a:", "a`", "a\{"] {
    message = complaint(["\{\"name\": \"{name}\"}"])
    expect message.contains(name) and message.ends_with("one or more of a-z, 0-9 and hyphens")
  }
}

test "an upset's range can't end up backward, whichever end it gives" {
  ends = each(
    `"low_temperature_k": 521`,
    `"high_temperature_k": 469`,
    `"low_temperature_k": 500, "high_temperature_k": 499`,
  )
  expect complaint([`{"name": "a", ` + ends + "}"])
    == "upset a: low_temperature_k is above high_temperature_k"
}

test "a number that isn't above 0, or is misspelled, is refused with its upset's name" {
  field = each(
    "reactant_mol_per_m3",
    "low_temperature_k",
    "high_temperature_k",
    "mass_transfer_m_per_s",
    "heat_transfer_w_per_m2_k",
    "max_temperature_k",
    "activity_factor",
    "activty_factor",
  )
  number = each("0", "-1", "1e999")
  message = complaint([`{"name": "a"}`, "\{\"{field}\": {number}, \"name\": \"b\"}"])
  expect message.starts_with("upset b: ") and message.contains(field)
}

test "an upset with no name is refused by its place in the list" {
  expect complaint([`{"name": "a"}`, "\{}"]).contains("upsets[1].name")
}

test "an activity can't make a rate that couldn't be written in" {
  (rate, factor) = each((1e300, "1e10"), (1e-300, "1e-30"))
  own = each(with_rates(main: rate, decay: 0.00002), with_rates(main: 0.03, decay: rate))
  expect complaint([`{"name": "a", "activity_factor": ` + factor + "}"], own)
    == "upset a: activity_factor makes a rate constant too large or small to represent"
}
