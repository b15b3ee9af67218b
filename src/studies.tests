import ./samples { oxidation_json }

fn complaint(written: Str, replacement: Str) -> Text {
  _ = parse(oxidation_json.replace(written, replacement)) catch e { return "{e}" }
  "accepted"
}

test "the example is read" {
  study = parse(oxidation_json)
  expect study.pellet.shape == :sphere
  expect study.reactions.side is none
  expect study.metal == Metal { portions: 12, layers: 6, max_per_layer: 6 }
}

test "a number that makes no physical sense is refused by name" {
  radius = each("0", "-3", "1e999", `"NaN"`)
  expect complaint(`"radius_mm": 3`, "\"radius_mm\": {radius}").contains("pellet.radius_mm")
  expect complaint(`"portions": 12`, `"portions": 0`).contains("metal.portions")
  expect complaint(`"portions": 12`, `"portions": 1.5`).contains("metal.portions")
  expect complaint(`"heat_kj_per_mol": 200`, `"heat_kj_per_mol": 1e999`)
    .contains("main.heat_kj_per_mol")
}

test "any reaction's activation energy may be 0, but not negative" {
  side = `"side": {"rate_per_portion_per_s": 1, "activation_kj_per_mol": E, "heat_kj_per_mol": 1}`
  (written, template) = each(
    (`"activation_kj_per_mol": 100`, `"activation_kj_per_mol": E`),  // main
    (`"activation_kj_per_mol": 110`, `"activation_kj_per_mol": E`),  // decay
    (`"main"`, side + `, "main"`),
  )
  expect complaint(written, template.replace("E", "0")) == "accepted"
  expect complaint(written, template.replace("E", "-1e-9")).contains("activation_kj_per_mol")
}

test "the operating range may be one temperature, but can't be backward" {
  low = `"low_temperature_k": 470`
  expect complaint(low, `"low_temperature_k": 520`) == "accepted"
  expect complaint(low, `"low_temperature_k": 521`)
    .contains("low_temperature_k is above high_temperature_k")
}

test "a misspelled section isn't silently left out" {
  expect complaint(`"film"`, `"flim"`).contains("flim")
}

test "the layers have to be able to hold the budget" {
  expect complaint(`"portions": 12`, `"portions": 36`) == "accepted"
  expect complaint(`"portions": 12`, `"portions": 37`).contains("can't hold it all")
}
