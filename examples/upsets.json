{
  "pellet": {
    "shape": "sphere",
    "radius_mm": 3,
    "diffusivity_m2_per_s": 2e-6,
    "conductivity_w_per_m_k": 0.2,
    "max_temperature_k": 700
  },
  "film": { "mass_transfer_m_per_s": 0.05, "heat_transfer_w_per_m2_k": 100 },
  "gas": { "reactant_mol_per_m3": 8, "low_temperature_k": 470, "high_temperature_k": 520 },
  "reactions": {
    "reference_temperature_k": 500,
    "main": { "rate_per_portion_per_s": 0.03, "activation_kj_per_mol": 100, "heat_kj_per_mol": 200 },
    "decay": { "rate_per_portion_per_s": 0.00002, "activation_kj_per_mol": 110, "heat_kj_per_mol": 150 }
  },
  "metal": { "portions": 12, "layers": 6, "max_per_layer": 6 },
  "upsets": [
    { "name": "rich-feed", "reactant_mol_per_m3": 11 },
    { "name": "low-flow", "mass_transfer_m_per_s": 0.035, "heat_transfer_w_per_m2_k": 60 },
    {
      "name": "start-up",
      "low_temperature_k": 430,
      "high_temperature_k": 480,
      "max_temperature_k": 750,
      "activity_factor": 4
    }
  ]
}
