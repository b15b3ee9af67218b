{
  "pellet": {
    "shape": "sphere",
    "radius_mm": 5,
    "diffusivity_m2_per_s": 1e-6,
    "conductivity_w_per_m_k": 0.5,
    "max_temperature_k": 700
  },
  "film": { "mass_transfer_m_per_s": 0.2, "heat_transfer_w_per_m2_k": 20 },
  "gas": { "reactant_mol_per_m3": 2000, "low_temperature_k": 500, "high_temperature_k": 550 },
  "reactions": {
    "reference_temperature_k": 800,
    "main": { "rate_per_portion_per_s": 1000, "activation_kj_per_mol": 130, "heat_kj_per_mol": -80 },
    "decay": { "rate_per_portion_per_s": 10, "activation_kj_per_mol": 190, "heat_kj_per_mol": 400 }
  },
  "metal": { "portions": 1, "layers": 1 }
}
