{
  "pellet": {
    "shape": "sphere",
    "radius_mm": 1.2,
    "diffusivity_m2_per_s": 2.5e-5,
    "conductivity_w_per_m_k": 0.45,
    "max_temperature_k": 800
  },
  "film": { "mass_transfer_m_per_s": 0.05, "heat_transfer_w_per_m2_k": 18000 },
  "gas": { "reactant_mol_per_m3": 56, "low_temperature_k": 620, "high_temperature_k": 660 },
  "reactions": {
    "reference_temperature_k": 720,
    "main": { "rate_per_portion_per_s": 0.7, "activation_kj_per_mol": 160, "heat_kj_per_mol": 175 }
  },
  "metal": { "portions": 101, "layers": 3 }
}
