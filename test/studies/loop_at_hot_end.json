{
  "pellet": {
    "shape": "cylinder",
    "radius_mm": 1.8,
    "diffusivity_m2_per_s": 7.1e-6,
    "conductivity_w_per_m_k": 0.021,
    "max_temperature_k": 710
  },
  "film": { "mass_transfer_m_per_s": 0.015, "heat_transfer_w_per_m2_k": 700 },
  "gas": { "reactant_mol_per_m3": 14, "low_temperature_k": 510, "high_temperature_k": 550 },
  "reactions": {
    "reference_temperature_k": 530,
    "main": { "rate_per_portion_per_s": 0.00016, "activation_kj_per_mol": 115, "heat_kj_per_mol": 135 }
  },
  "metal": { "portions": 101, "layers": 5 }
}
