{
  "pellet": {
    "shape": "slab",
    "radius_mm": 1.3,
    "diffusivity_m2_per_s": 5e-6,
    "conductivity_w_per_m_k": 0.029,
    "max_temperature_k": 700
  },
  "film": { "mass_transfer_m_per_s": 0.0073, "heat_transfer_w_per_m2_k": 1100 },
  "gas": { "reactant_mol_per_m3": 19, "low_temperature_k": 500, "high_temperature_k": 540 },
  "reactions": {
    "reference_temperature_k": 520,
    "main": { "rate_per_portion_per_s": 0.0022, "activation_kj_per_mol": 105, "heat_kj_per_mol": 190 }
  },
  "metal": { "portions": 101, "layers": 6 }
}
