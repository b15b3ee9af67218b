{
  "pellet": {
    "shape": "sphere",
    "radius_mm": 3.3,
    "diffusivity_m2_per_s": 6.86e-7,
    "conductivity_w_per_m_k": 0.0737,
    "max_temperature_k": 950
  },
  "gas": { "reactant_mol_per_m3": 170, "low_temperature_k": 376, "high_temperature_k": 876 },
  "reactions": {
    "reference_temperature_k": 676,
    "main": { "rate_per_portion_per_s": 0.000848, "activation_kj_per_mol": 136, "heat_kj_per_mol": 513 }
  },
  "metal": { "portions": 12, "layers": 8 }
}
