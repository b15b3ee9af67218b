{
  "pellet": {
    "shape": "cylinder",
    "radius_mm": 0.354,
    "diffusivity_m2_per_s": 8.94e-06,
    "conductivity_w_per_m_k": 0.642,
    "max_temperature_k": 900
  },
  "gas": {
    "reactant_mol_per_m3": 44.8,
    "low_temperature_k": 513.0,
    "high_temperature_k": 513.0
  },
  "reactions": {
    "reference_temperature_k": 500,
    "main": {
      "rate_per_portion_per_s": 40.8,
      "activation_kj_per_mol": 180.0,
      "heat_kj_per_mol": 21.6
    }
  },
  "metal": {
    "portions": 2,
    "layers": 1
  },
  "film": {
    "mass_transfer_m_per_s": 0.121,
    "heat_transfer_w_per_m2_k": 687.0
  }
}
