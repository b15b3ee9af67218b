{
  "pellet": {
    "shape": "cylinder",
    "radius_mm": 0.3,
    "diffusivity_m2_per_s": 1.45e-06,
    "conductivity_w_per_m_k": 0.0719,
    "max_temperature_k": 900
  },
  "gas": {
    "reactant_mol_per_m3": 27.5,
    "low_temperature_k": 713.0,
    "high_temperature_k": 723.0
  },
  "reactions": {
    "reference_temperature_k": 500,
    "main": {
      "rate_per_portion_per_s": 30.3,
      "activation_kj_per_mol": 249.0,
      "heat_kj_per_mol": 374.0
    },
    "decay": {
      "rate_per_portion_per_s": 0.00177,
      "activation_kj_per_mol": 282.0,
      "heat_kj_per_mol": 331.0
    }
  },
  "metal": {
    "portions": 3,
    "layers": 2
  },
  "film": {
    "mass_transfer_m_per_s": 0.0735,
    "heat_transfer_w_per_m2_k": 29.8
  }
}
