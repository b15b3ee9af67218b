// What the catalyst team enters. Each number's range is checked here, as the file is read.
import json { Json }

pub type Positive = F64 where it > 0.0 and it.is_finite(), "must be a finite number above 0"
pub type NotNegative = F64 where it >= 0.0 and it.is_finite(), "must be a finite number, 0 or more"
pub type Count = Int where it >= 1, "must be at least 1"

// The volume within a distance r of the center grows as r to the power of `dimensions`.
pub table Shape | dimensions: Int {
  slab          | 1
  cylinder      | 2
  sphere        | 3
}

pub data Pellet {
  shape: Shape,
  radius_mm: Positive,  // For a slab, this is half of its thickness.
  diffusivity_m2_per_s: Positive,
  conductivity_w_per_m_k: Positive,
  max_temperature_k: Positive,
}

pub fn Pellet.radius_m(self) -> F64 { @radius_mm / 1000.0 }

// The still gas around the pellet, which matter and heat have to cross.
pub data Film { mass_transfer_m_per_s: Positive, heat_transfer_w_per_m2_k: Positive }

// The two temperatures are the ends of the operating range.
pub data Gas {
  reactant_mol_per_m3: Positive,
  low_temperature_k: Positive,
  high_temperature_k: Positive,
} where low_temperature_k <= high_temperature_k, "low_temperature_k is above high_temperature_k"

pub fn Gas.operates_at(self, gas_k: F64) -> Bool {
  @low_temperature_k <= gas_k <= @high_temperature_k
}

pub data Reaction {
  // The first-order rate constant at the reference temperature, with one portion of metal spread
  // evenly through the whole pellet.
  rate_per_portion_per_s: Positive,
  activation_kj_per_mol: NotNegative,
  heat_kj_per_mol: F64,  // The heat released, which is negative if the reaction absorbs heat.
}

pub data Reactions {
  reference_temperature_k: Positive,
  main: Reaction,           // reactant to product
  side: Reaction? = none,   // reactant to waste
  decay: Reaction? = none,  // product to waste
}

// The metal budget, and the layers of equal volume that it can be shared among.
pub data Metal { portions: Count, layers: Count, max_per_layer: Count? = none }
  where portions.ceil_div(layers) <= (max_per_layer else portions), "the layers can't hold it all"

pub fn Metal.layer_capacity(self) -> Count { @max_per_layer else @portions }

// Other conditions that a placement has to survive. What it leaves out is the study's own.
pub data Upset {
  name: Text,
  reactant_mol_per_m3: Positive? = none,
  low_temperature_k: Positive? = none,
  high_temperature_k: Positive? = none,
  mass_transfer_m_per_s: Positive? = none,
  heat_transfer_w_per_m2_k: Positive? = none,
  max_temperature_k: Positive? = none,
  activity_factor: Positive? = none,  // This multiplies every reaction's rate constant.
}

pub data Study {
  pellet: Pellet,
  film: Film? = none,
  gas: Gas,
  reactions: Reactions,
  metal: Metal,
  upsets: List<Upset> = [],
}

pub Study is Json

// The same study, with its operating range stretched as far as it takes to include `gas_k`.
pub fn Study.reaching(self, gas_k: Positive) -> Study {
  gas = Gas {
    ..@gas,
    low_temperature_k: min(@gas.low_temperature_k, gas_k),
    high_temperature_k: max(@gas.high_temperature_k, gas_k),
  }

  Study { ..self, gas }
}

pub fn parse(source: [u8]) -> Study { json.decode_strict<Study>(source, accepts_non_finite: false) }
