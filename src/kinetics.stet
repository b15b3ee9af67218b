// The reactions, in the solver's units. The conditions at a place are a vector of the reactant and
// the product, as fractions of the gas's reactant, and the temperature in kelvin. Time is measured
// in diffusion times, and heat by the rise in temperature that it causes inside the pellet.
import ./agreement { temperature_tolerance }
import ./matrices { Matrix, Vector, add, outer_product, scale, zero }
import ./states { coldest_turn_k }
import ./studies { Pellet, Reaction, Study }

// These are positions in a vector of conditions.
pub const reactant = 0
pub const product = 1
pub const temperature = 2

const gas_constant_kj_per_mol_k = 8.314462618e-3

pub data RateLaw {
  consumes: Int,   // This is `reactant` or `product`.
  uptake: Vector,  // One unit of reaction removes this much of each condition.
  log_prefactor: F64,
  activation_k: F64,
}

pub fn rate_laws(study: Study) -> List<RateLaw> {
  var laws: List<RateLaw> = [rate_law(study, study.reactions.main, reactant, makes: product)]
  if study.reactions.side is some(side) { laws.push(rate_law(study, side, reactant)) }
  if study.reactions.decay is some(decay) { laws.push(rate_law(study, decay, product)) }
  laws
}

fn rate_law(study: Study, reaction: Reaction, consumes: Int, makes: Int? = none) -> RateLaw {
  pellet = study.pellet
  heat_j_per_m3 = 1000.0 * reaction.heat_kj_per_mol * study.gas.reactant_mol_per_m3
  var uptake = zero
  uptake[consumes] = 1.0
  if makes is some(made) { uptake[made] = -1.0 }
  uptake[temperature] = -heat_j_per_m3 * pellet.diffusivity_m2_per_s / pellet.conductivity_w_per_m_k

  activation_k = activation_temperature(study, reaction)
  log_prefactor = (reaction.rate_per_portion_per_s * diffusion_time_s(pellet)).ln()
    + activation_k / study.reactions.reference_temperature_k
  RateLaw { consumes, uptake, log_prefactor, activation_k }
}

// The activation energy, in kelvin. A tiny one cuts the rate off so sharply, just above 0 K, that
// the curve couldn't be followed there, so it counts as 0 if no report could tell the difference.
fn activation_temperature(study: Study, reaction: Reaction) -> F64 {
  kelvin = reaction.activation_kj_per_mol / gas_constant_kj_per_mol_k
  coldest_k = min(study.gas.low_temperature_k, study.reactions.reference_temperature_k)

  // From `coldest_k` upward, the rate changes by a fraction of about `kelvin / coldest_k`. That's
  // negligible if it's less than two meshes may differ by.
  is_steady = kelvin < temperature_tolerance * coldest_k

  // An ignition takes gas below a quarter of the activation temperature.
  is_ignition_unseen = kelvin / 4.0 < coldest_turn_k
  if is_steady and is_ignition_unseen { 0.0 } else { kelvin }
}

pub fn diffusion_time_s(pellet: Pellet) -> F64 {
  pellet.radius_m().powi(2) / pellet.diffusivity_m2_per_s
}

pub fn RateLaw.depends_on_temperature(self) -> Bool { @activation_k > 0.0 }

// Arrhenius's law for one portion of metal. It carries on smoothly below absolute zero, since
// that's the only way for the curve to reach a hot state that no cooling puts out.
pub fn RateLaw.rate_constant(self, kelvin: F64) -> F64 {
  if not @depends_on_temperature() { return @log_prefactor.exp() }
  if kelvin <= 0.0 { 0.0 } else { (@log_prefactor - @activation_k / kelvin).exp() }
}

// How fast part of the pellet takes up each condition, and how that changes with the conditions.
pub data Uptake { rate: Vector = zero, slope: Matrix = Matrix { rows: [zero; 3] } }

// Adds the reactions on some metal, linearized about the conditions in `guess`.
pub fn Uptake.add_reactions(edit self, laws: [RateLaw], portions: F64, guess: Vector) {
  kelvin = guess[temperature]
  for law in laws {
    constant = portions * law.rate_constant(kelvin)
    if constant == 0.0 { continue }

    var gradient = zero
    gradient[law.consumes] = constant
    if law.depends_on_temperature() {
      gradient[temperature] = constant * guess[law.consumes] * law.activation_k / (kelvin * kelvin)
    }

    @slope = @slope.plus(outer_product(law.uptake, gradient))
    @rate = add(@rate, scale(law.uptake, constant * guess[law.consumes]))
  }
}
