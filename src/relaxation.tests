// A slow reference for a pellet with a film and any of the reactions. It shares no code, units or
// mesh with the program. It holds the surface's temperature fixed, solves for the reactant, the
// product and the heat in turn until they settle, and works out the gas temperature last. That
// reaches unstable states too, as long as it's the film that makes them so.
import ./studies { Reaction, Study }

pub data Solution { gas_k: F64, peak_k: F64, consumption: F64, yield: F64 }

// The pellet between two neighboring points. `conductance` is its area over its thickness.
data Shell { half_volume: F64, conductance: F64, density: F64 }

// The shells run from the center outward. Lengths are in meters, and the surface's area is 1.
pub type Reference { study: Study, shells: List<Shell> }

const shells_per_layer = 400

pub fn Reference.new(study: Study, portions: [Int]) -> Reference {
  radius = study.pellet.radius_mm * 1e-3
  power = F64(study.pellet.shape.dimensions)
  layers = F64(portions.size)
  var shells = List<Shell>()
  for layer, count in portions.reversed() {
    inner = radius * (F64(layer) / layers).pow(1.0 / power)
    width = radius * (F64(layer + 1) / layers).pow(1.0 / power) - inner
    for at in 0..shells_per_layer {
      (from, to) = (crowded(at), crowded(at + 1))
      area = ((inner + width * (from + to) / 2.0) / radius).pow(power - 1.0)
      thickness = width * (to - from)
      shells.push(Shell {
        half_volume: area * thickness / 2.0,
        conductance: area / thickness,
        density: F64(count) * layers,
      })
    }
  }

  Reference { study, shells }
}

// How far across a layer a point is. Points crowd toward both edges.
fn crowded(point: Int) -> F64 {
  along = F64(point) / F64(shells_per_layer)
  along.powi(4) / (along.powi(4) + (1.0 - along).powi(4))
}

pub fn Reference.with_surface_at(self, surface_k: F64) -> Solution {
  film = @study.film else panic("the reference needs a film")
  reactions = @study.reactions
  volume = 2.0 * @shells.sum(shell => shell.half_volume)
  var kelvins = List.filled(@shells.size + 1, surface_k)
  for _ in 0..200 {
    main = @rate_constants(reactions.main, kelvins)
    side = @rate_constants(reactions.side, kelvins)
    decay = @rate_constants(reactions.decay, kelvins)
    reactant = @diffuse(
      sinks: @at_points(at => main[at] + side[at]),
      sources: @at_points(_ => 0.0),
      in_gas: @study.gas.reactant_mol_per_m3,
    )
    product =
      @diffuse(sinks: decay, sources: @at_points(at => main[at] * reactant[at]), in_gas: 0.0)
    watts = @at_points(at => {
      (heat(reactions.main) * main[at] + heat(reactions.side) * side[at]) * reactant[at]
        + heat(reactions.decay) * decay[at] * product[at]
    })

    next = @conduct(watts, surface_k)
    if @at_points(at => (next[at] - kelvins[at]).abs()).all(change => change < 1e-4) {
      return Solution {
        gas_k: surface_k - watts.sum() / film.heat_transfer_w_per_m2_k,
        peak_k: next.max() else surface_k,
        consumption: @at_points(at => (main[at] + side[at]) * reactant[at]).sum() / volume,
        yield: film.mass_transfer_m_per_s * product[@shells.size] / volume,
      }
    }

    kelvins = next
  }

  panic("the temperatures didn't settle")
}

fn heat(reaction: Reaction?) -> F64 { 1000.0 * (reaction?.heat_kj_per_mol else 0.0) }

fn Reference.at_points(self, value: fn(Int) -> F64) -> List<F64> {
  List.filled_by(@shells.size + 1, value)
}

// Each point's rate constant, times the volume around it.
fn Reference.rate_constants(self, reaction: Reaction?, kelvins: [F64]) -> List<F64> {
  var constants = @at_points(_ => 0.0)
  given = reaction else return constants
  for at, shell in @shells {
    for point in at..=at + 1 {
      warming = 1.0 / @study.reactions.reference_temperature_k - 1.0 / kelvins[point]
      speedup = (1000.0 * given.activation_kj_per_mol / 8.314462618 * warming).exp()
      constants[point] += shell.half_volume * shell.density * given.rate_per_portion_per_s * speedup
    }
  }

  constants
}

// The concentrations, by Thomas's algorithm. The flow inward to a point, and to all inside it, is
// `demand × concentration - supply`.
fn Reference.diffuse(self, sinks: [F64], sources: [F64], in_gas: F64) -> List<F64> {
  film = @study.film else panic("the reference needs a film")
  var links = @shells.map(shell => @study.pellet.diffusivity_m2_per_s * shell.conductance)
  links.push(film.mass_transfer_m_per_s)

  var demand = copy sinks, supply = copy sources
  for at in 0..@shells.size {
    share = links[at] / (links[at] + demand[at])
    demand[at + 1] += share * demand[at]
    supply[at + 1] += share * supply[at]
  }

  var concentrations = @at_points(_ => 0.0), outside = in_gas
  for at, link in reverse links {
    outside = (link * outside + supply[at]) / (link + demand[at])
    concentrations[at] = outside
  }

  concentrations
}

// Each shell conducts all the heat that's released inside it.
fn Reference.conduct(self, watts: [F64], surface_k: F64) -> List<F64> {
  var flows = copy watts
  for at in 1..flows.size { flows[at] += flows[at - 1] }

  var kelvins = @at_points(_ => surface_k)
  for at, shell in reverse @shells {
    drop = flows[at] / (@study.pellet.conductivity_w_per_m_k * shell.conductance)
    kelvins[at] = kelvins[at + 1] + drop
  }

  kelvins
}
