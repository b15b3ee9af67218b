// A slow reference for one reaction that releases heat, in a pellet with a film. It follows no
// curve, so a closed loop is nothing special to it. It guesses the flow of reactant through the
// film, integrates inward by Runge-Kutta, and scans for every guess that's just used up at the
// center. Temperatures come from Prater's relation.
import ./studies { Study }

pub data Problem { study: Study, portions: List<Int>, gas_k: F64 }
pub data Solution { peak_k: F64, consumption: F64 }

// The conditions at some radius. `flow` is inward, in mol per second per m² of the pellet's
// surface.
data Probe { radius: F64, reactant: F64, flow: F64 }

// These come from the coolest to the hottest. A guess is the logarithm of the ratio of the reactant
// that's lost across the film to what's left.
pub fn Problem.solutions(self) -> List<Solution> {
  guesses = List.filled_by(600, at => F64(at) / 40.0 - 12.0)
  sides = guesses.map(guess => @shoot(guess).flow > 0.0)
  var found = List<Solution>()
  for at in 1..guesses.size {
    if sides[at] == sides[at - 1] { continue }

    var low = guesses[at - 1], high = guesses[at]
    for _ in 0..45 {
      middle = (low + high) / 2.0
      if (@shoot(middle).flow > 0.0) == sides[at] { high = middle } else { low = middle }
    }

    surface = @surface(low)
    found.push(Solution {
      peak_k: @kelvin(surface, max(@shoot(low).reactant, 0.0)),
      consumption: surface.flow * F64(@study.pellet.shape.dimensions) / surface.radius,
    })
  }

  found.sorted_by(solution => solution.peak_k)
}

fn Problem.surface(self, guess: F64) -> Probe {
  film = @study.film else panic("the reference needs a film")
  reactant = @study.gas.reactant_mol_per_m3 / (1.0 + guess.exp())
  flow = film.mass_transfer_m_per_s * reactant * guess.exp()
  Probe { radius: @study.pellet.radius_mm * 1e-3, reactant, flow }
}

fn Problem.kelvin(self, surface: Probe, reactant: F64) -> F64 {
  film = @study.film else panic("the reference needs a film")
  pellet = @study.pellet
  inside =
    (surface.reactant - reactant) * pellet.diffusivity_m2_per_s / pellet.conductivity_w_per_m_k
  heat = 1000.0 * @study.reactions.main.heat_kj_per_mol
  @gas_k + heat * (surface.flow / film.heat_transfer_w_per_m2_k + inside)
}

// Stops next to the center, or where the reactant or the flow runs out.
fn Problem.shoot(self, guess: F64) -> Probe {
  surface = @surface(guess)
  layers = F64(@portions.size)
  var here = surface
  for layer, count in @portions {
    density = F64(count) * layers
    share = (1.0 - F64(layer + 1) / layers).pow(1.0 / F64(@study.pellet.shape.dimensions))
    inner = surface.radius * max(share, 1e-5)
    while here.radius > inner * (1.0 + 1e-12) {
      if here.reactant < 0.0 or here.flow < 0.0 { return here }

      // The step is short beside the radius, the reaction's skin and any rise in temperature.
      skin = (@study.pellet.diffusivity_m2_per_s / @rate_constant(surface, density, here)).sqrt()
      k1 = @slopes(surface, density, here)
      steep = if count == 0 { F64.infinity() } else { 0.02 * surface.reactant / k1.reactant }
      h = min(min(here.radius - inner, 0.1 * here.radius), min(0.2 * skin, steep))
      k2 = @slopes(surface, density, here.inward(k1, h / 2.0))
      k3 = @slopes(surface, density, here.inward(k2, h / 2.0))
      k4 = @slopes(surface, density, here.inward(k3, h))
      here = here.inward(k1, h / 6.0).inward(k2, h / 3.0).inward(k3, h / 3.0).inward(k4, h / 6.0)
    }
  }

  here
}

fn Problem.rate_constant(self, surface: Probe, density: F64, at: Probe) -> F64 {
  reactions = @study.reactions
  warming = 1.0 / reactions.reference_temperature_k - 1.0 / @kelvin(surface, at.reactant)
  speedup = (1000.0 * reactions.main.activation_kj_per_mol / 8.314462618 * warming).exp()
  density * reactions.main.rate_per_portion_per_s * speedup
}

// How each field grows with the radius.
fn Problem.slopes(self, surface: Probe, density: F64, at: Probe) -> Probe {
  area = (at.radius / surface.radius).powi(@study.pellet.shape.dimensions - 1)
  Probe {
    radius: 1.0,
    reactant: at.flow / (area * @study.pellet.diffusivity_m2_per_s),
    flow: area * @rate_constant(surface, density, at) * at.reactant,
  }
}

fn Probe.inward(self, slopes: Probe, distance: F64) -> Probe {
  Probe {
    radius: @radius - distance * slopes.radius,
    reactant: @reactant - distance * slopes.reactant,
    flow: @flow - distance * slopes.flow,
  }
}
