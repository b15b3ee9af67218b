// A slow reference for one reaction in a pellet with no film, in gas at 500 K. It shares no method
// with the program: it guesses the concentration at the center, integrates outward by Runge-Kutta,
// and scans for every guess that arrives at the gas's concentration. Temperatures come from
// Prater's relation.
import ./studies { Shape }

pub data Problem { shape: Shape, portions: List<Int>, thiele: F64, arrhenius: F64, prater: F64 }
pub data Solution { peak_k: F64, consumption: F64 }

const steps_per_layer = 300

// These come from the coolest to the hottest.
pub fn Problem.solutions(self) -> List<Solution> {
  var found = List<Solution>(), depletion = 1e-4
  while depletion < 300.0 {
    if @overshoots(depletion) != @overshoots(1.2 * depletion) {
      found.push(@bisect(depletion, 1.2 * depletion))
    }

    depletion *= 1.2
  }

  found
}

fn Problem.bisect(self, from: F64, to: F64) -> Solution {
  var low = from, high = to
  overshoots_at_low = @overshoots(low)
  for _ in 0..30 {
    middle = (low + high) / 2.0
    if @overshoots(middle) == overshoots_at_low { low = middle } else { high = middle }
  }

  Solution {
    peak_k: 500.0 * (1.0 + @prater * (1.0 - (-low).exp())),
    consumption: F64(@shape.dimensions) * @shoot(low).1,
  }
}

fn Problem.overshoots(self, depletion: F64) -> Bool { @shoot(depletion).0 > 1.0 }

// Returns the concentration and its slope at the surface, starting from e to the `-depletion`.
fn Problem.shoot(self, depletion: F64) -> (F64, F64) {
  layers = F64(@portions.size)
  var c = (-depletion).exp(), slope = 0.0, r = 1e-12
  for at, count in @portions.reversed() {
    density = F64(count) * layers
    h = ((F64(at + 1) / layers).pow(1.0 / F64(@shape.dimensions)) - r) / F64(steps_per_layer)
    for _ in 0..steps_per_layer {
      k1 = @derivatives(density, r, c, slope)
      k2 = @derivatives(density, r + h / 2.0, c + h / 2.0 * k1.0, slope + h / 2.0 * k1.1)
      k3 = @derivatives(density, r + h / 2.0, c + h / 2.0 * k2.0, slope + h / 2.0 * k2.1)
      k4 = @derivatives(density, r + h, c + h * k3.0, slope + h * k3.1)
      c += h / 6.0 * (k1.0 + 2.0 * k2.0 + 2.0 * k3.0 + k4.0)
      slope += h / 6.0 * (k1.1 + 2.0 * k2.1 + 2.0 * k3.1 + k4.1)
      r += h
    }
  }

  (c, slope)
}

fn Problem.derivatives(self, density: F64, r: F64, c: F64, slope: F64) -> (F64, F64) {
  rise = @prater * max(1.0 - c, 0.0)
  rate = density * @thiele * @thiele * c * (@arrhenius * rise / (1.0 + rise)).exp()
  (slope, rate - F64(@shape.dimensions - 1) * slope / r)
}
