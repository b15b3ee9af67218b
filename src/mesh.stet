// Divides the layers that hold metal into finite volumes. Lengths are in pellet radii.
import ./placements { Placement }
import ./studies { Shape }

// Layers without metal need no cells, since they only add to the resistance of the cell inside
// them.
pub data Cell {
  portions: F64,
  resistance: F64,  // This reaches to the next cell outward, or from the last one to the surface.
  is_innermost: Bool,  // Whether it's in the inner half of the deepest zone.
}

// Neighboring layers that hold equal amounts of metal. `density` is in portions per pellet volume.
data Zone { inner: F64, outer: F64, density: F64 }

// In any real pellet this is less than an atom.
const thinnest_skin = 1e-9

// Returns the cells from the center outward. A fast reaction is confined to a thin skin at an edge
// of the metal, so cells shrink toward each edge until they resolve one that's `skin` thick. Each
// is about `growth` wider than its neighbor, as a fraction.
pub fn cells(shape: Shape, placement: Placement, skin: F64, growth: F64) -> List<Cell> {
  var centers = List<F64>(), portions = List<F64>(), innermost_cells = 0
  for zone in zones(shape, placement) {
    faces = zone.faces(max(skin, thinnest_skin), growth)
    if centers.is_empty() { innermost_cells = (faces.size - 1) / 2 }
    for at in 1..faces.size {
      centers.push((faces[at - 1] + faces[at]) / 2.0)
      portions.push(zone.density * volume_between(shape, faces[at - 1], faces[at]))
    }
  }

  centers.push(1.0)
  List.filled_by(portions.size, at => Cell {
    portions: portions[at],
    resistance: resistance_between(shape, centers[at], centers[at + 1]),
    is_innermost: at < innermost_cells,
  })
}

// How far below the surface the metal begins, and how far below it ends.
pub fn metal_depths(shape: Shape, placement: Placement) -> (F64, F64) {
  loaded = zones(shape, placement)
  (1.0 - loaded[loaded.size - 1].outer, 1.0 - loaded[0].inner)
}

fn zones(shape: Shape, placement: Placement) -> List<Zone> {
  layers = F64(placement.portions.size)
  outward = placement.portions.reversed()
  var found = List<Zone>(), layers_inside = 0
  for run in outward.chunks_by(count => count) {
    inner = radius_enclosing(shape, F64(layers_inside) / layers)
    layers_inside += run.size
    outer = radius_enclosing(shape, F64(layers_inside) / layers)
    if run[0] > 0 {
      found.push(Zone { inner, outer, density: F64(run[0]) * layers })
    }
  }

  found
}

// The faces are evenly spaced along a tanh curve, whose smoothness keeps the error second order.
fn Zone.faces(self, skin: F64, growth: F64) -> List<F64> {
  middle = (@inner + @outer) / 2.0
  half_width = (@outer - @inner) / 2.0
  stretch = (1.0 + max(2.0 * half_width / skin, 10.0)).ln() / 2.0
  count = (4.0 * stretch / growth).ceil().to_int() else panic("skin and growth are above 0")
  List.filled_by(count + 1, at => {
    along = 2.0 * F64(at) / F64(count) - 1.0
    middle + half_width * (stretch * along).tanh() / stretch.tanh()
  })
}

fn radius_enclosing(shape: Shape, volume: F64) -> F64 { volume.pow(1.0 / F64(shape.dimensions)) }

fn volume_between(shape: Shape, inner: F64, outer: F64) -> F64 {
  outer.powi(shape.dimensions) - inner.powi(shape.dimensions)
}

// The difference between two radii that drives one unit of flow per pellet volume.
fn resistance_between(shape: Shape, inner: F64, outer: F64) -> F64 {
  gap = outer - inner
  match shape {
    :slab => gap
    :cylinder => (gap / inner).log1p() / 2.0
    :sphere => gap / (3.0 * inner * outer)
  }
}
