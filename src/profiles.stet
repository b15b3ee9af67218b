import ./kinetics { temperature }
import ./matrices { Vector, add, scale }

// The gas temperature, and the conditions at each node from the center to the surface. It also
// serves for a direction in which they all change.
pub data Profile { gas_k: F64, nodes: List<Vector> }

pub fn Profile.moved(self, direction: Profile, distance: F64) -> Profile {
  Profile {
    gas_k: @gas_k + direction.gas_k * distance,
    nodes: List.filled_by(@nodes.size, at => add(@nodes[at], scale(direction.nodes[at], distance))),
  }
}

// Layers without metal release no heat, so they're never hotter than the nodes on both sides.
pub fn Profile.peak_k(self) -> F64 {
  var peak = -F64.infinity()
  for node in @nodes { peak = max(peak, node[temperature]) }
  peak
}
