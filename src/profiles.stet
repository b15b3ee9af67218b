import ./kinetics { temperature }
import ./matrices { Vector, add, scale }

// The conditions at each node from the center to the surface, and the setting that they're for. It
// also serves for a direction in which they all change.
//
// The *setting* is the one temperature that's varied from outside, and is what the center's would
// be if nothing reacted. Usually it's the gas's. In a heated model the gas is held still, and it's
// the heater's.
pub data Profile { setting_k: F64, nodes: List<Vector> }

// The conditions at the next node outward, or else in gas at the setting, which holds no product. A
// heater makes up for its own gas being at another temperature.
pub fn Profile.outside(self, node: Int) -> Vector {
  if node + 1 < @nodes.size { @nodes[node + 1] } else { [1.0, 0.0, @setting_k] }
}

pub fn Profile.moved(self, direction: Profile, distance: F64) -> Profile {
  Profile {
    setting_k: @setting_k + direction.setting_k * distance,
    nodes: List.filled_by(@nodes.size, at => add(@nodes[at], scale(direction.nodes[at], distance))),
  }
}

pub fn Profile.minus(self, other: Profile) -> Profile { @moved(other, -1.0) }

pub fn Profile.scaled(self, factor: F64) -> Profile {
  Profile { setting_k: @setting_k * factor, nodes: @nodes.map(node => scale(node, factor)) }
}

// Lengths and angles go by temperatures alone, since those determine the concentrations.
pub fn Profile.dot(self, other: Profile) -> F64 {
  var total = 0.0
  for at, node in @nodes { total += node[temperature] * other.nodes[at][temperature] }
  @setting_k * other.setting_k + total / F64(@nodes.size)
}

pub fn Profile.length(self) -> F64 { @dot(self).sqrt() }

// The greatest magnitude of one of the conditions at any node, or NaN if any is NaN.
pub fn Profile.largest(self, condition: Int) -> F64 {
  var largest = 0.0
  for node in @nodes { largest = max(largest, node[condition].abs()) }
  largest
}

pub fn Profile.hottest_node(self) -> Int {
  @nodes.find_max_by(node => node[temperature]) else panic("there's a node at the surface")
}

// Layers without metal release no heat, so they're never hotter than the nodes on both sides.
pub fn Profile.peak_k(self) -> F64 { @nodes[@hottest_node()][temperature] }

// Nor are they ever colder than both.
pub fn Profile.coldest_k(self) -> F64 {
  coldest = @nodes.min_by(node => node[temperature]) else panic("there's a node at the surface")
  coldest[temperature]
}

test "a broken profile doesn't pass for a small one" {
  nodes: List<Vector> = [[1.0; 3], [F64.nan(); 3], [2.0; 3]]
  expect Profile { setting_k: 0.0, nodes }.largest(temperature).is_nan()
}
