// The balances of matter and heat in one pellet, for one placement of its metal.
//
// The pellet is a ladder of nodes from its center to its surface. What flows in to a node is what
// it and all the nodes inside it take up, and each flow needs a difference across a resistance.
import ./kinetics { RateLaw, Uptake, product, reactant, temperature }
import ./matrices { Matrix, Vector, add, identity, multiply_each, scale, subtract, zero }
import ./mesh
import ./placements { Placement }
import ./profiles { Profile }
import ./states { Course, State, coldest_turn_k }
import ./studies { Study }

// The resistance reaches to the next node outward. The last node is the surface, and its is the
// film's.
data Node { portions: F64, resistance: Vector, is_innermost: Bool = false }

// The study's numbers are each in range, but combine into one that a float can't hold.
pub data Overflow {}

// It warms the deepest metal, in gas that's held at `gas_k`, and is off when its setting is that
// too. `steps` has how much hotter it makes each node than the next one outward, for each kelvin
// that it's turned up.
data Heater { gas_k: F64, steps: List<F64> }

fn Heater.new(nodes: [Node], gas_k: F64) -> Heater {
  var flow = 0.0, rises = List<F64>()
  for node in nodes {
    if node.is_innermost { flow += node.portions }
    rises.push(flow * node.resistance[temperature])
  }

  // The steps add up to one kelvin, so that the heater alone brings the center to its setting.
  total = rises.sum()
  var steps = rises.map(rise => rise / total)

  // `Profile.outside` puts the gas at the setting, so the last step takes that rise back.
  steps[steps.size - 1] -= 1.0
  Heater { gas_k, steps }
}

pub type Model {
  pub readonly study: Study,
  laws: List<RateLaw>,
  nodes: List<Node>,
  heater: Heater? = none,
}

// A smaller `growth` makes a finer mesh.
pub fn Model.new(study: Study, placement: Placement, growth: F64) -> Model {
  laws = kinetics.rate_laws(study)
  hottest_k = hot_end_k(study) + greatest_rise_k(study)
  densest = F64(study.metal.layer_capacity()) * F64(study.metal.layers)
  penetration_depth = 1.0 / (densest * laws.sum(law => law.rate_constant(hottest_k))).sqrt()
  if not hottest_k.is_finite() or penetration_depth.is_nan() { fail Overflow {} }

  var nodes = mesh.cells(study.pellet.shape, placement, penetration_depth / 4.0, growth)
    .map(cell => Node {
      portions: cell.portions,
      resistance: [cell.resistance; 3],
      is_innermost: cell.is_innermost,
    })

  nodes.push(Node { portions: 0.0, resistance: film_resistance(study) })
  Model { study, laws, nodes }
}

// The same pellet in gas that's held at `gas_k`, with a heater in the inner half of its deepest
// metal, from where it's less likely to light the metal further out first. A profile whose setting
// is `gas_k` has the heater off, and fits both models.
pub fn Model.heated(self, gas_k: F64) -> Model { Model { ..self, heater: Heater(@nodes, gas_k) } }

fn film_resistance(study: Study) -> Vector {
  film = study.film else return zero
  pellet = study.pellet
  length = F64(pellet.shape.dimensions) * pellet.radius_m()
  to_matter = pellet.diffusivity_m2_per_s / (film.mass_transfer_m_per_s * length)
  to_heat = pellet.conductivity_w_per_m_k / (film.heat_transfer_w_per_m2_k * length)
  [to_matter, to_matter, to_heat]
}

// No part of the pellet differs from the gas by more than this, even with all the reactant used.
pub fn greatest_rise_k(study: Study) -> F64 {
  inside = kinetics.rate_laws(study).sum(law => law.uptake[temperature].abs())
  if study.film is none { return inside }
  film = film_resistance(study)
  inside * max(1.0, film[temperature] / film[reactant])
}

fn steepest_activation_k(laws: [RateLaw]) -> F64 {
  laws.map(law => law.activation_k).max() else panic("there's always a main reaction")
}

// In gas this hot, the pellet's own heat can't change a rate by more than a factor of e. That's too
// little for a second state, so the curve doesn't turn back from here.
pub fn hot_end_k(study: Study) -> F64 {
  rise = greatest_rise_k(study)
  activation_k = steepest_activation_k(kinetics.rate_laws(study))
  max(study.gas.high_temperature_k, rise + (activation_k * rise).sqrt())
}

// A gas temperature, no higher than the operating range, at which the reactions are too slow to
// change their own rates by 1%. The curve has no turning point before it gets there. Reactions that
// don't depend on temperature never slow down, so their heat may put this below 0 K.
pub fn Model.cold_end_k(self) -> F64 {
  exposure = F64(@study.metal.portions) * @nodes.sum(node => node.resistance[reactant])
  rise = greatest_rise_k(@study)
  feedback = rise * steepest_activation_k(@laws)
  sensitive = @laws.filter(law => law.depends_on_temperature())

  // The others are all that react at 0 K, and they add as much to the peak in any gas.
  steady_rise = @solve_near(@empty_profile(0.0)).through.peak_k()
  var peak_k = @study.gas.low_temperature_k + steady_rise
  while peak_k > F64.smallest_normal() {
    conversion = exposure * sensitive.sum(law => law.rate_constant(peak_k))
    colder_feedback = exposure * rise * sensitive.sum(law => steepest_slope_below(law, peak_k))
    if conversion * max(1.0, feedback / (peak_k * peak_k)) < 0.01 and colder_feedback < 0.01 {
      break
    }

    peak_k *= 0.95
  }

  min(peak_k - steady_rise, @study.gas.low_temperature_k)
}

// The most that a rate constant grows per kelvin, at this temperature or a colder one. Its slope is
// greatest at half its activation temperature, so a gentle reaction gets steeper as it cools.
fn steepest_slope_below(law: RateLaw, peak_k: F64) -> F64 {
  kelvin = min(peak_k, max(law.activation_k / 2.0, coldest_turn_k))
  law.rate_constant(kelvin) * law.activation_k / (kelvin * kelvin)
}

// The warming that multiplies the most sensitive rate constant by e.
pub fn Model.e_folding_k(self, kelvin: F64) -> F64 {
  kelvin * kelvin / steepest_activation_k(@laws)
}

// A pellet that's all at the setting, with nothing in it yet. Nothing reacts there, so linearizing
// about it gives the balances with every rate constant held at that temperature.
pub fn Model.empty_profile(self, setting_k: F64) -> Profile {
  Profile { setting_k, nodes: List.filled(@nodes.size, [0.0, 0.0, setting_k]) }
}

// A guess on this mesh, from a profile on another mesh of the same pellet.
pub fn Model.interpolate(self, profile: Profile, from: Model) -> Profile {
  known = from.depths()
  nodes = @depths().map(depth => {
    outer = known.partition_point(other => other > depth)
    if outer == 0 { return profile.nodes[0] }
    inward = (depth - known[outer]) / (known[outer - 1] - known[outer])
    add(
      profile.nodes[outer],
      scale(subtract(profile.nodes[outer - 1], profile.nodes[outer]), inward),
    )
  })

  Profile { setting_k: profile.setting_k, nodes }
}

// Each node's resistance to the surface. By that measure, a profile is straight across empty
// layers.
fn Model.depths(self) -> List<F64> {
  var depths = List.filled(@nodes.size, 0.0)
  for at in reverse 0..@nodes.size - 1 {
    depths[at] = depths[at + 1] + @nodes[at].resistance[reactant]
  }

  depths
}

// The solutions of the linearized balances, one for each setting. `through` is the one at the
// guess's setting, and `per_kelvin` is how it changes with that. `orientation` is the sign of their
// determinant, which changes at each turning point.
pub data Line { through: Profile, per_kelvin: Profile, orientation: F64 }

// A node's correction is `gain × (the next node's correction - drop)`. `drop_per_kelvin` is how
// `drop` changes with the setting.
data Link { gain: Matrix, drop: Vector, drop_per_kelvin: Vector }

// Solves the balances, linearized about `guess`, which is one step of Newton's method. Folding the
// ladder up from the center, rather than eliminating in a matrix of conductances, loses no digits
// to cells that are a billionth of the radius wide. Gains are huge near a turning point, so they're
// only applied to corrections, whose rounding errors shrink as the guess improves.
pub fn Model.solve_near(self, guess: Profile) -> Line {
  var inside = Uptake {}, extra_flow = zero, links = List<Link>(), orientation = 1.0
  var flow_per_kelvin = zero
  links.reserve(@nodes.size)
  for at, node in @nodes {
    inside.add_reactions(@laws, node.portions, guess.nodes[at])
    needed = multiply_each(node.resistance, add(inside.rate, extra_flow))
    var drop = subtract(needed, subtract(guess.outside(at), guess.nodes[at]))
    loss = identity.plus(inside.slope.scale_rows(node.resistance))
    gain = loss.inverse()
    orientation *= loss.determinant().sign()
    inside.slope = inside.slope.times(gain)

    // Gas only acts on the last node, but a heater's flow crosses every link outside it. So it adds
    // its step to this link's drop, and the setting reaches the drop in two ways: by that step, and
    // by what the nodes inside take up as they warm. The last line carries that uptake outward, as
    // `extra_flow` does for the drop itself.
    var drop_per_kelvin = zero
    if @heater is some(heater) {
      drop[temperature] -= heater.steps[at] * (guess.setting_k - heater.gas_k)
      drop_per_kelvin = multiply_each(node.resistance, flow_per_kelvin)
      drop_per_kelvin[temperature] -= heater.steps[at]
      flow_per_kelvin = subtract(flow_per_kelvin, inside.slope.apply(drop_per_kelvin))
    }

    extra_flow = subtract(extra_flow, inside.slope.apply(drop))
    links.push(Link { gain, drop, drop_per_kelvin })
  }

  var through = copy guess
  var per_kelvin = Profile { setting_k: 1.0, nodes: List.filled(links.size, zero) }
  var correction = zero, response: Vector = [0.0, 0.0, 1.0]
  for at, link in reverse links {
    correction = link.gain.apply(subtract(correction, link.drop))
    response = link.gain.apply(subtract(response, link.drop_per_kelvin))
    through.nodes[at] = add(guess.nodes[at], correction)
    per_kelvin.nodes[at] = response
  }

  Line { through, per_kelvin, orientation }
}

pub fn Model.summarize(self, profile: Profile, course: Course) -> State {
  var used = 0.0
  for at, conditions in profile.nodes {
    for law in @laws {
      if law.consumes != reactant { continue }
      used += @nodes[at].portions * law.rate_constant(conditions[temperature])
        * conditions[reactant]
    }
  }

  // The product's outflow is exact even where nearly all that's made decays again.
  surface = @nodes.size - 1
  way_out = @nodes[surface - 1].resistance[product] + @nodes[surface].resistance[product]
  leaving = profile.nodes[surface - 1][product] / way_out

  mol_per_m3_s = @study.gas.reactant_mol_per_m3 / kinetics.diffusion_time_s(@study.pellet)
  State {
    course,
    gas_k: @heater?.gas_k else profile.setting_k,
    surface_k: profile.nodes[surface][temperature],
    peak_k: profile.peak_k(),
    coldest_k: profile.coldest_k(),
    consumption: used * mol_per_m3_s,
    yield: leaving * mol_per_m3_s,
  }
}
