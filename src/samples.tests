// Studies, states and other inputs that the tests of several modules share.
import ./curves { Curve }
import ./placements { Placement }
import ./states { Course, State }
import ./studies { Gas, Metal, Pellet, Reaction, Reactions, Shape, Study, Upset }

pub const oxidation_json: Str = embed "../examples/oxidation.json"
const upsets_json: Str = embed "../examples/upsets.json"
const closed_loop_json: Str = embed "../examples/closed_loop.json"
const loop_at_cold_end_json: Str = embed "../test/studies/loop_at_cold_end.json"
const loop_at_hot_end_json: Str = embed "../test/studies/loop_at_hot_end.json"
const loop_beside_ignition_json: Str = embed "../test/studies/loop_beside_ignition.json"

fn study_in(source: Str) -> Study {
  studies.parse(source) catch _ { panic("the sample is valid") }
}

pub fn oxidation(upsets: [Upset] = []) -> Study { Study { ..study_in(oxidation_json), upsets } }

// The same pellet, with the three upsets of examples/upsets.json.
pub fn upsets_example() -> Study { study_in(upsets_json) }

// Each of these has a closed loop of states, when a little metal lies deep below a heavy shell.
pub fn closed_loop() -> Study { study_in(closed_loop_json) }
pub fn loop_at_cold_end() -> Study { study_in(loop_at_cold_end_json) }
pub fn loop_at_hot_end() -> Study { study_in(loop_at_hot_end_json) }
pub fn loop_beside_ignition() -> Study { study_in(loop_beside_ignition_json) }

pub const rich_feed = Upset { name: "rich-feed", reactant_mol_per_m3: 11.0 }

pub const low_flow = Upset {
  name: "low-flow",
  mass_transfer_m_per_s: 0.035,
  heat_transfer_w_per_m2_k: 60.0,
}

// No placement can be traced in this one.
pub const typo = Upset { name: "typo", reactant_mol_per_m3: 1e308 }

pub fn budget_of(portions: [Int]) -> Metal {
  Metal { portions: portions.sum(), layers: portions.size }
}

pub fn placement_of(portions: [Int]) -> Placement {
  placements.of(portions, budget_of(portions)) catch _ { panic("it fits its own budget") }
}

// A reaction by the textbooks' dimensionless numbers at 500 K, for `textbook`'s pellet: its Thiele
// modulus with one portion of metal, its Arrhenius number E/RT, and its Prater number, which is the
// greatest rise in temperature as a fraction of 500 K.
pub fn reaction(thiele: F64, arrhenius: F64 = 20.0, prater: F64 = 0.0) -> Reaction {
  Reaction {
    rate_per_portion_per_s: thiele * thiele,
    activation_kj_per_mol: arrhenius * 0.5 * 8.314462618,
    heat_kj_per_mol: prater * 500.0,
  }
}

// A pellet with one portion of metal and no film, in gas at 500 K. Its diffusion time is 1 s and
// the gas has 1 mol/m³, so its consumption is the effectiveness factor times Thiele's modulus
// squared.
pub fn textbook(shape: Shape, main: Reaction, layers: Int = 1) -> Study {
  Study {
    pellet: Pellet {
      shape,
      radius_mm: 1.0,
      diffusivity_m2_per_s: 1e-6,
      conductivity_w_per_m_k: 1e-3,
      max_temperature_k: 1000.0,
    },
    gas: Gas { reactant_mol_per_m3: 1.0, low_temperature_k: 500.0, high_temperature_k: 500.0 },
    reactions: Reactions { reference_temperature_k: 500.0, main },
    metal: Metal { portions: 1, layers },
  }
}

pub fn is_within(actual: F64, expected: F64, fraction: F64) -> Bool {
  actual.is_near(expected, fraction * expected.abs())
}

// A state drawn by hand. Its surface is at the gas's temperature, and all that reacts is yielded.
pub fn drawn_state(gas_k: F64, peak_k: F64, yield: F64, course: Course = :forward) -> State {
  State { course, gas_k, surface_k: gas_k, peak_k, coldest_k: gas_k, consumption: yield, yield }
}

// A curve drawn by hand, from each state's gas temperature, peak temperature and yield.
pub fn sketch(points: [(F64, F64, F64)]) -> Curve {
  Curve(points.map(((gas_k, peak_k, yield)) => drawn_state(gas_k, peak_k, yield)))
}

// A generated test turns each of its dials to one of eleven settings.
pub type Dial = Int where 0 <= it <= 10
