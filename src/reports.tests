// These curves are drawn by hand, so that each printed number can be traced to its source.
import ./samples { drawn_state, oxidation, placement_of }
import ./states { Course }

// Its surface and its consumption are set apart from the rest, so that no two columns are alike.
fn state(course: Course, gas_k: F64, peak_k: F64, yield: F64) -> State {
  State { ..drawn_state(gas_k, peak_k, yield, course), surface_k: peak_k - 1.0, consumption: 10.0 }
}

// At 500 K the curve passes the hottest state second, and two others have the same peak.
fn tangled() -> Curve {
  Curve([
    state(:forward, 500.0, 600.0, 2.0),
    state(:ignition, 530.0, 650.0, 3.0),
    state(:backward, 500.0, 800.0, 4.0),
    state(:extinction, 450.0, 750.0, 5.0),
    state(:forward, 500.0, 600.0, 1.0),
    state(:ignition, 540.0, 590.0, 6.0),
    state(:backward, 500.0, 550.0, 7.0),
    state(:extinction, -20.0, 560.0, 8.0),
    state(:forward, 500.0, 700.0, 9.0),
  ])
}

test "trace shows every turning point, and every state by its peak and not its place on the curve" {
  var study = oxidation()
  study.gas.low_temperature_k = 500.0
  study.gas.high_temperature_k = 500.0
  verdict = verdicts.judge(tangled(), study)
  expect case_report(study, placement_of([6, 6]), tangled(), verdict) == """
    Placement 6,6 is rejected in gas from 500 K to 500 K.
    Hottest state: 800.0 K, in gas at 500.0 K. The limit is 700 K.
    Mean yield: 1.000 in the least productive states, 9.000 in the most.

    Turning points:
    gas K  surface K  peak K  yield  selectivity
    530.0      649.0   650.0  3.000        30.0%  ignition
    450.0      749.0   750.0  5.000        50.0%  extinction, overheats
    540.0      589.0   590.0  6.000        60.0%  ignition
    A hot state survives however cold the gas is, so cooling won't put it out.

    States across the operating range:
    gas K  surface K  peak K  yield  selectivity
    500.0      549.0   550.0  7.000        70.0%  unstable
    500.0      599.0   600.0  2.000        20.0%
    500.0      599.0   600.0  1.000        10.0%
    500.0      699.0   700.0  9.000        90.0%
    500.0      799.0   800.0  4.000        40.0%  unstable, overheats

    Yield is the product that leaves, in mol per m³ of pellet per second.
    """
}

test "the CSV has every state in the curve's order, apart from those in gas below 0 K" {
  expect curve_csv(tangled()) == """
    gas_k,surface_k,peak_k,yield_mol_per_m3_s,consumption_mol_per_m3_s,course
    500,599,600,2,10,forward
    530,649,650,3,10,ignition
    500,799,800,4,10,backward
    450,749,750,5,10,extinction
    500,599,600,1,10,forward
    540,589,590,6,10,ignition
    500,549,550,7,10,backward
    500,699,700,9,10,forward
    """
}

test "a powder's bands have depths that can be told apart" {
  var study = oxidation()
  study.pellet.radius_mm = 0.004
  expect depths(placement_of([6, 6, 0, 0, 0, 0]), study) == "0.000000-0.000506"
  expect depths(placement_of([0, 6, 6, 0, 0, 0]), study) == "0.000236-0.000825"
  expect depths(placement_of([0, 0, 0, 0, 6, 6]), study) == "0.001227-0.004000"
}

// From a radius of a meter down to the smallest floats that have all their digits.
type Decade = Int where -3 <= it <= 307

test "depths have three decimals from a radius of 1 mm, and one more for each tenth of that" (
  decade: Decade,
) {
  digits = each("1", "4", "9.99999999999999")
  var study = oxidation()
  study.pellet.radius_mm = "{digits}e{-decade}".to_float() else panic("it's a number")
  for depth in depths(placement_of([0, 1]), study).split('-') {
    expect depth.cut('.').1?.size == 3 + max(decade, 0)
  }

  // The metal reaches the center, so that depth reads back as the radius.
  bottom = depths(placement_of([0, 1]), study).cut('-').1 else panic("there are two depths")
  expect bottom.to_float() is some(mm) and samples.is_within(mm, study.pellet.radius_mm, 1e-3)
}

// A plain curve, and two loops. The first reaches below 0 K, and turns at exactly 500 K.
fn looped() -> Curve {
  first = [
    state(:ignition, 500.0, 900.0, 5.0),
    state(:backward, 100.0, 850.0, 6.0),
    state(:extinction, -20.0, 800.0, 7.0),
  ]
  second = [
    state(:ignition, 530.04, 720.0, 2.0),
    state(:backward, 500.0, 750.0, 3.0),
    state(:extinction, 450.06, 700.0, 4.0),
    state(:forward, 500.0, 550.0, 8.0),
  ]
  Curve(
    [state(:forward, 500.0, 600.0, 1.0)]
      + first.map(on_loop => State { ..on_loop, loop_number: 0 })
      + second.map(on_loop => State { ..on_loop, loop_number: 1 })
  )
}

test "trace gives each loop a line, and lists its states but not its turning points" {
  var study = oxidation()
  study.gas.low_temperature_k = 500.0
  study.gas.high_temperature_k = 500.0
  verdict = verdicts.judge(looped(), study)
  expect not looped().survives_any_cooling()
  expect case_report(study, placement_of([6, 6]), looped(), verdict) == """
    Placement 6,6 is rejected in gas from 500 K to 500 K.
    Hottest state: 900.0 K, in gas at 500.0 K. The limit is 700 K.
    Mean yield: 1.000 in the least productive states, 8.000 in the most.

    The curve has no ignition or extinction.

    A closed loop of states lies apart from the curve, in gas from 0.0 K to 500.0 K.
    A closed loop of states lies apart from the curve, in gas from 450.1 K to 530.0 K.

    States across the operating range:
    gas K  surface K  peak K  yield  selectivity
    500.0      549.0   550.0  8.000        80.0%  loop
    500.0      599.0   600.0  1.000        10.0%
    500.0      749.0   750.0  3.000        30.0%  unstable, overheats, loop
    500.0      899.0   900.0  5.000        50.0%  overheats, loop

    Yield is the product that leaves, in mol per m³ of pellet per second.
    """
}

test "the CSV has each loop's states after the curve's" {
  expect curve_csv(looped()) == """
    gas_k,surface_k,peak_k,yield_mol_per_m3_s,consumption_mol_per_m3_s,course
    500,599,600,1,10,forward
    500,899,900,5,10,loop
    100,849,850,6,10,loop
    530.04,719,720,2,10,loop
    500,749,750,3,10,loop
    450.06,699,700,4,10,loop
    500,549,550,8,10,loop
    """
}
