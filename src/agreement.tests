import ./samples { drawn_state }

// A state in gas at 500 K, and then an ignition.
fn igniting(peak_k: F64 = 1000.0, yield: F64 = 1.0, ignition_k: F64 = 600.0) -> List<State> {
  [drawn_state(500.0, peak_k, yield), drawn_state(ignition_k, 1000.0, 1.0, :ignition)]
}

test "two meshes agree to 0.03% in temperature and 0.3% in yield, and on what states there are" {
  agreeing = igniting(peak_k: 1000.29, yield: 1.0029, ignition_k: 600.29)
  expect meshes_agree(igniting(), agreeing, [500.0])

  differing = each(
    igniting(peak_k: 1000.31),
    igniting(yield: 1.0031),
    igniting(ignition_k: 600.31),
    igniting() + igniting()[..1],
    igniting() + igniting()[1..],
  )
  expect not meshes_agree(igniting(), differing, [500.0])
  expect not meshes_agree(differing, igniting(), [500.0])
}

type Level = Int where 0 <= it <= 2

// In hundredths of a percent for a temperature, and in tenths of a percent for a yield.
type MeshError = Int where -2 <= it <= 2

// One state, and how far off a coarser mesh has it. With so few levels, ties are common.
data Sighting {
  gas: Level,
  peak: Level,
  yield: Level,
  peak_error: MeshError,
  yield_error: MeshError,
}

const sighted_gas_k = [400.0, 500.0, 600.0]

fn Sighting.on_fine_mesh(self) -> State {
  peak_k = [700.0, 1200.0, 1200.1][@peak]
  State { ..drawn_state(sighted_gas_k[@gas], peak_k, F64(1 + @yield)), consumption: 10.0 }
}

fn Sighting.on_coarse_mesh(self) -> State {
  var state = @on_fine_mesh()
  state.peak_k *= 1.0 + 1e-4 * F64(@peak_error)
  state.yield *= 1.0 + 1e-3 * F64(@yield_error)
  state
}

test "two meshes agree just when every state is within the margin, however alike the states are" (
  sightings: [Sighting; 5],
) {
  fine = sightings.map(sighting => sighting.on_fine_mesh())
  var coarse = sightings.map(sighting => sighting.on_coarse_mesh())
  expect meshes_agree(fine, coarse, sighted_gas_k)

  edit stray = coarse[each(0..5)]
  if each(true, false) { stray.peak_k *= 1.0006 } else { stray.yield *= 1.006 }
  expect not meshes_agree(fine, coarse, sighted_gas_k)
}

type Doublings = Int where 0 <= it <= 20

test "two meshes agree on a turning point just when it's within the margin, wherever it is" (
  gas: Doublings,
  peak: Doublings,
  error: MeshError,
) {
  (gas_k, peak_k) = (2.0.powi(gas), 2.0.powi(peak))
  fine = turning_at(gas_k, peak_k)
  expect meshes_agree(fine, turning_at(gas_k * (1.0 + 1e-4 * F64(error)), peak_k), [])
  expect not meshes_agree(fine, turning_at(gas_k + 4e-4 * max(gas_k, peak_k), peak_k), [])
}

fn turning_at(gas_k: F64, peak_k: F64) -> List<State> {
  [drawn_state(gas_k, peak_k, 1.0, :ignition)]
}

test "a loop's turning points are compared, just as the curve's are" {
  [here, there] = [600.0, 601.0].map(gas_k => {
    turning_at(gas_k, 1000.0).map(state => State { ..state, loop_number: 0 })
  }) else panic("there are two meshes")

  expect meshes_agree(here, here, []) and not meshes_agree(here, there, [])
}
