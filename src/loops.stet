// Closed loops of steady states, which no slow change of the gas temperature leads to.
import ./balances { Model }
import ./continuation
import ./profiles { Profile }
import ./states { State }

// One loop on one mesh. Its states begin in the hottest gas, so that two meshes' can be paired, and
// `seed` is one place on it.
pub data Lap { model: Model, seed: Profile, states: List<State>, marked: List<Profile> }

// At each `searched` gas temperature, this heats the curve's first state, and goes round any state
// that turns up and isn't on the curve or a known loop. `on_curve` has the curve's states at the
// `marks`, which include those temperatures.
pub fn search(model: Model, on_curve: [Profile], searched: [F64], marks: [F64]) -> List<Lap> {
  var known = copy on_curve, laps = List<Lap>()
  for gas_k in searched {
    first = on_curve.first_where(profile => profile.setting_k == gas_k)
      else panic("the curve passes every mark")
    hottest_k = gas_k + balances.greatest_rise_k(model.study)
    for seed in continuation.heat_from(model, first, hottest_k) {
      is_known = known.any(profile => {
        profile.setting_k == gas_k and continuation.is_same_place(model, seed, profile)
      })

      if is_known { continue }

      lap = Lap(model, seed, marks)
      known.extend(lap.marked)
      laps.push(lap)
    }
  }

  laps
}

fn Lap.new(model: Model, seed: Profile, marks: [F64]) -> Lap {
  trail = continuation.go_round(model, seed, balances.hot_end_k(model.study), marks)
  first = trail.states.find_max_by(state => state.gas_k) else panic("a loop has states")
  Lap { model, seed, states: trail.states[first..] + trail.states[..first], marked: trail.marked }
}

// The same loop, on another mesh.
pub fn Lap.moved_to(self, model: Model, marks: [F64]) -> Lap {
  Lap(model, continuation.settle(model, model.interpolate(@seed, from: @model)), marks)
}
