// Judges one placement by the parts of its curve and its loops that are in the operating range.
import ./curves { Curve, Untraceable }
import ./states { State }
import ./studies { Gas, Study }

// The yields of the least and the most productive state.
pub data Yields { lowest: F64, highest: F64 }

pub type Verdict {
  pub readonly is_rejected: Bool,
  pub readonly hottest: State,
  pub readonly margin_k: F64,  // The limit less the hottest peak.
  pub readonly mean_yields: Yields,
}
  claim @mean_yields.lowest.is_finite() and @mean_yields.highest.is_finite()
  claim if @is_rejected { @margin_k < 0.0 } else { @margin_k >= 0.0 }

pub spec fn is_in_range(state: State, study: Study) -> Bool {
  study.gas.low_temperature_k <= state.gas_k <= study.gas.high_temperature_k
}

// Unstable states count too, as the specification asks.
pub fn judge(curve: Curve, study: Study) -> Verdict {
  // A pellet that can't exist gets no verdict, so it's never called safe.
  proved require every state in curve.states {
    if is_in_range(state, study) { state.coldest_k >= 0.0 }
  }

  claim if succeeds {
    result.is_rejected == any state in curve.states {
      is_in_range(state, study) and state.peak_k > study.pellet.max_temperature_k
    }
  }

  // The hottest state is one of those in the range, and none of them is hotter.
  claim if succeeds {
    is_in_range(result.hottest, study)
      and any state in curve.states { identical(state, result.hottest) }
  }

  claim if succeeds {
    every state in curve.states {
      if is_in_range(state, study) { state.peak_k <= result.hottest.peak_k }
    }
  }

  // The peak that's reported never contradicts the verdict beside it.
  claim if succeeds {
    result.is_rejected == (result.hottest.peak_k > study.pellet.max_temperature_k)
  }

  claim if succeeds {
    identical(result.margin_k, study.pellet.max_temperature_k - result.hottest.peak_k)
  }

  mean = mean_yields(curve, study.gas)
  if not (mean.lowest.is_finite() and mean.highest.is_finite()) { fail Untraceable.overflow }

  operating = curve.states.filter(state => study.gas.operates_at(state.gas_k))
  hottest = operating.max_by(state => state.peak_k) else panic("a curve crosses the range")
  Verdict {
    is_rejected: operating.any(state => overheats(state, study)),
    hottest,
    margin_k: study.pellet.max_temperature_k - hottest.peak_k,
    mean_yields: mean,
  }
}

// The position of the worst case, given each case's verdict.
pub fn find_worst(among: [Verdict]) -> Int {
  require not among.is_empty()

  // It has the least margin, and a tie goes to the earlier case.
  claim 0 <= result < among.size
  claim every verdict in among { among[result].margin_k <= verdict.margin_k }
  claim every earlier in 0..result { among[result].margin_k < among[earlier].margin_k }

  // A safe case is never shown as the worst while another overheats.
  claim among[result].is_rejected == any verdict in among { verdict.is_rejected }

  among.find_min_by(verdict => verdict.margin_k) else panic("there's a case")
}

pub fn overheats(state: State, study: Study) -> Bool {
  claim if state.is_finite() { result == (state.peak_k > study.pellet.max_temperature_k) }

  not (state.peak_k <= study.pellet.max_temperature_k)
}

// Averages over the operating range, in slices that each end at a state's gas temperature. No
// branch begins or ends within a slice, so a jump in yield is counted exactly where it happens.
fn mean_yields(curve: Curve, gas: Gas) -> Yields {
  legs = curve.legs()
  width = gas.high_temperature_k - gas.low_temperature_k
  if width == 0.0 { return yields_at(curve, legs, gas.low_temperature_k) }

  edges = curve.states.map(state => state.gas_k).filter(gas_k => gas.operates_at(gas_k)).sorted()
  var mean = Yields { lowest: 0.0, highest: 0.0 }
  for at in 1..edges.size {
    middle = yields_at(curve, legs, (edges[at - 1] + edges[at]) / 2.0)
    share = (edges[at] - edges[at - 1]) / width
    mean.lowest += share * middle.lowest
    mean.highest += share * middle.highest
  }

  mean
}

// Takes each of the curve's legs to be straight.
fn yields_at(curve: Curve, legs: [(State, State)], gas_k: F64) -> Yields {
  var yields = curve.states_at(gas_k).map(state => state.yield)
  for (from, to) in legs {
    if min(from.gas_k, to.gas_k) < gas_k < max(from.gas_k, to.gas_k) {
      along = (gas_k - from.gas_k) / (to.gas_k - from.gas_k)
      yields.push(from.yield + along * (to.yield - from.yield))
    }
  }

  yields.sort()
  Yields { lowest: yields[0], highest: yields[yields.size - 1] }
}
