// Follows the curve of steady states by pseudo-arclength continuation. A profile's setting is one
// more unknown, so the curve can turn back on itself. That setting is the gas temperature, except
// in `heat_from`.
import ./balances { Line, Model }
import ./kinetics { product, reactant, temperature }
import ./profiles { Profile }
import ./states { Course, State }

// The curve couldn't be followed beyond this gas temperature.
pub data Stalled { gas_k: F64 }

// A step aims to change the logarithm of a rate constant by `rate_change`. `least_alignment` is the
// cosine of the sharpest bend that's accepted in one step. A careful pace keeps a straight line
// between two states within about 0.1% of the true yield. A brisk one only has to stay on the
// curve.
table Pace | rate_change: F64 | least_alignment: F64 {
  careful  | 0.08             | 0.995
  brisk    | 0.8              | 0.95
}

// Newton's method converges quadratically, so the error that's left is far below its last change.
const newton_tolerance = 1e-7
const max_newton_iterations = 8

// A search within a step ends once it has narrowed to this fraction of where it began.
const root_tolerance = 1e-6

// These only stop a search that's getting nowhere. A curve usually takes a few hundred steps.
const max_steps = 100_000
const max_heater_steps = 1000
const max_root_iterations = 200

// A steady state, and the curve's direction there, which has a length of 1.
data Point { profile: Profile, tangent: Profile }

// A point within a step. Its distance is measured along the tangent at the step's start.
data Stop { distance: F64, point: Point }

// A steady state in full, and the setting that it's reported at. At a mark that's the mark itself,
// which the profile's own setting only comes very near to.
data Waypoint { profile: Profile, course: Course, setting_k: F64 }

// It has to summarize first. Shifting the profile would work out the rates at temperatures that its
// concentrations don't belong to, and the yield could then be more than the reactant that's used.
fn Waypoint.state(self, model: Model) -> State {
  model.summarize(@profile, @course).shifted_to(@setting_k)
}

// The profile, as a place for a search at exactly that setting to start from.
fn Waypoint.seed(self) -> Profile { Profile { ..@profile, setting_k: @setting_k } }

// The states in the order that they were passed. Those at the marks are also kept in full.
pub data Trail { states: List<State> = [], marked: List<Profile> = [] }

fn Trail.extend(edit self, model: Model, passed: [Waypoint], marks: [F64]) {
  // No state that was passed is dropped.
  claim every waypoint in passed {
    any state in @states {
      identical(state.gas_k, waypoint.setting_k) and state.loop_number is none
    }
  }

  @states.append(passed.map(waypoint => waypoint.state(model)))
  for waypoint in passed {
    if marks.has(waypoint.setting_k) { @marked.push(waypoint.seed()) }
  }
}

// Follows the curve from its cold end until the gas is hotter than `end_k`. Among its states are
// each turning point, each maximum of the peak temperature, and every state whose gas temperature
// is one of the `marks`, which have to differ from each other.
pub fn follow(model: Model, end_k: F64, marks: [F64]) -> Trail {
  // A curve that stalls on the way is never passed off as a whole one.
  claim if succeeds {
    any state in result.states { state.gas_k > end_k and state.loop_number is none }
  }

  var here = Stop { distance: F64.infinity(), point: first_point(model) }, trail = Trail {}
  trail.extend(model, [here.point.waypoint()], marks)
  for _ in 0..max_steps {
    if here.point.profile.setting_k > end_k { return trail }

    next = step_from(model, here, :careful)
    trail.extend(model, waypoints_within(model, here.point, next, marks), marks)
    here = next
  }

  fail Stalled { gas_k: here.point.profile.setting_k }
}

// Follows the closed loop through a steady state once round, and finds the same kinds of state as
// `follow`. It fails if it gets to gas that's hotter than `end_k`, since nothing turns back from
// there.
pub fn go_round(model: Model, seed: Profile, end_k: F64, marks: [F64]) -> Trail {
  // The seed may be at a mark, which a lap that began there could count twice or not at all.
  var here = step_from(model, start_at(model, seed), :careful), trail = Trail {}
  home = copy here.point
  for _ in 0..max_steps {
    if here.point.profile.setting_k > end_k { break }

    next = step_from(model, here, :careful)
    if return_within(model, here.point, next, home) is some(last) {
      trail.extend(model, waypoints_within(model, here.point, last, marks), marks)
      return trail
    }

    trail.extend(model, waypoints_within(model, here.point, next, marks), marks)
    here = next
  }

  fail Stalled { gas_k: here.point.profile.setting_k }
}

// The steady state nearest to a guess, which may be in slightly different gas.
pub fn settle(model: Model, guess: Profile) -> Profile {
  point = advance(model, start_at(model, guess).point, 0.0)
    else fail Stalled { gas_k: guess.setting_k }
  point.profile
}

// The stop within a step at which the curve is back at `home`, if there is one.
fn return_within(model: Model, from: Point, end: Stop, home: Point) -> Stop? {
  to_home = home.profile.minus(from.profile)
  passes_home = home.tangent.dot(to_home) > 0.0
    and home.tangent.dot(end.point.profile.minus(home.profile)) >= 0.0
  if not passes_home { return none }

  // Another part of the loop may pass alongside.
  stop = try stop_at(model, from, from.tangent.dot(to_home))
  if is_same_place(model, stop.point.profile, home.profile) {
    Stop { ..stop, point: home }
  } else {
    none
  }
}

// Two searches find one state to far better than this, which is a small part of a careful step.
pub fn is_same_place(model: Model, a: Profile, b: Profile) -> Bool {
  a.minus(b).largest(temperature) < 0.05 * stride_k(model, a, :careful)
}

// Turns up a heater in a steady state's deepest metal, until its setting is above `end_k`. Where
// that metal ignites, the heater has to be turned back down, so this returns each other steady
// state that it passes with the heater just off. If it can't go on, it returns those found so far.
pub fn heat_from(model: Model, start: Profile, end_k: F64) -> List<Profile> {
  // The gas stays as it is at the start, so the heater is off whenever it's back at that setting.
  off_k = start.setting_k
  heated = model.heated(off_k)
  var here = start_at(heated, start), found = List<Profile>()
  for _ in 0..max_heater_steps {
    if here.point.profile.setting_k > end_k { break }

    next = step_from(heated, here, :brisk) catch _ { break }

    // Most steps are too far from the heater being off to be worth searching.
    if (here.point.profile.setting_k - off_k).abs() < 2.0 * next.distance {
      passed = waypoints_within(heated, here.point, next, [off_k]) catch _ { break }
      when_off = passed.filter(waypoint => waypoint.setting_k == off_k)
      found.append(when_off.map(waypoint => waypoint.seed()))
    }

    here = next
  }

  found
}

fn start_at(model: Model, profile: Profile) -> Stop {
  tangent = tangent_of(model.solve_near(profile))
  Stop { distance: F64.infinity(), point: Point { profile, tangent } }
}

// Tries a longer step than the one that led here, and halves it until the curve is smooth along it.
fn step_from(model: Model, here: Stop, pace: Pace) -> Stop {
  from = here.point
  stride = stride_k(model, from.profile, pace)
  var distance = min(1.5 * here.distance, stride / from.tangent.largest(temperature))
  while distance > 1e-9 * stride {
    if stop_at(model, from, distance) is some(next)
        and is_smooth_step(from, next.point, stride, pace) {
      return next
    }

    distance /= 2.0
  }

  fail Stalled { gas_k: from.profile.setting_k }
}

fn first_point(model: Model) -> Point {
  gas_k = model.cold_end_k()
  profile = model.empty_profile(gas_k)
  gas_alone = Profile { ..profile.scaled(0.0), setting_k: 1.0 }
  advance(model, Point { profile, tangent: gas_alone }, 0.0) else fail Stalled { gas_k }
}

// How far any node's temperature should move in one step. The lower bound is for a reaction so
// steep that it's frozen, and the upper one for a reaction that hardly depends on temperature.
fn stride_k(model: Model, profile: Profile, pace: Pace) -> F64 {
  peak_k = profile.peak_k()

  // In gas far below 0 K, the nodes that move the most are those where nothing reacts.
  frozen_k = max(peak_k, -profile.setting_k) / 100.0
  pace.rate_change * min(max(model.e_folding_k(peak_k), frozen_k), peak_k / 2.0)
}

// Moves along the tangent, and then returns to the curve at right angles to it.
fn advance(model: Model, from: Point, distance: F64) -> Point? {
  var guess = from.profile.moved(from.tangent, distance)
  target = from.tangent.dot(guess)
  for _ in 0..max_newton_iterations {
    line = model.solve_near(guess)
    shift = (target - from.tangent.dot(line.through)) / from.tangent.dot(line.per_kelvin)
    profile = line.through.moved(line.per_kelvin, shift)
    if has_converged(guess, profile) { return Point { profile, tangent: tangent_of(line) } }
    guess = profile
  }

  none
}

fn stop_at(model: Model, from: Point, distance: F64) -> Stop? {
  Stop { distance, point: try advance(model, from, distance) }
}

fn has_converged(before: Profile, after: Profile) -> Bool {
  change = after.minus(before)
  max(change.largest(reactant), change.largest(product)) < newton_tolerance
    and max(change.largest(temperature), change.setting_k.abs()) < newton_tolerance * after.peak_k()
}

// The determinant says which way is onward, so a step that jumps to a neighboring branch shows up
// as a reversal.
fn tangent_of(line: Line) -> Profile {
  line.per_kelvin.scaled(line.orientation / line.per_kelvin.length())
}

fn is_smooth_step(from: Point, to: Point, stride: F64, pace: Pace) -> Bool {
  chord = to.profile.minus(from.profile)
  length = chord.length()
  chord.largest(temperature) <= 1.5 * stride
    and from.tangent.dot(to.tangent) >= pace.least_alignment
    and from.tangent.dot(chord) >= pace.least_alignment * length
    and (length < 1e-3 * stride or not may_hide_turns(from, to, chord.setting_k / length))
}

// An ignition and an extinction that are close together leave both ends of a step heading the same
// way. A cubic through the ends can only turn if a slope there is over three times the mean slope.
fn may_hide_turns(from: Point, to: Point, mean_slope: F64) -> Bool {
  slopes = [from.tangent.setting_k, to.tangent.setting_k]
  from.course() == to.course() and slopes.any(slope => not (0.0 <= slope / mean_slope <= 2.5))
}

// Returns the notable states that a step passes, in order, and then the state at its end.
fn waypoints_within(model: Model, from: Point, end: Stop, marks: [F64]) -> List<Waypoint> {
  claim if succeeds {
    any waypoint in result { identical(waypoint.setting_k, end.point.profile.setting_k) }
  }

  start = Stop { distance: 0.0, point: from }
  var found = List<(F64, Waypoint)>()
  if from.course() == end.point.course() {
    found.append(crossings(model, from, start, end, marks))
  } else {
    turn = locate(model, from, start, end, point => point.tangent.setting_k)
    course: Course = if from.course() == :forward { :ignition } else { :extinction }
    found.append(crossings(model, from, start, turn, marks))
    found.push((turn.distance, Waypoint { ..turn.point.waypoint(), course }))
    found.append(crossings(model, from, turn, end, marks))
  }

  if from.peak_slope() > 0.0 and end.point.peak_slope() < 0.0 {
    summit = locate(model, from, start, end, point => point.peak_slope())
    found.push((summit.distance, summit.point.waypoint()))
  }

  found.push((end.distance, end.point.waypoint()))
  found.sorted_by(((distance, _)) => distance).map(((_, waypoint)) => waypoint)
}

// The states at the marks between two stops that have no turning point between them, each with its
// distance.
fn crossings(
  model: Model,
  from: Point,
  near: Stop,
  far: Stop,
  marks: [F64],
) -> List<(F64, Waypoint)> {
  (near_k, far_k) = (near.point.profile.setting_k, far.point.profile.setting_k)
  marks.filter(mark => min(near_k, far_k) < mark < max(near_k, far_k)).map(mark => {
    stop = locate(model, from, near, far, point => point.profile.setting_k - mark)
    (stop.distance, Waypoint { ..stop.point.waypoint(), setting_k: mark })
  })
}

// Finds where `measure` is 0, between two stops at which its signs differ, by the Illinois method.
fn locate(model: Model, from: Point, near: Stop, far: Stop, measure: fn(Point) -> F64) -> Stop {
  var older = near.distance, older_value = measure(near.point)
  var newer = far.distance, newer_value = measure(far.point)
  width = newer - older
  tolerance = root_tolerance * (newer_value - older_value).abs()
  for _ in 0..max_root_iterations {
    estimate = older + (newer - older) * older_value / (older_value - newer_value)

    // The balances are singular if the estimate is exactly on a turning point, so then bisect.
    stop =
      stop_at(model, from, estimate) else stop_at(model, from, (older + newer) / 2.0) else break
    value = measure(stop.point)
    if value.abs() <= tolerance or (newer - older).abs() <= root_tolerance * width { return stop }

    if (value > 0.0) == (newer_value > 0.0) {
      older_value /= 2.0
    } else {
      older = newer
      older_value = newer_value
    }

    newer = stop.distance
    newer_value = value
  }

  fail Stalled { gas_k: from.profile.setting_k }
}

fn Point.course(self) -> Course {
  if @tangent.setting_k > 0.0 { :forward } else { :backward }
}

fn Point.peak_slope(self) -> F64 { @tangent.nodes[@profile.hottest_node()][temperature] }

fn Point.waypoint(self) -> Waypoint {
  Waypoint { profile: @profile, course: @course(), setting_k: @profile.setting_k }
}
