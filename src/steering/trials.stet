// Simulates the versions that steering chooses, by the plain version, and counts every one.
import /src/bounds { Bounds }
import /src/measurements
import /src/plain { RestBound }
import /src/scene { Scene }
import /src/slide { Pose }
import /src/versions { Values, Version }

// A length in meters for each `RestBound`, times its weight.
pub type Offsets = [F64; 6]

// A heading counts as the arc that the end of a car swings through.
const meters_per_degree = 0.04
const meters_per_turn = 360.0 * meters_per_degree

fn scale_of(bound: RestBound) -> F64 {
  if bound % 3 == 2 { meters_per_degree } else { 1.0 }
}

// The further a car goes, the more a small change moves its rest. Past this distance its place
// counts for less in proportion, or a long roll would drown out the headings and the other car.
const full_weight_m = 5.0

fn weight_of(scene: Scene, bound: RestBound) -> F64 {
  if bound % 3 == 2 { return 1.0 }
  (rest, met) = (scene.cars[bound / 3].rest, scene.impact)
  distance_m = gap(rest.x_m, met.x_m).hypot(gap(rest.y_m, met.y_m))
  full_weight_m / max(distance_m, full_weight_m)
}

fn gap(a: Bounds, b: Bounds) -> F64 { max(F64(max(a.low - b.high, b.low - a.high)), 0.0) }

// Steering aims this far inside each bound, since its steps tend to fall a little short.
const margin_m = 0.002

// For each car, how many whole turns its heading at rest is past the measured one,
// counterclockwise.
pub type Turns = [Int; 2]

// Where steering wants the cars to stop: how far each rest may be from the middle of its bounds.
// With no `turns`, any will do, and the slopes lead to the nearest.
pub data Aim { room: Offsets, turns: Turns? = none }

pub fn Aim.new(scene: Scene) -> Aim {
  var room: Offsets = [0.0; 6]
  for bound in 0..6 {
    half = F64(measurements.of_rest_bound(bound).bounds(scene).width()) / 2.0 * scale_of(bound)
    room[bound] = (half - min(half / 2.0, margin_m)) * weight_of(scene, bound)
  }

  Aim { room }
}

// Returns how far a trial's cars stop from the aim, counting the turns that they're out by.
pub fn Aim.offsets(self, trial: Trial) -> Offsets {
  var offsets = copy trial.offsets
  for car, wanted in @turns else trial.turns {
    offsets[3 * car + 2] += F64(trial.turns[car] - wanted) * meters_per_turn
  }

  offsets
}

pub fn Aim.is_met(self, trial: Trial) -> Bool {
  trial.fits and (@turns is none or @turns == trial.turns)
}

pub fn Aim.excess(self, offsets: Offsets, bound: RestBound) -> F64 {
  offsets[bound] - offsets[bound].clamp(-@room[bound], @room[bound])
}

// Returns the sum of the squares of how far the rests miss.
pub fn Aim.miss(self, trial: Trial) -> F64 {
  offsets = @offsets(trial)
  var sum = 0.0
  for bound in 0..6 { sum += @excess(offsets, bound).powi(2) }
  sum
}

// A version whose cars collide, and how far they stop from the middles of their bounds.
pub data Trial { values: Values, offsets: Offsets, turns: Turns, fits: Bool }

fn offsets_of(scene: Scene, version: Version, rests: [Pose; 2]) -> Offsets {
  var offsets: Offsets = [0.0; 6]
  for bound in 0..6 {
    rest = measurements.of_rest_bound(bound)
    offset = F64(rest.value(scene, version, rests)) - F64(rest.bounds(scene).middle())
    offsets[bound] = offset * scale_of(bound) * weight_of(scene, bound)
  }

  offsets
}

fn turns_of(scene: Scene, rests: [Pose; 2]) -> Turns {
  [first, second] = scene.cars
  [
    plain.extra_turns(rests[0].heading_deg, first.rest.heading_deg),
    plain.extra_turns(rests[1].heading_deg, second.rest.heading_deg),
  ]
}

// Returns how far a rest moved since an earlier trial. A heading goes the short way round.
pub fn Trial.moved_since(self, earlier: Trial, bound: RestBound) -> F64 {
  moved = @offsets[bound] - earlier.offsets[bound]
  if bound % 3 == 2 { moved - meters_per_turn * (moved / meters_per_turn).round() } else { moved }
}

pub type Trials {
  pub readonly tried: Size = 0,
  pub readonly accepted: List<Version> = [],
  pub readonly rejected: Size = 0,
  // The steps of all their slides, which stand in for a clock that's the same on any machine.
  pub readonly steps: Size = 0,
}
  claim @tried == @accepted.size + @rejected

pub fn Trials.new() -> Trials { Trials {} }

// Returns none if the cars don't collide.
pub fn Trials.attempt(edit self, scene: Scene, values: Values) -> Trial? {
  claim @tried == old @tried + 1

  version = Version.of(values)
  @tried += 1
  (rests, steps) = plain.rests_and_steps(scene, version) else {
    @rejected += 1
    return none
  }

  @steps += steps
  fits = plain.accepts(scene, version, rests)
  if fits { @accepted.push(version) } else { @rejected += 1 }
  Trial { values, offsets: offsets_of(scene, version, rests), turns: turns_of(scene, rests), fits }
}

pub fn Trials.append(edit self, later: Trials) {
  claim @tried == old @tried + later.tried

  @tried += later.tried
  @accepted.extend(later.accepted)
  @rejected += later.rejected
  @steps += later.steps
}
