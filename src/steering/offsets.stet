// How far the cars stop from the middles of their rests' bounds, with places and headings on one
// scale.
import /src/bounds { Bounds }
import /src/measurements
import /src/plain { RestBound, rest_bound_count }
import /src/scene { Scene }
import /src/slide { Pose }
import /src/versions { Version }

// A length in meters for each `RestBound`, times its weight.
pub type Offsets = [F64; rest_bound_count]

pub const no_offsets: Offsets = [0.0; rest_bound_count]

// A heading counts as the arc that the end of a car swings through.
const meters_per_degree = 0.04
pub const meters_per_turn = 360.0 * meters_per_degree

fn is_heading(bound: RestBound) -> Bool {
  measurements.of_rest_bound(bound) is :of_car(_, :rest_heading)
}

pub fn scale_of(bound: RestBound) -> F64 {
  if is_heading(bound) { meters_per_degree } else { 1.0 }
}

// The further a car goes, the more a small change moves its rest. Past this distance its place
// counts for less in proportion, or a long roll would drown out the headings and the other car.
const full_weight_m = 5.0

pub fn weight_of(scene: Scene, bound: RestBound) -> F64 {
  :of_car(car, :rest_x | :rest_y) = measurements.of_rest_bound(bound) else return 1.0
  (rest, met) = (scene.cars[car].rest, scene.impact)
  distance_m = gap(rest.x_m, met.x_m).hypot(gap(rest.y_m, met.y_m))
  full_weight_m / max(distance_m, full_weight_m)
}

fn gap(a: Bounds, b: Bounds) -> F64 { max(F64(max(a.low - b.high, b.low - a.high)), 0.0) }

// Each heading is first brought as near as whole turns can bring it. `turns_of` says how many.
pub fn without_turns(scene: Scene, version: Version, rests: [Pose; 2]) -> Offsets {
  var offsets = no_offsets
  for bound in 0..rest_bound_count {
    rest = measurements.of_rest_bound(bound)
    offset = F64(rest.value(scene, version, rests)) - F64(rest.bounds(scene).middle())
    offsets[bound] = offset * scale_of(bound) * weight_of(scene, bound)
  }

  offsets
}

// For each car, how many whole turns its heading at rest is past the measured one,
// counterclockwise.
pub type Turns = [Int; 2]

pub fn turns_of(scene: Scene, rests: [Pose; 2]) -> Turns {
  [first, second] = scene.cars
  [
    plain.extra_turns(rests[0].heading_deg, first.rest.heading_deg),
    plain.extra_turns(rests[1].heading_deg, second.rest.heading_deg),
  ]
}

// Returns how far a rest moved from one version to another. A heading goes the short way round.
pub fn movement(earlier: Offsets, later: Offsets, bound: RestBound) -> F64 {
  moved = later[bound] - earlier[bound]
  if is_heading(bound) {
    moved - meters_per_turn * (moved / meters_per_turn).round()
  } else {
    moved
  }
}
