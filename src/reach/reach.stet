// Says which bounds a sliding car is certain to miss, long before it stops.
//
// A `Shape` bounds the distance that's left for an ideal car. The margins here make it a bound for
// the plain simulation, with its steps of 10 ms, its last crawl and its rounding.
import parallel
import /src/bounds { Bounds }
import /src/lanes/group { Chassis }
import /src/scene { Car, Scene }
import /src/slide { rolling_slip, step_seconds, stopped_speed, wheel_braking }
import ./fitting
import ./rolling { Outlook }
import ./shape { Shape }
import ./sliding { Course, Sliding, Target }
import ./sphere
import ./tires { Tires }

// The braking limit weakens a tire whose slip is under `gripping / braking_limit`. A shape covers
// the paces from this many times that, and below that the car is said to crawl.
const crawl: F32 = 5.0

// This is more than one step's rounding can change a car's motion, as a share of its pace.
const step_rounding: F32 = 1e-6

// This is more than rounding can move a place that's within 1,000 m of the origin, in meters.
const place_rounding: F32 = 0.001

// How hard to work for a tight bound. Every effort gives a sound one.
pub table Effort | bands: Size | spins: Size | cuts: Size | depth: Size {
  none_at_all    | 0           | 0           | 0          | 0
  fair           | 4           | 15          | 250        | 4
  full           | 8           | 23          | 280        | 5
}

// The bound for the versions whose rolling wheels' drag is in some narrow range, in proportion to
// their grip.
type Band {
  shape: Shape,
  lag: F32,    // meters to add for each m/s of pace
  tail: F32,   // and for the crawl
  drift: F32,  // meters that rounding can add, in proportion to the distance that's left
  steps: F32,  // a bound on 1 / power for a pace of 1, and so on the steps that are left
}

fn Band.new(chassis: Chassis, shares: Bounds, grip: Bounds, effort: Effort) -> Band {
  tires = Tires(chassis, shares)
  (steps, waste) = extremes(tires, min(effort.depth, 4))
  fitted = fitting.fit(tires, crawl, steps, effort.spins, effort.cuts)

  // The fit allows for its coarse compass, so start from a little below it.
  shape = Shape { ..fitted, energy: fitted.energy - 0.02 * steps }.made_sound(
    tires,
    crawl,
    effort.depth,
    0.003 * steps,
  )

  // A whole step falls short of the gradient by up to half the bend times the force squared, and
  // the fall in the pace pays for that.
  crawl_in_steps = crawl / (4.0 * chassis.braking_limit)
  paid = max(1.0 - waste / (2.0 * crawl_in_steps), 0.5)
  lag = step_seconds * max(shape.upward_bend(), 0.0) / 2.0 * waste / paid

  // The car goes a little farther once it crawls or stops, and the formula may be negative there.
  // Each step takes at least `4 × gripping × power` off pace², and below `fading` the power goes as
  // pace², so the steps of a crawl add up to this.
  fading = grip.high * wheel_braking / chassis.braking_limit
  tail = step_seconds / (4.0 * chassis.braking_limit) * fading
    * (steps * (crawl * crawl + 2.0) + shape.bend() / 2.0 * crawl * crawl)
  stop = step_seconds * stopped_speed
    * (1.0 + shape.bend() / 2.0 * stopped_speed / (4.0 * grip.low * wheel_braking))

  // Rounding nudges the motion, which the formula feels by its bend, and the place and the facing,
  // which matter by the length of the path. These shares come from adding that up over the steps.
  drift = 0.75 * shape.bend() + 0.35 * steps
  Band { shape, lag, tail: tail + stop + place_rounding, drift, steps }
}

// Returns bounds on 1 / power for a pace of 1, and on force² / power until the car crawls.
fn extremes(tires: Tires, depth: Size) -> (F32, F32) {
  steps = sphere.upper_bound(depth, 0.02, patches => {
    var found = tires.forces(patches, 1.0).least_power
    for edit power in found { power = 1.001 / power }
    found
  })

  waste = sphere.upper_bound(depth, 0.1, patches => {
    forces = tires.forces(patches, crawl)
    var found = forces.most
    for k, edit most in found { most *= 1.001 * most / forces.least_power[k] }
    found
  })

  (steps, waste)
}

const max_bands = 8

// A number for each band. Lanes can look one up without leaving their registers.
type Column = [F32; max_bands]

const unknown: Column = [F32.nan(); max_bands]

// A band whose numbers are NaN or infinite rules nothing out.
pub type Reach {
  gyration: F32,
  pub target: Target,
  // These turn `rolling / gripping` into a band's position.
  least_share: F32,
  bands_per_share: F32,
  energy: Column = unknown,
  drive: Column = unknown,
  ahead: Column = unknown,
  spin: Column = unknown,
  twist: Column = unknown,
  lag: Column = unknown,
  tail: Column = unknown,
  drift: Column = unknown,
  steps: Column = unknown,
}

pub fn Reach.new(scene: Scene, car: Car, effort: Effort) -> Reach {
  least_share = min(car.rolling_drag.low / scene.grip.high, 1.0) * rolling_slip * 0.999
  width = min(car.rolling_drag.high / scene.grip.low, 1.0) * rolling_slip * 1.001 - least_share
  var reach = Reach {
    gyration: car.gyration(),
    target: Target(car.rest),
    least_share,
    bands_per_share: F32(max_bands) / width,
  }

  // Bands overlap a little, in case rounding puts a version in the next one.
  count = if car.locked_wheels.size == 4 { min(effort.bands, 1) } else { effort.bands }
  bands = parallel.filled_by(count, at => {
    low = (least_share + width * F32(at) / F32(count)) * 0.9999
    high = (least_share + width * F32(at + 1) / F32(count)) * 1.0001
    Band(Chassis(car), Bounds { low, high }, scene.grip, effort)
  })

  if count == 0 { return reach }
  for at in 0..max_bands {
    Band { shape, lag, tail, drift, steps } = bands[at * count / max_bands]
    (reach.energy[at], reach.drive[at], reach.ahead[at]) = (shape.energy, shape.drive, shape.ahead)
    (reach.spin[at], reach.twist[at]) = (shape.spin, shape.twist)
    (reach.lag[at], reach.tail[at], reach.drift[at], reach.steps[at]) = (lag, tail, drift, steps)
  }

  reach
}

inline fn Reach.band(self, car: Course) -> Int {
  position = (4.0 * (0.25 / car.gripping) * car.rolling - @least_share) * @bands_per_share
  position.to_int_clamped(0, max_bands - 1)
}

inline fn Reach.outlook(self, car: Course) -> Outlook {
  spin = car.spin * car.spin * @gyration
  pace = car.east.mul_add(car.east, car.north.mul_add(car.north, spin)).sqrt()
  steps = @steps[@band(car)]
  rounding = (step_rounding * steps).mul_add(pace.mul_add(0.25 / car.gripping, 10.0), car.stretch)

  // A slide so long that its rounding could matter much has no bound.
  Outlook { pace, steps, rounding: if rounding < 0.05 { rounding } else { F32.nan() } }
}

// Where a car can stop, seen from the middle of its rest's bounds. In a direction d, it's at most
// `d·(x, y) + radius + bulge × (d·(east, north))²`.
type Region { x: F32, y: F32, radius: F32, bulge: F32, east: F32, north: F32 }

inline fn Reach.region(self, car: Course) -> Region {
  band = @band(car)
  Outlook { pace, rounding, .. } = @outlook(car)
  (energy, spin) = (pace * pace, car.spin * car.spin * @gyration)
  meters = step_seconds * (0.25 / car.gripping)
  drift = @drift[band] * meters
  stepping = @lag[band].mul_add(pace, @tail[band])
  per_doubt = (1.5 * drift).mul_add(pace + car.doubt, @lag[band] + 2.0 * step_seconds)
  margin =
    car.doubt.mul_add(per_doubt, rounding.mul_add(drift.mul_add(energy, car.moved), stepping))

  // The shape counts the speed before each step, and the car coasts at the speed after it.
  seconds = meters.mul_add(@drive[band].mul_add(pace, @twist[band] * (spin / pace)), -step_seconds)
  Region {
    x: seconds.mul_add(car.east, car.x_m - @target.x),
    y: seconds.mul_add(car.north, car.y_m - @target.y),
    radius: meters.mul_add(@energy[band].mul_add(energy, @spin[band] * spin), margin),
    bulge: meters * @ahead[band],
    east: car.east,
    north: car.north,
  }
}

// Returns how far beyond the target's middle the car can stop, in the direction of a unit vector.
// The bound is sound because no step makes this grow, which slow/drawn checks.
pub fn Reach.farthest(self, car: Course, x: F32, y: F32) -> F32 {
  region = @region(car)
  along = x * region.east + y * region.north
  x * region.x + y * region.y + region.radius + region.bulge * along * along
}

// Takes the parts of the region's center and of the velocity that are along a direction. Returns
// true if the region ends more than `extent` from the target's middle, that way or the opposite.
inline fn Region.is_beyond(self, center: F32, along: F32, extent: F32) -> Bool {
  center.abs() - extent > (@bulge * along).mul_add(along, @radius)
}

inline fn Region.has_gap(self, target: Target, x: F32, y: F32) -> Bool {
  @is_beyond(x.mul_add(@x, y * @y), x.mul_add(@east, y * @north), target.extent(x, y))
}

// Returns how many of the bounds on x and y the car is certain to miss.
pub inline fn Reach.misses(self, car: Course) -> u32 {
  region = @region(car)
  (cos, sin, diagonal) = (F32(0.9238795), F32(0.38268343), F32(0.70710678))
  sliding.count_misses(
    region.is_beyond(region.x, region.east, @target.half_x),
    region.is_beyond(region.y, region.north, @target.half_y),
    region.has_gap(@target, diagonal, diagonal)
      | region.has_gap(@target, diagonal, -diagonal)
      | region.has_gap(@target, cos, sin)
      | region.has_gap(@target, cos, -sin)
      | region.has_gap(@target, sin, cos)
      | region.has_gap(@target, sin, -cos),
  )
}

// Another count, of all three bounds, for a car that has no locked wheel.
pub inline fn Reach.misses_rolling(self, car: Sliding, chassis: Chassis) -> u32 {
  rolling.misses(car, @outlook(car.course()), chassis, @target)
}
