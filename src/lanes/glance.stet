// A quick first look at a block of impacts, which settles most verdicts.
//
// It draws the plain version's values exactly, but works out the impact in fewer operations, which
// round differently. So it keeps a bound on the difference, and decides only what's certain anyway.
part meeting

import masks
import cpu/simd512
import /src/impact { kmh_per_mps }
import /src/reach/reach { Reach }
import /src/reach/sliding { Course }
import /src/scene { Car, CarIndex, Scene }
import /src/slide { rolling_slip, step_seconds, wheel_braking }
import /src/vector
import /src/versions { CarVersion, CarWords, Version, car_words }
import ./draws { Row, Slot, Starts, block_size, zeros }

// The most that the two can differ in a car's motion, as a share of the sum of the cars' speeds,
// for an impact with no friction. Friction makes the impact more sensitive, which `impulses` adds.
const doubt_in_motion: F32 = 2e-4

// The same for the closing speed, and for a contact's place as a share of the cars' sizes.
const doubt_in_meeting: F32 = 1e-5

// Each mask has a bit for each version. One that's in neither needs a closer look.
pub data Glance { no_impact: u64, colliding: u64, misses: [[u32; block_size]; 2] }

// Returns the cosine and the sine, to within 3e-7.
inline fn direction(degrees: F32) -> (F32, F32) {
  radians = degrees.to_radians()
  half_turns = radians.mul_add(0.31830988, 0.5).floor()
  x = half_turns.mul_add(8.742278e-8, half_turns.mul_add(-3.1415927, radians))
  sign = (half_turns * 0.5).floor().mul_add(4.0, half_turns.mul_add(-2.0, 1.0))
  (square, signed) = (x * x, x * sign)
  cos = square.mul_add(2.3152097e-5, -0.0013853616).mul_add(square, 0.04166357)
  sin = square.mul_add(2.6347327e-6, -0.00019822732).mul_add(square, 0.008333242)
  (
    cos.mul_add(square, -0.49999905).mul_add(square, 0.99999995) * sign,
    (sin.mul_add(square, -0.16666666) * square).mul_add(signed, signed),
  )
}

// Returns true if `direction` is as near as it says to the plain version's, at this angle.
pub inline fn has_near_sines(degrees: F32) -> Bool {
  ((cos, sin), exact) = (direction(degrees), vector.direction(degrees))
  ((F64(cos) - F64(exact.x)).abs() <= 3e-7)
    & ((F64(sin) - F64(exact.y)).abs() <= 3e-7)
    & (exact.x.abs() <= 1.0)
    & (exact.y.abs() <= 1.0)
}

// The prover can't follow a sine, so test/sines.sh tries every one of these angles.
spec fn sines_are_near() -> Bool {
  every degrees: F32 {
    if -1440.0 <= degrees <= 1440.0 { has_near_sines(degrees) }
  }
}

spec fn is_right_about(version: Version, is_apart: Bool, is_colliding: Bool) -> Bool {
  if impact.has_impact(version) { not is_apart } else { not is_colliding }
}

// One of the two cars in each of a block's versions, worked out with the quick sines. Its velocity
// and its levers are `along` the impact's direction and `across` it, so a glance needn't keep its
// heading.
type QuickCars {
  mass_kg: Row,
  drag: Row,
  speed: Row = zeros,  // whichever way it's going
  along: Row = zeros,
  across: Row = zeros,
  lever_along: Row = zeros,
  lever_across: Row = zeros,
}

inline fn QuickCars.new(
  car: Car,
  starts: Starts,
  words: CarWords,
  direction_deg: Row,
) -> QuickCars {
  claim every k in 0..block_size {
    result.has(k, versions.draw_car(car, starts[k], words), direction_deg[k])
  }

  (speed_kmh, mass_kg) = draws.rows(starts, words.speed_and_mass, car.speed_kmh, car.mass_kg)
  (heading_deg, drag) =
    draws.rows(starts, words.heading_and_drag, car.heading_deg, car.rolling_drag)
  (forward_m, left_m) = draws.rows(starts, words.contact, car.contact.forward_m, car.contact.left_m)
  var cars = QuickCars { mass_kg, drag }
  for k in 0..block_size {
    (cos, sin) = direction(direction_deg[k] - heading_deg[k])
    speed = speed_kmh[k] * (1.0 / kmh_per_mps)
    cars.speed[k] = speed.abs()
    cars.along[k] = speed * cos
    cars.across[k] = -speed * sin
    cars.lever_along[k] = forward_m[k].mul_add(sin, -left_m[k] * cos)
    cars.lever_across[k] = forward_m[k].mul_add(cos, left_m[k] * sin)
  }

  cars
}

// The impulse on the second car, over the product of the masses. So a car's change of velocity is
// this times the other's mass. `doubt` is in m/s.
type Impulses { along: Row = zeros, across: Row = zeros, doubt: Row = zeros }

inline fn impulses(
  scene: Scene,
  a: QuickCars,
  b: QuickCars,
  bounce: Row,
  friction: Row,
) -> Impulses {
  (per_a, per_b) = (1.0 / scene.cars[0].gyration(), 1.0 / scene.cars[1].gyration())
  var xxs = zeros, xys = zeros, yys = zeros, found = Impulses {}
  for k in 0..block_size {
    (turn_a, turn_b, mass) =
      (b.mass_kg[k] * per_a, a.mass_kg[k] * per_b, a.mass_kg[k] + b.mass_kg[k])
    (a_x, a_y, b_x, b_y) =
      (a.lever_along[k], a.lever_across[k], b.lever_along[k], b.lever_across[k])
    xxs[k] = (turn_a * a_x).mul_add(a_x, (turn_b * b_x).mul_add(b_x, mass))
    xys[k] = (turn_a * a_x).mul_add(a_y, turn_b * b_x * b_y)
    yys[k] = (turn_a * a_y).mul_add(a_y, (turn_b * b_y).mul_add(b_y, mass))
  }

  for k in 0..block_size {
    (xx, xy, yy) = (xxs[k], xys[k], yys[k])
    (closing, scraping) = (a.along[k] - b.along[k], a.across[k] - b.across[k])
    stuck_along = yy.mul_add(closing, -xy * scraping)
    stuck_across = xx.mul_add(scraping, -xy * closing)
    sticks = (stuck_across.abs() <= friction[k] * stuck_along) & (stuck_along > 0.0)
    slope = if stuck_across < 0.0 { -friction[k] } else { friction[k] }
    scale = (1.0 + bounce[k])
      / if sticks { xx.mul_add(yy, -xy * xy) } else { slope.mul_add(xy, xx) }
    found.along[k] = scale * if sticks { stuck_along } else { closing }
    found.across[k] = scale * if sticks { stuck_across } else { slope * closing }

    // Sticking and scraping agree where they meet, so it's no matter which one rounding picks. But
    // scraping divides by something that friction can bring near zero.
    least = (-friction[k]).mul_add(xy.abs(), xx)
    doubt = friction[k].mul_add(doubt_in_motion, doubt_in_motion) * (a.speed[k] + b.speed[k]) * xx
    found.doubt[k] = if least > 0.01 * xx { doubt / least } else { F32.nan() }
  }

  found
}

type Impacts {
  grip: Row,
  x_m: Row,
  y_m: Row,
  // The impact's direction.
  cos: Row,
  sin: Row,
  cars: [QuickCars; 2],
  pushes: Impulses,
}

inline fn Impacts.new(scene: Scene, seed: u64, first: Size) -> Impacts {
  claim every k in 0..block_size { result.has(k, versions.draw(scene, seed, first + k)) }

  starts = draws.starts_from(seed, first)
  (grip, direction_deg) =
    draws.rows(starts, versions.grip_and_direction_word, scene.grip, scene.impact.direction_deg)
  (x_m, y_m) = draws.rows(starts, versions.x_and_y_word, scene.impact.x_m, scene.impact.y_m)
  (bounce, friction) = draws.rows(
    starts, versions.bounce_and_friction_word, scene.impact.bounce, scene.impact.friction,
  )
  var cos = zeros, sin = zeros
  for k in 0..block_size { (cos[k], sin[k]) = direction(direction_deg[k]) }

  a = QuickCars(scene.cars[0], starts, car_words[0], direction_deg)
  b = QuickCars(scene.cars[1], starts, car_words[1], direction_deg)
  Impacts {
    grip,
    x_m,
    y_m,
    cos,
    sin,
    pushes: impulses(scene, a, b, bounce, friction),
    cars: [a, b],
  }
}

// Returns a car's course after the half step that begins its slide.
inline fn Impacts.course(self, k: Slot, car: CarIndex, per_gyration: F32) -> Course {
  (cos, sin, grip, drag) = (@cos[k], @sin[k], @grip[k], @cars[car].drag[k])
  (lever_along, lever_across) = (@cars[car].lever_along[k], @cars[car].lever_across[k])
  share = if car == 0 { -@cars[1].mass_kg[k] } else { @cars[0].mass_kg[k] }
  along = @pushes.along[k].mul_add(share, @cars[car].along[k])
  across = @pushes.across[k].mul_add(share, @cars[car].across[k])
  torque = @pushes.along[k].mul_add(lever_along, @pushes.across[k] * lever_across)
  ahead = along.mul_add(step_seconds / 2.0, -lever_across)
  aside = across.mul_add(step_seconds / 2.0, lever_along)
  Course {
    x_m: ahead.mul_add(cos, (-aside).mul_add(sin, @x_m[k])),
    y_m: ahead.mul_add(sin, aside.mul_add(cos, @y_m[k])),
    east: along.mul_add(cos, -across * sin),
    north: along.mul_add(sin, across * cos),
    spin: torque * share * per_gyration,
    gripping: grip * wheel_braking,
    rolling: (if drag < grip { drag } else { grip }) * wheel_braking * rolling_slip,
    moved: 4.0,  // No half step goes farther.
    stretch: 0.0,
    doubt: @pushes.doubt[k],
  }
}

// The cars collide if two numbers are positive: how fast they close, and how far the second's
// center is ahead of the first's. Returns each of those, followed by its doubt.
inline fn Impacts.meeting(self, scene: Scene, k: Slot) -> (F32, F32, F32, F32) {
  (closing, facing) =
    (@cars[0].along[k] - @cars[1].along[k], @cars[0].lever_across[k] - @cars[1].lever_across[k])
  slow = (@cars[0].speed[k] + @cars[1].speed[k]).mul_add(doubt_in_meeting, 1e-9)
  sizes = (scene.cars[0].length_m + scene.cars[0].width_m)
    + (scene.cars[1].length_m + scene.cars[1].width_m)
  (closing, slow, facing, doubt_in_meeting * sizes)
}

inline fn Impacts.is_apart(self, scene: Scene, k: Slot) -> Bool {
  (closing, slow, facing, near) = @meeting(scene, k)
  (closing < -slow) | (facing < -near)
}

inline fn Impacts.is_colliding(self, scene: Scene, k: Slot) -> Bool {
  (closing, slow, facing, near) = @meeting(scene, k)
  (closing > slow) & (facing > near)
}

inline fn Impacts.meetings(self, scene: Scene) -> (u64, u64) {
  claim every k in 0..block_size {
    has_bit(result.0, k) == @is_apart(scene, k) and has_bit(result.1, k) == @is_colliding(scene, k)
  }

  (masks.bitmask_x32(k => @is_apart(scene, k)), masks.bitmask_x32(k => @is_colliding(scene, k)))
}

// Looks at the versions numbered from `first`.
pub simd fn glance(scene: Scene, reaches: [Reach; 2], seed: u64, first: Size) -> Glance {
  // Whenever it's sure whether a version's cars collide, the plain version agrees.
  claim if sines_are_near() {
    every k in 0..block_size {
      is_right_about(
        versions.draw(scene, seed, first + k),
        has_bit(result.no_impact, k),
        has_bit(result.colliding, k),
      )
    }
  }

  simd512.enable()

  impacts = Impacts(scene, seed, first)
  var misses = [[u32(0); block_size]; 2]
  (per_a, per_b) = (1.0 / scene.cars[0].gyration(), 1.0 / scene.cars[1].gyration())
  for k in 0..block_size {
    misses[0][k] = reaches[0].misses(impacts.course(k, 0, per_a))
  }

  for k in 0..block_size {
    misses[1][k] = reaches[1].misses(impacts.course(k, 1, per_b))
  }

  (no_impact, colliding) = impacts.meetings(scene)
  prove every k in 0..block_size {
    version = versions.draw(scene, seed, first + k)
    not sines_are_near() or is_right_about(version, has_bit(no_impact, k), has_bit(colliding, k))
  } by {
    if sines_are_near() {
      meeting_is_right(scene, versions.draw(scene, seed, first + k), impacts, k)
    }
  }

  Glance { no_impact, colliding, misses }
}
