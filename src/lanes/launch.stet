// Applies a block of impacts, one in each lane.
//
// This repeats the arithmetic of src/impact.stet and `Slide.new` without branches. It has to keep
// their order of operations, so that each lane rounds exactly as the plain version does.
import cpu/simd512
import /src/impact { kmh_per_mps }
import /src/scene { Car, CarIndex, Scene }
import /src/slide { rolling_slip, step_seconds, stopped_speed, wheel_braking }
import /src/versions { CarWords, car_words }
import ./draws { Row, Slot, Starts, block_size, zeros }

// One of the two cars in each of a block's versions, after the half step that begins its slide.
pub data Launches {
  has_impact: [u32; block_size] = [0; block_size],
  // Where it was at the impact.
  x_m: Row = zeros,
  y_m: Row = zeros,
  heading_deg: Row = zeros,
  // How far it has gone since then, and how it's moving.
  moved_x: Row = zeros,
  moved_y: Row = zeros,
  turned: Row = zeros,
  facing_x: Row = zeros,
  facing_y: Row = zeros,
  forward: Row = zeros,
  left: Row = zeros,
  spin: Row = zeros,
  // A tire's braking with full grip, and a rolling one's lengthwise.
  gripping: Row = zeros,
  rolling: Row = zeros,
}

// What the plain version works out for one of the two cars before its impact, to the last bit, in
// each of a block's versions. `along` is the impact's direction, whose angle from the car's heading
// has this cosine and sine, and `across` is square to it.
type ExactCars {
  heading_deg: Row,
  drag: Row,
  forward_m: Row,
  left_m: Row,
  speed: Row = zeros,
  cos: Row = zeros,
  sin: Row = zeros,
  lever_along: Row = zeros,
  lever_across: Row = zeros,
  per_mass: Row = zeros,
  per_inertia: Row = zeros,
}

inline fn ExactCars.new(
  car: Car,
  direction_deg: Row,
  starts: Starts,
  words: CarWords,
) -> ExactCars {
  (speed_kmh, mass_kg) = draws.rows(starts, words.speed_and_mass, car.speed_kmh, car.mass_kg)
  (heading_deg, drag) =
    draws.rows(starts, words.heading_and_drag, car.heading_deg, car.rolling_drag)
  (forward_m, left_m) = draws.rows(starts, words.contact, car.contact.forward_m, car.contact.left_m)
  var cars = ExactCars { heading_deg, drag, forward_m, left_m }
  gyration = car.gyration()
  for k in 0..block_size {
    angle = (direction_deg[k] - heading_deg[k]).to_radians()
    (cos, sin) = (angle.cos(), angle.sin())
    cars.speed[k] = speed_kmh[k] / kmh_per_mps
    cars.cos[k] = cos
    cars.sin[k] = sin
    cars.lever_along[k] = forward_m[k] * sin - left_m[k] * cos
    cars.lever_across[k] = forward_m[k] * cos + left_m[k] * sin
    cars.per_mass[k] = 1.0 / mass_kg[k]
    cars.per_inertia[k] = cars.per_mass[k] / gyration
  }

  cars
}

// Puts the car on the road, with its contact at the point of impact.
inline fn Launches.place(edit self, car: ExactCars, grip: Row, x_m: Row, y_m: Row) {
  for k in 0..block_size {
    (cos, sin) = (car.heading_deg[k].to_radians().cos(), car.heading_deg[k].to_radians().sin())
    @x_m[k] = x_m[k] - (car.forward_m[k] * cos - car.left_m[k] * sin)
    @y_m[k] = y_m[k] - (car.forward_m[k] * sin + car.left_m[k] * cos)
    @heading_deg[k] = car.heading_deg[k]
    @facing_x[k] = cos
    @facing_y[k] = sin

    drag = if car.drag[k] < grip[k] { car.drag[k] } else { grip[k] }
    @gripping[k] = grip[k] * wheel_braking
    @rolling[k] = drag * wheel_braking * rolling_slip
  }
}

// Returns the xx, xy and yy of the car's mobility.
inline fn ExactCars.mobility(self, k: Slot) -> (F32, F32, F32) {
  (along, across) = (@lever_along[k], @lever_across[k])
  (
    @per_mass[k] + along * along * @per_inertia[k],
    along * across * @per_inertia[k],
    @per_mass[k] + across * across * @per_inertia[k],
  )
}

inline fn closing_speed(a: ExactCars, b: ExactCars, k: Slot) -> F32 {
  a.speed[k] * a.cos[k] - b.speed[k] * b.cos[k]
}

// Returns the impulse on `b`, along and across, by the time that the cars stop closing.
inline fn crushing_impulse(a: ExactCars, b: ExactCars, k: Slot, friction: F32) -> (F32, F32) {
  closing = closing_speed(a, b, k)
  scraping = b.speed[k] * b.sin[k] - a.speed[k] * a.sin[k]
  (a_xx, a_xy, a_yy) = a.mobility(k)
  (b_xx, b_xy, b_yy) = b.mobility(k)
  (xx, xy, yy) = (a_xx + b_xx, a_xy + b_xy, a_yy + b_yy)

  scale = 1.0 / (xx * yy - xy * xy)
  stuck_along = (yy * closing - xy * scraping) * scale
  stuck_across = (xx * scraping - xy * closing) * scale
  sticks = (stuck_across.abs() <= friction * stuck_along) & (stuck_along > 0.0)

  slope = if stuck_across < 0.0 { -friction } else { friction }
  push = closing / (xx + slope * xy)
  (if sticks { stuck_along } else { push }, if sticks { stuck_across } else { slope * push })
}

// `sign` is 1 for the car that gets the impulse, and -1 for the one that gets its opposite.
inline fn Launches.push(edit self, car: ExactCars, sign: F32, alongs: Row, acrosses: Row) {
  for k in 0..block_size {
    (along, across) = (sign * alongs[k], sign * acrosses[k])
    @forward[k] = car.speed[k] + (along * car.cos[k] - across * car.sin[k]) * car.per_mass[k]
    @left[k] = (along * car.sin[k] + across * car.cos[k]) * car.per_mass[k]
    @spin[k] = (along * car.lever_along[k] + across * car.lever_across[k]) * car.per_inertia[k]
  }
}

// These two are the halves of the plain version's `small_turn`.
pub inline fn half_tangent(radians: F32) -> (F32, F32) {
  tangent = radians * (0.5 + radians * radians * (1.0 / 24.0))
  (tangent, 1.0 / (1.0 + tangent * tangent))
}

pub inline fn small_turn(tangent: F32, scale: F32) -> (F32, F32) {
  ((1.0 - tangent * tangent) * scale, (tangent + tangent) * scale)
}

// A car that isn't moving coasts for no time, which changes nothing.
inline fn Launches.coast_half_step(edit self, gyration: F32) {
  for k in 0..block_size {
    (forward, left, spin) = (@forward[k], @left[k], @spin[k])
    (facing_x, facing_y) = (@facing_x[k], @facing_y[k])
    energy = forward * forward + left * left + spin * spin * gyration
    seconds = if energy > stopped_speed * stopped_speed { step_seconds / 2.0 } else { 0.0 }
    @moved_x[k] = forward * seconds * facing_x - left * seconds * facing_y
    @moved_y[k] = forward * seconds * facing_y + left * seconds * facing_x
    @turned[k] = spin * seconds

    (tangent, scale) = half_tangent(spin * seconds)
    (cos, sin) = small_turn(tangent, scale)
    @facing_x[k] = facing_x * cos - facing_y * sin
    @facing_y[k] = facing_x * sin + facing_y * cos
    @forward[k] = cos * forward + sin * left
    @left[k] = cos * left - sin * forward
  }
}

// Fills it with one car of the versions that have these numbers.
pub simd fn Launches.launch(
  edit self,
  scene: Scene,
  car: CarIndex,
  seed: u64,
  numbers: [Size; block_size],
) {
  simd512.enable()

  starts = draws.starts_of(seed, numbers)
  (grip, direction_deg) =
    draws.rows(starts, versions.grip_and_direction_word, scene.grip, scene.impact.direction_deg)
  (x_m, y_m) = draws.rows(starts, versions.x_and_y_word, scene.impact.x_m, scene.impact.y_m)
  (bounce, friction) = draws.rows(
    starts, versions.bounce_and_friction_word, scene.impact.bounce, scene.impact.friction,
  )
  a = ExactCars(scene.cars[0], direction_deg, starts, car_words[0])
  b = ExactCars(scene.cars[1], direction_deg, starts, car_words[1])

  var alongs = zeros, acrosses = zeros
  for k in 0..block_size {
    has_impact = (closing_speed(a, b, k) > 0.0) & (a.lever_across[k] > b.lever_across[k])
    @has_impact[k] = if has_impact { 1 } else { 0 }
    (along, across) = crushing_impulse(a, b, k, friction[k])
    alongs[k] = along * (1.0 + bounce[k])
    acrosses[k] = across * (1.0 + bounce[k])
  }

  body = if car == 0 { a } else { b }
  @place(body, grip, x_m, y_m)
  @push(body, if car == 0 { -1.0 } else { 1.0 }, alongs, acrosses)
  @coast_half_step(scene.cars[car].gyration())
}
