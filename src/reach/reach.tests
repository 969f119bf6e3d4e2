import random
import /src/impact { Motion }
import /src/plain
import /src/samples
import /src/scene { Wheel }
import /src/slide { Slide }
import /src/vector { Vector }
import /src/versions { Version }

fn state_of(slide: Slide, version: Version) -> Sliding { Sliding.of(slide, version, 0) }

fn Reach.aimed_at(self, x: F32, y: F32, heading: F32 = 0.0) -> Reach {
  Reach { ..self, target: Target { x, y, heading, half_x: 0.0, half_y: 0.0, half_heading: 0.0 } }
}

// Shrinks the bounds to the very pose in which a slide ends, and asks at every step.
fn expect_rest_within_reach(reach: Reach, car: Car, version: Version, start: Slide) {
  rest = start.rest()
  heading = plain.nearest_heading(rest.heading_deg, car.rest.heading_deg)
  aimed = reach.aimed_at(rest.x_m, rest.y_m, heading)
  chassis = Chassis(car)
  var slide = start.begun()
  while slide.is_moving() {
    expect aimed.misses(state_of(slide, version).course()) == 0
    if car.locked_wheels.is_empty() {
      expect aimed.misses_rolling(state_of(slide, version), chassis) == 0
    }

    slide.step()
  }
}

fn expect_rests_within_reach(scene: Scene, seed: u64, effort: Effort, count: Size) {
  reach = Reach(scene, scene.cars[0], effort)
  for number in 0..count {
    version = versions.draw(scene, seed, number)
    motions = impact.collide(scene, version) else continue
    expect_rest_within_reach(reach, scene.cars[0], version, Slide(scene, version, 0, motions[0]))
  }
}

test "the place where a car does stop is never ruled out" (seed: u64, is_extreme: Bool) {
  scene = if is_extreme { samples.any_extreme_scene(seed) } else { samples.any_scene(seed) }
  expect_rests_within_reach(scene, seed, :fair, 10)
}

test "the tightest bounds never rule out a car's rest, with any number of wheels locked" {
  set_time_limit(120s)
  var scene = samples.crossroads()
  scene.cars[0].locked_wheels = copy Wheel.all[..each(0..=4)]
  expect_rests_within_reach(scene, 1, :full, 100)
}

// A real slide seldom meets the worst headings, so this tries single steps from any motion.
test "no step makes the region grow in any direction" (seed: u64) {
  scene = samples.any_extreme_scene(seed)
  reach = Reach(scene, scene.cars[0], :fair)
  var rng = random.new(seed)
  for number in 0..300 {
    version = versions.draw(scene, seed, number)
    fading = version.grip * wheel_braking / slide.braking_limit(scene.cars[0])
    pace = crawl * fading * F32(200.0.pow(rng.float()))
    [forward, left, spin] = samples.any_direction(edit rng)
    velocity = Vector { x: forward * pace, y: left * pace }
    motion = Motion { velocity, spin: spin * pace / reach.gyration.sqrt() }
    var moving = Slide(scene, version, 0, motion)
    before = reach.region(state_of(moving, version).course())
    moving.step()
    after = reach.region(state_of(moving, version).course())
    for degrees in 0..360 by 30 {
      direction = vector.direction(F32(degrees))
      expect not after.extent(direction) > before.extent(direction) + 1e-5 * (before.radius + 10.0)
    }
  }
}

fn Region.extent(self, direction: Vector) -> F32 {
  along = direction.dot(Vector { x: @east, y: @north })
  direction.dot(Vector { x: @x, y: @y }) + @radius + @bulge * along * along
}

test "a skid is ruled out from its start, if it's much too long or short or off to the side" {
  (x, y, expected) = each((F32(8), F32(0), u32(0)), (5.0, 0.0, 1), (11.0, 0.0, 1), (3.0, 4.0, 2))
  scene = samples.rear_end()
  version = versions.draw(scene, 1, 0)
  motion = Motion { velocity: Vector { x: 10.0, y: 0.0 }, spin: 0.0 }
  car = state_of(Slide(scene, version, 0, motion).begun(), version)
  expect Reach(scene, scene.cars[0], :fair).aimed_at(x, y).misses(car.course()) == expected
  expect Reach(scene, scene.cars[0], :none_at_all).aimed_at(x, y).misses(car.course()) == 0
}

test "a rolling car's rest is never ruled out, even from the very edge of having settled" (
  seed: u64,
) {
  var scene = samples.any_extreme_scene(seed), rng = random.new(seed)
  scene.cars[0].locked_wheels = []
  car = scene.cars[0]
  reach = Reach(scene, car, :fair)
  for number in 0..20 {
    version = versions.draw(scene, seed, number)
    speed = car.speed_kmh.high / 3.6 * F32(0.01.pow(rng.float()))
    most_spin = min(
      0.05 * speed / max(car.wheelbase(), car.track()),
      0.7 * version.grip * wheel_braking / (speed * step_seconds),
    )
    shares = [F32(-0.999), 0.999, F32(rng.float() - 0.5)]
    velocity = Vector { x: speed * shares[rng.below(2)], y: 0.0699 * speed * shares[rng.below(3)] }
    motion = Motion { velocity, spin: 0.998 * most_spin * shares[rng.below(3)] }
    expect_rest_within_reach(reach, car, version, Slide(scene, version, 0, motion))
  }
}

test "a car that's rolling straight misses what's off its line, or faces another way" {
  (x, y, heading, expected) = each(
    (F32(50), F32(0), F32(720), u32(0)),
    (50.0, 0.0, 30.0, 1),
    (50.0, 5.0, 0.0, 1),
    (30.0, 5.0, 0.0, 2),
    (90.0, -5.0, -30.0, 3),
  )
  scene = samples.parsed(
    samples.edited(
      samples.rear_end_file(),
      `["front_left", "front_right", "rear_left", "rear_right"]`,
      `[], "rolling_drag": 0.1`,
    )
  )
  version = versions.draw(scene, 1, 0)
  motion = Motion { velocity: Vector { x: 10.0, y: 0.2 }, spin: 0.02 }
  car = state_of(Slide(scene, version, 0, motion), version)
  reach = Reach(scene, scene.cars[0], :fair).aimed_at(x, y, heading)
  expect reach.misses_rolling(car, Chassis(scene.cars[0])) == expected
}
