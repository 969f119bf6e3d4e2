import random
import /src/impact { Motion }
import /src/samples
import /src/scene { Wheel }
import /src/slide { Slide }
import /src/vector { Vector }
import /src/versions { Version }

fn sliding(slide: Slide, version: Version) -> Sliding {
  velocity = slide.motion.velocity.rotated(slide.facing)
  Sliding {
    x_m: slide.pose().x_m,
    y_m: slide.pose().y_m,
    moved: slide.moved.x.abs() + slide.moved.y.abs(),
    east: velocity.x,
    north: velocity.y,
    spin: slide.motion.spin,
    stretch: (slide.facing.dot(slide.facing) - 1.0).abs(),
    gripping: version.grip * wheel_braking,
    rolling: min(version.cars[0].rolling_drag, version.grip) * wheel_braking * rolling_slip,
  }
}

// Shrinks the bounds to the very point where each slide ends, and asks at every step.
fn expect_rests_within_reach(scene: Scene, seed: u64, effort: Effort, count: Size) {
  var reach = Reach { ..Reach(scene, scene.cars[0], effort), half_width: 0.0, half_height: 0.0 }
  for number in 0..count {
    version = versions.draw(scene, seed, number)
    motions = impact.collide(scene, version) else continue
    start = Slide(scene, version, 0, motions[0])
    rest = start.rest()
    (reach.middle_x, reach.middle_y) = (rest.x_m, rest.y_m)
    var slide = start.begun()
    while slide.is_moving() {
      expect reach.misses(sliding(slide, version)) == 0
      slide.step()
    }
  }
}

test "the place where a car does stop is never ruled out" (seed: u64, is_extreme: Bool) {
  scene = if is_extreme { samples.any_extreme_scene(seed) } else { samples.any_scene(seed) }
  expect_rests_within_reach(scene, seed, :fair, 10)
}

test "nor by the tightest bounds, with any number of wheels locked" {
  set_time_limit(120s)
  var scene = samples.crossroads()
  scene.cars[0].locked_wheels = copy Wheel.all[..each(0..=4)]
  expect_rests_within_reach(scene, 1, :full, 100)
}

// A real slide seldom meets the worst headings, so this tries single steps from any motion.
test "no step makes the region grow in any direction" (seed: u64) {
  scene = samples.any_extreme_scene(seed)
  reach = Reach(scene, scene.cars[0], :fair)
  var rng = random.new(seed)
  for number in 0..300 {
    version = versions.draw(scene, seed, number)
    fading = version.grip * wheel_braking / slide.braking_limit(scene.cars[0])
    pace = crawl * fading * F32(200.0.pow(rng.float()))
    [forward, left, spin] = samples.any_direction(edit rng)
    velocity = Vector { x: forward * pace, y: left * pace }
    motion = Motion { velocity, spin: spin * pace / reach.gyration.sqrt() }
    var moving = Slide(scene, version, 0, motion)
    before = reach.region(sliding(moving, version))
    moving.step()
    after = reach.region(sliding(moving, version))
    for degrees in 0..360 by 30 {
      direction = vector.direction(F32(degrees))
      expect not after.extent(direction) > before.extent(direction) + 1e-5 * (before.radius + 10.0)
    }
  }
}

fn Region.extent(self, direction: Vector) -> F32 {
  along = direction.dot(Vector { x: @east, y: @north })
  direction.dot(Vector { x: @x, y: @y }) + @radius + @bulge * along * along
}

test "a skid is ruled out from its start, if it's much too long or short or off to the side" {
  (x, y, expected) = each((F32(8), F32(0), u32(0)), (5.0, 0.0, 1), (11.0, 0.0, 1), (3.0, 4.0, 2))
  scene = samples.rear_end()
  version = versions.draw(scene, 1, 0)
  motion = Motion { velocity: Vector { x: 10.0, y: 0.0 }, spin: 0.0 }
  car = sliding(Slide(scene, version, 0, motion).begun(), version)
  expect Reach { ..Reach(scene, scene.cars[0], :fair), middle_x: x, middle_y: y }.misses(car)
    == expected
  expect Reach { ..Reach(scene, scene.cars[0], :none_at_all), middle_x: x }.misses(car) == 0
}
