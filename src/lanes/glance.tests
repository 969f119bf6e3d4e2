import random
import /slow/drawn/wild
import /src/bounds { Bounds }
import /src/samples
import /src/slide { Slide }
import /src/vector
import /src/versions

test "a glance's sines and cosines are near the plain version's" (thousandths: i32) {
  degrees = F32(thousandths % 1_440_000) / 1000.0
  (cos, sin) = direction(degrees)
  expect cos.is_near(vector.direction(degrees).x, 3e-7)
  expect sin.is_near(vector.direction(degrees).y, 3e-7)
}

// Returns true if it was sure whether each version's cars collide.
fn expect_near_plain(scene: Scene, seed: u64) -> Bool {
  reaches = [Reach(scene, scene.cars[0], :none_at_all), Reach(scene, scene.cars[1], :none_at_all)]
  (seen, impacts) = (glance(scene, reaches, seed, 5), Impacts(scene, seed, 5))
  for k in 0..block_size {
    version = versions.draw(scene, seed, 5 + k)
    outcome = impact.collide(scene, version)
    wrong = if outcome is none { seen.colliding } else { seen.no_impact }
    expect (wrong >> k) & 1 == 0
    motions = outcome else continue
    for car in 0..2 {
      gyration = scene.cars[car].gyration()
      course = impacts.course(k, car, 1.0 / gyration)
      slide = Slide(scene, version, car, motions[car]).begun()
      velocity = slide.motion.velocity.rotated(slide.facing)
      turning = (slide.motion.spin - course.spin) * gyration.sqrt()
      apart = (velocity.x - course.east).hypot(velocity.y - course.north).hypot(turning)

      // The bound is for the worst case, so a test should stay far inside it.
      expect not apart > course.doubt / 10.0
      slack = 3e-4 + course.doubt * step_seconds
      expect not (slide.pose().x_m - course.x_m).hypot(slide.pose().y_m - course.y_m) > slack
    }
  }

  (seen.colliding | seen.no_impact).count_ones() == block_size
}

test "a glance's impact is within its doubt of the plain version's" (seed: u64, is_extreme: Bool) {
  var scene = samples.any_scene(seed)
  if is_extreme {
    scene.impact.friction = Bounds { low: 0.0, high: 10.0 }
    scene.impact.direction_deg = Bounds { low: -720.0, high: 720.0 }
    scene.cars[0].mass_kg = Bounds { low: 100.0, high: 100_000.0 }
    scene.cars[1].mass_kg = Bounds { low: 100.0, high: 200.0 }
    for edit car in scene.cars { car.speed_kmh = Bounds { low: -500.0, high: 500.0 } }
  }

  _ = expect_near_plain(scene, seed)
}

test "a glance's impact is within its doubt in any scene that a file allows" (seed: u64) {
  var rng = random.new(seed)
  for _ in 0..10 { _ = expect_near_plain(wild.any_start(edit rng), seed) }
}

test "a glance is sure of a real crash, and not of cars that barely close or don't" {
  expect expect_near_plain(samples.crossroads(), 1)
  expect not expect_near_plain(samples.rear_end(parked_kmh: "71.9999 to 72.0001"), 1)
}
