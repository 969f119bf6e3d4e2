// Tries a car's bounds on made-up motions, since a real slide seldom meets the worst ones.
import random
import /src/impact { Motion }
import /src/lanes/audit
import /src/reach/reach { Reach }
import /src/reach/sliding { Sliding }
import /src/scene { Car, CarIndex, Scene }
import /src/slide { Pose, Slide, step_seconds, wheel_braking }
import /src/vector { Vector }
import /src/versions { Version }

// Returns a number from -1 to 1, which is often at an end or near zero.
fn any_part(edit rng: random.Rng) -> F32 {
  part = F32(rng.float() * 2.4 - 1.2).clamp(-1.0, 1.0)
  part * [F32(1), 1.0, 0.1, 0.01][rng.below(4)]
}

fn any_motion(edit rng: random.Rng, car: Car, pace: F32) -> Motion {
  var (forward, left, spin) = (any_part(edit rng), any_part(edit rng), any_part(edit rng))
  radius = car.gyration().sqrt()
  if rng.chance(0.3) {  // It's nearly pivoting on a wheel.
    forward = (car.track() / 2.0 / radius).copysign(left) + 0.05 * forward
    left = (car.wheelbase() / 2.0 / radius).copysign(spin) + 0.05 * left
    spin = 1.0
  }

  scale = pace / forward.hypot(left).hypot(spin)
  Motion { velocity: Vector { x: forward, y: left }.times(scale), spin: spin * scale / radius }
}

// Returns a motion that has only just settled, by the rules in src/reach/rolling.stet, or nearly
// so.
fn nearly_settled(edit rng: random.Rng, car: Car, version: Version, speed: F32) -> Motion {
  most_spin = min(
    0.05 * speed / max(car.wheelbase(), car.track()),
    0.7 * version.grip * wheel_braking / (speed * step_seconds),
  )
  edge = [F32(0.998), 0.998, 2.0, 5.0][rng.below(4)]
  Motion {
    velocity: Vector {
      x: speed.copysign(any_part(edit rng)),
      y: 0.07 * speed * edge * any_part(edit rng),
    },
    spin: most_spin * edge * any_part(edit rng),
  }
}

// Below this pace, the braking limit weakens every tire.
fn fading(car: Car, version: Version) -> F32 {
  version.grip * wheel_braking / slide.braking_limit(car)
}

// Returns true if no single step makes the region in which the car can stop grow, in any direction.
pub fn steps_pass(scene: Scene, car: CarIndex, reach: Reach, seed: u64) -> Bool {
  var rng = random.new(seed)
  aimed =
    audit.aim(reach, Pose { x_m: 0.0, y_m: 0.0, heading_deg: 0.0 }) else panic("it's on the map")
  for number in 0..20_000 {
    version = Version { ..versions.draw(scene, seed, number), x_m: 0.0, y_m: 0.0 }
    pace = 5.0 * fading(scene.cars[car], version) * F32(100.0.pow(rng.float().powi(2)))
    var moving = Slide(scene, version, car, any_motion(edit rng, scene.cars[car], pace))
    before = Sliding.of(moving, version, car).course()
    moving.step()
    after = Sliding.of(moving, version, car).course()
    for degrees in 0..360 by 30 {
      Vector { x, y } = vector.direction(F32(degrees + number % 30))
      far = aimed.farthest(before, x, y)
      rounding = 1e-6
        * (far.abs() + aimed.farthest(before, -x, -y).abs() + 2.0 * before.x_m.hypot(before.y_m))
      if aimed.farthest(after, x, y) > far + rounding { return false }
    }
  }

  true
}

// Returns true if no slide's rest is ruled out, from a crawl to a few hundred steps before its end.
pub fn slides_pass(scene: Scene, car: CarIndex, reach: Reach, seed: u64) -> Bool {
  var rng = random.new(seed)
  for number in 0..500 {
    version = versions.draw(scene, seed, number)
    pace = fading(scene.cars[car], version) * F32(0.5 * 100.0.pow(rng.float()))
    motion = if scene.cars[car].locked_wheels.is_empty() and rng.chance(0.7) {
      nearly_settled(edit rng, scene.cars[car], version, pace)
    } else {
      any_motion(edit rng, scene.cars[car], pace)
    }

    start = Slide(scene, version, car, motion)
    aimed = audit.aim(reach, start.rest()) else continue
    if audit.is_ever_ruled_out(aimed, scene, version, car, start) { return false }
  }

  true
}
