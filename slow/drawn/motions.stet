// Tries a car's bounds on made-up motions, since a real slide seldom meets the worst ones.
import random
import /src/bounds { Bounds }
import /src/impact { Motion }
import /src/lanes/audit
import /src/reach/reach { Reach }
import /src/reach/sliding { Course, Sliding }
import /src/scene { Car, CarIndex, Scene }
import /src/slide { Pose, Slide, step_seconds, wheel_braking }
import /src/vector { Vector }
import /src/versions { Version }

// Returns a number from -1 to 1, which is often at an end or near zero.
fn any_part(edit rng: random.Rng) -> F32 {
  part = F32(rng.float() * 2.4 - 1.2).clamp(-1.0, 1.0)
  part * [F32(1), 1.0, 0.1, 0.01][rng.below(4)]
}

fn any_motion(edit rng: random.Rng, car: Car, pace: F32) -> Motion {
  var (forward, left, spin) = (any_part(edit rng), any_part(edit rng), any_part(edit rng))
  radius = car.gyration().sqrt()
  if rng.chance(0.3) {  // It's nearly pivoting on a wheel.
    forward = (car.track() / 2.0 / radius).copysign(left) + 0.05 * forward
    left = (car.wheelbase() / 2.0 / radius).copysign(spin) + 0.05 * left
    spin = 1.0
  }

  scale = pace / forward.hypot(left).hypot(spin)
  Motion { velocity: Vector { x: forward, y: left }.times(scale), spin: spin * scale / radius }
}

// Returns a motion that has only just settled, by the rules in src/reach/rolling.stet, or nearly
// so.
fn nearly_settled(edit rng: random.Rng, car: Car, version: Version, speed: F32) -> Motion {
  most_spin = min(
    0.05 * speed / max(car.wheelbase(), car.track()),
    0.7 * version.grip * wheel_braking / (speed * step_seconds),
  )
  edge = [F32(0.998), 0.998, 2.0, 5.0][rng.below(4)]
  Motion {
    velocity: Vector {
      x: speed.copysign(any_part(edit rng)),
      y: 0.07 * speed * edge * any_part(edit rng),
    },
    spin: most_spin * edge * any_part(edit rng),
  }
}

// Below this pace, the braking limit weakens every tire.
fn fading(car: Car, version: Version) -> F32 {
  version.grip * wheel_braking / slide.braking_limit(car)
}

fn aimed_at_origin(reach: Reach) -> Reach {
  audit.aim(reach, Pose { x_m: 0.0, y_m: 0.0, heading_deg: 0.0 }) else panic("it's on the map")
}

// A car's course before one step and after it.
type Step { before: Course, after: Course }

fn Step.new(scene: Scene, version: Version, car: CarIndex, motion: Motion) -> Step {
  var moving = Slide(scene, version, car, motion)
  before = Sliding.of(moving, version, car).course()
  moving.step()
  Step { before, after: Sliding.of(moving, version, car).course() }
}

// Returns how far the step makes the region in which the car can stop grow, in one direction and
// beyond what rounding explains.
fn Step.growth(self, aimed: Reach, degrees: F32) -> F32 {
  Vector { x, y } = vector.direction(degrees)
  far = aimed.farthest(@before, x, y)
  rounding = 1e-6
    * (far.abs() + aimed.farthest(@before, -x, -y).abs() + 2.0 * @before.x_m.hypot(@before.y_m))
  aimed.farthest(@after, x, y) - (far + rounding)
}

// Returns true if no single step makes the region grow, in any direction.
pub fn steps_pass(scene: Scene, car: CarIndex, reach: Reach, seed: u64) -> Bool {
  var rng = random.new(seed)
  aimed = aimed_at_origin(reach)
  for number in 0..20_000 {
    version = Version { ..versions.draw(scene, seed, number), x_m: 0.0, y_m: 0.0 }
    pace = 5.0 * fading(scene.cars[car], version) * F32(100.0.pow(rng.float().powi(2)))
    step = Step(scene, version, car, any_motion(edit rng, scene.cars[car], pace))
    for degrees in 0..360 by 30 {
      if step.growth(aimed, F32(degrees + number % 30)) > 0.0 { return false }
    }
  }

  true
}

// A step's grip, drag, pace, slip angle, spin and direction, each from 0 to 1.
type Choices = [F32; 6]

fn value_at(bounds: Bounds, share: F32) -> F32 {
  min(bounds.low + bounds.width() * share, bounds.high)
}

// Returns the step's growth as a share of its length, so that slow steps count as much as fast
// ones.
fn chosen_growth(scene: Scene, car: CarIndex, aimed: Reach, choices: Choices) -> F32 {
  [grip, drag, speed, slip, spin, direction] = choices
  var version = versions.draw(scene, 1, 0)
  (version.x_m, version.y_m, version.grip) = (0.0, 0.0, value_at(scene.grip, grip))
  edit drawn = version.cars[car]
  (drawn.forward_m, drawn.left_m) = (0.0, 0.0)
  drawn.rolling_drag = value_at(scene.cars[car].rolling_drag, drag)

  pace = 5.0 * fading(scene.cars[car], version) * F32(200).pow(speed)
  parts = vector.direction(180.0 * spin - 90.0).times(pace)
  motion = Motion {
    velocity: vector.direction(400.0 * slip).times(parts.x),
    spin: parts.y / scene.cars[car].gyration().sqrt(),
  }

  Step(scene, version, car, motion).growth(aimed, 400.0 * direction) / (pace * step_seconds)
}

// A bound that's a little too tight is wrong for so few motions that chance won't find one. So this
// starts from random steps, and keeps each small change that brings the region nearer to growing.
pub fn worst_steps_pass(scene: Scene, car: CarIndex, reach: Reach, seed: u64) -> Bool {
  var rng = random.new(seed)
  aimed = aimed_at_origin(reach)
  for _ in 0..60 {
    var worst: Choices = [0.0; 6], most = -F32.infinity()
    for edit share in worst { share = F32(rng.float()) }
    for _ in 0..1000 {
      choices = nudged(edit rng, worst)
      growth = chosen_growth(scene, car, aimed, choices)
      if growth > 0.0 { return false }
      if growth > most { (worst, most) = (choices, growth) }
    }
  }

  true
}

fn nudged(edit rng: random.Rng, take choices: Choices) -> Choices {
  size = 0.001.pow(rng.float())
  for edit share in choices {
    if rng.chance(0.5) {
      share = (share + F32((rng.float() - 0.5) * size)).clamp(0.0, 1.0)
    }
  }

  choices
}

// Returns true if no slide's rest is ruled out, from a crawl to a few hundred steps before its end.
pub fn slides_pass(scene: Scene, car: CarIndex, reach: Reach, seed: u64) -> Bool {
  var rng = random.new(seed)
  for number in 0..500 {
    version = versions.draw(scene, seed, number)
    pace = fading(scene.cars[car], version) * F32(0.5 * 100.0.pow(rng.float()))
    motion = if scene.cars[car].locked_wheels.is_empty() and rng.chance(0.7) {
      nearly_settled(edit rng, scene.cars[car], version, pace)
    } else {
      any_motion(edit rng, scene.cars[car], pace)
    }

    start = Slide(scene, version, car, motion)
    aimed = audit.aim(reach, start.rest()) else continue
    if audit.is_ever_ruled_out(aimed, scene, version, car, start) { return false }
  }

  true
}
