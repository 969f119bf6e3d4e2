import random
import /slow/drawn/wild
import ./samples

fn rear_end() -> Version { versions.draw(samples.rear_end(), 1, 0) }

test "equal cars share the speed, or swap it if they bounce fully" {
  (bounce, behind, parked) = each((F32(0), F32(10), F32(10)), (1.0, 0.0, 20.0), (0.2, 8.0, 12.0))
  motions = collide(samples.rear_end(), Version { ..rear_end(), bounce }) else panic("no impact")
  expect motions[0].velocity.x.is_near(behind, 1e-4) and motions[1].velocity.x.is_near(parked, 1e-4)
  expect motions.all(motion => motion.velocity.y == 0.0 and motion.spin == 0.0)
}

test "a car that's hit from behind on its left side turns clockwise" {
  var version = rear_end()
  version.cars[1].left_m = 0.8
  motions = collide(samples.rear_end(), version) else panic("no impact")
  expect motions[1].spin < -0.5
}

test "there's no impact if the car in front is as fast or faster" {
  var version = rear_end()
  version.cars[1].speed_kmh = each(72.0, 80.0)
  expect collide(samples.rear_end(), version) is none
}

test "cars can't pull on each other" {
  var version = Version { ..rear_end(), direction_deg: 180.0 }
  version.cars[1].speed_kmh = 100.0
  expect collide(samples.rear_end(), version) is none
}

// A car on the map, worked out in double precision. The contact point is the origin.
data Measured { momentum: [F64; 2], angular: F64, energy: F64, contact_velocity: [F64; 2] }

fn measure(car: Car, drawn: CarVersion, motion: Motion) -> Measured {
  heading = F64(drawn.heading_deg).to_radians()
  (cos, sin) = (heading.cos(), heading.sin())
  vx = cos * motion.velocity.x - sin * motion.velocity.y
  vy = sin * motion.velocity.x + cos * motion.velocity.y
  x = -(cos * drawn.forward_m - sin * drawn.left_m)
  y = -(sin * drawn.forward_m + cos * drawn.left_m)
  (mass, spin) = (F64(drawn.mass_kg), F64(motion.spin))
  inertia = mass * (F64(car.length_m).powi(2) + F64(car.width_m).powi(2)) / 12.0
  Measured {
    momentum: [mass * vx, mass * vy],
    angular: mass * (x * vy - y * vx) + inertia * spin,
    energy: (mass * (vx * vx + vy * vy) + inertia * spin * spin) / 2.0,
    contact_velocity: [vx + spin * y, vy - spin * x],
  }
}

fn approach(drawn: CarVersion) -> Motion {
  Motion { velocity: Vector { x: drawn.speed_kmh / 3.6, y: 0.0 }, spin: 0.0 }
}

// Returns the parts of `a - b` along the impact's direction and across it.
fn difference(a: [F64; 2], b: [F64; 2], version: Version) -> (F64, F64) {
  angle = F64(version.direction_deg).to_radians()
  (x, y) = (a[0] - b[0], a[1] - b[1])
  (x * angle.cos() + y * angle.sin(), y * angle.cos() - x * angle.sin())
}

test "any impact keeps momentum, adds no energy, and obeys its bounce and friction" (seed: u64) {
  scene = samples.any_scene(seed)
  for number in 0..50 {
    version = versions.draw(scene, seed, number)
    motions = collide(scene, version) else continue
    before = [0, 1].map(i => measure(scene.cars[i], version.cars[i], approach(version.cars[i])))
    after = [0, 1].map(i => measure(scene.cars[i], version.cars[i], motions[i]))

    // Momentum is in the hundred thousands here, so these allow only for rounding.
    for axis in 0..2 {
      expect after
        .sum(car => car.momentum[axis])
        .is_near(before.sum(car => car.momentum[axis]), 1.0)
    }

    expect after.sum(car => car.angular).is_near(before.sum(car => car.angular), 5.0)
    expect after.sum(car => car.energy) <= before.sum(car => car.energy) * 1.00001

    (closing, _) = difference(before[0].contact_velocity, before[1].contact_velocity, version)
    (parting, _) = difference(after[1].contact_velocity, after[0].contact_velocity, version)
    expect parting.is_near(closing * version.bounce, 1e-3)

    (push, scrape) = difference(after[1].momentum, before[1].momentum, version)
    expect push > -1.0 and scrape.abs() <= push * version.friction + 1.0
  }
}

test "an impact keeps momentum and adds no energy in any scene that a file allows" (seed: u64) {
  var rng = random.new(seed)
  scene = wild.any_start(edit rng)
  for number in 0..50 {
    version = versions.draw(scene, seed, number)
    motions = collide(scene, version) else continue
    before = [0, 1].map(i => measure(scene.cars[i], version.cars[i], approach(version.cars[i])))
    after = [0, 1].map(i => measure(scene.cars[i], version.cars[i], motions[i]))
    rounding = 1e-5 * (before + after).sum(car => car.momentum[0].hypot(car.momentum[1]))
    for axis in 0..2 {
      expect after
        .sum(car => car.momentum[axis])
        .is_near(before.sum(car => car.momentum[axis]), rounding)
    }

    expect after.sum(car => car.energy) <= before.sum(car => car.energy) * 1.00001
  }
}

test "with enough friction and no bounce, the contact points leave together" {
  scene = samples.crossroads()
  version = Version { ..versions.draw(scene, 1, each(0..5)), bounce: 0.0, friction: 10.0 }
  motions = collide(scene, version) else panic("no impact")
  after = [0, 1].map(i => measure(scene.cars[i], version.cars[i], motions[i]))
  (parting, scraping) = difference(after[1].contact_velocity, after[0].contact_velocity, version)
  expect parting.is_near(0.0, 1e-4) and scraping.is_near(0.0, 1e-4)
}
