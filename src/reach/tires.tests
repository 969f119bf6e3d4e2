import random
import /src/impact { Motion }
import /src/samples
import /src/slide { Slide, wheel_braking }
import /src/vector { Vector }
import /src/versions

fn near_pivot(edit rng: random.Rng, tires: Tires) -> [F32; 3] {
  [x, y, _] = samples.any_direction(edit rng)
  (forward, left) = (tires.aside.copysign(x) + 0.02 * y, tires.ahead.copysign(y) + 0.02 * x)
  length = forward.hypot(left).hypot(1.0)
  [forward / length, left / length, 1.0 / length]
}

test "the plain version's force is within the bounds of a patch around its motion" (seed: u64) {
  scene = samples.any_scene(seed)
  version = versions.draw(scene, seed, 0)
  chassis = Chassis(scene.cars[0])
  share = min(version.cars[0].rolling_drag / version.grip, 1.0) * slide.rolling_slip
  tires = Tires(chassis, Bounds { low: share * 0.99, high: share * 1.01 })
  gripping = version.grip * wheel_braking
  var rng = random.new(seed)
  for _ in 0..20 {
    (radius, cap) = (F32(0.3 * rng.float().powi(4)), F32(1.0 + 5.0 * rng.float()))
    center = if rng.chance(0.3) {
      near_pivot(edit rng, tires)
    } else {
      samples.any_direction(edit rng)
    }

    nudge = samples.any_direction(edit rng)
    patches = Patches {
      forward: [center[0] + nudge[0] * radius; lane_count],
      left: [center[1] + nudge[1] * radius; lane_count],
      spin: [center[2] + nudge[2] * radius; lane_count],
      radius: [radius; lane_count],
    }

    forces = tires.forces(patches, cap)

    pace = cap * gripping / chassis.braking_limit * F32(1.0 + 30.0 * rng.float().powi(4))
    velocity = Vector { x: center[0] * pace, y: center[1] * pace }
    before = Motion { velocity, spin: center[2] * pace / chassis.gyration.sqrt() }
    var braked = Slide(scene, version, 0, before)
    braked.brake()
    force = velocity.minus(braked.motion.velocity).times(0.25 / gripping)
    turn = (before.spin - braked.motion.spin) * chassis.gyration.sqrt() * 0.25 / gripping

    (middle, spread, rounding) = (forces.middle, forces.spread, F32(1e-4))
    slack = forces.loose[0] + rounding
    expect force.x.is_near(middle[0][0] + middle[1][0], spread[0][0] + spread[1][0] + slack)
    expect force.y.is_near(middle[2][0] + middle[3][0], spread[2][0] + spread[3][0] + slack)
    expect (force.dot(force) + turn * turn).sqrt() <= forces.most[0] + rounding
    power = force.x * center[0] + force.y * center[1] + turn * center[2]
    expect power >= forces.least_power[0] - rounding
  }
}

test "four locked wheels in a straight skid have the road's full grip" {
  tires = Tires(Chassis(samples.rear_end().cars[0]), Bounds { low: 0.01, high: 0.02 })
  forces = tires.forces(Patches { forward: [1.0; lane_count] }, 1.0)
  expect forces.most[0] == 1.0 and forces.least_power[0] == 1.0
}
