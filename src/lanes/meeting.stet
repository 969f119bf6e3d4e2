// The proof that `doubt_in_meeting` covers all that rounding can do.
part of glance

// Slot `k` has what a glance works out for this car.
spec fn QuickCars.has(self, k: Slot, car: CarVersion, direction_deg: F32) -> Bool {
  (cos, sin) = direction(direction_deg - car.heading_deg)
  speed = car.speed_kmh * (1.0 / kmh_per_mps)
  identical(@speed[k], speed.abs())
    and identical(@along[k], speed * cos)
    and identical(@lever_across[k], car.forward_m.mul_add(cos, car.left_m * sin))
}

spec fn Impacts.has(self, k: Slot, version: Version) -> Bool {
  @cars[0].has(k, version.cars[0], version.direction_deg)
    and @cars[1].has(k, version.cars[1], version.direction_deg)
}

spec fn apart(a: F32, b: F32) -> F64 { (F64(a) - F64(b)).abs() }

// `quick` is near a sine or a cosine.
spec fn is_near_sine(quick: F32, exact: F32) -> Bool {
  exact.abs() <= 1.0 and apart(quick, exact) <= 3e-7
}

proof fn product_is_near(factor: F32, quick: F32, exact: F32) {
  require factor.abs() <= 500.0 and is_near_sine(quick, exact)

  spec (a, x, y) = (F64(factor), F64(quick), F64(exact))
  claim (a * x - a * y).abs() <= 4e-7 * a.abs() + 1e-25 by {
    cases factor >= 0.0
    cases exact >= 0.0
  }

  claim (a * y).abs() <= 1.001 * a.abs() + 1e-25 by {
    cases factor >= 0.0
    cases exact >= 0.0
  }
}

proof fn speed_is_near(kmh: F32, quick: F32, exact: F32) {
  require -500.0 <= kmh <= 500.0 and is_near_sine(quick, exact)

  spec speed = kmh * (1.0 / kmh_per_mps)
  claim speed.abs() <= 200.0 and (speed * quick).abs() <= 200.0
  claim apart(speed * quick, kmh / kmh_per_mps * exact) <= 2e-6 * F64(speed.abs()) + 1e-20 by {
    cases kmh >= 0.0
    cases exact >= 0.0
  }
}

proof fn contact_is_near(car: Car, drawn: CarVersion, cos: F32, sin: F32, exact: vector.Vector) {
  require drawn.starts_within(car) and is_near_sine(cos, exact.x) and is_near_sine(sin, exact.y)

  spec (forward, left) = (drawn.forward_m, drawn.left_m)
  claim forward.mul_add(cos, left * sin).abs() <= 100.0
  claim apart(forward.mul_add(cos, left * sin), forward * exact.x + left * exact.y)
    <= 2e-6 * (F64(car.length_m) + F64(car.width_m))

  prove forward.abs() <= car.length_m and left.abs() <= car.width_m
  product_is_near(forward, cos, exact.x)
  product_is_near(left, sin, exact.y)
}

proof fn body_is_near(car: Car, drawn: CarVersion, direction_deg: F32, cars: QuickCars, k: Slot) {
  require sines_are_near() and -720.0 <= direction_deg <= 720.0
  require drawn.starts_within(car) and cars.has(k, drawn, direction_deg)

  claim 0.0 <= cars.speed[k] <= 200.0
  claim cars.along[k].abs() <= 200.0 and cars.lever_across[k].abs() <= 100.0
  claim apart(cars.along[k], impact.speed_along(drawn, direction_deg))
    <= 2e-6 * F64(cars.speed[k]) + 1e-20
  claim apart(cars.lever_across[k], impact.contact_along(drawn, direction_deg))
    <= 2e-6 * (F64(car.length_m) + F64(car.width_m))

  spec degrees = direction_deg - drawn.heading_deg
  prove -1440.0 <= degrees <= 1440.0
  prove has_near_sines(degrees)
  speed_is_near(drawn.speed_kmh, direction(degrees).0, vector.direction(degrees).x)
  contact_is_near(car, drawn, direction(degrees).0, direction(degrees).1, vector.direction(degrees))
}

// Each array has a value for each car.
proof fn closing_is_sure(quick: [F32; 2], exact: [F32; 2], speed: [F32; 2]) {
  require 0.0 <= speed[0] <= 200.0 and 0.0 <= speed[1] <= 200.0
  require quick[0].abs() <= 200.0 and quick[1].abs() <= 200.0
  require apart(quick[0], exact[0]) <= 2e-6 * F64(speed[0]) + 1e-20
  require apart(quick[1], exact[1]) <= 2e-6 * F64(speed[1]) + 1e-20

  spec slow = (speed[0] + speed[1]).mul_add(doubt_in_meeting, 1e-9)
  claim if quick[0] - quick[1] < -slow { not exact[0] - exact[1] > 0.0 }
  claim if quick[0] - quick[1] > slow { exact[0] - exact[1] > 0.0 }
}

proof fn facing_is_sure(quick: [F32; 2], exact: [F32; 2], a: Car, b: Car) {
  require quick[0].abs() <= 100.0 and quick[1].abs() <= 100.0
  require apart(quick[0], exact[0]) <= 2e-6 * (F64(a.length_m) + F64(a.width_m))
  require apart(quick[1], exact[1]) <= 2e-6 * (F64(b.length_m) + F64(b.width_m))

  spec near = doubt_in_meeting * ((a.length_m + a.width_m) + (b.length_m + b.width_m))
  claim if quick[0] - quick[1] < -near { not exact[0] > exact[1] }
  claim if quick[0] - quick[1] > near { exact[0] > exact[1] }
}

proof fn meeting_is_right(scene: Scene, version: Version, impacts: Impacts, k: Slot) {
  require sines_are_near() and version.starts_within(scene) and impacts.has(k, version)

  claim is_right_about(version, impacts.is_apart(scene, k), impacts.is_colliding(scene, k))

  spec (a, b, degrees) = (impacts.cars[0], impacts.cars[1], version.direction_deg)
  spec (first, second) = (version.cars[0], version.cars[1])
  body_is_near(scene.cars[0], first, degrees, a, k)
  body_is_near(scene.cars[1], second, degrees, b, k)
  closing_is_sure(
    [a.along[k], b.along[k]],
    [impact.speed_along(first, degrees), impact.speed_along(second, degrees)],
    [a.speed[k], b.speed[k]],
  )
  facing_is_sure(
    [a.lever_across[k], b.lever_across[k]],
    [impact.contact_along(first, degrees), impact.contact_along(second, degrees)],
    scene.cars[0],
    scene.cars[1],
  )
}
