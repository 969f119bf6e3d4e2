import random
import /slow/drawn/wild
import ./samples

// The car starts at (-2, 0), facing east, on a road whose grip is 0.5.
fn launched(locked_wheels: [Wheel], forward: F32, left: F32, spin: F32, drag: F32 = 0.1) -> Slide {
  var scene = samples.rear_end()
  scene.cars[0].locked_wheels = copy locked_wheels
  var version = versions.draw(scene, 1, 0)
  version.cars[0].rolling_drag = drag
  Slide(scene, version, 0, Motion { velocity: Vector { x: forward, y: left }, spin })
}

fn stopping_distance(speed: F32, grip: F32) -> F32 { speed * speed / (2.0 * grip * 9.81) }

test "a straight slide has the textbook's length, for each pair of locked wheels" {
  (count, grip) = each((4, F32(0.5)), (2, 0.3), (0, 0.1))
  rest = launched(Wheel.all[..count], 20.0, 0.0, 0.0).rest()
  expect rest.x_m.is_near(stopping_distance(20.0, grip) - 2.0, 0.01)
  expect rest.y_m == 0.0 and rest.heading_deg.is_near(0.0, 1e-3)
}

test "rolling wheels grip fully in a sideways slide" {
  rest = launched([], 0.0, 10.0, 0.0).rest()
  expect rest.y_m.is_near(stopping_distance(10.0, 0.5), 0.01) and rest.x_m.is_near(-2.0, 1e-3)
}

test "a rolling wheel never drags more than a locked one" {
  rest = launched([], 20.0, 0.0, 0.0, drag: 2.0).rest()
  expect rest.x_m.is_near(stopping_distance(20.0, 0.5) - 2.0, 0.01)
}

test "a spin on the spot ends when the tires have used up its energy" {
  reach = F32(1.2).hypot(0.85)
  radians = (20.0 / 12.0) * 4.0 * 4.0 / (2.0 * 0.5 * 9.81 * reach)
  rest = launched(Wheel.all, 0.0, 0.0, 4.0).rest()
  expect rest.heading_deg.is_near(radians.to_degrees(), 0.05)
  expect rest.x_m.is_near(-2.0, 1e-3) and rest.y_m.is_near(0.0, 1e-3)
}

test "a locked left wheel pulls the car to the left" {
  rest = launched([:front_left], 10.0, 0.0, 0.0).rest()
  expect rest.heading_deg > 1.0 and rest.y_m > 0.1
}

test "a path's poses are a step apart in time" {
  expect launched(Wheel.all, 20.0, 0.0, 0.0)
    .path()[100].x_m
    .is_near(-2.0 + 20.0 - 4.905 / 2.0, 1e-3)
}

test "a car that isn't moving stays where it is" {
  expect launched([], 0.0, 0.0, 0.0).path() == [Pose { x_m: -2.0, y_m: 0.0, heading_deg: 0.0 }]
}

test "every step of any slide loses energy, and its path ends where it rests" (seed: u64) {
  scene = samples.any_scene(seed)
  for number in 0..4 {
    version = versions.draw(scene, seed, number)
    motions = impact.collide(scene, version) else continue
    var slide = Slide(scene, version, 0, motions[0])
    expect slide.path().last() == slide.rest()
    while slide.is_moving() {
      before = slide.energy()
      slide.brake()
      slide.coast(step_seconds)
      expect slide.energy() < before
    }
  }
}

test "a slide's first steps each lose energy, in any scene that a file allows" (
  seed: u64,
  car: CarIndex,
) {
  var rng = random.new(seed)
  scene = wild.any_start(edit rng)
  for number in 0..4 {
    version = versions.draw(scene, seed, number)
    motions = impact.collide(scene, version) else continue
    var slide = Slide(scene, version, car, motions[car]).begun()
    for _ in 0..1000 {
      if not slide.is_moving() { break }
      before = slide.energy()
      slide.step()
      expect slide.energy() < before
    }
  }
}

test "two slides that take turns end where each does alone" {
  (long, short) =
    (launched([:rear_left], 12.0, 3.0, 2.0), launched([], each(F32(0), F32(1)), 0.0, 0.0))
  steps = [long, short].sum(slide => slide.path().size - 1 - Int(slide.is_moving()))
  expect rests(long, short) == ([long.rest(), short.rest()], steps)
  expect rests(short, long) == ([short.rest(), long.rest()], steps)
}

// The same tires, worked out another way: on the map, in double precision, with real sines and
// steps twenty times as short. It starts where `launched` does.
fn fine_rest(locked_wheels: [Wheel], forward: F64, left: F64, start_spin: F64) -> (F64, F64, F64) {
  dt = 0.0005
  var x = -2.0, y = 0.0, heading = 0.0, vx = forward, vy = left, spin = start_spin
  while vx.hypot(vy) + spin.abs() > 0.02 {
    (cos, sin) = (heading.cos(), heading.sin())
    var ax = 0.0, ay = 0.0, torque = 0.0
    for wheel in Wheel.all {
      ahead = if wheel.is_front { 1.2 } else { -1.2 }
      aside = if wheel.is_left { 0.85 } else { -0.85 }
      (rx, ry) = (ahead * cos - aside * sin, ahead * sin + aside * cos)
      (gx, gy) = (vx - spin * ry, vy + spin * rx)
      (along, across) = (gx * cos + gy * sin, gy * cos - gx * sin)
      (scale, drag) = if locked_wheels.has(wheel) { (1.0, 0.5) } else { (0.1, 0.1) }
      slip = (along * scale).hypot(across)
      (pull, side) = (-drag * along * scale / slip, -0.5 * across / slip)
      (fx, fy) = (pull * cos - side * sin, pull * sin + side * cos)
      ax += fx * 9.81 / 4.0
      ay += fy * 9.81 / 4.0
      torque += (rx * fy - ry * fx) * 9.81 / 4.0
    }

    (vx, vy, spin) = (vx + ax * dt, vy + ay * dt, spin + torque / (20.0 / 12.0) * dt)
    (x, y, heading) = (x + vx * dt, y + vy * dt, heading + spin * dt)
  }

  (x, y, heading.to_degrees())
}

test "a spinning slide ends near where a finer simulation does" {
  locked = each<List<Wheel>>([], [:rear_left], [:front_left, :front_right], copy Wheel.all)
  (forward, left, spin) = each((F32(10), F32(4), F32(3)), (6.0, -9.0, -5.0), (-3.0, 8.0, 1.0))
  rest = launched(locked, forward, left, spin).rest()
  (x, y, heading) = fine_rest(locked, forward, left, spin)
  expect (x - rest.x_m).hypot(y - rest.y_m) < 0.005 * (x + 2.0).hypot(y)
  expect heading.is_near(rest.heading_deg, 1.0)
}
