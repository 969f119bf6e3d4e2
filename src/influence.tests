import random
import ./bounds { Bounds }
import ./plain
import ./samples
import ./scene { Car }
import ./slide { Pose }
import ./versions { Version }

// Makes up fits whose speeds follow the other values in a known way.
fn ranked(first: fn(Version) -> F32, second: fn(Version) -> F32) -> List<Influence> {
  scene = samples.crossroads()
  fits = List.filled_by(1000, number => {
    version = versions.draw(scene, 1, number)
    samples.fit_with_speeds(number, first(version), second(version))
  })

  rank(scene, 1, fits)
}

test "a speed that follows the grip would be ten times as tight, and the other no tighter" {
  [only] = ranked(version => version.grip * 100.0, _ => 30.1) else panic("not just one")
  expect only.measurement == :of_scene(:grip)
  expect only.cars[0].narrowing().is_near(0.9, 0.02) and only.cars[1].narrowing() == 0.0
}

test "the larger effect comes first, whichever car it's on" {
  found = ranked(version => version.grip * 10.0, version => version.cars[0].mass_kg / 10.0)
  expect found.map(influence => influence.measurement) == [:of_car(0, :mass), :of_scene(:grip)]
}

test "chance isn't reported as an effect" {
  expect ranked(version => version.cars[0].speed_kmh, version => version.cars[1].speed_kmh)
    .is_empty()
}

test "in a real search, the vaguest measurement is the one that limits the answer" {
  (grip, expected) = each((`"0.4 to 0.6"`, "road grip"), (`"0.499 to 0.501"`, "Behind rest x"))
  file = samples.rear_end_file.replace(": 72", `: "60 to 85"`).replace(": 0.5,", ": {grip},")
  scene = samples.parsed(file)
  expect rank(scene, 1, search.search(scene, 1, 2000).fits)[0].measurement.label(scene) == expected
}

// Makes up a fit whose two speeds go round a circle as this angle does. Knowing the angle to a
// tenth of a turn, whichever tenth that is, takes `(sin 18° / (π / 10))²` off their variance of 1.
fn circling(number: Size, degrees: F32) -> Fit {
  samples.fit_with_speeds(number, degrees.to_radians().cos(), degrees.to_radians().sin())
}

const tenth_of_a_turn_removes = 0.968

test "a rest heading that's unknown limits the answer, however that's written" {
  fits = List.filled_by(360, number => {
    var fit = circling(number, F32(number))
    fit.rests[0].heading_deg = F32(number)
    fit
  })

  heading = each("0 +- 180", "0 to 360", "0 +- 720", "0 +- 360")
  scene = samples.parsed(samples.crossroads_file.replace("25 +- 10", heading))
  most = rank(scene, 1, fits).first() else panic("nothing limits it")
  expect most.measurement == :of_car(0, :rest_heading)
  expect most.removed_variance().is_near(tenth_of_a_turn_removes, 0.01)
}

type Turns = Int where 1 <= it <= 4

test "any angle that could be anything is ranked by tenths of one turn" (turns: Turns, shift: u16) {
  low = -720 + Int(shift) % (1441 - 360 * turns)
  (before, measurement) = each(
    (`"0 +- 10"`, Measurement.of_scene(:direction)),
    (`"0 +- 3"`, :of_car(0, :heading)),
    (`"90 +- 3"`, :of_car(1, :heading)),
    (`"25 +- 10"`, :of_car(0, :rest_heading)),
    (`"193 +- 10"`, :of_car(1, :rest_heading)),
  )
  scene =
    samples.parsed(samples.crossroads_file.replace(before, "\"{low} to {low + 360 * turns}\""))
  fits = List.filled_by(1000, number => {
    var rests = [Pose { x_m: 0.0, y_m: 0.0, heading_deg: 0.0 }; 2]
    if measurement is :of_car(car, :rest_heading) { rests[car].heading_deg = F32(number) * 3.6 }
    degrees = measurement.value(scene, versions.draw(scene, 1, number), rests)
    Fit { ..circling(number, degrees), rests }
  })

  most = rank(scene, 1, fits).first() else panic("nothing limits it")
  expect most.measurement == measurement
  expect most.removed_variance().is_near(tenth_of_a_turn_removes, 0.05)
}

// Returns bounds that hold these ones, and reach anywhere from no further to as far as `limit`.
fn widened(edit rng: random.Rng, bounds: Bounds, limit: F32) -> Bounds {
  Bounds {
    low: max(bounds.low - F32(rng.float().powi(4)) * 2.0 * limit, -limit),
    high: min(bounds.high + F32(rng.float().powi(4)) * 2.0 * limit, limit),
  }
}

test "the same fits get the same ranking, however wide the rests' bounds are" (seed: u64) {
  scene = samples.crossroads()
  var rng = random.new(seed), wider = copy scene, fits = List<Fit>()
  for edit car in wider.cars {
    car.rest.x_m = widened(edit rng, car.rest.x_m, 1000.0)
    car.rest.y_m = widened(edit rng, car.rest.y_m, 1000.0)
    car.rest.heading_deg = widened(edit rng, car.rest.heading_deg, 720.0)
  }

  // Each car's speed follows all three parts of its rest, and it may have spun any number of times.
  for number in 0..300 {
    var rests = [any_pose(edit rng, scene.cars[0]), any_pose(edit rng, scene.cars[1])]
    speeds_kmh = rests.map(rest => rest.x_m + rest.y_m + rest.heading_deg / 20.0)
    for edit rest in rests { rest.heading_deg += 360.0 * F32(rng.between(-3, 3)) }
    fits.push(Fit { number, speeds_kmh: [speeds_kmh[0], speeds_kmh[1]], rests })
  }

  expect rank(scene, seed, fits).size >= 6
  expect rank(wider, seed, fits) == rank(scene, seed, fits)
}

type Tenth = Int where 0 <= it < 10

test "what decides a speed comes first, however little of its bounds the fits cover" (
  seed: u64,
  tenth: Tenth,
) {
  scene = samples.crossroads()
  candidates = measurements.all().filter(measurement => measurement is not :of_car(_, :speed))
  measurement = candidates[each(0..22)]
  bounds = measurement.bounds(scene)
  var rng = random.new(seed), fits = List<Fit>(), number: Size = 0
  while fits.size < min_fits {
    rests = [any_pose(edit rng, scene.cars[0]), any_pose(edit rng, scene.cars[1])]
    value = measurement.value(scene, versions.draw(scene, seed, number), rests)
    tenths = (value - bounds.low) / bounds.width() * 10.0
    if tenths.floor() == F32(tenth) { fits.push(Fit { number, speeds_kmh: [tenths, 30.0], rests }) }

    number += 1
  }

  expect rank(scene, seed, fits).first()?.measurement == measurement
}

// Returns a pose that meets the car's bounds.
fn any_pose(edit rng: random.Rng, car: Car) -> Pose {
  Pose {
    x_m: versions.pick(car.rest.x_m, u32(rng.below(1 << 32))),
    y_m: versions.pick(car.rest.y_m, u32(rng.below(1 << 32))),
    heading_deg: versions.pick(car.rest.heading_deg, u32(rng.below(1 << 32))),
  }
}

test "a rest heading that's exact is never listed, though whole turns round others to it" {
  scene = samples.parsed(samples.crossroads_file.replace("25 +- 10", each("360", "-720", "0 +- 5")))
  fits = List.filled_by(200, number => {
    var fit = samples.fit_with_speeds(number, F32(number), 30.0)
    fit.rests[0].heading_deg = F32(number) * -5e-8
    expect plain.bounds_met(scene.cars[0].rest, fit.rests[0])[2]
    fit
  })

  expect rank(scene, 1, fits).is_empty()
}

test "rest headings that are only a little further apart are ranked" {
  fits = List.filled_by(200, number => {
    var fit = samples.fit_with_speeds(number, F32(number), 30.0)
    fit.rests[0].heading_deg = F32(number) * -2e-7
    fit
  })

  expect rank(samples.crossroads(), 1, fits).first()?.measurement == :of_car(0, :rest_heading)
}
