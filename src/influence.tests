import random
import ./bounds { Bounds }
import ./plain
import ./samples
import ./scene { Car }
import ./search
import ./slide { Pose }
import ./versions { Version }

// Makes up fits whose speeds follow the other values in a known way.
fn ranked(first: fn(Version) -> F32, second: fn(Version) -> F32) -> List<Influence> {
  scene = samples.crossroads()
  fits = List.filled_by(1000, number => {
    version = versions.draw(scene, 1, number)
    samples.fit_with_speeds(number, first(version), second(version))
  })

  rank(scene, 1, fits)
}

test "a speed that follows the grip would be ten times as tight, and the other no tighter" {
  [only] = ranked(version => version.grip * 100.0, _ => 30.1) else panic("not just one")
  expect only.measurement == :of_scene(:grip)
  expect only.cars[0].narrowing().is_near(0.9, 0.02) and only.cars[1].narrowing() == 0.0
}

test "the larger effect comes first, whichever car it's on" {
  found = ranked(version => version.grip * 10.0, version => version.cars[0].mass_kg / 10.0)
  expect found.map(influence => influence.measurement) == [:of_car(0, :mass), :of_scene(:grip)]
}

test "chance isn't reported as an effect" {
  expect ranked(version => version.cars[0].speed_kmh, version => version.cars[1].speed_kmh)
    .is_empty()
}

test "in a real search, the vaguest measurement is the one that limits the answer" {
  (grip, expected) = each((`"0.4 to 0.6"`, "road grip"), (`"0.499 to 0.501"`, "Behind rest x"))
  file =
    samples.edited(samples.rear_end_file(behind_kmh: "60 to 85"), `"grip": 0.5`, `"grip": ` + grip)
  scene = samples.parsed(file)
  expect rank(scene, 1, search.search(scene, 1, 2000).fits)[0].measurement.label(scene) == expected
}

// Makes up a fit whose two speeds go round a circle as this angle does. Knowing the angle to a
// tenth of a turn, whichever tenth that is, takes `(sin 18° / (π / 10))²` off their variance of 1.
fn circling(number: Size, degrees: F32) -> PackedFit {
  samples.fit_with_speeds(number, degrees.to_radians().cos(), degrees.to_radians().sin())
}

const tenth_of_a_turn_removes = 0.968

test "a rest heading that's unknown limits the answer, however that's written" {
  fits = List.filled_by(360, number => {
    var fit = circling(number, F32(number))
    fit.rests[0].heading_deg = F32(number)
    fit
  })

  heading = each("0 +- 180", "0 to 360", "0 +- 720", "0 +- 360")
  scene = samples.parsed(samples.edited(samples.crossroads_file, "25 +- 10", heading))
  most = rank(scene, 1, fits).first() else panic("nothing limits it")
  expect most.measurement == :of_car(0, :rest_heading)
  expect most.removed_variance().is_near(tenth_of_a_turn_removes, 0.01)
}

type Turns = Int where 1 <= it <= 4

test "any angle that could be anything is ranked by tenths of one turn" (turns: Turns, shift: u16) {
  low = -720 + Int(shift) % (1441 - 360 * turns)
  (before, measurement) = each(
    (`"0 +- 10"`, Measurement.of_scene(:direction)),
    (`"0 +- 3"`, :of_car(0, :heading)),
    (`"90 +- 3"`, :of_car(1, :heading)),
    (`"25 +- 10"`, :of_car(0, :rest_heading)),
    (`"193 +- 10"`, :of_car(1, :rest_heading)),
  )
  scene = samples.parsed(
    samples.edited(samples.crossroads_file, before, "\"{low} to {low + 360 * turns}\"")
  )
  fits = List.filled_by(1000, number => {
    var rests = [Pose { x_m: 0.0, y_m: 0.0, heading_deg: 0.0 }; 2]
    if measurement is :of_car(car, :rest_heading) { rests[car].heading_deg = F32(number) * 3.6 }
    degrees = measurement.value(scene, versions.draw(scene, 1, number), rests)
    PackedFit { ..circling(number, degrees), rests }
  })

  most = rank(scene, 1, fits).first() else panic("nothing limits it")
  expect most.measurement == measurement
  expect most.removed_variance().is_near(tenth_of_a_turn_removes, 0.05)
}

// Returns bounds that hold these ones, and reach anywhere from no further to as far as `limit`.
fn widened(edit rng: random.Rng, bounds: Bounds, limit: F32) -> Bounds {
  Bounds {
    low: max(bounds.low - F32(rng.float().powi(4)) * 2.0 * limit, -limit),
    high: min(bounds.high + F32(rng.float().powi(4)) * 2.0 * limit, limit),
  }
}

test "the same fits get the same ranking, however wide the rests' bounds are" (seed: u64) {
  scene = samples.crossroads()
  var rng = random.new(seed), wider = copy scene, fits = List<PackedFit>()
  for edit car in wider.cars {
    car.rest.x_m = widened(edit rng, car.rest.x_m, 1000.0)
    car.rest.y_m = widened(edit rng, car.rest.y_m, 1000.0)
    car.rest.heading_deg = widened(edit rng, car.rest.heading_deg, 720.0)
  }

  // Each car's speed follows all three parts of its rest, and it may have spun any number of times.
  for number in 0..300 {
    var rests = [any_pose(edit rng, scene.cars[0]), any_pose(edit rng, scene.cars[1])]
    speeds_kmh = rests.map(rest => rest.x_m + rest.y_m + rest.heading_deg / 20.0)
    for edit rest in rests { rest.heading_deg += 360.0 * F32(rng.between(-3, 3)) }
    fits.push(PackedFit { number, speeds_kmh: [speeds_kmh[0], speeds_kmh[1]], rests })
  }

  expect rank(scene, seed, fits).size >= 6
  expect rank(wider, seed, fits) == rank(scene, seed, fits)
}

type Tenth = Int where 0 <= it < 10

test "what decides a speed comes first, however little of its bounds the fits cover" (
  seed: u64,
  tenth: Tenth,
) {
  scene = samples.crossroads()
  candidates = measurements.all().filter(measurement => measurement is not :of_car(_, :speed))
  measurement = candidates[each(0..22)]
  bounds = measurement.bounds(scene)
  var rng = random.new(seed), fits = List<PackedFit>(), number: Size = 0
  while fits.size < min_fits {
    rests = [any_pose(edit rng, scene.cars[0]), any_pose(edit rng, scene.cars[1])]
    value = measurement.value(scene, versions.draw(scene, seed, number), rests)
    tenths = (value - bounds.low) / bounds.width() * 10.0
    if tenths.floor() == F32(tenth) {
      fits.push(PackedFit { number, speeds_kmh: [tenths, 30.0], rests })
    }

    number += 1
  }

  expect rank(scene, seed, fits).first()?.measurement == measurement
}

// Returns a pose that meets the car's bounds.
fn any_pose(edit rng: random.Rng, car: Car) -> Pose {
  Pose {
    x_m: versions.pick(car.rest.x_m, u32(rng.below(1 << 32))),
    y_m: versions.pick(car.rest.y_m, u32(rng.below(1 << 32))),
    heading_deg: versions.pick(car.rest.heading_deg, u32(rng.below(1 << 32))),
  }
}

test "a rest heading that's exact is never listed, though whole turns round others to it" {
  scene = samples.parsed(
    samples.edited(samples.crossroads_file, "25 +- 10", each("360", "-720", "0 +- 5"))
  )
  fits = List.filled_by(200, number => {
    var fit = samples.fit_with_speeds(number, F32(number), 30.0)
    fit.rests[0].heading_deg = F32(number) * -5e-8
    expect plain.bounds_met(scene.cars[0].rest, fit.rests[0])[2]
    fit
  })

  expect rank(scene, 1, fits).is_empty()
}

test "a rest heading is listed only if it spans 0.01°, wherever that is and whatever its turns" {
  (span_deg, is_listed) = each((4e-5, false), (0.0098, false), (0.0102, true))
  middle: F32 = each(0.0, 25.0, 180.0, -180.0)
  fits = List.filled_by(101, number => {
    var fit = samples.fit_with_speeds(0, F32(number), 30.0)
    fit.rests[0].heading_deg =
      middle + F32(number - 50) / 100.0 * F32(span_deg) + F32(number % 3 * 360)
    fit
  })

  expect rank(samples.crossroads(), 1, fits).map(influence => influence.measurement)
    == if is_listed { [Measurement.of_car(0, :rest_heading)] } else { [] }
}

test "a rest is listed only if it spans 1 mm" {
  (span_m, is_listed) = each((0.000999, false), (0.001, true))
  fits = List.filled_by(101, number => {
    var fit = samples.fit_with_speeds(0, F32(number), 30.0)
    fit.rests[1].y_m = F32(number) / 100.0 * F32(span_m)
    fit
  })

  expect rank(samples.crossroads(), 1, fits).map(influence => influence.measurement)
    == if is_listed { [Measurement.of_car(1, :rest_y)] } else { [] }
}

test "a starting length or angle has to span 1 mm or 0.01° to be listed, and the grip doesn't" {
  (before, after, measurement, is_listed) = each(
    (`"2.1 +- 0.1"`, `"2.1 +- 0.0004"`, Measurement.of_car(0, :forward), false),
    (`"2.1 +- 0.1"`, `"2.1 +- 0.0006"`, Measurement.of_car(0, :forward), true),
    (`"0 +- 10"`, `"0 +- 0.004"`, Measurement.of_scene(:direction), false),
    (`"0 +- 10"`, `"0 +- 0.006"`, Measurement.of_scene(:direction), true),
    (`"0.7 +- 0.08"`, `"0.7 +- 0.0001"`, Measurement.of_scene(:grip), true),
  )
  scene = samples.parsed(samples.edited(samples.crossroads_file, before, after))
  fits = List.filled_by(100, number => {
    var fit = samples.fit_with_speeds(number, 0.0, 30.0)
    fit.speeds_kmh[0] = measurement.value(scene, fit.version(scene, 1), fit.rests)
    fit
  })

  expect rank(scene, 1, fits).any(influence => influence.measurement == measurement) == is_listed
}

// A slow model of the ranking, from the words in README.md. It returns each listed measurement with
// each car's narrowing, and the variance that it removes.
fn model_ranking(
  scene: Scene,
  seed: u64,
  fits: [PackedFit],
) -> List<(Measurement, List<F64>, F64)> {
  n = F64(fits.size)
  drawn = fits.map(fit => versions.draw(scene, seed, fit.number))
  var listed = List<(Measurement, List<F64>, F64)>()
  for measurement in measurements.all() {
    if measurement is :of_car(_, :speed) { continue }
    var values =
      List.filled_by(fits.size, at => { F64(measurement.value(scene, drawn[at], fits[at].rests)) })

    if measurement is :of_scene(:direction) | :of_car(_, :heading) | :of_car(_, :rest_heading) {
      values = model_angles(values)
    }

    spanned = (values.max() else panic("no fits")) - (values.min() else panic("no fits"))
    if measurement.unit() == "m" and spanned < 0.001 { continue }
    if measurement.unit() == "deg" and spanned < 0.01 { continue }

    groups = values.map(value => 10 * values.count(other => other < value) / fits.size)
    var narrowings = List<F64>(), removed = 0.0, is_listed = false
    for car in 0..2 {
      var by_group = List.filled(10, List<F64>())
      for at, fit in fits { by_group[groups[at]].push(fit.speeds_kmh[car]) }
      total = model_squares(fits.map(fit => F64(fit.speeds_kmh[car])))
      inside = by_group.sum(group => model_squares(group))
      (variance, remains) = (total / (n - 1.0), inside / (n - 10.0))
      if (total - inside) / 9.0 > 3.5 * remains { is_listed = true }
      narrowings.push(if remains < variance { 1.0 - (remains / variance).sqrt() } else { 0.0 })
      removed += variance - remains
    }

    if is_listed { listed.push((measurement, narrowings, removed)) }
  }

  listed.sorted_by(row => -row.2)
}

// Returns how far round each angle is, from the one that leaves them all in the shortest arc.
fn model_angles(angles: [F64]) -> List<F64> {
  start = angles.min_by(from => {
    arc = angles.map(angle => (angle - from).floor_mod(360.0)).max() else panic("no angles")
    (arc, (from + 180.0).floor_mod(360.0))
  }) else panic("no angles")

  angles.map(angle => (angle - start).floor_mod(360.0))
}

fn model_squares(values: [F64]) -> F64 {
  mean = values.sum() / F64(values.size)
  values.sum(value => (value - mean) * (value - mean))
}

test "the ranking is the slow model's, with ties, empty groups and angles all round" (seed: u64) {
  scene = samples.any_scene(seed)
  var rng = random.new(seed), fits = List<PackedFit>()
  (levels, facing) = (rng.between(1, 40), rng.between(-36, 36))
  y_step: F32 = if rng.chance(0.3) { 0.0004 } else { 1.0 }
  for number in 0..rng.between(100, 119) {
    // The rests are in whole steps, so they often tie, and whole turns don't round them.
    version = versions.draw(scene, seed, number)
    var fit = samples.fit_with_speeds(number, version.grip * 20.0, version.direction_deg / 40.0)
    for car in 0..2 {
      (x, y, turn) = (rng.below(levels), rng.below(3), rng.below(levels))
      heading_deg = F32(10 * (facing + turn) + 360 * rng.between(-3, 3))
      fit.rests[car] = Pose { x_m: F32(x - 5), y_m: F32(y) * y_step, heading_deg }
      fit.speeds_kmh[car] += F32(x + turn) * 8.0 / F32(levels) + F32(y) * 2.5
    }

    fits.push(fit)
  }

  (found, expected) = (rank(scene, seed, fits), model_ranking(scene, seed, fits))
  expect found.map(influence => influence.measurement) == expected.map(row => row.0)
  for at, (_, narrowings, removed) in expected {
    expect found[at].removed_variance().is_near(removed, 1e-9)
    for car in 0..2 {
      expect found[at].cars[car].narrowing().is_near(narrowings[car], 1e-9)
    }
  }
}

test "a measurement is listed only if its effect is more than 3.5 times what remains" {
  // Two groups of 50 fits have speeds of ±1 about means that are `2 * half` apart. So 100 / 90
  // remains, and the groups account for 100 half², which passes at half² = 0.35.
  (half, is_listed) = each((F32(0.591), false), (F32(0.592), true))
  fits = List.filled_by(100, number => {
    side: F32 = if number < 50 { -1.0 } else { 1.0 }
    var fit = samples.fit_with_speeds(0, 30.0, side * half + F32(number % 2) * 2.0)
    fit.rests[1].y_m = side
    fit
  })

  expect rank(samples.crossroads(), 1, fits).map(influence => influence.measurement)
    == if is_listed { [Measurement.of_car(1, :rest_y)] } else { [] }
}

test "a measurement that has the same value in every fit is never listed" (
  speeds_kmh: [i16; 7],
  degrees: i16,
) {
  // These are all one version, so only their speeds and their whole turns differ.
  fits = List.filled_by(100, at => {
    var fit = samples.fit_with_speeds(0, F32(speeds_kmh[at / 15]) / 70.0, 30.1)
    for edit rest in fit.rests { rest.heading_deg = F32(degrees) + 360.0 * F32(at / 15) }
    fit
  })

  expect rank(samples.crossroads(), 1, fits).is_empty()
}
