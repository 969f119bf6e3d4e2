import ./fits { Fit }
import ./samples
import ./speeds
import ./versions { Version }

// 10² + 2 × 9.81 × 0.5 × 20 = 296.2, which is the square of 17.2105 m/s.
expect before_braking(36.0, 0.5, 20.0).is_near(61.9577, 1e-4)
expect before_braking(500.0, 2.0, 500.0).is_near(710.1233, 1e-3)

test "marks of no length give back the speed at impact, to the last bit" (drawn: u32) {
  speed_kmh = F32(drawn) / 9e6
  expect before_braking(speed_kmh, each(0.02, 0.7, 2.0), 0.0) == speed_kmh
}

fn steered_with(speed_kmh: F32, grip: F32) -> Fit {
  var fit = samples.steered_with_speeds(50.0, speed_kmh)
  fit.version.grip = grip
  fit
}

test "the ends needn't come from the slowest and the fastest at impact, which may tie" {
  (slow, fast) = each((30.0, 31.0), (30.0, 30.0))
  steered = [steered_with(F32(slow), 0.78), steered_with(F32(fast), 0.62)]
  marks_m = Bounds { low: 13.0, high: 15.0 }
  expect full_range(samples.crossroads(), 1, Fits { steered }, 1, marks_m) == Bounds {
    low: before_braking(F32(fast), 0.62, 13.0),
    high: before_braking(F32(slow), 0.78, 15.0),
  }
}

// The textbook's formula, in meters and seconds.
fn model_kmh(version: Version, car: CarIndex, length_m: F32) -> F64 {
  speed = F64(version.cars[car].speed_kmh) / 3.6
  (speed.powi(2) + 2.0 * 9.81 * F64(version.grip) * F64(length_m)).sqrt() * 3.6
}

test "the range is a slow model's, for any mix of usual and steered fits" (
  seed: u64,
  count: u8,
  split: u8,
  a: u16,
  b: u16,
) {
  (scene, car) = (samples.crossroads(), each(0, 1))
  drawn = List.filled_by(Int(count) + 1, number => versions.draw(scene, seed, number))
  steered_from = min(Int(split), drawn.size)
  usual = List.filled_by(steered_from, at => {
    samples.fit_with_speeds(at, drawn[at].cars[0].speed_kmh, drawn[at].cars[1].speed_kmh)
  })

  steered = drawn[steered_from..].map(version => Fit { ..steered_with(0.0, 0.7), version })
  fits = Fits { usual, steered }
  marks_m = Bounds { low: F32(min(a, b)) / 132.0, high: F32(max(a, b)) / 132.0 }

  found = full_range(scene, seed, fits, car, marks_m)
  lengths = [marks_m.low, marks_m.middle(), marks_m.high]
  var all = drawn.flat_map(version => lengths.map(length => model_kmh(version, car, length)))
  all.sort_by(speed => speed)
  expect F64(found.low).is_near(all[0], 1e-4) and F64(found.high).is_near(all[all.size - 1], 1e-4)

  at_impact = speeds.summarize(fits, car).all
  expect found.low >= at_impact.low and found.high >= at_impact.high
}
