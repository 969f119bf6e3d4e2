// Adds back the speed that a car lost in its skid marks, before the impact.
import ./bounds { Bounds }
import ./fits { Fits }
import ./impact
import ./plain
import ./scene { Car, CarIndex, Scene }
import ./slide { Pose, Slide }
import ./versions { Version }

// What a meter of marks takes off the square of a speed in km/h, at a grip of 1.
const loss_per_meter = 2.0 * 9.81 * 3.6 * 3.6

// This stays in km/h, so that marks of no length give back the very same speed.
fn before_braking(speed_kmh: F32, grip: F32, length_m: F32) -> F32 {
  // It's the textbook's answer, to a thousandth of a km/h.
  claim if is_allowed(speed_kmh, grip, length_m) {
    (F64(result) - textbook_kmh(speed_kmh, grip, length_m)).abs() <= 0.001
  }

  // No car is said to have been slower before it braked, or too fast for the report to round.
  claim if is_allowed(speed_kmh, grip, length_m) { F64(speed_kmh) - 0.001 <= F64(result) <= 1000.0 }

  F32((F64(speed_kmh) * F64(speed_kmh) + loss_per_meter * F64(grip) * F64(length_m)).sqrt())
}

spec fn is_allowed(speed_kmh: F32, grip: F32, length_m: F32) -> Bool {
  0.0 <= speed_kmh <= 500.0 and 0.02 <= grip <= 2.0 and 0.0 <= length_m <= 500.0
}

spec fn textbook_kmh(speed_kmh: F32, grip: F32, length_m: F32) -> F64 {
  speed = F64(speed_kmh) / 3.6
  (speed * speed + 2.0 * 9.81 * F64(grip) * F64(length_m)).sqrt() * 3.6
}

// Returns the car's speeds before braking. Each fit has its own grip, so the slowest and the
// fastest needn't be those at impact, and it takes all of the fits to find them.
pub fn full_range(scene: Scene, seed: u64, fits: Fits, car: CarIndex, marks_m: Bounds) -> Bounds {
  require not fits.is_empty()

  // No fit is outside the range, and each of its ends is some fit's.
  claim every at in 0..fits.size() {
    not (before_braking_of(scene, seed, fits, at, car, marks_m.low) < result.low)
      and not (before_braking_of(scene, seed, fits, at, car, marks_m.high) > result.high)
  }

  claim any at in 0..fits.size() {
    before_braking_of(scene, seed, fits, at, car, marks_m.low) == result.low
  }

  claim any at in 0..fits.size() {
    before_braking_of(scene, seed, fits, at, car, marks_m.high) == result.high
  }

  var low = F32.infinity(), high = -F32.infinity()
  for at in 0..fits.size() {
    invariant at > 0 or (low == F32.infinity() and high == -F32.infinity())
    invariant every done in 0..at {
      not (before_braking_of(scene, seed, fits, done, car, marks_m.low) < low)
        and not (before_braking_of(scene, seed, fits, done, car, marks_m.high) > high)
    }

    invariant at == 0 or low.is_nan() or any done in 0..at {
      before_braking_of(scene, seed, fits, done, car, marks_m.low) == low
    }

    invariant at == 0 or high.is_nan() or any done in 0..at {
      before_braking_of(scene, seed, fits, done, car, marks_m.high) == high
    }

    (speed_kmh, grip) = (fits.impact_kmh(at, car), fits.fit_at(scene, seed, at).version.grip)
    low = min(low, before_braking(speed_kmh, grip, marks_m.low))
    high = max(high, before_braking(speed_kmh, grip, marks_m.high))
  }

  Bounds { low, high }
}

// A fit's speed before braking, with its own grip.
spec fn before_braking_of(
  scene: Scene,
  seed: u64,
  fits: Fits,
  at: Size,
  car: CarIndex,
  length_m: F32,
) -> F32 {
  grip = if at < fits.usual.size {
    versions.draw(scene, seed, fits.usual[at].number).grip
  } else {
    (fits.steered else [])[at - fits.usual.size].version.grip
  }

  before_braking(fits.impact_kmh(at, car), grip, length_m)
}

// Skid marks make no difference to the versions that are drawn, or to which of them fit.
pub proof fn marks_change_no_fit(
  scene: Scene,
  other: Scene,
  seed: u64,
  number: Size,
  version: Version,
  rests: [Pose; 2],
) {
  require identical(scene.grip, other.grip) and identical(scene.impact, other.impact)
  require every car in 0..2 {
    identical(scene.cars[car], Car { ..other.cars[car], skid_m: scene.cars[car].skid_m })
  }

  claim identical(versions.draw(scene, seed, number), versions.draw(other, seed, number))
  claim plain.accepts(scene, version, rests) == plain.accepts(other, version, rests)
  claim identical(plain.rests(scene, version), plain.rests(other, version))

  prove identical(impact.collide(scene, version), impact.collide(other, version))

  if impact.collide(scene, version) is some(motions) {
    prove identical(Slide(scene, version, 0, motions[0]), Slide(other, version, 0, motions[0]))
    prove identical(Slide(scene, version, 1, motions[1]), Slide(other, version, 1, motions[1]))
  }
}
