// Adds back the speed that a car lost in its skid marks, before the impact.
import ./bounds { Bounds }
import ./fits { Fits }
import ./scene { CarIndex, Scene }

// What a meter of marks takes off the square of a speed in km/h, at a grip of 1.
const loss_per_meter = 2.0 * 9.81 * 3.6 * 3.6

// This stays in km/h, so that marks of no length give back the very same speed.
fn before_braking(speed_kmh: F32, grip: F32, length_m: F32) -> F32 {
  F32((F64(speed_kmh) * F64(speed_kmh) + loss_per_meter * F64(grip) * F64(length_m)).sqrt())
}

// Returns the car's speeds before braking. Each fit has its own grip, so the slowest and the
// fastest needn't be those at impact, and it takes all of the fits to find them.
pub fn full_range(scene: Scene, seed: u64, fits: Fits, car: CarIndex, marks_m: Bounds) -> Bounds {
  require not fits.is_empty()

  var low = F32.infinity(), high = -F32.infinity()
  for at in 0..fits.size() {
    (speed_kmh, grip) = (fits.speed_at(at, car), fits.named(scene, seed, at).version.grip)
    low = min(low, before_braking(speed_kmh, grip, marks_m.low))
    high = max(high, before_braking(speed_kmh, grip, marks_m.high))
  }

  Bounds { low, high }
}
