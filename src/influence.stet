// Finds which measurement limits the answer most, which is the one most worth measuring again.
//
// The fits are put in ten groups by a measurement's values in them, and never by its stated bounds.
// The spread of the speeds inside a group is what would be left if it were known closely.
import parallel
import ./deciles { Decile }
import ./fits { PackedFit }
import ./measurements { Measurement }
import ./scene { Car, CarIndex, Scene }

// With fewer fits than this, a ranking would be mostly chance.
pub const min_fits = 100

// An F statistic that chance alone passes less than once in a thousand times, with ten groups.
const clear_effect = 3.5

// No survey could tell values apart that span less than these, so they count as one value.
const least_span_m: F32 = 0.001
const least_span_deg: F32 = 0.01

// The sum of the squared deviations of one car's speed, in (km/h)²: from the mean of all the fits,
// and from the mean of each fit's group.
pub data Spread { fit_count: Size, squares: F64, squares_in_groups: F64 }

fn Spread.overall(self) -> F64 { @squares / F64(@fit_count - 1) }

// Empty groups count too.
fn Spread.remaining(self) -> F64 { @squares_in_groups / F64(@fit_count - deciles.count) }

fn Spread.is_clear(self) -> Bool {
  (@squares - @squares_in_groups) / F64(deciles.count - 1) > clear_effect * @remaining()
}

// The share by which the standard deviation would shrink.
pub fn Spread.narrowing(self) -> F64 {
  if @remaining() < @overall() { 1.0 - (@remaining() / @overall()).sqrt() } else { 0.0 }
}

pub data Influence { measurement: Measurement, cars: [Spread; 2] }

fn Influence.removed_variance(self) -> F64 { @cars.sum(car => car.overall() - car.remaining()) }

// Returns the measurements that clearly affect a speed, with the one that limits it most first.
pub fn rank(scene: Scene, seed: u64, fits: [PackedFit]) -> List<Influence> {
  require fits.size >= min_fits

  candidates = measurements.all().filter(measurement => measurement is not :of_car(_, :speed))
  parallel
    .map(candidates, measurement => {
      Influence(measurement, fits.map(fit => value_in(fit, measurement, scene, seed)), fits)
    })
    .filter(influence => influence.cars.any(car => car.is_clear()))
    .sorted_by(influence => -influence.removed_variance())
}

fn value_in(fit: PackedFit, measurement: Measurement, scene: Scene, seed: u64) -> F32 {
  // `Measurement.value` moves a rest heading toward its bounds, and so they'd decide its rounding.
  if measurement is :of_car(car, :rest_heading) { return fit.rests[car].heading_deg }
  measurement.value(scene, fit.version(scene, seed), fit.rests)
}

// The ranking sees the scene only through `value_in`, where the rests' bounds make no difference.
pub proof fn ignores_rest_bounds(
  fit: PackedFit,
  measurement: Measurement,
  scene: Scene,
  other: Scene,
  seed: u64,
) {
  require identical(scene.grip, other.grip) and identical(scene.impact, other.impact)
  require every car in 0..2 {
    identical(scene.cars[car], Car { ..other.cars[car], rest: scene.cars[car].rest })
  }

  claim identical(value_in(fit, measurement, scene, seed), value_in(fit, measurement, other, seed))

  prove identical(fit.version(scene, seed), fit.version(other, seed))
}

// `values` has the measurement's value in each fit.
fn Influence.new(measurement: Measurement, values: [F32], fits: [PackedFit]) -> Influence {
  groups = if is_too_close_to_measure(measurement, values) {
    List.filled(values.size, Decile(0))
  } else if measurement.is_angle() {
    deciles.of_angles(values)
  } else {
    deciles.of_numbers(values)
  }

  Influence { measurement, cars: [spread_of(0, fits, groups), spread_of(1, fits, groups)] }
}

fn is_too_close_to_measure(measurement: Measurement, values: [F32]) -> Bool {
  if measurement.is_length() { return span(values, value => value) < least_span_m }

  // Angles that are this close are all near the first, once whole turns are taken off.
  measurement.is_angle()
    and span(values, angle => (angle - F64(values[0]) + 180.0).floor_mod(360.0)) < least_span_deg
}

fn span(values: [F32], position_of: fn(F64) -> F64) -> F32 {
  var low = F64.infinity(), high = -F64.infinity()
  for value in values {
    position = position_of(value)
    low = min(low, position)
    high = max(high, position)
  }

  F32(high - low)
}

// Welford's running mean and sum of squared deviations, which is exactly 0 for equal values.
type Group { count: Int = 0, mean: F64 = 0.0, squares: F64 = 0.0 }

fn Group.add(edit self, value: F64) {
  @count += 1
  deviation = value - @mean
  @mean += deviation / F64(@count)
  @squares += deviation * (value - @mean)
}

fn spread_of(car: CarIndex, fits: [PackedFit], group_of_fit: [Decile]) -> Spread {
  var whole = Group {}, groups = [Group {}; deciles.count]
  for at, fit in fits {
    whole.add(fit.speeds_kmh[car])
    groups[group_of_fit[at]].add(fit.speeds_kmh[car])
  }

  Spread {
    fit_count: fits.size,
    squares: whole.squares,
    squares_in_groups: groups.sum(group => group.squares),
  }
}
