// Finds which measurement limits the answer most.
//
// A measurement's bounds are cut into thirds, and the fits are grouped by their third. The spread
// of the speeds inside a group is what would be left if it were measured three times as tightly.
import parallel
import ./bounds { Bounds }
import ./measurements { Measurement }
import ./plain
import ./scene { CarIndex, Scene }
import ./search { Fit }
import ./speeds

// With fewer fits than this, a ranking would be mostly chance.
pub const min_fits = 100

// The F statistic that chance alone passes about once in a thousand times, with three groups.
const clear_effect = 7.0

// The variance of one car's speed, in (km/h)²: among all the fits, and inside a group.
pub data Spread { overall: F64, remaining: F64 }

// The share by which the standard deviation would shrink.
pub fn Spread.narrowing(self) -> F64 {
  if @remaining < @overall { 1.0 - (@remaining / @overall).sqrt() } else { 0.0 }
}

pub data Influence { measurement: Measurement, cars: [Spread; 2] }

fn Influence.removed_variance(self) -> F64 { @cars.sum(car => car.overall - car.remaining) }

// Returns the measurements that clearly affect a speed, with the one that limits it most first.
pub fn rank(scene: Scene, seed: u64, fits: [Fit]) -> List<Influence> {
  require fits.size >= min_fits

  uncertain = measurements.all().filter(measurement => {
    measurement is not :of_car(_, :speed) and not measurement.bounds(scene).is_exact()
  })

  thirds = parallel.map(fits, fit => Thirds(uncertain, scene, seed, fit))
  parallel
    .filled_by(uncertain.size, column => {
      cars = [spread_of(0, fits, thirds, column), spread_of(1, fits, thirds, column)]
      Influence { measurement: uncertain[column], cars }
    })
    .filter(influence => influence.cars.any(car => car.is_clear(fits.size)))
    .sorted_by(influence => -influence.removed_variance())
}

fn Spread.is_clear(self, fit_count: Size) -> Bool {
  between_groups = @overall * F64(fit_count - 1) - @remaining * F64(fit_count - 3)
  between_groups / 2.0 > clear_effect * @remaining
}

type Third = u8 where it < 3

fn third_of(value: F32, bounds: Bounds) -> Third {
  position = (value - bounds.low) / bounds.width()
  if position < 1.0 / 3.0 { 0 } else if position < 2.0 / 3.0 { 1 } else { 2 }
}

const one_turn = Bounds { low: 0.0, high: 360.0 }

// Angles repeat, so bounds that span a turn or more all say the same thing.
fn third_of_angle(degrees: F32, bounds: Bounds) -> Third {
  if bounds.width() < one_turn.width() { return third_of(degrees, bounds) }
  third_of(plain.nearest_heading(degrees, one_turn), one_turn)
}

// A fit's third of each measurement, in two bits each.
type Thirds { bits: u64 }

fn Thirds.new(columns: [Measurement], scene: Scene, seed: u64, fit: Fit) -> Thirds {
  version = fit.version(scene, seed)
  var bits: u64 = 0
  for column, measurement in columns {
    (value, bounds) = (measurement.value(scene, version, fit.rests), measurement.bounds(scene))
    third = if measurement.is_angle() {
      third_of_angle(value, bounds)
    } else {
      third_of(value, bounds)
    }

    bits |= u64(third) << (2 * column)
  }

  Thirds { bits }
}

fn Thirds.get(self, column: Int) -> Third { Third((@bits >> (2 * column)) & 3) }

// Welford's running mean and sum of squared deviations, which is exactly 0 for equal values.
type Group { count: Int = 0, mean: F64 = 0.0, squares: F64 = 0.0 }

fn Group.add(edit self, value: F64) {
  @count += 1
  deviation = value - @mean
  @mean += deviation / F64(@count)
  @squares += deviation * (value - @mean)
}

fn spread_of(car: CarIndex, fits: [Fit], thirds: [Thirds], column: Int) -> Spread {
  var whole = Group {}, groups = [Group {}; 3]
  for at, fit in fits {
    whole.add(speeds.speed_of(fit, car))
    groups[thirds[at].get(column)].add(speeds.speed_of(fit, car))
  }

  Spread {
    overall: whole.squares / F64(fits.size - 1),
    remaining: groups.sum(group => group.squares) / F64(fits.size - 3),
  }
}
