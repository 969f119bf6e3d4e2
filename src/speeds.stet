// What the accepted versions say about one car's speed.
import sorted/numbers
import ./bounds { Bounds }
import ./scene { CarIndex }
import ./search { Fit }

pub fn speed_of(fit: Fit, car: CarIndex) -> F32 { fit.speeds_kmh[car] }

// Returns the positions in `fits` of the car's slowest and fastest versions.
pub fn extremes(fits: [Fit], car: CarIndex) -> (Size, Size) {
  require not fits.is_empty()

  claim result.0 < fits.size and result.1 < fits.size
  claim every fit in fits { not speed_of(fit, car) < speed_of(fits[result.0], car) }
  claim every fit in fits { not speed_of(fit, car) > speed_of(fits[result.1], car) }

  var slowest: Size = 0, fastest: Size = 0
  for at, fit in fits {
    if speed_of(fit, car) < speed_of(fits[slowest], car) { slowest = at }
    if speed_of(fit, car) > speed_of(fits[fastest], car) { fastest = at }
  }

  (slowest, fastest)
}

// `middle` leaves out the slowest and the fastest 2.5%.
pub data Speeds { all: Bounds, middle: Bounds, median: F32 }

pub fn summarize(fits: [Fit], car: CarIndex) -> Speeds {
  require not fits.is_empty()

  // No accepted speed is outside the full range, and each of its ends is an accepted speed.
  claim every fit in fits {
    not (fit.speeds_kmh[car] < result.all.low or fit.speeds_kmh[car] > result.all.high)
  }

  claim any fit in fits { fit.speeds_kmh[car] == result.all.low }
  claim any fit in fits { fit.speeds_kmh[car] == result.all.high }

  (slowest, fastest) = extremes(fits, car)
  var sorted = fits.map(fit => speed_of(fit, car).ordered_bits())
  numbers.sort_u32s(edit sorted)
  tail = sorted.size / 40
  Speeds {
    all: Bounds { low: speed_of(fits[slowest], car), high: speed_of(fits[fastest], car) },
    middle: Bounds { low: speed_at(sorted, tail), high: speed_at(sorted, sorted.size - 1 - tail) },
    median: (speed_at(sorted, (sorted.size - 1) / 2) + speed_at(sorted, sorted.size / 2)) / 2.0,
  }
}

fn speed_at(sorted: [u32], rank: Int) -> F32 { F32.from_ordered_bits(sorted[rank]) }

// Returns the ends of the searched range that the fits come so near that more may lie beyond.
// Standing still doesn't count as an end, and nor does a speed that was given exactly.
pub fn Speeds.ends_reached(self, searched: Bounds) -> List<F32> {
  if searched.is_exact() { return [] }
  margin = @all.width() / 10.0
  var ends = List<F32>()
  if searched.low != 0.0 and @all.low - searched.low <= margin { ends.push(searched.low) }
  if searched.high != 0.0 and searched.high - @all.high <= margin { ends.push(searched.high) }
  ends
}
