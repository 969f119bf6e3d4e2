// What the accepted versions say about one car's speed.
import sorted/numbers
import ./bounds { Bounds }
import ./fits { Fits, PackedFit }
import ./scene { CarIndex }

// Returns the positions in `fits` of the car's slowest and fastest versions.
pub fn extremes(fits: Fits, car: CarIndex) -> (Size, Size) {
  require not fits.is_empty()

  claim result.0 < fits.size() and result.1 < fits.size()
  claim every at in 0..fits.size() {
    not fits.impact_kmh(at, car) < fits.impact_kmh(result.0, car)
  }

  claim every at in 0..fits.size() {
    not fits.impact_kmh(at, car) > fits.impact_kmh(result.1, car)
  }

  var slowest: Size = 0, fastest: Size = 0
  for at in 0..fits.size() {
    if fits.impact_kmh(at, car) < fits.impact_kmh(slowest, car) { slowest = at }
    if fits.impact_kmh(at, car) > fits.impact_kmh(fastest, car) { fastest = at }
  }

  (slowest, fastest)
}

pub data Speeds { all: Bounds, middle: Middle? }

// `range` leaves out the slowest and the fastest 2.5%.
pub data Middle { range: Bounds, median: F32 }

// After homing in, fewer usual fits than this give no middle.
const min_usual_fits = 100

pub fn summarize(fits: Fits, car: CarIndex) -> Speeds {
  require not fits.is_empty()

  // No accepted speed is outside the full range, and each of its ends is an accepted speed.
  claim every at in 0..fits.size() {
    not (fits.impact_kmh(at, car) < result.all.low or fits.impact_kmh(at, car) > result.all.high)
  }

  claim any at in 0..fits.size() { fits.impact_kmh(at, car) == result.all.low }
  claim any at in 0..fits.size() { fits.impact_kmh(at, car) == result.all.high }

  // Steered fits crowd at the ends, so they have no say in the middle.
  claim before middle_of(usual, _) { identical(usual, fits.usual) }
  claim (result.middle is none) == (fits.steered is not none and fits.usual.size < 100)

  (slowest, fastest) = extremes(fits, car)
  is_too_few = fits.is_homed_in() and fits.usual.size < min_usual_fits
  Speeds {
    all: Bounds { low: fits.impact_kmh(slowest, car), high: fits.impact_kmh(fastest, car) },
    middle: if is_too_few { none } else { middle_of(fits.usual, car) },
  }
}

// Adding steered fits never narrows a full range.
pub proof fn homing_in_never_narrows(usual: Fits, homed: Fits, car: CarIndex) {
  require not usual.is_empty()
    and usual.all_steered().is_empty()
    and identical(homed.usual, usual.usual)

  claim if summarize(usual, car) returns before and summarize(homed, car) returns after {
    after.all.low <= before.all.low and before.all.high <= after.all.high
  }
}

fn middle_of(usual: [PackedFit], car: CarIndex) -> Middle {
  var sorted = usual.map(fit => fit.speeds_kmh[car].ordered_bits())
  numbers.sort_u32s(edit sorted)
  (last, tail) = (sorted.size - 1, sorted.size / 40)
  Middle {
    range: Bounds { low: kmh_of_rank(sorted, tail), high: kmh_of_rank(sorted, last - tail) },
    median: (kmh_of_rank(sorted, last / 2) + kmh_of_rank(sorted, sorted.size / 2)) / 2.0,
  }
}

fn kmh_of_rank(sorted: [u32], rank: Int) -> F32 { F32.from_ordered_bits(sorted[rank]) }

// Returns the ends of the searched range that the fits come so near that more may lie beyond.
// The low one comes first. A speed that was given exactly has none.
pub fn Speeds.ends_reached(self, searched: Bounds) -> List<F32> {
  // A range that the search cut off never goes unremarked, wherever that is.
  claim if searched.low < searched.high and @all.is_within(-500.0, 500.0) {
    (if @all.low == searched.low { result.has(searched.low) })
      and if @all.high == searched.high { result.has(searched.high) }
  }

  if searched.is_exact() { return [] }
  margin = @all.width() / 10.0
  var ends = List<F32>()
  if @all.low - searched.low <= margin { ends.push(searched.low) }
  if searched.high - @all.high <= margin { ends.push(searched.high) }
  ends
}
