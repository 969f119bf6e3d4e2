// Rounds numbers for printing.
import /src/bounds { Bounds }
import /src/fits { Fits }
import /src/scene { CarIndex }
import /src/speeds

// A range of speeds as it's printed, in tenths of a km/h.
data Tenths { low: Int, high: Int }

// The ends are rounded outward, so that no accepted speed is outside what's printed.
fn Tenths.around(range: Bounds) -> Tenths {
  claim if range.is_within(-1000.0, 1000.0) {
    F64(result.low) <= tenths_of(range.low) and tenths_of(range.high) <= F64(result.high)
  }

  // Neither end moves by more than a tenth. The last digit is room for the claim's own rounding.
  claim if range.is_within(-1000.0, 1000.0) {
    tenths_of(range.low) - F64(result.low) <= 1.000001
      and F64(result.high) - tenths_of(range.high) <= 1.000001
  }

  Tenths {
    low: (F64(range.low) * 10.0).floor().to_int() else panic("a speed is finite"),
    high: (F64(range.high) * 10.0).ceil().to_int() else panic("a speed is finite"),
  }
}

// This doesn't round, since an F64 has bits to spare.
spec fn tenths_of(speed_kmh: F32) -> F64 { F64(speed_kmh) * 10.0 }

fn tenths_text(tenths: Int) -> Text {
  "{if tenths < 0 { "-" } else { "" }}{tenths.abs() / 10}.{tenths.abs() % 10}"
}

pub fn range_text(range: Bounds) -> Text {
  Tenths { low, high } = Tenths.around(range)
  "{tenths_text(low)} to {tenths_text(high)}"
}

// No accepted speed is outside a car's full range, once that's rounded for printing.
pub proof fn rounded_range_covers(fits: Fits, car: CarIndex, at: Size) {
  require at < fits.size()
  require every other in 0..fits.size() { -500.0 <= fits.impact_kmh(other, car) <= 500.0 }

  claim if speeds.summarize(fits, car) returns found and Tenths.around(found.all) returns printed {
    F64(printed.low) <= tenths_of(fits.impact_kmh(at, car)) <= F64(printed.high)
  }

  if speeds.summarize(fits, car) returns found {
    spec speed = fits.impact_kmh(at, car)
    prove -500.0 <= found.all.low <= speed <= found.all.high <= 500.0
    prove tenths_of(found.all.low) <= tenths_of(speed) <= tenths_of(found.all.high)
  }
}

// Adding zero turns -0.0 into 0.0.
pub fn fixed(value: F64, places: Int) -> Text { (value.round_to(places) + 0.0).to_fixed(places) }
