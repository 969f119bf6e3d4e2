// A measurement with its uncertainty, which is a hard limit on both sides.

pub data Bounds { low: F32, high: F32 } where low <= high

pub fn Bounds.has(self, value: F32) -> Bool { @low <= value <= @high }
pub fn Bounds.is_within(self, low: F32, high: F32) -> Bool { low <= @low and @high <= high }
pub fn Bounds.is_exact(self) -> Bool { @low == @high }
pub fn Bounds.width(self) -> F32 { @high - @low }
pub fn Bounds.middle(self) -> F32 { (@low + @high) * 0.5 }

pub Bounds is Shown {
  fn text(self) -> Text {
    if @is_exact() { "{@low}" } else { "{@low} to {@high}" }
  }
}

pub Bounds is FromText {
  is_number = true
  misfit = `must be a number, "VALUE +- UNCERTAINTY" or "LOW to HIGH"`

  fn read(text: Str) -> Bounds? {
    (low, high) = try parse_ends(text)
    Bounds.rounded(low, high)
  }
}

fn Bounds.rounded(low: F64, high: F64) -> Bounds? {
  // Ends that are in order are accepted, and each moves by under one part in ten million.
  claim if -1e9 <= low <= high <= 1e9 {
    result is some(bounds) and is_rounded(bounds.low, low) and is_rounded(bounds.high, high)
  }

  claim if low > high { result is none }

  if not (low <= high and F32(low).is_finite() and F32(high).is_finite()) { return none }
  Bounds { low: F32(low), high: F32(high) }
}

spec fn is_rounded(end: F32, written: F64) -> Bool {
  (F64(end) - written).abs() <= 1e-7 * written.abs() + 1e-30
}

// The ends are worked out in double precision, so that "0.7 +- 0.05" is the same as "0.65 to 0.75".
fn parse_ends(text: Str) -> (F64, F64)? {
  if text.cut_text(" to ") is (low, some(high)) {
    return (try parse_number(low), try parse_number(high))
  }

  for sign in ["+-", "+/-", "±"] {
    (before, some(after)) = text.cut_text(sign) else continue
    value = try parse_number(before)
    uncertainty = try parse_number(after)
    return (value - uncertainty, value + uncertainty)
  }

  value = try parse_number(text)
  (value, value)
}

fn parse_number(text: Str) -> F64? { text.trim().to_float() }

// It has only the characters of a plain decimal number, such as -13.6.
spec fn is_numeral(text: Str) -> Bool {
  every c in text.bytes { c is '0'..='9' | '.' | '-' }
}

proof fn has_no_padding(text: Str) {
  require is_numeral(text)

  claim text.trim() == text
}

pub proof fn reads_a_number(text: Str) {
  require is_numeral(text)

  claim if text.to_float() is some(value) {
    identical(Bounds.read(text), Bounds.rounded(value, value))
  }

  has_no_padding(text)
  prove text.cut_text(" to ").1 is none
  prove text.cut_text("+-").1 is none
  prove text.cut_text("+/-").1 is none
}

pub proof fn reads_a_range(text: Str, low: Str, high: Str) {
  require is_numeral(low) and is_numeral(high) and text == low + " to " + high

  claim if low.to_float() is some(from) and high.to_float() is some(to) {
    identical(Bounds.read(text), Bounds.rounded(from, to))
  }

  has_no_padding(low)
  has_no_padding(high)
  prove appears_at(text, " to ", low.size)
}

pub proof fn reads_an_uncertainty(text: Str, value: Str, uncertainty: Str) {
  require is_numeral(value) and is_numeral(uncertainty) and text == value + " +- " + uncertainty

  claim if value.to_float() is some(middle) and uncertainty.to_float() is some(half) {
    identical(Bounds.read(text), Bounds.rounded(middle - half, middle + half))
  }

  prove every c in text.bytes { c != 't' }
  prove text.cut_text("+-").1 is not none
  prove text.cut_text("+-").0.size == value.size + 1
  prove text.cut_text("+-").0.trim() == value
  prove text.cut_text("+-").1 is some(after) and after.trim() == uncertainty
}
