// A measurement with its uncertainty, which is a hard limit on both sides.

pub data Bounds { low: F32, high: F32 } where low <= high

pub fn Bounds.has(self, value: F32) -> Bool { @low <= value <= @high }
pub fn Bounds.is_within(self, low: F32, high: F32) -> Bool { low <= @low and @high <= high }
pub fn Bounds.is_exact(self) -> Bool { @low == @high }
pub fn Bounds.width(self) -> F32 { @high - @low }
pub fn Bounds.middle(self) -> F32 { (@low + @high) * 0.5 }

pub Bounds is Shown {
  fn text(self) -> Text {
    if @is_exact() { "{@low}" } else { "{@low} to {@high}" }
  }
}

pub Bounds is FromText {
  is_number = true
  misfit = `must be a number, "VALUE +- UNCERTAINTY" or "LOW to HIGH"`

  fn read(text: Str) -> Bounds? {
    (low, high) = try parse_ends(text)
    if not (low <= high and F32(low).is_finite() and F32(high).is_finite()) { return none }
    Bounds { low: F32(low), high: F32(high) }
  }
}

// The ends are worked out in double precision, so that "0.7 +- 0.05" is the same as "0.65 to 0.75".
fn parse_ends(text: Str) -> (F64, F64)? {
  if text.cut_text(" to ") is (low, some(high)) {
    return (try parse_number(low), try parse_number(high))
  }

  for sign in ["+-", "+/-", "±"] {
    (before, some(after)) = text.cut_text(sign) else continue
    value = try parse_number(before)
    uncertainty = try parse_number(after)
    return (value - uncertainty, value + uncertainty)
  }

  value = try parse_number(text)
  (value, value)
}

fn parse_number(text: Str) -> F64? { text.trim().to_float() }
