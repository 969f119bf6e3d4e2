// A measurement with its uncertainty, which is a hard limit on both sides.
import format
import json { Json }

pub data Bounds { low: F32, high: F32 } where low <= high

pub fn Bounds.has(self, value: F32) -> Bool { @low <= value <= @high }
pub fn Bounds.is_within(self, low: F32, high: F32) -> Bool { low <= @low and @high <= high }
pub fn Bounds.is_exact(self) -> Bool { @low == @high }
pub fn Bounds.width(self) -> F32 { @high - @low }
pub fn Bounds.middle(self) -> F32 { (@low + @high) * 0.5 }

pub Bounds is Shown {
  fn text(self) -> Text {
    if @is_exact() { "{@low}" } else { "{@low} to {@high}" }
  }
}

// Why a text isn't a measurement.
pub table Mistake      | message: Str {
  unreadable           | `must be a number, "VALUE +- UNCERTAINTY" or "LOW to HIGH"`
  backward             | "LOW can't be above HIGH"
  negative_uncertainty | "an uncertainty can't be negative"
}

// This isn't FromText, which has one message for every mistake.
pub Bounds is Json {
  fn put_to(self, edit out: json.Out, _: format.Levels) { out.put_text("{self}") }

  fn get_from<I: format.Reader of json.In>(edit input: I, _: format.Levels) -> Bounds? {
    text = try input.digits()
    bounds = Bounds.parse(text) catch mistake { return input.read_or_unfit(none, mistake.message) }
    bounds
  }
}

pub fn Bounds.parse(text: Str) -> Bounds {
  (low, high) = parse_ends(text)
  Bounds.rounded(low, high) else fail if low > high { Mistake.backward } else { Mistake.unreadable }
}

fn Bounds.rounded(low: F64, high: F64) -> Bounds? {
  // Ends that are in order are accepted, and each moves by under one part in ten million.
  claim if -1e9 <= low <= high <= 1e9 {
    result is some(bounds) and is_rounded(bounds.low, low) and is_rounded(bounds.high, high)
  }

  claim if low > high { result is none }

  if not (low <= high and F32(low).is_finite() and F32(high).is_finite()) { return none }
  Bounds { low: F32(low), high: F32(high) }
}

spec fn is_rounded(end: F32, written: F64) -> Bool {
  (F64(end) - written).abs() <= 1e-7 * written.abs() + 1e-30
}

// The ends are worked out in double precision, so that "0.7 +- 0.05" is the same as "0.65 to 0.75".
fn parse_ends(text: Str) -> (F64, F64) {
  if text.cut_text(" to ") is (low, some(high)) { return (parse_number(low), parse_number(high)) }

  for sign in ["+-", "+/-", "±"] {
    (before, some(after)) = text.cut_text(sign) else continue
    (value, uncertainty) = (parse_number(before), parse_number(after))
    if uncertainty < 0.0 { fail Mistake.negative_uncertainty }
    return (value - uncertainty, value + uncertainty)
  }

  value = parse_number(text)
  (value, value)
}

fn parse_number(text: Str) -> F64 { text.trim().to_float() else fail Mistake.unreadable }

spec fn read(text: Str) -> Bounds? {
  if Bounds.parse(text) returns bounds { bounds } else { none }
}

// It has only the characters of a plain decimal number, such as -13.6.
spec fn is_numeral(text: Str) -> Bool {
  every c in text.bytes { c is '0'..='9' | '.' | '-' }
}

proof fn has_no_padding(text: Str) {
  require is_numeral(text)

  claim text.trim() == text
}

pub proof fn reads_a_number(text: Str) {
  require is_numeral(text)

  claim if text.to_float() is some(value) { identical(read(text), Bounds.rounded(value, value)) }

  has_no_padding(text)
  prove text.cut_text(" to ").1 is none
  prove text.cut_text("+-").1 is none
  prove text.cut_text("+/-").1 is none
}

pub proof fn reads_a_range(text: Str, low: Str, high: Str) {
  require is_numeral(low) and is_numeral(high) and text == low + " to " + high

  claim if low.to_float() is some(from) and high.to_float() is some(to) {
    identical(read(text), Bounds.rounded(from, to))
  }

  has_no_padding(low)
  has_no_padding(high)
  prove appears_at(text, " to ", low.size)
}

pub proof fn reads_an_uncertainty(text: Str, value: Str, uncertainty: Str) {
  require is_numeral(value) and is_numeral(uncertainty) and text == value + " +- " + uncertainty

  claim if value.to_float() is some(middle) and uncertainty.to_float() is some(half) {
    identical(
      read(text),
      if half < 0.0 { none } else { Bounds.rounded(middle - half, middle + half) },
    )
  }

  prove every c in text.bytes { c != 't' }
  prove text.cut_text("+-").1 is not none
  prove text.cut_text("+-").0.size == value.size + 1
  prove text.cut_text("+-").0.trim() == value
  prove text.cut_text("+-").1 is some(after) and after.trim() == uncertainty
}
