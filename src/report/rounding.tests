expect range_text(Bounds { low: 50.09, high: 60.01 }) == "50.0 to 60.1"
expect range_text(Bounds { low: -3.01, high: -0.01 }) == "-3.1 to 0.0"

test "every speed that a scene allows is printed as it is" {
  for tenths in -5000..=5000 {
    expect tenths_text(tenths) == (F64(tenths) / 10.0).to_fixed(1)
  }
}

test "a printed range covers the real one, by less than a tenth at each end" (a: i32, b: i32) {
  range = Bounds { low: F32(min(a, b)) / 5e6, high: F32(max(a, b)) / 5e6 }
  (low, some(high)) = range_text(range).cut_text(" to ") else panic("not a range")
  expect 0.0 <= F64(range.low) - (low.to_float() else F64.nan()) < 0.1
  expect 0.0 <= (high.to_float() else F64.nan()) - F64(range.high) < 0.1
}
