test "each way to write a measurement" {
  text = each("0.7 +- 0.05", "0.7+/-0.05", " 0.7 ± 0.05 ", "0.65 to 0.75")
  expect Bounds.parse(text) == Bounds { low: 0.65, high: 0.75 }
}

expect Bounds.parse("-3") == Bounds { low: -3.0, high: -3.0 }
expect Bounds.parse("-3 +- 1") == Bounds { low: -4.0, high: -2.0 }
expect Bounds.parse("-5 to -1") == Bounds { low: -5.0, high: -1.0 }

test "what isn't a measurement" {
  text = each("", "wet", "1 +-", "to 3", "NaN", "1e39", "0 to Infinity", "1 m")
  expect Bounds.parse(text) fails :unreadable
}

expect Bounds.parse(each("2 to 1", "-1 to -5", "1.00000001 to 1")) fails :backward
expect Bounds.parse(each("1 +- -1", "1+--1e-30", "1 ± -0.1")) fails :negative_uncertainty
expect Bounds.parse(each("1 to 1", "1 +- 0", "1 +- -0")) == Bounds { low: 1.0, high: 1.0 }

test "both ends are inside, and their neighbors aren't" {
  bounds = Bounds { low: 1.0, high: 2.0 }
  expect bounds.has(1.0) and bounds.has(2.0)
  expect not bounds.has(each(F32(1).nextafter(0.0), F32(2).nextafter(3.0), F32.nan()))
}
