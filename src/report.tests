import ./samples

fn report_with(before: Str, after: Str, tries: Size) -> Text {
  scene = samples.parsed(samples.rear_end_file.replace(before, after))
  write(scene, 1, search.search(scene, 1, tries))
}

expect range_text(Bounds { low: 50.09, high: 60.01 }) == "50.0 to 60.1"
expect range_text(Bounds { low: -3.01, high: -0.01 }) == "-3.1 to 0.0"

test "every speed that a scene allows is printed as it is" {
  for tenths in -5000..=5000 {
    expect tenths_text(tenths) == (F64(tenths) / 10.0).to_fixed(1)
  }
}

test "each car's row has its own full range" {
  fits = [samples.fit_with_speeds(0, 61.27, -0.04), samples.fit_with_speeds(1, 48.99, 30.5)]
  rows = speed_ranges(samples.crossroads(), Fits { usual: fits })
    .lines()
    .map(row => row.words().list().join(" "))
  expect rows[1].starts_with("Sedan 48.9 to 61.3 ")
  expect rows[2].starts_with("Hatchback -0.1 to 30.5 ")
}

test "each count is on its own row" (seed: u64) {
  scene = samples.any_scene(seed)
  expected = plain.tally(scene, seed, 0, 60)
  (fits, one) = (expected.fits.size, expected.misses_one)
  rows = counts(scene, seed, search.search(scene, seed, 60)).lines()
  expect rows.map(row => row.words().last()?.to_int() else -1)
    == [60, fits, 60 - fits, expected.no_impact, expected.misses_several] + one.map(n => Int(n))
}

test "a printed range covers the real one, by less than a tenth at each end" (a: i32, b: i32) {
  range = Bounds { low: F32(min(a, b)) / 5e6, high: F32(max(a, b)) / 5e6 }
  (low, some(high)) = range_text(range).cut_text(" to ") else panic("not a range")
  expect 0.0 <= F64(range.low) - (low.to_float() else F64.nan()) < 0.1
  expect 0.0 <= (high.to_float() else F64.nan()) - F64(range.high) < 0.1
}

test "when nothing fits there are no speeds, and there's a clue" {
  (before, after, expected) = each(
    (`"8.2 +- 0.5"`, `"8.21 to 9"`, "the most miss Behind rest x. Check that first."),
    (": 72", ": 0", "The cars never collide."),
    (": 72", ": 90", "misses at least two bounds."),
  )
  report = report_with(before, after, 5)
  expect report.contains("NOTHING FITS") and report.contains(expected)
  expect not report.contains("Speed at impact")
}

test "a range that the search cut short has a warning" {
  expect report_with(": 72", `: "65 to 72"`, 200).contains("WARNING: Behind fits near 72 km/h")
}

test "a range from few fits has a warning" {
  expect report_with(": 72", ": 72", 99).contains("WARNING: Few versions fit")
  expect not report_with(": 72", ": 72", 100).contains("WARNING")
}

test "the limiting measurement is named only when the fits show one" {
  expect report_with(": 72", `: "70 to 74"`, 200)
    .contains("limits the answer most: Behind rest x\n")
  expect report_with(": 72", `: "70 to 74"`, 50).contains("It takes 100 fits to say")
  expect report_with(": 72", ": 72", 100).contains("No one measurement clearly limits")
}

test "a replay says that a version fits exactly when the search accepted it" (seed: u64) {
  scene = samples.any_scene(seed)
  accepted = search.search(scene, seed, 6).fits.map(fit => fit.number)
  for number in 0..6 {
    (text, fits) = replay(scene, versions.draw(scene, seed, number), Name { number }, "a test")
    expect fits == accepted.has(number)
    expect fits == not (text.contains("MISSED") or text.contains("don't collide"))
  }
}

test "a path's table runs from the impact to the rest" {
  expect report_with(": 72", ": 72", 1).contains("""
    Time, s  Behind x, m  y, m  heading, deg  Parked x, m  y, m  heading, deg
       0.00        -2.00  0.00           0.0         2.00  0.00           0.0
       0.50         2.39  0.00           0.0         6.39  0.00           0.0
       1.00         5.55  0.00           0.0         9.55  0.00           0.0
       1.50         7.48  0.00           0.0        11.48  0.00           0.0
       2.00         8.19  0.00           0.0        12.19  0.00           0.0
       2.05         8.19  0.00           0.0        12.19  0.00           0.0
    """)
}
