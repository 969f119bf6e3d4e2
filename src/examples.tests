import ./samples
import ./search

test "the examples are the middle and the ends, and their paths end at their rests" {
  scene = samples.rear_end(behind_kmh: "65 to 80")
  fits = Fits { usual: search.search(scene, 1, 300).fits }
  found = speeds.summarize(fits, 0)
  chosen = choose(scene, 1, fits)
  expect chosen.map(example => example.label) == ["typical", "slowest Behind", "fastest Behind"]
  expect chosen[0].fit.version.cars[0].speed_kmh.is_near(found.middle?.median else F32.nan(), 0.1)
  expect chosen[1].fit.version.cars[0].speed_kmh == found.all.low
  expect chosen[2].fit.version.cars[0].speed_kmh == found.all.high
  for example in chosen {
    for car in 0..2 { expect example.paths[car].last() == example.fit.rests[car] }
  }
}

test "the ends may be steered, and the typical version is too only with under 100 usual fits" {
  (count, expected) = each((0, "S2"), (99, "S2"), (100, "7"))

  // The medians are 60 and 30, and the midpoints are 70 and 40.
  usual =
    List.filled_by(count, at => samples.fit_with_speeds(at, if at < 7 { 58.0 } else { 60.0 }, 30.0))
  steered = [(50, 20), (71, 41), (90, 30), (59, 60)].map(
    ((a, b)) => samples.steered_with_speeds(F32(a), F32(b))
  )
  chosen = choose(samples.crossroads(), 1, Fits { usual, steered })
  expect chosen.map(example => "{example.name}").join(" ") == "{expected} S1 S3 S1 S4"
}

test "with few usual fits, one of them is typical if it's nearest to the midpoints" {
  usual = [samples.fit_with_speeds(3, 51.0, 30.0), samples.fit_with_speeds(8, 69.0, 30.0)]
  steered = [samples.steered_with_speeds(50.0, 30.0), samples.steered_with_speeds(90.0, 30.0)]
  expect typical(Fits { usual, steered }) == 1
}
