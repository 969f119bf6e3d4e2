import ./samples

test "the examples are the middle and the ends, and their paths end at their rests" {
  scene = samples.parsed(samples.rear_end_file.replace(": 72", `: "65 to 80"`))
  fits = search.search(scene, 1, 300).fits
  found = speeds.summarize(fits, 0)
  chosen = choose(scene, 1, fits)
  expect chosen.map(example => example.label) == ["typical", "slowest Behind", "fastest Behind"]
  expect speeds.speed_of(chosen[0].fit, 0).is_near(found.median, 0.1)
  expect speeds.speed_of(chosen[1].fit, 0) == found.all.low
  expect speeds.speed_of(chosen[2].fit, 0) == found.all.high
  for example in chosen {
    for car in 0..2 { expect example.paths[car].last() == example.fit.rests[car] }
  }
}
