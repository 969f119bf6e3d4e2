import ./samples

fn overlap_of(text: Str, scene: Scene) -> Overlap {
  (Question.read(text) else panic("not a question")).overlap(scene)
}

expect Question.read("A=B=7 +- 1") == Question { name: "A=B", speeds: "7 +- 1" }

expect Question.read(each("Sedan", "Sedan=", "Sedan=fast", "Sedan=NaN")) is none

expect overlap_of("Sedan=60 to 50", samples.crossroads()) fails Unanswerable {
  message: "--could: LOW can't be above HIGH",
}

test "the overlap is the speeds in both, even if that's just one" {
  (asked, expected) = each(
    ("0 to 57", "20 to 57"),
    ("100 +- 20", "80 to 110"),
    ("-9000 to 9000", "20 to 110"),
    ("68", "68"),
    ("110 to 130", "110"),
  )
  expect "{overlap_of("Sedan={asked}", samples.crossroads()).speeds_kmh}" == expected
}

test "a question needs a car of the scene's, and some of its speeds" {
  expect overlap_of("sedan=50", samples.crossroads()) fails Unanswerable { .. }
  expect overlap_of(
    each("Sedan=19.9", "Hatchback=91 to 99"),
    samples.crossroads(),
  ) fails Unanswerable { .. }
}

test "an answer is at the speeds asked about, whether or not it took steering" {
  (scene, asked) = each(
    (samples.surveyed(), "Hatchback=0 to 27"),
    (samples.rear_end(behind_kmh: "0 to 99"), "Behind=73 to 73.5"),
  )
  overlap = overlap_of(asked, scene)
  fit = overlap.answer(scene, 1, 1) else panic("nothing fits")
  expect overlap.speeds_kmh.has(fit.version.cars[overlap.car].speed_kmh)
}
