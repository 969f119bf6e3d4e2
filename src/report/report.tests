import random
import /src/bounds { Bounds }
import /src/samples
import /src/search { Findings }
import /src/steering/steering { Steered }

fn report_on(scene: Scene, usual: Findings, steered: Steered? = none) -> Text {
  write(scene, 1, Fits { usual: usual.fits, steered: steered?.fits }, Counts { usual, steered })
}

fn report_after(tries: Size, scene: Scene) -> Text {
  report_on(scene, search.search(scene, 1, tries))
}

test "each car's row has its own full range" {
  fits = [samples.fit_with_speeds(0, 61.27, -0.04), samples.fit_with_speeds(1, 48.99, 30.5)]
  rows = speed_ranges(samples.crossroads(), Fits { usual: fits })
    .lines()
    .map(row => row.words().list().join(" "))
  expect rows[1].starts_with("Sedan 48.9 to 61.3 ")
  expect rows[2].starts_with("Hatchback -0.1 to 30.5 ")
}

test "when nothing fits there are no speeds, and there's a clue" {
  stops_short = samples.edited(samples.rear_end_file(), "8.2 +- 0.5", "8.21 to 9")
  (scene, expected) = each(
    (samples.parsed(stops_short), "the most miss Behind rest x. Check that first."),
    (samples.rear_end(behind_kmh: "0"), "The cars never collide."),
    (samples.rear_end(behind_kmh: "90"), "misses at least two bounds."),
  )
  report = report_after(5, scene)
  expect report.contains("NOTHING FITS") and report.contains(expected)
  expect not report.contains("Speed at impact")
}

test "a range that the search cut short has a warning" {
  expect report_after(200, samples.rear_end(behind_kmh: "65 to 72"))
    .contains("WARNING: Behind fits near 72 km/h")
}

test "each end that the fits come near has a warning, by car and low end first" (seed: u64) {
  var rng = random.new(seed), scene = samples.crossroads(), expected = List<Text>()
  var slowest = [F32(0); 2], fastest = [F32(0); 2]
  for index, edit car in scene.cars {
    // The fits span 20 km/h, so an end is near if it's within 2.
    (below, above) = (rng.between(0, 4), rng.between(0, 4))
    width = below + 20 + above
    low = [0, -width, rng.between(-40, 40)][rng.below(3)]
    car.speed_kmh = Bounds { low: F32(low), high: F32(low + width) }
    if low >= 0 and rng.chance(0.5) { car.skid_m = Bounds { low: 5.0, high: 6.0 } }
    slowest[index] = F32(low + below)
    fastest[index] = F32(low + below + 20)

    beyond = "Speeds beyond that weren't tried."
    if below <= 2 {
      expected.push(
        warning(car.name, low, if low == 0 { "Reversing wasn't tried." } else { beyond })
      )
    }

    if above <= 2 { expected.push(warning(car.name, low + width, beyond)) }
  }

  usual = [slowest, fastest].map(speeds => samples.fit_with_speeds(0, speeds[0], speeds[1]))
  fits = if rng.chance(0.5) { Fits { usual, steered: [] } } else { Fits { usual } }
  lines = speed_ranges(scene, fits).lines().map(words_of)
  expect lines[4..] == expected
}

fn warning(name: Str, end_kmh: Int, reason: Str) -> Text {
  "WARNING: {name} fits near {end_kmh} km/h, where the search of its speed ends. {reason}"
}

test "an end that's written -0 is 0" {
  expect report_after(200, samples.rear_end(parked_kmh: "-0 to 1"))
    .contains(warning("Parked", 0, "Reversing wasn't tried.\n"))
}

test "a range from few fits has a warning" {
  expect report_after(99, samples.rear_end()).contains("WARNING: Few versions fit")
  expect not report_after(100, samples.rear_end()).contains("WARNING")
}

test "the limiting measurement is named only when the fits show one" {
  expect report_after(200, samples.rear_end(behind_kmh: "70 to 74"))
    .contains("limits the answer most: Behind rest x\n")
  expect report_after(50, samples.rear_end(behind_kmh: "70 to 74"))
    .contains("It takes 100 fits to say")
  expect report_after(100, samples.rear_end()).contains("No one measurement clearly limits")
}

test "a path's table runs from the impact to the rest" {
  expect report_after(1, samples.rear_end()).contains("""
    Time, s  Behind x, m  y, m  heading, deg  Parked x, m  y, m  heading, deg
       0.00        -2.00  0.00           0.0         2.00  0.00           0.0
       0.50         2.39  0.00           0.0         6.39  0.00           0.0
       1.00         5.55  0.00           0.0         9.55  0.00           0.0
       1.50         7.48  0.00           0.0        11.48  0.00           0.0
       2.00         8.19  0.00           0.0        12.19  0.00           0.0
       2.05         8.19  0.00           0.0        12.19  0.00           0.0
    """)
}

test "without homing in, the hints suggest it" {
  expect report_after(5, samples.rear_end(behind_kmh: "90"))
    .contains("narrow bounds can need more --tries or --home-in.\n")
  expect report_after(5, samples.rear_end())
    .contains("too narrow. Raise --tries or use --home-in.\n")
}

// Returns the report on the rear-end crash without homing in, and with it.
fn both_reports(behind_kmh: Str, tries: Size) -> (Text, Text) {
  scene = samples.rear_end(behind_kmh)
  findings = search.search(scene, 1, tries)
  steered = steering.home_in(scene, 1, findings.fits, rounds: 1)
  (report_on(scene, findings), report_on(scene, findings, steered))
}

fn words_of(line: Str) -> Text { line.words().list().join(" ") }

test "steered fits alone give full ranges and their warnings, but no middle" {
  (usual, homed) = both_reports(behind_kmh: "0 to 72", tries: 1)
  expect usual.contains("NOTHING FITS")
  expect homed.lines()[3..7].map(words_of) == [
    "Behind 70.2 to 72.0 - -",
    "Parked 0.0 to 0.0 - -",
    "A version outside these ranges may still exist.",
    "WARNING: Behind fits near 72 km/h, where the search of its speed ends. Speeds beyond that weren't tried.",
  ]
  expect homed.lines().map(words_of).any(line => line.starts_with("slowest Behind S"))
  expect homed.contains("an S version needs --from")
}

test "homing in leaves the usual middle, ranking, typical version and counts as they were" {
  (usual, homed) = both_reports(behind_kmh: "65 to 80", tries: 600)
  expect usual.contains("1 chance in") and not homed.contains("1 chance in")
  expect usual.lines()[3].words().list()[4..] == homed.lines()[3].words().list()[4..]

  // These are the ranking, the counts and the bounds.
  (before, after) = (usual.split_text("\n\n").list(), homed.split_text("\n\n").list())
  expect before[2].contains("limits the answer most: Behind rest x")
  expect [before[2], before[5], before[6]] == [after[2], after[5], after[7]]
  expect words_of(before[3].lines()[1]) == words_of(after[3].lines()[1])

  [tried, accepted, rejected] = after[6].lines()
      .map(row => row.words().last()?.replace(",", "").to_int() else -1)
    else panic("not three counts")
  expect accepted > 0 and rejected > 0 and tried == accepted + rejected
}

test "when steering finds nothing either, the report says so, with its counts" {
  (_, homed) = both_reports(behind_kmh: "90 to 99", tries: 5)
  expect homed.contains("NOTHING FITS") and not homed.contains("--home-in")
  expect homed.lines().map(words_of).has("Steered versions accepted 0")
}

test "the speeds before braking follow the warnings, with a row for each car in the scene's order" {
  file = samples.with_skid(samples.rear_end_file(), "Parked", "0")
  scene = samples.parsed(samples.with_skid(file, "Behind", `"20 to 22.5"`))
  expect report_on(scene, search.search(scene, 1, 1)).contains("""
    Raise --tries or use --home-in.

    Speed before braking, km/h  All that fit  Skid marks, m
    Behind                      87.9 to 89.7     20 to 22.5
    Parked                        0.0 to 0.0              0

    It takes 100 fits
    """)
}

test "steered fits alone give speeds before braking" {
  file = samples.rear_end_file(behind_kmh: "0 to 72")
  scene = samples.parsed(samples.with_skid(file, "Behind", "20"))
  findings = search.search(scene, 1, 1)
  expect not report_on(scene, findings).contains("before braking")

  homed = report_on(scene, findings, steering.home_in(scene, 1, findings.fits, rounds: 1))
  expect homed.lines()[7..11].map(words_of)
    == ["", "Speed before braking, km/h All that fit Skid marks, m", "Behind 86.4 to 88.0 20", ""]
}
