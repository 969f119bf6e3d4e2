// The report on a search, as plain text.
import unicode
import /src/examples
import /src/fits { Fits, PackedFit }
import /src/influence
import /src/measurements
import /src/scene { Car, Scene }
import /src/skids
import /src/speeds
import /src/versions
import ./counts { Counts }
import ./rounding { fixed, range_text }
import ./tables { bounds_text, path_table }

pub fn write(scene: Scene, seed: u64, fits: Fits, counts: Counts) -> Text {
  // When nothing fits, it says so right under its title, and works out no speeds.
  claim if fits.usual.is_empty() and (fits.steered?.size else 0) == 0 {
    result.starts_with("{scene.title}\n\nNOTHING FITS.")
      and speeds.summarize never called
      and skids.full_range never called
      and examples.choose never called
  } else {
    nothing_fits never called and speed_ranges returned _
  }

  // Its speeds and its examples come from every fit, and its ranking from every usual one.
  claim before speeds.summarize(given, _) { identical(given, fits) }
  claim before examples.choose(_, drawn_from, given) {
    drawn_from == seed and identical(given, fits)
  }

  claim before influence.rank(_, drawn_from, given) {
    drawn_from == seed and identical(given, fits.usual)
  }

  // So do the speeds before braking, each with that car's own marks.
  claim before skids.full_range(shown, drawn_from, given, car, marks_m) {
    identical(shown, scene)
      and drawn_from == seed
      and identical(given, fits)
      and identical(scene.cars[car].skid_m, some(marks_m))
  }

  answer = if fits.is_empty() {
    nothing_fits(scene, fits, counts)
  } else {
    [
      speed_ranges(scene, fits) + skid_ranges(scene, seed, fits),
      ranking(scene, seed, fits.usual),
      example_paths(scene, seed, fits),
    ].join("\n")
  }

  ["{scene.title}\n", answer, counts.tables(scene, seed), stated_bounds(scene)].join("\n")
}

fn speed_ranges(scene: Scene, fits: Fits) -> Text {
  var rows: List<List<Text>> = [["Speed at impact, km/h", "All that fit", "Middle 95%", "Median"]]
  var warnings = ""
  for index in 0..2 {
    car = scene.cars[index]
    found = speeds.summarize(fits, index)
    middle = found.middle.map(known => range_text(known.range)) else "-"
    median = found.middle.map(known => fixed(known.median, 1)) else "-"
    rows.push([car.name, range_text(found.all), middle, median])
    for end in found.ends_reached(car.speed_kmh) { warnings.add(end_warning(car, end)) }
  }

  unicode.format_table(rows, [:left, :right, :right, :right]) + sample_note(fits) + warnings
}

fn end_warning(car: Car, end_kmh: F32) -> Text {
  is_standstill = end_kmh == 0.0 and car.speed_kmh.low == 0.0
  untried = if is_standstill { "Reversing wasn't" } else { "Speeds beyond that weren't" }
  near = end_kmh + 0.0  // This turns -0.0 into 0.0.
  "WARNING: {car.name} fits near {near} km/h, where the search of its speed ends. {untried} tried.\n"
}

fn sample_note(fits: Fits) -> Text {
  if fits.is_homed_in() { return "A version outside these ranges may still exist.\n" }
  if fits.size() < influence.min_fits {
    return "WARNING: Few versions fit, so these ranges are likely too narrow. "
      + "Raise --tries or use --home-in.\n"
  }

  // Of n + 1 fits, each is as likely as any other to be the slowest or the fastest.
  odds = ((fits.size() + 1) / 2).with_commas()
  "Another version that fits has about 1 chance in {odds} of being outside a car's full range.\n"
}

// Returns the table after a blank line, or nothing if neither car has skid marks.
fn skid_ranges(scene: Scene, seed: u64, fits: Fits) -> Text {
  var rows: List<List<Text>> = [["Speed before braking, km/h", "All that fit", "Skid marks, m"]]
  for index in 0..2 {
    car = scene.cars[index]
    marks_m = car.skid_m else continue
    found = skids.full_range(scene, seed, fits, index, marks_m)
    rows.push([car.name, range_text(found), "{marks_m}"])
  }

  if rows.size == 1 { "" } else { "\n" + unicode.format_table(rows, [:left, :right, :right]) }
}

fn ranking(scene: Scene, seed: u64, fits: [PackedFit]) -> Text {
  if fits.size < influence.min_fits {
    return "It takes {influence.min_fits} fits to say which measurement limits the answer most.\n"
  }

  ranked = influence.rank(scene, seed, fits)
  most = ranked.first() else return "No one measurement clearly limits the answer most.\n"
  var rows: List<List<Text>> = [
    ["If it were known closely, it narrows", scene.cars[0].name, scene.cars[1].name],
  ]
  for found in ranked.first_items(5) {
    percents = found.cars.map(spread => "{fixed(spread.narrowing() * 100.0, 0)}%")
    rows.push([found.measurement.label(scene), percents[0], percents[1]])
  }

  "The measurement that limits the answer most: {most.measurement.label(scene)}\n"
    + unicode.format_table(rows, [:left, :right, :right])
}

fn example_paths(scene: Scene, seed: u64, fits: Fits) -> Text {
  chosen = examples.choose(scene, seed, fits)
  var rows: List<List<Text>> = [["Examples", "Version"]]
  for car in scene.cars { rows[0].extend(["{car.name} km/h", "turns, deg"]) }
  for example in chosen {
    var row: List<Text> = [example.label, "{example.name}"]
    for car, drawn in example.fit.version.cars {
      turn = example.fit.rests[car].heading_deg - drawn.heading_deg
      row.extend([fixed(drawn.speed_kmh, 1), fixed(turn, 0)])
    }

    rows.push(row)
  }

  // A version's number means nothing without its seed.
  options = if seed == versions.default_seed { "--replay" } else { "--seed {seed} --replay" }
  saved = if fits.all_steered().is_empty() { "" } else { "; an S version needs --from and the CSV" }
  unicode.format_table(rows, [:left, :right, :right, :right, :right, :right])
    + "\nPaths of the {chosen[0].label} version ({options} VERSION prints any other{saved})\n"
    + path_table(scene, chosen[0].paths, steps_per_row: 50)
}

fn nothing_fits(scene: Scene, fits: Fits, counts: Counts) -> Text {
  claim result.starts_with("NOTHING FITS.")

  remedy = if fits.is_homed_in() { "--tries" } else { "--tries or --home-in" }
  verdict = """
    NOTHING FITS. No version that was tried meets every bound, so there are no speeds to report.
    No bound was loosened. A fit may still exist: narrow bounds can need more {remedy}.

    """
  lead_in = if fits.is_homed_in() {
    "Steering found no fit either. In the usual search:\n"
  } else {
    ""
  }

  verdict + lead_in + counts.clue(scene)
}

// Lists all that the search assumed, since some of it may be a default.
fn stated_bounds(scene: Scene) -> Text {
  var rows: List<List<Text>> = [["Bounds used"]]
  for measurement in measurements.all() {
    rows.push([measurement.label(scene), bounds_text(scene, measurement)])
  }

  for car in scene.cars {
    locked = car.locked_wheels.map(wheel => wheel.name).join(", ")
    rows.push(["{car.name} length, width", "{car.length_m}, {car.width_m} m"])
    rows.push([
      "{car.name} wheelbase, track",
      "{fixed(car.wheelbase(), 2)}, {fixed(car.track(), 2)} m",
    ])
    rows.push(["{car.name} locked wheels", if locked.is_empty() { "none" } else { locked }])
  }

  unicode.format_table(rows, [])
}
