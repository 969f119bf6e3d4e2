import ./samples
import ./search

expect ticks(Bounds { low: -3.2, high: 16.0 })
  == [-2.0, 0.0, 2.0, 4.0, 6.0, 8.0, 10.0, 12.0, 14.0, 16.0]

expect ticks(Bounds { low: 55.0, high: 78.0 }) == [55.0, 60.0, 65.0, 70.0, 75.0]

test "north is up, and east is to the right" {
  panel = Panel {
    left: 70.0,
    x: Bounds { low: 0.0, high: 10.0 },
    y: Bounds { low: 0.0, high: 10.0 },
  }

  expect panel.points([Vector { x: 0.0, y: 0.0 }, Vector { x: 10.0, y: 10.0 }]) == "70,590 570,90"
}

test "any findings can be drawn, with a dot for each fit" (seed: u64) {
  scene = samples.any_scene(seed)
  fits = search.search(scene, seed, 20).fits
  svg = draw(scene, seed, Fits { usual: fits })
  expect svg.count("<circle") == fits.size and svg.contains("Nothing fits") == fits.is_empty()
  expect not svg.contains("NaN") and not svg.contains("Infinity")
}

test "a name can't add markup" {
  scene = samples.parsed(samples.edited(samples.rear_end_file(), "Parked", "<b>&"))
  expect draw(scene, 1, Fits { usual: search.search(scene, 1, 1).fits })
    .contains("&lt;b&gt;&amp;, km/h")
}

test "steered fits are rings, and their paths are dashed" {
  usual = List.filled(each(0, 2), samples.fit_with_speeds(0, 70.0, 30.0))
  steered = List.filled_by(
    each(1, max_dots + 1),
    at => samples.steered_with_speeds(40.0 + F32(at) / 50.0, 20.0),
  )
  svg = draw(samples.crossroads(), 1, Fits { usual, steered })
  circles = svg.lines().filter(row => row.starts_with("<circle"))
  expect circles.count(row => row.contains("fill='none'")) == min(steered.size, max_dots)
  expect circles.count(row => not row.contains("fill='none'")) == usual.size
  expect svg.contains("of {steered.size.with_commas()} steered fits") and svg.contains("dasharray")
  expect not svg.contains("Nothing fits")
}
