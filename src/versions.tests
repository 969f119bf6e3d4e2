import ./samples

// Returns how far through its bounds each value is, from 0 to 1.
fn positions(scene: Scene, version: Version) -> List<F32> {
  var pairs: List<(Bounds, F32)> = [
    (scene.grip, version.grip),
    (scene.impact.x_m, version.x_m),
    (scene.impact.y_m, version.y_m),
    (scene.impact.direction_deg, version.direction_deg),
    (scene.impact.bounce, version.bounce),
    (scene.impact.friction, version.friction),
  ]
  for index, car in scene.cars {
    drawn = version.cars[index]
    pairs.extend([
      (car.speed_kmh, drawn.speed_kmh),
      (car.mass_kg, drawn.mass_kg),
      (car.heading_deg, drawn.heading_deg),
      (car.rolling_drag, drawn.rolling_drag),
      (car.contact.forward_m, drawn.forward_m),
      (car.contact.left_m, drawn.left_m),
    ])
  }

  pairs.map(((bounds, value)) => (value - bounds.low) / bounds.width())
}

// This is SplitMix64's published first output for the seed 1234567.
expect mix(1_234_567 +% golden_gamma) == 6_457_827_717_110_365_317

test "values cover their bounds evenly, and none follows another or the next version's" {
  scene = samples.crossroads()
  rows = List.filled_by(2000, number => {
    positions(scene, draw(scene, 1, number)) + positions(scene, draw(scene, 1, number + 1))
  })

  for first in 0..18 {
    expect rows.all(row => 0.0 <= row[first] <= 1.0)
    expect rows.any(row => row[first] < 0.01) and rows.any(row => row[first] > 0.99)
    for second in first + 1..36 {
      // A quarter of the rows should have both in their lower half.
      expect 420 < rows.count(row => row[first] < 0.5 and row[second] < 0.5) < 580
    }
  }
}

test "a version starts within its bounds, and depends on the seed" (seed: u64, number: Size) {
  scene = samples.crossroads()
  expect draw(scene, seed, number).starts_within(scene)
  expect draw(scene, seed, number) != draw(scene, seed +% 1, number)
}

test "an exact measurement is drawn exactly" (number: Size) {
  scene = Scene { ..samples.crossroads(), grip: Bounds { low: 0.7, high: 0.7 } }
  expect draw(scene, 1, number).grip == 0.7
}

test "a name is read as it's written" (name: Name) { expect Name.read("{name}") == name }

expect Name.read("S7") == Name { number: 7, is_steered: true }
expect Name.read(each("", "S", "s7", "S-7", "SS7", "-7", "7.0", "7 ")) is none
