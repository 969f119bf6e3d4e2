import /src/plain
import /src/samples
import /src/versions

fn expect_plain_rests(scene: Scene, seed: u64, count: Size) {
  var expected = Map<Size, [Pose; 2]>()
  for number in 0..count {
    expected[number] = plain.rests(scene, versions.draw(scene, seed, number)) else continue
  }

  for car in 0..2 {
    var slides = Slides(scene, car, Reach(scene, scene.cars[car], :none_at_all), 16)
    var endings = List<Ending>()
    for number, _ in expected { slides.add(Job { number }) }
    while not slides.is_idle() { slides.advance(scene, seed, edit endings) }
    expect slides.misses_several == 0

    found = endings.map(ending => (ending.job.number, ending.rest else panic("it's still moving")))
    expect found.sorted_by(rest => rest.0) == expected.map((number, poses) => (number, poses[car]))
  }
}

test "each lane's car stops exactly where the plain version's does" (seed: u64, count: u8) {
  expect_plain_rests(samples.any_scene(seed), seed, count)
}

test "lanes that are refilled many times still give the plain version's rests" {
  expect_plain_rests(samples.crossroads(), 1, 500)
}

test "lanes give the plain version's rests for cars that barely move, or don't" {
  expect_plain_rests(samples.rear_end(behind_kmh: "0 to 0.4"), 1, 100)
}
