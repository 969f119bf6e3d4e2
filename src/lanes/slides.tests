import /src/plain
import /src/samples
import /src/scene { Scene }
import /src/versions

fn expect_plain_rests(scene: Scene, seed: u64, count: Size) {
  var blocks = List.filled(count.ceil_div(lane_count), Block {})
  for at, edit block in blocks { block.launch(scene, seed, at * lane_count) }

  var queue = List<Size>(), expected = List<[Pose; 2]>()
  for number in 0..count {
    expected.push(plain.rests(scene, versions.draw(scene, seed, number)) else continue)
    queue.push(number)
  }

  for car in 0..2 {
    expect rests(scene.cars[car], car, blocks, queue) == expected.map(poses => poses[car])
  }
}

test "each lane's car stops exactly where the plain version's does" (seed: u64, count: u8) {
  expect_plain_rests(samples.any_scene(seed), seed, count)
}

test "lanes that are refilled many times" { expect_plain_rests(samples.crossroads(), 1, 500) }

test "a touch so light that the cars barely move, or don't" {
  expect_plain_rests(samples.parsed(samples.rear_end_file.replace(": 72", `: "0 to 0.4"`)), 1, 100)
}
