import /src/samples
import /src/versions

test "each lane's impact is exactly the plain version's" (seed: u64, first: u32) {
  scene = samples.any_scene(seed)
  var block = Block {}, numbers: [Size; block_size] = [0; block_size]
  for slot in 0..block_size { numbers[slot] = Int(first) + slot * slot }
  block.launch(scene, seed, numbers)
  for slot, number in numbers {
    version = versions.draw(scene, seed, number)
    outcome = impact.collide(scene, version)
    expect (block.has_impact[slot] == 1) == (outcome is not none)
    motions = outcome else continue
    for car in 0..2 {
      launches = block.cars[car]
      motion = slide.Slide(scene, version, car, motions[car]).begun().motion
      expect launches.forward[slot] == motion.velocity.x
      expect launches.left[slot] == motion.velocity.y
      expect launches.spin[slot] == motion.spin
    }
  }
}
