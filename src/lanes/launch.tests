import /src/samples

test "each lane's impact is exactly the plain version's" (seed: u64, first: u32, car: CarIndex) {
  scene = samples.any_scene(seed)
  var launches = Launches {}, numbers: [Size; block_size] = [0; block_size]
  for slot in 0..block_size { numbers[slot] = Int(first) + slot * slot }
  launches.launch(scene, car, seed, numbers)
  for slot, number in numbers {
    version = versions.draw(scene, seed, number)
    outcome = impact.collide(scene, version)
    expect (launches.has_impact[slot] == 1) == (outcome is not none)
    motions = outcome else continue
    motion = slide.Slide(scene, version, car, motions[car]).begun().motion
    expect launches.forward[slot] == motion.velocity.x
    expect launches.left[slot] == motion.velocity.y
    expect launches.spin[slot] == motion.spin
  }
}
