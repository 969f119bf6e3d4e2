import /src/samples

test "each lane's impact is exactly the plain version's" (seed: u64, first: u32) {
  scene = samples.any_scene(seed)
  var block = Block {}
  block.launch(scene, seed, first)
  for lane in 0..lane_count {
    version = versions.draw(scene, seed, Int(first) + lane)
    outcome = impact.collide(scene, version)
    expect (block.has_impact[lane] == 1) == (outcome is not none)
    motions = outcome else continue
    for car in 0..2 {
      launches = block.cars[car]
      expect launches.forward[lane] == motions[car].velocity.x
      expect launches.left[lane] == motions[car].velocity.y
      expect launches.spin[lane] == motions[car].spin
    }
  }
}
