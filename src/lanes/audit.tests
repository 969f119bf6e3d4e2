import /src/samples

fn fair_reaches(scene: Scene) -> [Reach; 2] {
  [Reach(scene, scene.cars[0], :fair), Reach(scene, scene.cars[1], :fair)]
}

test "a scene's own bounds pass, whether or not its cars collide" (seed: u64) {
  scene = samples.any_scene(seed)
  reaches = fair_reaches(scene)
  for number in 0..10 { expect passes(scene, reaches, seed, number) }
}

test "a bound that's made for a car with one more locked wheel fails" {
  (scene, car) = (samples.crossroads(), each(0, 1))
  var reaches = fair_reaches(scene), other = copy scene.cars[car]
  expect every number in 0..20 { passes(scene, reaches, 1, number) }

  other.locked_wheels.push(:rear_right)
  reaches[car] = Reach(scene, other, :fair)
  expect any number in 0..20 { not passes(scene, reaches, 1, number) }
}
