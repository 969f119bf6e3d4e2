import /src/samples

test "the lanes give the plain version's verdicts, so they lose no fit" (
  seed: u64,
  first: u32,
  count: u8,
) {
  scene = samples.any_scene(seed)
  expect tally(scene, seed, first, count) == plain.tally(scene, seed, first, count)
}

test "they agree on every kind of verdict" {
  var seen = List<plain.Verdict>()
  for seed in 0..20 {
    scene = samples.any_scene(u64(seed))
    expect tally(scene, 1, 1 << 40, 150) == plain.tally(scene, 1, 1 << 40, 150)
    for verdict in plain.verdicts(scene, 1, 1 << 40, 150) { _ = seen.push_unique(verdict) }
  }

  expect seen.size == 9
}

test "they agree on a real scene" {
  scene = samples.crossroads()
  expect tally(scene, 1, 0, 2000) == plain.tally(scene, 1, 0, 2000)
}
