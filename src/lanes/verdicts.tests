import /src/samples

test "the lanes give the plain version's verdicts, so they lose no fit" (
  seed: u64,
  first: u32,
  count: u8,
) {
  scene = samples.any_scene(seed)
  expect verdicts(scene, seed, first, count) == plain.verdicts(scene, seed, first, count)
}

test "they agree on every kind of verdict" {
  var seen = List<Verdict>()
  for seed in 0..20 {
    scene = samples.any_scene(u64(seed))
    found = verdicts(scene, 1, 1 << 40, 150)
    expect found == plain.verdicts(scene, 1, 1 << 40, 150)
    for verdict in found { _ = seen.push_unique(verdict) }
  }

  expect seen.size == 9
}

test "they agree on a real scene" {
  scene = samples.crossroads()
  expect verdicts(scene, 1, 0, 2000) == plain.verdicts(scene, 1, 0, 2000)
}
