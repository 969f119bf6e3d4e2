import /src/plain
import /src/samples

test "each count is on its own row" (seed: u64) {
  scene = samples.any_scene(seed)
  expected = plain.tally(scene, seed, 0, 60)
  (fits, one) = (expected.fits.size, expected.misses_one)
  rows = usual_table(scene, seed, search.search(scene, seed, 60)).lines()
  expect rows.map(row => row.words().last()?.to_int() else -1)
    == [60, fits, 60 - fits, expected.no_impact, expected.misses_several] + one.map(n => Int(n))
}
