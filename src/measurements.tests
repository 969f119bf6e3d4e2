import ./samples
import ./versions

test "the measurements that a version misses are those of its verdict" (seed: u64) {
  scene = samples.any_scene(seed)
  for number in 0..8 {
    version = versions.draw(scene, seed, number)
    rests = plain.rests(scene, version) else continue
    missed = all()
      .filter(each_one => not each_one.bounds(scene).has(each_one.value(scene, version, rests)))
    match plain.judge(scene, rests) {
      :fits => expect missed.is_empty()
      :misses_one(bound) => expect missed == [of_rest_bound(bound)]
      :misses_several | :no_impact => expect missed.size > 1
    }
  }
}

test "each measurement has its own label and its own value" {
  scene = samples.crossroads()
  version = versions.draw(scene, 1, 0)
  rests = plain.rests(scene, version) else panic("no impact")
  expect Set.of(all().map(measurement => measurement.label(scene))).size == 24
  expect Set.of(all().map(measurement => measurement.value(scene, version, rests).bits())).size
    == 24
  expect of_rest_bound(4).label(scene) == "Hatchback rest y"
}

test "a version's values are in the order of the starting measurements" (seed: u64) {
  scene = samples.crossroads()
  version = versions.draw(scene, seed, 0)
  rests = samples.fit_with_speeds(0, 0.0, 0.0).rests
  expect starting().map(measurement => measurement.value(scene, version, rests))
    == version.values()[..]
  expect Version.of(version.values()) == version
}
