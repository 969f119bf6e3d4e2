import /src/plain
import /src/samples
import /src/versions { Version }

fn walks(scene: Scene, seed: u64, count: Size) -> List<Values> {
  List
    .filled_by(count, at => {
      var walk = Walk(scene, random.stream(seed, at))
      walk.find()
    })
    .filter_map(found => found)
}

fn is_accepted(scene: Scene, version: Version) -> Bool {
  plain.rests(scene, version) is some(rests) and plain.accepts(scene, version, rests)
}

test "over a third of walks find a fit where 50 million random versions find none" {
  scene = samples.surveyed()
  found = walks(scene, 1, 30)
  expect found.size > 10 and found.all(values => is_accepted(scene, Version.of(values)))
}

test "over a third of walks find a fit though one car rolls on for 120 m" {
  expect walks(samples.glancing(), 1, 9).size > 3
}

test "a walk finds the one speed that a straight skid allows" {
  file =
    samples.rear_end_file.replace(": 72", `: "0 to 500"`).replace("8.2 +- 0.5", "8.194 +- 0.001")
  found = walks(samples.parsed(file), 1, 3)
  expect found.size == 3 and found.all(values => values[6].is_near(72.0, 0.02))
}

test "in any scene, a walk accepts only fits, and counts what it tries" (seed: u64) {
  scene = samples.any_scene(seed)
  var walk = Walk(scene, random.new(seed))
  found = walk.find()
  expect walk.trials.accepted.all(version => is_accepted(scene, version))
  expect walk.trials.tried == walk.trials.accepted.size + walk.trials.rejected
  if found is some(values) { expect walk.trials.accepted.has(Version.of(values)) }
}

test "a walk gives up if the cars never collide, or nothing can be changed" {
  scene = samples.parsed(samples.rear_end_file.replace(": 72", each(`: "-9 to 0"`, ": 90")))
  expect walks(scene, 1, 2).is_empty()
}
