import /src/plain
import /src/samples
import /src/versions { Version }

fn walks(scene: Scene, seed: u64, count: Size) -> List<Values> {
  List
    .filled_by(count, at => {
      var walk = Walk(scene, random.stream(seed, at))
      walk.find()
    })
    .filter_map(found => found)
}

fn is_accepted(scene: Scene, version: Version) -> Bool {
  plain.rests(scene, version) is some(rests) and plain.accepts(scene, version, rests)
}

test "over a third of walks find a fit where 50 million random versions find none" {
  scene = samples.surveyed()
  found = walks(scene, 1, 30)
  expect found.size > 10 and found.all(values => is_accepted(scene, Version.of(values)))
}

test "over a third of walks find a fit though one car rolls on for 120 m" {
  expect walks(samples.glancing(), 1, 9).size > 3
}

test "a walk finds the one speed that a straight skid allows" {
  file =
    samples.edited(samples.rear_end_file(behind_kmh: "0 to 500"), "8.2 +- 0.5", "8.194 +- 0.001")
  found = walks(samples.parsed(file), 1, 3)
  expect found.size == 3
    and found.all(values => Version.of(values).cars[0].speed_kmh.is_near(72.0, 0.02))
}

test "in any scene, a walk accepts only fits, and counts what it tries" (seed: u64) {
  scene = samples.any_scene(seed)
  var walk = Walk(scene, random.new(seed))
  found = walk.find()
  expect walk.trials.accepted.all(version => is_accepted(scene, version))
  expect walk.trials.tried == walk.trials.accepted.size + walk.trials.rejected
  if found is some(values) { expect walk.trials.accepted.has(Version.of(values)) }
}

test "a walk gives up if the cars never collide, or nothing can be changed" {
  scene = samples.rear_end(behind_kmh: each("-9 to 0", "90"))
  expect walks(scene, 1, 2).is_empty()
}

test "from a fit, walks find others in which either car makes a whole turn more or fewer" {
  scene = samples.glancing()
  fit = walks(scene, 1, 9).first_where(values => whole_turns(scene, values) == [-1, 0])
    else panic("no fit")
  found = List.filled_by(24, at => {
    var walk = Walk(scene, random.stream(2, at))
    walk.find_respun(fit)
  })

  turns = found.filter_map(values => whole_turns(scene, try values))
  expect turns.has([0, 0]) and turns.has([-1, 1]) and not turns.has([-1, 0])
}

// In the glancing crash, each car ends up within 60° of the way that it faced.
fn whole_turns(scene: Scene, values: Values) -> List<Int> {
  version = Version.of(values)
  expect is_accepted(scene, version)
  rests = plain.rests(scene, version) else panic("no impact")
  [0, 1].map(car => {
    turned_deg = rests[car].heading_deg - version.cars[car].heading_deg
    (turned_deg / 360.0).round().to_int() else panic("a heading is finite")
  })
}
