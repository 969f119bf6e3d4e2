import sim
import tasks
import ./reach/reach { Reach }
import ./samples

type Few = Size where it <= 40
type Small = Size where 1 <= it <= 20

test "however the work is cut up, the findings are those of one plain loop" (
  seed: u64,
  tries: Few,
  batch: Small,
  wave: Small,
) {
  scene = samples.any_scene(seed)
  verdicts = plain.verdicts(scene, seed, 0, tries)
  findings = search_in_waves(scene, Plan(scene, seed, tries), seed, tries, batch, wave)
  expect findings.tried == tries and findings.fits.size + findings.rejected() == tries
  expect findings.no_impact == verdicts.count(verdict => verdict is :no_impact)
  expect findings.misses_several == verdicts.count(verdict => verdict is :misses_several)
  for bound in 0..6 {
    expect findings.misses_one[bound] == verdicts.count(verdict => verdict == :misses_one(bound))
  }

  var fitting = List<Size>()
  for number, verdict in verdicts {
    if verdict is :fits { fitting.push(number) }
  }

  expect findings.fits.map(fit => fit.number) == fitting
}

test "the speeds that fit a straight skid are the textbook's" {
  scene = samples.rear_end(behind_kmh: "65 to 80")
  speeds = search(scene, 1, 600).fits.map(fit => fit.speeds_kmh[0])

  // The car behind slid 9.7 to 10.7 m, at half of its speed before the impact.
  (slowest, fastest) = (7.2 * F32(9.81 * 9.7).sqrt(), 7.2 * F32(9.81 * 10.7).sqrt())
  expect (speeds.min() else 0.0).is_near(slowest, 0.1)
  expect (speeds.max() else 0.0).is_near(fastest, 0.1)
}

test "a search that would lose its fits stops, and doesn't say that nothing fits" {
  var scene = samples.rear_end()
  reaches = [Reach(scene, scene.cars[0], :fair), Reach(scene, scene.cars[1], :fair)]
  plan = Plan { reaches, order: :first_then_second }

  // These cars roll on for much farther than the plan allows.
  for edit car in scene.cars { car.locked_wheels = [] }
  scene = samples.pinned(scene, 1, 0) else panic("no impact")
  expect plain.verdicts(scene, 1, 0, 1) == [:fits]
  expect tally(scene, plan, 1, 1, 1, 1).fits.is_empty()

  sim.allow_panics(1)
  expect tasks.isolated(
    () => search_in_waves(scene, plan, 1, 1, 1, 1).tried
  ) fails tasks.StopReport { .. }
}

expect audit_size(50_000_000) == 221 and audit_size(1) == 1

expect tries_after_pilot(each(0, 1, 100)) == 50_000_000
expect tries_after_pilot(1000) == 5_000_000
expect tries_after_pilot(50_000) == 100_000
