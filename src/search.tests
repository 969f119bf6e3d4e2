import ./samples

type Few = Size where it <= 40
type Small = Size where 1 <= it <= 20

test "however the work is cut up, the findings are those of one plain loop" (
  seed: u64,
  tries: Few,
  batch: Small,
  wave: Small,
) {
  scene = samples.any_scene(seed)
  verdicts = plain.verdicts(scene, seed, 0, tries)
  findings = search_in_waves(scene, seed, tries, batch, wave)
  expect findings.tried == tries and findings.fits.size + findings.rejected() == tries
  expect findings.no_impact == verdicts.count(verdict => verdict is :no_impact)
  expect findings.misses_several == verdicts.count(verdict => verdict is :misses_several)
  for bound in 0..6 {
    expect findings.misses_one[bound] == verdicts.count(verdict => verdict == :misses_one(bound))
  }

  var fitting = List<Size>()
  for number, verdict in verdicts {
    if verdict is :fits { fitting.push(number) }
  }

  expect findings.fits.map(fit => fit.number) == fitting
}

test "the speeds that fit a straight skid are the textbook's" {
  scene = samples.parsed(samples.rear_end_file.replace(": 72", `: "65 to 80"`))
  speeds = search(scene, 1, 600).fits.map(fit => fit.speeds_kmh[0])

  // The car behind slid 9.7 to 10.7 m, at half of its speed before the impact.
  (slowest, fastest) = (7.2 * F32(9.81 * 9.7).sqrt(), 7.2 * F32(9.81 * 10.7).sqrt())
  expect (speeds.min() else 0.0).is_near(slowest, 0.1)
  expect (speeds.max() else 0.0).is_near(fastest, 0.1)
}

expect tries_after_pilot(each(0, 1, 100)) == 50_000_000
expect tries_after_pilot(1000) == 5_000_000
expect tries_after_pilot(50_000) == 100_000
