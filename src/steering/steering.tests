import sim
import tasks
import /src/samples
import /src/search
import /src/versions

test "steering gives up unaided if nothing fits" {
  expect find(samples.rear_end(behind_kmh: "0"), 1) is none
}

test "a version that doesn't fit is never confirmed" {
  scene = samples.rear_end(behind_kmh: "90")
  sim.allow_panics(1)
  expect tasks.isolated(() => confirm(scene, versions.draw(scene, 1, 0))) fails tasks.StopReport {
    ..,
  }
}

fn speeds_of(steered: Steered, car: Int) -> (F32, F32) {
  speeds = steered.fits.map(fit => fit.version.cars[car].speed_kmh)
  (speeds.min() else panic("nothing fits"), speeds.max() else panic("nothing fits"))
}

test "homing in reaches the textbook's ends for a straight skid, with or without a usual fit" {
  scene = samples.rear_end(behind_kmh: "0 to 150")
  usual = search.search(scene, 1, each(0, 100)).fits
  (slowest, fastest) = speeds_of(home_in(scene, 1, usual, rounds: 1), 0)

  // The car behind slid 9.7 to 10.7 m, at half of its speed before the impact.
  expect slowest.is_near(7.2 * F32(9.81 * 9.7).sqrt(), 0.03)
  expect fastest.is_near(7.2 * F32(9.81 * 10.7).sqrt(), 0.03)
}

test "homing in stops just inside the ends of the searched speeds" {
  scene = samples.rear_end(behind_kmh: "71 to 73")
  (slowest, fastest) = speeds_of(home_in(scene, 1, [], rounds: 1), 0)
  expect 71.0 < slowest < 71.001 and 72.999 < fastest < 73.0
}

test "homing in pushes the second car's speed too" {
  scene = samples.rear_end(parked_kmh: "-20 to 20")
  (slowest, fastest) = speeds_of(home_in(scene, 1, [], rounds: 1), 1)
  expect (72.0 + slowest).is_near(7.2 * F32(9.81 * 9.7).sqrt(), 0.03)
  expect (72.0 + fastest).is_near(7.2 * F32(9.81 * 10.7).sqrt(), 0.03)
}

test "when nothing fits, every steered version is rejected" {
  scene = samples.rear_end(behind_kmh: "90 to 99")
  steered = home_in(scene, 1, [], rounds: 1)
  expect steered.fits.is_empty() and steered.tried == steered.rejected and steered.tried > 0
}
