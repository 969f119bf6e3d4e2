import sim
import tasks
import /src/samples
import /src/versions

test "steering gives up unaided if nothing fits" {
  expect find(samples.parsed(samples.rear_end_file.replace(": 72", ": 0")), 1) is none
}

test "a version that doesn't fit is never confirmed" {
  scene = samples.parsed(samples.rear_end_file.replace(": 72", ": 90"))
  sim.allow_panics(1)
  expect tasks.isolated(() => confirm(scene, versions.draw(scene, 1, 0))) fails tasks.StopReport {
    ..,
  }
}
