import random
import /src/samples

test "the upper bound covers a peak in any direction, and adds little to it" (seed: u64) {
  var rng = random.new(seed)
  peak = samples.any_direction(edit rng)

  // This is 1 at the peak, and falls by 10 for each unit of distance from it or from its opposite.
  found = upper_bound(5, 0.001, patches => {
    var bounds: Lanes = [0.0; lane_count]
    for k in 0..lane_count {
      (x, y, z) = (patches.forward[k], patches.left[k], patches.spin[k])
      distance = min(
        (x - peak[0]).hypot(y - peak[1]).hypot(z - peak[2]),
        (x + peak[0]).hypot(y + peak[1]).hypot(z + peak[2]),
      )
      bounds[k] = 1.0 - 10.0 * (distance - patches.radius[k])
    }

    bounds
  })

  expect 1.001 <= found < 1.02
}

expect upper_bound(2, 0.1, _ => [F32.nan(); lane_count]) == F32.infinity()
