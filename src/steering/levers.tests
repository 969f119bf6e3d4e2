import random

fn total_cost(levers: [Lever], misses: Offsets, moves: [F64]) -> F64 {
  var left = copy misses, sum = 0.0
  for at, lever in levers {
    for bound, effect in lever.effect { left[bound] += effect * moves[at] }
    sum += lever.cost * moves[at].powi(2)
  }

  sum + left.sum(miss => miss * miss)
}

// The effects are much alike, so that only levers that move together get far. Many start at a
// limit.
fn any_levers(edit rng: random.Rng) -> List<Lever> {
  shared = List.filled_by(6, _ => 100.0 * rng.float())
  List.filled_by(rng.between(0, 24), _ => {
    var effect: Offsets = [0.0; 6]
    size = rng.float() - 0.5
    for bound in 0..6 { effect[bound] = size * shared[bound] + rng.float() - 0.5 }
    (low, high) = (min(0.3 - rng.float(), 0.0), max(rng.float() - 0.3, 0.0))
    Lever { effect, cost: 0.1.pow(6.0 * rng.float()), low, high }
  })
}

test "the best moves are within their limits, and no others cost less" (seed: u64) {
  var rng = random.new(seed), misses: Offsets = [0.0; 6]
  levers = any_levers(edit rng)

  // These moves would leave no miss, unless some is added.
  planted = levers.map(lever => lever.low + (lever.high - lever.low) * rng.float())
  for at, lever in levers {
    for bound, effect in lever.effect { misses[bound] -= effect * planted[at] }
  }

  if rng.chance(0.5) { misses[rng.below(6)] += 10.0 }

  best = best_moves(levers, misses)
  for at, lever in levers { expect lever.low - 1e-12 <= best[at] <= lever.high + 1e-12 }

  least = total_cost(levers, misses, best)
  expect least <= total_cost(levers, misses, planted) + 1e-6
  for at, lever in levers {
    for nudge in [-1e-3, 1e-3] {
      var other = copy best
      other[at] = (best[at] + nudge).clamp(lever.low, lever.high)
      expect least <= total_cost(levers, misses, other) + 1e-6
    }
  }
}
