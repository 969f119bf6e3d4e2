// Least squares within limits, by Stark and Parker's method: it solves exactly for the levers that
// are free, holds one that reaches its limit, and lets go of one that would move back inside.
import /src/plain { rest_bound_count }
import ./offsets { Offsets, no_offsets }

// Moving it by x, from `low` to `high`, adds x times `effect` to the misses and costs `cost` × x².
pub data Lever { effect: Offsets, cost: F64, low: F64, high: F64 }

// Rounding could hold and free one lever forever. Otherwise it seldom takes 100 passes.
const max_passes = 1000

// Returns the moves that leave the least sum of their costs and the squares of the misses.
pub fn best_moves(levers: [Lever], misses: Offsets) -> List<F64> {
  var moves = List.filled(levers.size, 0.0), is_held = List.filled(levers.size, false)
  for _ in 0..max_passes {
    left = least_misses(levers, misses, moves, is_held)
    wanted = levers.map(lever => -dot(lever.effect, left) / lever.cost)

    // The free levers go toward what's wanted together, until one reaches a limit.
    var share = 1.0, stopped: Size? = none
    for at, lever in levers {
      reached = wanted[at].clamp(lever.low, lever.high)
      if is_held[at] or reached == wanted[at] { continue }
      allowed = (reached - moves[at]) / (wanted[at] - moves[at])
      if allowed <= share { (share, stopped) = (allowed, at) }
    }

    var freed: Size? = none
    for at, lever in levers {
      reached = wanted[at].clamp(lever.low, lever.high)
      if stopped == at {
        (moves[at], is_held[at]) = (reached, true)
      } else if not is_held[at] {
        moves[at] += share * (wanted[at] - moves[at])
      } else if reached != moves[at] {
        freed = at
      }
    }

    if stopped is none { is_held[freed else break] = false }
  }

  moves
}

fn dot(a: Offsets, b: Offsets) -> F64 {
  var sum = 0.0
  for at in 0..rest_bound_count { sum += a[at] * b[at] }
  sum
}

// Returns the misses that would be left if the free levers had no limits.
fn least_misses(levers: [Lever], misses: Offsets, moves: [F64], is_held: [Bool]) -> Offsets {
  var rows = [no_offsets; rest_bound_count], left = copy misses
  for at, lever in levers {
    for row, effect in lever.effect {
      if is_held[at] {
        left[row] += effect * moves[at]
      } else {
        scale = effect / lever.cost
        for column in 0..rest_bound_count { rows[row][column] += scale * lever.effect[column] }
      }
    }
  }

  for row in 0..rest_bound_count { rows[row][row] += 1.0 }

  // The matrix is positive definite, so elimination needs no pivoting.
  for pivot in 0..rest_bound_count {
    for row in 0..rest_bound_count {
      if row == pivot { continue }
      factor = rows[row][pivot] / rows[pivot][pivot]
      for column in pivot..rest_bound_count { rows[row][column] -= factor * rows[pivot][column] }
      left[row] -= factor * left[pivot]
    }
  }

  for row in 0..rest_bound_count { left[row] /= rows[row][row] }
  left
}
