// Guesses how to change a version so that its cars stop where they should, from how the rests move
// when each value is nudged. It's Levenberg and Marquardt's method, within limits.
import /src/bounds { Bounds }
import /src/measurements { Measurement }
import /src/plain { rest_bound_count }
import /src/scene { Scene }
import /src/versions { Values, value_count }
import ./aim { Aim }
import ./levers { Lever }
import ./offsets { Offsets, no_offsets }
import ./trials { Trial, Trials }

// The bounds that steering keeps each of a version's `Values` within.
pub type Limits = List<Bounds> where it.size == value_count

// Each moves a car's rest by about a centimeter. That's well above the jump that's made by one more
// step of a slide, and small enough that the rest moves in a straight line.
fn nudge_of(measurement: Measurement) -> F32 {
  match measurement {
    :of_scene(:grip | :bounce | :friction) => 0.002
    :of_scene(:x | :y) | :of_car(_, :rest_x | :rest_y) => 0.01
    :of_scene(:direction) | :of_car(_, :speed | :heading | :rest_heading) => 0.05
    :of_car(_, :mass) => 3.0
    :of_car(_, :rolling_drag) => 0.0005
    :of_car(_, :forward | :left) => 0.003
  }
}

const nudges: List<F32> = measurements.starting().map(nudge_of)

// The slopes say little about a change of more than this many nudges.
const long_step: F32 = 300.0

// Moving a rest a meter within its bounds costs this share of a long step, which is next to
// nothing.
const room_cost = 1e-3

// How far the rests move from those of `from`, for each unit of each value.
pub type Slopes { from: Trial, per_value: [Offsets; value_count] }

pub fn Slopes.measure(scene: Scene, from: Trial, limits: Limits, edit trials: Trials) -> Slopes {
  var per_value = [no_offsets; value_count]
  for at, limit in limits {
    value = from.values[at]
    var nudged = copy from.values
    nudged[at] = if value < limit.middle() {
      min(value + nudges[at], limit.high)
    } else {
      max(value - nudges[at], limit.low)
    }

    if nudged[at] == value { continue }

    trial = trials.attempt(scene, nudged) else continue
    for bound in 0..rest_bound_count {
      moved = offsets.movement(from.offsets_without_turns, trial.offsets_without_turns, bound)
      per_value[at][bound] = moved / F64(nudged[at] - value)
    }
  }

  Slopes { from, per_value }
}

// Returns the values that should miss least. `damping` is the cost of a long step, in square
// meters, so more of it gives a shorter one.
pub fn Slopes.step(self, aim: Aim, limits: Limits, damping: F64) -> Values {
  var all = List<Lever>(), misses = no_offsets
  for at, limit in limits {
    value = F64(@from.values[at])
    long = if limit.is_exact() { nudges[at] } else { min(limit.width(), nudges[at] * long_step) }
    all.push(Lever {
      effect: @per_value[at],
      cost: damping / F64(long).powi(2),
      low: F64(limit.low) - value,
      high: F64(limit.high) - value,
    })
  }

  // The point that each rest is aimed at can move too, to anywhere in its room.
  offsets = aim.offsets_with_turns(@from)
  for bound, room in aim.room {
    misses[bound] = aim.excess(offsets, bound)
    aimed = offsets[bound].clamp(-room, room)
    var effect = no_offsets
    effect[bound] = -1.0
    all.push(Lever { effect, cost: damping * room_cost, low: -room - aimed, high: room - aimed })
  }

  change = levers.best_moves(all, misses)
  var values = @from.values
  for at, limit in limits {
    values[at] = (values[at] + F32(change[at])).clamp(limit.low, limit.high)  // The sum is rounded.
  }

  values
}
