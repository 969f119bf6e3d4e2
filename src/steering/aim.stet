// Where steering wants the cars to stop, and how far a trial misses that.
import /src/measurements
import /src/plain { RestBound, rest_bound_count }
import /src/scene { Scene }
import ./offsets { Offsets, Turns, meters_per_turn, no_offsets, scale_of, weight_of }
import ./trials { Trial }

// Steering aims this far inside each bound, since its steps tend to fall a little short.
const margin_m = 0.002

// `room` is how far each rest may be from the middle of its bounds. With no `turns`, any will do,
// and the slopes lead to the nearest.
pub data Aim { room: Offsets, turns: Turns? = none }

pub fn Aim.new(scene: Scene) -> Aim {
  var room = no_offsets
  for bound in 0..rest_bound_count {
    half = F64(measurements.of_rest_bound(bound).bounds(scene).width()) / 2.0 * scale_of(bound)
    room[bound] = (half - min(half / 2.0, margin_m)) * weight_of(scene, bound)
  }

  Aim { room }
}

// Returns a trial's offsets, with the whole turns by which it misses the aim's added back.
pub fn Aim.offsets_with_turns(self, trial: Trial) -> Offsets {
  wanted = @turns else trial.turns
  var offsets = copy trial.offsets_without_turns
  for bound in 0..rest_bound_count {
    if measurements.of_rest_bound(bound) is :of_car(car, :rest_heading) {
      offsets[bound] += F64(trial.turns[car] - wanted[car]) * meters_per_turn
    }
  }

  offsets
}

pub fn Aim.is_met(self, trial: Trial) -> Bool {
  trial.fits and (@turns is none or @turns == trial.turns)
}

pub fn Aim.excess(self, offsets: Offsets, bound: RestBound) -> F64 {
  offsets[bound] - offsets[bound].clamp(-@room[bound], @room[bound])
}

// Returns the sum of the squares of how far the rests miss.
pub fn Aim.miss(self, trial: Trial) -> F64 {
  offsets = @offsets_with_turns(trial)
  var sum = 0.0
  for bound in 0..rest_bound_count { sum += @excess(offsets, bound).powi(2) }
  sum
}
