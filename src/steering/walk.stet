// One walk through a scene's versions, from a random start to one that fits.
import random
import /src/bounds { Bounds }
import /src/measurements { Measurement }
import /src/scene { Scene }
import /src/versions { Values, value_count }
import ./slopes { Limits, Slopes }
import ./trials { Aim, Trial, Trials }

pub type Walk {
  scene: Scene,
  aim: Aim,
  limits: Limits,
  rng: random.Rng,
  pub readonly trials: Trials,
}

pub fn Walk.new(scene: Scene, take rng: random.Rng) -> Walk {
  limits = measurements.starting().map(measurement => just_inside(measurement.bounds(scene)))
  Walk { scene, aim: Aim(scene), limits, rng, trials: Trials() }
}

// Steered values crowd at the ends. One that's right on a rounded end could look to be outside it,
// to someone who checks the CSV with more digits.
fn just_inside(bounds: Bounds) -> Bounds {
  Bounds { low: bounds.low + bounds.width() * 1e-5, high: bounds.high - bounds.width() * 1e-5 }
}

// The fits with the most extreme speeds have most of their other values at an end, and some can't
// be reached from the middle. So this puts half of those values at an end.
fn Walk.draw(edit self) -> Values {
  var values: Values = [0.0; value_count]
  for at, measurement in measurements.starting() {
    limit = @limits[at]
    spread = if measurement is :of_car(_, :speed) { limit.width() } else { 2.0 * limit.width() }
    values[at] = (limit.middle() + spread * F32(@rng.float() - 0.5)).clamp(limit.low, limit.high)
  }

  values
}

const draws_per_start = 4

// Looks for a fit, starting from the nearest of a few random versions.
pub fn Walk.find(edit self) -> Values? {
  var starts = List<Trial>()
  for _ in 0..draws_per_start {
    values = @draw()
    if @trials.attempt(@scene, values) is some(trial) { starts.push(trial) }
  }

  start = try starts.min_by(trial => @aim.miss(trial.offsets))
  @settle(start, @limits)
}

const max_moves = 30
const steps_per_move = 6

// A usual walk's slides take a few hundred thousand steps. This ends one on ice in under a second.
const max_slide_steps = 10_000_000

// Moves from `start` toward a fit, and gives up once two moves in a row gain little.
fn Walk.settle(edit self, start: Trial, limits: Limits) -> Values? {
  var best = start, damping = 0.03, was_slow = false
  for _ in 0..max_moves {
    if best.fits or @trials.steps > max_slide_steps { break }
    next = try @improve(best, limits, edit damping)
    is_slow = @aim.miss(next.offsets) > 0.9 * @aim.miss(best.offsets)
    best = next
    if is_slow and was_slow { break }
    was_slow = is_slow
  }

  if best.fits { best.values } else { none }
}

// Tries shorter and shorter steps, until one fits or misses by less than `from` does.
fn Walk.improve(edit self, from: Trial, limits: Limits, edit damping: F64) -> Trial? {
  measured = Slopes.measure(@scene, from, limits, edit @trials)
  for _ in 0..steps_per_move {
    if @trials.attempt(@scene, measured.step(@aim, limits, damping)) is some(next)
        and (next.fits or @aim.miss(next.offsets) < @aim.miss(from.offsets)) {
      damping /= 5.0
      return next
    }

    damping *= 6.0
  }

  none
}
