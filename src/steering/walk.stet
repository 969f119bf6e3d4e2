// One walk through a scene's versions, from a random start to one that fits, and on from there
// toward one end of a car's speed.
import random
import /src/bounds { Bounds }
import /src/measurements { Measurement }
import /src/scene { CarIndex, Scene }
import /src/versions { Values, value_count }
import ./slopes { Limits, Slopes }
import ./trials { Aim, Trial, Trials }

// One end of a car's speed. The sign is -1 for its slowest, and 1 for its fastest.
pub data End { car: CarIndex, sign: F32 }

fn End.speed_at(self) -> Int { 6 + 6 * @car }

// This is larger for a version that's further toward the end.
pub fn End.progress(self, values: Values) -> F32 { @sign * values[@speed_at()] }

pub type Walk {
  scene: Scene,
  aim: Aim,
  limits: Limits,
  rng: random.Rng,
  pub readonly trials: Trials,
}

pub fn Walk.new(scene: Scene, take rng: random.Rng) -> Walk {
  limits = measurements.starting().map(measurement => just_inside(measurement.bounds(scene)))
  Walk { scene, aim: Aim(scene), limits, rng, trials: Trials() }
}

// Steered values crowd at the ends. One that's right on a rounded end could look to be outside it,
// to someone who checks the CSV with more digits.
fn just_inside(bounds: Bounds) -> Bounds {
  Bounds { low: bounds.low + bounds.width() * 1e-5, high: bounds.high - bounds.width() * 1e-5 }
}

// The fits with the most extreme speeds have most of their other values at an end, and some can't
// be reached from the middle. So this puts half of those values at an end.
fn Walk.draw(edit self) -> Values {
  var values: Values = [0.0; value_count]
  for at, measurement in measurements.starting() {
    limit = @limits[at]
    spread = if measurement is :of_car(_, :speed) { limit.width() } else { 2.0 * limit.width() }
    values[at] = (limit.middle() + spread * F32(@rng.float() - 0.5)).clamp(limit.low, limit.high)
  }

  values
}

const draws_per_start = 4

// Looks for a fit, starting from the nearest of a few random versions.
pub fn Walk.find(edit self) -> Values? {
  var starts = List<Trial>()
  for _ in 0..draws_per_start {
    values = @draw()
    if @trials.attempt(@scene, values) is some(trial) { starts.push(trial) }
  }

  start = try starts.min_by(trial => @aim.miss(trial.offsets))
  @settle(start, @limits)
}

// Looks for a fit, starting from a known one with some of its values drawn again. That gets past
// places where no small change helps, such as while the cars stick together rather than scrape.
pub fn Walk.find_near(edit self, fit: Values) -> Values? {
  (drawn, share) = (@draw(), @rng.float())
  var values = copy fit
  for at, measurement in measurements.starting() {
    if measurement is not :of_car(_, :speed) and @rng.chance(share) { values[at] = drawn[at] }
  }

  if values == fit { return fit }
  start = try @trials.attempt(@scene, values)
  @settle(start, @limits)
}

const least_stride_kmh: F32 = 0.02

// Moves a fit's speed a stride toward the end, and looks for a fit that's at least that far. The
// stride grows while that works, and shrinks when it doesn't.
pub fn Walk.push(edit self, fit: Values, end: End) {
  at = end.speed_at()
  limit = @limits[at]
  var best = copy fit, stride_kmh = F32(1.0 + 2.0 * @rng.float())
  while stride_kmh >= least_stride_kmh {
    var values = copy best, limits = copy @limits
    values[at] = (best[at] + end.sign * stride_kmh).clamp(limit.low, limit.high)
    if end.progress(values) <= end.progress(best) { return }

    limits[at] = if end.sign > 0.0 {
      Bounds { ..limit, low: values[at] }
    } else {
      Bounds { ..limit, high: values[at] }
    }

    if @trials.attempt(@scene, values) is some(start) and @settle(start, limits) is some(further) {
      best = further
      stride_kmh *= 1.5
    } else {
      stride_kmh /= 3.0
    }
  }
}

const max_moves = 30
const steps_per_move = 6

// With any less, rounding would spoil the equations for a step.
const least_damping = 1e-7

// A usual walk's slides take a few hundred thousand steps. This ends one on ice in under a second.
const max_slide_steps = 10_000_000

// Moves from `start` toward a fit, and gives up once two moves in a row gain little.
fn Walk.settle(edit self, start: Trial, limits: Limits) -> Values? {
  var best = start, damping = 0.03, was_slow = false
  for _ in 0..max_moves {
    if best.fits or @trials.steps > max_slide_steps { break }
    next = try @improve(best, limits, edit damping)
    is_slow = @aim.miss(next.offsets) > 0.9 * @aim.miss(best.offsets)
    best = next
    if is_slow and was_slow { break }
    was_slow = is_slow
  }

  if best.fits { best.values } else { none }
}

// Tries shorter and shorter steps, until one fits or misses by less than `from` does.
fn Walk.improve(edit self, from: Trial, limits: Limits, edit damping: F64) -> Trial? {
  measured = Slopes.measure(@scene, from, limits, edit @trials)
  for _ in 0..steps_per_move {
    if @trials.attempt(@scene, measured.step(@aim, limits, damping)) is some(next)
        and (next.fits or @aim.miss(next.offsets) < @aim.miss(from.offsets)) {
      damping = max(damping / 5.0, least_damping)
      return next
    }

    damping *= 6.0
  }

  none
}
