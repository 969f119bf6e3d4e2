// One walk through a scene's versions, from a random start to one that fits, and on from there
// toward one end of a car's speed.
import random
import /src/bounds { Bounds }
import /src/measurements { Measurement }
import /src/scene { CarIndex, Scene }
import /src/versions { Values, value_count }
import ./aim { Aim }
import ./offsets { Turns }
import ./slopes { Limits, Slopes }
import ./trials { Trial, Trials }

// One end of a car's speed. The sign is -1 for its slowest, and 1 for its fastest.
pub data End { car: CarIndex, sign: F32 }

// Where each car's speed is in a version's `Values`.
const speed_positions: List<Size> = [0, 1].map(car => {
  measurements.starting().find(:of_car(car, :speed)) else panic("a version starts from its speeds")
})

// This is larger for a version that's further toward the end.
pub fn End.progress(self, values: Values) -> F32 { @sign * values[speed_positions[@car]] }

pub type Walk {
  scene: Scene,
  aim: Aim,
  limits: Limits,
  rng: random.Rng,
  pub readonly trials: Trials,
}

pub fn Walk.new(scene: Scene, take rng: random.Rng) -> Walk {
  limits = measurements.starting().map(measurement => just_inside(measurement.bounds(scene)))
  Walk { scene, aim: Aim(scene), limits, rng, trials: Trials() }
}

// Steered values crowd at the ends. One that's right on a rounded end could look to be outside it,
// to someone who checks the CSV with more digits.
fn just_inside(bounds: Bounds) -> Bounds {
  Bounds { low: bounds.low + bounds.width() * 1e-5, high: bounds.high - bounds.width() * 1e-5 }
}

// The fits with the most extreme speeds have most of their other values at an end, and some can't
// be reached from the middle. So this puts half of those values at an end.
fn Walk.draw(edit self) -> Values {
  var values: Values = [0.0; value_count]
  for at, measurement in measurements.starting() {
    limit = @limits[at]
    spread = if measurement is :of_car(_, :speed) { limit.width() } else { 2.0 * limit.width() }
    values[at] = (limit.middle() + spread * F32(@rng.float() - 0.5)).clamp(limit.low, limit.high)
  }

  values
}

const draws_per_start = 4

// Looks for a fit, starting from the nearest of a few random versions. If that leads nowhere, half
// of the walks try other turns from where they ended.
pub fn Walk.find(edit self) -> Values? {
  var starts = List<Trial>()
  for _ in 0..draws_per_start {
    values = @draw()
    if @trials.attempt(@scene, values) is some(trial) { starts.push(trial) }
  }

  start = try starts.min_by(trial => @aim.miss(trial))
  nearest = @approach(start, @aim, @limits)
  if nearest.fits { return nearest.values }
  if @rng.chance(0.5) { @respin(nearest) } else { none }
}

// Looks for a fit with other turns than a known one has.
pub fn Walk.find_respun(edit self, fit: Values) -> Values? {
  @respin(try @trials.attempt(@scene, fit))
}

const changes_of_turns: [Turns; 8] = [
  [-1, -1],
  [-1, 0],
  [-1, 1],
  [0, -1],
  [0, 1],
  [1, -1],
  [1, 0],
  [1, 1],
]

// Looks for a fit in which one car or both make a whole turn more or fewer. Such fits are a
// separate group, since the versions on the way to them stop facing the wrong way.
fn Walk.respin(edit self, from: Trial) -> Values? {
  change = changes_of_turns[@rng.below(changes_of_turns.size)]
  turns = [from.turns[0] + change[0], from.turns[1] + change[1]]
  aim = Aim { ..@aim, turns }
  @settle(from, aim, @limits)
}

// Looks for a fit, starting from a known one with some of its values drawn again. That gets past
// places where no small change helps, such as while the cars stick together rather than scrape.
pub fn Walk.find_near(edit self, fit: Values) -> Values? {
  (drawn, share) = (@draw(), @rng.float())
  var values = copy fit
  for at, measurement in measurements.starting() {
    if measurement is not :of_car(_, :speed) and @rng.chance(share) { values[at] = drawn[at] }
  }

  if values == fit { return fit }
  start = try @trials.attempt(@scene, values)
  @settle(start, @aim, @limits)
}

const least_stride_kmh: F32 = 0.02

// Moves a fit's speed a stride toward the end, and looks for a fit that's at least that far. The
// stride grows while that works, and shrinks when it doesn't.
pub fn Walk.push(edit self, fit: Values, end: End) {
  at = speed_positions[end.car]
  limit = @limits[at]
  var best = copy fit, stride_kmh = F32(1.0 + 2.0 * @rng.float())
  while stride_kmh >= least_stride_kmh {
    var values = copy best, limits = copy @limits
    values[at] = (best[at] + end.sign * stride_kmh).clamp(limit.low, limit.high)
    if end.progress(values) <= end.progress(best) { return }

    limits[at] = if end.sign > 0.0 {
      Bounds { ..limit, low: values[at] }
    } else {
      Bounds { ..limit, high: values[at] }
    }

    if @trials.attempt(@scene, values) is some(start)
        and @settle(start, @aim, limits) is some(further) {
      best = further
      stride_kmh *= 1.5
    } else {
      stride_kmh /= 3.0
    }
  }
}

const max_moves = 30
const steps_per_move = 6

// With any less, rounding would spoil the equations for a step.
const least_damping = 1e-7

// A usual walk's slides take a few hundred thousand steps. This ends one on ice in under a second.
const max_slide_steps_per_walk = 10_000_000

fn Walk.settle(edit self, start: Trial, aim: Aim, limits: Limits) -> Values? {
  nearest = @approach(start, aim, limits)
  if aim.is_met(nearest) { nearest.values } else { none }
}

// Moves from `start` toward the aim, and gives up once two moves in a row gain little.
fn Walk.approach(edit self, start: Trial, aim: Aim, limits: Limits) -> Trial {
  var best = start, damping = 0.03, was_slow = false
  for _ in 0..max_moves {
    if aim.is_met(best) or @trials.steps > max_slide_steps_per_walk { break }
    next = @improve(best, aim, limits, edit damping) else break
    is_slow = aim.miss(next) > 0.9 * aim.miss(best)
    best = next
    if is_slow and was_slow { break }
    was_slow = is_slow
  }

  best
}

// Tries shorter and shorter steps, until one meets the aim or misses by less than `from` does.
fn Walk.improve(edit self, from: Trial, aim: Aim, limits: Limits, edit damping: F64) -> Trial? {
  measured = Slopes.measure(@scene, from, limits, edit @trials)
  for _ in 0..steps_per_move {
    if @trials.attempt(@scene, measured.step(aim, limits, damping)) is some(next)
        and (aim.is_met(next) or aim.miss(next) < aim.miss(from)) {
      damping = max(damping / 5.0, least_damping)
      return next
    }

    damping *= 6.0
  }

  none
}
