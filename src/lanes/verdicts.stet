// The fast version of the simulation, which judges many versions side by side. It follows a slide
// only until the version's verdict is certain.
import parallel
import cpu/simd512
import /src/plain { Tally }
import /src/reach/reach { Effort, Reach }
import /src/scene { CarIndex, Scene }
import ./draws { block_size }
import ./glance { Glance }
import ./group { Round }
import ./job { Job, Order }
import ./slides { Slides }

// How to judge a scene's versions. Any plan that's made for the scene gives the same verdicts.
pub data Plan { reaches: [Reach; 2], order: Order, round: Round = 16 }

// Spends a small share of the time that `tries` versions will take.
pub fn Plan.new(scene: Scene, seed: u64, tries: Size) -> Plan {
  effort: Effort = if tries < 80_000 {
    :none_at_all
  } else if tries < 5_000_000 {
    :fair
  } else {
    :full
  }

  reaches = parallel.map(scene.cars, car => Reach(scene, car, effort))
  plans = Order.all.map(order => Plan { reaches: [reaches[0], reaches[1]], order })
  costs = parallel.map(plans, plan => run(scene, plan, seed, 0, min(tries / 1000, 20_000)).cost())
  best = costs.find_min_by(cost => cost.steps) else panic("there are orders")

  // A slide overruns by half a round, and each round's review costs about as much as three steps.
  round = (6 * costs[best].steps / max(costs[best].slides, 1)).isqrt().clamp(16, 128)
  Plan { ..plans[best], round }
}

type Cost { slides: Int, steps: Int }

// Sends each version between the two cars' lanes, until it has a verdict.
type Judge { order: Order, cars: [Slides; 2], returned: List<Job> = [], tally: Tally = Tally {} }

fn Judge.cost(self) -> Cost {
  Cost { slides: @cars.sum(car => car.slides), steps: @cars.sum(car => car.steps) }
}

inline fn Judge.send(edit self, job: Job) {
  (car, goal) = job.next_slide(@order)
  @cars[car].add(Job { ..job, goal })
}

fn Judge.advance(edit self, scene: Scene, seed: u64, car: CarIndex) {
  edit returned = @returned
  @tally.misses_several += @cars[car].advance(scene, seed, (job, rest) => {
    returned.push(job)
    if rest is some(pose) { returned[returned.size - 1].stop(scene, car, pose) }
  })

  while @returned.pop() is some(job) {
    if job.verdict() is some(verdict) { @tally.add(job.number, verdict) } else { @send(job) }
  }
}

// Counts the verdicts that a glance settles, among the first `count` of its versions, and sends on
// the others.
simd fn Judge.begin(edit self, seen: Glance, first: Size, count: Size) {
  require 0 < count <= block_size

  simd512.enable()

  var several: u64 = 0
  for k in 0..block_size {
    several |= if seen.misses[0][k] +% seen.misses[1][k] >= 2 { u64(1) << k } else { 0 }
  }

  wanted = u64.max_value() >> (64 - count)
  several &= seen.colliding
  @tally.no_impact += (wanted & seen.no_impact).count_ones()
  @tally.misses_several += (wanted & several).count_ones()

  var open = wanted & ~(seen.no_impact | several)
  while open != 0 {
    k = open.trailing_zeros()
    open &= open - 1
    is_sure = u32.wrap(seen.colliding >> k) & 1
    misses = [u8(seen.misses[0][k] * is_sure), u8(seen.misses[1][k] * is_sure)]
    @send(Job { number: first + k, misses })
  }
}

fn run(scene: Scene, plan: Plan, seed: u64, first: Size, count: Size) -> Judge {
  cars = [
    Slides(scene, 0, plan.reaches[0], plan.round),
    Slides(scene, 1, plan.reaches[1], plan.round),
  ]
  var judge = Judge { order: plan.order, cars }
  for start in first..first + count by block_size {
    seen = glance.glance(scene, plan.reaches, seed, start)
    judge.begin(seen, start, min(block_size, first + count - start))
    for car in 0..2 {
      while judge.cars[car].is_full() { judge.advance(scene, seed, car) }
    }
  }

  while not judge.cars.all(car => car.is_idle()) {
    for car in 0..2 { judge.advance(scene, seed, car) }
  }

  judge.tally.no_impact += judge.cars[0].no_impact + judge.cars[1].no_impact
  judge
}

// Judges `count` versions, from the one numbered `first`.
pub fn tally(scene: Scene, plan: Plan, seed: u64, first: Size, count: Size) -> Tally {
  var found = run(scene, plan, seed, first, count).tally
  found.fits.sort()
  found
}
