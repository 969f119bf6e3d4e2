// The fast version of the simulation, which judges many versions side by side. It follows a slide
// only until the version's verdict is certain.
import masks
import parallel
import cpu/simd512
import /src/plain { Tally, Verdict }
import /src/reach/reach { Effort, Reach }
import /src/scene { CarIndex, Scene }
import ./draws { Slot, block_size }
import ./glance { Glance }
import ./group { Round }
import ./job { Job, Order }
import ./picking { picked }
import ./slides { Ending, Slides, endings_for }

// How to judge a scene's versions. Any plan that's made for the scene gives the same verdicts.
pub data Plan { reaches: [Reach; 2], order: Order, round: Round = 16 }

// Spends a small share of the time that `tries` versions will take.
pub fn Plan.new(scene: Scene, seed: u64, tries: Size) -> Plan {
  effort: Effort = if tries < 80_000 {
    :none_at_all
  } else if tries < 5_000_000 {
    :fair
  } else {
    :full
  }

  reaches = parallel.map(scene.cars, car => Reach(scene, car, effort))
  plans = Order.all.map(order => Plan { reaches: [reaches[0], reaches[1]], order })
  costs = parallel.map(plans, plan => run(scene, plan, seed, 0, min(tries / 1000, 20_000)).cost())
  best = costs.find_min_by(cost => cost.steps) else panic("there are orders")

  // A slide overruns by half a round, and each round's review costs about as much as three steps.
  round = (6 * costs[best].steps / max(costs[best].slides, 1)).isqrt().clamp(16, 128)
  Plan { ..plans[best], round }
}

type Cost { slides: Int, steps: Int }

// Sends each version between the two cars' lanes, until it has a verdict.
type Judge {
  order: Order,
  cars: [Slides; 2],
  endings: List<Ending> = [],
  // These leave out the versions that `cars` have rejected.
  tally: Tally = Tally {},
  rejected: ProofOnly<List<Int>> = proof_only([]),
}
  claim @rejected.size == @tally.rejected()

spec fn Judge.fits(self) -> [Int] { @tally.fits.map(number => Int(number)) }

// A version's number for each verdict so far.
spec fn Judge.judged(self) -> [Int] { @fits() + @rejected + @cars[0].rejected + @cars[1].rejected }

// How many times version `n` has had a verdict, or is on its way to one.
spec fn Judge.holds(self, n: Int) -> Int {
  @fits().count_of(n)
    + @rejected.count_of(n)
    + @cars[0].holds(n)
    + @cars[1].holds(n)
    + endings_for(n, @endings)
}

fn Judge.cost(self) -> Cost {
  Cost { slides: @cars.sum(car => car.slides), steps: @cars.sum(car => car.steps) }
}

inline fn Judge.send(edit self, job: Job) {
  claim every n: Int { @holds(n) == (old self).holds(n) + Int(job.number == n) }
  claim identical(@endings, old @endings)

  (car, goal) = job.next_slide(@order)
  @cars[car].add(Job { ..job, goal })
}

inline fn Judge.record(edit self, number: Size, verdict: Verdict) {
  claim every n: Int { @holds(n) == (old self).holds(n) + Int(number == n) }

  @tally.add(number, verdict)
  @rejected = proof_only(if verdict is :fits { @rejected } else { @rejected + [Int(number)] })
}

fn Judge.advance(edit self, scene: Scene, seed: u64, car: CarIndex) {
  claim @endings.is_empty() and every n: Int { @holds(n) == (old self).holds(n) }

  @cars[car].advance(scene, seed, edit @endings)
  while @endings.pop() is some(ending) {
    invariant every n: Int { @holds(n) == (old self).holds(n) }

    var job = copy ending.job
    if ending.rest is some(pose) { job.stop(scene, car, pose) }
    if job.verdict() is some(verdict) { @record(job.number, verdict) } else { @send(job) }
  }
}

// The numbers of a block's versions.
spec fn block(first: Int) -> [Int] { range_list(first, first + block_size) }

// Sends on the versions of a block whose bits are set.
inline fn Judge.send_each(edit self, versions: u64, seen: Glance, first: Size) {
  claim every n: Int {
    @holds(n) == (old self).holds(n) + picked(versions, block(first)).count_of(n)
  }

  claim identical(@endings, old @endings)

  var open = versions
  while open != 0 {
    invariant every n: Int {
      @holds(n) + picked(open, block(first)).count_of(n)
        == (old self).holds(n) + picked(versions, block(first)).count_of(n)
    }

    k = Slot(open.trailing_zeros())
    proof picking.picks_one_more(open, open & (open - 1), k, block(first))
    open &= open - 1
    is_sure = u32.wrap(seen.colliding >> k) & 1
    misses = [u8(seen.misses[0][k] * is_sure), u8(seen.misses[1][k] * is_sure)]
    @send(Job { number: first + k, misses })
  }

  proof picking.picks_none(block(first))
}

// Returns a bit for each version that a glance rejects for its misses.
inline fn missing_several(seen: Glance) -> u64 {
  claim every k in 0..block_size {
    not has_bit(result, k)
      or (has_bit(seen.colliding, k) and Int(seen.misses[0][k]) + Int(seen.misses[1][k]) >= 2)
  }

  seen.colliding & masks.bitmask_x32(k => seen.misses[0][k] +% seen.misses[1][k] >= 2)
}

// Counts the verdicts that a glance settles, among the first `count` of its versions, and sends on
// the others.
simd fn Judge.begin(edit self, seen: Glance, first: Size, count: Size) {
  require 0 < count <= block_size

  claim every n: Int {
    @holds(n) == (old self).holds(n) + Int(first <= n < first + count)
  }

  claim identical(@endings, old @endings)

  simd512.enable()

  wanted = u64.max_value() >> (64 - count)
  no_impact = wanted & seen.no_impact
  several = wanted & missing_several(seen) & ~no_impact
  open = wanted & ~(no_impact | several)
  proof picking.picks_first(wanted, first, count, block_size)
  proof picking.picks_in_parts(wanted, open, no_impact | several, block(first))
  proof picking.picks_in_parts(no_impact | several, no_impact, several, block(first))
  proof picking.picks_as_many_as_bits(no_impact, block(first))
  proof picking.picks_as_many_as_bits(several, block(first))

  @tally.no_impact += no_impact.count_ones()
  @tally.misses_several += several.count_ones()
  @rejected =
    proof_only(@rejected + picked(no_impact, block(first)) + picked(several, block(first)))
  @send_each(open, seen, first)
}

fn run(scene: Scene, plan: Plan, seed: u64, first: Size, count: Size) -> Judge {
  // Each of these versions gets exactly one verdict, and no other gets any.
  claim every n: Int {
    result.judged().count_of(n) == Int(first <= n < first + count)
  }

  cars = [
    Slides(scene, 0, plan.reaches[0], plan.round),
    Slides(scene, 1, plan.reaches[1], plan.round),
  ]
  var judge = Judge { order: plan.order, cars }
  for at in 0..count.ceil_div(block_size) {
    invariant judge.endings.is_empty() and judge.has_just(first, min(at * block_size, count))

    start = first + at * block_size
    seen = glance.glance(scene, plan.reaches, seed, start)
    judge.begin(seen, start, min(block_size, first + count - start))
    for car in 0..2 {
      invariant judge.endings.is_empty()
        and judge.has_just(first, min((at + 1) * block_size, count))

      while judge.cars[car].is_full() {
        invariant judge.endings.is_empty()
          and judge.has_just(first, min((at + 1) * block_size, count))

        judge.advance(scene, seed, car)
      }
    }
  }

  while not (judge.cars[0].is_idle() and judge.cars[1].is_idle()) {
    invariant judge.endings.is_empty() and judge.has_just(first, count)

    judge.advance(scene, seed, 0)
    judge.advance(scene, seed, 1)
  }

  judge
}

spec fn Judge.has_just(self, first: Int, count: Int) -> Bool {
  every n: Int { @holds(n) == Int(first <= n < first + count) }
}

// Judges `count` versions, from the one numbered `first`.
pub fn tally(scene: Scene, plan: Plan, seed: u64, first: Size, count: Size) -> Tally {
  claim result.covers(first, count)

  judge = run(scene, plan, seed, first, count)
  proof picking.once_each(judge.judged(), first, count)
  var found = copy judge.tally
  found.no_impact += judge.cars[0].no_impact + judge.cars[1].no_impact
  found.misses_several += judge.cars[0].misses_several + judge.cars[1].misses_several
  found.fits.sort()
  prove every n: Size { found.fits.count_of(n) <= Int(first <= n < first + count) } by {
    permutation_count_of(found.fits, judge.tally.fits, n)
    prove judge.tally.fits.count_of(n) == judge.fits().count_of(n)
    prove judge.fits().count_of(n) <= judge.judged().count_of(n)
  }

  prove every number in found.fits { found.fits.count_of(number) > 0 }
  prove every i in 1..found.fits.size { found.fits[i - 1] < found.fits[i] } by {
    picking.rises(found.fits, i)
  }

  found
}
