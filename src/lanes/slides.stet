// Follows one car's slides in many versions at once. When enough is known about a lane's car, the
// lane takes the next job from a queue, so that a long slide doesn't hold up the others.
import masks
import cpu/simd512
import /src/reach/reach { Reach }
import /src/scene { CarIndex, Scene }
import /src/slide { Pose }
import ./draws { block_size }
import ./group as groups { Chassis, Group, Lane, Round, group_count, lane_count }
import ./job { Job, jobs_for, numbers_of }
import ./launch { Launches }
import ./picking { picked }

const all_lanes: u32 = (1 << lane_count) - 1

type Counts = [u32; lane_count]

// The jobs of one group's lanes.
type Crew {
  busy: u32 = 0,  // a bit for each lane
  jobs: [Job; lane_count] = [Job { number: 0 }; lane_count],
  goals: Counts = [0; lane_count],
  other_misses: Counts = [0; lane_count],
  misses: Counts = [0; lane_count],
}

// How many of its busy lanes have version `n`.
spec fn Crew.holds(self, n: Int) -> Int { picked(@busy, numbers_of(@jobs)).count_of(n) }

// A job whose slide is over, with its car's misses so far, and with its rest if it has stopped.
pub data Ending { job: Job, rest: Pose? }

pub spec fn endings_for(n: Int, endings: [Ending]) -> Int {
  endings.count(ending => ending.job.number == n)
}

pub type Slides {
  car: CarIndex,
  chassis: Chassis,
  reach: Reach,
  round: Round,
  queue: List<Job> = [],
  // The jobs that are next for a lane, and their impacts.
  launched: List<Job> = [],
  block: Launches = Launches {},
  groups: [Group; group_count] = [Group {}; group_count],
  crews: [Crew; group_count] = [Crew {}; group_count],
  // The jobs that were rejected here, by reason, and their numbers.
  pub readonly no_impact: Size = 0,
  pub readonly misses_several: Size = 0,
  pub readonly rejected: ProofOnly<List<Int>> = proof_only([]),
  pub readonly slides: Size = 0,
  pub readonly steps: Size = 0,  // added up over the lanes
}
  claim @rejected.size == @no_impact + @misses_several

// How many times version `n` is waiting here, is in a lane, or has been rejected.
pub spec fn Slides.holds(self, n: Int) -> Int {
  jobs_for(n, @queue)
    + jobs_for(n, @launched)
    + @crews.sum(crew => crew.holds(n))
    + @rejected.count_of(n)
}

pub fn Slides.new(scene: Scene, car: CarIndex, reach: Reach, round: Round) -> Slides {
  claim every n: Int { result.holds(n) == 0 }

  Slides { car, chassis: Chassis(scene.cars[car]), reach, round }
}

pub inline fn Slides.add(edit self, job: Job) {
  claim every n: Int { @holds(n) == (old self).holds(n) + Int(job.number == n) }

  @queue.push(job)
}

// Returns true if there are enough jobs to keep every lane busy for a round.
pub fn Slides.is_full(self) -> Bool { @queue.size >= group_count * lane_count }

pub fn Slides.is_idle(self) -> Bool {
  claim if result {
    every n: Int { @holds(n) == @rejected.count_of(n) }
  }

  // A crew with no busy lane holds nothing, whatever old jobs are left in it.
  prove every crew in @crews { picked(0, numbers_of(crew.jobs)).size == 0 } by {
    picking.picks_none(numbers_of(crew.jobs))
  }

  @queue.is_empty() and @launched.is_empty() and @crews.all(crew => crew.busy == 0)
}

fn Slides.launch(edit self, scene: Scene, seed: u64) {
  claim every n: Int { @holds(n) == (old self).holds(n) }
  claim identical(@crews, old @crews)

  rest = max(@queue.size - block_size, 0)
  @launched.extend(@queue[rest..])
  @queue.truncate(rest)
  @slides += @launched.size

  var numbers: [Size; block_size] = [0; block_size]
  for slot, job in @launched { numbers[slot] = job.number }
  @block.launch(scene, @car, seed, numbers)
}

// Gives the job to a free lane, and returns that lane.
inline fn Crew.seat(edit self, job: Job, car: CarIndex) -> Lane {
  claim every n: Int { @holds(n) == (old self).holds(n) + Int(job.number == n) }

  lane = Lane((~@busy).trailing_zeros())
  @jobs[lane] = job
  @goals[lane] = job.goal
  @other_misses[lane] = job.misses[1 - car]
  @busy |= u32(1) << lane
  proof picking.picks_alike(old @busy, numbers_of(old @jobs), old @busy, numbers_of(@jobs))
  proof picking.picks_one_more(@busy, old @busy, lane, numbers_of(@jobs))
  lane
}

fn Slides.fill(edit self, scene: Scene, seed: u64) {
  claim every n: Int { @holds(n) == (old self).holds(n) }

  for at in 0..group_count {
    invariant every n: Int { @holds(n) == (old self).holds(n) }

    while @crews[at].busy != all_lanes {
      if @launched.is_empty() and not @queue.is_empty() { @launch(scene, seed) }
      job = @launched.pop() else return
      if @block.has_impact[@launched.size] == 0 {
        @no_impact += 1
        @rejected = proof_only(@rejected + [Int(job.number)])
        continue
      }

      lane = @crews[at].seat(job, @car)
      @groups[at].load(lane, @block, @launched.size)
    }
  }
}

// Counts each car's certain misses. Returns a bit for each lane whose job is over, and one for each
// of those whose version is rejected for missing two bounds.
simd fn Crew.review(edit self, group: Group, chassis: Chassis, reach: Reach) -> (u32, u32) {
  claim @busy == old @busy and identical(@jobs, old @jobs)
  claim result.0 & ~@busy == 0 and result.1 & ~result.0 == 0 and result.0 >> lane_count == 0
  claim every lane in 0..lane_count {
    not has_bit(result.1, lane) or Int(@misses[lane]) + Int(@other_misses[lane]) >= 2
  }

  simd512.enable()

  for lane in 0..lane_count { @misses[lane] = reach.misses(group.sliding(lane).course()) }
  if chassis.is_locked == [false; 4] {
    for lane in 0..lane_count {
      @misses[lane] = max(@misses[lane], reach.misses_rolling(group.sliding(lane), chassis))
    }
  }

  var finished: u32 = 0
  for lane in 0..lane_count {
    is_finished = (@misses[lane] >= @goals[lane]) | (not group.is_moving(lane, chassis))
    finished |= if is_finished { u32(1) << lane } else { 0 }
  }

  rejected = u32(masks.bitmask_x16(lane => @misses[lane] +% @other_misses[lane] >= 2))
  (@busy & finished, @busy & finished & rejected)
}

// Adds the job of each lane in `lanes` to `endings`.
inline fn Crew.pass_on(
  self,
  lanes: u32,
  group: Group,
  chassis: Chassis,
  car: CarIndex,
  edit endings: List<Ending>,
) {
  claim every n: Int {
    endings_for(n, endings)
      == endings_for(n, old endings) + picked(lanes, numbers_of(@jobs)).count_of(n)
  }

  var open = lanes
  while open != 0 {
    invariant every n: Int {
      endings_for(n, endings) + picked(open, numbers_of(@jobs)).count_of(n)
        == endings_for(n, old endings) + picked(lanes, numbers_of(@jobs)).count_of(n)
    }

    lane = Lane(open.trailing_zeros())
    proof picking.picks_one_more(open, open & (open - 1), lane, numbers_of(@jobs))
    open &= open - 1
    var job = @jobs[lane]
    job.misses[car] = u8(@misses[lane])
    rest = if group.is_moving(lane, chassis) { none } else { group.pose(lane) }
    endings.push(Ending { job, rest })
  }

  proof picking.picks_none(numbers_of(@jobs))
}

// Frees one group's lanes whose jobs are over.
inline fn Slides.retire(edit self, at: Int, edit endings: List<Ending>) {
  claim every n: Int {
    @holds(n) + endings_for(n, endings) == (old self).holds(n) + endings_for(n, old endings)
  }

  edit crew = @crews[at]
  (finished, rejected) = crew.review(@groups[at], @chassis, @reach)
  spec numbers = numbers_of(crew.jobs)
  proof picking.picks_in_parts(crew.busy, crew.busy & ~finished, finished, numbers)
  proof picking.picks_in_parts(finished, finished & ~rejected, rejected, numbers)

  // So the count goes up by one for each number that's added to `rejected`.
  proof picking.picks_as_many_as_bits(rejected, numbers)
  crew.busy &= ~finished
  @misses_several += rejected.count_ones()
  @rejected = proof_only(@rejected + picked(rejected, numbers))
  crew.pass_on(finished & ~rejected, @groups[at], @chassis, @car, edit endings)
}

// Runs one round. A job that's over is added to `endings`, unless it's known to miss two bounds.
pub fn Slides.advance(edit self, scene: Scene, seed: u64, edit endings: List<Ending>) {
  // No job is lost or repeated.
  claim every n: Int {
    @holds(n) + endings_for(n, endings) == (old self).holds(n) + endings_for(n, old endings)
  }

  @fill(scene, seed)

  var active: u32 = 0
  for at, crew in @crews {
    active |= u32(crew.busy != 0) << at
    @steps += crew.busy.count_ones() * @round
  }

  groups.advance(edit @groups, @chassis, @round, active)
  for at in 0..group_count {
    if @crews[at].busy != 0 { @retire(at, edit endings) }
  }
}
