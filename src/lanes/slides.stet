// Follows one car's slides in many versions at once. When enough is known about a lane's car, the
// lane takes the next job from a queue, so that a long slide doesn't hold up the others.
import cpu/simd512
import /src/reach/reach { Reach }
import /src/scene { CarIndex, Scene }
import /src/slide { Pose }
import ./draws { block_size }
import ./group as groups { Chassis, Group, Lane, Round, group_count, lane_count }
import ./job { Job }
import ./launch { Launches }

const all_lanes: u32 = (1 << lane_count) - 1

type Counts = [u32; lane_count]

// The jobs of one group's lanes.
type Crew {
  busy: u32 = 0,  // a bit for each lane
  jobs: [Job; lane_count] = [Job { number: 0 }; lane_count],
  goals: Counts = [0; lane_count],
  other_misses: Counts = [0; lane_count],
  misses: Counts = [0; lane_count],
}

pub type Slides {
  car: CarIndex,
  chassis: Chassis,
  reach: Reach,
  round: Round,
  queue: List<Job> = [],
  // The jobs that are next for a lane, and their impacts.
  launched: List<Job> = [],
  block: Launches = Launches {},
  groups: [Group; group_count] = [Group {}; group_count],
  crews: [Crew; group_count] = [Crew {}; group_count],
  pub readonly no_impact: Size = 0,  // the jobs that turned out to have none
  pub readonly slides: Size = 0,
  pub readonly steps: Size = 0,  // added up over the lanes
}

pub fn Slides.new(scene: Scene, car: CarIndex, reach: Reach, round: Round) -> Slides {
  Slides { car, chassis: Chassis(scene.cars[car]), reach, round }
}

pub inline fn Slides.add(edit self, job: Job) { @queue.push(job) }

// Returns true if there are enough jobs to keep every lane busy for a round.
pub fn Slides.is_full(self) -> Bool { @queue.size >= group_count * lane_count }

pub fn Slides.is_idle(self) -> Bool {
  @queue.is_empty() and @launched.is_empty() and @crews.all(crew => crew.busy == 0)
}

fn Slides.launch(edit self, scene: Scene, seed: u64) {
  rest = max(@queue.size - block_size, 0)
  @launched.extend(@queue[rest..])
  @queue.truncate(rest)
  @slides += @launched.size

  var numbers: [Size; block_size] = [0; block_size]
  for slot, job in @launched { numbers[slot] = job.number }
  @block.launch(scene, @car, seed, numbers)
}

fn Slides.fill(edit self, scene: Scene, seed: u64) {
  for at in 0..group_count {
    while @crews[at].busy != all_lanes {
      if @launched.is_empty() and not @queue.is_empty() { @launch(scene, seed) }
      job = @launched.pop() else return
      if @block.has_impact[@launched.size] == 0 {
        @no_impact += 1
        continue
      }

      edit crew = @crews[at]
      lane = Lane((~crew.busy).trailing_zeros())
      @groups[at].load(lane, @block, @launched.size)
      crew.jobs[lane] = job
      crew.goals[lane] = job.goal
      crew.other_misses[lane] = job.misses[1 - @car]
      crew.busy |= u32(1) << lane
    }
  }
}

// Counts each car's certain misses. Returns a bit for each lane whose job is over, and one for each
// of those whose version is rejected for missing two bounds.
simd fn Crew.review(edit self, group: Group, chassis: Chassis, reach: Reach) -> (u32, u32) {
  simd512.enable()

  for lane in 0..lane_count { @misses[lane] = reach.misses(group.sliding(lane).course()) }
  if chassis.is_locked == [false; 4] {
    for lane in 0..lane_count {
      @misses[lane] = max(@misses[lane], reach.misses_rolling(group.sliding(lane), chassis))
    }
  }

  var finished: u32 = 0, rejected: u32 = 0
  for lane in 0..lane_count {
    is_finished = (@misses[lane] >= @goals[lane]) | (not group.is_moving(lane, chassis))
    finished |= if is_finished { u32(1) << lane } else { 0 }
  }

  for lane in 0..lane_count {
    rejected |= if @misses[lane] +% @other_misses[lane] >= 2 { u32(1) << lane } else { 0 }
  }

  (@busy & finished, @busy & finished & rejected)
}

// Runs one round, and returns how many versions it found to miss two bounds. Any other job that's
// over is passed on with its car's misses so far, and with its rest if it has stopped.
pub fn Slides.advance(edit self, scene: Scene, seed: u64, pass_on: fn(Job, Pose?)) -> Size {
  @fill(scene, seed)

  var active: u32 = 0
  for at, crew in @crews {
    active |= u32(crew.busy != 0) << at
    @steps += crew.busy.count_ones() * @round
  }

  groups.advance(edit @groups, @chassis, @round, active)

  var rejections: Size = 0
  for at, edit crew in @crews {
    if crew.busy == 0 { continue }
    group = @groups[at]
    (finished, rejected) = crew.review(group, @chassis, @reach)
    crew.busy &= ~finished
    rejections += rejected.count_ones()

    var open = finished & ~rejected
    while open != 0 {
      lane = Lane(open.trailing_zeros())
      open &= open - 1
      crew.jobs[lane].misses[@car] = u8(crew.misses[lane])
      pass_on(
        crew.jobs[lane],
        if group.is_moving(lane, @chassis) { none } else { group.pose(lane) },
      )
    }
  }

  rejections
}
