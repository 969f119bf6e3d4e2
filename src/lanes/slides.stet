// Follows one car's slides in many versions at once. When a lane's car stops, the lane takes the
// next job from a queue, so that a long slide doesn't hold up the others.
import cpu/simd512
import /src/scene { CarIndex, Scene }
import /src/slide { Pose }
import ./group as groups { Chassis, Group, Lane, group_count, lane_count }
import ./job { Job }
import ./launch { Block, block_size }

const all_lanes: u32 = (1 << lane_count) - 1

pub type Slides {
  car: CarIndex,
  chassis: Chassis,
  queue: List<Job> = [],
  // The jobs that are next for a lane, and their impacts.
  launched: List<Job> = [],
  block: Block = Block {},
  groups: [Group; group_count] = [Group {}; group_count],
  jobs: [[Job; lane_count]; group_count] = [[Job { number: 0 }; lane_count]; group_count],
  busy: [u32; group_count] = [0; group_count],  // a bit for each lane
}

pub fn Slides.new(scene: Scene, car: CarIndex) -> Slides {
  Slides { car, chassis: Chassis(scene.cars[car]) }
}

pub inline fn Slides.add(edit self, job: Job) { @queue.push(job) }

// Returns true if there are enough jobs to keep every lane busy for a round.
pub fn Slides.is_full(self) -> Bool { @queue.size >= group_count * lane_count }

pub fn Slides.is_idle(self) -> Bool {
  @queue.is_empty() and @launched.is_empty() and @busy.all(lanes => lanes == 0)
}

fn Slides.launch(edit self, scene: Scene, seed: u64) {
  rest = max(@queue.size - block_size, 0)
  @launched.extend(@queue[rest..])
  @queue.truncate(rest)

  var numbers: [Size; block_size] = [0; block_size]
  for slot, job in @launched { numbers[slot] = job.number }
  @block.launch(scene, seed, numbers)
}

fn Slides.fill(edit self, scene: Scene, seed: u64) {
  for at in 0..group_count {
    while @busy[at] != all_lanes {
      if @launched.is_empty() and not @queue.is_empty() { @launch(scene, seed) }
      job = @launched.pop() else return
      lane = Lane((~@busy[at]).trailing_zeros())
      @groups[at].load(lane, @block.cars[@car], @launched.size)
      @jobs[at][lane] = job
      @busy[at] |= u32(1) << lane
    }
  }
}

// Returns a bit for each lane whose car has stopped.
simd fn stopped_lanes(group: Group, chassis: Chassis) -> u32 {
  simd512.enable()

  var stopped: u32 = 0
  for lane in 0..lane_count {
    stopped |= if group.is_moving(lane, chassis) { 0 } else { u32(1) << lane }
  }

  stopped
}

// Runs one round, and passes on each job whose car has stopped.
pub fn Slides.advance(edit self, scene: Scene, seed: u64, on_stop: fn(Job, Pose)) {
  @fill(scene, seed)

  var active: u32 = 0
  for at in 0..group_count { active |= u32(@busy[at] != 0) << at }
  groups.advance(edit @groups, @chassis, active)

  for at in 0..group_count {
    if @busy[at] == 0 { continue }
    var stopped = @busy[at] & stopped_lanes(@groups[at], @chassis)
    @busy[at] &= ~stopped
    while stopped != 0 {
      lane = Lane(stopped.trailing_zeros())
      on_stop(@jobs[at][lane], @groups[at].pose(lane))
      stopped &= stopped - 1
    }
  }
}
