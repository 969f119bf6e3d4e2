// A version that's on its way to a verdict.
import /src/plain { RestBound, Verdict }
import /src/scene { CarIndex, Scene }
import /src/slide { Pose }

pub data Job {
  number: Size,
  misses: [u8; 2] = [0; 2],  // how many of its three bounds each car is known to miss
  has_stopped: [Bool; 2] = [false; 2],
  missed: u8 = 0,  // a bound that a stopped car missed, if there's one
  goal: u8 = 2,    // how many misses are enough for its next slide
}

pub spec fn numbers_of(jobs: [Job]) -> [Int] { jobs.map(job => Int(job.number)) }

// How many of the jobs are for version `n`.
pub spec fn jobs_for(n: Int, jobs: [Job]) -> Int { jobs.count(job => job.number == n) }

pub fn Job.stop(edit self, scene: Scene, car: CarIndex, pose: Pose) {
  claim @number == old @number
  claim every poses: [Pose; 2] {
    if (old self).is_true_of(scene, poses) and identical(poses[car], pose) {
      @is_true_of(scene, poses)
    }
  }

  met = plain.bounds_met(scene.cars[car].rest, pose)
  @has_stopped[car] = true
  @misses[car] = u8(met.count(is_met => not is_met))
  if met.find(false) is some(bound) { @missed = u8(car * 3 + bound) }
}

// Returns none until enough is known. Two misses settle it, whatever else the cars do.
pub fn Job.verdict(self) -> Verdict? {
  misses = @misses[0] + @misses[1]
  if misses >= 2 { return :misses_several }
  if not (@has_stopped[0] and @has_stopped[1]) { return none }
  if misses == 0 { :fits } else { :misses_one(RestBound(@missed)) }
}

spec fn misses_of(scene: Scene, poses: [Pose; 2], car: CarIndex) -> Int {
  met = plain.bounds_met(scene.cars[car].rest, poses[car])
  Int(not met[0]) + Int(not met[1]) + Int(not met[2])
}

// It knows nothing false about a version whose cars stop at `poses`.
spec fn Job.is_true_of(self, scene: Scene, poses: [Pose; 2]) -> Bool {
  @misses[0] <= misses_of(scene, poses, 0)
    and @misses[1] <= misses_of(scene, poses, 1)
    and (not @has_stopped[0] or @misses[0] == misses_of(scene, poses, 0))
    and (not @has_stopped[1] or @misses[1] == misses_of(scene, poses, 1))
    and if (@has_stopped[0] and @misses[0] > 0) or (@has_stopped[1] and @misses[1] > 0) {
      @missed < 6
        and not plain.bounds_met(scene.cars[@missed / 3].rest, poses[@missed / 3])[@missed % 3]
    }
}

// Judging a version early is safe, so long as no miss was reported falsely.
pub proof fn verdict_is_plain(job: Job, scene: Scene, poses: [Pose; 2]) {
  require job.is_true_of(scene, poses)

  claim if job.verdict() is some(verdict) { verdict == plain.judge(scene, poses) }
}

// Which car to follow first, and whether to stay with it after its first miss. Its second could
// come sooner than the other car's first.
pub table Order     | leader: CarIndex | stays: Bool {
  first_then_second | 0                | false
  second_then_first | 1                | false
  first_to_the_end  | 0                | true
  second_to_the_end | 1                | true
}

// Returns the car to follow next in a job with no verdict, and how many of its misses to wait for.
pub inline fn Job.next_slide(self, order: Order) -> (CarIndex, u8) {
  // An index that isn't a constant would take the job out of its registers.
  ([a, b], [a_stopped, b_stopped]) = (@misses, @has_stopped)
  (leader, leader_stopped, other, other_stopped) = if order.leader == 0 {
    (a, a_stopped, b, b_stopped)
  } else {
    (b, b_stopped, a, a_stopped)
  }

  stays = order.stays | other_stopped
  leads = (not leader_stopped) & (stays | (leader == 0))
  (
    order.leader ^ Int(not leads),
    2 - (u8(leads) * (other | u8(not stays)) + u8(not leads) * leader),
  )
}
