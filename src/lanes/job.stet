// A version that's on its way to a verdict.
import /src/plain { RestBound, Verdict }
import /src/scene { CarIndex, Scene }
import /src/slide { Pose }

pub data Job {
  number: Size,
  misses: [u8; 2] = [0; 2],  // how many of its three bounds each car is known to miss
  has_stopped: [Bool; 2] = [false; 2],
  missed: u8 = 0,  // a bound that a stopped car missed, if there's one
  goal: u8 = 2,    // how many misses are enough for its next slide
}

pub spec fn numbers_of(jobs: [Job]) -> [Int] { jobs.map(job => Int(job.number)) }

// How many of the jobs are for version `n`.
pub spec fn jobs_for(n: Int, jobs: [Job]) -> Int { jobs.count(job => job.number == n) }

pub fn Job.stop(edit self, scene: Scene, car: CarIndex, pose: Pose) {
  claim @number == old @number

  met = plain.bounds_met(scene.cars[car].rest, pose)
  @has_stopped[car] = true
  @misses[car] = u8(met.count(is_met => not is_met))
  if met.find(false) is some(bound) { @missed = u8(car * 3 + bound) }
}

// Returns none until enough is known. Two misses settle it, whatever else the cars do.
pub fn Job.verdict(self) -> Verdict? {
  misses = @misses[0] + @misses[1]
  if misses >= 2 { return :misses_several }
  if not (@has_stopped[0] and @has_stopped[1]) { return none }
  if misses == 0 { :fits } else { :misses_one(RestBound(@missed)) }
}

// Which car to follow first, and whether to stay with it after its first miss. Its second could
// come sooner than the other car's first.
pub table Order     | leader: CarIndex | stays: Bool {
  first_then_second | 0                | false
  second_then_first | 1                | false
  first_to_the_end  | 0                | true
  second_to_the_end | 1                | true
}

// Returns the car to follow next in a job with no verdict, and how many of its misses to wait for.
pub inline fn Job.next_slide(self, order: Order) -> (CarIndex, u8) {
  // An index that isn't a constant would take the job out of its registers.
  ([a, b], [a_stopped, b_stopped]) = (@misses, @has_stopped)
  (leader, leader_stopped, other, other_stopped) = if order.leader == 0 {
    (a, a_stopped, b, b_stopped)
  } else {
    (b, b_stopped, a, a_stopped)
  }

  stays = order.stays | other_stopped
  leads = (not leader_stopped) & (stays | (leader == 0))
  (
    order.leader ^ Int(not leads),
    2 - (u8(leads) * (other | u8(not stays)) + u8(not leads) * leader),
  )
}
