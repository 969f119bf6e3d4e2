// A version that's on its way to a verdict.
import /src/plain { RestBound, Verdict }
import /src/scene { CarIndex, Scene }
import /src/slide { Pose }

pub data Job {
  number: Size,
  misses: [u8; 2] = [0; 2],  // how many of its three bounds each car is known to miss
  has_stopped: [Bool; 2] = [false; 2],
  missed: u8 = 0,  // a bound that a stopped car missed, if there's one
  goal: u8 = 2,    // how many misses are enough for its next slide
}

pub fn Job.stop(edit self, scene: Scene, car: CarIndex, pose: Pose) {
  met = plain.bounds_met(scene.cars[car].rest, pose)
  @has_stopped[car] = true
  @misses[car] = u8(met.count(is_met => not is_met))
  if met.find(false) is some(bound) { @missed = u8(car * 3 + bound) }
}

// Returns none until enough is known. Two misses settle it, whatever else the cars do.
pub fn Job.verdict(self) -> Verdict? {
  misses = @misses[0] + @misses[1]
  if misses >= 2 { return :misses_several }
  if not (@has_stopped[0] and @has_stopped[1]) { return none }
  if misses == 0 { :fits } else { :misses_one(RestBound(@missed)) }
}

// Which car to follow first, and whether to stay with it after its first miss. Its second could
// come sooner than the other car's first.
pub table Order     | leader: CarIndex | stays: Bool {
  first_then_second | 0                | false
  second_then_first | 1                | false
  first_to_the_end  | 0                | true
  second_to_the_end | 1                | true
}

// Returns the car to follow next in a job with no verdict, and how many of its misses to wait for.
pub inline fn Job.next_slide(self, order: Order) -> (CarIndex, u8) {
  (leader, other) = (order.leader, 1 - order.leader)
  stays = order.stays | @has_stopped[other]
  leads = (not @has_stopped[leader]) & (stays | (@misses[leader] == 0))
  car = leader ^ Int(not leads)
  (car, 2 - (@misses[1 - car] | u8(leads & (not stays))))
}
