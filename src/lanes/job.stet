// A version that's on its way to a verdict.
import /src/plain { RestBound, Verdict }
import /src/scene { CarIndex, Scene }
import /src/slide { Pose }

pub data Job {
  number: Size,
  misses: [u8; 2] = [0; 2],  // how many of its three bounds each car is known to miss
  has_stopped: [Bool; 2] = [false; 2],
  missed: u8 = 0,  // a bound that a stopped car missed, if there's one
}

pub fn Job.stop(edit self, scene: Scene, car: CarIndex, pose: Pose) {
  met = plain.bounds_met(scene.cars[car].rest, pose)
  @has_stopped[car] = true
  @misses[car] = u8(met.count(is_met => not is_met))
  if met.find(false) is some(bound) { @missed = u8(car * 3 + bound) }
}

// Returns none until enough is known. Two misses settle it, whatever else the cars do.
pub fn Job.verdict(self) -> Verdict? {
  misses = @misses[0] + @misses[1]
  if misses >= 2 { return :misses_several }
  if not (@has_stopped[0] and @has_stopped[1]) { return none }
  if misses == 0 { :fits } else { :misses_one(RestBound(@missed)) }
}
