// The fast version of the simulation, which judges many versions side by side.
import /src/plain { Verdict }
import /src/scene { CarIndex, Scene }
import /src/slide { Pose }
import ./launch { Block, lane_count }
import ./slides

// Returns the verdicts on `count` versions, from the one numbered `first`.
pub fn verdicts(scene: Scene, seed: u64, first: Size, count: Size) -> List<Verdict> {
  claim result.size == count

  var blocks = List.filled(count.ceil_div(lane_count), Block {})
  for at, edit block in blocks { block.launch(scene, seed, first + at * lane_count) }

  var found = List.filled(count, Verdict.no_impact), queue = List<Size>()
  for at in 0..count {
    if blocks[at / lane_count].has_impact[at % lane_count] != 0 {
      found[at] = :fits
      queue.push(at)
    }
  }

  // Most versions miss two bounds with one car, and then the other can't change their verdict. So
  // begin with the car that's likely to stop sooner.
  sooner = if scene.cars[1].locked_wheels.size > scene.cars[0].locked_wheels.size { 1 } else { 0 }
  for car in [sooner, 1 - sooner] {
    for job, pose in slides.rests(scene.cars[car], car, blocks, queue) {
      found[queue[job]] = with_misses(found[queue[job]], scene, car, pose)
    }

    queue.retain(at => found[at] is not :misses_several)
  }

  found
}

fn with_misses(so_far: Verdict, scene: Scene, car: CarIndex, pose: Pose) -> Verdict {
  met = plain.bounds_met(scene.cars[car].rest, pose)
  misses = Int(not met[0]) + Int(not met[1]) + Int(not met[2])
  if misses == 0 { return so_far }
  if misses > 1 or so_far is not :fits { return :misses_several }
  :misses_one(car * 3 + if not met[0] { 0 } else if not met[1] { 1 } else { 2 })
}
