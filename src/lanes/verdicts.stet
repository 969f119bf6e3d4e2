// The fast version of the simulation, which judges many versions side by side.
import /src/plain { Tally }
import /src/scene { CarIndex, Scene }
import ./job { Job }
import ./launch { Block, block_size }
import ./slides { Slides }

// Sends each version from one car's lanes to the other's, until it has a verdict.
type Judge { first: CarIndex, cars: [Slides; 2], returned: List<Job> = [], tally: Tally = Tally {} }

fn Judge.new(scene: Scene) -> Judge {
  // Most versions miss two bounds with one car, and then the other can't change their verdict. So
  // begin with the car that's likely to stop sooner.
  first = if scene.cars[1].locked_wheels.size > scene.cars[0].locked_wheels.size { 1 } else { 0 }
  Judge { first, cars: [Slides(scene, 0), Slides(scene, 1)] }
}

fn Judge.send(edit self, job: Job) {
  if job.verdict() is some(verdict) {
    @tally.add(job.number, verdict)
  } else {
    @cars[if job.has_stopped[@first] { 1 - @first } else { @first }].add(job)
  }
}

fn Judge.advance(edit self, scene: Scene, seed: u64, car: CarIndex) {
  edit returned = @returned
  @cars[car].advance(scene, seed, (job, pose) => {
    returned.push(job)
    returned[returned.size - 1].stop(scene, car, pose)
  })

  while @returned.pop() is some(job) { @send(job) }
}

// Judges `count` versions, from the one numbered `first`.
pub fn tally(scene: Scene, seed: u64, first: Size, count: Size) -> Tally {
  var judge = Judge(scene), block = Block {}
  for start in first..first + count by block_size {
    var numbers: [Size; block_size] = [0; block_size]
    for slot in 0..block_size { numbers[slot] = start + slot }
    block.launch(scene, seed, numbers)
    for slot in 0..min(block_size, first + count - start) {
      if block.has_impact[slot] == 0 {
        judge.tally.add(numbers[slot], :no_impact)
      } else {
        judge.send(Job { number: numbers[slot] })
      }
    }

    for car in [judge.first, 1 - judge.first] {
      while judge.cars[car].is_full() { judge.advance(scene, seed, car) }
    }
  }

  for car in [judge.first, 1 - judge.first] {
    while not judge.cars[car].is_idle() { judge.advance(scene, seed, car) }
  }

  judge.tally.fits.sort()
  take judge.tally
}
