// Tries steered versions on all cores, in rounds of walks.
//
// Each walk has its own random numbers, and they're added up in order. So the number of cores makes
// no difference.
import parallel
import random
import /src/plain
import /src/scene { Scene }
import /src/slide { Pose }
import /src/versions { Version }
import ./trials { Trials }
import ./walk { Walk }

// An accepted version that can't be drawn again, and where the plain version stops its cars.
pub data SteeredFit { version: Version, rests: [Pose; 2] }

pub spec fn SteeredFit.meets_every_bound(self, scene: Scene) -> Bool {
  @version.starts_within(scene)
    and plain.rests(scene, @version) is some(rests)
    and identical(rests, @rests)
    and plain.stops_within(scene, rests)
}

// Replays a version that was found to fit. If it doesn't, no report would be safe.
pub fn confirm(scene: Scene, version: Version) -> SteeredFit {
  claim identical(result.version, version) and result.meets_every_bound(scene)

  rests = plain.rests(scene, version) else panic("a steered fit has no impact when replayed")
  if not plain.accepts(scene, version, rests) { panic("a steered fit doesn't fit when replayed") }
  SteeredFit { version, rests }
}

const walks_per_round = 32

// The rounds take a few seconds on four cores. Where slides are long, the steps run out first.
pub const usual_rounds = 32
const max_slide_steps = 300_000_000

// Steers until some version fits, or the rounds run out.
pub fn find(scene: Scene, seed: u64, rounds: Size = usual_rounds) -> Version? {
  var all = Trials()
  for round in 0..rounds {
    if not all.accepted.is_empty() or all.steps > max_slide_steps { break }
    run_round(scene, seed, round, edit all)
  }

  all.accepted.first()
}

fn run_round(scene: Scene, seed: u64, round: Size, edit all: Trials) {
  walks = parallel.filled_by(walks_per_round, at => {
    var walker = Walk(scene, random.stream(seed, round * walks_per_round + at))
    _ = walker.find()
    walker.trials
  })

  for later in walks { all.append(later) }
}
