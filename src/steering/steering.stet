// Tries steered versions on all cores, in rounds of walks.
//
// Each walk has its own random numbers, and they're added up in order. So the number of cores makes
// no difference.
import parallel
import random
import /src/fits { Fit, PackedFit }
import /src/plain
import /src/scene { Scene }
import /src/versions { Values, Version }
import ./trials { Trials }
import ./walk { End, Walk }

// Replays a version that was found to fit. If it doesn't, no report would be safe.
pub fn confirm(scene: Scene, version: Version) -> Fit {
  claim identical(result.version, version) and result.meets_every_bound(scene)

  rests = plain.rests(scene, version) else panic("a steered fit has no impact when replayed")
  if not plain.accepts(scene, version, rests) { panic("a steered fit doesn't fit when replayed") }
  Fit { version, rests }
}

pub type Steered {
  pub readonly tried: Size,
  pub readonly fits: List<Fit>,
  pub readonly rejected: Size,
}
  // Every version that's tried is accepted or rejected.
  claim @tried == @fits.size + @rejected

const walks_per_round = 32

// The rounds take a few seconds on four cores. Where slides are long, the steps run out first.
pub const usual_rounds = 20
const max_slide_steps_in_all = 800_000_000

// Steers until some version fits, or the rounds run out.
pub fn find(scene: Scene, seed: u64, rounds: Size = usual_rounds) -> Version? {
  var all = Trials()
  for round in 0..rounds {
    if not all.accepted.is_empty() or all.steps > max_slide_steps_in_all { break }
    all.append(run_round(scene, seed, round, (edit walker, _) => { _ = walker.find() }))
  }

  all.accepted.first()
}

const ends: [End; 4] = [
  End { car: 0, sign: -1.0 },
  End { car: 0, sign: 1.0 },
  End { car: 1, sign: -1.0 },
  End { car: 1, sign: 1.0 },
]

// Finds fits, and pushes both ends of both speeds outward from those and from the usual fits.
pub fn home_in(
  scene: Scene,
  seed: u64,
  usual: [PackedFit],
  rounds: Size = usual_rounds,
) -> Steered {
  claim every fit in result.fits { fit.meets_every_bound(scene) }

  // These are the furthest toward each end so far.
  var leaders = ends.filter_map(end => {
    usual
      .max_by(fit => end.sign * fit.speeds_kmh[end.car])
      .map(fit => fit.version(scene, seed).values())
  })

  var all = Trials()
  for round in 0..rounds {
    if all.steps > max_slide_steps_in_all { break }
    latest =
      run_round(scene, seed, round, (edit walker, at) => walk_outward(edit walker, at, leaders))
    known = leaders + latest.accepted.map(version => version.values())
    leaders = ends.filter_map(end => known.max_by(values => end.progress(values)))
    all.append(latest)
  }

  Steered {
    tried: all.tried,
    fits: parallel.map(all.accepted, version => confirm(scene, version)),
    rejected: all.rejected,
  }
}

// The fits may lie in several separate regions, so walks start in several ways.
type Start =
  | near_leader    // from the leader, with some of its values drawn again
  | afresh         // from random versions
  | respun_leader  // from the leader, aimed at other turns

// The walks of a round take the ends in turn, and each end takes the starts in turn. Until
// something has fitted there are no leaders, and every walk starts afresh.
fn walk_outward(edit walker: Walk, at: Size, leaders: [Values]) {
  end = at % ends.size
  start = Start.all[at / ends.size % Start.all.size]
  found = match (start, leaders.get(end)) {
    (:near_leader, some(leader)) => walker.find_near(leader)
    (:respun_leader, some(leader)) => walker.find_respun(leader)
    (:afresh, _) | (_, none) => walker.find()
  }

  if found is some(fit) { walker.push(fit, ends[end]) }
}

fn run_round(scene: Scene, seed: u64, round: Size, run: pure fn(edit Walk, Size)) -> Trials {
  walks = parallel.filled_by(walks_per_round, at => {
    var walker = Walk(scene, random.stream(seed, round * walks_per_round + at))
    run(edit walker, at)
    walker.trials
  })

  var all = Trials()
  for later in walks { all.append(later) }
  all
}
