// Tries many versions of a scene on all cores, and keeps those that fit.
import parallel
import ./lanes/verdicts
import ./plain
import ./scene { Scene }
import ./slide { Pose }
import ./versions { Version }

// A core takes a batch at a time. Batches are run in waves, so that the memory that's used doesn't
// grow with the number of tries.
const batch_size = 16_384
const wave_size = 512 * batch_size

// An accepted version, and where the plain version says that its cars stop.
pub data Fit { number: Size, version: Version, rests: [Pose; 2] }

pub type Findings {
  pub readonly tried: Size = 0,
  pub readonly fits: List<Fit> = [],
  // The rejected versions, by reason. `misses_one` has a count for each `plain.RestBound`.
  pub readonly no_impact: Size = 0,
  pub readonly misses_one: [Size; 6] = [0; 6],
  pub readonly misses_several: Size = 0,
}

pub fn Findings.rejected(self) -> Int { @no_impact + @misses_one.sum() + @misses_several }

fn Findings.append(edit self, take later: Findings) {
  @tried += later.tried
  @no_impact += later.no_impact
  for bound in 0..6 { @misses_one[bound] += later.misses_one[bound] }
  @misses_several += later.misses_several
  @fits.append(take later.fits)
}

// Replays a version that the search found to fit. If it doesn't, the search has a bug and may be
// losing versions too, so no report would be safe.
fn confirm(scene: Scene, seed: u64, number: Size) -> Fit {
  version = versions.draw(scene, seed, number)
  rests = plain.rests(scene, version) else panic("version {number} has no impact when replayed")
  if not plain.accepts(scene, version, rests) {
    panic("version {number} doesn't fit when replayed")
  }

  Fit { number, version, rests }
}

fn search_batch(scene: Scene, seed: u64, first: Size, count: Size) -> Findings {
  var findings = Findings {}
  for at, verdict in verdicts.verdicts(scene, seed, first, count) {
    findings.tried += 1
    match verdict {
      :fits => findings.fits.push(confirm(scene, seed, first + at))
      :no_impact => findings.no_impact += 1
      :misses_one(bound) => findings.misses_one[bound] += 1
      :misses_several => findings.misses_several += 1
    }
  }

  findings
}

// Tries the versions numbered from 0 to `tries - 1`.
pub fn search(scene: Scene, seed: u64, tries: Size) -> Findings {
  search_in_waves(scene, seed, tries, batch_size, wave_size)
}

type Step = Size where it > 0

fn search_in_waves(scene: Scene, seed: u64, tries: Size, batch: Step, wave: Step) -> Findings {
  var findings = Findings {}
  while findings.tried < tries {
    first = findings.tried
    count = min(wave, tries - first)
    batches = parallel.filled_by(count.ceil_div(batch), index => {
      search_batch(scene, seed, first + index * batch, min(batch, count - index * batch))
    })

    for later in take batches { findings.append(later) }
  }

  findings
}
