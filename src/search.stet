// Tries many versions of a scene on all cores, and keeps those that fit.
import parallel
import ./fits { Fit, PackedFit }
import ./lanes/audit
import ./lanes/verdicts { Plan }
import ./plain { Tally }
import ./scene { Scene }
import ./versions

// A core takes a batch at a time. Its lanes run half empty at the end of one, so batches are as
// large as they can be while there are enough to share out evenly.
fn batch_size(tries: Size) -> Step { tries.ceil_div(64).clamp(4096, 1 << 22) }

// Batches are run in waves, so that the memory that's used doesn't grow with the number of tries.
const wave_size = 1 << 32

pub type Findings {
  pub readonly tried: Size = 0,
  pub readonly fits: List<PackedFit> = [],
  // The rejected versions, by reason. `misses_one` has a count for each `plain.RestBound`.
  pub readonly no_impact: Size = 0,
  pub readonly misses_one: [Size; 6] = [0; 6],
  pub readonly misses_several: Size = 0,
}
  // Every version that's tried is accepted, or rejected for just one reason.
  claim @tried == @fits.size + @no_impact + plain.total(@misses_one) + @misses_several
  // The fits are different versions, in order, and each was tried.
  claim every i in 1..@fits.size { @fits[i - 1].number < @fits[i].number }
  claim every fit in @fits { fit.number < @tried }

pub fn Findings.rejected(self) -> Int {
  claim @fits.size + result == @tried

  @no_impact + @misses_one.sum() + @misses_several
}

// It has the speeds of the version that its number names, and that version meets every bound.
spec fn meets_every_bound(packed: PackedFit, scene: Scene, seed: u64) -> Bool {
  version = versions.draw(scene, seed, packed.number)
  identical(packed.speeds_kmh, [version.cars[0].speed_kmh, version.cars[1].speed_kmh])
    and Fit { version, rests: packed.rests }.meets_every_bound(scene)
}

// Replays a version that the search found to fit. If it doesn't, the search has a bug and may be
// losing versions too, so no report would be safe.
fn confirm(scene: Scene, seed: u64, number: Size) -> PackedFit {
  claim result.number == number and meets_every_bound(result, scene, seed)

  version = versions.draw(scene, seed, number)
  rests = plain.rests(scene, version) else panic("version {number} has no impact when replayed")
  if not plain.accepts(scene, version, rests) {
    panic("version {number} doesn't fit when replayed")
  }

  PackedFit { number, speeds_kmh: [version.cars[0].speed_kmh, version.cars[1].speed_kmh], rests }
}

// How many of a search's first versions are audited, and how many of its first fits. That's 221 of
// each for 50 million tries, which takes about 1% of the time.
fn audit_size(tries: Size) -> Size { tries.isqrt().ceil_div(32) }

// The fits are audited too, since a lost one would most likely be like them.
fn audit_sample(scene: Scene, plan: Plan, seed: u64, tries: Size, fits: [Size]) {
  claim every number in 0..audit_size(tries) { audit.passes(scene, plan.reaches, seed, number) }
  claim every number in fits.first_items(audit_size(tries)) {
    audit.passes(scene, plan.reaches, seed, number)
  }

  sample =
    List.filled_by(audit_size(tries), number => Size(number)) + fits.first_items(audit_size(tries))
  passed = parallel.map(sample, number => audit.passes(scene, plan.reaches, seed, number))
  if passed.find(false) is some(at) {
    panic("the search could lose a fit that's like version {sample[at]}")
  }
}

// Tries the versions numbered from 0 to `tries - 1`.
pub fn search(scene: Scene, seed: u64, tries: Size) -> Findings {
  claim result.tried == tries
  claim every fit in result.fits { meets_every_bound(fit, scene, seed) }
  claim search_in_waves returned _

  search_in_waves(scene, Plan(scene, seed, tries), seed, tries, batch_size(tries), wave_size)
}

const pilot_tries = 50_000
const usual_tries = 50_000_000
const ample_fits = 100_000

// Chooses how many versions to try when the user doesn't say. Each fit is replayed and kept, so a
// scene that fits easily would take minutes and gigabytes at the usual number.
pub fn default_tries(scene: Scene, seed: u64) -> Size {
  plan = Plan(scene, seed, pilot_tries)
  pilot = tally(scene, plan, seed, pilot_tries, batch_size(pilot_tries), wave_size)
  tries_after_pilot(pilot.fits.size)
}

fn tries_after_pilot(pilot_fits: Size) -> Size {
  if pilot_fits == 0 { return usual_tries }
  min(usual_tries, (ample_fits * pilot_tries).ceil_div(pilot_fits))
}

type Step = Size where it > 0

fn search_in_waves(
  scene: Scene,
  plan: Plan,
  seed: u64,
  tries: Size,
  batch: Step,
  wave: Step,
) -> Findings {
  claim result.tried == tries
  claim every fit in result.fits { meets_every_bound(fit, scene, seed) }
  claim every number in 0..audit_size(tries) { audit.passes(scene, plan.reaches, seed, number) }
  claim every at in 0..min(audit_size(tries), result.fits.size) {
    audit.passes(scene, plan.reaches, seed, result.fits[at].number)
  }

  // The plan that's audited is the one that the search is given.
  claim before tally(searched, used, drawn_from, _, _, _) {
    identical(searched, scene) and identical(used, plan) and drawn_from == seed
  }

  Tally { fits, no_impact, misses_one, misses_several } =
    tally(scene, plan, seed, tries, batch, wave)
  audit_sample(scene, plan, seed, tries, fits)
  Findings {
    tried: tries,
    fits: parallel.map(fits, number => confirm(scene, seed, number)),
    no_impact,
    misses_one,
    misses_several,
  }
}

fn tally(scene: Scene, plan: Plan, seed: u64, tries: Size, batch: Step, wave: Step) -> Tally {
  claim result.covers(0, tries)

  var found = Tally {}, first: Size = 0
  while first < tries {
    // Each wave begins just where the last one ended.
    invariant first <= tries and found.covers(0, first)

    count = min(wave, tries - first)
    found.append(tally_wave(scene, plan, seed, first, count, batch))
    first += count
  }

  found
}

fn tally_wave(scene: Scene, plan: Plan, seed: u64, first: Size, count: Size, batch: Step) -> Tally {
  claim result.covers(first, count)

  batches = parallel.filled_by(count.ceil_div(batch), index => {
    verdicts.tally(scene, plan, seed, first + index * batch, min(batch, count - index * batch))
  })

  var found = Tally {}
  for index, later in batches {
    invariant found.covers(first, min(index * batch, count))

    found.append(later)
  }

  found
}
