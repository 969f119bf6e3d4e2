// compare FIRST COUNT: compares the lanes with the plain version on the drawn scenes that have
// these seeds, under the plans that real searches use, and audits every version.
import parallel
import /src/lanes/audit
import /src/lanes/verdicts { Plan }
import /src/plain
import /src/scene { Scene }
import /src/versions
import ./motions
import ./wild

// Returns how many versions take about a million steps.
fn affordable(scene: Scene, seed: u64) -> Size {
  steps = List
    .filled_by(8, number => plain.paths(scene, versions.draw(scene, seed, number)))
    .sum(paths => paths.map(both => both[0].size + both[1].size) else 0)
  (8 * 1_000_000 / steps).clamp(8, 10_000)
}

type Check = first_version_fits | tally | audit | single_steps | worst_steps | any_slides

data Outcome { seed: u64, tried: Size, fits: Size, failed: List<Check> }

fn compare(seed: u64) -> Outcome {
  scene = wild.scene(seed)
  tried = affordable(scene, seed)
  expected = plain.tally(scene, seed, 0, tried)

  // One scene in four gets the looser bounds of a small search.
  plan = Plan(scene, seed, if seed % 4 == 0 { 80_000 } else { 5_000_000 })
  failed = Check.all.filter(check => not match check {
    :first_version_fits => expected.fits.has(0)
    :tally => verdicts.tally(scene, plan, seed, 0, tried) == expected
    :audit => every number in 0..tried { audit.passes(scene, plan.reaches, seed, number) }
    :single_steps => every car in 0..2 { motions.steps_pass(scene, car, plan.reaches[car], seed) }
    :worst_steps => every car in 0..2 {
      motions.worst_steps_pass(scene, car, plan.reaches[car], seed)
    }
    :any_slides => every car in 0..2 { motions.slides_pass(scene, car, plan.reaches[car], seed) }
  })

  Outcome { seed, tried, fits: expected.fits.size, failed }
}

fn main() -> u8 {
  [first, count] = Env.args().filter_map(arg => arg.to_int()) else return 2
  outcomes = parallel.filled_by(count, at => compare(u64(first + at)))
  for outcome in outcomes {
    for check in outcome.failed {
      Console.print("scene {outcome.seed} is wrong in {check.name}")
    }
  }

  (tried, fits) = (outcomes.sum(outcome => outcome.tried), outcomes.sum(outcome => outcome.fits))
  Console.print("{count} scenes, {tried} versions, {fits} fits")
  if outcomes.all(outcome => outcome.failed.is_empty()) { 0 } else { 1 }
}
