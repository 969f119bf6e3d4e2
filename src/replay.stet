// Replays one version by the plain simulation, and decides whether it fits.
import ./measurements { Measurement }
import ./plain
import ./scene { Scene }
import ./slide { Pose }
import ./versions { Version }

pub type Outcome =
  | starts_outside(Measurement)  // the first starting value that's outside its bounds
  | no_impact
  | simulated(Simulation)

pub data Simulation { version: Version, paths: [List<Pose>; 2], rests: [Pose; 2], fits: Bool }

pub fn Outcome.fits(self) -> Bool { self is :simulated(simulation) and simulation.fits }

pub fn run(scene: Scene, version: Version) -> Outcome {
  // A version that starts outside the scene's bounds is rejected, and isn't simulated.
  claim if not version.starts_within(scene) { plain.paths never called and not result.fits() }
  claim if result is :simulated(simulation) { identical(simulation.version, version) }

  if not version.starts_within(scene) { return :starts_outside(first_outside(scene, version)) }

  paths = plain.paths(scene, version) else return :no_impact
  rests = [paths[0][paths[0].size - 1], paths[1][paths[1].size - 1]]
  :simulated(Simulation { version, paths, rests, fits: plain.accepts(scene, version, rests) })
}

fn first_outside(scene: Scene, version: Version) -> Measurement {
  started = version.values()
  for at, measurement in measurements.starting() {
    if not measurement.bounds(scene).has(started[at]) { return measurement }
  }

  panic("a starting value is outside its bounds")
}
