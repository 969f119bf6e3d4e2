// Chooses a few accepted versions to show.
import ./plain
import ./scene { Scene }
import ./search { Fit }
import ./slide { Pose }
import ./speeds
import ./versions { Version }

pub data Example { label: Text, fit: Fit, version: Version, paths: [List<Pose>; 2] }

// Returns the version nearest to both median speeds, and then each car's slowest and fastest.
pub fn choose(scene: Scene, seed: u64, fits: [Fit]) -> List<Example> {
  require not fits.is_empty()

  medians = [speeds.summarize(fits, 0).median, speeds.summarize(fits, 1).median]
  typical = fits.min_by(fit => {
    (speeds.speed_of(fit, 0) - medians[0]).hypot(speeds.speed_of(fit, 1) - medians[1])
  }) else panic("there are fits")

  var chosen: List<Example> = [Example(scene, seed, "typical", typical)]
  for car in 0..2 {
    if scene.cars[car].speed_kmh.is_exact() { continue }
    (slowest, fastest) = speeds.extremes(fits, car)
    chosen.push(Example(scene, seed, "slowest {scene.cars[car].name}", fits[slowest]))
    chosen.push(Example(scene, seed, "fastest {scene.cars[car].name}", fits[fastest]))
  }

  chosen
}

fn Example.new(scene: Scene, seed: u64, label: Str, fit: Fit) -> Example {
  version = fit.version(scene, seed)
  Example {
    label,
    fit,
    version,
    paths: plain.paths(scene, version) else panic("a fit has an impact"),
  }
}
