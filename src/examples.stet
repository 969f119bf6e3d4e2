// Chooses a few accepted versions to show.
import ./fits { Fit, Fits }
import ./plain
import ./scene { Scene }
import ./slide { Pose }
import ./speeds
import ./versions { Name }

pub data Example { label: Text, name: Name, fit: Fit, paths: [List<Pose>; 2] }

// Returns the typical version, and then each car's slowest and fastest.
pub fn choose(scene: Scene, seed: u64, fits: Fits) -> List<Example> {
  require not fits.is_empty()

  var chosen: List<Example> = [Example(scene, seed, fits, typical(fits), "typical")]
  for index in 0..2 {
    car = scene.cars[index]
    if car.speed_kmh.is_exact() { continue }
    (slowest, fastest) = speeds.extremes(fits, index)
    chosen.push(Example(scene, seed, fits, slowest, "slowest {car.name}"))
    chosen.push(Example(scene, seed, fits, fastest, "fastest {car.name}"))
  }

  chosen
}

// Returns the position of the usual fit that's nearest to both medians. If there are no medians,
// it's whichever fit is nearest to the midpoints of the full ranges.
fn typical(fits: Fits) -> Size {
  (first, second) = (speeds.summarize(fits, 0), speeds.summarize(fits, 1))
  if first.middle is some(a) and second.middle is some(b) {
    return nearest(Fits { usual: fits.usual }, a.median, b.median)
  }

  nearest(fits, first.all.middle(), second.all.middle())
}

fn nearest(fits: Fits, first_kmh: F32, second_kmh: F32) -> Size {
  var best: Size = 0, least = F32.infinity()
  for at in 0..fits.size() {
    distance = (fits.impact_kmh(at, 0) - first_kmh).hypot(fits.impact_kmh(at, 1) - second_kmh)
    if distance < least { (best, least) = (at, distance) }
  }

  best
}

fn Example.new(scene: Scene, seed: u64, fits: Fits, at: Size, label: Str) -> Example {
  fit = fits.fit_at(scene, seed, at)
  paths = plain.paths(scene, fit.version) else panic("a fit has an impact")
  Example { label, name: fits.name_at(at), fit, paths }
}
