// The answer to `--could`, as plain text.
import /src/question { Overlap }
import /src/scene { Scene }

pub fn write(scene: Scene, overlap: Overlap, has_fit: Bool) -> Text {
  claim result.starts_with(
    if has_fit { "{scene.title}\n\nYES" } else { "{scene.title}\n\nNOTHING FITS" }
  )

  car = scene.cars[overlap.car]
  unit = if car.skid_m is none { "km/h" } else { "km/h at impact" }
  asked = "{car.name} at {overlap.speeds_kmh} {unit}"
  if has_fit {
    return "{scene.title}\n\nYES: a version fits with {asked}.\n"
  }

  "{scene.title}\n\nNOTHING FITS with {asked}, of the versions tried. A fit may still exist.\n"
}
