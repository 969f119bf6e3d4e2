import ./fits { PackedFit }
import ./samples

test "each fit has one row, in order, however the rows are shared out" {
  count = each(0, 1, rows_per_piece + 1, rows_per_wave, 2 * rows_per_wave + rows_per_piece + 1)
  fits = List.filled_by(count, at => samples.fit_with_speeds(3 * at, 50.0, 30.0))
  steered = List.filled(each(0, 2), samples.steered_with_speeds(40.0, 20.0))
  var saved = List<u8>()
  write(samples.crossroads(), 1, Fits { usual: fits, steered }, bytes => saved.extend(bytes))

  text = saved.utf8() else panic("it isn't text")
  expect text.lines()[1..].map(row => Text(row.cut(',').0))
    == fits.map(fit => "{fit.number}") + List.filled_by(steered.size, at => "S{at + 1}")
}

fn saved_text(scene: Scene, seed: u64, fits: [PackedFit]) -> Text {
  var saved = List<u8>()
  write(scene, seed, Fits { usual: fits }, bytes => saved.extend(bytes))
  saved.into_text() else panic("it isn't text")
}

fn find(scene: Scene, name: Name, file: Str) -> Version {
  var finder = Finder(scene, name)
  for line in file.lines() { finder.add_line(line) }
  finder.finish()
}

test "a saved row gives back its version to the last bit, whatever the cars are called" (
  seed: u64,
) {
  var scene = samples.any_extreme_scene(seed)
  scene.cars[0].name = each("First", `Jo's "van", red`, "=1+1", "'=x", " -é")
  file = saved_text(scene, seed, List.filled_by(3, at => samples.fit_with_speeds(at, 0.0, 0.0)))
  for number in 0..3 {
    expect find(scene, Name { number }, file) == versions.draw(scene, seed, number)
  }
}

test "any number is read as it was written" (bits: u32) {
  number = F32.from_bits(bits)
  expect finite_number("{number}") == if number.is_finite() { number } else { none }
}
