import ./samples

test "each fit has one row, in order, however the rows are shared out" {
  count = each(0, 1, rows_per_piece + 1, rows_per_wave, 2 * rows_per_wave + rows_per_piece + 1)
  fits = List.filled_by(count, at => samples.fit_with_speeds(3 * at, 50.0, 30.0))
  var saved = List<u8>()
  write(samples.crossroads(), 1, fits, bytes => saved.extend(bytes))

  text = saved.utf8() else panic("it isn't text")
  expect text.lines()[1..].map(row => row.cut(',').0.to_int() else -1)
    == fits.map(fit => Int(fit.number))
}
