// The accepted versions as CSV, one to a row, with all their digits.
import csv
import parallel
import ./measurements { Measurement }
import ./scene { Scene }
import ./search { Fit }

pub fn write<E>(scene: Scene, seed: u64, fits: [Fit], add: fn([u8]) fails E) {
  columns = measurements.all()

  // A car's name goes in the header, and this writer keeps a spreadsheet from running it.
  var header = csv.Writer.for_people(',', line_ending: :lf)
  header.write_cell("version")
  for column in columns {
    header.write_cell("{column.label(scene)} {column.unit()}".trim())
  }

  header.end_row()
  add(header.take_text())

  for wave in fits.chunks(rows_per_wave) {
    pieces =
      parallel.map(wave.chunks(rows_per_piece).list(), part => rows(scene, seed, columns, part))
    for piece in pieces { add(piece) }
  }
}

// Cores write a piece each, and only a wave of pieces is in memory at once.
const rows_per_piece = 128
const rows_per_wave = 16 * rows_per_piece

fn rows(scene: Scene, seed: u64, columns: [Measurement], fits: [Fit]) -> Text {
  var text = ""
  for fit in fits {
    version = fit.version(scene, seed)
    text.add("{fit.number}")
    for column in columns { text.add(",{column.value(scene, version, fit.rests)}") }
    text.push('\n')
  }

  text
}
