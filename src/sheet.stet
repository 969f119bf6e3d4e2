// The accepted versions as CSV, one to a row, with all their digits.
import csv
import ./measurements
import ./scene { Scene }
import ./search { Fit }

pub fn write<E>(scene: Scene, fits: [Fit], add: fn([u8]) fails E) {
  columns = measurements.all()

  // A car's name goes in the header, and this writer keeps a spreadsheet from running it.
  var header = csv.Writer.for_people(',', line_ending: :lf)
  header.write_cell("version")
  for column in columns {
    header.write_cell("{column.label(scene)} {column.unit()}".trim())
  }

  header.end_row()
  add(header.take_text())

  for fit in fits {
    var row = "{fit.number}"
    for column in columns { row.add(",{column.value(scene, fit.version, fit.rests)}") }
    add(row + "\n")
  }
}
