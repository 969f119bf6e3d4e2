// The accepted versions as CSV, one to a row, with all their digits.
import csv
import parallel
import ./fits { Fit, Fits }
import ./measurements { Measurement }
import ./scene { Scene }
import ./versions { Name, Values, Version }

fn titles(scene: Scene) -> List<Text> {
  [Text("version")]
    + measurements.all().map(column => Text("{column.label(scene)} {column.unit()}".trim()))
}

fn header(scene: Scene) -> Text {
  // A car's name goes in the header, and this writer keeps a spreadsheet from running it.
  var writer = csv.Writer.for_people(',', line_ending: :lf)
  writer.write_row(titles(scene))
  writer.take_text()
}

fn add_row(edit text: Text, scene: Scene, columns: [Measurement], name: Name, fit: Fit) {
  text.add("{name}")
  for column in columns { text.add(",{column.value(scene, fit.version, fit.rests)}") }
  text.push('\n')
}

// However `--could` found its version, the scene and the seed alone won't draw it again. So it has
// a steered version's name.
const answer_name = Name { number: 1, is_steered: true }

// Writes the sheet for `--could`, which has its one fit or just the header.
pub fn write_answer<E>(scene: Scene, found: Fit?, add: fn([u8]) fails E) {
  var text = header(scene)
  if found is some(fit) {
    add_row(edit text, scene, measurements.all(), answer_name, fit)
  }

  add(text)
}

// Writes the sheet for a search, a piece at a time.
pub fn write<E>(scene: Scene, seed: u64, fits: Fits, add: fn([u8]) fails E) {
  columns = measurements.all()
  add(header(scene))
  for first in 0..fits.size() by rows_per_wave {
    end = min(first + rows_per_wave, fits.size())
    pieces = parallel.filled_by((end - first).ceil_div(rows_per_piece), piece => {
      start = first + piece * rows_per_piece
      rows(scene, seed, columns, fits, start, min(start + rows_per_piece, end))
    })

    for piece in pieces { add(piece) }
  }
}

// Cores write a piece each, and only a wave of pieces is in memory at once.
const rows_per_piece = 128
const rows_per_wave = 16 * rows_per_piece

fn rows(
  scene: Scene,
  seed: u64,
  columns: [Measurement],
  fits: Fits,
  start: Size,
  end: Size,
) -> Text {
  var text = ""
  for at in start..end {
    add_row(edit text, scene, columns, fits.name_at(at), fits.fit_at(scene, seed, at))
  }

  text
}

// Why a saved file can't give the version that was asked for. Lines count from 1.
pub type Fault =
  | wrong_header
  | malformed(line: Size, reason: Text)
  | missing(Name)
  | repeated(Name, line: Size)

pub Fault is Shown {
  fn text(self) -> Text {
    match self {
      :wrong_header => "its header isn't this scene's"
      :malformed(line, reason) => "line {line} is malformed: {reason}"
      :missing(name) => "it has no version {name}"
      :repeated(name, line) => "version {name} is repeated on line {line}"
    }
  }
}

// Looks for one version in a saved file. It takes a line at a time, since there can be millions.
pub type Finder {
  titles: List<Text>,
  columns: List<Measurement>,
  wanted: Name,
  line: Size = 0,
  has_header: Bool = false,
  found: Values? = none,
}

pub fn Finder.new(scene: Scene, wanted: Name) -> Finder {
  Finder { titles: titles(scene), columns: measurements.all(), wanted }
}

pub fn Finder.add_line(edit self, bytes: [u8]) {
  @line += 1
  text = bytes.utf8() else fail Fault.malformed(@line, "it isn't UTF-8")
  var reader = csv.reader(text, ',')
  has_row = reader.next() catch e { fail Fault.malformed(@line, "{e.kind.message()}") }
  if not has_row { return }

  if not @has_header {
    if not @is_header(reader.row) { fail Fault.wrong_header }
    @has_header = true
    return
  }

  (name, values) = @read_row(reader.row)
  if name != @wanted { return }
  if @found is not none { fail Fault.repeated(name, @line) }
  @found = values
}

// A spreadsheet may have dropped the marks that `header` put before a name like a formula.
fn Finder.is_header(self, cells: [Text]) -> Bool {
  cells.size == @titles.size and every at, cell in cells {
    cell == @titles[at] or csv.unescape_formula(cell) == @titles[at]
  }
}

fn Finder.read_row(self, cells: [Text]) -> (Name, Values) {
  if cells.size != @titles.size {
    fail Fault.malformed(
      @line,
      "it has {cells.size.with_noun("cell", "cells")}, not {@titles.size}",
    )
  }

  name = Name.read(cells[0]) else fail Fault.malformed(@line, "it names no version")
  var values: Values = [0.0; versions.value_count], count = 0
  for at, column in @columns {
    if column.is_rest() { continue }
    values[count] = finite_number(cells[at + 1])
      else fail Fault.malformed(@line, "{@titles[at + 1]} isn't a number")
    count += 1
  }

  (name, values)
}

fn finite_number(cell: Str) -> F32? {
  number = try cell.to_f32()
  if number.is_finite() { number } else { none }
}

// Returns the version, once every line has been added.
pub fn Finder.finish(self) -> Version {
  if not @has_header { fail Fault.wrong_header }
  Version.of(@found else fail Fault.missing(@wanted))
}
