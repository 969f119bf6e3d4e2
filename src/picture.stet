// An SVG picture of the findings: a map of the example paths, beside a plot of the speeds that fit.
import markup
import ./bounds { Bounds }
import ./examples
import ./fits { Fit, Fits }
import ./scene { Car, CarIndex, Scene }
import ./slide { Pose }
import ./speeds
import ./vector { Vector }

const colors: [Str; 2] = ["#1f63b5", "#c4501b"]

// The most that are drawn of each kind of fit.
const max_dots = 3000

// A square of the picture, and the ranges that its axes show.
type Panel { left: F32, x: Bounds, y: Bounds }

const panel_top: F32 = 90.0
const panel_size: F32 = 500.0

fn Panel.at(self, point: Vector) -> Vector {
  Vector {
    x: (@left + (point.x - @x.low) / @x.width() * panel_size).round_to(1),
    y: (panel_top + (@y.high - point.y) / @y.width() * panel_size).round_to(1),
  }
}

fn Panel.points(self, points: [Vector]) -> Text {
  points.map(point => "{@at(point).x},{@at(point).y}").join(" ")
}

fn label(x: F32, y: F32, anchor: Str, text: Str, color: Str = "#333") -> Html {
  "<text x='{x}' y='{y}' text-anchor='{anchor}' fill='{color}'>{text}</text>\n"
}

fn line(points: Str, color: Str, width: F32) -> Html {
  "<polyline points='{points}' fill='none' stroke='{color}' stroke-width='{width}'/>\n"
}

fn dashed_line(points: Str, color: Str) -> Html {
  "<polyline points='{points}' fill='none' stroke='{color}' stroke-dasharray='5 3'/>\n"
}

fn shape(points: Str, color: Str, opacity: F32) -> Html {
  "<polygon points='{points}' fill='{color}' fill-opacity='{opacity}' stroke='{color}'/>\n"
}

// Returns the round numbers in a range that's at least 1 wide.
fn ticks(range: Bounds) -> List<F32> {
  power = F32(10).pow((range.width() / 2.0).log10().floor())
  step = power
    * if range.width() > 10.0 * power {
      2.0
    } else if range.width() > 4.0 * power {
      1.0
    } else {
      0.5
    }

  List
    .filled_by(11, i => ((range.low / step).ceil() + F32(i)) * step)
    .filter(tick => range.has(tick))
}

fn Panel.grid(self, x_title: Str, y_title: Str) -> List<Html> {
  var parts = List<Html>()
  bottom = panel_top + panel_size
  for x in ticks(@x) {
    parts.push(line(@points([Vector { x, y: @y.low }, Vector { x, y: @y.high }]), "#ddd", 1.0))
    parts.push(label(@at(Vector { x, y: 0.0 }).x, bottom + 18.0, "middle", "{x.round_to(2)}"))
  }

  for y in ticks(@y) {
    parts.push(line(@points([Vector { x: @x.low, y }, Vector { x: @x.high, y }]), "#ddd", 1.0))
    parts.push(label(@left - 6.0, @at(Vector { x: 0.0, y }).y + 4.0, "end", "{y.round_to(2)}"))
  }

  parts.push(label(@left + panel_size / 2.0, bottom + 38.0, "middle", x_title))
  parts.push(label(@left - 30.0, panel_top - 10.0, "start", y_title))
  parts
}

// Returns a range of this width with the same middle, and a margin.
fn widened(range: Bounds, width: F32) -> Bounds {
  half = width * 0.55 + 0.5
  Bounds { low: range.middle() - half, high: range.middle() + half }
}

fn span(values: [F32]) -> Bounds {
  Bounds { low: values.min() else panic("no values"), high: values.max() else panic("no values") }
}

fn corners(x: Bounds, y: Bounds) -> List<Vector> {
  [(x.low, y.low), (x.high, y.low), (x.high, y.high), (x.low, y.high)].map(
    ((east, north)) => Vector { x: east, y: north }
  )
}

fn center(pose: Pose) -> Vector { Vector { x: pose.x_m, y: pose.y_m } }

// The outline has a pointed nose, to show which way the car faces.
fn outline(car: Car, pose: Pose) -> List<Vector> {
  shares: [(F32, F32); 5] = [(-0.5, -0.5), (0.4, -0.5), (0.5, 0.0), (0.4, 0.5), (-0.5, 0.5)]
  shares.map(((forward, left)) => {
    corner = Vector { x: forward * car.length_m, y: left * car.width_m }
    center(pose).plus(corner.rotated(vector.direction(pose.heading_deg)))
  })
}

type Mark { car: CarIndex, kind: MarkKind, points: List<Vector> }
type MarkKind = path | steered_path | outline(opacity: F32) | measured

fn map_marks(scene: Scene, seed: u64, fits: Fits) -> List<Mark> {
  chosen = if fits.is_empty() { [] } else { examples.choose(scene, seed, fits) }
  var marks = List<Mark>()
  for index in 0..2 {
    car = scene.cars[index]
    for example in chosen {
      kind: MarkKind = if example.name.is_steered { :steered_path } else { :path }
      marks.push(Mark { car: index, kind, points: example.paths[index].map(center) })
    }

    if chosen.first() is some(typical) {
      path = typical.paths[index]
      for step, pose in path {
        is_end = step == 0 or step == path.size - 1
        if not is_end and step % 50 != 0 { continue }
        kind = MarkKind.outline(if is_end { 0.35 } else { 0.04 })
        marks.push(Mark { car: index, kind, points: outline(car, pose) })
      }
    }

    marks.push(Mark { car: index, kind: :measured, points: corners(car.rest.x_m, car.rest.y_m) })
  }

  marks
}

fn map(scene: Scene, seed: u64, fits: Fits) -> List<Html> {
  marks = map_marks(scene, seed, fits)
  meeting = corners(scene.impact.x_m, scene.impact.y_m)
  points = marks.flat_map(mark => mark.points) + meeting
  (x, y) = (span(points.map(point => point.x)), span(points.map(point => point.y)))
  side = max(x.width(), y.width())  // Both axes have one scale, so that the cars keep their shape.
  panel = Panel { left: 70.0, x: widened(x, side), y: widened(y, side) }

  var parts = panel.grid("x, m", "y, m")
  for mark in marks {
    (drawn, color) = (panel.points(mark.points), colors[mark.car])
    parts.push(match mark.kind {
      :path => line(drawn, color, 1.0)
      :steered_path => dashed_line(drawn, color)
      :outline(opacity) => shape(drawn, color, opacity)
      :measured => shape(drawn, "#000", 0.2)
    })
  }

  parts.push(shape(panel.points(meeting), "#000", 0.2))
  parts
}

fn speed_plot(scene: Scene, fits: Fits) -> List<Html> {
  if fits.is_empty() { return [label(910.0, 340.0, "middle", "Nothing fits.")] }

  (x, y) = (speeds.summarize(fits, 0).all, speeds.summarize(fits, 1).all)
  panel = Panel { left: 660.0, x: widened(x, x.width()), y: widened(y, y.width()) }
  var parts = panel.grid("{scene.cars[0].name}, km/h", "{scene.cars[1].name}, km/h")
  parts.push(shape(panel.points(corners(x, y)), "#888", 0.05))
  if fits.steered is some(steered) { parts.extend(steered_rings(panel, steered)) }

  // The usual fits are in random order, so the first of them are a fair sample.
  for fit in fits.usual.first_items(max_dots) {
    dot = panel.at(Vector { x: fit.speeds_kmh[0], y: fit.speeds_kmh[1] })
    parts.push("<circle cx='{dot.x}' cy='{dot.y}' r='2.5' fill='#2b6e4f' fill-opacity='0.5'/>\n")
  }

  kind = if fits.is_homed_in() { "usual fits" } else { "accepted versions" }
  shown = "{shown_of(fits.usual.size)} {kind}"
  parts.push(label(660.0, 655.0, "start", "Dots: {shown}. The box holds them all."))
  parts
}

fn shown_of(count: Size) -> Text {
  "{min(count, max_dots).with_commas()} of {count.with_commas()}"
}

const steered_color: Str = "#9a3fb5"

// Later fits reach further, so these are taken evenly from the first to the last.
fn steered_rings(panel: Panel, steered: [Fit]) -> List<Html> {
  count = min(steered.size, max_dots)
  var parts = List<Html>()
  for index in 0..count {
    [first, second] = steered[index * steered.size / count].version.cars
    ring = panel.at(Vector { x: first.speed_kmh, y: second.speed_kmh })
    parts.push(
      "<circle cx='{ring.x}' cy='{ring.y}' r='2.5' fill='none' stroke='{steered_color}' stroke-opacity='0.5'/>\n"
    )
  }

  legend = "Rings: {shown_of(steered.size)} steered fits. Their example paths are dashed."
  parts.push(label(660.0, 673.0, "start", legend, steered_color))
  parts
}

pub fn draw(scene: Scene, seed: u64, fits: Fits) -> Text {
  legend: List<Html> = [
    label(
      70.0,
      655.0,
      "start",
      "Lines: example paths. Outlines: the typical version, every 0.5 s.",
    ),
    label(70.0, 673.0, "start", "Gray boxes: the measured point of impact and centers at rest."),
    label(320.0, 80.0, "end", scene.cars[0].name, colors[0]),
    label(340.0, 80.0, "start", scene.cars[1].name, colors[1]),
  ]
  picture: Html = """
    <svg xmlns="http://www.w3.org/2000/svg" viewBox="0 0 1200 690" font-family="sans-serif" font-size="13">
    <rect width="1200" height="690" fill="#fff"/>
    <text x="40" y="40" font-size="20">{scene.title}</text>
    {map(scene, seed, fits)}{speed_plot(scene, fits)}{legend}</svg>

    """
  picture.xml()
}
