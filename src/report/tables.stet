// What both a search's report and a replay's show.
import unicode
import /src/measurements { Measurement }
import /src/scene { Scene }
import /src/slide { Pose }
import ./rounding { fixed }

// The last row is where both cars rest.
pub fn path_table(scene: Scene, paths: [List<Pose>; 2], steps_per_row: Size) -> Text {
  var rows: List<List<Text>> = [["Time, s"]]
  for car in scene.cars { rows[0].extend(["{car.name} x, m", "y, m", "heading, deg"]) }

  last_step = max(paths[0].size, paths[1].size) - 1
  for index in 0..=last_step.ceil_div(steps_per_row) {
    step = min(index * steps_per_row, last_step)
    var row: List<Text> = [fixed(F64(step) * slide.step_seconds, 2)]
    for path in paths {
      pose = path[min(step, path.size - 1)]  // A car that has stopped stays there.
      row.extend([fixed(pose.x_m, 2), fixed(pose.y_m, 2), fixed(pose.heading_deg, 1)])
    }

    rows.push(row)
  }

  unicode.format_table(rows, [unicode.Align.right; 7])
}

pub fn bounds_text(scene: Scene, measurement: Measurement) -> Text {
  "{measurement.bounds(scene)} {measurement.unit()}".trim()
}
