// The report on a replay, as plain text.
import unicode
import /src/measurements
import /src/replay { Outcome, Simulation }
import /src/scene { Scene }
import /src/slide { Pose }
import /src/versions { Name, Version }
import ./tables { bounds_text, path_table }

// Sets each number of a replayed version beside its bounds. `source` says where it's from, such as
// "seed 1".
pub fn write(scene: Scene, name: Name, source: Str, outcome: Outcome) -> Text {
  heading = "{scene.title}\nVersion {name} from {source}"
  match outcome {
    :starts_outside(measurement) => {
      "{heading} is rejected: {measurement.label(scene)} is outside its bounds.\n"
    }
    :no_impact => "{heading} is rejected: the cars don't collide.\n"
    :simulated(Simulation { version, paths, rests, fits }) => {
      verdict = "{heading} {if fits { "fits" } else { "is rejected" }}.\n"
      [verdict, values(scene, version, rests), path_table(scene, paths, steps_per_row: 10)].join(
        "\n"
      )
    }
  }
}

fn values(scene: Scene, version: Version, rests: [Pose; 2]) -> Text {
  var rows: List<List<Text>> = [["Measurement", "Value", "Bounds"]]
  for measurement in measurements.all() {
    value = measurement.value(scene, version, rests)
    rows.push([measurement.label(scene), "{value}", bounds_text(scene, measurement)])
    if not measurement.bounds(scene).has(value) { rows[rows.size - 1].push("MISSED") }
  }

  unicode.format_table(rows, [])
}
