// How many versions were tried and why they were rejected, as plain text.
import unicode
import /src/measurements
import /src/scene { Scene }
import /src/search { Findings }
import /src/steering/steering { Steered }

// `steered` is none without homing in.
pub data Counts { usual: read Findings, steered: read Steered? = none }

// Says what to check first, when nothing fits.
pub fn Counts.clue(self, scene: Scene) -> Text {
  if @usual.no_impact == @usual.tried {
    return "The cars never collide. Check their headings, their speeds and the impact direction.\n"
  }

  if @usual.misses_one.find_max_by(count => count) is some(bound) and @usual.misses_one[bound] > 0 {
    label = measurements.of_rest_bound(bound).label(scene)
    return "Of the versions that miss just one bound, the most miss {label}. Check that first.\n"
  }

  "Every version with an impact misses at least two bounds.\n"
}

pub fn Counts.tables(self, scene: Scene, seed: u64) -> Text {
  usual = usual_table(scene, seed, @usual)
  if @steered is some(steered) { "{usual}\n{steered_table(steered)}" } else { usual }
}

fn usual_table(scene: Scene, seed: u64, findings: Findings) -> Text {
  var rows: List<List<Text>> = [
    ["Versions tried, from seed {seed}", findings.tried.with_commas()],
    ["Accepted, and confirmed by a plain replay", findings.fits.size.with_commas()],
    ["Rejected", findings.rejected().with_commas()],
    ["  the cars don't collide", findings.no_impact.with_commas()],
    ["  misses two or more bounds", findings.misses_several.with_commas()],
  ]
  for bound in 0..6 {
    label = measurements.of_rest_bound(bound).label(scene)
    rows.push(["  misses only {label}", findings.misses_one[bound].with_commas()])
  }

  unicode.format_table(rows, [:left, :right])
}

fn steered_table(steered: Steered) -> Text {
  rows: List<List<Text>> = [
    ["Steered versions tried", steered.tried.with_commas()],
    ["Steered versions accepted", steered.fits.size.with_commas()],
    ["Steered versions rejected", steered.rejected.with_commas()],
  ]
  unicode.format_table(rows, [:left, :right])
}
