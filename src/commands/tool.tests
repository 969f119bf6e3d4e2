// Helpers for the tests that run the real main on a simulated machine.
import server/scenarios
import /src/main
import /src/samples

// The machine starts with three scenes of the rear-end crash. Some versions of "fits" fit, none of
// "too-fast" does, and "slippery" is refused.
pub fn with_tool(commands: fn()) {
  fits = samples.rear_end_file(behind_kmh: "65 to 80")
  too_fast = samples.rear_end_file(behind_kmh: "90 to 99")
  slippery = samples.edited(samples.rear_end_file(), `"grip": 0.5`, `"grip": 0`)
  scenarios.run(
    main.main,
    autostart: false,
    files: [("fits", fits), ("too-fast", too_fast), ("slippery", slippery)],
    commands,
  )
}

// A table's columns are at least two spaces apart.
pub fn cells(line: Str) -> List<Text> {
  line.split_text("  ").map(cell => Text(cell.trim())).filter(cell => not cell.is_empty())
}

// Returns the cells of the report's first row that begins with these words.
pub fn row_of(report: Str, label: Str) -> List<Text> {
  cells(
    report.lines().first_where(line => line.starts_with(label)) else panic("no row for {label}")
  )
}
