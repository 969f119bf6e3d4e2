// How the measurements in a scene or a question are read, or refused.
import random
import server/scenarios { CommandResult, run_command, write_file }
import /src/samples
import ./tool { with_tool }

test "a backward range or a negative uncertainty is refused with its reason" with scenarios {
  (before, after, message) = each(
    ("25 +- 10", "350 to 35", `"cars[0].rest.heading_deg": LOW can't be above HIGH`),
    ("0.7 +- 0.08", "0.7 +- -0.1", `"grip": an uncertainty can't be negative`),
  )
  with_tool(() => {
    write_file("scene", samples.edited(samples.crossroads_file, before, after))
    expect run_command("scene -n 1000")
      == CommandResult { exit_code: 2, stderr: "speeds: scene: {message}\n" }
  })
}

// Where a measurement goes in the file, what the report calls it, and a value in hundredths.
const fields: [(Str, Str, Int); 24] = [
  ("<grip>", "road grip", 70),
  ("<x>", "impact x", 100),
  ("<y>", "impact y", -200),
  ("<direction>", "impact direction", 300),
  ("<bounce>", "impact bounce", 20),
  ("<friction>", "impact friction", 400),
  ("<A speed>", "A speed", 6000),
  ("<A mass>", "A mass", 150_000),
  ("<A heading>", "A heading", 500),
  ("<A drag>", "A rolling drag", 45),
  ("<A forward>", "A contact forward", 170),
  ("<A left>", "A contact left", -25),
  ("<A x>", "A rest x", -90_000),
  ("<A y>", "A rest y", 80_000),
  ("<A facing>", "A rest heading", 2500),
  ("<B speed>", "B speed", -1000),
  ("<B mass>", "B mass", 120_000),
  ("<B heading>", "B heading", 9000),
  ("<B drag>", "B rolling drag", 130),
  ("<B forward>", "B contact forward", -150),
  ("<B left>", "B contact left", -60),
  ("<B x>", "B rest x", 1300),
  ("<B y>", "B rest y", -1200),
  ("<B facing>", "B rest heading", 19_300),
]

const blank_car: Str = """
  \{
    "name": "@", "length_m": 4, "width_m": 2, "locked_wheels": [], "speed_kmh": <@ speed>,
    "mass_kg": <@ mass>, "heading_deg": <@ heading>, "rolling_drag": <@ drag>,
    "contact": \{ "forward_m": <@ forward>, "left_m": <@ left> },
    "rest": \{ "x_m": <@ x>, "y_m": <@ y>, "heading_deg": <@ facing> }
  }
  """

const blank_scene: Str = """
  \{
    "grip": <grip>,
    "impact": \{
      "x_m": <x>, "y_m": <y>, "direction_deg": <direction>,
      "bounce": <bounce>, "friction": <friction>
    },
    "cars": [<A>, <B>]
  }
  """

fn blank_file() -> Text {
  blank_scene
    .replace("<A>", blank_car.replace("@", "A"))
    .replace("<B>", blank_car.replace("@", "B"))
}

fn decimal_of(hundredths: Int) -> Text { "{F64(hundredths) / 100.0}" }

fn without_unit(row: Str) -> Text {
  row.words().filter(word => word is not "m" | "kg" | "deg" | "km/h").join(" ")
}

test "each bound reaches the report as it was written, though nothing fits" (seed: u64)
    with scenarios {
  var rng = random.new(seed), expected = List<Text>()
  var file = blank_file()
  for (blank, label, usual) in fields {
    (middle, half) = (usual + rng.between(-5, 5), rng.between(0, 5))
    (value, range) =
      (decimal_of(middle), "{decimal_of(middle - half)} to {decimal_of(middle + half)}")
    spelling =
      ["{range}", "{value} +- {decimal_of(half)}", "{value}±{decimal_of(half)}"][rng.below(3)]
    file = file.replace(blank, if half == 0 and rng.chance(0.5) { value } else { "\"{spelling}\"" })
    expected.push("{label} {if half == 0 { value } else { range }}")
  }

  with_tool(() => {
    write_file("drawn", file)
    result = run_command("drawn -n 3")
    expect result.exit_code == 1 and result.stdout.starts_with("Two-car collision\n\nNOTHING FITS.")

    (answer, some(listed)) = result.stdout.cut_text("Bounds used\n") else panic("no bounds")
    expect not answer.contains("km/h")
    expect listed.lines().first_items(24).map(without_unit) == expected
  })
}

// Returns a measurement with one mistake, and what its writer has to be told.
fn any_mistake(edit rng: random.Rng) -> (Text, Text) {
  value = rng.between(-9000, 9000)
  (number, larger) = (decimal_of(value), decimal_of(value + rng.between(1, 9000)))
  sign = ["+-", " +- ", " +/- ", "±"][rng.below(4)]
  match rng.below(3) {
    0 => ("{larger} to {number}", "LOW can't be above HIGH")
    1 => ("{number}{sign}-1e{rng.between(-30, 3)}", "an uncertainty can't be negative")
    else => ("{larger}{[" to ", sign][rng.below(2)]}{number} m", "must be ")
  }
}

test "a mistake in any measurement, or in a question's speeds, gets its own reason" (seed: u64)
    with scenarios {
  var rng = random.new(seed)
  (written, reason) = any_mistake(edit rng)
  var valid = samples.with_skid(blank_file(), "A", "<skid>")
  blanks = fields.map(field => (field.0, field.2)) + [("<skid>", 1400)]
  var file = valid.replace(blanks[rng.below(blanks.size)].0, "\"{written}\"")
  for (blank, usual) in blanks {
    file = file.replace(blank, decimal_of(usual))
    valid = valid.replace(blank, decimal_of(usual))
  }

  with_tool(() => {
    write_file("mistaken", file)
    write_file("valid", valid)
    for command in ["mistaken -n 1", "valid -n 1 --could \"A={written}\""] {
      result = run_command(command)
      expect result.exit_code == 2 and result.stdout == ""
      for known in ["LOW can't be above HIGH", "an uncertainty can't be negative", "must be "] {
        expect result.stderr.contains(known) == (known == reason)
      }
    }
  })
}
