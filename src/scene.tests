import ./samples { crossroads_file, edited, with_field, with_skid }

fn refusal_of(file: Str) -> Text {
  _ = parse(file) catch e { return "{e}" }
  "accepted"
}

// Returns why the example is refused once a piece of its text is replaced.
fn refusal(before: Str, after: Str) -> Text { refusal_of(edited(crossroads_file, before, after)) }

test "a scene is read with its defaults" {
  scene = parse(crossroads_file)
  expect scene.grip == Bounds { low: 0.62, high: 0.78 }
  expect scene.impact.bounce == Bounds { low: 0.0, high: 0.3 }
  expect scene.impact.friction == Bounds { low: 0.4, high: 1.0 }
  expect scene.cars[0].rolling_drag == Bounds { low: 0.01, high: 0.15 }
  expect parse(edited(crossroads_file, `"speed_kmh": "20 to 110",`, "")).cars[0].speed_kmh
    == Bounds { low: 0.0, high: 150.0 }
  expect scene.cars[0].locked_wheels == [:front_left, :front_right]
  expect scene.cars[0].wheelbase().is_near(2.82, 1e-5)
  expect scene.cars[1].track().is_near(1.4875, 1e-5)
}

test "an exact measurement can be a number" {
  expect parse(edited(crossroads_file, `"0.7 +- 0.08"`, "0.7")).grip
    == Bounds { low: 0.7, high: 0.7 }
}

test "a mistake is refused, with its place" {
  expect refusal("0.7 +- 0.08", "0.7 +- 0.7") == `"grip": must be from 0.02 to 2`
  expect refusal("1520 +- 40", "1.52") == `"cars[0].mass_kg": must be from 100 to 100000 kg`
  expect refusal("4.1", "4100") == `"cars[1].length_m": must be from 0.5 to 30 m`
  expect refusal("20 to 110", "110 to 20") == `"cars[0].speed_kmh": LOW can't be above HIGH`
  expect refusal("20 to 110", "fast").contains(`"cars[0].speed_kmh": must be a number, "VALUE`)
  expect refusal("2.1 +- 0.1", "2.3 +- 0.1") == `"cars[0]": the contact is outside the car`
  expect refusal("front_right", "front_left") == `"cars[0]": a locked wheel is listed twice`
  expect refusal(`"Sedan"`, `"Hatchback"`).contains("the two cars need different names")
  expect refusal(`"Sedan"`, `"Se\ndan"`).contains("must be one line of printable text")
}

test "wheels that are too far apart or too close for their car are refused" {
  (field, written, reason) = each(
    ("wheelbase_m", "5", "the wheelbase must be from"),
    ("wheelbase_m", "1", "the wheelbase must be from"),
    ("track_m", "2", "the track must be from"),
    ("track_m", "0.5", "the track must be from"),
  )
  expect refusal_of(with_field(crossroads_file, "Hatchback", field, written)).contains(reason)
}

test "skid marks are optional, and from 0 to 500 m" {
  (written, expected) = each(
    (`"14 +- 1"`, some(Bounds { low: 13.0, high: 15.0 })),
    (`"0 to 500"`, some(Bounds { low: 0.0, high: 500.0 })),
    ("0", some(Bounds { low: 0.0, high: 0.0 })),
    ("null", none),
  )
  scene = parse(with_skid(crossroads_file, "Hatchback", written))
  expect scene.cars[0].skid_m is none and scene.cars[1].skid_m == expected
}

test "skid marks under 0 or over 500 m are refused by name" {
  written = each(`"2 +- 3"`, "-0.01", "500.01", `"499 to 501"`)
  expect refusal_of(with_skid(crossroads_file, "Sedan", written))
    == `"cars[0].skid_m": must be from 0 to 500 m`
}

test "a car with skid marks can't have been in reverse, though the other can" {
  length = each("5", "0")
  hatchback_reverses = edited(crossroads_file, "0 to 90", "-10 to 90")
  expect refusal_of(with_skid(hatchback_reverses, "Hatchback", length))
    == `"cars[1]": with skid_m, speed_kmh can't go below 0`
  expect parse(with_skid(hatchback_reverses, "Sedan", length)).cars[1].speed_kmh.low == -10.0
}

test "a misspelled measurement doesn't fall back on its default" {
  expect refusal("speed_kmh", "speed_mph").contains("speed_mph isn't allowed here")
}

test "a measurement that's null or is given twice is refused" {
  expect refusal(`"20 to 110"`, "null") == `"cars[0].speed_kmh": is null`
  expect refusal(`"grip"`, `"grip": "0.1 to 1", "grip"`) == `"grip": appears twice`
}

test "damaged input is read or refused, without a panic" (position: u16, new_byte: u8?) {
  var source = copy crossroads_file.bytes
  at = Int(position) % source.size
  if new_byte is some(byte) { source[at] = byte } else { source.truncate(at) }
  _ = parse(source) catch _ { return }
}
