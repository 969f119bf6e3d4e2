import ./samples

fn first_verdict(scene: Scene) -> Verdict { verdicts(scene, 1, 0, 1)[0] }

// Returns the verdict on the rear-end crash, once one of its bounds is written differently.
fn verdict_with(before: Str, after: Str) -> Verdict {
  first_verdict(samples.parsed(samples.edited(samples.rear_end_file(), before, after)))
}

test "the rear-end crash stops where the textbook says" {
  scene = samples.rear_end()
  poses = rests(scene, versions.draw(scene, 1, 0)) else panic("no impact")
  expect poses[0].x_m.is_near(8.194, 0.005) and poses[1].x_m.is_near(12.194, 0.005)
  expect judge(scene, poses) == :fits
}

test "each bound is enough to reject a version" {
  expect verdict_with(`"8.2 +- 0.5"`, `"8.21 to 9"`) == :misses_one(0)
  expect verdict_with(`"0 +- 0.5"`, `"0.01 to 1"`) == :misses_one(1)
  expect verdict_with(`"0 +- 5"`, `"180 +- 179"`) == :misses_one(2)
  expect verdict_with(`"12.2 +- 1"`, `"11 to 12.18"`) == :misses_one(3)
  expect verdict_with(`"0 +- 1"`, `"-1 to -0.01"`) == :misses_one(4)
  expect verdict_with(`"360 +- 5"`, `"354 +- 5"`) == :misses_one(5)
}

expect first_verdict(samples.rear_end(behind_kmh: "90")) == :misses_several
expect first_verdict(samples.rear_end(behind_kmh: "0")) == :no_impact

test "a heading only moves by whole turns, to the measured one" {
  turns = F32(each(-3..=3))
  (heading, low, high) =
    each((F32(355), F32(350), F32(370)), (5.0, -10.0, 10.0), (-170.0, -190.0, 0.0))
  expect nearest_heading(heading + 360.0 * turns, Bounds { low, high }) == heading
}

test "a version with no number in it never fits" {
  nowhere = Pose { x_m: F32.nan(), y_m: F32.nan(), heading_deg: F32.nan() }
  expect judge(samples.rear_end(), [nowhere, nowhere]) == :misses_several
}

test "bounds that span a whole turn hold a heading that's a hair past either end" {
  (heading, low) = each((F32(-1e-6), F32(0)), (179.99998, -180.0), (-180.00002, -180.0))
  measured = Bounds { low, high: low + 360.0 }
  expect measured.has(nearest_heading(heading, measured))
}

test "a heading matches exactly when counting its turns one by one finds a match" (
  hundredths: i32,
  low: i8,
  width: u8,
  nudge: Nudge,
) {
  measured = Bounds { low: F32(low) * 2.0, high: F32(low) * 2.0 + F32(width % 21) * 20.0 }
  at_end = measured.low + 360.0 * F32(hundredths % 5)
  heading = each(F32(hundredths % 1_000_000) / 100.0, at_end + F32(nudge) * 1e-5)
  matches = any turns in -30..=30 { measured.has(F32(F64(heading) - 360.0 * F64(turns))) }
  expect measured.has(nearest_heading(heading, measured)) == matches
}

type Nudge = Int where -9 <= it <= 9
